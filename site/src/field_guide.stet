// What anyone at the window would soon learn about each regular.
import ./art/furniture { SeedIcon }
import ./art/plumage { Portrait }
import ./rules/birds { Bird }
import ./rules/choice
import ./rules/clock
import ./rules/seeds { Seed }

pub table species(bird: Bird) -> Str {
  :admiral          => "Blue jay"
  :spangle          => "Starling"
  :rufus            => "Red-bellied woodpecker"
  :mabel            => "Mourning dove"
  :bishop or :hazel => "Cardinal"
  :domino           => "Downy woodpecker"
  :topsy            => "Nuthatch"
  :quiff            => "Tufted titmouse"
  :soot             => "Junco"
  :penny            => "Goldfinch"
  :pip              => "Chickadee"
}

table character(bird: Bird) -> Str {
  :admiral => "A bully. The best perch is whichever one somebody else is on."
  :spangle => "A bully who can't crack a sunflower seed, and is cross about it."
  :rufus   => "Has no quarrel with anyone, unless they're between him and a peanut."
  :mabel   => "Swallows small seeds whole and thinks about nothing. Only a tray will hold her."
  :bishop  => "Knows just how red he looks against the snow."
  :hazel   => "Bishop's mate has the same fine beak, and far more caution."
  :domino  => "A woodpecker in miniature, light enough to cling to a tube."
  :topsy   => "Braver than his size, and happiest upside down."
  :quiff   => "Holds each seed under one foot and hammers until it gives in."
  :soot    => "The shyest of them all. She hates to be more than a hop from cover."
  :penny   => "Can shell nyjer faster than you can pour it."
  :pip     => "The smallest regular, and the last in line. She gives way to everyone."
}

table temperament(timidity: birds.Timidity) -> Str {
  1..=2 => "Fearless"
  3..=4 => "Bold"
  5..=6 => "Wary"
  else  => "Timid"
}

pub view Nameplate(bird: Bird) {
  <header class="nameplate">
    <Portrait bird={bird}/>
    <div>
      <h2>{bird.label}</h2>
      <p class="muted">"{species(bird)}, {bird.grams} g"</p>
      <p class="muted">"{temperament(bird.timidity)}, rank {bird.rank()} of {Bird.all.size}"</p>
    </div>
  </header>
}

pub view Habits(bird: Bird) {
  <p class="character">{character(bird)}</p>
  <div>
    <h3>"Time to open a seed " <small>"with a {bird.beak.label.lower_ascii()} beak"</small></h3>
    <ul class="handling">
      for seed in Seed.all {
        ticks = seeds.handling(bird.beak, seed)
        <li class.muted={ticks is none}>
          <SeedIcon seed={seed}/>
          "{seed.label} "
          if ticks is some(it) {
            food = choice.food_value(seed.energy, it)
            <span class="meter" role="img" aria-label="Food {food}">
              <span style.width="{100 * food / choice.best_food}%"></span>
            </span>
          }
          <b>{ticks.map(it => clock.length_of_time(it)) else "can't"}</b>
        </li>
      }
    </ul>
    <small>"A longer bar means more food for the work."</small>
  </div>
}
