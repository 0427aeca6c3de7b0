// How a morning turned out, and what might be tried for those who went hungry.
import ../art/plumage { Portrait }
import ../rules/birds { Bird }
import ../rules/garden { Garden }
import ../rules/journal { Journal }
import ../rules/morning { Morning }
import ../rules/obstacles { main_obstacle }
import ../rules/remedies
import ../rules/ribbons { Ribbon }
import ../rules/seeds { Seed }
import ../rules/spot { in_meters }
import ./mornings { Rosette }

// This is none for a bird that had its breakfast.
fn advice(of: Morning, bird: Bird) -> Text? {
  match try main_obstacle(of, bird) {
    :nothing_suits => "Found nothing to eat. Try another seed, or another kind of feeder."
    :seed_gone => shortage_advice(of.garden, bird, of.station.stock)
    :too_exposed => risk_advice(of.garden, bird)
    :bullied_by(bully) =>
      "Kept away by {bully.label}. Offer something that he can't use, well away from where he eats."
    :crowded =>
      "Kept losing out on a perch. Tempt the others elsewhere with a seed that they like more."
    :slow_seed => "Spent too long opening each seed. Find one that's more food for the work."
  }
}

fn risk_advice(layout: Garden, bird: Bird) -> Text {
  index = remedies.best_feeder(layout, bird) else panic("a bird feared food that it can't eat")
  feeder = layout.feeders[index]
  title = feeder.title(index)
  too_far = "{title} was {in_meters(layout.exposure(feeder.spot))} from cover."
  too_poor = "{title}'s seed wasn't worth the risk"
  match remedies.for_risk(layout, bird, feeder) {
    :pile_brush => "{too_far} Pile some brush right beside it."
    :move_nearer => "{too_far} Move it nearer, or move a brush pile beside it."
    :better_seed(offered) => "{too_poor}. Try {choice_of(offered)}."
    :wait_out_hawk => "{too_poor} with the hawk about. No seed is more food than that."
  }
}

fn shortage_advice(layout: Garden, bird: Bird, stock: [Int]) -> Text {
  titles = List.filled_by(layout.feeders.size, index => layout.feeders[index].title(index))
  emptied = remedies.emptied_feeders(layout, bird, stock)
  suggestion = match remedies.for_shortage(layout, bird, emptied) {
    :make_hopper(index) => "Swap {titles[index]} for a hopper."
    :hang_feeder => "Hang another feeder."
    :make_hopper_or_hang(index) => "Swap {titles[index]} for a hopper, or hang another feeder."
    :change_seed(index, offered, needs_tray) if needs_tray =>
      "Swap {titles[index]} for a tray, and change its seed to {choice_of(offered)}."
    :change_seed(index, offered, _) => "Change {titles[index]}'s seed to {choice_of(offered)}."
  }

  "{listed(emptied.map(index => titles[index]), "and")} ran out. {suggestion}"
}

fn choice_of(offered: [Seed]) -> Text {
  listed(offered.map(seed => seed.label.lower_ascii()), "or")
}

// As in "this, that or the other".
fn listed(names: [Text], conjunction: Str) -> Text {
  last = names.size - 1
  if last == 0 { names[0] } else { "{names[..last].join(", ")} {conjunction} {names[last]}" }
}

// One bird's share of the verdict, if it went hungry.
pub view Advice(of: Morning, bird: Bird) {
  if advice(of, bird) is some(words) {
    <p class="advice"><b>"Hungry on morning {of.day}. "</b>{words}</p>
  }
}

pub view Verdict(of: Morning, history: Journal) {
  // The lowest ranks come first, since they're the ones to worry about.
  live groups = Bird.all.reversed().group_by(bird => advice(of, bird))
  live fed = copy @groups.get(none) else []

  if @fed.size == Bird.all.size {
    <h2 class="verdict">"Everyone had breakfast"</h2>
    <div class="full-house">
      for bird in Bird.all { <Portrait bird={bird}/> }
    </div>
    <p>
      "All twelve are fed, from Admiral right down to Pip. Will this garden hold up all week, through snow, a hawk and bitter cold?"
    </p>
  } else {
    <h2 class="verdict">
      if @fed.has(:pip) { "Pip had breakfast, but…" } else { "Pip went hungry" }
    </h2>
    <ul class="hungry">
      for found, birds in @groups key found {
        words = found else continue
        <li>
          <div class="faces">
            for bird in birds { <Portrait bird={bird}/> }
          </div>
          <p><b>"{birds.map(bird => "{bird.label}").join(", ")}. "</b>{words}</p>
        </li>
      }
    </ul>
  }
  for ribbon in Ribbon.all {
    if ribbon.day_won(history) == of.day { <Rosette ribbon={ribbon} day_won={of.day}/> }
  }
}
