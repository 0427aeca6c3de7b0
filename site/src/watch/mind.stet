// What the bird that's being followed is doing, and how it rates each feeder.
import ../art/furniture { SeedIcon }
import ../rules/birds { Bird }
import ../rules/choice { Mood, Prospect, best_food }
import ../rules/morning { Morning }
import ../rules/outlook { Hindrance }
import ../rules/spot { spruce }
import ../rules/visitor { Errand, last_departure }

fn waiting_text(hindrance: Hindrance) -> Text {
  match hindrance {
    :content => "Not hungry just now."
    :nothing_suits => "Can't find anything here to eat."
    :seed_gone => "Looking at an empty feeder."
    :too_exposed => "Not hungry enough yet to risk the open."
    :afraid_of(bully) => "Waiting for {bully.label} to leave."
    :no_perch => "Waiting for a perch."
    :hawk => "Keeping very still. There's a hawk."
  }
}

fn flying_text(errand: Errand) -> Text {
  match errand {
    :to_feed => "Making a dash for it."
    :turned_back(some(other)) => "Turning back at the sight of {other.label}."
    :turned_back(none) | :after_visit(:hawk) => "Diving for cover. There's a hawk!"
    :after_visit(:yielded_to(other)) => "Has just lost a perch to {other.label}."
    :after_visit(:scared_by(bully)) => "Fleeing from {bully.label}."
    :after_visit(_) => "Flying back to cover."
  }
}

fn doing(of: Morning, bird: Bird, tick: Int) -> Text {
  match of.visitor(bird, tick).activity {
    :flying(flight) => flying_text(flight.errand)
    :feeding(bout) => "Eating at {of.garden.feeders[bout.perch.feeder].title(bout.perch.feeder)}."
    :waiting(_) if tick >= last_departure => "Done for the morning."
    :waiting(wait) => match wait.hindrance {
      some(hindrance) => waiting_text(hindrance)
      none => if wait.cover == spruce { "Resting in the spruce." } else { "Resting in the brush." }
    }
  }
}

pub view Mind(of: Morning, bird: Bird, tick: Int) {
  state = of.visitor(bird, tick)
  mood = of.outlook(tick).mood(bird, state.eaten)

  <p class="doing">{doing(of, bird, tick)}</p>
  <div class="hunger"><Gauge label="Hunger" amount={mood.hunger} most={100}/></div>
  <ul class="prospects">
    for index, feeder in of.garden.feeders key index {
      <li>
        <p>
          <SeedIcon seed={feeder.seed}/>
          <b>{feeder.title(index)}</b>
          <small class="stock">
            "{feeder.seed.label}, {of.station.film[tick].stock[index].with_commas()} left"
          </small>
        </p>
        if of.outlook(tick).prospect(bird, index) is some(prospect) {
          <Balance
            mood={if state.activity is :feeding(bout) { bout.mood } else { mood }}
            prospect={prospect}
          />
        } else {
          <small class="unfit">
            if feeder.holds(bird) {
              "{bird.label} can't open these."
            } else {
              "{bird.label} is too heavy for it."
            }
          </small>
        }
      </li>
    }
  </ul>
  <small>
    "A bird goes where food most outweighs fear. The hungrier it gets, the less it fears."
  </small>
}

view Balance(mood: Mood, prospect: Prospect) {
  <div class="balance">
    <div class="food"><Gauge label="Food" amount={prospect.food()} most={best_food}/></div>
    <div class="fear"><Gauge label="Fear" amount={mood.fear(prospect)} most={best_food}/></div>
  </div>
}

view Gauge(label: Str, amount: Int, most: Int) {
  <small class="reading">"{label} {amount}"</small>
  <span class="meter"><span style.width="{min(100, 100 * amount / most)}%"></span></span>
}
