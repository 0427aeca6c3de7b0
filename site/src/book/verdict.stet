// How a morning turned out, and what might be tried for those who went hungry.
import ../art/plumage { Portrait }
import ../rules/birds { Bird }
import ../rules/journal { Journal }
import ../rules/morning { Morning }
import ../rules/obstacles { main_obstacle }
import ../rules/ribbons { Ribbon }
import ./mornings { Rosette }

// This is none for a bird that had its breakfast.
fn advice(of: Morning, bird: Bird) -> Text? {
  match try main_obstacle(of, bird) {
    :nothing_suits => "Found nothing to eat. Try another seed, or another kind of feeder."
    :seed_gone => "The seed ran out. A hopper holds the most, or hang a second feeder."
    :too_exposed => "The food was too far from cover. Pile some brush right beside it."
    :bullied_by(bully) =>
      "Kept away by {bully.label}. Offer something that he can't use, well away from where he eats."
    :crowded =>
      "Kept losing out on a perch. Tempt the others elsewhere with a seed that they like more."
    :slow_seed => "Spent too long opening each seed. Find one that's more food for the work."
  }
}

// One bird's share of the verdict, if it went hungry.
pub view Advice(of: Morning, bird: Bird) {
  if advice(of, bird) is some(words) {
    <p class="advice"><b>"Hungry on morning {of.day}. "</b>{words}</p>
  }
}

pub view Verdict(of: Morning, history: Journal) {
  // The lowest ranks come first, since they're the ones to worry about.
  live groups = Bird.all.reversed().group_by(bird => advice(of, bird))
  live fed = copy @groups.get(none) else []

  if @fed.size == Bird.all.size {
    <h2 class="verdict">"Everyone had breakfast"</h2>
    <div class="full-house">
      for bird in Bird.all { <Portrait bird={bird}/> }
    </div>
    <p>
      "All twelve are fed, from Admiral right down to Pip. Will this garden hold up all week, through snow, a hawk and bitter cold?"
    </p>
  } else {
    <h2 class="verdict">
      if @fed.has(:pip) { "Pip had breakfast, but…" } else { "Pip went hungry" }
    </h2>
    <ul class="hungry">
      for found, birds in @groups key found {
        words = found else continue
        <li>
          <div class="faces">
            for bird in birds { <Portrait bird={bird}/> }
          </div>
          <p><b>"{birds.map(bird => "{bird.label}").join(", ")}. "</b>{words}</p>
        </li>
      }
    </ul>
  }
  for ribbon in Ribbon.all {
    if ribbon.day_won(history) == of.day { <Rosette ribbon={ribbon} day_won={of.day}/> }
  }
}
