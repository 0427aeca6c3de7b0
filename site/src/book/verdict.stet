// How a morning turned out, and what might be tried for those who went hungry.
import ../art/plumage { Portrait }
import ../rules/birds { Bird }
import ../rules/journal { Journal }
import ../rules/morning { Morning }
import ../rules/ribbons
import ./hints { advice }
import ./mornings { Rosette }

// One bird's share of the verdict, if it went hungry.
pub view Advice(of: Morning, bird: Bird) {
  if advice(of, bird) is some(words) {
    <p class="advice"><b>"Hungry on morning {of.day}. "</b>{words}</p>
  }
}

pub view Verdict(of: Morning) {
  // The lowest ranks come first, since they're the ones to worry about.
  live groups = Bird.all.reversed().group_by(bird => advice(of, bird))
  live fed = copy @groups.get(none) else []

  if @fed.size == Bird.all.size {
    <h2 class="verdict">"Everyone had breakfast"</h2>
    <div class="full-house">
      for bird in Bird.all { <Portrait bird={bird}/> }
    </div>
    <p>
      "All twelve are fed, from Admiral right down to Pip. Will this garden hold up all week, through snow, a hawk and bitter cold?"
    </p>
  } else {
    <h2 class="verdict">
      if @fed.has(:pip) { "Pip had breakfast, but…" } else { "Pip went hungry" }
    </h2>
    <ul class="hungry">
      for found, birds in @groups key found {
        words = found else continue
        <li>
          <div class="faces">
            for bird in birds { <Portrait bird={bird}/> }
          </div>
          <p><b>"{birds.map(bird => "{bird.label}").join(", ")}. "</b>{words}</p>
        </li>
      }
    </ul>
  }
}

pub view RibbonsWon(of: Morning, book: Journal) {
  for ribbon in ribbons.won_by(of, book) { <Rosette ribbon={ribbon} day_won={of.day}/> }
}
