// One bird's habits, added up over every morning in the book.
import ./birds { Bird }
import ./feeders { Style }
import ./journal { Journal }
import ./seeds { Seed }

// All that the book knows of one bird. Its favorite seed is the one that has fed it most, and its
// favorite feeder is the kind that it has visited most.
pub data Profile {
  visits: Int,
  breakfasts: Int,
  favorite_seed: Seed?,
  favorite_style: Style?,
  nemesis: Bird?,
}

pub fn Profile.new(book: Journal, bird: Bird) -> Profile {
  tallies =
    book.entries.flat_map(entry => entry?.tallies.filter(tally => tally.bird == bird) else [])
  helpings = tallies.flat_map(tally => tally.helpings)
  rivals = tallies.flat_map(tally => tally.gave_way_to)
  Profile {
    visits: helpings.sum(helping => Int(helping.visits)),
    breakfasts: tallies.count(tally => tally.is_fed),
    favorite_seed: foremost(Seed.all, seed => {
      helpings.filter(it => it.seed == seed).sum(it => Int(it.seeds) * seed.energy)
    }),
    favorite_style: foremost(Style.all, style => {
      helpings.filter(it => it.style == style).sum(it => Int(it.visits))
    }),
    nemesis: foremost(Bird.all, other => rivals.count(rival => rival == other)),
  }
}

// The choice with the highest score, if any has scored at all.
fn foremost<T: Copy>(choices: [T], score: pure fn(T) -> Int) -> T? {
  claim match result {
    some(chosen) =>
      choices.has(chosen) and score(chosen) > 0 and choices.all(it => score(it) <= score(chosen))
    none => choices.all(it => score(it) <= 0)
  }

  best = try choices.max_by(choice => score(choice))
  if score(best) > 0 { best } else { none }
}
