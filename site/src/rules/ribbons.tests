import ./entry { Tally }
import ./garden { Garden }

// The day that each ribbon is won, given who went hungry on each morning.
fn days_won(hungry: [Bird?]) -> List<Int?> {
  entries = hungry.map(unfed => Entry {
    garden: Garden {},
    tallies: Bird.all.map(bird => Tally {
      bird,
      is_fed: unfed != bird,
      helpings: [],
      gave_way_to: [],
    }),
  })

  Ribbon.all.map(ribbon => ribbon.day_won(Journal { entries: entries.map(it => some(it)) }))
}

test "one hungry bird costs every ribbon but Pip's, and that too if it's Pip" {
  unfed = Bird.all[each(0..12)]
  expect days_won([some(unfed); 7])
    == [if unfed == :pip { none } else { some(1) }, none, none, none]
}

test "a ribbon that's missed in the first week can be won in the second" {
  expect days_won(List.filled_by(14, i => if i < 7 { some(Bird.pip) } else { none }))
    == [8, 8, 12, 14]
}
