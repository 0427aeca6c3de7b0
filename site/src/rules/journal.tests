import ./samples { book_with, feeder, kind_garden, old_book }
import ./spot { Spot }

fn pips_morning(is_fed: Bool, helping: Helping, gave_way_to: [Bird]) -> Entry {
  Entry {
    garden: Garden {},
    tallies: [Tally { bird: :pip, is_fed, helpings: [helping], gave_way_to }],
  }
}

test "a profile adds up every morning, and a few peanuts count for more than a lot of nyjer" {
  kept = Journal {
    entries: [
      pips_morning(true, Helping { style: :tray, seed: :peanuts, visits: 2, seeds: 11 }, [
        :quiff, :admiral,
      ]),
      pips_morning(false, Helping { style: :tube, seed: :nyjer, visits: 7, seeds: 50 }, [:quiff]),
    ],
  }

  expect kept.profile(:pip) == Profile {
    visits: 9,
    breakfasts: 1,
    favorite_seed: :peanuts,
    favorite_style: :tube,
    nemesis: :quiff,
  }

  expect kept.profile(:soot) == Profile {
    visits: 0,
    breakfasts: 0,
    favorite_seed: none,
    favorite_style: none,
    nemesis: none,
  }
}

test "an entry counts each visit and each missing seed once" (layout: Garden, day: u8) {
  played = Morning(layout, day)
  helpings = Entry(played).tallies.flat_map(tally => tally.helpings)
  expect helpings.sum(it => Int(it.visits)) == played.station.visits.size
  expect helpings.sum(it => Int(it.seeds))
    == played.station.filled.sum() - played.station.stock.sum()
}

test "a bird has only ever given way to a higher rank" (layout: Garden) {
  for tally in Entry(Morning(layout, 1)).tallies {
    expect tally.gave_way_to.all(other => other.outranks(tally.bird))
  }
}

test "each morning of a long book replays as it was watched, after being saved" {
  watched = List.filled_by(16, i => Morning([Garden.first(), kind_garden()][i % 2], i + 1))
  var kept = Journal {}
  for played in watched { expect kept.write(played.day, Entry(played)) }
  loaded = json.decode<Journal>(json.encode(kept))
  for played in watched { expect loaded.replay(played.day) == played }
  expect loaded.replay(0) is none and loaded.replay(17) is none
}

test "a book from the first release still replays" {
  expect json.decode<Journal>(old_book).replay(1) == Morning(Garden.first(), 1)
}

// This number is history, and is never to be changed. If mornings have to play differently, make
// `Entry.records` refuse entries that have no checksum, since their totals may not show the change.
test "a morning that was saved with no checksum is never shown with different visits" {
  shown = json.decode<Journal>(old_book).replay(1) else return
  expect Entry(shown).checksum == 487449920
}

test "a morning isn't replayed if it wouldn't give the totals that were saved" {
  kept = json.decode<Journal>(old_book)
  var entry = copy kept.entry(1) else panic("the old book has a morning")
  match each(0..5) {
    0 => entry.tallies[0].helpings[0].seeds += 1
    1 => entry.tallies[11].helpings[0].visits += 1
    2 => entry.tallies[11].is_fed = true
    3 => entry.tallies[11].gave_way_to.push(:admiral)
    else => entry.garden.feeders[0].seed = :peanuts
  }

  expect Journal { entries: [entry] }.replay(1) is none
}

test "a morning with the right totals isn't replayed if its visits were different" {
  entry = Entry(Morning(Garden.first(), 1))
  other = Entry(Morning(Garden.first(), 2))
  expect Journal { entries: [Entry { ..entry, checksum: other.checksum }] }.replay(1) is none
}

// Three feeders of one seed, at different distances from cover.
fn garden_of(seed: Seed) -> Garden {
  Garden {
    feeders: [
      feeder(22, 2, :tube, seed),
      feeder(56, 20, :hopper, seed),
      feeder(100, 20, :tray, seed),
    ],
    brush_piles: [Spot { x: 80, y: 20 }],
  }
}

// People's books hold checksums like these. If one changes, so do mornings that have been saved,
// which can then no longer be watched. Only change the numbers if that's a price worth paying.
test "every seed, in every weather, gives the morning that it always has" {
  checksums = List.filled_by(21, i => {
    layout = if i < 7 { kind_garden() } else { garden_of(Seed.all[i % 6]) }
    Entry(Morning(layout, i + 1)).checksum else panic("a new entry has a checksum")
  })

  expect checksums == [
    1243853903, 2959766461, 1354211184, 14751466, 3516366393, 1050580106, 3279056626, 3220932761,
    2985280695, 1890202821, 1913745262, 2674367514, 3304723666, 2948501498, 676312204, 1553532054,
    4279891688, 249906455, 1680818731, 3524728783, 1054006801,
  ]
}

test "a profile is what the visits of its mornings add up to" (first: Garden, second: Garden) {
  watched = [Morning(first, 1), Morning(second, 2)]
  kept = Journal { entries: watched.map(played => Entry(played)) }
  met = watched.flat_map(played => meetings.during(played))
  for bird in Bird.all {
    var by_seed = [0; 6], by_style = [0; 3], by_rival = [0; 12]
    for played in watched {
      for visit in played.station.visits.filter(it => it.bird == bird) {
        visited = played.garden.feeders[visit.perch.feeder]
        by_seed[Int(visited.seed)] += visit.seeds * visited.seed.energy
        by_style[Int(visited.style)] += 1
      }
    }

    for meeting in met.filter(it => it.bird == bird) {
      if meeting.kind is :yielded | :scared | :turned_back { by_rival[Int(meeting.other)] += 1 }
    }

    expect kept.profile(bird) == Profile {
      visits: by_style.sum(),
      breakfasts: watched.count(played => played.percent_fed(bird, last_tick) == 100),
      favorite_seed: highest(by_seed).map(at => Seed.all[at]),
      favorite_style: highest(by_style).map(at => Style.all[at]),
      nemesis: highest(by_rival).map(at => Bird.all[at]),
    }
  }
}

// The first of the highest scores, unless they're all 0.
fn highest(scores: [Int]) -> Int? {
  scores.find_where(score => score > 0 and scores.all(other => other <= score))
}

test "mornings keep their days on either side of a gap, after being saved" {
  loaded = read_saved(json.encode(book_with([2, 5]))) else panic("the book can be read")
  expect loaded.days() == [2, 5] and loaded.next_day() == 6
  for day in 0..=6 {
    expect loaded.replay(day)
      == if day is 2 | 5 { some(Morning(Garden.first(), day)) } else { none }
  }
}

test "a book with no gaps is saved as it always was" {
  expect json.encode(book_with([1]))
    == old_book.replace("\n", "").replace("]}]}]}", `]}],"checksum":487449920}]}`)
}

// The page never saves one, so it's a book whose newest morning was damaged.
test "a text that ends in a gap still isn't a book" {
  expect read_saved(each(`{"entries":[null]}`, old_book.replace("]}]}]}", "]}]},null]}"))) is none
}

test "whatever is torn out, in any order, leaves the book of the other mornings" (torn: List<u8>) {
  var kept = book_with([1, 2, 3, 4, 5]), days: List<Size> = [1, 2, 3, 4, 5]
  for day in torn.map(it => it % 7) {
    expect (kept.leaf(day) is not none) == days.has(day)
    if kept.leaf(day) is some(leaf) { expect kept.tear_out(leaf) and not kept.tear_out(leaf) }
    days.retain(other => other != day)
    expect kept.days() == days and kept.next_day() == (days.last() else 0) + 1
  }

  expect read_saved(json.encode(kept)) == book_with(days)
}

test "a morning that has taken a torn-out one's day isn't mistaken for it" {
  var kept = book_with([1, 2])
  asked = kept.leaf(2) else panic("morning 2 is in the book")
  other = Entry(Morning(kind_garden(), 2))
  expect kept.tear_out(asked) and kept.write(2, other)
  expect not kept.tear_out(asked) and kept.entry(2) == other
}

test "a morning is only written after the newest, and leaves a gap for any day that it skips" {
  day = each(0..7)
  var kept = book_with([1, 3])
  expect kept.write(day, Entry(Morning(Garden.first(), day))) == (day > 3)
  expect kept == if day > 3 { book_with([1, 3, day]) } else { book_with([1, 3]) }
}
