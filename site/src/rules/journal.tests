import ./garden { Garden }
import ./samples { book_with, kind_garden, old_book }

test "each morning of a long book replays as it was watched, after being saved" {
  watched = List.filled_by(16, i => Morning([Garden.first(), kind_garden()][i % 2], i + 1))
  var kept = Journal {}
  for played in watched { expect kept.write(played.day, Entry(played)) }
  loaded = json.decode<Journal>(json.encode(kept))
  for played in watched { expect loaded.replay(played.day) == played }
  expect loaded.replay(0) is none and loaded.replay(17) is none
}

test "a book from the first release still replays" {
  expect json.decode<Journal>(old_book).replay(1) == Morning(Garden.first(), 1)
}

// This number is history, and is never to be changed. If mornings have to play differently, make
// `Entry.records` refuse entries that have no checksum, since their totals may not show the change.
test "a morning that was saved with no checksum is never shown with different visits" {
  shown = json.decode<Journal>(old_book).replay(1) else return
  expect Entry(shown).checksum == 487449920
}

test "a morning isn't replayed if it wouldn't give the totals that were saved" {
  kept = json.decode<Journal>(old_book)
  var entry = copy kept.entry(1) else panic("the old book has a morning")
  match each(0..5) {
    0 => entry.tallies[0].helpings[0].seeds += 1
    1 => entry.tallies[11].helpings[0].visits += 1
    2 => entry.tallies[11].is_fed = true
    3 => entry.tallies[11].gave_way_to.push(:admiral)
    else => entry.garden.feeders[0].seed = :peanuts
  }

  expect Journal { entries: [entry] }.replay(1) is none
}

test "a morning with the right totals isn't replayed if its visits were different" {
  entry = Entry(Morning(Garden.first(), 1))
  other = Entry(Morning(Garden.first(), 2))
  expect Journal { entries: [Entry { ..entry, checksum: other.checksum }] }.replay(1) is none
}

test "mornings keep their days on either side of a gap, after being saved" {
  loaded = read_saved(json.encode(book_with([2, 5]))) else panic("the book can be read")
  expect loaded.days() == [2, 5] and loaded.next_day() == 6
  for day in 0..=6 {
    expect loaded.replay(day)
      == if day is 2 | 5 { some(Morning(Garden.first(), day)) } else { none }
  }
}

test "a book with no gaps is saved as it always was" {
  expect json.encode(book_with([1]))
    == old_book.replace("\n", "").replace("]}]}]}", `]}],"checksum":487449920}]}`)
}

// The page never saves one, so it's a book whose newest morning was damaged.
test "a text that ends in a gap still isn't a book" {
  expect read_saved(each(`{"entries":[null]}`, old_book.replace("]}]}]}", "]}]},null]}"))) is none
}

test "whatever is torn out, in any order, leaves the book of the other mornings" (torn: List<u8>) {
  var kept = book_with([1, 2, 3, 4, 5]), days: List<Size> = [1, 2, 3, 4, 5]
  for day in torn.map(it => it % 7) {
    expect (kept.leaf(day) is not none) == days.has(day)
    if kept.leaf(day) is some(leaf) { expect kept.tear_out(leaf) and not kept.tear_out(leaf) }
    days.retain(other => other != day)
    expect kept.days() == days and kept.next_day() == (days.last() else 0) + 1
  }

  expect read_saved(json.encode(kept)) == book_with(days)
}

test "a morning that has taken a torn-out one's day isn't mistaken for it" {
  var kept = book_with([1, 2])
  asked = kept.leaf(2) else panic("morning 2 is in the book")
  other = Entry(Morning(kind_garden(), 2))
  expect kept.tear_out(asked) and kept.write(2, other)
  expect not kept.tear_out(asked) and kept.entry(2) == other
}

test "a morning is only written after the newest, and leaves a gap for any day that it skips" {
  day = each(0..7)
  var kept = book_with([1, 3])
  expect kept.write(day, Entry(Morning(Garden.first(), day))) == (day > 3)
  expect kept == if day > 3 { book_with([1, 3, day]) } else { book_with([1, 3]) }
}
