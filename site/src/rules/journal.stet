// The visitors' book, which has at most one morning for each day.
import json { Json }
import ./entry { Entry }
import ./morning { Morning }

// The first entry is for day 1. A morning that's torn out leaves a gap, so that the later ones keep
// their days. The book never ends in a gap.
pub data Journal { entries: List<Entry?> = [] }
  where entries.is_empty() or entries[entries.size - 1] is not none

pub Journal is Json

// One morning of the book. Its day alone wouldn't say which, since a torn-out day can come again.
pub data Leaf { day: Size, entry: Entry }

// Decoding skips the names that it doesn't know, so nearly any JSON object would pass for a blank
// book. One only counts as that if nothing was skipped.
pub fn read_saved(text: Str) -> Journal? {
  claim if json.try_decode<Journal>(text) is some(saved) and not saved.entries.is_empty() {
    identical(result, some(saved))
  }

  book = try json.try_decode<Journal>(text)
  if not book.entries.is_empty() { return book }
  json.decode_strict<Journal>(text) catch _ { return none }
}

pub fn Journal.entry(self, day: Int) -> read Entry? {
  if 1 <= day <= @entries.size { @entries[day - 1] } else { none }
}

// The days of the mornings that are in the book, oldest first.
pub fn Journal.days(self) -> List<Size> {
  claim every day: Size { result.has(day) == (@entry(day) is not none) }
  claim every at in 1..result.size { result[at - 1] < result[at] }

  var found = List<Size>()
  for index, entry in @entries {
    if entry is not none { found.push(index + 1) }
  }

  found
}

// This is 0 for a blank book.
pub fn Journal.newest_day(self) -> Size {
  claim result == 0 or @entry(result) is not none
  claim every day: Int { day <= result or @entry(day) is none }

  @entries.size
}

pub fn Journal.next_day(self) -> Int {
  // It's the one after the newest that remains, or morning 1 if none does.
  claim result == 1 or @entry(result - 1) is not none
  claim every day: Int { day < result or @entry(day) is none }

  @newest_day() + 1
}

// Returns false unless it's later than every morning in the book, so none is counted twice or
// written over. It's past the next day if another tab tore out the newest while it was played.
pub fn Journal.write(edit self, day: Int, entry: Entry) -> Bool {
  claim result == (day >= old @next_day())
  claim if result { @entry(day) == entry } else { identical(self, old self) }
  claim every other: Int { other == day or @entry(other) == old @entry(other) }

  if day < @next_day() { return false }
  @entries += List<Entry?>.filled(day - @next_day(), none) + [some(entry)]
  true
}

pub fn Journal.leaf(self, day: Size) -> Leaf? {
  claim match result {
    some(found) => found.day == day and @has(found)
    none => @entry(day) is none
  }

  Leaf { day, entry: try @entry(day) }
}

pub fn Journal.has(self, leaf: Leaf) -> Bool { @entry(leaf.day) == leaf.entry }

// Returns false if that very morning isn't in the book, as when another tab has torn it out.
pub fn Journal.tear_out(edit self, leaf: Leaf) -> Bool {
  claim result == (old @entry(leaf.day) == leaf.entry)
  claim if result { @entry(leaf.day) is none } else { identical(self, old self) }

  // No other morning is lost, changed or given a new number.
  claim every day: Int { day == leaf.day or @entry(day) == old @entry(day) }

  if not @has(leaf) { return false }
  var kept = copy @entries
  kept[leaf.day - 1] = none
  @entries = without_last_gap(kept)
  true
}

pub fn without_last_gap(take entries: List<Entry?>) -> List<Entry?> {
  entries.truncate((entries.find_last_where(entry => entry is not none) else -1) + 1)
  entries
}

// This is none if the morning doesn't come out as it was written, as when a release has changed how
// birds behave. Its visits would be ones that never happened.
pub fn Journal.replay(self, day: Int) -> Morning? {
  claim if result is some(played) {
    (saved, again) = (@entry(day), Entry(played))
    played.day == day and (saved == again or saved == Entry { ..again, checksum: none })
  }

  // A morning that this release wrote always comes back, just as it was watched.
  claim if @entry(day) is some(saved) {
    watched = Morning(saved.garden, day)
    if saved == Entry(watched) { identical(result, some(watched)) }
  }

  entry = try @entry(day)
  played = Morning(entry.garden, day)
  if entry.records(played) { played } else { none }
}
