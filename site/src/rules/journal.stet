// What the book keeps of each morning, once it's over.
import crc
import json { Json }
import ./birds { Bird }
import ./clock { last_tick }
import ./feeders { Style }
import ./garden { Garden }
import ./meetings { Meeting }
import ./morning { Morning }
import ./seeds { Seed }
import ./station { Visit }

// One bird's morning at one feeder.
pub data Helping { style: Style, seed: Seed, visits: u16, seeds: u16 }

// One bird's whole morning. `gave_way_to` has a bird once for each time.
pub data Tally { bird: Bird, is_fed: Bool, helpings: List<Helping>, gave_way_to: List<Bird> }

// The garden is enough to play the morning again, and the checksum tells whether it came out the
// same. The first releases saved none.
pub data Entry { garden: Garden, tallies: List<Tally>, checksum: u32? = none }

// The first entry is for day 1. A morning that's torn out leaves a gap, so that the later ones keep
// their days. The book never ends in a gap.
pub data Journal { entries: List<Entry?> = [] }
  where entries.is_empty() or entries[entries.size - 1] is not none

pub Journal is Json

// One morning of the book. Its day alone wouldn't say which, since a torn-out day can come again.
pub data Leaf { day: Size, entry: Entry }

// One change to the book: this morning was written, or was torn out.
pub data Slip { leaf: Leaf, is_torn_out: Bool } where leaf.day >= 1

pub Slip is Json { is_saved = true }

// A morning that was torn out stays so when a different one takes its day.
pub fn Slip.overrules(self, earlier: Slip) -> Bool {
  earlier.leaf == @leaf or (earlier.leaf.day == @leaf.day and not earlier.is_torn_out)
}

// What the book lists of a morning, but doesn't save.
data Listing { visits: List<Visit>, meetings: List<Meeting>, seeds_left: List<Int> }
Listing is Json

fn checksum_of(played: Morning, met: [Meeting]) -> u32 {
  listing = Listing {
    visits: played.station.visits,
    meetings: met,
    seeds_left: played.station.stock,
  }

  crc.crc32(0, json.encode(listing))
}

pub fn Entry.new(of: Morning) -> Entry {
  claim result.garden == of.garden and result.checksum is not none
  claim result.tallies.size == Bird.all.size and every at, tally in result.tallies {
    Int(tally.bird) == at
      and tally.adds_up(of)
      and tally.is_fed == (of.percent_fed(tally.bird, last_tick) == 100)
  }

  met = meetings.during(of)
  tallies = Bird.all.map(bird => Tally(of, bird, met))
  Entry { garden: of.garden, tallies, checksum: checksum_of(of, met) }
}

// There's a helping for each feeder that the bird visited, with just its visits and seeds there.
spec fn Tally.adds_up(self, of: Morning) -> Bool {
  opaque
  visited = visited_before(of.garden.feeders.size, of.station.visits, @bird)
  @helpings.size == visited.size
    and every at, helping in @helpings { helping.counts(of, @bird, visited[at]) }
}

spec fn visited_before(end: Int, visits: [Visit], bird: Bird) -> [Int] {
  range_list(0, end).filter(index => visits.any(it => it.bird == bird and it.perch.feeder == index))
}

spec fn Helping.counts(self, of: Morning, bird: Bird, index: Int) -> Bool {
  opaque
  feeder = of.garden.feeders.get(index) else return false
  there = of.station.visits.filter(it => it.bird == bird and it.perch.feeder == index)
  @style == feeder.style
    and @seed == feeder.seed
    and @visits == there.size
    and @seeds == there.sum(it => it.seeds)
}

fn Tally.new(of: Morning, bird: Bird, met: [Meeting]) -> Tally {
  claim result.bird == bird and result.adds_up(of)
  claim result.is_fed == (of.percent_fed(bird, last_tick) == 100)

  var helpings = List<Helping>()
  for index, feeder in of.garden.feeders {
    spec visited = visited_before(index, of.station.visits, bird)

    invariant helpings.size == visited.size
    invariant every at, helping in helpings { helping.counts(of, bird, visited[at]) }

    visits = of.station.visits.filter(visit => visit.bird == bird and visit.perch.feeder == index)
    prove visited_before(index + 1, of.station.visits, bird)
      == if visits.is_empty() { visited } else { visited + [index] }
    if visits.is_empty() { continue }
    helping = Helping {
      style: feeder.style,
      seed: feeder.seed,
      visits: u16(visits.size),
      seeds: u16(visits.sum(visit => visit.seeds)),
    }

    prove helping.counts(of, bird, index)
    helpings.push(helping)
  }

  gave_way_to = met.filter(it => it.bird == bird and it.kind != :just_missed).map(it => it.other)
  Tally { bird, is_fed: of.percent_fed(bird, last_tick) == 100, helpings, gave_way_to }
}

pub fn Entry.has_fed(self, bird: Bird) -> Bool {
  @tallies.any(tally => tally.bird == bird and tally.is_fed)
}

pub fn Entry.hungry(self) -> List<Bird> { Bird.all.filter(bird => not @has_fed(bird)) }

// Decoding skips the names that it doesn't know, so nearly any JSON object would pass for a blank
// book. One only counts as that if nothing was skipped.
pub fn read_saved(text: Str) -> Journal? {
  claim if json.try_decode<Journal>(text) is some(saved) and not saved.entries.is_empty() {
    identical(result, some(saved))
  }

  book = try json.try_decode<Journal>(text)
  if not book.entries.is_empty() { return book }
  json.decode_strict<Journal>(text) catch _ { return none }
}

pub fn Journal.entry(self, day: Int) -> read Entry? {
  if 1 <= day <= @entries.size { @entries[day - 1] } else { none }
}

// The days of the mornings that are in the book, oldest first.
pub fn Journal.days(self) -> List<Size> {
  claim every day: Size { result.has(day) == (@entry(day) is not none) }
  claim every at in 1..result.size { result[at - 1] < result[at] }

  var found = List<Size>()
  for index, entry in @entries {
    if entry is not none { found.push(index + 1) }
  }

  found
}

pub fn Journal.next_day(self) -> Int {
  // It's the one after the newest that remains, or morning 1 if none does.
  claim result == 1 or @entry(result - 1) is not none
  claim every day: Int { day < result or @entry(day) is none }

  @entries.size + 1
}

// Returns false unless it's later than every morning in the book, so none is counted twice or
// written over. It's past the next day if another tab tore out the newest while it was played.
pub fn Journal.write(edit self, day: Int, entry: Entry) -> Bool {
  claim result == (day >= old @next_day())
  claim if result { @entry(day) == entry } else { identical(self, old self) }
  claim every other: Int { other == day or @entry(other) == old @entry(other) }

  if day < @next_day() { return false }
  @entries += List<Entry?>.filled(day - @next_day(), none) + [some(entry)]
  true
}

pub fn Journal.leaf(self, day: Size) -> Leaf? {
  claim match result {
    some(found) => found.day == day and @has(found)
    none => @entry(day) is none
  }

  Leaf { day, entry: try @entry(day) }
}

pub fn Journal.has(self, leaf: Leaf) -> Bool { @entry(leaf.day) == leaf.entry }

// Returns false if that very morning isn't in the book, as when another tab has torn it out.
pub fn Journal.tear_out(edit self, leaf: Leaf) -> Bool {
  claim result == (old @entry(leaf.day) == leaf.entry)
  claim if result { @entry(leaf.day) is none } else { identical(self, old self) }

  // No other morning is lost, changed or given a new number.
  claim every day: Int { day == leaf.day or @entry(day) == old @entry(day) }

  if not @has(leaf) { return false }
  var kept = copy @entries
  kept[leaf.day - 1] = none
  @entries = without_last_gap(kept)
  true
}

fn without_last_gap(take entries: List<Entry?>) -> List<Entry?> {
  entries.truncate((entries.find_last_where(entry => entry is not none) else -1) + 1)
  entries
}

// The book with all of these changes in it, whichever of them it had already. If two mornings were
// written for one day, the first is kept.
pub fn Journal.amended(self, slips: [Slip]) -> Journal {
  claim every day: Size { result.entry(day) == @amended_entry(day, slips) }

  last_day = max(@entries.size, slips.map(slip => slip.leaf.day).max() else 0)
  Journal { entries: without_last_gap(List.filled_by(last_day, i => @amended_entry(i + 1, slips))) }
}

fn Journal.amended_entry(self, day: Int, slips: [Slip]) -> Entry? {
  spec written = slips.filter(it => it.leaf.day == day and not it.is_torn_out)
  spec torn_out = slips.filter(it => it.leaf.day == day and it.is_torn_out)

  // A morning is only lost if it was torn out, or if two were written for its day.
  claim if @entry(day) is some(saved) and result != saved {
    torn_out.any(it => it.leaf.entry == saved) or written.any(it => it.leaf.entry == saved)
  }

  claim written.is_empty() or result is not none

  // A morning is only there if it's just been written, or was in the book and wasn't torn out.
  claim if result is some(kept) {
    written.any(it => it.leaf.entry == kept)
      or (@entry(day) == kept and torn_out.all(it => it.leaf.entry != kept))
  }

  that_day = slips.filter(it => it.leaf.day == day)
  if @entry(day) is some(saved) and that_day.all(it => it.leaf.entry != saved) { return saved }
  that_day.first_where(it => not it.is_torn_out)?.leaf.entry
}

// Whether this is the morning that the entry was written from.
fn Entry.records(self, played: Morning) -> Bool {
  again = Entry(played)
  @tallies == again.tallies and (@checksum is none or @checksum == again.checksum)
}

// This is none if the morning doesn't come out as it was written, as when a release has changed how
// birds behave. Its visits would be ones that never happened.
pub fn Journal.replay(self, day: Int) -> Morning? {
  claim if result is some(played) {
    (saved, again) = (@entry(day), Entry(played))
    played.day == day and (saved == again or saved == Entry { ..again, checksum: none })
  }

  // A morning that this release wrote always comes back, just as it was watched.
  claim if @entry(day) is some(saved) {
    watched = Morning(saved.garden, day)
    if saved == Entry(watched) { identical(result, some(watched)) }
  }

  entry = try @entry(day)
  played = Morning(entry.garden, day)
  if entry.records(played) { played } else { none }
}

// All that the book knows of one bird. Its favorite seed is the one that has fed it most, and its
// favorite feeder is the kind that it has visited most.
pub data Profile {
  visits: Int,
  breakfasts: Int,
  favorite_seed: Seed?,
  favorite_style: Style?,
  nemesis: Bird?,
}

pub fn Journal.profile(self, bird: Bird) -> Profile {
  tallies = @entries.flat_map(entry => entry?.tallies.filter(tally => tally.bird == bird) else [])
  helpings = tallies.flat_map(tally => tally.helpings)
  rivals = tallies.flat_map(tally => tally.gave_way_to)
  Profile {
    visits: helpings.sum(helping => Int(helping.visits)),
    breakfasts: tallies.count(tally => tally.is_fed),
    favorite_seed: foremost(Seed.all, seed => {
      helpings.filter(it => it.seed == seed).sum(it => Int(it.seeds) * seed.energy)
    }),
    favorite_style: foremost(Style.all, style => {
      helpings.filter(it => it.style == style).sum(it => Int(it.visits))
    }),
    nemesis: foremost(Bird.all, other => rivals.count(rival => rival == other)),
  }
}

// The choice with the highest score, if any has scored at all.
fn foremost<T: Copy>(choices: [T], score: pure fn(T) -> Int) -> T? {
  claim match result {
    some(chosen) =>
      choices.has(chosen) and score(chosen) > 0 and choices.all(it => score(it) <= score(chosen))
    none => choices.all(it => score(it) <= 0)
  }

  best = try choices.max_by(choice => score(choice))
  if score(best) > 0 { best } else { none }
}
