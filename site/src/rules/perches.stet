// Who is sitting where at one moment.
import ./birds { Bird }

pub data Perch { feeder: Size, slot: Size }

// A visit that's still going on. `seeds` is how many the bird has taken since it landed.
pub data Stay { perch: Perch, since: Size, seeds: Int = 0 }

pub type Perches { pub readonly stays: Map<Bird, Stay> }
  // Each perch holds one bird.
  claim every bird, stay in @stays {
    every other, other_stay in @stays { bird == other or stay.perch != other_stay.perch }
  }

pub fn Perches.new() -> Perches { Perches { stays: Map() } }

pub fn Perches.perch_of(self, bird: Bird) -> Perch? { @stays.get(bird)?.perch }

pub fn Perches.sitter(self, perch: Perch) -> Bird? {
  claim every bird: Bird { (result == bird) == (@perch_of(bird) == perch) }

  for bird, stay in @stays {
    if stay.perch == perch { return bird }
  }

  none
}

// A perch is open to a bird if it's free, or its sitter is of a lower rank.
pub spec fn Perches.is_open_to(self, bird: Bird, perch: Perch) -> Bool {
  if @sitter(perch) is some(other) { bird.outranks(other) } else { true }
}

// Every other bird is where it was, unless it's of a lower rank and this bird has taken its perch.
pub spec fn Perches.only_yielded_to(self, bird: Bird, before: Perches) -> Bool {
  every other: Bird {
    other == bird
      or @perch_of(other) == before.perch_of(other)
      or (bird.outranks(other)
        and @perch_of(other) is none
        and @perch_of(bird) == before.perch_of(other))
  }
}

pub fn Perches.seat(edit self, bird: Bird, stay: Stay) {
  proved require every other, taken in @stays { other == bird or taken.perch != stay.perch }

  @stays[bird] = stay
}

pub fn Perches.vacate(edit self, bird: Bird) -> Stay? { @stays.swap_remove(bird) }
