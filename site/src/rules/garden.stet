// An arrangement of feeders and brush piles.
import json { Json }
import ./birds { Bird }
import ./feeders { Feeder, Style }
import ./perches { Perch }
import ./seeds { Seed }
import ./spot { Spot, spruce }

part proofs/garden

pub const max_feeders = 4
pub const max_brush_piles = 2

// Nothing can be put closer than this to anything else, in decimeters.
pub const clearance = 16

pub data Garden { feeders: List<Feeder> = [], brush_piles: List<Spot> = [] }
  where feeders.size <= max_feeders and brush_piles.size <= max_brush_piles

pub Garden is Json

// Something that can be moved, by its position in one of the garden's lists.
pub type Piece = feeder(Size) | brush_pile(Size)

// The first garden is the one that most people start with, with its feeders out in the open.
pub fn Garden.first() -> Garden {
  hopper = Feeder { spot: Spot { x: 50, y: 30 }, style: :hopper, seed: :sunflower }
  tray = Feeder { spot: Spot { x: 86, y: 22 }, style: :tray, seed: :millet }
  Garden { feeders: [hopper, tray] }
}

pub fn Garden.pieces(self) -> List<Piece> {
  List.filled_by(@feeders.size, i => Piece.feeder(i))
    + List.filled_by(@brush_piles.size, i => Piece.brush_pile(i))
}

pub fn Garden.spot_of(self, piece: Piece) -> Spot? {
  match piece {
    :feeder(index) => @feeders.get(index)?.spot
    :brush_pile(index) => @brush_piles.get(index)
  }
}

// The perch is one that its feeder has, and the bird can eat from that feeder.
pub spec fn Garden.offers(self, bird: Bird, perch: Perch) -> Bool {
  @feeders.get(perch.feeder) is some(hung)
    and perch.slot < hung.style.perches
    and hung.handling_for(bird) is not none
}

// The energy in one seed from this perch's feeder.
pub spec fn Garden.energy_at(self, perch: Perch) -> Int {
  @feeders.get(perch.feeder)?.seed.energy else 0
}

pub fn Garden.nearest_cover(self, from: Spot) -> Spot {
  claim result == spruce or @brush_piles.has(result)
  claim from.distance(result) <= from.distance(spruce)
  claim every pile in @brush_piles { from.distance(result) <= from.distance(pile) }

  var nearest = spruce
  for pile in @brush_piles {
    if from.distance(pile) < from.distance(nearest) { nearest = pile }
  }

  nearest
}

// How far a bird at this spot has to fly to be safe.
pub fn Garden.exposure(self, at: Spot) -> Int {
  claim result == at.distance(spruce) or @brush_piles.any(pile => result == at.distance(pile))
  claim result <= at.distance(spruce) and @brush_piles.all(pile => result <= at.distance(pile))

  at.distance(@nearest_cover(at))
}

// The spot is at least 1.6 m from the spruce, and from every piece but `own`.
spec fn Garden.is_apart(self, at: Spot, own: Piece?) -> Bool {
  at.distance(spruce) >= 16
    and (every i, other in @feeders { own == :feeder(i) or at.distance(other.spot) >= 16 })
    and every i, other in @brush_piles { own == :brush_pile(i) or at.distance(other) >= 16 }
}

spec fn Garden.is_clear(self, piece: Piece) -> Bool {
  @spot_of(piece) is some(at) and @is_apart(at, piece)
}

// Whether something could stand at a spot. A piece that's being moved isn't in its own way.
pub fn Garden.has_room(self, at: Spot, moving: Piece? = none) -> Bool {
  claim result == @is_apart(at, moving)

  others = @pieces().filter(piece => moving != piece).filter_map(piece => @spot_of(piece))
  at.distance(spruce) >= clearance and others.all(other => at.distance(other) >= clearance)
}

// Where there's the most room, away from the lawn's edges.
fn Garden.roomiest_spot(self) -> Spot {
  taken = @pieces().filter_map(piece => @spot_of(piece)) + [spruce]
  var best = spruce, most_room = 0
  for y in [30, 12] {
    for x in 12..=108 by 4 {
      at = Spot.nearest_to(x, y)
      room = taken.map(other => at.distance(other)).min() else panic("the spruce is always there")
      if room > most_room { (best, most_room) = (at, room) }
    }
  }

  best
}

// These are so far apart that no piece is in the way of two, so five pieces leave one free.
const edge_spots = [
  Spot { x: 12, y: 40 }, Spot { x: 52, y: 40 }, Spot { x: 92, y: 40 },
  Spot { x: 28, y: 4 }, Spot { x: 68, y: 4 }, Spot { x: 108, y: 4 },
]

// A new piece goes in the middle of the lawn, or at its edge if the middle is full.
fn Garden.free_spot(self) -> Spot {
  proved require @feeders.size + @brush_piles.size < edge_spots.size
  claim @has_room(result)
  claim never panics

  middle = @roomiest_spot()
  if @has_room(middle) { return middle }
  proof an_edge_is_free(self)
  edge_spots.first_where(at => @has_room(at)) else panic("the lawn has no room left")
}

// Returns none if the garden has all the feeders that it can.
pub fn Garden.add_feeder(edit self, style: Style, seed: Seed) -> Piece? {
  claim if result is some(added) { @is_clear(added) } else { old @feeders.size == 4 }

  if @feeders.size >= max_feeders { return none }
  @feeders.push(Feeder { spot: @free_spot(), style, seed })
  :feeder(@feeders.size - 1)
}

pub fn Garden.add_brush_pile(edit self) -> Piece? {
  claim if result is some(added) { @is_clear(added) } else { old @brush_piles.size == 2 }

  if @brush_piles.size >= max_brush_piles { return none }
  @brush_piles.push(@free_spot())
  :brush_pile(@brush_piles.size - 1)
}

// Leaves the piece where it is if there's no room for it at the new spot.
pub fn Garden.move(edit self, piece: Piece, to: Spot) {
  claim self == old self or @is_clear(piece)

  if @spot_of(piece) is none or not @has_room(to, moving: piece) { return }
  match piece {
    :feeder(index) => @feeders[index].spot = to
    :brush_pile(index) => @brush_piles[index] = to
  }
}

pub fn Garden.remove(edit self, piece: Piece) {
  if @spot_of(piece) is none { return }
  match piece {
    :feeder(index) => _ = @feeders.remove(index)
    :brush_pile(index) => _ = @brush_piles.remove(index)
  }
}
