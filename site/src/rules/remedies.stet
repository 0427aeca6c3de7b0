// What could be changed in a garden, for a bird that went hungry in it.
import ./birds { Bird }
import ./choice { food_value }
import ./feeders { Feeder, Style }
import ./garden { Garden, max_brush_piles, max_feeders }
import ./seeds { Seed }
import ./spot { spruce }
import ./station { Visit }

// A feeder that's no further than this from cover, in decimeters, is as good as beside it.
const beside_cover = 20

fn can_open(bird: Bird, seed: Seed) -> Bool { seeds.handling(bird.beak, seed) is not none }

// The Food that the page shows for a seed, which is 0 if the bird can't open it.
pub fn food(bird: Bird, seed: Seed) -> Int {
  food_value(seed.energy, seeds.handling(bird.beak, seed) else return 0)
}

// The seeds that are more Food for the bird than this one.
pub fn better_seeds(bird: Bird, than: Seed) -> List<Seed> {
  Seed.all.filter(seed => food(bird, seed) > food(bird, than))
}

fn is_far_from_cover(garden: Garden, feeder: Feeder) -> Bool {
  garden.exposure(feeder.spot) > beside_cover
}

fn every_feeder(garden: Garden) -> List<Size> {
  List.filled_by(garden.feeders.size, index => Size(index))
}

// The feeders that a bird can eat from.
fn feeders_for(garden: Garden, bird: Bird) -> List<Size> {
  every_feeder(garden).filter(index => garden.feeders[index].handling_for(bird) is not none)
}

// Of the feeders that a bird can eat from, the one with the most food. Ties go to the one nearest
// cover, and then to the earliest letter.
pub fn best_feeder(garden: Garden, bird: Bird) -> Size? {
  claim (result is none) == garden.feeders.all(feeder => feeder.handling_for(bird) is none)
  claim if result is some(index) {
    best = garden.feeders[index]
    best.handling_for(bird) is not none and every at, other in garden.feeders {
      if other.handling_for(bird) is not none {
        (food(bird, other.seed), garden.exposure(best.spot), index)
          <= (food(bird, best.seed), garden.exposure(other.spot), at)
      }
    }
  }

  feeders_for(garden, bird).min_by(index => {
    feeder = garden.feeders[index]
    (-food(bird, feeder.seed), garden.exposure(feeder.spot), index)
  })
}

pub type RiskRemedy = pile_brush | move_nearer | better_seed(List<Seed>) | wait_out_hawk

// For a bird that wouldn't risk the trip to this feeder.
pub fn for_risk(garden: Garden, bird: Bird, feeder: Feeder) -> RiskRemedy {
  spec is_far = garden.exposure(feeder.spot) > 20
  claim (result == :pile_brush) == (is_far and garden.brush_piles.size < 2)
  claim (result == :move_nearer) == (is_far and garden.brush_piles.size == 2)
  claim (result == :wait_out_hawk)
    == (not is_far and every seed: Seed { food(bird, seed) <= food(bird, feeder.seed) })
  claim if result is :better_seed(offered) {
    every seed: Seed {
      offered.has(seed) == (food(bird, seed) > food(bird, feeder.seed))
    }
  }

  // Nobody is sent for a seed that's there already, or that the bird can't open.
  claim if result is :better_seed(offered) {
    not offered.is_empty() and offered.all(seed => seed != feeder.seed and can_open(bird, seed))
  }

  if is_far_from_cover(garden, feeder) {
    return if garden.brush_piles.size < max_brush_piles { :pile_brush } else { :move_nearer }
  }

  better = better_seeds(bird, feeder.seed)
  if better.is_empty() { :wait_out_hawk } else { :better_seed(better) }
}

fn visits_to(index: Int, bird: Bird, visits: [Visit]) -> Int {
  visits.count(it => it.bird == bird and it.perch.feeder == index)
}

// The bird came to this feeder, and to no other more often. Ties go to the earliest letter.
spec fn is_most_visited(index: Int, garden: Garden, bird: Bird, visits: [Visit]) -> Bool {
  most = visits_to(index, bird, visits)
  most > 0 and every at in 0..garden.feeders.size {
    visits_to(at, bird, visits) < most or (visits_to(at, bird, visits) == most and index <= at)
  }
}

// For a bird that ran out of morning: the feeder that it visited most, if that's far from cover.
pub fn feeder_to_move(garden: Garden, bird: Bird, visits: [Visit]) -> Size? {
  claim if result is some(index) { index < garden.feeders.size }
  claim every index, feeder in garden.feeders {
    (result == index)
      == (is_most_visited(index, garden, bird, visits) and garden.exposure(feeder.spot) > 20)
  }

  favorite = try every_feeder(garden).min_by(index => (-visits_to(index, bird, visits), index))
  is_far = is_far_from_cover(garden, garden.feeders[favorite])
  if is_far and visits_to(favorite, bird, visits) > 0 { favorite } else { none }
}

// Whether some feeder could be hung that this bird can eat from, and the bully can't.
pub fn can_shut_out(bully: Bird, bird: Bird) -> Bool {
  Style.all.any(style => Seed.all.any(seed => {
    feeder = Feeder { spot: spruce, style, seed }
    feeder.handling_for(bird) is not none and feeder.handling_for(bully) is none
  }))
}

// The feeders that a bird can eat from, and that have none of their stock left.
pub fn emptied_feeders(garden: Garden, bird: Bird, stock: [Int]) -> List<Size> {
  claim every index: Size {
    result.has(index)
      == (index < garden.feeders.size
        and garden.feeders[index].handling_for(bird) is not none
        and stock[index] == 0)
  }

  feeders_for(garden, bird).filter(index => stock[index] == 0)
}

pub type ShortageRemedy =
  | make_hopper(feeder: Size)
  | hang_feeder
  | make_hopper_or_hang(feeder: Size)
  | change_seed(feeder: Size, offered: List<Seed>, needs_tray: Bool)

// For a bird whose seed ran out in these feeders.
pub fn for_shortage(garden: Garden, bird: Bird, emptied: [Size]) -> ShortageRemedy {
  require emptied.all(index => index < garden.feeders.size)
  claim (result is :make_hopper(_) | :make_hopper_or_hang(_))
    == (bird != :mabel and emptied.any(index => garden.feeders[index].style != :hopper))
  claim (result is :hang_feeder | :make_hopper_or_hang(_)) == (garden.feeders.size < 4)

  // The seed is changed in another feeder if there is one, and it's only made a tray if none of the
  // others holds the bird.
  claim if result is :change_seed(index, _, needs_tray) {
    every at, other in garden.feeders {
      emptied.has(at) or not (emptied.has(index) or (needs_tray and other.holds(bird)))
    }
  }

  // Whoever does as they're told has changed something, and has a feeder that the bird can use.
  claim if result is :make_hopper(index) | :make_hopper_or_hang(index) {
    before = garden.feeders[index]
    emptied.has(index)
      and before.style != :hopper
      and Feeder { ..before, style: :hopper }.holds(bird)
  }

  claim if result is :change_seed(index, offered, needs_tray) {
    before = garden.feeders[index]
    style = if needs_tray { Style.tray } else { before.style }
    not offered.is_empty() and every seed in offered {
      seed != before.seed and Feeder { ..before, style, seed }.handling_for(bird) is not none
    }
  }

  can_hang = garden.feeders.size < max_feeders
  if emptied.first_where(index => could_be_hopper(garden.feeders[index], bird)) is some(index) {
    return if can_hang { :make_hopper_or_hang(index) } else { :make_hopper(index) }
  }

  if can_hang { return :hang_feeder }

  spare = feeder_to_change(garden, bird, emptied)
  feeder = garden.feeders[spare]
  others = Seed.all.filter(seed => seed != feeder.seed and can_open(bird, seed))
  :change_seed(spare, others, not feeder.holds(bird))
}

fn could_be_hopper(feeder: Feeder, bird: Bird) -> Bool {
  feeder.style != :hopper and Feeder { ..feeder, style: :hopper }.holds(bird)
}

// This prefers a feeder that didn't run out, then one that holds the bird, then one whose seed is
// no use to it, and then the one nearest cover.
fn feeder_to_change(garden: Garden, bird: Bird, emptied: [Size]) -> Size {
  every_feeder(garden).min_by(index => {
    feeder = garden.feeders[index]
    exposure = garden.exposure(feeder.spot)
    (emptied.has(index), not feeder.holds(bird), can_open(bird, feeder.seed), exposure)
  }) else panic("there's no feeder to change")
}
