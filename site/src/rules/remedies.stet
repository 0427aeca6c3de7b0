// What could be changed in a garden, for a bird that went hungry in it.
import ./birds { Bird }
import ./choice { food_value }
import ./feeders { Feeder }
import ./garden { Garden, max_brush_piles }
import ./seeds { Seed }

// A feeder that's no further than this from cover, in decimeters, is as good as beside it.
const beside_cover = 20

fn can_open(bird: Bird, seed: Seed) -> Bool { seeds.handling(bird.beak, seed) is not none }

// The Food that the page shows for a seed, which is 0 if the bird can't open it.
fn food(bird: Bird, seed: Seed) -> Int {
  food_value(seed.energy, seeds.handling(bird.beak, seed) else return 0)
}

// The feeders that a bird can eat from.
fn feeders_for(garden: Garden, bird: Bird) -> List<Size> {
  List
    .filled_by(garden.feeders.size, index => Size(index))
    .filter(index => garden.feeders[index].handling_for(bird) is not none)
}

// Of the feeders that a bird can eat from, the one with the most food. Ties go to the one nearest
// cover, and then to the earliest letter.
pub fn best_feeder(garden: Garden, bird: Bird) -> Size? {
  claim (result is none) == garden.feeders.all(feeder => feeder.handling_for(bird) is none)
  claim if result is some(index) {
    best = garden.feeders[index]
    best.handling_for(bird) is not none and every at, other in garden.feeders {
      if other.handling_for(bird) is not none {
        (food(bird, other.seed), garden.exposure(best.spot), index)
          <= (food(bird, best.seed), garden.exposure(other.spot), at)
      }
    }
  }

  feeders_for(garden, bird).min_by(index => {
    feeder = garden.feeders[index]
    (-food(bird, feeder.seed), garden.exposure(feeder.spot), index)
  })
}

pub type RiskRemedy = pile_brush | move_nearer | better_seed(List<Seed>) | wait_out_hawk

// For a bird that wouldn't risk the trip to this feeder.
pub fn for_risk(garden: Garden, bird: Bird, feeder: Feeder) -> RiskRemedy {
  spec is_far = garden.exposure(feeder.spot) > 20
  claim (result == :pile_brush) == (is_far and garden.brush_piles.size < 2)
  claim (result == :move_nearer) == (is_far and garden.brush_piles.size == 2)
  claim (result == :wait_out_hawk)
    == (not is_far and every seed: Seed { food(bird, seed) <= food(bird, feeder.seed) })
  claim if result is :better_seed(offered) {
    every seed: Seed {
      offered.has(seed) == (food(bird, seed) > food(bird, feeder.seed))
    }
  }

  // Nobody is sent for a seed that's there already, or that the bird can't open.
  claim if result is :better_seed(offered) {
    not offered.is_empty() and offered.all(seed => seed != feeder.seed and can_open(bird, seed))
  }

  if garden.exposure(feeder.spot) > beside_cover {
    return if garden.brush_piles.size < max_brush_piles { :pile_brush } else { :move_nearer }
  }

  better = Seed.all.filter(seed => food(bird, seed) > food(bird, feeder.seed))
  if better.is_empty() { :wait_out_hawk } else { :better_seed(better) }
}
