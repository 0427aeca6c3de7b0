// Why a bird went hungry, judged by what cost it the most of its morning.
import ./birds { Bird }
import ./clock { last_tick }
import ./morning { Morning }
import ./outlook { Hindrance }
import ./remedies { better_seeds, food }
import ./seeds { Seed }
import ./visitor { Errand }

pub type Obstacle =
  | nothing_suits
  | seed_gone
  | too_exposed
  | bullied_by(Bird)
  | crowded
  | slow_seed
  | out_of_time

// What the advice for each obstacle relies on.
pub spec fn Obstacle.is_real(self, of: Morning, bird: Bird) -> Bool {
  why: Hindrance = match self {
    :nothing_suits => :nothing_suits
    :seed_gone => :seed_gone
    :too_exposed => :too_exposed
    :bullied_by(bully) => :afraid_of(bully)
    :crowded => return true
    :slow_seed => return could_have_eaten_better(of, bird)
    :out_of_time => return not could_have_eaten_better(of, bird)
  }

  why.is_real(bird, of.garden, of.forecast, of.station.stock)
}

// There's a seed that's more Food for the bird than one that it took.
spec fn could_have_eaten_better(of: Morning, bird: Bird) -> Bool {
  any visit in of.station.visits {
    visit.bird == bird and visit.seeds > 0 and any better: Seed {
      food(bird, better) > food(bird, of.garden.feeders[visit.perch.feeder].seed)
    }
  }
}

// This is none for a bird that had its breakfast.
pub fn main_obstacle(of: Morning, bird: Bird) -> Obstacle? {
  claim (result is none) == (of.percent_fed(bird, last_tick) == 100)
  claim if result is some(found) { found.is_real(of, bird) }
  claim never panics

  if of.percent_fed(bird, last_tick) == 100 { return none }

  // A tie goes to the time on the perch.
  if worst_off_perch(of, bird) is some((found, lost)) and lost > ticks_lost_on_perch(of, bird) {
    return found
  }

  // Even the best seed loses some time on the perch, but then there's no other to send the bird
  // for.
  if ate_only_the_best(of, bird) { :out_of_time } else { :slow_seed }
}

// What kept the bird off a perch for longest, if anything did, and for how many ticks.
fn worst_off_perch(of: Morning, bird: Bird) -> (Obstacle, Int)? {
  claim if result is some((found, _)) { found.is_real(of, bird) }
  claim never panics

  // The rest that follows a flight is put down to whatever caused the flight.
  var ticks_lost = Map<Obstacle, Int>(), cause: Obstacle? = none
  for tick in 0..last_tick + 1 {
    invariant every found, lost in ticks_lost { lost <= tick and found.is_real(of, bird) }
    invariant if cause is some(found) { found.is_real(of, bird) }

    match of.visitor(bird, tick).activity {
      :feeding(_) => cause = none
      :flying(flight) => cause = behind_flight(flight.errand)
      :waiting(wait) => if wait.hindrance is some(hindrance) { cause = behind_wait(hindrance) }
    }

    if cause is some(obstacle) { ticks_lost.get_or_insert(obstacle, 0) += 1 }
  }

  ticks_lost.map((obstacle, lost) => (obstacle, lost)).max_by(((_, lost)) => lost)
}

fn behind_flight(errand: Errand) -> Obstacle? {
  match errand {
    :turned_back(some(other)) | :after_visit(:yielded_to(other) | :scared_by(other)) => {
      if other.is_bully() { :bullied_by(other) } else { :crowded }
    }
    :after_visit(:feeder_empty) => :seed_gone
    else => none
  }
}

fn behind_wait(hindrance: Hindrance) -> Obstacle? {
  match hindrance {
    :nothing_suits => :nothing_suits
    :seed_gone => :seed_gone
    :too_exposed => :too_exposed
    :afraid_of(bully) => :bullied_by(bully)
    :no_perch => :crowded
    :content | :hawk => none
  }
}

fn ate_only_the_best(of: Morning, bird: Bird) -> Bool {
  claim result == not could_have_eaten_better(of, bird)

  of.station.visits.filter(it => it.bird == bird and it.seeds > 0).all(visit => {
    better_seeds(bird, of.garden.feeders[visit.perch.feeder].seed).is_empty()
  })
}

// How much longer the bird sat than it takes to eat as much of the best seed for its beak.
fn ticks_lost_on_perch(of: Morning, bird: Bird) -> Int {
  perched = of.station.visits.filter(it => it.bird == bird).sum(it => Int(it.to) - it.from)
  eaten = of.visitor(bird, last_tick).eaten
  needed = Seed.all.filter_map(
    seed => seeds.handling(bird.beak, seed).map(ticks => eaten * ticks / seed.energy)
  )
  perched - (needed.min() else panic("every beak has a food"))
}
