// How a bird weighs food against fear.
import ./birds { Timidity }
import ./seeds { Energy, Handling }

pub type Hunger = Int where 0 <= it <= 100

// A feeder as one bird sees it. `exposure` is the distance to cover in decimeters, and `menace` is
// how much further it feels because of a bully.
pub data Prospect {
  feeder: Size,
  energy: Energy,
  handling: Handling,
  exposure: u16,
  menace: u8 = 0,
}

// All that a bird brings to a choice, apart from its beak.
pub data Mood { hunger: Hunger, timidity: Timidity }

// Food is valued by how fast it can be eaten.
pub fn food_value(energy: Energy, handling: Handling) -> Int { 20 * energy / handling }

// This is what peanuts are worth to a chisel.
pub const best_food = food_value(30, 5)

pub fn Prospect.food(self) -> Int { food_value(@energy, @handling) }

pub fn Mood.fear(self, prospect: Prospect) -> Int {
  danger = Int(prospect.exposure) + prospect.menace
  danger * @timidity * (110 - @hunger) / 300
}

pub fn Mood.appeal(self, prospect: Prospect) -> Int { prospect.food() - @fear(prospect) }

pub fn Mood.dares(self, prospect: Prospect) -> Bool { @appeal(prospect) > 0 }

// A bird goes where food outweighs fear by the most, and stays in cover if it does so nowhere.
pub fn Mood.choose(self, prospects: [Prospect]) -> Prospect? {
  claim (result is none) == prospects.all(prospect => prospect.food() <= @fear(prospect))
  claim if result is some(chosen) {
    prospects.has(chosen) and prospects.all(other => @appeal(other) <= @appeal(chosen))
  }

  best = try prospects.max_by(prospect => @appeal(prospect))
  if @dares(best) { best } else { none }
}

pub proof fn hunger_makes_bolder(mood: Mood, hunger: Hunger, prospect: Prospect) {
  require hunger >= mood.hunger
  claim Mood { ..mood, hunger }.appeal(prospect) >= mood.appeal(prospect)
}

pub proof fn quicker_is_better(mood: Mood, prospect: Prospect, handling: Handling) {
  require handling <= prospect.handling
  claim mood.appeal(Prospect { ..prospect, handling }) >= mood.appeal(prospect)
}

pub proof fn safer_is_better(mood: Mood, prospect: Prospect, exposure: u16, menace: u8) {
  require exposure <= prospect.exposure and menace <= prospect.menace
  claim mood.appeal(Prospect { ..prospect, exposure, menace }) >= mood.appeal(prospect)
}
