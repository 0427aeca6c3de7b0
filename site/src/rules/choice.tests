const sheltered = Prospect { feeder: 0, energy: 12, handling: 6, exposure: 16 }
const rich_but_open = Prospect { feeder: 1, energy: 10, handling: 3, exposure: 60 }

test "food and fear, worked by hand" {
  expect sheltered.food() == 40
  expect Mood { hunger: 60, timidity: 8 }.fear(Prospect { ..sheltered, menace: 30 }) == 61
}

test "as a timid bird gets hungrier, it leaves cover, and then risks the better food" {
  both = [sheltered, rich_but_open]
  expect Mood { hunger: 0, timidity: 10 }.choose(both) is none
  expect Mood { hunger: 50, timidity: 10 }.choose(both) == sheltered
  expect Mood { hunger: 95, timidity: 10 }.choose(both) == rich_but_open
}

test "a bold bird takes the better food from the start" {
  expect Mood { hunger: 50, timidity: 1 }.choose([sheltered, rich_but_open]) == rich_but_open
}

test "a bully sends a bird to the second best feeder" {
  guarded = Prospect { ..rich_but_open, exposure: 16, menace: 60 }
  mood = Mood { hunger: 50, timidity: 6 }
  expect mood.choose([sheltered, guarded]) == sheltered
  expect mood.choose([sheltered, Prospect { ..guarded, menace: 0 }])?.feeder == 1
}

test "a tie still gets an answer, and an empty garden doesn't" {
  mood = Mood { hunger: 50, timidity: 6 }
  expect mood.choose([sheltered, Prospect { ..sheltered, feeder: 1 }]) is not none
  expect mood.choose([]) is none
}
