import ./feeders { Feeder }
import ./spot { Spot }
import ./station { Station }

// The hopper is 2 m from the brush, and the tube is 3 m further on.
const hopper = Feeder { spot: Spot { x: 60, y: 20 }, style: :hopper, seed: :sunflower }
const tube = Feeder { spot: Spot { x: 90, y: 20 }, style: :tube, seed: :nyjer }
const sheltered = Garden { feeders: [hopper, tube], brush_piles: [Spot { x: 40, y: 20 }] }

fn at_hopper(sitters: [Bird]) -> Perches {
  var station = Station([9, 9])
  for slot, bird in sitters { _ = station.land(bird, Perch { feeder: 0, slot }) }
  station.perches
}

const plenty = [9, 9]

fn dawn(garden: Garden, perches: Perches, stock: [Int] = plenty) -> Outlook {
  Outlook { garden, perches, stock, forecast: Forecast { weather: :mild }, tick: 0 }
}

test "hunger grows with time, falls with food, and falls more slowly in the cold" {
  nobody = Perches()
  outlook = dawn(sheltered, nobody)
  late = Outlook { ..outlook, tick: 720 }
  expect [outlook.hunger(:pip, 0), late.hunger(:pip, 0)] == [60, 100]
  expect late.hunger(:pip, Bird.pip.appetite) == 40
  expect Outlook { ..late, forecast: Forecast { weather: :snow } }.hunger(:pip, Bird.pip.appetite)
    == 50
}

test "a prospect has the bird's own handling time, and a bully's menace fades with distance" {
  jay = at_hopper([:admiral])
  outlook = dawn(sheltered, jay)
  expect outlook.prospect(:pip, 0)
    == Prospect { feeder: 0, energy: 12, handling: 6, exposure: 20, menace: 80 }
  expect outlook.prospect(:penny, 1)
    == Prospect { feeder: 1, energy: 3, handling: 1, exposure: 50, menace: 20 }
  expect outlook.prospect(:admiral, 0)?.menace == 0
  expect outlook.prospect(:admiral, 1) is none
}

fn slot_for(bird: Bird, sitters: [Bird]) -> Size? {
  perches = at_hopper(sitters)
  dawn(sheltered, perches).perch_for(bird, 0)?.slot
}

test "only a bully takes a perch while another is free, and the lowest rank is the one to go" {
  expect slot_for(:bishop, [:pip]) == 1
  expect slot_for(:admiral, [:pip]) == 0
  expect slot_for(:bishop, [:quiff, :pip]) == 1
  expect slot_for(:bishop, [:pip, :quiff]) == 0
  expect slot_for(:pip, [:quiff, :topsy]) is none
}

test "a bird that stays in cover gives the real reason" {
  (nobody, jay, crowd) = (Perches(), at_hopper([:admiral]), at_hopper([:quiff, :topsy]))
  (bare, nyjer_only) = (Garden { feeders: [hopper, tube] }, Garden { feeders: [tube] })
  calm = dawn(sheltered, nobody)
  expect calm.decide(:pip, 0) == :go(0)
  expect calm.decide(:pip, 300) == :stay(:content)
  expect dawn(sheltered, jay).decide(:pip, 0) == :stay(:afraid_of(:admiral))
  expect dawn(sheltered, crowd).decide(:pip, 0) == :stay(:no_perch)
  expect dawn(sheltered, nobody, stock: [0, 9]).decide(:pip, 0) == :stay(:seed_gone)
  expect dawn(bare, nobody).decide(:pip, 0) == :stay(:too_exposed)
  expect dawn(nyjer_only, nobody).decide(:bishop, 0) == :stay(:nothing_suits)
}

test "a hawk keeps everyone in, and afterward cover seems twice as far" {
  nobody = Perches()
  alarm = Outlook { ..dawn(sheltered, nobody), forecast: Forecast { weather: :mild, hawk_at: 0 } }
  expect alarm.decide(:admiral, 0) == :stay(:hawk)
  expect Outlook { ..alarm, tick: 179 }.prospect(:pip, 0)?.exposure == 40
  expect Outlook { ..alarm, tick: 180 }.prospect(:pip, 0)?.exposure == 20
}

test "at a hunger of 20 a bird has to go, and below that only a bully does" {
  nobody = Perches()
  calm = dawn(sheltered, nobody)
  expect [478, 479].map(eaten => calm.hunger(:rufus, eaten)) == [20, 19]
  expect calm.decide(:rufus, 478) == :go(0)
  expect calm.decide(:rufus, 479) == :stay(:content)
  expect calm.decide(:admiral, 900) == :go(0)
}
