import test_tabs { BrowserTab, css }
import ../helpers { at_eight, paused_at }
import ../rules/choice
import ../rules/feeders { Feeder, Style }
import ../rules/samples { book_of, feeder }
import ../rules/spot { Spot }

with test_tabs

// A bird's share of breakfast, and the advice on its line of the verdict.
fn outcome(tab: BrowserTab, bird: Bird) -> Text {
  share = tab.texts(css("#share-{bird.name}"))[0]
  for line in tab.texts(css(".hungry p")) {
    if line.cut_text(". ") is (names, some(words)) and names.contains(bird.label) {
      return "{share}: {words}"
    }
  }

  share
}

// One tube at (10.0, 3.0), with brush in line with it.
fn lone_tube(seed: Seed, brush_at: [Int]) -> Garden {
  Garden {
    feeders: [feeder(100, 30, :tube, seed)],
    brush_piles: brush_at.map(x => Spot.nearest_to(x, 30)),
  }
}

test "with brush beside the feeder, the seed is blamed and better ones are offered" {
  (brush_at, share) = each((116, 85), (120, 67))
  expect outcome(at_eight(lone_tube(:safflower, [brush_at])), :pip)
    == "{share}%: Tube A's seed wasn't worth the risk. Try sunflower, hulled hearts or peanuts."
}

test "the seeds that are offered depend on the bird" {
  expect outcome(at_eight(lone_tube(:sunflower, [116])), :soot)
    == "63%: Tube A's seed wasn't worth the risk. Try hulled hearts, millet or nyjer."
}

test "brush is suggested for a feeder that's just over 2.0 m from cover" {
  expect outcome(at_eight(lone_tube(:safflower, [79])), :pip)
    == "65%: Tube A was 2.1 m from cover. Pile some brush right beside it."
}

test "with both piles placed, a move is suggested in place of a third" {
  expect outcome(at_eight(lone_tube(:safflower, [30, 50])), :pip)
    == "17%: Tube A was 5.0 m from cover. Move it nearer, or move a brush pile beside it."
}

test "the hawk is blamed when a bird's best seed was beside cover" {
  layout = Garden {
    feeders: [
      feeder(30, 24, :hopper, :sunflower), feeder(26, 2, :hopper, :nyjer),
      feeder(80, 24, :tube, :millet),
    ],
    brush_piles: [Spot { x: 50, y: 24 }, Spot { x: 100, y: 24 }],
  }

  expect advice(Morning(layout, 5), :soot)
    == "Hopper B's seed wasn't worth the risk with the hawk about. No seed is more food than that."
}

test "advice speaks of that morning's garden, after it's changed and after a reload" {
  told = "Hungry on morning 1. Tube A's seed wasn't worth the risk. Try sunflower, hulled hearts or peanuts."
  tab = at_eight(lone_tube(:safflower, [116]))
  tab.click("Arrange for tomorrow")
  tab.press_in("Tube A", "delete")
  tab.click("Pip")
  expect tab.texts(css("aside .advice")) == [told]
  tab.reload()
  expect tab.count(css(".feeder")) == 0
  expect tab.texts(css("aside .advice")) == [told]
}

// The feeders that a piece of advice names.
fn named_in(words: Str, layout: Garden) -> List<Feeder> {
  var named = List<Feeder>()
  for index, hung in layout.feeders {
    if words.contains(hung.title(index)) { named.push(hung) }
  }

  named
}

test "whatever is said of cover and the hawk is true of that morning" (layout: Garden, day: u8) {
  played = Morning(layout, day)
  for bird in Bird.all {
    words = advice(played, bird) else continue
    if words.contains("Pile some brush") { expect layout.brush_piles.size < 2 }
    if played.forecast.hawk_at is none { expect not words.contains("hawk") }
    if words.contains("from cover") {
      far = layout.feeders.filter(
        it => it.handling_for(bird) is not none and layout.exposure(it.spot) > 20
      )
      expect not far.is_empty() and named_in(words, layout).all(it => far.has(it))
    }
  }
}

// Hulled hearts beside the spruce, and any other feeders in a row from (6.0, 3.0), with millet.
fn hearts_in(style: Style, others: [Style] = []) -> Garden {
  Garden {
    feeders: [feeder(24, 4, style, :hearts)]
      + List.filled_by(others.size, i => feeder(60 + 20 * i, 30, others[i], :millet)),
  }
}

test "when a tray runs out, a hopper is offered to Rufus but not to the dove" {
  tab = at_eight(hearts_in(:tray))
  expect outcome(tab, :rufus)
    == "51%: Tray A ran out. Swap Tray A for a hopper, or hang another feeder."
  expect outcome(tab, :mabel) == "32%: Tray A ran out. Hang another feeder."
}

test "when a hopper runs out, only another feeder is offered" {
  tab = at_eight(hearts_in(:hopper))
  expect outcome(tab, :rufus) == "70%: Hopper A ran out. Hang another feeder."
  expect outcome(tab, :mabel)
    == "0%: Found nothing to eat. Try another seed, or another kind of feeder."
}

test "with four feeders hung, only a hopper is offered for a tray" {
  expect outcome(at_eight(hearts_in(:tray, others: [:tube, :tube, :tube])), :rufus)
    == "51%: Tray A ran out. Swap Tray A for a hopper."
}

test "with a hopper and three more feeders hung, a change of seed is offered" {
  expect outcome(at_eight(hearts_in(:hopper, others: [:tube, :tube, :tube])), :pip)
    == "3%: Hopper A ran out. Change Tube B's seed to sunflower, hulled hearts, safflower, peanuts or nyjer."
}

test "the seed is changed in a feeder that holds the bird, or else in one that's made a tray" {
  expect advice(Morning(hearts_in(:hopper, others: [:tube, :tube, :tray]), 1), :rufus)
    == "Hopper A ran out. Change Tray D's seed to sunflower, hulled hearts or peanuts."
  expect advice(Morning(hearts_in(:hopper, others: [:tube, :tube, :tube]), 1), :rufus)
    == "Hopper A ran out. Swap Tube B for a tray, and change its seed to sunflower, hulled hearts or peanuts."
}

test "when all four trays run out, all are named, and the dove is offered a new seed in one" {
  layout = Garden {
    feeders: [30, 62, 80, 112].map(x => feeder(x, 24, :tray, :hearts)),
    brush_piles: [Spot { x: 46, y: 24 }, Spot { x: 96, y: 24 }],
  }

  expect advice(Morning(layout, 7), :mabel)
    == "Tray A, Tray B, Tray C and Tray D ran out. Change Tray A's seed to sunflower, safflower or millet."
}

test "advice only offers what the bird can use, and what's left to add" (layout: Garden, day: u8) {
  played = Morning(layout, day)
  for bird in Bird.all {
    words = (advice(played, bird) else continue).lower_ascii()
    if words.contains(" a hopper") {
      expect bird.grams <= Style.hopper.grams_held
      expect layout.feeders.any(it => it.style != :hopper and it.handling_for(bird) is not none)
    }

    if words.contains("hang a") { expect layout.feeders.size < 4 }
    for seed in Seed.all {
      if words.contains(seed.label.lower_ascii()) {
        expect seeds.handling(bird.beak, seed) is not none
      }
    }
  }
}

test "the feeders said to have run out are the bird's empty ones" (layout: Garden, day: u8) {
  played = Morning(layout, day)
  for bird in Bird.all {
    (names, some(_)) = (advice(played, bird) else continue).cut_text(" ran out") else continue
    for index, hung in layout.feeders {
      expect names.contains(hung.title(index))
        == (hung.handling_for(bird) is not none and played.station.stock[index] == 0)
    }
  }
}

test "Rufus isn't sent for food that Admiral can't use, since he couldn't use it either" {
  expect outcome(paused_at(720), :rufus)
    == "73%: Kept away by Admiral, who can use all the same food. Offer it in two places, well apart."
}

// Every kind of feeder, with every seed, that a bird can eat from.
fn menu(bird: Bird) -> List<Feeder> {
  Style.all
    .flat_map(style => Seed.all.map(seed => feeder(60, 20, style, seed)))
    .filter(it => it.handling_for(bird) is not none)
}

fn food_at(hung: Feeder, bird: Bird) -> Int {
  choice.food_value(hung.seed.energy, hung.handling_for(bird) else panic("it can eat there"))
}

test "when advice says to find a kind of food, there's one to find" (layout: Garden, day: u8) {
  played = Morning(layout, day)
  for bird in Bird.all {
    words = advice(played, bird) else continue
    for bully in Bird.all.filter(it => words.contains("Kept away by {it.label}")) {
      expect words.contains("he can't use") == menu(bird).any(it => it.handling_for(bully) is none)
    }

    if words.contains("more food for the work") {
      expect played.station.visits.filter(it => it.bird == bird).any(visit => {
        tried = layout.feeders[visit.perch.feeder]
        menu(bird).any(it => food_at(it, bird) > food_at(tried, bird))
      })
    }
  }
}

// Mabel can only stand on the tray.
fn far_tray(x: Int, y: Int, seed: Seed) -> Garden {
  Garden {
    feeders: [
      feeder(50, 30, :hopper, :hearts),
      feeder(x, y, :tray, seed),
      feeder(40, 0, :hopper, :peanuts),
    ],
  }
}

test "Mabel isn't sent for a better seed when she ate only her best" {
  set_time_limit(120s)
  told = "Ate only the best seed, but ran out of morning. Tray B was 11.5 m from cover. Move it a little nearer."
  tab = at_eight(far_tray(120, 20, :hearts), book: book_of(6))
  expect outcome(tab, :mabel) == "97%: {told}"
  for control in ["Arrange for tomorrow", "Mabel"] { tab.click(control) }
  expect tab.texts(css("aside .advice")) == ["Hungry on morning 7. {told}"]

  expect advice(Morning(far_tray(120, 0, :hearts), 7), :mabel) == told.replace("11.5", "11.4")
  expect advice(Morning(far_tray(110, 20, :hearts), 7), :mabel) is none
}

test "she's still sent for a better seed when there is one" {
  set_time_limit(120s)
  expect outcome(at_eight(far_tray(120, 20, :safflower), book: book_of(6)), :mabel)
    == "89%: Spent too long opening each seed. Find one that's more food for the work."
}

test "a bird that ran out of morning beside cover isn't told to move anything" {
  layout = Garden { feeders: [feeder(26, 2, :tray, :hearts)] }
  expect time_advice(Morning(layout, 7), :mabel)
    == "Ate only the best seed, but ran out of morning."
}
