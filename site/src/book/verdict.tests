import test_tabs { css }
import ../helpers { open_with, paused_at }
import ../rules/garden { Garden }
import ../rules/samples { feeder, kind_garden }
import ../rules/spot { Spot }

with test_tabs

test "the first morning ends with advice, which is still there while arranging" {
  tab = paused_at(720)
  expect tab.texts(css(".verdict")) == ["Pip went hungry"]
  expect tab.count(css(".hungry .portrait")) == 9
  tab.click("Arrange for tomorrow")
  expect tab.texts(css("aside .advice"))
    == ["Hungry on morning 1. The food was too far from cover. Pile some brush right beside it."]
  tab.click("Admiral")
  expect tab.count(css("aside .advice")) == 0
}

test "a kind garden feeds everyone" {
  tab = open_with(kind_garden())
  tab.click("Watch the morning")
  tab.click("Skip to 8:00")
  expect tab.texts(css(".verdict")) == ["Everyone had breakfast"]
  expect tab.texts(css(".score b")) == ["12 of 12"]
}

test "an empty garden has one complaint, from all twelve" {
  tab = open_with(Garden {})
  tab.click("Watch the morning")
  tab.click("Skip to 8:00")
  expect (tab.count(css(".hungry li")), tab.count(css(".hungry .portrait"))) == (1, 12)
  expect tab.has_text(css(".hungry li"), "Found nothing to eat.")
}

test "the birds that a bully kept away are listed together, with its name" {
  expect paused_at(720)
    .texts(css(".hungry p"))[1]
    .starts_with("Quiff, Domino, Hazel, Rufus. Kept away by Admiral.")
}

test "feeding Pip wins a ribbon, even while others go hungry" {
  tab = open_with(Garden {
    feeders: [
      feeder(22, 2, :tube, :safflower), feeder(6, 18, :tube, :hearts),
      feeder(120, 40, :hopper, :peanuts), feeder(60, 40, :tube, :peanuts),
    ],
    brush_piles: [Spot { x: 76, y: 40 }],
  })

  tab.click("Watch the morning")
  tab.click("Skip to 8:00")
  expect tab.texts(css(".verdict")) == ["Pip had breakfast, but…"]
  expect tab.texts(css("aside .ribbon b")) == ["The smallest regular"]
}
