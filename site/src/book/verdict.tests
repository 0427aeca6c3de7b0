import test_tabs { becomes_true, css }
import ../helpers { at_eight, notes_show_their_end, paused_at }
import ../rules/garden { Garden }
import ../rules/samples { awkward_garden, feeder, kind_garden }
import ../rules/spot { Spot }

with test_tabs

test "the first morning ends with advice, which is still there while arranging" {
  tab = paused_at(720)
  expect tab.texts(css(".verdict")) == ["Pip went hungry"]
  expect tab.count(css(".hungry .portrait")) == 9
  tab.click("Arrange for tomorrow")
  expect tab.texts(css("aside .advice"))
    == ["Hungry on morning 1. Hopper A was 5.2 m from cover. Pile some brush right beside it."]
  tab.click("Admiral")
  expect tab.count(css("aside .advice")) == 0
}

test "a kind garden feeds everyone" {
  tab = at_eight(kind_garden())
  expect tab.texts(css(".verdict")) == ["Everyone had breakfast"]
  expect tab.texts(css(".score b")) == ["12 of 12"]
}

test "an empty garden has one complaint, from all twelve" {
  tab = at_eight(Garden {})
  expect (tab.count(css(".hungry li")), tab.count(css(".hungry .portrait"))) == (1, 12)
  expect tab.has_text(css(".hungry li"), "Found nothing to eat.")
}

test "the birds that a bully kept away are listed together, with its name" {
  expect paused_at(720)
    .texts(css(".hungry p"))[2]
    .starts_with("Quiff, Domino, Hazel. Kept away by Admiral.")
}

test "feeding Pip wins a ribbon, even while others go hungry" {
  tab = at_eight(Garden {
    feeders: [
      feeder(22, 2, :tube, :safflower), feeder(6, 18, :tube, :hearts),
      feeder(120, 40, :hopper, :peanuts), feeder(60, 40, :tube, :peanuts),
    ],
    brush_piles: [Spot { x: 76, y: 40 }],
  })

  expect tab.texts(css(".verdict")) == ["Pip had breakfast, but…"]
  expect tab.texts(css("aside .ribbon b")) == ["The smallest regular"]
}

test "birds that feared different feeders don't share a line" {
  expect paused_at(720).texts(css(".hungry p"))[..2] == [
    "Pip. Hopper A was 5.2 m from cover. Pile some brush right beside it.",
    "Penny, Soot. Tray B was 8.2 m from cover. Pile some brush right beside it.",
  ]
}

test "a long verdict fits a phone, and each bird's advice is the same while arranging" {
  tab = at_eight(awkward_garden())
  tab.resize(360, 740)
  lines = tab.texts(css(".hungry p"))
  expect lines.size == 7
  expect not tab.overflows_horizontally(css("aside"))
  tab.click("Arrange for tomorrow")
  for line in lines {
    (names, some(words)) = line.cut_text(". ") else panic("a line has no names")
    for name in names.split_text(", ") {
      tab.click(name)
      expect tab.texts(css("aside .advice")) == ["Hungry on morning 1. {words}"]
    }
  }
}

test "the end of a long verdict can be reached by the keyboard" {
  tab = at_eight(awkward_garden())
  tab.resize(1280, 720)
  expect not notes_show_their_end(tab)
  tab.press("tab")
  tab.press("end")
  expect becomes_true(5s, () => notes_show_their_end(tab))
}

test "a hungry morning isn't given the ribbons that another tab won that day" {
  tab = paused_at(10)
  other = at_eight(kind_garden())
  tab.click("Skip to 8:00")
  expect other.texts(css("aside .ribbon b")) == ["The smallest regular", "Full house"]
  expect tab.texts(css(".verdict, aside .ribbon b")) == ["Pip went hungry"]
}
