import test_tabs { css }
import ../helpers { open_with, paused_at }
import ../rules/garden { Garden }
import ../rules/samples { kind_garden }

with test_tabs

test "the first morning ends with advice, which is still there while arranging" {
  tab = paused_at(720)
  expect tab.texts(css(".verdict")) == ["Pip went hungry"]
  expect tab.count(css(".hungry .portrait")) == 9
  tab.click("Arrange for tomorrow")
  expect tab.texts(css("aside .advice"))
    == ["Hungry on morning 1. The food was too far from cover. Pile some brush right beside it."]
  tab.click("Admiral")
  expect tab.count(css("aside .advice")) == 0
}

test "a kind garden feeds everyone" {
  tab = open_with(kind_garden())
  tab.click("Watch the morning")
  tab.click("Skip to 8:00")
  expect tab.texts(css(".verdict")) == ["Everyone had breakfast"]
  expect tab.texts(css(".score b")) == ["12 of 12"]
}

test "an empty garden has one complaint, from all twelve" {
  tab = open_with(Garden {})
  tab.click("Watch the morning")
  tab.click("Skip to 8:00")
  expect (tab.count(css(".hungry li")), tab.count(css(".hungry .portrait"))) == (1, 12)
  expect tab.has_text(css(".hungry li"), "Found nothing to eat.")
}
