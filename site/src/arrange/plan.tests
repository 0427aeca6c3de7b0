import test_tabs { BrowserTab, css, open_tab }
import ../helpers { chosen, open_with, saved_garden }
import ../rules/samples { feeder }

with test_tabs

fn tapes(tab: BrowserTab) -> List<Text> {
  tab.texts(css(".tape")).map(text => text.replace(" to cover", ""))
}

// The spruce is at (6, 2), the hopper at (50, 30) and the tray at (86, 22).
const first_tapes: List<Text> = ["5.2 m", "8.2 m"]

// This takes the hopper by its roof, and holds it over (36, 42).
fn carry_hopper(tab: BrowserTab) {
  tab.point_at(css(".handles"), 410.0, 360.0)
  tab.pointer_down()
  tab.point_at(css(".handles"), 350.0, 400.0)
  tab.point_at(css(".handles"), 312.0, 420.0)
  expect tapes(tab) == ["5.0 m", "8.2 m"]
}

test "a drag moves a feeder, and is saved" {
  tab = open_tab("/")
  expect tapes(tab) == first_tapes
  carry_hopper(tab)
  tab.pointer_up()
  tab.reload()
  expect tapes(tab) == ["5.0 m", "8.2 m"]
  expect tab.attribute(css(".letter", text: "A"), "transform") == "translate(312 560)"
  expect tab.attribute(css(".feeder:has(rect.seed-level)"), "transform") == "translate(312 560)"
}

test "a whole drag is one step to undo" {
  tab = open_tab("/")
  carry_hopper(tab)
  tab.pointer_up()
  tab.click("Undo")
  expect tapes(tab) == first_tapes and tab.is_disabled("Undo")
}

test "Escape puts back what's being dragged" {
  tab = open_tab("/")
  carry_hopper(tab)
  tab.press("escape")
  tab.point_at(css(".handles"), 200.0, 420.0)
  tab.pointer_up()
  expect tapes(tab) == first_tapes
}

test "deleting a feeder in mid-drag doesn't hand the drag to the next one" {
  tab = open_tab("/")
  carry_hopper(tab)
  tab.press("delete")
  tab.point_at(css(".handles"), 200.0, 420.0)
  tab.pointer_up()
  expect tapes(tab) == ["8.2 m"]
}

test "the arrow keys move a feeder, until another is in its way" {
  tab = open_tab("/")
  tab.press_in("Tray B", "shift+down")
  for _ in 0..30 { tab.press("left") }

  // It stops at (66, 32), which is 1.6 m from the hopper.
  expect tapes(tab) == ["5.2 m", "6.7 m"]
}

test "the arrow keys bring a feeder as near to brush as a drag can" {
  tab = open_with(Garden { ..Garden.first(), brush_piles: [Spot { x: 21, y: 30 }] })
  for _ in 0..20 { tab.press_in("Hopper A", "left") }
  expect tapes(tab)[0] == "1.6 m"
}

test "the arrow keys can take a piece to any spot on the lawn" (to: Spot) {
  set_time_limit(120s)
  if not Garden {}.has_room(to) { return }
  tab = open_with(Garden { brush_piles: [Spot { x: 60, y: 30 }] })

  // Moving across first keeps it clear of the spruce.
  for _ in 0..30 {
    at = saved_garden(tab).brush_piles[0]
    if at == to { break }
    (gap, less, more) = if at.x != to.x {
      (to.x - at.x, "left", "right")
    } else {
      (to.y - at.y, "up", "down")
    }

    arrow = if gap < 0 { less } else { more }
    tab.press_in("Brush pile 1", if gap.abs() >= 10 { "shift+{arrow}" } else { arrow })
  }

  expect saved_garden(tab).brush_piles[0] == to
}

test "the editor lists who can eat from a feeder as it's changed" {
  tab = open_tab("/")
  tab.press_in("Hopper A", "enter")
  tab.click("Millet")
  expect tab.texts(css(".customers li"))
    == ["Spangle 10 s", "Bishop 15 s", "Hazel 15 s", "Soot 10 s", "Penny 10 s"]
  expect tab.count(css(".bully-ring")) == 1
  tab.click("Tube")
  expect tab.texts(css(".customers li")) == ["Soot 10 s", "Penny 10 s"]
  expect tab.is_visible("It's filled with 600 seeds each dawn. Neither bully can use it.")
  expect tab.count(css(".bully-ring")) == 0
}

test "supplies run out, and come back when something is removed" {
  tab = open_tab("/")
  tab.double_click("Hang a feeder")
  tab.double_click("Pile brush")
  expect (tab.count(css(".feeder")), tab.count(css(".brush-pile"))) == (4, 2)
  expect tab.is_disabled("Hang a feeder") and tab.is_disabled("Pile brush")
  tab.click("Remove")
  expect tab.texts(css(".spare")) == ["0 left", "1 left"]
}

test "undoing a new feeder closes its editor" {
  tab = open_tab("/")
  tab.click("Hang a feeder")
  expect tab.is_visible("Remove")
  tab.click("Undo")
  expect not tab.is_visible("Remove") and tapes(tab) == first_tapes
}

test "a change in another tab closes the editor here, and can't be undone from here" {
  (tab, other) = (open_tab("/"), open_tab("/"))
  tab.click("Hang a feeder")
  other.press_in("Tube C", "delete")
  expect not tab.is_visible("Remove") and tab.is_disabled("Undo")
  expect tapes(tab) == first_tapes
}

test "a saved garden that makes no sense gives way to the first one" {
  tab = open_tab("/")
  tab.store(:local, "garden", `{"brush_piles": [{"x": 9999, "y": 0}]}`)
  tab.reload()
  expect tapes(tab) == first_tapes
}

test "a new feeder and a new pile stand where there's the most room" {
  tab = open_tab("/")
  tab.click("Hang a feeder")
  expect saved_garden(tab).feeders[2] == feeder(20, 30, :tube, :sunflower)
  expect chosen(tab) == "Tube C"
  tab.click("Pile brush")
  expect saved_garden(tab).brush_piles == [Spot { x: 108, y: 12 }] and chosen(tab) == "Brush pile 1"
  expect tapes(tab) == ["5.2 m", "2.4 m", "3.1 m"]
}
