import json
import test_tabs { BrowserTab, css, open_blank_tab }
import ../helpers { open_with }
import ../rules/feeders { Style }
import ../rules/samples { feeder }

with test_tabs

// Places on a piece, from its foot.
const millet = Point(0.0, -103.0)
const glass = Point(0.0, -118.0)
const hopper_letter = Point(-14.0, -34.0)
const pile_middle = Point(0.0, -22.0)

fn foot(x: Int, y: Int) -> Point { stage.point_of(Spot.nearest_to(x, y)) }

fn chosen(tab: BrowserTab) -> Text { tab.texts(css("aside:has(button) > header h2")).join("") }

fn saved(tab: BrowserTab) -> Garden {
  json.decode<Garden>(tab.stored(:local, "garden") else panic("it's saved"))
}

// Presses a point, lets go after moving `by`, and returns the title of the piece that's chosen.
fn press(tab: BrowserTab, at: Point, by: Point = Point(0.0, 0.0), is_finger: Bool = false) -> Text {
  (sheet, end) = (css(".handles"), at + by)
  if is_finger {
    tab.finger_down(sheet, at.x, at.y)
    if end != at { tab.finger_move(sheet, end.x, end.y) }
    tab.finger_up()
  } else {
    tab.point_at(sheet, at.x, at.y)
    tab.pointer_down()
    if end != at { tab.point_at(sheet, end.x, end.y) }
    tab.pointer_up()
  }

  chosen(tab)
}

fn open_phone(layout: Garden) -> BrowserTab {
  tab = open_blank_tab()
  tab.add_touch_screen()
  tab.resize(390, 800)
  tab.store(:local, "garden", json.encode(layout))
  tab.visit("/")
  tab
}

const two_meters_right = Point(140.0, 0.0)

test "a tray in front of a hopper is the one that's chosen, dragged and deleted" {
  (hopper, tray) = (feeder(50, 14, :hopper, :sunflower), feeder(50, 32, :tray, :millet))
  tab = open_with(Garden { feeders: [hopper, tray] })
  expect press(tab, foot(50, 32) + millet) == "Tray B"
  expect press(tab, foot(50, 32) + millet, by: two_meters_right) == "Tray B"
  expect saved(tab).feeders == [hopper, feeder(70, 32, :tray, :millet)]
  tab.click("Undo")
  expect press(tab, foot(50, 32) + millet) == "Tray B"
  tab.press("delete")
  expect saved(tab).feeders == [hopper]
  tab.click("Undo")
  for part in [hopper_letter, glass] {
    expect press(tab, foot(50, 14) + part) == "Hopper A"
    tab.click("Done")
  }
}

test "of two feeders in line, the glass of the one in front chooses it" {
  (a_at, b_at, style, title) = each(
    (14, 30, Style.hopper, "Hopper B"),
    (14, 30, Style.tube, "Tube B"),
    (30, 14, Style.hopper, "Hopper A"),
    (30, 14, Style.tube, "Hopper A"),
  )
  tab = open_with(Garden {
    feeders: [feeder(50, a_at, :hopper, :sunflower), feeder(50, b_at, style, :millet)],
  })

  expect press(tab, foot(50, 30) + glass) == title
}

test "a pile that shows above a tray is picked up there, by mouse or finger" {
  is_finger = each(false, true)
  layout = Garden { ..Garden.first(), brush_piles: [Spot { x: 86, y: 2 }] }
  tab = if is_finger { open_phone(layout) } else { open_with(layout) }
  expect press(tab, foot(86, 2) + pile_middle, is_finger: is_finger) == "Brush pile 1"
  expect press(tab, foot(86, 22) + millet, is_finger: is_finger) == "Tray B"
  expect press(tab, foot(86, 2) + pile_middle, by: two_meters_right, is_finger: is_finger)
    == "Brush pile 1"
  expect saved(tab) == Garden { ..layout, brush_piles: [Spot { x: 106, y: 2 }] }
}

test "a near miss still picks a feeder, and open snow picks nothing" {
  tab = open_with(Garden.first())
  expect press(tab, foot(53, 30) + hopper_letter) == "Hopper A"
  expect press(tab, foot(70, 40)) == ""
}
