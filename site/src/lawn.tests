import test_tabs { BoundingBox, BrowserTab, css }
import ./helpers { encloses, open_with }
import ./rules/morning { Morning }
import ./rules/perches { Perch }
import ./rules/samples { feeder }

with test_tabs

// A and B are in the front corners, and D stands right in front of C.
fn edgy_garden() -> Garden {
  Garden {
    feeders: [
      feeder(0, 44, :tray, :millet), feeder(120, 44, :hopper, :sunflower),
      feeder(60, 14, :tube, :nyjer), feeder(60, 31, :hopper, :peanuts),
    ],
    brush_piles: [Spot { x: 30, y: 20 }, Spot { x: 100, y: 10 }],
  }
}

const screens = [(390, 800), (667, 375), (1280, 720)]

// The boxes of all the matches, which have to be inside the picture.
fn boxes_in_picture(tab: BrowserTab, selector: Str) -> List<BoundingBox> {
  picture = tab.bounding_box(css("[aria-label='The garden']"))
  boxes = tab.bounding_boxes(css(selector))
  for box in boxes { expect encloses(picture, box) }
  boxes
}

test "labels and letters are whole, inside the picture, and clear of each other" {
  tab = open_with(edgy_garden())
  expect tab.texts(css(".tape")) == ["3.8", "3.9", "3.0", "3.1"].map(it => "{it} m to cover")
  for (width, height) in screens {
    tab.resize(width, height)
    boxes = boxes_in_picture(tab, ".tape text, .feeder-letter")
    expect boxes.size == 8 and boxes.all(box => boxes.count(other => other.overlaps(box)) == 1)
  }
}

test "the longest label fits at the right edge, and one with room is right under its feeder" {
  tab = open_with(Garden {
    feeders: [feeder(120, 44, :tray, :millet), feeder(60, 20, :tray, :millet)],
  })

  expect tab.texts(css(".tape"))[0] == "12.1 m to cover"
  for (width, height) in screens {
    tab.resize(width, height)
    (label, tray) = (boxes_in_picture(tab, ".tape text")[1], tab.bounding_box("Tray B"))
    expect (label.x + label.width / 2.0 - tray.x - tray.width / 2.0).abs() < 1.0
  }
}

test "letters and labels are drawn after every feeder and pile" {
  tab = open_with(edgy_garden())
  drawn = css(".feeder, .brush-pile, .tape, .letter")
  (pieces, letters) = (List.filled(6, Text()), ["A", "B", "C", "D"].map(it => "{it}"))
  expect tab.texts(drawn) == pieces + tab.texts(css(".tape")) + letters
  tab.click("Watch the morning")
  expect tab.texts(drawn) == pieces + letters
}

test "a name tag stays inside the picture, at the top of the spruce and on the outermost perch" {
  set_time_limit(120s)
  layout = Garden { feeders: [feeder(0, 20, :tray, :peanuts)] }
  tab = open_with(layout)
  tab.click("Admiral")
  expect boxes_in_picture(tab, ".name-tag").size == 1

  visit = Morning(layout, 1).station.visits
      .first_where(it => it.perch == Perch { feeder: 0, slot: 0 })
    else panic("somebody sits there")
  tab.click("Watch the morning")
  tab.click("Pause")
  tab.click(visit.bird.label)
  tab.type("Time", "{visit.from}")
  expect boxes_in_picture(tab, ".name-tag").size == 1
}
