import random
import test_tabs { BrowserTab, css, open_tab }
import ../helpers { Screen, chosen, open_with, saved_garden, skip_morning }
import ../rules/feeders { Style }
import ../rules/samples { feeder }

with test_tabs

// Places on a piece, from its foot.
const millet = Point(0.0, -103.0)
const glass = Point(0.0, -118.0)
const hopper_letter = Point(-14.0, -34.0)
const pile_middle = Point(0.0, -22.0)

fn foot(x: Int, y: Int) -> Point { stage.point_of(Spot.nearest_to(x, y)) }

// Presses a point, lets go after moving `by`, and returns the title of the piece that's chosen.
fn press(tab: BrowserTab, at: Point, by: Point = Point(0.0, 0.0), is_finger: Bool = false) -> Text {
  (sheet, end) = (css(".handles"), at + by)
  if is_finger {
    tab.finger_down(sheet, at.x, at.y)
    if end != at { tab.finger_move(sheet, end.x, end.y) }
    tab.finger_up()
  } else {
    tab.point_at(sheet, at.x, at.y)
    tab.pointer_down()
    if end != at { tab.point_at(sheet, end.x, end.y) }
    tab.pointer_up()
  }

  chosen(tab)
}

const two_meters_right = Point(140.0, 0.0)

test "a tray in front of a hopper is the one that's chosen, dragged and deleted" {
  (hopper, tray) = (feeder(50, 14, :hopper, :sunflower), feeder(50, 32, :tray, :millet))
  tab = open_with(Garden { feeders: [hopper, tray] })
  expect press(tab, foot(50, 32) + millet) == "Tray B"
  expect press(tab, foot(50, 32) + millet, by: two_meters_right) == "Tray B"
  expect saved_garden(tab).feeders == [hopper, feeder(70, 32, :tray, :millet)]
  tab.click("Undo")
  expect press(tab, foot(50, 32) + millet) == "Tray B"
  tab.press("delete")
  expect saved_garden(tab).feeders == [hopper]
  tab.click("Undo")
  for part in [hopper_letter, glass] {
    expect press(tab, foot(50, 14) + part) == "Hopper A"
    tab.click("Done")
  }
}

test "of two feeders in line, the glass of the one in front chooses it" {
  (a_at, b_at, style, title) = each(
    (14, 30, Style.hopper, "Hopper B"),
    (14, 30, Style.tube, "Tube B"),
    (30, 14, Style.hopper, "Hopper A"),
    (30, 14, Style.tube, "Hopper A"),
  )
  tab = open_with(Garden {
    feeders: [feeder(50, a_at, :hopper, :sunflower), feeder(50, b_at, style, :millet)],
  })

  expect press(tab, foot(50, 30) + glass) == title
}

test "a pile that shows above a tray is picked up there, by mouse or finger" {
  is_finger = each(false, true)
  layout = Garden { ..Garden.first(), brush_piles: [Spot { x: 86, y: 2 }] }
  tab = if is_finger { Screen(390, 800, layout: layout).tab } else { open_with(layout) }
  expect press(tab, foot(86, 2) + pile_middle, is_finger: is_finger) == "Brush pile 1"
  expect press(tab, foot(86, 22) + millet, is_finger: is_finger) == "Tray B"
  expect press(tab, foot(86, 2) + pile_middle, by: two_meters_right, is_finger: is_finger)
    == "Brush pile 1"
  expect saved_garden(tab) == Garden { ..layout, brush_piles: [Spot { x: 106, y: 2 }] }
}

test "a near miss still picks a feeder, and open snow picks nothing" {
  tab = open_with(Garden.first())
  expect press(tab, foot(53, 30) + hopper_letter) == "Hopper A"
  expect press(tab, foot(70, 40)) == ""
}

test "neither a shadow nor a label keeps a press from the piece behind it" {
  tab = open_with(Garden {
    feeders: [feeder(90, 14, :hopper, :sunflower), feeder(90, 36, :tray, :millet)],
    brush_piles: [Spot { x: 50, y: 20 }, Spot { x: 66, y: 20 }],
  })

  expect press(tab, foot(66, 20) + Point(-68.5, 2.0)) == "Brush pile 1"
  expect press(tab, foot(90, 14) + Point(0.0, 20.0)) == "Tray B"
}

// A model of the picture, measured from the drawings. A box is (left, top, right, bottom).
type Patch = (F64, F64, F64, F64)

// Every point of `solid` is painted, and nothing is outside `extent`.
data Layer { piece: Piece, foot: Point, solid: List<Patch>, extent: List<Patch> }

fn Layer.is_in(self, patches: [Patch], point: Point) -> Bool {
  at = point - @foot
  patches.any(it => it.0 <= at.x <= it.2 and it.1 <= at.y <= it.3)
}

fn body_of(layout: Garden, piece: Piece) -> Layer {
  style = if piece is :feeder(index) { some(layout.feeders[index].style) } else { none }
  pole = (-15.0, -80.0, -13.0, -56.0)
  tall_pole = (-17.0, -188.0, 11.0, 3.0)
  shape: (List<Patch>, List<Patch>) = match style {
    some(:tray) => (
      [(-56.0, -94.0, 0.0, -84.0), (0.0, -94.0, 56.0, -84.0), (-44.0, -104.0, 44.0, -95.0)],
      [(-59.0, -112.0, 59.0, -82.0), (-28.0, -90.0, 28.0, -56.0), (-4.0, -60.0, 4.0, 1.0)],
    )
    some(:hopper) => (
      [(-20.0, -136.0, 20.0, -94.0), (-12.0, -148.0, 12.0, -136.0), pole],
      [
        (-39.0, -162.0, 39.0, -130.0),
        (-24.0, -136.0, 24.0, -94.0),
        (-51.0, -96.0, 51.0, -87.0),
        tall_pole,
      ],
    )
    some(:tube) => (
      [(-11.0, -154.0, 11.0, -124.0), (-11.0, -124.0, 11.0, -94.0), pole],
      [(-15.0, -161.0, 15.0, -82.0), (-38.0, -96.0, 38.0, -92.0), tall_pole],
    )
    none => (
      [(-46.0, -16.0, -20.0, 0.0), (-20.0, -38.0, 20.0, 0.0), (20.0, -16.0, 46.0, 0.0)],
      [(-72.0, -60.0, 72.0, 11.0)],
    )
  }

  at = layout.spot_of(piece) else panic("it's in the garden")
  Layer { piece, foot: stage.point_of(at), solid: shape.0, extent: shape.1 }
}

// The letters are in front of everything, and are larger on a phone. Then nearer hides further.
fn layers_from_front(layout: Garden, is_phone: Bool) -> List<Layer> {
  var layers = layout.pieces().map(piece => body_of(layout, piece)).sorted_by(it => it.foot.y)
  (inner, outer) = if is_phone { (13.0, 21.0) } else { (7.0, 13.0) }
  for index, hung in layout.feeders {
    layers.push(Layer {
      piece: :feeder(index),
      foot: stage.point_of(hung.spot) + Point(if hung.style == :tray { 0.0 } else { -14.0 }, -34.0),
      solid: [(-inner, -inner, inner, inner)],
      extent: [(-outer, -outer, outer, outer)],
    })
  }

  layers.reversed()
}

// All six pieces, in a strip of the lawn that's so narrow that they hide one another.
fn crowded_garden(edit rng: random.Rng) -> Garden {
  var layout = Garden {}
  for _ in 0..4 { _ = layout.add_feeder(Style.all[rng.below(3)], :millet) }
  for _ in 0..2 { _ = layout.add_brush_pile() }
  for _ in 0..40 {
    for piece in layout.pieces() {
      layout.move(piece, Spot.nearest_to(50 + rng.below(24), rng.below(45)))
    }
  }

  layout
}

test "in any crowd, by mouse or finger, a press and the keys go to the piece that's in front" {
  set_time_limit(300s)
  seed = each(0..8)
  var rng = random.new(seed)
  (layout, is_phone) = (crowded_garden(edit rng), seed % 2 == 1)
  tab = if is_phone { Screen(390, 800, layout: layout).tab } else { open_with(layout) }
  layers = layers_from_front(layout, is_phone)
  var presses = 0
  for layer in layers {
    for (left, top, right, bottom) in layer.solid {
      point =
        layer.foot + Point(left + (right - left) * rng.float(), top + (bottom - top) * rng.float())
      front = layers.first_where(it => it.is_in(it.extent, point)) else panic("it's in its own")
      if not front.is_in(front.solid, point) { continue }
      expected = title(layout, front.piece)
      expect press(tab, point, is_finger: is_phone) == expected
      expect tab.is_focused(expected)
      presses += 1
    }
  }

  expect presses >= 12
}

test "the outline under the mouse is that of the piece that a press would pick up" {
  tab = open_with(Garden { ..Garden.first(), brush_piles: [Spot { x: 86, y: 2 }] })
  for (at, name) in [
    (foot(86, 2) + pile_middle, "Brush pile 1"),
    (foot(86, 22) + millet, "Tray B"),
  ] {
    tab.point_at(css(".handles"), at.x, at.y)
    expect tab.name_of(css(".hovered")) == name
  }

  // The ring for the keyboard's focus isn't shown for a mouse.
  expect press(tab, foot(86, 2) + pile_middle) == "Brush pile 1"
  expect tab.count(css(".handle:focus")) == 1 and tab.count(css(":focus-visible")) == 0
  tab.hover("Undo")
  expect tab.count(css(".hovered")) == 0
}

test "Tab reaches every piece of a crowd" {
  var rng = random.new(0)
  layout = crowded_garden(edit rng)
  tab = open_with(layout)
  tab.focus("Watch the morning")
  for piece in layout.pieces() {
    for key in ["shift+tab", "enter"] { tab.press(key) }
    expect chosen(tab) == title(layout, piece)
  }
}

test "Space opens a feeder's notes and Backspace removes it, but the advice keeps its old letters" {
  tab = open_tab("/")
  skip_morning(tab)
  tab.press("shift+tab")
  expect tab.is_focused("Hopper A")
  tab.press("space")
  expect chosen(tab) == "Hopper A"
  tab.press("backspace")
  expect saved_garden(tab).feeders == [feeder(86, 22, :tray, :millet)]
  expect tab.name_of(css(".handle")) == "Tray A"
  tab.click("Soot")
  expect tab.texts(css("aside .advice"))
    == ["Hungry on morning 1. Tray B was 8.2 m from cover. Pile some brush right beside it."]
}
