// The page on a phone that's held sideways.
import test_tabs { BoundingBox, BrowserTab, css, open_blank_tab }

with test_tabs

data Phone { tab: BrowserTab, width: Int, height: Int }

fn Phone.new(width: Int, height: Int) -> Phone {
  tab = open_blank_tab()
  tab.add_touch_screen()
  tab.resize(width, height)
  tab.visit("/")
  Phone { tab, width, height }
}

fn Phone.turn(edit self) {
  (@width, @height) = (@height, @width)
  @tab.resize(@width, @height)
}

fn encloses(outer: BoundingBox, inner: BoundingBox) -> Bool {
  outer.x <= inner.x <= outer.x + outer.width - inner.width
    and outer.y <= inner.y <= outer.y + outer.height - inner.height
}

// Whether all of every match is on the screen.
fn Phone.shows(self, target: Str) -> Bool {
  screen = BoundingBox { x: 0.0, y: 0.0, width: F64(@width), height: F64(@height) }
  @tab.bounding_boxes(target).all(box => encloses(screen, box))
}

fn picture() -> Text { css("[aria-label='The garden']") }

test "the page opens with the garden, the forecast and the controls all on the screen" {
  (width, height, widest) = each((844, 390, 633.0), (667, 375, 500.0), (932, 430, 699.0))
  phone = Phone(width, height)
  expect phone.shows(picture()) and phone.tab.bounding_box(picture()).width <= widest
  expect phone.shows(css(".forecast", text: "Morning 1. Mild, 1 °C."))
  for control in ["Watch the morning", "Hang a feeder", "Pile brush", "Undo"] {
    expect phone.shows(control)
  }
}

test "a morning is watched with the garden and its controls on the screen" {
  phone = Phone(667, 375)
  phone.tab.tap("Watch the morning")
  for target in [picture(), "Pause", css(".time"), "Time", "1×", "3×", "10×", "Skip to 8:00"] {
    expect phone.shows(target)
  }

  phone.tab.tap("Skip to 8:00")
  expect phone.shows(picture()) and phone.shows("Arrange for tomorrow")
  phone.tab.scroll_by(css(".sill"), 0.0, 300.0)
  expect phone.shows(css(".score", text: "3 of 12 have had breakfast"))
  expect phone.shows(css(".verdict", text: "Pip went hungry"))
}

test "a feeder stays under the finger that drags it, and the page stays still" {
  tab = Phone(844, 390).tab
  (glass, start) = (tab.bounding_box(picture()), tab.bounding_box("Hopper A"))
  (x, y) = (start.x - glass.x + start.width / 2.0, start.y - glass.y + start.height / 4.0)
  tab.finger_down(css(".glass"), x, y)
  tab.finger_move(css(".glass"), x - 70.0, y - 40.0)
  tab.finger_up()

  // It settles on the nearest 0.1 m, which is under 5 pixels.
  end = tab.bounding_box("Hopper A")
  expect (start.x - 70.0 - end.x).abs() < 2.5 and (start.y - 40.0 - end.y).abs() < 2.5
  expect tab.bounding_box(picture()) == glass
  expect tab.texts(css(".tape"))[0].cut(' ').0.to_float() is some(meters) and meters < 5.2
  tab.tap("Undo")
  expect tab.texts(css(".tape"))[0] == "5.2 m to cover"
}

test "turning the phone leaves a paused morning as it was, and in view" {
  var phone = Phone(390, 800)
  phone.tab.tap("Watch the morning")
  phone.tab.tap("Pause")
  phone.tab.type("Time", "200")
  for _ in 0..3 {
    expect phone.tab.texts(css(".time")) == ["7:16"] and phone.tab.is_visible("Play")
    expect phone.shows(picture()) and not phone.tab.overflows_horizontally(css("html"))
    phone.turn()
  }
}
