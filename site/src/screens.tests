// How the page fits its screen: a phone that's held sideways or upright, and a laptop.
import json
import test_tabs { BoundingBox, css, open_tab }
import ./helpers { Screen, encloses, play_to_eight, skip_morning, time, total }
import ./rules/garden { Garden }
import ./rules/samples { book_of, first_garden_with, kind_garden, spoiled }

with test_tabs

fn Screen.resize(self, width: Int, height: Int) -> Screen {
  @tab.resize(width, height)
  Screen { tab: @tab, width, height }
}

// Whether all of every match is on the screen.
fn Screen.shows(self, target: Str) -> Bool {
  whole = BoundingBox { x: 0.0, y: 0.0, width: F64(@width), height: F64(@height) }
  @tab.bounding_boxes(target).all(box => encloses(whole, box))
}

fn picture() -> Text { css("[aria-label='The garden']") }

test "the page opens with the garden, the forecast and the controls all on the screen" {
  (width, height, widest) = each((844, 390, 633.0), (667, 375, 500.0), (932, 430, 699.0))
  phone = Screen(width, height)
  expect phone.shows(picture()) and phone.tab.bounding_box(picture()).width <= widest
  expect phone.shows(css(".forecast", text: "Morning 1. Mild, 1 °C."))
  expect not phone.tab.is_visible("Download the old book")
  for control in ["Watch the morning", "Hang a feeder", "Pile brush", "Undo"] {
    expect phone.shows(control)
  }
}

test "a morning is watched with the garden and its controls on the screen" {
  phone = Screen(667, 375)
  phone.tab.tap("Watch the morning")
  for target in [picture(), "Pause", css(".time"), "Time", "1×", "3×", "10×", "Skip to 8:00"] {
    expect phone.shows(target)
  }

  phone.tab.tap("Skip to 8:00")
  expect phone.shows(picture()) and phone.shows("Arrange for tomorrow")
  phone.tab.scroll_by(css(".sill"), 0.0, 300.0)
  expect phone.shows(css(".score", text: "3 of 12 have had breakfast"))
  expect phone.shows(css(".verdict", text: "Pip went hungry"))
}

test "a feeder stays under the finger that drags it, and the page stays still" {
  tab = Screen(844, 390).tab
  (glass, start) = (tab.bounding_box(picture()), tab.bounding_box("Hopper A"))
  (x, y) = (start.x - glass.x + start.width / 2.0, start.y - glass.y + start.height / 4.0)
  tab.finger_down(css(".glass"), x, y)
  tab.finger_move(css(".glass"), x - 70.0, y - 40.0)
  tab.finger_up()

  // It settles on the nearest 0.1 m, which is under 5 pixels.
  end = tab.bounding_box("Hopper A")
  expect (start.x - 70.0 - end.x).abs() < 2.5 and (start.y - 40.0 - end.y).abs() < 2.5
  expect tab.bounding_box(picture()) == glass
  expect tab.texts(css(".tape"))[0].cut(' ').0.to_float() is some(meters) and meters < 5.2
  tab.tap("Undo")
  expect tab.texts(css(".tape"))[0] == "5.2 m to cover"
}

test "turning the phone leaves a paused morning as it was, and in view" {
  var phone = Screen(390, 800)
  phone.tab.tap("Watch the morning")
  phone.tab.tap("Pause")
  phone.tab.type("Time", "200")
  for _ in 0..3 {
    expect time(phone.tab) == "7:16" and phone.tab.is_visible("Play")
    expect phone.shows(picture()) and not phone.tab.overflows_horizontally(css("html"))
    phone = phone.resize(phone.height, phone.width)
  }
}

// These span the sideways screens. 769 is the narrowest at which the book's tables have columns.
const sideways_sizes =
  [667, 720, 769, 844, 932].flat_map(width => [375, 400, 430].map(height => (width, height)))

fn Screen.expect_all_in_view(self) {
  garden = @tab.bounding_box(picture())
  expect @shows(picture()) and @shows(css(".forecast")) and @shows(css(".sill"))
  expect (garden.width / garden.height - 1.6).abs() < 0.001
  expect garden.width <= 0.75 * F64(@width)
  expect not @tab.overflows_horizontally(css("html, aside, .roster, .book, .sill button"))

  sill = @tab.bounding_box(css(".sill"))
  controls = @tab.bounding_boxes(css(".sill button, .sill input, .sill .time"))
  for control in controls {
    expect encloses(sill, control) and not control.overlaps(garden)
    expect controls.count(other => other.overlaps(control)) == 1
  }
}

test "on any sideways screen it's all in view, while arranging, while watching and at 8:00" {
  set_time_limit(240s)
  phone = Screen(667, 375, has_touch: each(true, false))
  for control in ["Hang a feeder", "Watch the morning", "Skip to 8:00", "Arrange for tomorrow"] {
    phone.tab.click(control)
    for (width, height) in sideways_sizes { phone.resize(width, height).expect_all_in_view() }
  }
}

test "it's all in view with the longest forecast, and on coming back from the book" {
  set_time_limit(120s)
  phone = Screen(667, 375)
  for _ in 0..5 { skip_morning(phone.tab) }
  phone.tab.click("Mornings")
  for control in ["Restore morning 1's garden", "Watch morning 5"] {
    phone.tab.click(control)
    phone.expect_all_in_view()
  }

  expect phone.tab.has_text(css(".forecast"), "A hawk is about.")
}

test "nothing in the garden is smaller than on an upright phone" {
  phone = Screen(390, 800)
  parts = css(".glass, .name-tag text, .feeder-tag, .tape text")
  upright = phone.tab.bounding_boxes(parts)
  for (width, height) in sideways_sizes {
    sideways = phone.resize(width, height).tab.bounding_boxes(parts)
    for i, box in upright {
      expect sideways[i].width >= box.width and sideways[i].height >= box.height
    }
  }
}

// Swipes up by 200 pixels, at that fraction of the screen's width. Returns how far the page moved.
fn Screen.swipe(self, across: F64) -> F64 {
  @tab.hover(css("h1"))
  top = @tab.bounding_box(picture()).y
  @tab.finger_down(css("main"), across * F64(@width), 250.0)
  @tab.finger_move(css("main"), across * F64(@width), 50.0)
  @tab.finger_up()
  top - @tab.bounding_box(picture()).y
}

test "a swipe in the quarter beside the garden scrolls the page, and one on the garden doesn't" {
  set_time_limit(120s)
  phone = Screen(each(667, 932), each(375, 430))
  expect phone.swipe(0.3) == 0.0

  // How far Chromium scrolls for a swipe depends on how busy the machine is.
  for across in [0.75, 0.87, 0.995] { expect phone.swipe(across) > 0.0 }
}

test "the notes, the regulars and the book can be read to their ends, by only scrolling down" {
  set_time_limit(120s)
  phone = Screen(667, 375)
  play_to_eight(phone.tab)
  for end in ["Pip", css("aside li:last-child"), css(".profile:last-child")] {
    for _ in 0..30 {
      if phone.shows(end) { break }
      phone.tab.scroll_by(css("main"), 0.0, 150.0)
    }

    expect phone.shows(end)
  }

  for chapter in ["Favorites", "Visits", "Near meetings", "Mornings"] {
    phone.tab.click(chapter)
    for (width, height) in sideways_sizes {
      phone.tab.resize(width, height)
      expect not phone.tab.overflows_horizontally(css("html, .book, .book :has(> table)"))
    }
  }
}

test "the notice of an unread book fits above the garden, and can be scrolled out of the way" {
  screen = Screen(667, 375)
  screen.tab.store(:local, "journal", "not a book")
  for (width, height) in [(1280, 720), (360, 740), (667, 375)] {
    expect screen.resize(width, height).shows(css(".unread-book, .unread-book > *"))
    notice = screen.tab.bounding_box(css(".unread-book"))
    expect notice.y + notice.height < screen.tab.bounding_box(picture()).y
  }

  screen.tab.scroll_by(css("h1"), 0.0, screen.tab.bounding_box(css("h1")).y - 2.0)
  screen.expect_all_in_view()
  for control in ["Watch the morning", "Skip to 8:00"] {
    screen.tab.click(control)
    screen.expect_all_in_view()
  }
}

// Opens the comparison on eight mornings in the first garden.
fn Screen.compare(self, layout: Garden, lost_days: [Int] = []) {
  @tab.store(:local, "journal", json.encode(spoiled(book_of(8), lost_days)))
  @tab.store(:local, "garden", json.encode(layout))
  @tab.click("What if?")
}

test "on any sideways screen it's all in view, with the comparison open and in a what-if" {
  set_time_limit(240s)
  phone = Screen(667, 375, has_touch: each(true, false))
  phone.compare(kind_garden(), lost_days: [3])
  for (width, height) in sideways_sizes {
    phone.resize(width, height).expect_all_in_view()
    expect encloses(phone.tab.bounding_box(css(".sill")), phone.tab.bounding_box(css(".total")))
    expect not phone.tab.overflows_horizontally(css(".comparison, .comparison :has(> table)"))
  }

  phone.tab.resize(667, 375)
  phone.tab.click("Watch the what-if of morning 5")
  phone.expect_all_in_view()
  phone.tab.click("Skip to 8:00")
  for (width, height) in sideways_sizes { phone.resize(width, height).expect_all_in_view() }
  phone.tab.resize(667, 375)
  phone.tab.click("Back to arranging")
  phone.expect_all_in_view()
}

test "the total is on the screen with the whole garden, and so is a what-if's forecast" {
  set_time_limit(120s)
  (width, height) = each((1280, 720), (390, 800), (360, 640), (667, 375))
  screen = Screen(width, height, has_touch: width < 1280)
  screen.compare(first_garden_with(:peanuts))
  expect total(screen.tab) == "29 of 84 breakfasts with this garden. The book has 16."
  expect screen.shows(picture()) and screen.shows(css(".total"))
  expect not screen.tab.overflows_horizontally(
    css("html, .comparison, .comparison :is(td, :has(> table))")
  )

  screen.tab.click("Watch the what-if of morning 2")
  expect screen.shows(picture()) and screen.shows(css(".forecast")) and screen.shows(css(".sill"))
  screen.tab.click("Back to arranging")
  expect screen.shows(picture()) and screen.shows(css(".total"))
}

test "on a laptop, the total stays on the screen while a seed is chosen" {
  laptop = Screen(1280, 720, has_touch: false)
  laptop.compare(Garden.first())
  laptop.tab.click("Hopper A")
  laptop.tab.click("Hulled hearts")
  expect total(laptop.tab) == "17 of 84 breakfasts with this garden. The book has 16."
  for target in [picture(), css(".total"), css(".picker")] { expect laptop.shows(target) }
}

test "Tear out, its question and both answers fit the screen, either way up" {
  set_time_limit(240s)
  screen = Screen(390, 800, has_touch: each(true, false))
  screen.tab.store(:local, "journal", json.encode(book_of(8)))
  screen.tab.click("Mornings")
  question = "Tear out morning 8? This can't be undone."
  for (width, height) in [
    (390, 800), (360, 640), (667, 375), (769, 375), (932, 430), (800, 1000), (1280, 720),
  ] {
    resized = screen.resize(width, height)
    screen.tab.click("Tear out morning 8")
    for target in [css("dialog h2", text: question), "Tear it out", "Keep it"] {
      expect resized.shows(target)
    }

    expect not screen.tab.overflows_horizontally(css("html, dialog, .book, .book :has(> table)"))
    screen.tab.click("Keep it")
    expect encloses(
      screen.tab.bounding_box(css(".book")),
      screen.tab.bounding_box("Tear out morning 8"),
    )
  }
}

test "the page fits a phone" {
  tab = open_tab("/")
  tab.resize(360, 740)
  skip_morning(tab)
  for control in ["Hang a feeder", "Visits", "Near meetings", "Mornings", "Watch the morning"] {
    tab.click(control)
    expect not tab.overflows_horizontally(css("html"))
  }
}
