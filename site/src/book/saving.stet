// The book as it's saved in the browser, and kept the same in every tab.
//
// A browser has no lock on its storage, so two tabs that save the book at once each leave out the
// other's change. One change therefore goes through these steps:
// 1. `save` puts it on a slip, under a key that no other save can replace, and then saves the book.
// 2. Other tabs hear of it in `read_again`. Each shows the saved book with the slips applied.
// 3. `settle` saves the book again if it lacks a slip's change, and later throws the slips away.
import json
import page
import storage
import widgets/toasts
import ../rules/entry { Entry }
import ../rules/journal { Journal, Leaf }
import ../rules/morning { Morning }
import ../rules/slip { Slip, amended }

const book_key = "journal"
const slip_prefix = "{book_key}.slip."

// A slip arrives just before the book that was saved with it, so a book that lacks one is given
// this long to turn up. It has to leave time for the tabs to agree within two seconds.
const wait_for_book = 500ms

// By now, no save that was made without the slips can still be on its way.
const wait_for_late_saves = 10s

live saved = storage.slot(
  book_key,
  Journal {},
  from_text: journal.read_saved,
  on.outside_change: say_if_outrun(),
)

// Every tab's latest changes, which the saved book may lack.
var slips = slips_on_arrival()

pub live book = amended(@saved.value, @slips)
pub live next_day = @book.next_day()

// The morning that this tab wrote last, and whether the player has been told that it was outrun.
data Written { leaf: Leaf, is_told: Bool = false }
var written: Written? = none

// The saved text that couldn't be read, for as long as a new book stands in for it unsaved.
pub var unread_book: Text? = if @saved.is_unreadable { unreadable_text() } else { none }

// This hears of slips too. The slot only tells of the book, and only if it can read it.
live other_tabs = storage.watch(book_key, on.outside_change: read_again())

// Returns none, with a notice, if the book already has that day or a later one.
pub fn write_up(played: Morning) -> Leaf? {
  leaf = Leaf { day: played.day, entry: Entry(played) }
  if not save(Slip { leaf, is_torn_out: false }, it => it.write(leaf.day, leaf.entry)) {
    say_not_kept(leaf.day)
    return none
  }

  @written = Written { leaf }
  leaf
}

pub fn tear_out(leaf: Leaf) {
  if not save(Slip { leaf, is_torn_out: true }, it => it.tear_out(leaf)) { say_gone(leaf) }
}

// Saves nothing, and returns false, if the newest book refuses the change.
fn save(slip: Slip, make_change: fn(edit Journal) -> Bool) -> Bool {
  read_again()
  var changed = copy @book
  if not make_change(edit changed) { return false }
  add_slip(slip)
  @slips = read_slips()
  set_book(changed)
  true
}

// This also comes before any change, since a tab that was asleep may have missed one.
pub fn read_again() {
  @saved.read_again()
  check_unread_book()
  found = read_slips()
  if found == @slips { return }
  @slips = found
  say_if_outrun()
}

task settle {
  run while not @slips.is_empty()
  restart on @slips, @saved.value

  await sleep(if @book == @saved.value { wait_for_late_saves } else { wait_for_book })
  known = copy @slips
  read_again()
  if @book != @saved.value {
    set_book(@book)
  } else if @slips == known {
    discard_slips()
    @slips = []
  }
}

fn set_book(changed: Journal) {
  @saved.set(changed)
  check_unread_book()
}

// These are in the order that the changes were made.
fn slip_keys() -> List<Text> {
  Storage.keys(:local).filter(key => key.starts_with(slip_prefix))
}

fn slip_at(key: Str) -> Slip? { json.try_decode<Slip>(try Storage.get(:local, key)) }

fn read_slips() -> List<Slip> { slip_keys().filter_map(key => slip_at(key)) }

// A new book starts blank, without the last changes to one that can't be read.
fn slips_on_arrival() -> List<Slip> {
  if @saved.is_unreadable { discard_slips() }
  read_slips()
}

// Whatever this tab has seen that says otherwise goes. So slips only disagree if neither tab had
// heard of the other's.
fn add_slip(slip: Slip) {
  for key in slip_keys() {
    if slip_at(key) is some(earlier) and slip.overrules(earlier) {
      _ = Storage.set(:local, key, none)
    }
  }

  // If there's no room for a slip, there may still be room for the book, whose slot says if not.
  _ = Storage.set(:local, "{slip_prefix}{Clock.now().ms()}.{page.uuid()}", json.encode(slip))
}

fn discard_slips() {
  for key in slip_keys() { _ = Storage.set(:local, key, none) }
}

// Whether this tab wrote this morning, but another had finished the same day first, before either
// heard from the other. Had the morning been torn out instead, its slip would have gone too.
pub fn was_outrun(leaf: Leaf) -> Bool {
  @written?.leaf == leaf and not @book.has(leaf) and @slips.has(Slip { leaf, is_torn_out: false })
}

fn say_if_outrun() {
  if @written is some(last) and not last.is_told and was_outrun(last.leaf) {
    say_not_kept(last.leaf.day)
    @written = Written { ..last, is_told: true }
  }
}

fn say_not_kept(day: Int) {
  toasts.show(
    if @book.entry(day) is none {
      "Another tab has already written a later morning, so morning {day} isn't kept."
    } else {
      "Another tab has already written morning {day} in the book."
    }
  )
}

pub fn say_gone(leaf: Leaf) {
  toasts.show("Morning {leaf.day} was torn out in another tab.")
}

// A tab that has a good book goes on with it, whatever has been saved since.
fn check_unread_book() {
  if @saved.found is none or @unread_book is not none { @unread_book = unreadable_text() }
}

fn unreadable_text() -> Text? {
  text = try Storage.get(:local, book_key)
  if journal.read_saved(text) is none { text } else { none }
}
