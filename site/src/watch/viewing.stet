// The morning that's being watched, or that was watched last, and how far it has got.
import storage
import widgets/toasts
import ../arrange/plan
import ../book/slips
import ../rules/birds { Bird }
import ../rules/clock { last_tick }
import ../rules/entry { Entry }
import ../rules/journal { Journal, Leaf }
import ../rules/meetings
import ../rules/morning { Morning }
import ../rules/slip { Slip, amended }
import ../rules/what_if
import ./scene { Scene }

pub table Speed | label: Str | ticks_a_second: F64 {
  gentle        | "1×"       | 6.0
  brisk         | "3×"       | 18.0
  rushed        | "10×"      | 60.0
}

live saved = storage.slot(
  "journal",
  Journal {},
  from_text: journal.read_saved,
  on.outside_change: check_written(),
)

// Every tab's latest changes, which the saved book may lack if two tabs saved it at once.
var recent = slips_on_arrival()

pub live book = amended(@saved.value, @recent)

// The morning that this tab wrote last, unless another tab turned out to have been first.
var written: Leaf? = none

// The saved text that couldn't be read, for as long as a new book stands in for it unsaved.
pub var unread_book: Text? = if @saved.is_unreadable { unreadable_text() } else { none }

// This hears of slips too. The slot only tells of the book, and only if it can read it.
live other_tabs = storage.watch("journal", on.outside_change: read_again())

var scene = Scene.arranging
pub var has_watched = false
pub var is_playing = false
pub var speed = Speed.gentle
pub var followed = Bird.pip

// This counts ticks, and has a fraction so that flights are smooth.
pub var moment = F64(last_tick)

// The furthest tick that the scene has reached, which stays put when it's wound back.
var furthest = 0

pub live watched = @scene.morning()
pub live is_watching = @scene is not :arranging
pub live imagined = if @scene is :what_if(it, _) { some(it) } else { none }
pub live is_finished = @scene is not :under_way(_)

// The book's newest morning. It's none if the book is blank, or that morning no longer replays.
pub live newest = @book.replay(@book.newest_day())

// The morning whose visits the book lists, and up to which tick. It's never a what-if.
pub live listed = if @is_watching and @imagined is none { @watched } else { @newest }
pub live seen = if @is_finished { last_tick } else { @furthest }

pub live tick = @moment.floor().to_int_clamped(0, last_tick)
pub live near_meetings = if @watched is some(played) { meetings.during(played) } else { [] }
pub live next_day = @book.next_day()

tested claim if @imagined is not none { @is_watching and @is_finished }

task play {
  run while @is_playing

  var last_frame = await Window.next_frame()
  loop {
    now = await Window.next_frame()

    // A hidden tab gets no frames, so a long gap counts as a short one.
    seek(@moment + min(now - last_frame, 250.0) / 1000.0 * @speed.ticks_a_second)
    last_frame = now
  }
}

task leave_torn_out_morning {
  run while @scene.leaf() is some(leaf) and not @book.has(leaf)

  say_gone(leaf)
  back_to_arranging()
}

// Saves the book again if it lacks a change. Slips are only thrown away once it has had them all
// for so long that no save that was made without them can still be on its way.
task settle {
  run while not @recent.is_empty()
  restart on @recent, @saved.value

  await sleep(if @book == @saved.value { 10s } else { 500ms })
  known = copy @recent
  read_again()
  if @book != @saved.value {
    @saved.set(@book)
    check_unread_book()
  } else if @recent == known {
    slips.discard_all()
    @recent = []
  }
}

// A new book starts blank, without the last changes to one that can't be read.
fn slips_on_arrival() -> List<Slip> {
  if @saved.is_unreadable { slips.discard_all() }
  slips.read()
}

// This also comes before any change, since a tab that was asleep may have missed a write.
fn read_again() {
  @saved.read_again()
  check_unread_book()
  found = slips.read()
  if found == @recent { return }
  @recent = found
  check_written()
}

fn save(changed: Journal, slip: Slip) {
  slips.add(slip)
  @recent = slips.read()
  @saved.set(changed)
  check_unread_book()
}

// Every scene but arranging starts here, and plays from 7:00.
fn show(take scene: Scene) {
  plan.select(none)
  (@scene, @moment, @furthest, @is_playing) = (scene, 0.0, 0, true)
}

pub fn start_morning() {
  read_again()
  show(:under_way(Morning(plan.settled, @next_day)))
}

pub fn start_what_if(day: Size) {
  tried = what_if.play_out(@book, day, plan.settled) else return toasts.show(no_replay_text(day))
  show(:what_if(tried, @book.leaf(day)))
  Window.scroll_into_view("window")
}

fn end_what_if() {
  if @imagined is not none { back_to_arranging() }
}

pub fn seek(to: F64) {
  @moment = to.clamp(0.0, F64(last_tick))
  @furthest = max(@furthest, @tick)
  if @tick < last_tick { return }
  @is_playing = false
  if @scene is :under_way(played) { @scene = :finished(played, write_up(played)) }
}

pub fn skip_to_end() { seek(F64(last_tick)) }

fn write_up(played: Morning) -> Leaf? {
  leaf = Leaf { day: played.day, entry: Entry(played) }
  read_again()
  var changed = copy @book
  if not changed.write(leaf.day, leaf.entry) {
    say_not_kept(leaf.day)
    return none
  }

  save(changed, Slip { leaf, is_torn_out: false })
  @written = leaf
  leaf
}

fn say_not_kept(day: Int) {
  toasts.show(
    if @book.entry(day) is none {
      "Another tab has already written a later morning, so morning {day} isn't kept."
    } else {
      "Another tab has already written morning {day} in the book."
    }
  )
}

// Two tabs may finish the same day before either has heard from the other.
fn check_written() {
  leaf = @written else return
  if @book.has(leaf) or not @recent.has(Slip { leaf, is_torn_out: false }) { return }
  say_not_kept(leaf.day)
  if @scene.leaf() == leaf { @scene.forget_leaf() }
  @written = none
}

pub fn tear_out(leaf: Leaf) {
  read_again()
  var changed = copy @book
  if changed.tear_out(leaf) {
    save(changed, Slip { leaf, is_torn_out: true })
  } else {
    say_gone(leaf)
  }
}

pub fn say_gone(leaf: Leaf) {
  toasts.show("Morning {leaf.day} was torn out in another tab.")
}

// A tab that has a good book goes on with it, whatever has been saved since.
fn check_unread_book() {
  if @saved.found is none or @unread_book is not none { @unread_book = unreadable_text() }
}

fn unreadable_text() -> Text? {
  text = try Storage.get(:local, "journal")
  if journal.read_saved(text) is none { text } else { none }
}

pub fn no_replay_text(day: Int) -> Text {
  "Morning {day} no longer plays out as it was written, so the book only has its totals."
}

pub fn play_or_pause() {
  if @tick == last_tick { @moment = 0.0 }
  @is_playing = not @is_playing
}

pub fn set_speed(chosen: Speed) { @speed = chosen }

pub fn back_to_arranging() {
  if @is_watching { @has_watched = true }
  (@scene, @moment, @is_playing) = (:arranging, F64(last_tick), false)
}

pub fn follow(bird: Bird) {
  plan.select(none)
  @followed = bird
}

fn play_gently_from(start: Int) {
  seek(F64(start))
  (@is_playing, @speed) = (true, Speed.gentle)
  Window.scroll_into_view("window")
}

// Winds back to just before something that the book lists, so that it's seen to happen.
pub fn watch_line(bird: Bird, at: Int) {
  end_what_if()
  if not @is_watching {
    played = @newest else panic("only a morning that replays has lines")
    show(:finished(played, @book.leaf(played.day)))
  }

  follow(bird)
  play_gently_from(at - 8)
}

// A morning that's left part of the way through goes on unwatched, and is written up all the same.
pub fn watch_again(day: Int) {
  end_what_if()
  played = @book.replay(day) else return toasts.show(no_replay_text(day))
  leaf = @book.leaf(day)  // Writing up may bring word that another tab has torn it out.
  skip_to_end()
  show(:finished(played, leaf))
  play_gently_from(0)
}

pub fn restore_garden(day: Int) {
  layout = copy @book.entry(day)?.garden else panic("only a morning in the book has Restore")
  skip_to_end()
  back_to_arranging()
  plan.select(none)
  plan.adopt(layout)
  Window.scroll_into_view("window")
}
