// What's being watched, and how far it has got.
import widgets/toasts
import ../arrange/plan
import ../book/saving
import ../rules/birds { Bird }
import ../rules/clock { last_tick }
import ../rules/meetings
import ../rules/morning { Morning }
import ../rules/what_if
import ./scene { Scene }

pub table Speed | label: Str | ticks_a_second: F64 {
  gentle        | "1×"       | 6.0
  brisk         | "3×"       | 18.0
  rushed        | "10×"      | 60.0
}

var scene = Scene.arranging
pub var has_watched = false
pub var is_playing = false
pub var speed = Speed.gentle
pub var followed = Bird.pip

// This counts ticks, and has a fraction so that flights are smooth.
pub var moment = F64(last_tick)

// The furthest tick that the scene has reached, which stays put when it's wound back.
var furthest = 0

pub live watched = @scene.morning()
pub live is_watching = @scene is not :arranging
pub live imagined = if @scene is :what_if(it, _) { some(it) } else { none }
pub live is_finished = @scene is not :under_way(_)

// The book's newest morning. It's none if the book is blank, or that morning no longer replays.
// Views choose between this and `watched` themselves, since a live value that did so would copy it.
pub live newest = saving.book.replay(saving.book.newest_day())

// The book lists a morning's visits up to this tick.
pub live seen = if @is_finished { last_tick } else { @furthest }

pub live tick = @moment.floor().to_int_clamped(0, last_tick)
pub live near_meetings = if @watched is some(played) { meetings.during(played) } else { [] }

tested claim if @imagined is not none { @is_watching and @is_finished }

task play {
  run while @is_playing

  var last_frame = await Window.next_frame()
  loop {
    now = await Window.next_frame()

    // A hidden tab gets no frames, so a long gap counts as a short one.
    seek(@moment + min(now - last_frame, 250.0) / 1000.0 * @speed.ticks_a_second)
    last_frame = now
  }
}

task leave_torn_out_morning {
  run while @scene.leaf() is some(leaf) and not saving.book.has(leaf)

  // A morning that another tab was first to write wasn't torn out, so it plays on.
  if saving.was_outrun(leaf) { return @scene.forget_leaf() }
  saving.say_gone(leaf)
  back_to_arranging()
}

// Every scene but arranging starts here, and plays from 7:00.
fn show(take scene: Scene) {
  plan.select(none)
  (@scene, @moment, @furthest, @is_playing) = (scene, 0.0, 0, true)
}

pub fn start_morning() {
  saving.read_again()
  show(:under_way(Morning(plan.settled, saving.next_day)))
}

pub fn start_what_if(day: Size) {
  tried =
    what_if.play_out(saving.book, day, plan.settled) else return toasts.show(no_replay_text(day))
  show(:what_if(tried, saving.book.leaf(day)))
  Window.scroll_into_view("window")
}

fn end_what_if() {
  if @imagined is not none { back_to_arranging() }
}

pub fn seek(to: F64) {
  @moment = to.clamp(0.0, F64(last_tick))
  @furthest = max(@furthest, @tick)
  if @tick < last_tick { return }
  @is_playing = false
  if @scene is :under_way(played) { @scene = :finished(played, saving.write_up(played)) }
}

pub fn skip_to_end() { seek(F64(last_tick)) }

pub fn no_replay_text(day: Int) -> Text {
  "Morning {day} no longer plays out as it was written, so the book only has its totals."
}

pub fn play_or_pause() {
  if @tick == last_tick { @moment = 0.0 }
  @is_playing = not @is_playing
}

pub fn set_speed(chosen: Speed) { @speed = chosen }

pub fn back_to_arranging() {
  if @is_watching { @has_watched = true }
  (@scene, @moment, @is_playing) = (:arranging, F64(last_tick), false)
}

pub fn follow(bird: Bird) {
  plan.select(none)
  @followed = bird
}

fn play_gently_from(start: Int) {
  seek(F64(start))
  (@is_playing, @speed) = (true, Speed.gentle)
  Window.scroll_into_view("window")
}

// Winds back to just before something that the book lists, so that it's seen to happen.
pub fn watch_line(bird: Bird, at: Int) {
  end_what_if()
  if not @is_watching {
    played = @newest else panic("only a morning that replays has lines")
    show(:finished(played, saving.book.leaf(played.day)))
  }

  follow(bird)
  play_gently_from(at - 8)
}

// A morning that's left part of the way through goes on unwatched, and is written up all the same.
pub fn watch_again(day: Int) {
  end_what_if()
  played = saving.book.replay(day) else return toasts.show(no_replay_text(day))
  leaf = saving.book.leaf(day)  // Writing up may bring word that another tab has torn it out.
  skip_to_end()
  show(:finished(played, leaf))
  play_gently_from(0)
}

pub fn restore_garden(day: Int) {
  layout = copy saving.book.entry(day)?.garden else panic("only a morning in the book has Restore")
  skip_to_end()
  back_to_arranging()
  plan.select(none)
  plan.adopt(layout)
  Window.scroll_into_view("window")
}
