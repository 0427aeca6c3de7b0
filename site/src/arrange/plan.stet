// The garden as it's being arranged for the next morning, which is saved in the browser.
import storage
import extra/undo
import ../rules/feeders { Style }
import ../rules/garden { Garden, Piece }
import ../rules/seeds { Seed }
import ../rules/spot { Spot }

live saved = storage.slot("garden", Garden.first(), on.outside_change: forget_history())
var history = undo.History<Garden>.new()

// A drag moves its piece in a draft, so that it's saved and undone as one step.
var draft: Garden? = none

pub var selected: Piece? = none
pub live arrangement = @draft else @saved.value

// This leaves out a drag until its piece is put down.
pub live settled = @saved.value
pub live can_undo = @history.can_undo()

fn forget_history() {
  @history.clear()
  select(none)
}

pub fn select(piece: Piece?) {
  @draft = none
  @selected = piece
}

pub fn adopt(changed: Garden) {
  if changed != @saved.value {
    @history.record(@saved.value)
    @saved.set(changed)
  }

  @draft = none
}

fn change(make_change: fn(edit Garden)) {
  var changed = copy @saved.value
  make_change(edit changed)
  adopt(changed)
}

pub fn take_back() {
  var earlier = copy @saved.value
  if not @history.undo(edit earlier) { return }

  // When a piece comes or goes, the selection could point at a different one.
  select(if earlier.pieces() == @saved.value.pieces() { @selected } else { none })
  @saved.set(earlier)
}

pub fn add_feeder() { change(it => @selected = it.add_feeder(:tube, :sunflower)) }

pub fn add_brush_pile() { change(it => @selected = it.add_brush_pile()) }

pub fn set_style(index: Size, style: Style) { change(it => it.feeders[index].style = style) }

pub fn set_seed(index: Size, seed: Seed) { change(it => it.feeders[index].seed = seed) }

pub fn remove(piece: Piece) {
  select(none)
  change(it => it.remove(piece))
}

pub fn nudge(piece: Piece, across: Int, forward: Int) {
  at = copy @saved.value.spot_of(piece) else return
  select(piece)
  change(it => it.move(piece, Spot.nearest_to(at.x + across, at.y + forward)))
}

pub fn drag(piece: Piece, to: Spot) {
  var moved = @arrangement
  moved.move(piece, to)
  @draft = moved
}

pub fn finish_drag() {
  if @draft.take() is some(moved) { adopt(moved) }
}

pub fn cancel_drag() { @draft = none }
