// A clear sheet over the picture, on which pieces are picked and moved.
import browser
import ../art/stage { Point }
import ../lawn { Standing, mark }
import ../rules/garden { Garden, Piece }
import ../rules/outlook { bully_reach }
import ../rules/spot { Spot, in_meters }
import ./plan

// `offset` leads from the pointer to the foot of the piece.
data Grip { piece: Piece, pointer: Int, offset: Point }

pub fn title(of: Garden, piece: Piece) -> Text {
  match piece {
    :feeder(index) => of.feeders[index].title(index)
    :brush_pile(index) => "Brush pile {index + 1}"
  }
}

fn point_under(event: PointerEvent) -> Point {
  Point(event.x, event.y) * (stage.width / event.width)
}

// The piece that's drawn in front at the pointer. Where none is, a handle catches a near miss.
fn piece_under(event: PointerEvent) -> Piece? {
  drawn = document.elements_from_point(event.client_x, event.client_y)
    .filter_map(element => element.closest("[data-piece]")?.get_attribute("data-piece"))
  found = try (drawn.first() else browser.event_of(event.handle)?.target?.as<Element>()?.id)
  plan.arrangement.pieces().first_where(piece => mark(piece) == found)
}

// Left alone, the browser would give the keys to the handle on top, which may be another piece's.
fn focus_chosen(event: PointerEvent) {
  piece = plan.selected else return
  event.prevent_default()
  handle = document.get_element_by_id(mark(piece)) else panic("every piece has a handle")
  handle.focus(focus_visible: false, prevent_scroll: true)
}

// Anything else that can be pressed has to be drawn on the sheet, as its children.
pub view Handles(children: view()) {
  var hovered: Piece? = none
  var grip: Grip? = none

  fn pick_up(event: PointerEvent) {
    if event.button != 0 or (@grip is some(held) and held.pointer != event.id) { return }
    found = piece_under(event)
    plan.select(found)
    piece = found else return
    at = plan.arrangement.spot_of(piece) else return
    @grip = Grip { piece, pointer: event.id, offset: stage.point_of(at) - point_under(event) }
  }

  fn hover(event: PointerEvent) {
    @hovered = if @grip is none { piece_under(event) } else { none }
  }

  fn carry(event: PointerEvent) {
    // A key or another tab may have removed the piece, which also clears the selection.
    if @grip is some(held) and held.pointer == event.id and plan.selected == held.piece {
      plan.drag(held.piece, stage.spot_at(point_under(event) + held.offset))
    }
  }

  fn put_down(event: PointerEvent) {
    if @grip?.pointer != event.id { return }
    @grip = none
    plan.finish_drag()
  }

  fn put_back() {
    @grip = none
    plan.cancel_drag()
  }

  <svg
    class="handles"
    class.carrying={@grip is not none}
    viewBox="0 0 {stage.width} {stage.height}"
    role="group"
    aria-label="Things to arrange"
    on.pointerdown={pick_up(event)}
    on.mousedown={focus_chosen(event)}
    on.pointerover={hover(event)}
    on.pointerleave={@hovered = none}
    on.pointermove={
      hover(event)
      carry(event)
    }
    on.pointerup={put_down(event)}
    on.pointercancel={put_back()}
    on.keydown.escape={put_back()}
  >
    for index, feeder in plan.arrangement.feeders key index {
      if plan.selected == :feeder(index) and feeder.suits_a_bully() {
        <BullyRing at={feeder.spot}/>
      }
      <Tape from={feeder.spot} to={plan.arrangement.nearest_cover(feeder.spot)}/>
    }
    children()
    // The feeders are last, so that a near miss goes to one of them before a brush pile.
    for piece in plan.arrangement.pieces().reversed() key piece {
      <Handle piece={piece} is_hovered={@hovered == piece}/>
    }
  </svg>
}

view Handle(piece: Piece, is_hovered: Bool) {
  fn use_key(event: KeyEvent) {
    step = if event.shift { 10 } else { 1 }
    match event.key {
      "ArrowLeft" => plan.nudge(piece, -step, 0)
      "ArrowRight" => plan.nudge(piece, step, 0)
      "ArrowUp" => plan.nudge(piece, 0, -step)
      "ArrowDown" => plan.nudge(piece, 0, step)
      "Enter" | " " => plan.select(piece)
      "Delete" | "Backspace" if not event.repeat => plan.remove(piece)
      else => return
    }

    event.prevent_default()
  }

  at = plan.arrangement.spot_of(piece) else return

  <Standing at={at}>
    <path
      id={mark(piece)}
      class="handle"
      class.hovered={is_hovered}
      d={if piece is :feeder(_) { feeder_outline } else { brush_outline }}
      role="button"
      tabindex="0"
      aria-label={title(plan.arrangement, piece)}
      aria-pressed={plan.selected == piece}
      on.keydown={use_key(event)}
    />
  </Standing>
}

const feeder_outline = "M-30 10 V-72 H-62 V-150 L-26 -192 H26 L62 -150 V-72 H30 V10 Z"
const brush_outline = "M-74 14 V-26 L-36 -62 H36 L74 -26 V14 Z"

// A tape measure from a feeder to its nearest cover.
view Tape(from: Spot, to: Spot) {
  (start, end) = (stage.point_of(from), stage.point_of(to))
  baseline = min(start.y + 25.0, stage.height - 9.0)

  <g class="tape">
    <line x1={start.x} y1={start.y} x2={end.x} y2={end.y}/>
    <text
      x={start.x}
      y={baseline}
      style.--room-left="{start.x}px"
      style.--room-right="{stage.width - start.x}px"
    >
      "{in_meters(from.distance(to))} to cover"
    </text>
  </g>
}

view BullyRing(at: Spot) {
  center = stage.point_of(at)
  radius = stage.decimeter * F64(bully_reach)

  <clipPath id="snow"><rect y="328" width={stage.width} height={stage.height - 328.0}/></clipPath>
  <ellipse
    class="bully-ring"
    cx={center.x}
    cy={center.y}
    rx={radius.x}
    ry={radius.y}
    clip-path="url(#snow)"
  />
}
