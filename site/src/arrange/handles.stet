// A clear sheet over the picture, on which pieces are picked and moved.
import ../art/stage { Point }
import ../lawn { Standing }
import ../rules/garden { Garden, Piece }
import ../rules/outlook { bully_reach }
import ../rules/spot { Spot, in_meters }
import ./plan

// `offset` leads from the pointer to the foot of the piece.
data Grip { piece: Piece, pointer: Int, offset: Point }

pub fn title(of: Garden, piece: Piece) -> Text {
  match piece {
    :feeder(index) => of.feeders[index].title(index)
    :brush_pile(index) => "Brush pile {index + 1}"
  }
}

fn point_under(event: PointerEvent) -> Point {
  Point(event.x, event.y) * (stage.width / event.width)
}

// Anything else that can be pressed has to be drawn on the sheet, as its children.
pub view Handles(children: view()) {
  // A handle hears a press first, and then the sheet does, which knows where the press was.
  var pressed: Piece? = none
  var grip: Grip? = none

  fn pick_up(event: PointerEvent) {
    found = @pressed.take()
    if event.button != 0 or (@grip is some(held) and held.pointer != event.id) { return }
    plan.select(found)
    piece = found else return
    at = plan.arrangement.spot_of(piece) else return
    @grip = Grip { piece, pointer: event.id, offset: stage.point_of(at) - point_under(event) }
  }

  fn carry(event: PointerEvent) {
    // A key or another tab may have removed the piece, which also clears the selection.
    if @grip is some(held) and held.pointer == event.id and plan.selected == held.piece {
      plan.drag(held.piece, stage.spot_at(point_under(event) + held.offset))
    }
  }

  fn put_down(event: PointerEvent) {
    if @grip?.pointer != event.id { return }
    @grip = none
    plan.finish_drag()
  }

  fn put_back() {
    @grip = none
    plan.cancel_drag()
  }

  <svg
    class="handles"
    class.carrying={@grip is not none}
    viewBox="0 0 {stage.width} {stage.height}"
    role="group"
    aria-label="Things to arrange"
    on.pointerdown={pick_up(event)}
    on.pointermove={carry(event)}
    on.pointerup={put_down(event)}
    on.pointercancel={put_back()}
    on.keydown.escape={put_back()}
  >
    for index, feeder in plan.arrangement.feeders key index {
      if plan.selected == :feeder(index) and feeder.suits_a_bully() {
        <BullyRing at={feeder.spot}/>
      }
      <Tape from={feeder.spot} to={plan.arrangement.nearest_cover(feeder.spot)}/>
    }
    children()
    // The feeders are last, so that one in front of a brush pile can be picked.
    for piece in plan.arrangement.pieces().reversed() key piece {
      <Handle piece={piece} on.press={@pressed = piece}/>
    }
  </svg>
}

view Handle(piece: Piece, on.press) {
  fn use_key(event: KeyEvent) {
    step = if event.shift { 10 } else { 1 }
    match event.key {
      "ArrowLeft" => plan.nudge(piece, -step, 0)
      "ArrowRight" => plan.nudge(piece, step, 0)
      "ArrowUp" => plan.nudge(piece, 0, -step)
      "ArrowDown" => plan.nudge(piece, 0, step)
      "Enter" | " " => plan.select(piece)
      "Delete" | "Backspace" if not event.repeat => plan.remove(piece)
      else => return
    }

    event.prevent_default()
  }

  at = plan.arrangement.spot_of(piece) else return

  <Standing at={at}>
    <path
      class="handle"
      d={if piece is :feeder(_) { feeder_outline } else { brush_outline }}
      role="button"
      tabindex="0"
      aria-label={title(plan.arrangement, piece)}
      aria-pressed={plan.selected == piece}
      on.pointerdown={on.press()}
      on.keydown={use_key(event)}
    />
  </Standing>
}

const feeder_outline = "M-30 10 V-72 H-62 V-150 L-26 -192 H26 L62 -150 V-72 H30 V10 Z"
const brush_outline = "M-74 14 V-26 L-36 -62 H36 L74 -26 V14 Z"

// A tape measure from a feeder to its nearest cover.
view Tape(from: Spot, to: Spot) {
  (start, end) = (stage.point_of(from), stage.point_of(to))
  baseline = min(start.y + 25.0, stage.height - 9.0)

  <g class="tape">
    <line x1={start.x} y1={start.y} x2={end.x} y2={end.y}/>
    <text
      x={start.x}
      y={baseline}
      style.--room-left="{start.x}px"
      style.--room-right="{stage.width - start.x}px"
    >
      "{in_meters(from.distance(to))} to cover"
    </text>
  </g>
}

view BullyRing(at: Spot) {
  center = stage.point_of(at)
  radius = stage.decimeter * F64(bully_reach)

  <clipPath id="snow"><rect y="328" width={stage.width} height={stage.height - 328.0}/></clipPath>
  <ellipse
    class="bully-ring"
    cx={center.x}
    cy={center.y}
    rx={radius.x}
    ry={radius.y}
    clip-path="url(#snow)"
  />
}
