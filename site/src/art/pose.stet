// Where a bird is drawn at any moment of a morning, including those between two ticks.
import math { pi }
import ../rules/birds { Bird }
import ../rules/feeders { Style }
import ../rules/garden { Garden }
import ../rules/morning { Morning }
import ../rules/perches { Perch }
import ../rules/spot { Spot, spruce }
import ../rules/visitor { Flight, Place }
import ./stage { Point }

// `peck` runs from 0 for an upright bird to 1 for one with its beak in the seed.
pub data Pose {
  at: Point,
  faces_left: Bool,
  scale: F64 = 1.0,
  is_flying: Bool = false,
  peck: F64 = 0.0,
}

// Each bird has its own twig, so that they can all be seen in one bush.
table roosts(bird: Bird) -> (Point, Point) {
  :admiral => (Point(2.0, -292.0), Point(0.0, -56.0))
  :spangle => (Point(28.0, -232.0), Point(-34.0, -48.0))
  :rufus   => (Point(-30.0, -212.0), Point(36.0, -46.0))
  :mabel   => (Point(-44.0, -28.0), Point(-76.0, 8.0))
  :bishop  => (Point(40.0, -166.0), Point(-54.0, -22.0))
  :hazel   => (Point(-12.0, -158.0), Point(-20.0, -26.0))
  :domino  => (Point(-44.0, -90.0), Point(72.0, 4.0))
  :topsy   => (Point(0.0, -114.0), Point(54.0, -20.0))
  :quiff   => (Point(46.0, -96.0), Point(-38.0, 4.0))
  :soot    => (Point(34.0, 14.0), Point(-4.0, 24.0))
  :penny   => (Point(2.0, -60.0), Point(34.0, 4.0))
  :pip     => (Point(46.0, -30.0), Point(16.0, -22.0))
}

// The seed is in the middle, so the birds on either side face inward.
table perch_offset(style: Style, slot: Size) -> Point {
  :tray   | 0 => Point(-50.0, -95.0)
  :tray   | 1 => Point(50.0, -95.0)
  :tray   | _ => Point(2.0, -93.0)
  :hopper | 0 => Point(-43.0, -95.0)
  :hopper | _ => Point(43.0, -95.0)
  :tube   | 0 => Point(-29.0, -95.0)
  :tube   | _ => Point(29.0, -95.0)
}

// A bird that's going to be turned away gets no nearer than this to its perch.
const hover = Point(0.0, -36.0)

pub fn in_cover(bird: Bird, cover: Spot) -> Pose {
  (in_spruce, in_brush) = roosts(bird)
  twig = if cover == spruce { in_spruce } else { in_brush }
  var point = stage.point_of(cover) + twig

  // A brush pile at the edge of the lawn has twigs that are out of sight.
  point.x = point.x.clamp(24.0, stage.width - 24.0)
  Pose { at: point, faces_left: cover.x > spot.lawn_width / 2, scale: 0.75 }
}

fn on_perch(layout: Garden, perch: Perch) -> Pose {
  feeder = layout.feeders[perch.feeder]
  offset = perch_offset(feeder.style, perch.slot)
  Pose { at: stage.point_of(feeder.spot) + offset, faces_left: offset.x > 0.0 }
}

fn at_place(layout: Garden, bird: Bird, place: Place) -> Pose {
  match place {
    :cover(cover) => in_cover(bird, cover)
    :perch(perch) => on_perch(layout, perch)
  }
}

fn in_flight(of: Morning, bird: Bird, flight: Flight, moment: F64) -> Pose {
  var start = at_place(of.garden, bird, flight.from), end = at_place(of.garden, bird, flight.to)
  if flight.errand is :turned_back(_) { start.at += hover }
  if flight.errand is :to_feed {
    match of.station.film[flight.arrives].perches.perch_of(bird) {
      some(perch) => end = on_perch(of.garden, perch)
      none => end.at += hover
    }
  }

  progress = (moment - F64(flight.left)) / F64(flight.arrives - flight.left)
  eased = (1.0 - (progress * pi).cos()) / 2.0
  lift = Point(0.0, -34.0) * (progress * pi).sin()
  Pose {
    at: start.at + (end.at - start.at) * eased + lift,
    faces_left: end.at.x < start.at.x,
    scale: start.scale + (end.scale - start.scale) * eased,
    is_flying: true,
  }
}

// `moment` counts ticks, and has a fraction.
pub fn at(of: Morning, bird: Bird, moment: F64) -> Pose {
  match of.visitor(bird, moment.floor().to_int_clamped()).activity {
    :flying(flight) => in_flight(of, bird, flight, moment)
    :feeding(bout) => {
      rhythm = (moment * 2.0 + F64(bird.rank())).sin()
      Pose { ..on_perch(of.garden, bout.perch), peck: max(0.0, rhythm) }
    }
    :waiting(wait) => {
      // A waiting bird glances over its shoulder now and then.
      still = in_cover(bird, wait.cover)
      is_glancing = (moment / 7.0 + F64(bird.grams)).sin() > 0.85
      Pose { ..still, faces_left: still.faces_left != is_glancing }
    }
  }
}

expect in_cover(:mabel, Spot { x: 0, y: 44 }).at.x > 0.0

test "no bird jumps from one place to another, or leaves the picture" (
  layout: Garden,
  day: u8,
  bird: Bird,
) {
  played = Morning(layout, day)
  for tick in 1..=720 {
    (before, after) = (at(played, bird, F64(tick) - 0.001).at, at(played, bird, F64(tick)).at)
    expect (after.x - before.x).hypot(after.y - before.y) < 1.0
    expect 0.0 < after.x < stage.width and 0.0 < after.y < stage.height
  }
}
