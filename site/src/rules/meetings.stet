// Near meetings: the times that two birds almost shared a feeder, and didn't.
import ./birds { Bird }
import ./clock { last_tick }
import ./morning { Morning }
import ./station { Visit }

// A bird has just missed another that left no more than this many ticks before it landed.
const near_miss_ticks = 2

pub type Kind = yielded | scared | turned_back | just_missed

// `bird` is the one that gave way to `other`, or that came too late.
pub data Meeting { tick: Int, feeder: Size, bird: Bird, other: Bird, kind: Kind }

// All of a morning's near meetings, from first to last.
pub fn during(of: Morning) -> List<Meeting> {
  visits = of.station.visits
  all = visits.filter_map(interruption) + near_misses(visits) + turnings_back(of)
  all.sorted_by(meeting => meeting.tick)
}

fn interruption(visit: Visit) -> Meeting? {
  (other, kind) = match visit.ending {
    :yielded_to(by) => (by, Kind.yielded)
    :scared_by(bully) => (bully, Kind.scared)
    else => return none
  }

  Meeting { tick: visit.to, feeder: visit.perch.feeder, bird: visit.bird, other, kind }
}

fn near_misses(visits: [Visit]) -> List<Meeting> {
  visits.flat_map(late => {
    feeder = late.perch.feeder
    visits
      .filter(
        gone => gone.perch.feeder == feeder and gone.to < late.from <= gone.to + near_miss_ticks
      )
      .map(gone => Meeting {
        tick: late.from,
        feeder,
        bird: late.bird,
        other: gone.bird,
        kind: :just_missed,
      })
  })
}

fn turnings_back(of: Morning) -> List<Meeting> {
  var found = List<Meeting>()
  for tick in 0..=last_tick {
    for bird in Bird.all {
      :flying(flight) = of.visitor(bird, tick).activity else continue
      if flight.left == tick
          and flight.errand is :turned_back(some(other))
          and flight.from is :perch(perch) {
        found.push(Meeting { tick, feeder: perch.feeder, bird, other, kind: :turned_back })
      }
    }
  }

  found
}

pub fn Meeting.story(self) -> Text {
  (bird, other) = (@bird.label, @other.label)
  match @kind {
    :yielded => "{bird} gave up a perch to {other}"
    :scared => "{bird} fled from {other}"
    :turned_back => "{bird} saw {other} and turned back"
    :just_missed => "{bird} just missed {other}"
  }
}
