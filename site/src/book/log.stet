// The book's tables of visits and near meetings. Any row can be watched again.
import fields
import icons { Icon }
import extra/data_table { DataTable, column }
import ../rules/birds { Bird }
import ../rules/clock { length_of_time, time_of_day }
import ../rules/meetings { Meeting }
import ../rules/morning { Morning }
import ../rules/station { Ending, Visit }
import ../watch/viewing

data Line {
  id: Text,
  tick: Int,
  subject: Bird,
  bird: Text,
  feeder: Text,
  story: Text,
  stayed: Int = 0,
  seeds: Int = 0,
}

pub Line is fields.Fields

fn feeder_text(of: Morning, index: Size) -> Text {
  feeder = of.garden.feeders[index]
  "{feeder.title(index)}, {feeder.seed.label.lower_ascii()}"
}

fn ending_text(ending: Ending) -> Text {
  match ending {
    :had_enough => "Left in peace"
    :feeder_empty => "The seed ran out"
    :scared_by(bully) => "Fled from {bully.label}"
    :yielded_to(other) => "Gave way to {other.label}"
    :hawk => "Fled from the hawk"
    :morning_over => "Stayed to the end"
  }
}

fn visit_line(of: Morning, visit: Visit) -> Line {
  Line {
    id: "{visit.bird.name} {visit.from}",
    tick: visit.from,
    subject: visit.bird,
    bird: visit.bird.label,
    feeder: feeder_text(of, visit.perch.feeder),
    story: ending_text(visit.ending),
    stayed: visit.to - visit.from,
    seeds: visit.seeds,
  }
}

fn meeting_line(of: Morning, meeting: Meeting) -> Line {
  Line {
    id: "{meeting.bird.name} {meeting.other.name} {meeting.tick}",
    tick: meeting.tick,
    subject: meeting.bird,
    bird: meeting.bird.label,
    feeder: feeder_text(of, meeting.feeder),
    story: meeting.story(),
  }
}

pub view VisitLog(of: Morning) {
  live visits = of.visits_until(viewing.seen)
  live lines = @visits.map(visit => visit_line(of, visit))
  live details = [
    column("stayed", "Stayed", searchable: false),
    column("seeds", "Seeds"),
    column("story", "How it ended"),
  ]

  <Lines label="Visits" lines={@lines} details={@details} empty="Nobody has finished a visit."/>
}

pub view MeetingLog(of: Morning) {
  live met = meetings.during(of)
  live so_far = @met.filter(meeting => meeting.tick <= viewing.seen)
  live lines = @so_far.map(meeting => meeting_line(of, meeting))
  live details = [column("story", "What happened")]

  <h3>"{@lines.size.with_noun("near meeting")} on morning {of.day}"</h3>
  <Lines
    label="Meetings"
    lines={@lines}
    details={@details}
    empty="No two birds have crossed paths."
  />
}

view Lines(label: Str, lines: List<Line>, details: [data_table.Column], empty: Str) {
  live columns = [
    column("tick", "When", searchable: false),
    column("bird", "Bird", filter: true),
    column("feeder", "Feeder", filter: true),
  ]
    + details
    + [data_table.actions_column("Watch again", width: 110)]
  live table = data_table.table(lines, line => line.id, @columns, default_sort: "-tick")

  <DataTable table={@table} label={label} empty={empty}>
    view cell(line, field) {
      match field {
        "tick" => "{time_of_day(line.tick)}"
        "stayed" => "{length_of_time(line.stayed)}"
        "actions" => <button
          class="ghost small"
          aria-label="Watch {line.bird} at {time_of_day(line.tick)}"
          on.click={viewing.watch_line(line.subject, line.tick)}
        >
          <Icon name={icons.binoculars}/>"Watch"
        </button>
        else => "{@table.cell_text(line, field)}"
      }
    }
  </DataTable>
}
