// The ribbons, and every morning so far.
import fields
import icons { Icon }
import extra/data_table { column }
import ../rules/birds { Bird }
import ../rules/entry { Entry }
import ../rules/garden { Garden }
import ../rules/journal { Journal }
import ../rules/ribbons { Ribbon }
import ../rules/weather
import ../watch/viewing
import ./tearing

data Line { day: Int, sky: Text, layout: Text, fed: Int, hungry: Text }
pub Line is fields.Fields

fn Line.new(day: Int, entry: Entry) -> Line {
  hungry = entry.hungry()
  Line {
    day,
    sky: weather.forecast(day).in_brief(),
    layout: describe(entry.garden),
    fed: Bird.all.size - hungry.size,
    hungry: if hungry.is_empty() {
      "Nobody"
    } else {
      hungry.map(bird => "{bird.label}").join(", ")
    },
  }
}

fn describe(layout: Garden) -> Text {
  hung = layout.feeders.map(feeder => "{feeder.style.label} of {feeder.seed.label}".lower_ascii())
  (hung + [layout.brush_piles.size.with_noun("brush pile")]).join(", ")
}

const columns = [
  column("day", "Morning"),
  column("sky", "Weather"),
  column("layout", "Garden", sortable: false, cell_class: "wrap"),
  column("fed", "Fed"),
  column("hungry", "Hungry", sortable: false, cell_class: "wrap"),
  data_table.actions_column("Go back to it, or tear it out", width: 280),
]

pub view Mornings(book: Journal) {
  live lines = book.days().filter_map(day => book.entry(day).map(entry => Line(day, entry)))
  live table = data_table.table(@lines, line => "{line.day}", columns, default_sort: "-day")

  <div class="ribbons">
    for ribbon in Ribbon.all {
      <Rosette ribbon={ribbon} day_won={ribbon.day_won(book)}/>
    }
  </div>
  <data_table.Table table={@table} label="Past mornings">
    view cell(line, field) {
      if field == "actions" {
        <button
          class="ghost small"
          aria-label="Watch morning {line.day}"
          on.click={viewing.watch_again(line.day)}
        >
          <Icon name={icons.binoculars}/>"Watch"
        </button>
        <button
          class="ghost small"
          aria-label="Restore morning {line.day}'s garden"
          on.click={viewing.restore_garden(line.day)}
        >
          <Icon name={icons.history}/>"Restore"
        </button>
        <button
          class="ghost small tear"
          aria-label="Tear out morning {line.day}"
          disabled={viewing.is_watching}
          on.click={tearing.ask(line.day)}
        >
          <Icon name={icons.scissors}/>"Tear out"
        </button>
      } else {
        "{@table.cell_text(line, field)}"
      }
    }
  </data_table.Table>
  <data_table.Footer table={@table}/>
}

pub view Rosette(ribbon: Ribbon, day_won: Int?) {
  <div class="ribbon" class.won={day_won is not none}>
    <Icon name={icons.award}/>
    <p>
      <b>"{ribbon.label} "</b>
      <small>
        if day_won is some(day) { "Won on morning {day}." } else { "{ribbon.task}" }
      </small>
    </p>
  </div>
}
