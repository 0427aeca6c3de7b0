// The garden as it stands, beside the past week as it was.
import fields
import icons { Icon }
import extra/data_table { column }
import ../art/plumage { Portrait }
import ../rules/birds { Bird }
import ../rules/weather
import ../rules/what_if { Figure, Summary, Trial }
import ../watch/viewing
import ./changes { Difference, GainsAndLosses }
import ./comparing

// The control on the sill, and the total, which is there so that it's seen with the garden.
pub view Toggle(...button) {
  <button
    aria-expanded={comparing.is_shown}
    disabled={not comparing.can_open}
    on.click={comparing.toggle()}
    ...
  >
    "What if?"
  </button>
}

pub view Total(...div) {
  <div role="status" ...>
    if comparing.summary is some(summary) {
      total = summary.total()
      <p>
        <b>"{total.now} of {summary.possible_breakfasts()}"</b>
        " breakfasts with this garden. The book has {total.then}."
      </p>
      " "
      <Difference of={total}/>
    } else {
      <p>"None of these mornings can be compared."</p>
    }
  </div>
}

pub view Comparison(...section) {
  <section class="paper" aria-labelledby="comparison-title" ...>
    <header>
      <h2 id="comparison-title">"This garden, on past mornings"</h2>
      <p class="muted">
        "Then is what happened. Now is the same morning, with the garden as it stands."
      </p>
    </header>
    <Trials trials={comparing.trials}/>
    if comparing.summary is some(summary) { <Birds summary={summary}/> }
  </section>
}

data TrialLine { day: Int, at: Int }
pub TrialLine is fields.Fields

fn drawn(field: Str, label: Str) -> data_table.Column {
  column(field, label, sortable: false, has_data: false)
}

// Its spaces don't break, so a narrow heading wraps before it.
const then_to_now = "then\u{a0}→\u{a0}now"

const trial_columns = [
  drawn("day", "Morning"),
  drawn("sky", "Weather"),
  drawn("fed", "Fed, {then_to_now}"),
  drawn("changes", "Who gains or loses breakfast"),
  data_table.actions_column("Watch it", width: 100),
]

view Trials(trials: [Trial]) {
  live lines = List.filled_by(trials.size, at => TrialLine { day: trials[at].day, at })
  live table = data_table.table(@lines, line => "{line.day}", trial_columns)

  <data_table.Table table={@table} label="Mornings compared" class="trials" cards={false}>
    view cell(line, field) {
      trial = trials.get(line.at) else return
      match (field, trial.outcome) {
        ("day", _) => "{trial.day}"
        ("sky", _) => "{weather.forecast(trial.day).in_brief()}"
        ("fed", some(outcome)) => <ThenAndNow of={outcome.breakfasts()}/>
        ("changes", some(outcome)) => <GainsAndLosses of={outcome}/>
        ("changes", none) => <span class="muted">{viewing.no_replay_text(trial.day)}</span>
        ("actions", some(_)) => <button
          class="ghost small"
          aria-label="Watch the what-if of morning {trial.day}"
          on.click={viewing.start_what_if(trial.day)}
        >
          <Icon name={icons.binoculars}/>"Watch"
        </button>
        else => {}
      }
    }
  </data_table.Table>
}

data BirdLine { bird: Bird }
pub BirdLine is fields.Fields

const bird_columns = [
  drawn("bird", "Bird"),
  drawn("breakfasts", "Breakfasts, {then_to_now}"),
  drawn("share", "Average share, {then_to_now}"),
]

view Birds(summary: Summary) {
  live table =
    data_table.table(Bird.all.map(bird => BirdLine { bird }), line => line.bird.name, bird_columns)

  <data_table.Table table={@table} label="Birds compared" class="birds" cards={false}>
    view cell(line, field) {
      match field {
        "bird" => <span class="who"><Portrait bird={line.bird}/>{line.bird.label}</span>
        "breakfasts" => <ThenAndNow of={summary.breakfasts(line.bird)}/>
        else => <ThenAndNow of={summary.average_share(line.bird)} unit="%"/>
      }
    }
  </data_table.Table>
}

view ThenAndNow(of: Figure, unit: Str = "") {
  <span class="then-and-now">
    <span class="figure">"{of.then}{unit} → "<b>"{of.now}{unit}"</b></span>
    " "
    <Difference of={of}/>
  </span>
}
