import widgets/dialog
import widgets/toasts
import ./arrange/editor { Editor, Tools }
import ./arrange/plan
import ./book/book { Book }
import ./book/saving
import ./book/tearing
import ./book/unread { UnreadBook }
import ./book/verdict { Advice, RibbonsWon, Verdict }
import ./compare/changes { AgainstReal }
import ./compare/comparing
import ./compare/comparison { Comparison, Toggle, Total }
import ./field_guide { Habits, Nameplate }
import ./outside { BeforeDawn, DuringMorning }
import ./roster { Roster }
import ./rules/clock { last_tick }
import ./rules/journal { Journal }
import ./rules/weather
import ./watch/controls { Controls }
import ./watch/mind { Mind }
import ./watch/news { News }
import ./watch/viewing

// A morning only leaves the book after a yes. These don't say that the question named that morning,
// which is only tested.
claim before saving.tear_out(leaf) { tearing.confirm(leaf) returned true }
claim never uses Journal.tear_out except [saving.tear_out]

claim before saving.add_slip(slip) {
  not slip.is_torn_out or tearing.confirm(slip.leaf) returned true
}

view Page() {
  <main
    class="light"
    class.notes-first={plan.selected is not none}
    class.comparing={comparing.is_shown}
  >
    <header>
      <h1>"Regulars at the Feeder"</h1>
      <Forecast
        day={viewing.watched?.day else saving.next_day}
        is_what_if={viewing.imagined is not none}
      />
      if saving.unread_book is some(text) { <UnreadBook text={text} class="unread-book"/> }
    </header>
    <GardenWindow/>
    <Notes/>
    if comparing.is_shown { <Comparison class="comparison"/> }
    <Roster class="roster"/>
    <Book class="book"/>
    <dialog.ConfirmDialog/>
    <toasts.ToastList/>
  </main>
}

view Forecast(day: Int, is_what_if: Bool) {
  forecast = weather.forecast(day)
  extra = forecast.weather.appetite_percent - 100

  <p class="forecast">
    <b>
      if is_what_if { "What if: morning {day}. " } else { "Morning {day}. " }
    </b>
    "{forecast.weather.label}, {forecast.weather.celsius} °C."
    if extra > 0 { " Birds need {extra}% more." }
    if forecast.hawk_at is not none { " A hawk is about." }
  </p>
}

view GardenWindow() {
  <div class="window" class.what-if={viewing.imagined is not none} id="window">
    if viewing.watched is some(watched) {
      <div class="glass">
        <DuringMorning of={watched}/>
        if viewing.imagined is not none { <p class="what-if-tag">"Only a what-if"</p> }
      </div>
      <div class="sill"><Controls/></div>
    } else {
      <div class="glass"><BeforeDawn/></div>
      <div class="sill">
        <Start/>
        <Tools/>
        <Toggle class="toggle"/>
        if comparing.is_shown { <Total class="total"/> }
      </div>
    }
  </div>
}

// It only takes the focus on the way back from watching. On arrival, Space has to scroll the page.
view Start() {
  <button class="primary start" autofocus={viewing.has_watched} on.click={viewing.start_morning()}>
    "Watch the morning"
  </button>
}

view Notes() {
  <aside class="paper" aria-label="Notes" tabindex="0">
    if plan.selected is some(piece) {
      <Editor piece={piece}/>
    } else if viewing.watched is some(watched) {
      if viewing.tick < last_tick {
        <Nameplate bird={viewing.followed}/>
        <Mind of={watched} bird={viewing.followed} tick={viewing.tick}/>
        <News/>
      } else if viewing.imagined is some(imagined) {
        <AgainstReal of={imagined}/>
        <Verdict of={watched}/>
      } else {
        <Verdict of={watched}/>
        <RibbonsWon of={watched} book={saving.book}/>
      }
    } else {
      if viewing.newest is none { <Welcome/> }
      <Nameplate bird={viewing.followed}/>
      <Habits bird={viewing.followed}/>
      if viewing.newest is some(newest) { <Advice of={newest} bird={viewing.followed}/> }
    }
  </aside>
}

view Welcome() {
  <div class="welcome">
    <h2>"Breakfast for everyone?"</h2>
    <p>
      "Twelve birds are waking in the spruce. Each will weigh your seed against the bullies and the distance to cover."
    </p>
    <p>"Drag a feeder to move it, or press it to change its seed. Then watch who comes."</p>
  </div>
}
