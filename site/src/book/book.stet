// The visitors' book.
import widgets/tabs
import ../watch/viewing
import ./log { MeetingLog, VisitLog }
import ./mornings { Mornings }
import ./regulars { Regulars }
import ./timeline { Timeline }

table Chapter | label: Str {
  favorites   | "Favorites"
  visits      | "Visits"
  meetings    | "Near meetings"
  mornings    | "Mornings"
}

pub view Book(...section) {
  var chapter = Chapter.favorites

  <section class="paper" aria-labelledby="book-title" ...>
    <header>
      <h2 id="book-title">"The visitors' book"</h2>
      <tabs.Tabs
        id="book"
        aria-label="Chapters"
        items={Chapter.all}
        selected={@chapter}
        on.select={@chapter = value}
      >
        view label(tab) { {tab.label} }
      </tabs.Tabs>
    </header>
    <tabs.Panel id="book" class="stack">
      <Pages chapter={@chapter}/>
    </tabs.Panel>
  </section>
}

view Pages(chapter: Chapter) {
  if viewing.latest is some(latest) {
    match chapter {
      :visits => {
        <Timeline of={latest} until={viewing.seen}/>
        <VisitLog of={latest} key={latest.day}/>
      }
      :meetings => <MeetingLog of={latest} key={latest.day}/>
      _ if viewing.history.entries.is_empty() => <p class="blank">
        "This page is written up at 8:00."
      </p>
      :favorites => <Regulars history={viewing.history}/>
      :mornings => <Mornings history={viewing.history}/>
    }
  } else {
    <p class="blank">
      "These pages are blank. Watch a morning, and whoever comes will be written in."
    </p>
  }
}
