// The visitors' book.
import widgets/tabs
import ../watch/viewing
import ./log { MeetingLog, VisitLog }
import ./mornings { Mornings }
import ./regulars { Regulars }
import ./saving
import ./timeline { Timeline }

table Chapter | label: Str {
  favorites   | "Favorites"
  visits      | "Visits"
  meetings    | "Near meetings"
  mornings    | "Mornings"
}

pub view Book(...section) {
  var chapter = Chapter.favorites

  <section class="paper" aria-labelledby="book-title" ...>
    <header>
      <h2 id="book-title">"The visitors' book"</h2>
      <tabs.Tabs
        id="book"
        aria-label="Chapters"
        items={Chapter.all}
        selected={@chapter}
        on.select={@chapter = value}
      >
        view label(tab) { {tab.label} }
      </tabs.Tabs>
    </header>
    <tabs.Panel id="book" class="stack">
      <Pages chapter={@chapter}/>
    </tabs.Panel>
  </section>
}

view Pages(chapter: Chapter) {
  newest = saving.book.newest_day()

  match chapter {
    :visits if viewing.listed is some(listed) => {
      <Timeline of={listed} until={viewing.seen}/>
      <VisitLog of={listed} key={listed.day}/>
    }
    :meetings if viewing.listed is some(listed) => <MeetingLog of={listed} key={listed.day}/>
    _ if newest == 0 => <p class="blank">
      if viewing.listed is none {
        "These pages are blank. Watch a morning, and whoever comes will be written in."
      } else {
        "This page is written up at 8:00."
      }
    </p>
    :visits | :meetings => <p class="blank">{viewing.no_replay_text(newest)}</p>
    :favorites => <Regulars book={saving.book}/>
    :mornings => <Mornings book={saving.book}/>
  }
}
