// The visitors' book.
import widgets/tabs
import ../watch/viewing
import ./log { MeetingLog, VisitLog }
import ./mornings { Mornings }
import ./regulars { Regulars }
import ./saving
import ./timeline { Timeline }

table Chapter | label: Str {
  favorites   | "Favorites"
  visits      | "Visits"
  meetings    | "Near meetings"
  mornings    | "Mornings"
}

pub view Book(...section) {
  var chapter = Chapter.favorites

  <section class="paper" aria-labelledby="book-title" ...>
    <header>
      <h2 id="book-title">"The visitors' book"</h2>
      <tabs.Tabs
        id="book"
        aria-label="Chapters"
        items={Chapter.all}
        selected={@chapter}
        on.select={@chapter = value}
      >
        view label(tab) { {tab.label} }
      </tabs.Tabs>
    </header>
    <tabs.Panel id="book" class="stack">
      <Pages chapter={@chapter}/>
    </tabs.Panel>
  </section>
}

view Pages(chapter: Chapter) {
  newest_day = saving.book.newest_day()

  // Behind a what-if, the book goes on listing a real morning.
  is_real = viewing.is_watching and viewing.imagined is none
  listed = if is_real { viewing.watched } else { viewing.newest }

  match chapter {
    :visits if listed is some(played) => {
      <Timeline of={played} until={viewing.seen}/>
      <VisitLog of={played} key={played.day}/>
    }
    :meetings if listed is some(played) => <MeetingLog of={played} key={played.day}/>
    _ if newest_day == 0 => <p class="blank">
      if listed is none {
        "These pages are blank. Watch a morning, and whoever comes will be written in."
      } else {
        "This page is written up at 8:00."
      }
    </p>
    :visits | :meetings => <p class="blank">{viewing.no_replay_text(newest_day)}</p>
    :favorites => <Regulars book={saving.book}/>
    :mornings => <Mornings book={saving.book}/>
  }
}
