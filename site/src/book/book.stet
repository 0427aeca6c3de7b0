// The visitors' book.
import widgets/tabs
import ../watch/viewing
import ./log { MeetingLog, VisitLog }
import ./timeline { Timeline }

table Chapter | label: Str {
  visits      | "Visits"
  meetings    | "Near meetings"
}

pub view Book(...section) {
  var chapter = Chapter.visits

  <section class="paper" aria-labelledby="book-title" ...>
    <header>
      <h2 id="book-title">"The visitors' book"</h2>
      <tabs.Tabs
        id="book"
        aria-label="Chapters"
        items={Chapter.all}
        selected={@chapter}
        on.select={@chapter = value}
      >
        view label(tab) { {tab.label} }
      </tabs.Tabs>
    </header>
    <tabs.Panel id="book" class="stack">
      if viewing.latest is some(latest) {
        match @chapter {
          :visits => {
            <Timeline of={latest} until={viewing.seen}/>
            <VisitLog of={latest} key={latest.day}/>
          }
          :meetings => <MeetingLog of={latest} key={latest.day}/>
        }
      } else {
        <p class="blank">
          "These pages are blank. Watch a morning, and whoever comes will be written in."
        </p>
      }
    </tabs.Panel>
  </section>
}
