// The last few near meetings, for anyone who blinked.
import ../rules/clock { time_of_day }
import ./viewing

pub view News() {
  live recent = viewing.near_meetings.filter(it => it.tick <= viewing.tick).last_items(4).reversed()

  <div>
    <h3>"Just now"</h3>
    <ol class="news">
      for i, meeting in @recent key i {
        <li><small>"{time_of_day(meeting.tick)} "</small>{meeting.story()}</li>
      }
    </ol>
    if @recent.is_empty() { <p class="muted">"Nobody has got in anybody's way yet."</p> }
  </div>
}
