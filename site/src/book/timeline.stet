// A morning at a glance, with a row for each bird and a bar for each of its visits.
import ../rules/birds { Bird }
import ../rules/clock { last_tick, time_of_day }
import ../rules/feeders
import ../rules/morning { Morning }
import ../rules/station { Visit }

fn percent_of_morning(ticks: Int) -> F64 { (100.0 * F64(ticks) / F64(last_tick)).round_to(2) }

pub view Timeline(of: Morning, until: Int) {
  live visits = of.visits_until(until)

  <h3>"{@visits.size.with_noun("visit")} on morning {of.day}"</h3>
  <ul class="legend">
    for index, feeder in of.garden.feeders key index {
      <li>
        <span class="swatch at-{index}"></span>
        "{feeder.title(index)}: {of.station.film[until].stock[index].with_commas()} of {feeder.capacity().with_commas()} seeds left"
      </li>
    }
    <li><span class="swatch cut-short"></span>"Driven off"</li>
  </ul>
  <div class="timeline" role="img" aria-label="A chart of the visits in the table below">
    for bird in Bird.all {
      <small>{bird.label}</small>
      <div class="track {bird.name}">
        for visit in @visits.filter(it => it.bird == bird) key visit.from { <Bar visit={visit}/> }
      </div>
    }
    <div class="hours">
      for quarter in 0..=4 { <small>{time_of_day(quarter * last_tick / 4)}</small> }
    </div>
  </div>
}

view Bar(visit: Visit) {
  ticks = visit.to - visit.from

  <span
    class="bar at-{visit.perch.feeder}"
    class.cut-short={visit.ending is :yielded_to(_) | :scared_by(_) | :hawk}
    style.left="{percent_of_morning(visit.from)}%"
    style.width="{percent_of_morning(ticks)}%"
  >
    if ticks >= 14 { {feeders.letter(visit.perch.feeder)} }
  </span>
}
