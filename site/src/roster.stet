// All twelve regulars in a row, each with how much of its breakfast it has had.
import ./art/plumage { Portrait }
import ./rules/birds { Bird }
import ./watch/viewing

pub view Roster(...section) {
  shown = if viewing.is_watching { viewing.watched } else { viewing.newest }
  percents = Bird.all.map(bird => shown?.percent_fed(bird, viewing.tick) else 0)

  <section class="paper" aria-label="The regulars" ...>
    <p class="score">
      if shown is some(played) {
        <b>"{percents.count(percent => percent == 100)} of {Bird.all.size}"</b>
        if viewing.is_watching {
          " have had breakfast"
        } else {
          " were fed on morning {played.day}"
        }
      } else {
        <b>"The regulars"</b>" in pecking order"
      }
    </p>
    for i, bird in Bird.all key bird {
      <Regular bird={bird} percent={percents[i]} has_morning={shown is not none}/>
    }
  </section>
}

view Regular(bird: Bird, percent: Int, has_morning: Bool) {
  <button
    class="plain"
    class.fed={percent == 100}
    aria-label={bird.label}
    aria-describedby="share-{bird.name}"
    aria-pressed={bird == viewing.followed}
    on.click={viewing.follow(bird)}
  >
    <Portrait bird={bird}/>
    {bird.label}
    <span class="meter"><span style.width="{percent}%"></span></span>
    <small class="share" id="share-{bird.name}">
      if percent == 100 { "✓ fed" } else if has_morning { "{percent}%" } else { "hungry" }
    </small>
  </button>
}
