import ./arrange/editor
import ./arrange/handles { Handles }
import ./arrange/plan
import ./art/plumage { Portrait }
import ./art/scenery
import ./field_guide
import ./lawn { Lawn }
import ./rules/birds { Bird }

var followed = Bird.pip

fn follow(bird: Bird) {
  plan.select(none)
  @followed = bird
}

view Page() {
  garden = plan.arrangement

  <main class="light">
    <header>
      <h1>"Regulars at the Feeder"</h1>
      <p>"Can even the smallest get breakfast?"</p>
    </header>
    <div class="window">
      <div class="glass">
        <svg viewBox="0 0 960 600" role="img" aria-label="The garden">
          <scenery.Backdrop weather={:mild} daylight={0.0}/>
          <Lawn garden={garden} stock={garden.feeders.map(feeder => feeder.capacity())}/>
        </svg>
        <Handles/>
      </div>
      <div class="sill"><editor.Tools/></div>
    </div>
    <div class="roster paper row">
      for bird in Bird.all {
        <button class="plain" on.click={follow(bird)}>
          <Portrait bird={bird}/>{bird.label}
        </button>
      }
    </div>
    <aside class="paper">
      if plan.selected is some(piece) {
        <editor.Editor piece={piece}/>
      } else {
        <field_guide.Nameplate bird={@followed}/>
        <field_guide.Habits bird={@followed}/>
      }
    </aside>
  </main>
}
