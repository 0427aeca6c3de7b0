// The controls for adding to the garden, and for changing the piece that's selected.
import icons { Icon }
import ../art/furniture { SeedIcon, StyleIcon }
import ../art/plumage { Portrait }
import ../rules/birds { Bird }
import ../rules/clock
import ../rules/feeders { Feeder, Style }
import ../rules/garden { Piece, max_brush_piles, max_feeders }
import ../rules/seeds { Seed }
import ./handles
import ./plan

pub view Tools() {
  spare_feeders = max_feeders - plan.arrangement.feeders.size
  spare_piles = max_brush_piles - plan.arrangement.brush_piles.size

  <button
    class="add"
    aria-label="Hang a feeder"
    disabled={spare_feeders == 0}
    on.click={plan.add_feeder()}
  >
    <Icon name={icons.plus}/>"Hang a feeder" <small class="spare">"{spare_feeders} left"</small>
  </button>
  <button
    class="add"
    aria-label="Pile brush"
    disabled={spare_piles == 0}
    on.click={plan.add_brush_pile()}
  >
    <Icon name={icons.plus}/>"Pile brush" <small class="spare">"{spare_piles} left"</small>
  </button>
  <button class="ghost undo" disabled={not plan.can_undo} on.click={plan.take_back()}>
    <Icon name={icons.undo_2}/>"Undo"
  </button>
}

pub view Editor(piece: Piece) {
  <header>
    <h2>{handles.title(plan.arrangement, piece)}</h2>
    <button class="ghost small" on.click={plan.remove(piece)}>
      <Icon name={icons.trash_2}/>"Remove"
    </button>
    <button class="small" on.click={plan.select(none)}>"Done"</button>
  </header>
  match piece {
    :feeder(index) => {
      feeder = plan.arrangement.feeders[index]
      <StylePicker feeder={feeder} on.pick={plan.set_style(index, value)}/>
      <SeedPicker feeder={feeder} on.pick={plan.set_seed(index, value)}/>
      <Customers feeder={feeder}/>
    }
    :brush_pile(_) => {
      <p>
        "A heap of branches is somewhere to dive when trouble comes. The nearer a feeder is to cover, the less hungry a timid bird has to be before it will risk the trip."
      </p>
      <p>
        "One pile can shelter several feeders, but a bully on one of them will unsettle the rest. The spruce is cover too."
      </p>
      <p class="muted">"Drag it, or tab to it and use the arrow keys."</p>
    }
  }
}

table weight_limit(style: Style) -> Str {
  :tray   => "any bird"
  :hopper => "no doves"
  :tube   => "small birds"
}

view StylePicker(feeder: Feeder, on.pick: Style) {
  <div class="picker" role="group" aria-label="Kind of feeder">
    for style in Style.all {
      <button
        class="plain"
        aria-label={style.label}
        aria-pressed={style == feeder.style}
        on.click={on.pick(style)}
      >
        <StyleIcon style={style} seed={feeder.seed}/>
        <b>{style.label}</b>
        <small>"{style.perches} perches,"<br/>{weight_limit(style)}</small>
      </button>
    }
  </div>
}

view SeedPicker(feeder: Feeder, on.pick: Seed) {
  <div class="picker" role="group" aria-label="Seed">
    for seed in Seed.all {
      <button class="plain" aria-pressed={seed == feeder.seed} on.click={on.pick(seed)}>
        <SeedIcon seed={seed}/>{seed.label}
      </button>
    }
  </div>
}

view Customers(feeder: Feeder) {
  <div>
    <h3>"Who can eat here " <small>"and the time for a seed"</small></h3>
    <ul class="customers">
      for bird in Bird.all {
        ticks = feeder.handling_for(bird) else continue
        <li>
          <Portrait bird={bird}/>
          <span>"{bird.label} " <small>"{ticks * clock.tick_seconds} s"</small></span>
        </li>
      }
    </ul>
  </div>
  <p class="muted refill">
    "It's filled with {feeder.capacity().with_commas()} seeds each dawn. "
    if feeder.suits_a_bully() {
      "A bully here will frighten birds inside the red ring."
    } else {
      "Neither bully can use it."
    }
  </p>
}
