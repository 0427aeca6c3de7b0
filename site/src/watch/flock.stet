// The birds in the picture.
import ../art/plumage { Figure }
import ../art/pose { Pose }
import ../art/stage
import ../rules/birds { Bird }
import ../rules/morning { Morning }
import ../rules/spot { spruce }
import ../rules/visitor { Activity }
import ../rules/weather { hawk_ticks }
import ./viewing

pub view Roosting() {
  for bird in Bird.all {
    <Sprite bird={bird} stance={pose.in_cover(bird, spruce)}/>
  }
  <NameTag bird={viewing.followed} stance={pose.in_cover(viewing.followed, spruce)}/>
}

pub view Flock(of: Morning) {
  for bird in Bird.all {
    <Sprite
      bird={bird}
      stance={pose.at(of, bird, viewing.moment)}
      is_alarmed={is_fleeing(of.visitor(bird, viewing.tick).activity)}
    />
  }
  <NameTag bird={viewing.followed} stance={pose.at(of, viewing.followed, viewing.moment)}/>
  if of.forecast.hawk_at is some(start) and of.forecast.is_hawk_overhead(viewing.tick) {
    <Hawk progress={(viewing.moment - F64(start)) / F64(hawk_ticks)}/>
  }
}

fn is_fleeing(activity: Activity) -> Bool {
  :flying(flight) = activity else return false
  flight.errand is :turned_back(_) | :after_visit(:yielded_to(_) | :scared_by(_) | :hawk)
}

view Sprite(bird: Bird, stance: Pose, is_alarmed: Bool = false) {
  size = (plumage.drawn_size(bird) * stance.scale).round_to(2)

  <g
    class="bird {bird.name}"
    transform="translate({stance.at.x.round_to(1)} {stance.at.y.round_to(1)})"
    on.pointerdown={viewing.follow(bird)}
  >
    <g transform="scale({if stance.faces_left { -size } else { size }} {size})">
      <Figure bird={bird} is_flying={stance.is_flying} peck={stance.peck}/>
    </g>
    if is_alarmed { <text class="alarm" y={-46.0 * size}>"!"</text> }
  </g>
}

view NameTag(bird: Bird, stance: Pose) {
  half_width = 10 + 4 * bird.label.size

  // It stays inside the picture when its bird is at an edge.
  across = stance.at.x.clamp(F64(half_width), stage.width - F64(half_width))
  above = max(stance.at.y - 44.0 * plumage.drawn_size(bird) * stance.scale, 27.0)

  <g class="name-tag" transform="translate({across.round_to(1)} {above.round_to(1)})">
    <rect x={-half_width} y="-27" width={2 * half_width} height="21" rx="10"/>
    <path d="M-5 -7 L0 0 L5 -7 Z"/>
    <text y="-12">{bird.label}</text>
  </g>
}

view Hawk(progress: F64) {
  x = 1060.0 - 1160.0 * progress

  <g class="hawk" fill="#3b3440">
    <path d={hawk_outline} transform="translate({x} {150.0 - 70.0 * progress}) scale(1 0.75)"/>
    <path d={hawk_outline} transform="translate({x} 470) scale(1.3 0.5)" opacity="0.14"/>
  </g>
}

const hawk_outline = "M-42 0 Q-34 -9 -22 -8 Q-34 -44 -12 -84 L-8 -72 L-2 -82 L1 -68 L8 -74 Q16 -40 12 -8 L54 -13 Q60 0 54 13 L12 8 Q16 40 8 74 L1 68 L-2 82 L-8 72 L-12 84 Q-34 44 -22 8 Q-34 9 -42 0 Z"
