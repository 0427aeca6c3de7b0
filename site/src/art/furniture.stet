// Pictures of the things that can be arranged. Each stands on the origin, and its shadow can't be
// pressed.
import ../rules/feeders { Feeder, Style }
import ../rules/seeds { Seed }

table seed_color(seed: Seed) -> Literal {
  :sunflower => "#45414a"
  :hearts    => "#d9c9a3"
  :safflower => "#f7f0e1"
  :peanuts   => "#c2854e"
  :millet    => "#e8bf55"
  :nyjer     => "#2a2320"
}

table seed_outline(seed: Seed) -> Literal {
  :sunflower => "M0 -9 C7 -1 6 8 0 8 C-6 8 -7 -1 0 -9 Z"
  :hearts    => "M0 -7 C5 -1 5 7 0 7 C-5 7 -5 -1 0 -7 Z"
  :safflower => "M0 -7 L4.5 2 Q4 7 0 7 Q-4 7 -4.5 2 Z"
  :peanuts   => "M0 -9 C6 -9 5 -3 3.5 0 C6 4 5 9 0 9 C-5 9 -6 4 -3.5 0 C-5 -3 -6 -9 0 -9 Z"
  :millet    => "M0 -7 a3 3 0 1 0 0.1 0 Z M-4 0 a3 3 0 1 0 0.1 0 Z M4 0 a3 3 0 1 0 0.1 0 Z"
  :nyjer     => "M-4 -6 q2 6 0 11 q-2 -5 0 -11 M0 -8 q2 6 0 11 q-2 -5 0 -11 M4 -4 q2 6 0 11 q-2 -5 0 -11"
}

pub view SeedIcon(seed: Seed) {
  <svg class="seed-icon" viewBox="-10 -10 20 20" aria-hidden="true">
    <path
      d={seed_outline(seed)}
      fill={seed_color(seed)}
      stroke="#6b5a44"
      stroke-width="0.7"
      transform="rotate(25)"
    />
  </svg>
}

pub view StyleIcon(style: Style, seed: Seed) {
  <svg class="style-icon" viewBox="-64 -164 128 90" aria-hidden="true">
    <Vessel style={style} seed={seed} fullness={0.8}/>
  </svg>
}

pub view FeederOnPole(feeder: Feeder, seeds_left: Int) {
  <ellipse rx="40" ry="8" fill="#b7c4e2" opacity="0.55" pointer-events="none"/>
  if feeder.style == :tray {
    <path d="M0 0 V-86 M0 -60 L-24 -86 M0 -60 L24 -86" stroke="#7d5b3f" stroke-width="6"/>
  } else {
    <path
      d="M-14 0 V-168 C-14 -190 12 -190 8 -174 Q6 -169 0 -170 V-158"
      fill="none"
      stroke="#363a45"
      stroke-width="3"
      stroke-linecap="round"
    />
  }
  <Vessel
    style={feeder.style}
    seed={feeder.seed}
    fullness={F64(seeds_left) / F64(feeder.capacity())}
  />
}

// The letter that hangs on a feeder's pole.
pub view FeederTag(style: Style, letter: Str) {
  pole = if style == :tray { 0 } else { -14 }

  <g class="feeder-tag" transform="translate({pole} -34)">
    <circle r="11" fill="#fdf6e6" stroke="#7d5b3f" stroke-width="1.5"/>
    <text class="feeder-letter" y="5">{letter}</text>
  </g>
}

view Vessel(style: Style, seed: Seed, fullness: F64) {
  match style {
    :tray => {
      <path d="M-54 -94 L-46 -104 H46 L54 -94 Z" fill="#7d5b3f"/>
      <path
        class="seed-level"
        d="M-50 -94 Q0 {-94.0 - (34.0 * fullness).ceil()} 50 -94 Z"
        fill={seed_color(seed)}
      />
      <rect x="-58" y="-95" width="116" height="12" rx="2" fill="#b0835a"/>
      <path d="M-54 -88 H54" stroke="#966c47"/>
    }
    :hopper => {
      <Glass half_width={20} top={-136} seed={seed} fullness={fullness}/>
      <path d="M-21 -136 V-94 M21 -136 V-94" stroke="#b0835a" stroke-width="5"/>
      <rect x="-50" y="-95" width="100" height="7" rx="2" fill="#b0835a"/>
      <path d="M-36 -132 L0 -156 L36 -132 Z" fill="#a8402f"/>
      <path
        d="M-35 -135 L0 -158 L35 -135"
        fill="none"
        stroke="#fff"
        stroke-width="5"
        stroke-linecap="round"
        stroke-linejoin="round"
      />
    }
    :tube => {
      <Glass half_width={11} top={-154} seed={seed} fullness={fullness}/>
      <path d="M-36 -94 H36" stroke="#2f6b57" stroke-width="3" stroke-linecap="round"/>
      <path d="M-14 -152 Q0 -168 14 -152 Z M-13 -95 H13 V-86 Q0 -80 -13 -86 Z" fill="#2f6b57"/>
      <circle cy="-108" r="4" fill="#1d1e24" stroke="#2f6b57" stroke-width="2"/>
    }
  }
}

view Glass(half_width: Int, top: Int, seed: Seed, fullness: F64) {
  height = -94 - top
  level = (F64(height) * fullness).ceil()

  <rect
    x={-half_width}
    y={top}
    width={2 * half_width}
    height={height}
    fill="#c4d9e6"
    stroke="#7d95a5"
  />
  <rect
    class="seed-level"
    x={-half_width}
    y={-94.0 - level}
    width={2 * half_width}
    height={level}
    fill={seed_color(seed)}
  />
  <path d="M{5 - half_width} {top + 6} V-100" stroke="#fff" stroke-width="2" opacity="0.4"/>
}

pub view BrushPile() {
  <ellipse cy="2" rx="70" ry="10" fill="#b7c4e2" opacity="0.6" pointer-events="none"/>
  <path d="M-60 2 Q-44 -40 0 -42 Q44 -40 60 2 Q0 10 -60 2 Z" fill="#85705c"/>
  <g fill="none" stroke-linecap="round">
    <path
      d="M-54 -6 Q-36 -26 -14 -24 M12 -30 Q38 -28 54 -6 M-16 -6 Q4 -18 26 -6"
      stroke="#5c8672"
      stroke-width="13"
      stroke-dasharray="2 3"
      stroke-linecap="butt"
    />
    <path
      d="M-66 0 L24 -46 M64 2 L-28 -46 M-44 4 L56 -30 M40 5 L-58 -28"
      stroke="#9a7b5c"
      stroke-width="4"
    />
    <path
      d="M-22 3 L4 -58 M-2 -44 L-12 -56 M18 4 L-44 -44 M-52 -12 L-70 -20 M44 -26 L50 -44 M48 -10 L70 -16 M-8 2 L40 -42"
      stroke="#ab8f70"
      stroke-width="2.4"
    />
    <path
      d="M-38 -33 Q-26 -42 -14 -41 M8 -42 Q22 -42 32 -36 M-62 3 Q-44 -1 -30 6 M30 7 Q48 0 62 4"
      stroke="#fff"
      stroke-width="5"
    />
  </g>
}
