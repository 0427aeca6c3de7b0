// The parts of the view that can't be arranged: the sky, the fence, the spruce and the snow.
import ../rules/weather { Weather }

// `daylight` runs from 0 at dawn to 1 at the end of the morning.
pub view Backdrop(weather: Weather, daylight: F64) {
  <defs>
    <linearGradient id="dawn" x2="0" y2="1">
      <stop stop-color="#7f8fc4"/>
      <stop offset="0.5" stop-color="#e3b9c4"/>
      <stop offset="0.85" stop-color="#ffd9a8"/>
    </linearGradient>
    <linearGradient id="day" x2="0" y2="1">
      <stop stop-color="#8fc1ea"/>
      <stop offset="0.85" stop-color="#eef5f4"/>
    </linearGradient>
    <linearGradient id="lawn" x2="0" y2="1">
      <stop stop-color="#dde4f3"/>
      <stop offset="1" stop-color="#f8fafe"/>
    </linearGradient>
    <radialGradient id="glow">
      <stop offset="0.2" stop-color="#fff6d8"/>
      <stop offset="0.24" stop-color="#fff0c0" stop-opacity="0.6"/>
      <stop offset="1" stop-color="#ffe7b0" stop-opacity="0"/>
    </radialGradient>
  </defs>
  <rect width="960" height="330" fill="url(#dawn)"/>
  <rect width="960" height="330" fill="url(#day)" opacity={daylight}/>
  <circle cx={590.0 + 70.0 * daylight} cy={195.0 - 120.0 * daylight} r="130" fill="url(#glow)"/>
  if weather == :snow {
    <rect width="960" height="330" fill="#b4bdcf" opacity="0.72"/>
  }
  <Distance/>
  <BareTree/>
  <Fence/>
  <path d="M0 330 Q140 316 300 327 T620 326 T960 322 V600 H0 Z" fill="url(#lawn)"/>
  <path
    d="M0 455 Q150 430 330 452 Q160 444 0 468 Z M560 385 Q740 364 960 388 V396 Q760 374 560 385 Z M420 575 Q640 540 900 570 Q650 553 420 575 Z"
    fill="#c9d4ec"
    opacity="0.45"
  />
}

view Distance() {
  <path
    d="M250 92 q20 -26 50 -14 q24 -24 56 -2 q36 -6 46 16 Z M470 52 q18 -18 42 -9 q26 -14 50 9 Z"
    fill="#fff"
    opacity="0.35"
  />
  <path d="M0 215 Q160 160 340 205 T660 208 T960 180 V330 H0 Z" fill="#b9bddb"/>
  <path d="M0 250 Q240 205 470 240 T960 228 V330 H0 Z" fill="#d5d8ec"/>
  for i in 0..26 {
    x = 190 + i * 29 + i * i * 7 % 23
    <path d="M{x} {216 + i * 37 % 24} l-14 62 h28 Z" fill="#9ba7c6"/>
  }
}

view BareTree() {
  <g fill="none" stroke="#6c6178" stroke-linecap="round">
    <path d="M872 330 Q880 230 875 150 H885 Q898 230 902 330 Z" fill="#6c6178"/>
    <path
      d="M880 152 Q868 80 884 -5 M886 205 Q925 160 965 140 M881 170 Q830 130 790 72"
      stroke-width="10"
    />
    <path
      d="M826 120 Q780 118 738 98 M792 75 Q784 40 760 18 M876 90 Q912 60 930 14 M876 60 Q846 40 836 4 M926 164 Q930 120 952 86"
      stroke-width="5"
    />
    <path
      d="M770 110 Q748 122 720 124 M752 104 Q738 80 716 70 M782 48 Q800 28 800 8 M908 56 Q936 52 956 38 M806 94 Q826 74 824 50"
      stroke-width="2.5"
    />
  </g>
}

view Fence() {
  <path d="M0 284 H960 M0 314 H960" stroke="#a3949a" stroke-width="7"/>
  for i in 0..37 {
    <g transform="translate({i * 26 + 3} {264 + i * 7 % 4})">
      <path d="M0 70 V7 L9 0 L18 7 V70 Z" fill="#c0b1b0"/>
      <path d="M-1 8 L9 -2 L19 8 Q9 4 -1 8 Z" fill="#fff"/>
    </g>
  }
}

// The foot of its trunk is at the origin.
pub view Spruce() {
  <ellipse cy="2" rx="100" ry="13" fill="#b7c4e2" opacity="0.6"/>
  <rect x="-9" y="-40" width="18" height="42" rx="3" fill="#5d4636"/>
  for tier in 0..6 {
    <g transform="translate(0 {-24 - tier * 48}) scale({1.0 - F64(tier) * 0.14} {1.0 - F64(tier) * 0.07})">
      <path
        d="M0 -112 Q-44 -40 -112 -4 Q-88 6 -68 -2 Q-48 12 -24 2 Q0 14 24 2 Q48 12 68 -2 Q88 6 112 -4 Q44 -40 0 -112 Z"
        fill="hsl(168 30% {26 + tier * 2}%)"
      />
      <path
        d="M-52 -46 Q-80 -21 -112 -5 Q-88 -6 -76 -15 Q-58 -12 -52 -26 Q-36 -28 -52 -46 Z M52 -46 Q80 -21 112 -5 Q92 -5 80 -14 Q64 -14 60 -25 Q42 -28 52 -46 Z"
        fill="#f1f5fc"
      />
    </g>
  }
}

pub view Snowfall() {
  <g class="snowfall" fill="#fff" opacity="0.85">
    // The flakes are drawn twice, one picture's height apart, so that the fall can loop.
    for i in 0..120 {
      flake = i % 60
      <circle
        cx={flake * 163 % 960}
        cy={flake * flake * 37 % 600 - i / 60 * 600}
        r={1.5 + F64(flake % 4) * 0.6}
      />
    }
  </g>
}
