// The birds' pictures. They share one shape, which faces right and has its feet at the origin.
import ../rules/birds { Bird }
import ../rules/seeds { Beak }

data Coat { head: Literal, back: Literal, wing: Literal, belly: Literal, beak: Literal }

fn Coat.new(head: Literal, back: Literal, wing: Literal, belly: Literal, beak: Literal) -> Coat {
  Coat { head, back, wing, belly, beak }
}

table coat_of(bird: Bird) -> Coat {
  :admiral => Coat("#f4f6fa", "#6d93dc", "#3470cf", "#e2e6ee", "#23262e")
  :spangle => Coat("#3d2f55", "#1f4a45", "#3a322c", "#2a3140", "#e8c23c")
  :rufus   => Coat("#e6d6c0", "#2a2b30", "#2a2b30", "#e6d6c0", "#3b3c42")
  :mabel   => Coat("#c9ad96", "#a8917c", "#94806d", "#e0c2ac", "#3b3c42")
  :bishop  => Coat("#dc2f2f", "#bd2a2c", "#9e2429", "#e23d35", "#f58a4b")
  :hazel   => Coat("#c9a072", "#a98a66", "#b45a43", "#dcb98a", "#f2763b")
  :domino  => Coat("#fbfbf8", "#222328", "#222328", "#f6f4ee", "#3b3c42")
  :topsy   => Coat("#fbfbf8", "#7f9cbd", "#5f7ca0", "#f6f4ee", "#4a505c")
  :quiff   => Coat("#98a4b3", "#8d99a9", "#74808f", "#f1eee8", "#2c2e35")
  :soot    => Coat("#3f434e", "#4b505c", "#393d47", "#f3f1ee", "#f0c3bb")
  :penny   => Coat("#e6c640", "#b3a057", "#25252a", "#ecdf9f", "#d99a62")
  :pip     => Coat("#fdfdfb", "#99a094", "#6f7780", "#f2e1c3", "#23262e")
}

table beak_outline(beak: Beak) -> Literal {
  :chisel     => "M16.5 -30.5 L29 -28.5 L16.5 -26 Z"
  :probe      => "M16.5 -30 L31 -26.5 L16.5 -26 Z"
  :scoop      => "M16.5 -29.5 Q23 -29 24.5 -26 L16.5 -26.8 Z"
  :nutcracker => "M16 -32 Q22 -31 25 -27 Q21 -24 16 -23.5 Z"
  :tweezers   => "M16.5 -30.5 L23.5 -27.5 L16.5 -25 Z"
  :pick       => "M17 -29.6 L22.5 -28 L17 -26.4 Z"
}

// Real sizes would make Pip too small to recognize, so they're drawn closer together.
pub fn drawn_size(bird: Bird) -> F64 { 0.62 + F64(bird.grams).sqrt() * 0.062 }

pub view Figure(bird: Bird, is_flying: Bool = false, peck: F64 = 0.0) {
  coat = coat_of(bird)

  if not is_flying {
    <path
      d="M-2 -6 V0 h4 M4 -6 V0 h4"
      fill="none"
      stroke="#5b4638"
      stroke-width="1.3"
      stroke-linecap="round"
    />
  }
  <g
    transform="rotate({(peck * 32.0).round()} 0 -8)"
    stroke-linejoin="round"
    stroke-linecap="round"
  >
    <path d={tail_outline(bird)} fill={coat.wing}/>
    <g stroke="#28324a55" stroke-width="1.4">
      <ellipse cy="-16" rx="15" ry="11.5" transform="rotate(-28 0 -16)"/>
      <circle cx="9" cy="-28" r="9"/>
    </g>
    <ellipse cy="-16" rx="15.2" ry="11.7" transform="rotate(-28 0 -16)" fill={coat.belly}/>
    <path d="M-16 -10 C-16 -21 -8 -28 1 -30.5 L8 -22 Z" fill={coat.back}/>
    <circle cx="9" cy="-28" r="9.2" fill={coat.head}/>
    <Markings bird={bird}/>
    if is_flying {
      <path
        class="beating-wing"
        d="M6 -19 C8 -34 -2 -46 -16 -50 C-13 -40 -16 -28 -9 -17 Z"
        fill={coat.wing}
      />
    } else {
      <path d="M4 -22 C8 -12 -6 -7 -21 -8 C-15 -18 -4 -28 4 -22 Z" fill={coat.wing}/>
      <WingMarkings bird={bird}/>
    }
    <path d={beak_outline(bird.beak)} fill={coat.beak}/>
    <circle cx="12.5" cy="-29.5" r="1.7" fill="#111217"/>
    <circle cx="13" cy="-30.1" r="0.6" fill="#fff"/>
  </g>
}

table tail_outline(bird: Bird) -> Literal {
  :mabel                        => "M-12 -16 L-39 -1 L-8 -7 Z"
  :admiral or :bishop or :hazel => "M-12 -15 L-35 -5 Q-36 0 -31 1 L-8 -8 Z"
  :spangle or :topsy            => "M-12 -15 L-25 -8 L-22 -3 L-8 -7 Z"
  else                          => "M-12 -15 L-31 -6 L-28 -4 L-28 -1 L-8 -8 Z"
}

const crest = "M16 -34 C12 -39 5 -42 -3 -44 C0 -39 0 -35 0 -27 C4 -32 10 -34 16 -34 Z"
const cap = "M0 -26 C-2 -39 15 -42 18 -30 C12 -35 5 -34 0 -26 Z"

view Markings(bird: Bird) {
  match bird {
    :admiral => {
      <path d={crest} fill="#6d93dc"/>
      <path
        d="M17 -30 L8 -30 M3.5 -30 Q2 -19 14 -19.5"
        fill="none"
        stroke="#1d1e24"
        stroke-width="1.4"
      />
    }
    :spangle => <path
      d="M8 -17 h0 M11 -20 h0 M4 -11 h0 M9 -12 h0 M-1 -7 h0 M12 -15 h0 M5 -25 h0 M4 -31 h0 M8 -34 h0 M10 -23 h0"
      stroke="#efe6cf"
      stroke-width="1.5"
    />
    :rufus => <path d="M0 -23 C-4 -39 15 -42 18 -31 C10 -35 6 -31 4 -24 Z" fill="#ea4a2c"/>
    :mabel => {
      <circle cx="12.5" cy="-29.5" r="2.6" fill="#b9dde6"/>
      <ellipse cx="7" cy="-24" rx="1.7" ry="1" fill="#3a332f"/>
    }
    :bishop => {
      <path d={crest} fill="#dc2f2f"/>
      <path d="M17 -33 L10.5 -31 Q11 -24 14 -19 L18 -24 Z" fill="#1d1e24"/>
    }
    :hazel => {
      <path d={crest} fill="#c4754f"/>
      <path d="M17 -32 L12 -30 Q12 -25 15 -21 L18 -24 Z" fill="#6a5548"/>
    }
    :domino => {
      <path d={cap} fill="#1d1e24"/>
      <path d="M13 -29.5 L2 -27.5 M16 -25 L4 -22" stroke="#1d1e24" stroke-width="2.4"/>
      <path d="M-0.2 -29 Q0.5 -34.5 4.5 -36.6 L6 -32.6 Z" fill="#e5332a"/>
    }
    :topsy => {
      <path d={cap} fill="#1d1e24"/>
      <path d="M-13 -9 Q-8 -4 -2 -5 L-5 -10 Z" fill="#c9784a"/>
    }
    :quiff => {
      <path d={crest} fill="#8d99a9"/>
      <ellipse cx="12.5" cy="-26" rx="5.4" ry="6.3" fill="#f6f3ee"/>
      <path d="M16.6 -33 L18.2 -29.4 H15.4 Z" fill="#1d1e24"/>
      <ellipse cx="-1" cy="-10" rx="8" ry="3.5" fill="#eeb07c" transform="rotate(-20 -1 -10)"/>
    }
    :soot => <path d="M2 -24 L14 -24 Q16 -17 12 -12 Q6 -15 0 -12 Z" fill="#3f434e"/>
    :penny => <path d={cap} fill="#b3a057"/>
    :pip => {
      <path d="M-0.5 -27 C-1 -40 18 -41 18.3 -28.5 Z" fill="#1d1e24"/>
      <path d="M18 -26.5 Q17 -20 13 -17 L8 -20 Z" fill="#1d1e24"/>
    }
  }
}

view WingMarkings(bird: Bird) {
  match bird {
    :admiral | :penny => <path d="M-2 -20 L0 -14 M-8 -17 L-6 -12" stroke="#fff" stroke-width="1.7"/>
    :rufus => <path
      d="M0 -22 L2 -16 M-4 -21 L-2 -13 M-8 -19 L-6 -11 M-12 -15 L-10 -10"
      stroke="#fff"
      stroke-width="1.4"
    />
    :domino | :spangle => <path d={wing_spots} stroke="#f4eede" stroke-width="2"/>
    :mabel => <path d={wing_spots} stroke="#3a332f" stroke-width="2.2"/>
    else => <path d="M-2 -18 L-14 -12 M0 -15 L-11 -10.5" stroke="#ffffff55" stroke-width="1"/>
  }
}

const wing_spots = "M-1 -20 h0 M-1 -15 h0 M-6 -17 h0 M-6 -12 h0 M-11 -13 h0"

// A bird by itself, to go beside its name.
pub view Portrait(bird: Bird) {
  <svg class="portrait" viewBox="-37 -47 68 50" aria-hidden="true"><Figure bird={bird}/></svg>
}
