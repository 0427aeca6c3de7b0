// Gains and losses, which are told apart by an arrow and a word as well as by color.
import icons { Icon }
import ../rules/birds { Bird }
import ../rules/what_if { Figure, Outcome, WhatIf }

// What a what-if adds to the verdict.
pub view AgainstReal(of: WhatIf) {
  fed = of.outcome.breakfasts()

  <div class="against-real">
    <p><b>"{fed.now} fed,"</b>" against {fed.then} on the real morning {of.played.day}."</p>
    <GainsAndLosses of={of.outcome}/>
  </div>
}

pub view GainsAndLosses(of: Outcome) {
  (gainers, losers) = (of.gainers(), of.losers())

  <div class="changes">
    if not gainers.is_empty() {
      <p class="gain">
        <Icon name={icons.arrow_up}/><span><b>"Gained: "</b>{names(gainers)}</span>
      </p>
    }
    if not losers.is_empty() {
      <p class="loss"><Icon name={icons.arrow_down}/><span><b>"Lost: "</b>{names(losers)}</span></p>
    }
    if gainers.is_empty() and losers.is_empty() { <p class="muted">"Nobody gains or loses."</p> }
  </div>
}

fn names(flock: [Bird]) -> Text { flock.map(bird => "{bird.label}").join(", ") }

// How far a figure has gone up or down, if it has.
pub view Difference(of: Figure) {
  if of.now > of.then {
    <b class="difference gain"><Icon name={icons.arrow_up}/>"+{of.now - of.then}"</b>
  } else if of.now < of.then {
    <b class="difference loss"><Icon name={icons.arrow_down}/>"−{of.then - of.now}"</b>
  }
}
