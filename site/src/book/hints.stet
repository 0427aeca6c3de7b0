// The words of the advice for a bird that went hungry.
import ../rules/birds { Bird }
import ../rules/garden { Garden }
import ../rules/morning { Morning }
import ../rules/obstacles { main_obstacle }
import ../rules/outlook { has_run_out }
import ../rules/remedies
import ../rules/seeds { Seed }
import ../rules/spot { in_meters }

// This is none for a bird that had its breakfast.
pub fn advice(of: Morning, bird: Bird) -> Text? {
  claim never panics

  match try main_obstacle(of, bird) {
    :nothing_suits => "Found nothing to eat. Try another seed, or another kind of feeder."
    :seed_gone => shortage_advice(of.garden, bird, of.station.stock)
    :too_exposed => risk_advice(of.garden, bird)
    :bullied_by(bully) if remedies.can_shut_out(bully, bird) =>
      "Kept away by {bully.label}. Offer something that he can't use, well away from where he eats."
    :bullied_by(bully) => "Kept away by {bully.label}, who can use all the same food. Offer it in two places, well apart."
    :crowded =>
      "Kept losing out on a perch. Tempt the others elsewhere with a seed that they like more."
    :slow_seed => "Spent too long opening each seed. Find one that's more food for the work."
    :out_of_time => time_advice(of, bird)
  }
}

fn time_advice(of: Morning, bird: Bird) -> Text {
  cause = "Ate only the best seed, but ran out of morning."
  index = remedies.feeder_to_move(of.garden, bird, of.station.visits) else return cause
  "{cause} {distance_text(of.garden, index)} Move it a little nearer."
}

fn distance_text(layout: Garden, index: Size) -> Text {
  feeder = layout.feeders[index]
  "{feeder.title(index)} was {in_meters(layout.exposure(feeder.spot))} from cover."
}

fn risk_advice(layout: Garden, bird: Bird) -> Text {
  proved require layout.feeders.any(hung => hung.handling_for(bird) is not none)
  claim never panics

  index = remedies.best_feeder(layout, bird) else panic("a bird feared food that it can't eat")
  feeder = layout.feeders[index]
  too_far = distance_text(layout, index)
  too_poor = "{feeder.title(index)}'s seed wasn't worth the risk"
  match remedies.for_risk(layout, bird, feeder) {
    :pile_brush => "{too_far} Pile some brush right beside it."
    :move_nearer => "{too_far} Move it nearer, or move a brush pile beside it."
    :better_seed(offered) => "{too_poor}. Try {choice_of(offered)}."
    :wait_out_hawk => "{too_poor} with the hawk about. No seed is more food than that."
  }
}

pub proof fn the_hawk_is_only_blamed_if_it_came(of: Morning, bird: Bird, index: Size) {
  require main_obstacle(of, bird) == :too_exposed and remedies.best_feeder(of.garden, bird) == index
  require remedies.for_risk(of.garden, bird, of.garden.feeders[index]) == :wait_out_hawk
  claim of.forecast.hawk_at is not none
}

fn shortage_advice(layout: Garden, bird: Bird, stock: [Int]) -> Text {
  proved require stock.size == layout.feeders.size and stock.all(left => left >= 0)
  proved require has_run_out(layout, stock, bird)
  claim never panics

  titles = List.filled_by(layout.feeders.size, index => layout.feeders[index].title(index))
  emptied = remedies.emptied_feeders(layout, bird, stock)
  suggestion = match remedies.for_shortage(layout, bird, emptied) {
    :make_hopper(index) => "Swap {titles[index]} for a hopper."
    :hang_feeder => "Hang another feeder."
    :make_hopper_or_hang(index) => "Swap {titles[index]} for a hopper, or hang another feeder."
    :change_seed(index, offered, needs_tray) if needs_tray =>
      "Swap {titles[index]} for a tray, and change its seed to {choice_of(offered)}."
    :change_seed(index, offered, _) => "Change {titles[index]}'s seed to {choice_of(offered)}."
  }

  "{listed(emptied.map(index => titles[index]), "and")} ran out. {suggestion}"
}

fn choice_of(offered: [Seed]) -> Text {
  listed(offered.map(seed => seed.label.lower_ascii()), "or")
}

// As in "this, that or the other".
fn listed(names: [Text], conjunction: Str) -> Text {
  last = names.size - 1
  if last == 0 { names[0] } else { "{names[..last].join(", ")} {conjunction} {names[last]}" }
}
