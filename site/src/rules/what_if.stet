// A garden, tried on mornings that are already in the book. Nothing here can change the book.
import ./birds { Bird }
import ./clock { last_tick }
import ./garden { Garden }
import ./journal { Journal }
import ./morning { Morning }

part proofs/what_if

const week_length = 7

// Each bird's whole percent of a breakfast at 8:00, in pecking order.
pub type Shares { percents: List<Int> }
  claim @percents.size == Bird.all.size and @percents.all(percent => 0 <= percent <= 100)

fn Shares.new(played: Morning) -> Shares {
  claim result.are_those_of(played)

  Shares { percents: Bird.all.map(bird => played.percent_fed(bird, last_tick)) }
}

spec fn Shares.are_those_of(self, played: Morning) -> Bool {
  every bird: Bird { @percent(bird) == played.percent_fed(bird, last_tick) }
}

fn Shares.percent(self, bird: Bird) -> Int { @percents[Int(bird)] }

fn Shares.has_fed(self, bird: Bird) -> Bool { @percent(bird) == 100 }

fn Shares.breakfasts(self) -> Int { Bird.all.count(bird => @has_fed(bird)) }

pub data Figure { then: Int, now: Int }

// How one morning ended, and how it would have with another garden.
pub data Outcome { then: Shares, now: Shares }

pub fn Outcome.breakfasts(self) -> Figure {
  claim result.then == @then.percents.count(percent => percent == 100)
  claim result.now == @now.percents.count(percent => percent == 100)

  // No breakfast comes or goes without a bird being named for it.
  claim result.now == result.then + @gainers().size - @losers().size

  proof changes_add_up(self, Bird.all)
  Figure { then: @then.breakfasts(), now: @now.breakfasts() }
}

pub fn Outcome.gainers(self) -> List<Bird> {
  claim every bird: Bird {
    result.has(bird) == (@then.percent(bird) < 100 and @now.percent(bird) == 100)
  }

  claim is_in_pecking_order(result)

  Bird.all.filter(bird => @now.has_fed(bird) and not @then.has_fed(bird))
}

pub fn Outcome.losers(self) -> List<Bird> {
  claim every bird: Bird {
    result.has(bird) == (@then.percent(bird) == 100 and @now.percent(bird) < 100)
  }

  claim is_in_pecking_order(result)

  Bird.all.filter(bird => @then.has_fed(bird) and not @now.has_fed(bird))
}

spec fn is_in_pecking_order(flock: [Bird]) -> Bool {
  every at in 1..flock.size { flock[at - 1].outranks(flock[at]) }
}

// `shares` is none if the morning no longer replays.
pub data PastMorning { day: Size, shares: Shares? }

// The mornings that can be tried, newest first. They're apart from `compare`, so that a change to
// the garden doesn't play them all again.
pub fn past_week(book: Journal) -> List<PastMorning> {
  spec kept = book.days()
  claim result.size == min(kept.size, 7)
  claim every age, past in result {
    past.day == kept[kept.size - 1 - age] and match book.replay(past.day) {
      some(real) => past.shares is some(shares) and shares.are_those_of(real)
      none => past.shares is none
    }
  }

  days = book.days()
  List.filled_by(min(days.size, week_length), age => {
    day = days[days.size - 1 - age]
    PastMorning { day, shares: book.replay(day).map(real => Shares(real)) }
  })
}

pub data Trial { day: Size, outcome: Outcome? }

pub fn compare(week: [PastMorning], layout: Garden) -> List<Trial> {
  claim result.size == week.size and every at, trial in result {
    trial.day == week[at].day and match trial.outcome {
      some(outcome) =>
        week[at].shares == outcome.then and outcome.now.are_those_of(Morning(layout, trial.day))
      none => week[at].shares is none
    }
  }

  week.map(past => Trial {
    day: past.day,
    outcome: past.shares.map(then => Outcome { then, now: Shares(Morning(layout, past.day)) }),
  })
}

// One trial in full, to be watched.
pub type WhatIf { pub readonly played: Morning, pub readonly outcome: Outcome }

// This is none for a morning that's still to come, that's torn out, or that no longer replays.
pub fn play_out(book: Journal, day: Size, layout: Garden) -> WhatIf? {
  claim match book.replay(day) {
    some(real) => result is some(it)
      and identical(it.played, Morning(layout, day))
      and it.outcome.then.are_those_of(real)
      and it.outcome.now.are_those_of(it.played)
    none => result is none
  }

  // Nobody gets a look at a morning that's still to come.
  claim if day >= book.next_day() { result is none }

  // With that morning's own garden it's the real morning, so no gain or loss is ever just luck.
  claim if result is some(it) and book.entry(day)?.garden == layout {
    identical(book.replay(day), some(it.played)) and every bird: Bird {
      it.outcome.now.percent(bird) == it.outcome.then.percent(bird)
    }
  }

  real = try book.replay(day)
  played = Morning(layout, day)
  WhatIf { played, outcome: Outcome { then: Shares(real), now: Shares(played) } }
}

// Who is said to have been fed then is who the book has as fed.
pub proof fn then_is_as_written(book: Journal, day: Size, then: Shares, bird: Bird) {
  require book.replay(day) is some(real) and then.are_those_of(real)
  claim book.entry(day) is some(entry) and then.has_fed(bird) == entry.has_fed(bird)
}

// The mornings that count in the figures. There's at least one, so they have an average.
pub type Summary { outcomes: List<Outcome> }
  claim not @outcomes.is_empty()

pub fn summarize(trials: [Trial]) -> Summary? {
  claim (result is none) == trials.all(trial => trial.outcome is none)
  claim if result is some(summary) {
    summary.outcomes == trials.filter_map(trial => trial.outcome)
      and summary.possible_breakfasts() == 12 * trials.count(trial => trial.outcome is not none)
  }

  outcomes = trials.filter_map(trial => trial.outcome)
  if outcomes.is_empty() { none } else { Summary { outcomes } }
}

pub fn Summary.possible_breakfasts(self) -> Int { Bird.all.size * @outcomes.size }

pub fn Summary.total(self) -> Figure {
  claim result.then == Bird.all.sum(bird => @breakfasts(bird).then)
  claim result.now == Bird.all.sum(bird => @breakfasts(bird).now)

  proof by_morning_or_by_bird(@outcomes)
  Figure {
    then: @outcomes.sum(it => it.then.breakfasts()),
    now: @outcomes.sum(it => it.now.breakfasts()),
  }
}

pub fn Summary.breakfasts(self, bird: Bird) -> Figure {
  claim result.then == @outcomes.count(it => it.then.percent(bird) == 100)
  claim result.now == @outcomes.count(it => it.now.percent(bird) == 100)

  Figure {
    then: @outcomes.count(it => it.then.has_fed(bird)),
    now: @outcomes.count(it => it.now.has_fed(bird)),
  }
}

pub fn Summary.average_share(self, bird: Bird) -> Figure {
  claim is_mean_rounded_down(result.then, @outcomes.map(it => it.then.percent(bird)))
  claim is_mean_rounded_down(result.now, @outcomes.map(it => it.now.percent(bird)))

  Figure {
    then: @outcomes.sum(it => it.then.percent(bird)) / @outcomes.size,
    now: @outcomes.sum(it => it.now.percent(bird)) / @outcomes.size,
  }
}

spec fn is_mean_rounded_down(mean: Int, percents: [Int]) -> Bool {
  mean * percents.size <= percents.sum() < (mean + 1) * percents.size
}
