// A garden, tried on mornings that are already in the book. Nothing here can change the book.
import ./birds { Bird }
import ./clock { last_tick }
import ./garden { Garden }
import ./journal { Journal }
import ./morning { Morning }

const week_length = 7

// Each bird's whole percent of a breakfast at 8:00, in pecking order.
pub type Shares { percents: List<Int> }
  claim @percents.size == Bird.all.size and @percents.all(percent => 0 <= percent <= 100)

fn Shares.new(played: Morning) -> Shares {
  claim result.are_those_of(played)

  Shares { percents: Bird.all.map(bird => played.percent_fed(bird, last_tick)) }
}

spec fn Shares.are_those_of(self, played: Morning) -> Bool {
  every bird: Bird { @percent(bird) == played.percent_fed(bird, last_tick) }
}

fn Shares.percent(self, bird: Bird) -> Int { @percents[Int(bird)] }

fn Shares.has_fed(self, bird: Bird) -> Bool { @percent(bird) == 100 }

fn Shares.breakfasts(self) -> Int { Bird.all.count(bird => @has_fed(bird)) }

pub data Figure { then: Int, now: Int }

// How one morning ended, and how it would have with another garden.
pub data Outcome { then: Shares, now: Shares }

pub fn Outcome.breakfasts(self) -> Figure {
  Figure { then: @then.breakfasts(), now: @now.breakfasts() }
}

pub fn Outcome.gainers(self) -> List<Bird> {
  Bird.all.filter(bird => @now.has_fed(bird) and not @then.has_fed(bird))
}

pub fn Outcome.losers(self) -> List<Bird> {
  Bird.all.filter(bird => @then.has_fed(bird) and not @now.has_fed(bird))
}

// `shares` is none if the morning no longer replays.
pub data PastMorning { day: Size, shares: Shares? }

// The mornings that can be tried, newest first. They're apart from `compare`, so that a change to
// the garden doesn't play them all again.
pub fn past_week(history: Journal) -> List<PastMorning> {
  newest = history.entries.size
  List.filled_by(min(newest, week_length), age => {
    day = newest - age
    PastMorning { day, shares: history.replay(day).map(real => Shares(real)) }
  })
}

pub data Trial { day: Size, outcome: Outcome? }

pub fn compare(week: [PastMorning], layout: Garden) -> List<Trial> {
  week.map(past => Trial {
    day: past.day,
    outcome: past.shares.map(then => Outcome { then, now: Shares(Morning(layout, past.day)) }),
  })
}

// One trial in full, to be watched.
pub type WhatIf { pub readonly played: Morning, pub readonly outcome: Outcome }

// This is none for a morning that's still to come, or that no longer replays.
pub fn play_out(history: Journal, day: Size, layout: Garden) -> WhatIf? {
  real = try history.replay(day)
  played = Morning(layout, day)
  WhatIf { played, outcome: Outcome { then: Shares(real), now: Shares(played) } }
}

// The mornings that count in the figures. There's at least one, so they have an average.
pub type Summary { outcomes: List<Outcome> }
  claim not @outcomes.is_empty()

pub fn summarize(trials: [Trial]) -> Summary? {
  outcomes = trials.filter_map(trial => trial.outcome)
  if outcomes.is_empty() { none } else { Summary { outcomes } }
}

pub fn Summary.possible_breakfasts(self) -> Int { Bird.all.size * @outcomes.size }

pub fn Summary.total(self) -> Figure {
  Figure {
    then: @outcomes.sum(it => it.then.breakfasts()),
    now: @outcomes.sum(it => it.now.breakfasts()),
  }
}

pub fn Summary.breakfasts(self, bird: Bird) -> Figure {
  Figure {
    then: @outcomes.count(it => it.then.has_fed(bird)),
    now: @outcomes.count(it => it.now.has_fed(bird)),
  }
}

pub fn Summary.average_share(self, bird: Bird) -> Figure {
  Figure {
    then: @outcomes.sum(it => it.then.percent(bird)) / @outcomes.size,
    now: @outcomes.sum(it => it.now.percent(bird)) / @outcomes.size,
  }
}
