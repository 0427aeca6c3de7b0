part of what_if

proof fn changes_add_up(outcome: Outcome, flock: [Bird]) {
  spec (then, now) = (outcome.then, outcome.now)
  claim flock.count(bird => now.has_fed(bird))
    == flock.count(bird => then.has_fed(bird))
      + flock.filter(bird => now.has_fed(bird) and not then.has_fed(bird)).size
      - flock.filter(bird => then.has_fed(bird) and not now.has_fed(bird)).size

  if flock.size > 0 { changes_add_up(outcome, flock[..flock.size - 1]) }
}

// Breakfasts come to the same total whichever way they're added up.
proof fn by_morning_or_by_bird(outcomes: [Outcome]) {
  claim outcomes.sum(it => it.then.breakfasts())
    == Bird.all.sum(bird => outcomes.count(it => it.then.has_fed(bird)))
  claim outcomes.sum(it => it.now.breakfasts())
    == Bird.all.sum(bird => outcomes.count(it => it.now.has_fed(bird)))

  if outcomes.size > 0 {
    by_morning_or_by_bird(outcomes[..outcomes.size - 1])
    one_more_morning(outcomes, Bird.all)
  }
}

proof fn one_more_morning(outcomes: [Outcome], flock: [Bird]) {
  require outcomes.size > 0

  spec (earlier, last) = (outcomes[..outcomes.size - 1], outcomes[outcomes.size - 1])
  claim flock.sum(bird => outcomes.count(it => it.then.has_fed(bird)))
    == flock.sum(bird => earlier.count(it => it.then.has_fed(bird)))
      + flock.count(bird => last.then.has_fed(bird))
  claim flock.sum(bird => outcomes.count(it => it.now.has_fed(bird)))
    == flock.sum(bird => earlier.count(it => it.now.has_fed(bird)))
      + flock.count(bird => last.now.has_fed(bird))

  if flock.size > 0 { one_more_morning(outcomes, flock[..flock.size - 1]) }
}
