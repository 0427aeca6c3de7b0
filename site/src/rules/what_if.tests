import ./entry { Entry }
import ./profile { Profile }
import ./samples { book_of, book_with, first_garden_with, kind_garden, spoiled }

fn summary_of(book: Journal, layout: Garden) -> Summary {
  summarize(compare(past_week(book), layout)) else panic("a morning can be compared")
}

test "peanuts are tried on the last seven of eight mornings" {
  trials = compare(past_week(book_of(8)), first_garden_with(:peanuts))
  outcomes = trials.filter_map(trial => trial.outcome)
  expect trials.map(trial => trial.day) == [8, 7, 6, 5, 4, 3, 2]
  expect outcomes.map(it => (it.then.breakfasts(), it.now.breakfasts()))
    == [(4, 5), (0, 3), (3, 4), (1, 4), (2, 4), (3, 4), (3, 5)]
  expect outcomes[3].gainers() == [Bird.spangle, :rufus, :mabel] and outcomes[3].losers() == []
}

test "a week's figures, for everyone and for each bird" {
  book = book_of(8)
  peanuts = summary_of(book, first_garden_with(:peanuts))
  expect peanuts.total() == Figure { then: 16, now: 29 } and peanuts.possible_breakfasts() == 84
  expect [Bird.rufus, :bishop, :pip].map(bird => {
    (fed, share) = (peanuts.breakfasts(bird), peanuts.average_share(bird))
    (fed.then, share.then, fed.now, share.now)
  }) == [(0, 67, 7, 100), (4, 89, 0, 50), (0, 1, 0, 9)]

  expect summary_of(book, first_garden_with(:hearts)).total().now == 17
  expect summary_of(book, kind_garden()).total().now == 84
}

test "a morning that no longer replays keeps its place, and counts in no figure" {
  book = spoiled(book_of(9), [2, 3, 9])
  trials = compare(past_week(book), kind_garden())
  expect trials.map(it => (it.day, it.outcome is not none))
    == [(9, false), (8, true), (7, true), (6, true), (5, true), (4, true), (3, false)]
  summary = summary_of(book, kind_garden())
  expect summary.total() == Figure { then: 10, now: 60 } and summary.possible_breakfasts() == 60
  expect summary.average_share(:pip).now == 100
}

test "there are no figures if no morning can be compared" {
  book = each(Journal {}, spoiled(book_of(8), [2, 3, 4, 5, 6, 7, 8]))
  expect summarize(compare(past_week(book), kind_garden())) is none
}

test "the figures are those of two books, one of which had the tried garden all along" (
  first: Garden,
  second: Garden,
  tried: Garden,
) {
  real = [Morning(first, 1), Morning(second, 2)]
  imagined = [Morning(tried, 1), Morning(tried, 2)]
  (book, other_book) = (
    Journal { entries: real.map(it => Entry(it)) },
    Journal { entries: imagined.map(it => Entry(it)) },
  )

  summary = summary_of(book, tried)
  for bird in Bird.all {
    expect summary.breakfasts(bird)
      == Figure { then: Profile(book, bird).breakfasts, now: Profile(other_book, bird).breakfasts }
    expect summary.average_share(bird) == Figure {
      then: real.sum(it => it.percent_fed(bird, 720)) / 2,
      now: imagined.sum(it => it.percent_fed(bird, 720)) / 2,
    }
  }

  expect summary.total() == Figure {
    then: 24 - book.entries.filter_map(it => it).sum(it => it.hungry().size),
    now: 24 - other_book.entries.filter_map(it => it).sum(it => it.hungry().size),
  }
}

test "with its own garden, a what-if is the real morning, and no later one can be tried" (
  layout: Garden,
) {
  var book = book_of(1)
  real = Morning(layout, 2)
  expect book.write(2, Entry(real))
  expect play_out(book, 2, layout)?.played == real
  expect play_out(book, 3, layout) is none
}

test "the past week reaches back over gaps, and a gap can't be tried" {
  book = book_with([1, 2, 3, 4, 6, 7, 9, 10])
  expect past_week(book).map(past => past.day) == [10, 9, 7, 6, 4, 3, 2]
  expect past_week(book).all(past => past.shares is not none)
  expect play_out(book, 5, kind_garden()) is none
}
