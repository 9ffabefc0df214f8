// Returns the arrivals of day 0's clicks, after a report on each day with that day's running total.
fn arrivals_after(totals: [Count]) -> List<(Int, Int)> {
  var ledger = Ledger(1)
  for day, purchases in totals {
    entry = Entry { ad: 0, day: 0, spend: 500, clicks: 20, purchases }
    ledger.record(entry, Span { first: day, last: day }, 30)
    expect ledger.spent() == 500
  }

  ledger.ads[0][0].arrivals.map(arrival => (Int(arrival.delay), Int(arrival.purchases)))
}

test "growth in a running total is dated by the report that shows it" {
  expect arrivals_after([1, 1, 4, 4]) == [(0, 1), (2, 3)]
}

test "a lower total takes back the latest purchases" {
  expect arrivals_after([2, 3, 9, 3]) == [(0, 2), (1, 1)]
  expect arrivals_after([2, 3, 1]) == [(0, 1)]
  expect arrivals_after([2, 0]).is_empty()
}

test "purchases after the longest delay share one arrival" {
  arrivals = arrivals_after(List.filled_by(100, day => Count(day + 1)))
  expect arrivals.size == 91 and arrivals.last() == (90, 10)
}

test "after skipped reports a purchase is dated as late as the window allows" {
  expect arrival_delay(2, Span { first: 3, last: 5 }, 7) == 3
  expect arrival_delay(2, Span { first: 0, last: 60 }, 7) == 7
  expect arrival_delay(2, Span { first: 9, last: 60 }, 7) == 7
}

test "a purchase that must have come after the window is dated as late as it could have come" {
  expect arrival_delay(2, Span { first: 10, last: 60 }, 7) == 58
  expect arrival_delay(2, Span { first: 12, last: 60 }, 7) == 58
  expect arrival_delay(2, Span { first: 12, last: 200 }, 7) == 90
}

type Few = Int where 0 <= it <= 9

// A report, with how long after the last one it comes, and the totals that she first typed for it.
data Step { gap: Few, is_long_gap: Bool, typos: List<Few>, total: Few }

// Day 0's figures, and the first day that hasn't been reported.
data History { ledger: Ledger, window: Delay, next: Day = 0 }

fn History.take_step(edit self, step: Step) {
  covered = Span { first: @next, last: @next + step.gap + if step.is_long_gap { 40 } else { 0 } }
  for purchases in step.typos + [step.total] {
    @ledger.record(Entry { ad: 0, day: 0, spend: 500, clicks: 20, purchases }, covered, @window)
  }

  @next = covered.last + 1
}

// A delay for each purchase.
fn History.delays(self) -> List<Int> {
  @ledger.ads[0][0].arrivals.flat_map(each => List.filled(each.purchases, Int(each.delay)))
}

test "whatever totals a closed day is given, putting its own back leaves its dates as they were" (
  window: Few,
  first: Step,
  earlier: List<Step>,
  later: List<Step>,
) {
  var history = History { ledger: Ledger(1), window }
  for step in [first] + earlier { history.take_step(step) }
  while history.next < window {
    history.take_step(Step { ..first, gap: 0, is_long_gap: false })
  }

  dates = history.delays()
  for step in later {
    history.take_step(step)
    expect history.delays().first_items(dates.size) == dates.first_items(step.total)
  }

  history.take_step(Step { ..first, total: Few(dates.size) })
  expect history.delays() == dates
}

test "a total that's corrected on its own date makes no difference to any later dates" (
  window: Few,
  steps: List<Step>,
) {
  var mistyped = History { ledger: Ledger(1), window }, careful = copy mistyped
  for step in steps {
    mistyped.take_step(step)
    careful.take_step(Step { ..step, typos: [] })
    expect mistyped.delays() == careful.delays()
  }
}

test "a total that was lowered before closed days were remembered brings back no made-up dates" {
  // Day 28's report had 50 for 5, and was then corrected.
  (real, made_up) = (Arrival { delay: 0, purchases: 5 }, Arrival { delay: 28, purchases: 45 })
  lowered = Box.of(Lowered { day: 28, arrivals: [real, made_up] })
  ledger = Ledger { ads: [[Tally { arrivals: [real], lowered }]] }
  var history = History { ledger, window: 3, next: 29 }
  history.take_step(Step { gap: 0, is_long_gap: false, typos: [], total: 6 })
  expect history.delays() == [0, 0, 0, 0, 0, 29]
}
