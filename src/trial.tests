import ./ledger { Cents, Count }
import ./report { Row }
import ./samples { all_after, record, row, with_zeros }
import ./terms { Ad }

// Returns the field or the code that a report is refused for.
fn refusal(trial: Trial, day: Int, rows: [Row]) -> Text? {
  var changed = copy trial
  record(edit changed, day, rows) catch e {
    expect changed == trial
    return if e.status == 400 { error.field_of(e) } else { e.client_code() }
  }

  none
}

test "a report with a bad date or row is refused" {
  trial = Trial(samples.terms())
  good: List<Row> = [row(0, 0, 10), row(1, 0, 10)]
  expect refusal(trial, 499, with_zeros(good, 1, 365)) is none
  expect refusal(trial, 499, with_zeros(good, 1, 364)) == "rows"
  expect refusal(trial, -1, []) == "through"
  expect refusal(trial, 0, [row(0, 0, 10)]) == "rows"
  expect refusal(trial, 1, [row(0, 1, 10), row(1, 1, 10)]) == "rows"
  expect refusal(trial, 0, good + [row(2, 0, 10)]) == "rows[2].ad"
  expect refusal(trial, 0, good + [row(1, 0, 10)]) == "rows[2]"
  expect refusal(trial, 0, good + [row(1, 1, 10)]) == "rows[2].click_date"
  expect refusal(trial, 0, good + [row(1, -1, 10)]) == "rows[2].click_date"
  expect refusal(trial, 400, good + [row(1, 366, 10)]) == "rows[2].click_date"
  expect refusal(trial, 0, [Row { ..row(0, 0, 10, 1), clicks: 0 }]) == "rows[0].purchases"
}

test "a date can't be reported until it has ended" {
  var trial = Trial(samples.terms())
  report = Report { through: samples.date(0), rows: [row(0, 0, 10), row(1, 0, 10)] }
  midnight = samples.date(1).start_of_day()
  expect trial.record(report, midnight - 1s) fails e
    and e.status == 400
    and error.field_of(e) == "through"
  expect trial == Trial(samples.terms())
  expect trial.record(report, midnight) succeeds
}

test "reports go forward, and a row that's sent again is counted once" {
  var trial = Trial(samples.terms())
  record(edit trial, 0, [row(0, 0, 10), row(1, 0, 10)])
  record(edit trial, 1, [row(1, 1, 10), row(0, 0, 10, 2), row(0, 1, 10)])
  expect trial.remaining() == 99_960 and trial.next_day() == 2
  expect refusal(trial, 0, []) == "stale_report"
}

test "whichever rows she leaves out, money that the ads spent is never planned again" {
  // The daily two cents go to ads 0 and 1, which spend them on every day. Ad 2 gets nothing.
  var trial = Trial(samples.terms(ads: 3, budget: 100, daily: 2))
  if each(false, true) { record(edit trial, 0, [row(0, 0, 1), row(1, 0, 1)]) }
  (first, days) = (trial.next_day(), each(1..=4))
  ran = List.filled_by(2 * days, at => row(at % 2, first + at / 2, 1))
  sent = ran.filter(_ => each(false, true))
  record(edit trial, first + days - 1, sent.reversed()) catch e {
    missing = ran.first_where(one => not sent.has(one)) else panic("a full report was refused")
    expect e.status == 400
      and e.sentence()?.1 == [("date", "{missing.click_date}"), ("ad", missing.ad)]
    return
  }

  expect trial.remaining() == 100 - 2 * (first + days)
}

test "the last day gets what's left, and an overspent budget gives nothing" {
  var trial = Trial(samples.terms(budget: 15_001))
  expect trial.allocations() == [5_000, 5_000]
  record(edit trial, 0, [row(0, 0, 6_000), row(1, 0, 5_000)])
  expect trial.allocations() == [2_001, 2_000]
  record(edit trial, 0, [row(0, 0, 60_000)])
  expect trial.allocations() == [0, 0] and trial.standing().phase == :waiting
}

test "correcting a typo takes back the drop that it caused" {
  var trial = Trial(samples.terms())
  record(edit trial, 3, with_zeros([row(0, 0, 5_000, 4), row(1, 0, 5_000, 55)], 1, 3))
  expect trial.standing().survivors == [1] and trial.allocations() == [0, 0]
  expect refusal(trial, 4, []) == "finished"

  record(edit trial, 3, [row(1, 0, 5_000, 5)])
  expect trial.decisions.size == 1 and trial.allocations() == [5_000, 5_000]
}

test "no figures for recent clicks can get an ad dropped" (figures: [(Cents, Count); 6]) {
  var trial = Trial(samples.terms(window: 3))
  record(edit trial, 2, List.filled_by(6, i => row(Ad(i % 2), i / 2, figures[i].0, figures[i].1)))
  expect trial.standing().survivors == [0, 1]
}

test "skipping reports doesn't get an ad dropped before its slow buyers come" {
  // The window is set too short: ad 1's buyers come at once, and ad 0's take ten days.
  var trial = Trial(samples.terms(window: 3))
  record(edit trial, 4, with_zeros([row(0, 0, 5_000), row(1, 0, 5_000, 4)], 1, 4))
  record(
    edit trial,
    10,
    with_zeros([row(0, 0, 5_000, 4), row(0, 5, 5_000), row(1, 5, 5_000, 15)], 6, 10),
  )
  expect trial.decisions[1].delay.wait_days == 10 and trial.standing().survivors == [0, 1]
}

test "purchases that a typo took away come back with their own dates" {
  var trial = Trial(samples.terms(window: 3))
  record(edit trial, 0, [row(0, 0, 5_000, 20), row(1, 0, 5_000, 20)])
  record(edit trial, 3, with_zeros([row(0, 0, 5_000, 2)], 1, 3))
  expect trial.standing().survivors == [1] and trial.decisions[1].delay.wait_days == 0

  record(edit trial, 3, [row(0, 0, 5_000, 20)])
  expect trial.standing().survivors == [0, 1] and trial.decisions[1].delay.wait_days == 0
}

test "after a withdrawal, a typo on the date before can still be corrected without a mark" {
  var trial = Trial(samples.terms(window: 3))
  record(edit trial, 0, [row(0, 0, 5_000, 20), row(1, 0, 5_000, 20)])
  record(edit trial, 3, with_zeros([row(0, 0, 5_000, 19)], 1, 3))
  record(edit trial, 9, with_zeros([row(0, 0, 5_000, 18)], 4, 9))
  trial.withdraw(samples.date(9))
  record(edit trial, 3, [row(0, 0, 5_000, 20)])
  expect trial.ledger.ads[0][0].arrivals == trial.ledger.ads[1][0].arrivals
  expect trial.withdraw(samples.date(3)) fails error.Error { status: 409, .. }
}

test "a date that was stored before reports could be withdrawn can't be, even once it's corrected" {
  var trial = Trial(samples.terms())
  record(edit trial, 0, [row(0, 0, 10), row(1, 0, 10)])
  trial.undo = none
  record(edit trial, 0, [row(0, 0, 20)])
  expect trial.withdraw(samples.date(0)) fails error.Error { status: 409, .. }

  record(edit trial, 1, [row(0, 1, 10), row(1, 1, 10)])
  trial.withdraw(samples.date(1))
  expect trial.ledger.spent() == 30
}

// Reports each day up to this one, with 10.00 spent by each ad that's running. `delays` has a delay
// for each purchase that an ad gets from a day's clicks, and is none if it didn't run.
fn Trial.run_through(edit self, last: Int, delays: fn(Ad, Int) -> List<Int>?) {
  for today in 0..=last {
    if @standing().phase is :finished { return }
    var rows = List<Row>()
    for ad in 0..@terms.ads.size {
      for day in 0..=today {
        rows.push(match delays(ad, day) {
          some(days) => row(ad, day, 1_000, Count(days.count(delay => day + delay <= today)))
          none => row(ad, day, 0)
        })
      }
    }

    record(edit self, today, rows)
  }
}

test "an ad's recent quick buyers don't hide its slow ones" {
  // Ad 0 is the best, with four purchases a day to the others' three, but three take 28 days.
  var trial = Trial(samples.terms(ads: 12, budget: 1_680_000, daily: 12_000, window: 30))
  trial.run_through(30, (ad, _) => if ad == 0 { [0, 28, 28, 28] } else { [0, 0, 0] })
  expect trial.standing().survivors.has(0) and trial.decisions[30].delay.wait_days == 28
}

test "an ad that starts late isn't judged by its rival's quick buyers" {
  // Ad 0 is twice as good, but it's approved a week late, and its buyers take five days.
  var trial = Trial(samples.terms(daily: 2_000, window: 7))
  trial.run_through(20, (ad, day) => {
    if ad == 1 { List.filled(5, 0) } else if day >= 7 { List.filled(10, 5) } else { none }
  })

  expect trial.standing().survivors == [0]
}

test "past delays don't cost the best ad its place, if all of its buyers are slow" {
  var trial = Trial(samples.terms(daily: 2_000, window: 14, past: all_after(0)))
  trial.run_through(40, (ad, _) => if ad == 0 { List.filled(10, 14) } else { List.filled(5, 0) })
  expect trial.standing().survivors == [0]
}

test "an ad is spared while it has no purchase, however it came to have none" {
  var trial = Trial(samples.terms(ads: 3, past: all_after(0)))
  record(edit trial, 0, [row(0, 0, 900, 1), row(1, 0, 900, 1), row(2, 0, 900, 1)])
  record(
    edit trial,
    1,
    with_zeros([row(0, 0, 900, 0), row(1, 1, 900, 40), row(0, 1, 900)], 1, 1, ads: 3),
  )
  expect trial.standing().survivors.has(0)

  // A free click's purchase isn't compared, but it shows that the ad's buyers have begun to come.
  record(edit trial, 2, with_zeros([row(0, 2, 0, 1)], 2, 2, ads: 3))
  expect not trial.standing().survivors.has(0)
}

test "a tie doesn't wait for an ad that never ran, or for a dropped one whose buyer was refunded" {
  var trial =
    Trial(samples.terms(ads: 4, budget: 6_000, daily: 3_000, window: 30, past: all_after(0)))
  record(edit trial, 0, [
    row(0, 0, 0),
    row(1, 0, 1_000, 1),
    row(2, 0, 1_000, 30),
    row(3, 0, 1_000, 30),
  ])
  expect trial.standing().survivors == [0, 2, 3]

  record(edit trial, 1, [
    row(0, 1, 0),
    row(1, 0, 1_000, 0),
    row(2, 1, 1_500, 9),
    row(3, 1, 1_500, 9),
  ])
  expect trial.standing().phase == :finished
}

test "a wait ends early if a day that closes teaches the delay" {
  var trial = Trial(samples.terms(budget: 20_000, window: 30))
  for day in 0..2 {
    record(edit trial, day, [row(0, day, 5_000, 10), row(1, day, 5_000, 10)])
  }

  expect trial.wait_ends() == 30
}

test "a report that skips the end of a wait can find it on again, since another day has closed" {
  // A fifth of day 0's buyers were slow, which is too few to count until that day closes.
  var trial = Trial(samples.terms(budget: 20_000, window: 7, past: all_after(1)))
  record(edit trial, 0, [row(0, 0, 5_000, 8), row(1, 0, 5_000, 8)])
  later: List<Row> = [
    row(0, 0, 5_000, 10),
    row(1, 0, 5_000, 10),
    row(0, 5, 5_000),
    row(1, 5, 5_000),
  ]
  record(edit trial, 5, with_zeros(later, 1, 4))
  expect trial.wait_ends() == 6
  record(edit trial, 7, [])
  expect trial.wait_ends() == 10
}

test "the longest wait ends 90 days after the year does" {
  var trial = Trial(samples.terms(window: 90))
  record(edit trial, 365, with_zeros([row(0, 365, 50, 1)], 0, 365))
  expect trial.wait_ends() == 455
  record(edit trial, 455, [])
  expect trial.standing().phase == :finished
}

test "a replaced plan's rows are only due in the next report, and a withdrawn date's never are" {
  // Day 0's first plan is for both ads, and its correction leaves nothing to plan.
  var trial = Trial(samples.terms(budget: 20_000, daily: 1_000, window: 9))
  record(edit trial, 0, [row(0, 0, 10), row(1, 0, 10)])
  record(edit trial, 0, [row(0, 0, 20_000)])
  expect refusal(trial, 1, []) == "rows"
  record(edit trial, 1, with_zeros([], 1, 1))
  expect refusal(trial, 2, []) is none

  record(edit trial, 2, [row(0, 0, 10)])
  record(edit trial, 2, [row(0, 0, 20_000)])
  expect refusal(trial, 3, []) == "rows"
  trial.withdraw(samples.date(2))
  expect refusal(trial, 3, []) is none
}
