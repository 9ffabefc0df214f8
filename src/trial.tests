import ./ledger { Cents, Count }
import ./report { Row }
import ./samples { row }
import ./terms { Ad }

fn Trial.report(edit self, day: Int, rows: [Row]) {
  @record(samples.report(day, rows), samples.date(500).start_of_day())
}

// Returns the field or the code that a report is refused for.
fn refusal(trial: Trial, day: Int, rows: [Row]) -> Text? {
  var changed = copy trial
  changed.report(day, rows) catch e {
    expect changed == trial
    return if e.status == 400 { error.field_of(e) } else { e.client_code() }
  }

  none
}

test "a report with a bad date or row is refused" {
  trial = Trial(samples.terms())
  good: List<Row> = [row(0, 0, 10), row(1, 0, 10)]
  expect refusal(trial, 499, good) is none
  expect refusal(trial, 500, good) == "through"
  expect refusal(trial, -1, []) == "through"
  expect refusal(trial, 0, [row(0, 0, 10)]) == "rows"
  expect refusal(trial, 1, [row(0, 1, 10), row(1, 1, 10)]) == "rows"
  expect refusal(trial, 0, good + [row(2, 0, 10)]) == "rows[2].ad"
  expect refusal(trial, 0, good + [row(1, 0, 10)]) == "rows[2]"
  expect refusal(trial, 0, good + [row(1, 1, 10)]) == "rows[2].click_date"
  expect refusal(trial, 0, good + [row(1, -1, 10)]) == "rows[2].click_date"
  expect refusal(trial, 400, good + [row(1, 366, 10)]) == "rows[2].click_date"
  expect refusal(trial, 0, [Row { ..row(0, 0, 10, 1), clicks: 0 }]) == "rows[0].purchases"
}

test "reports go forward, and a row that's sent again is counted once" {
  var trial = Trial(samples.terms())
  trial.report(0, [row(0, 0, 10), row(1, 0, 10)])
  trial.report(1, [row(1, 1, 10), row(0, 0, 10, 2), row(0, 1, 10)])
  expect trial.remaining() == 99_960 and trial.next_day() == 2
  expect refusal(trial, 0, []) == "stale_report"
}

test "the last day gets what's left, and an overspent budget gives nothing" {
  var trial = Trial(samples.terms(budget: 15_001))
  expect trial.allocations() == [5_000, 5_000]
  trial.report(0, [row(0, 0, 6_000), row(1, 0, 5_000)])
  expect trial.allocations() == [2_001, 2_000]
  trial.report(0, [row(0, 0, 60_000)])
  expect trial.allocations() == [0, 0] and trial.standing().phase == :waiting
}

test "correcting a typo takes back the drop that it caused" {
  var trial = Trial(samples.terms())
  trial.report(3, [row(0, 0, 5_000, 4), row(1, 0, 5_000, 55)])
  expect trial.standing().survivors == [1] and trial.allocations() == [0, 0]
  expect refusal(trial, 4, []) == "finished"

  trial.report(3, [row(1, 0, 5_000, 5)])
  expect trial.decisions.size == 1 and trial.allocations() == [5_000, 5_000]
}

test "no figures for recent clicks can get an ad dropped" (figures: [(Cents, Count); 6]) {
  var trial = Trial(samples.terms(window: 3))
  trial.report(2, List.filled_by(6, i => row(Ad(i % 2), i / 2, figures[i].0, figures[i].1)))
  expect trial.standing().survivors == [0, 1]
}

test "skipping reports doesn't get an ad dropped before its slow buyers come" {
  // The window is set too short: ad 1's buyers come at once, and ad 0's take ten days.
  var trial = Trial(samples.terms(window: 3))
  trial.report(4, [row(0, 0, 5_000), row(1, 0, 5_000, 4)])
  trial.report(10, [row(0, 0, 5_000, 4), row(0, 5, 5_000), row(1, 5, 5_000, 15)])
  expect trial.decisions[1].delay.wait_days == 10 and trial.standing().survivors == [0, 1]
}

test "purchases that a typo took away come back with the correction's date" {
  var trial = Trial(samples.terms(window: 3))
  trial.report(0, [row(0, 0, 5_000, 20), row(1, 0, 5_000, 20)])
  trial.report(3, [row(0, 1, 0), row(1, 1, 0), row(0, 0, 5_000, 2)])
  expect trial.standing().survivors == [1] and trial.decisions[1].delay.wait_days == 0

  trial.report(3, [row(0, 0, 5_000, 20)])
  expect trial.standing().survivors == [0, 1] and trial.decisions[1].delay.wait_days == 3
}
