import ./ledger { Arrival, Count }
import ./samples

// Each pair is a delay and a number of purchases.
fn tally(arrivals: [(Delay, Count)]) -> Tally {
  Tally { arrivals: arrivals.map(((delay, purchases)) => Arrival { delay, purchases }) }
}

test "the wait covers nine purchases in ten" {
  ledger = Ledger { ads: [[tally([(0, 20), (2, 40), (6, 30), (25, 10)])]] }
  expect estimate(ledger, 30, 30)
    == Estimate { wait_days: 6, usual_days: 2, settled_purchases: 100 }

  slower = Ledger { ads: [[tally([(0, 20), (2, 40), (6, 29), (25, 11)])]] }
  expect estimate(slower, 30, 30).wait_days == 25
}

test "quick buyers teach nothing while slow ones could still come" {
  ledger = Ledger { ads: [[tally([(0, 500)])]] }
  expect estimate(ledger, 29, 30)
    == Estimate { wait_days: 30, usual_days: none, settled_purchases: 0 }
  expect estimate(ledger, 30, 30).wait_days == 0
}

test "a rush of recent quick buyers doesn't shorten the wait" {
  ledger = Ledger { ads: [[tally([(0, 10), (9, 10)]), tally([(0, 5_000)])]] }
  expect estimate(ledger, 30, 30).wait_days == 9
}

test "too few purchases teach nothing" {
  expect estimate(Ledger(2), 99, 30).wait_days == 30
  expect estimate(Ledger { ads: [[tally([(1, 19)])]] }, 99, 30).wait_days == 30
  expect estimate(Ledger { ads: [[tally([(1, 20)])]] }, 99, 30).wait_days == 1
}

test "one ad's slow buyers are waited for" {
  ledger = Ledger { ads: [[tally([(1, 110)])], [tally([(12, 10)])]] }
  expect estimate(ledger, 30, 30).wait_days == 12
}

test "a window that was set too short is outwaited" {
  expect estimate(Ledger { ads: [[tally([(1, 5), (10, 5)])]] }, 12, 3).wait_days == 10
}

test "past delays are waited for to nine in ten, in any order" {
  expect estimate(Ledger(2), 0, 30, samples.past([(25, 10), (0, 50), (6, 40)]))
    == Estimate { wait_days: 6, usual_days: 0, settled_purchases: 0, from_past: true }
  expect estimate(Ledger(2), 0, 30, samples.past([(25, 11), (0, 49), (6, 40)]))
    == Estimate { wait_days: 25, usual_days: 6, settled_purchases: 0, from_past: true }
}

test "past delays give way to twenty purchases from closed days, except while an ad is new" {
  past = samples.past([(9, 500)])
  expect estimate(Ledger { ads: [[tally([(1, 19)])]] }, 30, 30, past)
    == Estimate { wait_days: 9, usual_days: 9, settled_purchases: 19, from_past: true }

  var ledger = Ledger { ads: [[tally([(1, 20)])]] }
  expect estimate(ledger, 30, 30, past)
    == Estimate { wait_days: 1, usual_days: 1, settled_purchases: 20, from_past: false }

  ledger.ads.push([Tally {}, Tally { spend: 1 }])
  expect estimate(ledger, 30, 30, past)
    == Estimate { wait_days: 9, usual_days: 1, settled_purchases: 20, from_past: true }
}

test "closed days' delays are given as recorded, however late or many" {
  most = tally([(90, 1_000_000_000)])
  ledger = Ledger { ads: [[most, tally([(7, 1), (2, 3)]), tally([(0, 9)])], [most]] }
  expect closed_delays(ledger, 4, 3).map(each => (Int(each.days), each.purchases))
    == [(2, 3), (7, 1), (90, 2_000_000_000)]
}
