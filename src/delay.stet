// Learns how long people take to buy, and so how old a click has to be before it's judged.
//
// Recent clicks have only had time to show their quick buyers, and would make the delay look short.
// So it's learned from the settled days, whose conversion window has closed.
import json { Json }
import ./ledger { Ledger, Tally }
import ./terms { Day, Delay, max_delay, purchases_to_learn }

pub data Estimate {
  wait_days: Delay,    // A click is judged once it's this many days old.
  usual_days: Delay?,  // The median delay, or none until it's been learned.
  settled_purchases: Int,
}

pub Estimate is Json { writes_null = true }

spec fn bought_within(days: [Tally], wait: Int) -> Int {
  days.sum(tally => tally.arrivals.sum(each => if each.delay <= wait { each.purchases } else { 0 }))
}

spec fn settled_within(ledger: Ledger, today: Day, window: Delay, wait: Int) -> Int {
  ledger.ads.sum(days => bought_within(days.first_items(max(today - window + 1, 0)), wait))
}

spec fn is_long_enough(ledger: Ledger, today: Day, window: Delay, wait: Int) -> Bool {
  settled = settled_within(ledger, today, window, max_delay)
  10 * settled_within(ledger, today, window, wait) >= 9 * settled
    and (settled >= 20 or wait >= window)
    and every days in ledger.ads {
      own_settled = days.first_items(max(today - window + 1, 0))
      4 * bought_within(days, wait) >= 3 * bought_within(days, max_delay)
        and 4 * bought_within(own_settled, wait) >= 3 * bought_within(own_settled, max_delay)
        and (wait >= window or has_spent(own_settled) or not has_spent(days))
    }
}

spec fn has_spent(days: [Tally]) -> Bool {
  any tally in days { tally.spend > 0 }
}

// `today` is the last day that has been reported.
pub fn estimate(ledger: Ledger, today: Day, window: Delay) -> Estimate {
  claim is_long_enough(ledger, today, window, result.wait_days)
  claim result.wait_days == 0 or not is_long_enough(ledger, today, window, result.wait_days - 1)

  settled_days = days_aged(today, window)
  settled_purchases = all_arrived(ledger, settled_days, max_delay)
  is_learned = settled_purchases >= purchases_to_learn

  // Nothing is known yet about the buyers of an ad that started late.
  has_newcomer =
    ledger.ads.any(days => has_run(days) and not has_run(days.first_items(settled_days)))

  // The tests of each ad protect one whose buyers are slow, and too few to show in the total. Its
  // recent days can only add to the wait, since they'd make its slow buyers look rare.
  wait_days = shortest_wait(if is_learned and not has_newcomer { 0 } else { window }, wait => {
    10 * all_arrived(ledger, settled_days, wait) >= 9 * settled_purchases
      and ledger.ads.all(days => {
        have_most_arrived(days.first_items(settled_days), wait) and have_most_arrived(days, wait)
      })
  })

  median =
    shortest_wait(0, wait => 2 * all_arrived(ledger, settled_days, wait) >= settled_purchases)
  Estimate { wait_days, usual_days: if is_learned { median } else { none }, settled_purchases }
}

// How many of a trial's days, from its start, are at least `age` days before `today`.
pub fn days_aged(today: Day, age: Delay) -> Size { max(today - age + 1, 0) }

fn has_run(days: [Tally]) -> Bool { days.any(tally => tally.spend > 0) }

fn have_most_arrived(days: [Tally], wait: Delay) -> Bool {
  4 * arrived(days, wait) >= 3 * arrived(days, max_delay)
}

fn arrived(days: [Tally], wait: Delay) -> Int {
  claim result == bought_within(days, wait)

  days.sum(tally => tally.arrivals.sum(each => if each.delay <= wait { each.purchases } else { 0 }))
}

fn all_arrived(ledger: Ledger, day_count: Size, wait: Delay) -> Int {
  claim result == ledger.ads.sum(days => bought_within(days.first_items(day_count), wait))

  ledger.ads.sum(days => arrived(days.first_items(day_count), wait))
}

// A binary search. The longest wait is always enough, since no delay is recorded as longer.
inline fn shortest_wait(at_least: Delay, is_enough: fn(Delay) -> Bool) -> Delay {
  var low = at_least, high: Delay = max_delay
  while low < high {
    invariant at_least <= low <= high and (high == max_delay or is_enough(high))

    middle = (low + high) / 2
    if is_enough(middle) { high = middle } else { low = middle + 1 }
  }

  high
}
