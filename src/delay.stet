// Learns how long people take to buy, and so how old a click has to be before it's judged.
//
// Recent clicks have only had time to show their quick buyers, and would make the delay look short.
// So it's learned from the closed days, whose conversion window has ended. Until those say
// enough, the coach waits out the window, unless the trial has past delays to stand in for them.
part delay_specs, delay_proofs

import json { Json }
import ./ledger { Ledger, Tally }
import ./terms { Ad, Day, Delay, PastDelay, PastDelays, Terms, max_delay, purchases_to_learn }

pub data Estimate {
  wait_days: Delay,         // A click is judged once it's this many days old.
  usual_days: Delay?,       // The median delay, or none until it's known.
  settled_purchases: Int,   // Those from closed days. Replies and stored trials use this name.
  from_past: Bool = false,  // Whether the trial's past delays stood in for the whole window.
}

pub Estimate is Json { writes_null = true }

// `today` is the last day that has been reported.
pub fn estimate(ledger: Ledger, today: Day, window: Delay, past: PastDelays? = none) -> Estimate {
  claim result.wait_days == least_wait(ledger, today, window, past)
  claim result.from_past == (past is not none and knows_too_little(ledger, today, window))
  claim result.settled_purchases == bought_on_closed_days(ledger, today, window, max_delay)

  closed_days = days_aged(today, window)
  closed_purchases = Share.of_first_days(ledger, closed_days, max_delay).purchases
  wait_days = shortest_wait(wait => is_enough(ledger, today, window, past, wait))
  proof search_finds_least(ledger, today, window, past, wait_days)
  Estimate {
    wait_days,
    usual_days: if closed_purchases >= purchases_to_learn {
      median(closed_delays(ledger, today, window))
    } else {
      past.map(delays => min(median(as_counts(delays)), window))
    },
    settled_purchases: closed_purchases,
    from_past: past is not none and is_unsure(ledger, closed_days, closed_purchases),
  }
}

// Whether a trial's first `day_count` days are all old enough to judge. This tries just one wait,
// so it's several times quicker than `estimate`.
pub fn can_judge(terms: Terms, ledger: Ledger, today: Day, day_count: Size) -> Bool {
  spec wait = least_wait(ledger, today, terms.window_days, terms.past_delays)
  claim result == (day_count <= count_aged(today, wait))

  age = today - (day_count - 1)
  if day_count == 0 or age >= max_delay { return true }
  if age < 0 { return false }
  proof enough_from_least_on(ledger, today, terms.window_days, terms.past_delays, age)
  is_enough(ledger, today, terms.window_days, terms.past_delays, age)
}

// `wait_ends` calls this for each day ahead, so it reads each purchase only once.
fn is_enough(ledger: Ledger, today: Day, window: Delay, past: PastDelays?, wait: Delay) -> Bool {
  claim result == is_long_enough(ledger, today, window, past, wait)

  closed_days = days_aged(today, window)
  var overall = Share {}
  for at, days in ledger.ads {
    invariant overall.arrived
      == ledger.ads[..at].sum(own => bought_within(own.first_items(closed_days), wait))
    invariant overall.purchases
      == ledger.ads[..at].sum(own => bought_within(own.first_items(closed_days), max_delay))

    // The tests of each ad protect one whose buyers are slow, and too few to show in the total. Its
    // recent days can only add to the wait, since they'd make its slow buyers look rare.
    split = min(closed_days, days.size)
    closed = Share(days[..split], wait)
    so_far = closed.plus(Share(days[split..], wait))
    if not closed.reaches(3, 4) or not so_far.reaches(3, 4) { return false }
    overall = overall.plus(closed)
  }

  overall.reaches(9, 10)
    and (not is_unsure(ledger, closed_days, overall.purchases) or is_cautious(window, past, wait))
}

// Whether the closed days are too little to learn the delay from. They say nothing about the
// buyers of an ad that started late.
fn is_unsure(ledger: Ledger, closed_days: Size, closed_purchases: Int) -> Bool {
  closed_purchases < purchases_to_learn or ledger.ads.any(days => is_newcomer(days, closed_days))
}

// Whether a wait will do while the coach is unsure.
fn is_cautious(window: Delay, past: PastDelays?, wait: Delay) -> Bool {
  claim result
    == if past is some(delays) { covers_past(delays, window, wait) } else { wait >= window }

  if wait >= window { return true }
  delays = past else return false
  Share.of_counts(as_counts(delays), wait).reaches(9, 10)
}

fn median(counts: [DelayCount]) -> Delay {
  shortest_wait(wait => Share.of_counts(counts, wait).reaches(1, 2))
}

// Whether an ad has no purchase, and has run only on unclosed days. Past delays would have it
// judged before its own buyers, who may just be slow, have had the window to come in.
pub fn awaits_first_buyer(terms: Terms, ledger: Ledger, today: Day, ad: Ad) -> Bool {
  claim result == is_spared(terms, ledger, today, ad)

  terms.past_delays is not none
    and ledger.ads.get(ad) is some(days)
    and is_newcomer(days, days_aged(today, terms.window_days))
    and days.all(tally => tally.purchases() == 0)
}

// Like a PastDelay, but a trial's days can add up to more purchases than that holds.
pub data DelayCount { days: Delay, purchases: Int }

fn as_counts(past: [PastDelay]) -> List<DelayCount> {
  past.map(each => DelayCount { days: each.days, purchases: each.purchases })
}

// The purchases from closed days, by rising delay, leaving out the delays that none of them had.
pub fn closed_delays(ledger: Ledger, today: Day, window: Delay) -> List<DelayCount> {
  var counts = [0; max_delay + 1]
  for days in ledger.ads {
    for tally in days.first_items(days_aged(today, window)) {
      for each in tally.arrivals { counts[each.delay] += each.purchases }
    }
  }

  List
    .filled_by(counts.size, days => DelayCount { days, purchases: counts[days] })
    .filter(each => each.purchases > 0)
}

// How many of a trial's days, from its start, are at least `age` days before `today`.
pub fn days_aged(today: Day, age: Delay) -> Size { max(today - age + 1, 0) }

fn is_newcomer(days: [Tally], closed_days: Size) -> Bool {
  has_run(days) and not has_run(days.first_items(closed_days))
}

fn has_run(days: [Tally]) -> Bool { days.any(tally => tally.spend > 0) }

// Some purchases, and how many of them came within a wait.
data Share { arrived: Int = 0, purchases: Int = 0 }

fn Share.new(days: [Tally], wait: Delay) -> Share {
  claim result.arrived == bought_within(days, wait)
  claim result.purchases == bought_within(days, max_delay)

  var share = Share {}
  for tally in days {
    for each in tally.arrivals {
      share.purchases += each.purchases
      if each.delay <= wait { share.arrived += each.purchases }
    }
  }

  share
}

// Every ad's purchases from the trial's first `day_count` days.
fn Share.of_first_days(ledger: Ledger, day_count: Size, wait: Delay) -> Share {
  claim result.arrived == ledger.ads.sum(days => bought_within(days.first_items(day_count), wait))
  claim result.purchases
    == ledger.ads.sum(days => bought_within(days.first_items(day_count), max_delay))

  var share = Share {}
  for days in ledger.ads { share = share.plus(Share(days.first_items(day_count), wait)) }
  share
}

fn Share.of_counts(counts: [DelayCount], wait: Delay) -> Share {
  Share {
    arrived: counts.sum(each => if each.days <= wait { each.purchases } else { 0 }),
    purchases: counts.sum(each => each.purchases),
  }
}

fn Share.plus(self, other: Share) -> Share {
  Share { arrived: @arrived + other.arrived, purchases: @purchases + other.purchases }
}

// Whether at least `part` in `whole` of the purchases came within the wait.
fn Share.reaches(self, part: Int, whole: Int) -> Bool { whole * @arrived >= part * @purchases }

// A binary search. The longest wait is always enough, since no delay is recorded as longer.
inline fn shortest_wait(suffices: fn(Delay) -> Bool) -> Delay {
  var low: Delay = 0, high: Delay = max_delay
  while low < high {
    // `high` is always a wait that will do, and the one before `low` isn't.
    invariant low <= high and (high == max_delay or suffices(high))
    invariant low == 0 or not suffices(low - 1)

    middle = (low + high) / 2
    if suffices(middle) { high = middle } else { low = middle + 1 }
  }

  high
}
