// What the wait has to be, which delay.stet's code is proved to find. None of this runs. It has its
// own figures and its own sums, so that one slip can't change both.
part of delay

// The shortest wait that's long enough.
pub spec fn least_wait(ledger: Ledger, today: Day, window: Delay, past: PastDelays?) -> Int {
  opaque

  claim 0 <= result <= 90

  range_list(0, 90).find_where(wait => is_long_enough(ledger, today, window, past, wait)) else 90
}

spec fn is_long_enough(
  ledger: Ledger,
  today: Day,
  window: Delay,
  past: PastDelays?,
  wait: Int,
) -> Bool {
  plays_safe = if past is some(delays) { covers_past(delays, window, wait) } else { wait >= window }

  closed = bought_on_closed_days(ledger, today, window, max_delay)
  10 * bought_on_closed_days(ledger, today, window, wait) >= 9 * closed
    and (plays_safe or not knows_too_little(ledger, today, window))
    and every days in ledger.ads {
      own_closed = closed_part(days, today, window)
      4 * bought_within(days, wait) >= 3 * bought_within(days, max_delay)
        and 4 * bought_within(own_closed, wait) >= 3 * bought_within(own_closed, max_delay)
    }
}

spec fn knows_too_little(ledger: Ledger, today: Day, window: Delay) -> Bool {
  bought_on_closed_days(ledger, today, window, max_delay) < 20 or any days in ledger.ads {
    has_spent(days) and not has_spent(closed_part(days, today, window))
  }
}

// Whether 9 in 10 past purchases came within `wait`. A delay past the window counts as the window.
spec fn covers_past(past: [PastDelay], window: Delay, wait: Int) -> Bool {
  10 * past.sum(each => if min(each.days, window) <= wait { each.purchases } else { 0 })
    >= 9 * past.sum(each => each.purchases)
}

// Whether a trial has past delays, and this ad has run only on unclosed days and has no purchase.
pub spec fn is_spared(terms: Terms, ledger: Ledger, today: Int, ad: Int) -> Bool {
  opaque

  terms.past_delays is not none
    and is_untried(ledger, terms.window_days, today, ad)
    and any tally in ledger.ads[ad] { tally.spend > 0 }
}

// Whether one of the ledger's ads has no purchase, and hasn't run on a closed day.
pub spec fn is_untried(ledger: Ledger, window: Int, today: Int, ad: Int) -> Bool {
  0 <= ad < ledger.ads.size and every day, tally in ledger.ads[ad] {
    tally.arrivals.sum(each => each.purchases) == 0 and (tally.spend == 0 or day + window > today)
  }
}

spec fn bought_on_closed_days(ledger: Ledger, today: Day, window: Delay, wait: Int) -> Int {
  ledger.ads.sum(days => bought_within(closed_part(days, today, window), wait))
}

// Those of an ad's days whose window has ended.
spec fn closed_part(days: [Tally], today: Day, window: Delay) -> [Tally] {
  days.first_items(count_aged(today, window))
}

// How many of a trial's days are at least `age` days before `today`.
spec fn count_aged(today: Int, age: Int) -> Int { max(today - age + 1, 0) }

spec fn bought_within(days: [Tally], wait: Int) -> Int {
  days.sum(tally => tally.arrivals.sum(each => if each.delay <= wait { each.purchases } else { 0 }))
}

spec fn has_spent(days: [Tally]) -> Bool {
  any tally in days { tally.spend > 0 }
}
