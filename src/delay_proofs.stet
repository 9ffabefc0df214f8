// Facts about the wait that follow from delay_specs.stet. None of this runs.
part of delay

// On the same figures, past delays never lengthen the wait, and only affect it when they stand in.
pub proof fn past_delays_only_shorten(ledger: Ledger, today: Day, window: Delay, past: PastDelays) {
  spec informed = estimate(ledger, today, window, past)
  spec plain = estimate(ledger, today, window, none)
  claim informed.wait_days <= plain.wait_days
  claim informed.from_past or informed.wait_days == plain.wait_days

  enough_from_least_on(ledger, today, window, past, plain.wait_days)
  enough_from_least_on(ledger, today, window, none, informed.wait_days)
}

// A wait that's long enough, when a day less isn't, is the shortest.
proof fn search_finds_least(
  ledger: Ledger,
  today: Day,
  window: Delay,
  past: PastDelays?,
  wait: Delay,
) {
  require is_long_enough(ledger, today, window, past, wait)
  require wait == 0 or not is_long_enough(ledger, today, window, past, wait - 1)
  claim wait == least_wait(ledger, today, window, past)

  enough_from_least_on(ledger, today, window, past, wait)
}

// A wait is long enough exactly if it's at least the shortest one.
proof fn enough_from_least_on(
  ledger: Ledger,
  today: Day,
  window: Delay,
  past: PastDelays?,
  wait: Delay,
) {
  spec least = least_wait(ledger, today, window, past)
  claim is_long_enough(ledger, today, window, past, wait) == (wait >= least)

  if wait >= least { longer_is_enough(ledger, today, window, past, least, wait) }
  prove if wait < least { range_list(0, 90)[wait] == wait }
}

proof fn longer_is_enough(
  ledger: Ledger,
  today: Day,
  window: Delay,
  past: PastDelays?,
  wait: Int,
  longer: Int,
) {
  require wait <= longer, is_long_enough(ledger, today, window, past, wait)
  claim is_long_enough(ledger, today, window, past, longer)

  prove every days in ledger.ads {
    bought_within(days, wait) <= bought_within(days, longer)
      and bought_within(closed_part(days, today, window), wait)
        <= bought_within(closed_part(days, today, window), longer)
  } by {
    more_come_later(closed_part(days, today, window), wait, longer)
  }
}

proof fn more_come_later(days: [Tally], wait: Int, longer: Int) {
  require wait <= longer
  claim bought_within(days, wait) <= bought_within(days, longer)
}

// Rows of zeros make no difference to the wait, or to which ads are spared.
pub proof fn zeros_teach_nothing(terms: Terms, a: Ledger, b: Ledger, today: Day) {
  require a.has_figures_of(b)

  spec window = terms.window_days
  claim least_wait(a, today, window, terms.past_delays)
    == least_wait(b, today, window, terms.past_delays)
  claim every ad: Ad {
    is_spared(terms, a, today, ad) == is_spared(terms, b, today, ad)
  }

  spec past = terms.past_delays
  spec (wait_a, wait_b) = (least_wait(a, today, window, past), least_wait(b, today, window, past))
  enough_for_both(a, b, today, window, past, wait_a)
  enough_for_both(a, b, today, window, past, wait_b)
}

proof fn enough_for_both(
  a: Ledger,
  b: Ledger,
  today: Day,
  window: Delay,
  past: PastDelays?,
  wait: Int,
) {
  require a.has_figures_of(b)
  claim is_long_enough(a, today, window, past, wait) == is_long_enough(b, today, window, past, wait)

  prove every ad in 0..a.ads.size {
    count_alike(a.ads[ad], b.ads[ad], wait)
      and count_alike(
        closed_part(a.ads[ad], today, window),
        closed_part(b.ads[ad], today, window),
        wait,
      )
  } by {
    zeros_count_for_nothing(a.ads[ad], b.ads[ad], wait)
  }
}

spec fn count_alike(days: [Tally], others: [Tally], wait: Int) -> Bool {
  bought_within(days, wait) == bought_within(others, wait)
    and bought_within(days, max_delay) == bought_within(others, max_delay)
    and has_spent(days) == has_spent(others)
}

proof fn zeros_count_for_nothing(days: [Tally], others: [Tally], wait: Int) {
  require ledger.are_alike(days, others)
  claim count_alike(days, others, wait)

  ledger.sums_alike(days, others, tally => bought_within([tally], wait))
}
