// A trial's figures, by ad and by the day of the click. A report gives running totals, as an ad
// platform does, and the growth between two reports shows how long the new purchases took.
import ./terms { Ad, Day, Delay, max_cents, max_delay }

pub type Cents = Int where 0 <= it <= max_cents
pub type Count = Int where 0 <= it <= 1_000_000_000

// Purchases that were first reported this many days after their click.
pub data Arrival { delay: Delay, purchases: Count }

// What came of one ad's clicks on one day. `arrivals` is in the order they were reported.
pub data Tally {
  spend: Cents = 0,
  clicks: Count = 0,
  arrivals: List<Arrival> = [],
  lowered: Box<Lowered>? = none,  // It's boxed because few tallies have one.
}

// What's remembered when a report through `day` lowers a total: the arrivals from before it, apart
// from any at the delay that it gives to new purchases. The lower total may have been a typo, so a
// correction for that day starts from these. If the clicks' window had closed, no new buyer is
// expected, so every later report does too.
pub data Lowered { day: Day, arrivals: List<Arrival>, is_closed: Bool = false }

pub fn Tally.purchases(self) -> Int { @arrivals.sum(arrival => arrival.purchases) }

spec fn bought(arrivals: [Arrival]) -> Int { arrivals.sum(arrival => arrival.purchases) }

spec fn bought_after(arrivals: [Arrival], delay: Int) -> Int {
  arrivals.sum(arrival => if arrival.delay == delay { arrival.purchases } else { 0 })
}

// The arrivals that a report through this day starts from.
spec fn Tally.known_on(self, day: Int) -> [Arrival] {
  if @lowered is some(lowered) and (lowered.is_closed or lowered.day == day) {
    lowered.arrivals
  } else {
    @arrivals
  }
}

// Whether `now` is what `was` becomes when a report gives this total, and dates new purchases at
// this delay.
spec fn is_dated(was: [Arrival], now: [Arrival], total: Int, delay: Int) -> Bool {
  opaque

  bought(now) == total
    // Only a higher total adds purchases, and only at this delay.
    and (total > bought(was) or bought_after(now, delay) <= bought_after(was, delay))
    and every other: Delay {
      if other != delay {
        bought_after(now, other) <= bought_after(was, other)
          // The first to be reported keep their dates, as far as the total covers them.
          and every first in 0..=was.size {
            if bought(was[..first]) <= total {
              bought_after(now, other) >= bought_after(was[..first], other)
            }
          }
      }
    }
}

// Whether this is what `was` becomes when a report through `today` gives this total. Purchases that
// it takes back keep their dates for a correction of that report. They do for other reports exactly
// if the window is closed.
spec fn Tally.follows(
  self,
  was: Tally,
  today: Int,
  total: Int,
  delay: Int,
  is_closed: Bool,
) -> Bool {
  opaque

  known = was.known_on(today)
  earlier = known.filter(arrival => arrival.delay != delay)
  is_dated(known, @arrivals, total, delay) and every day: Day {
    is_remembered = total < bought(earlier) and (day == today or is_closed)
    @known_on(day) == if is_remembered { earlier } else { @arrivals }
  }
}

fn Tally.report_purchases(edit self, today: Day, total: Count, delay: Delay, is_closed: Bool) {
  claim @follows(old self, today, total, delay, is_closed)
  claim @spend == old @spend and @clicks == old @clicks

  if @lowered.take() is some(lowered) and (lowered.is_closed or lowered.day == today) {
    @arrivals = lowered.arrivals
  }

  // Purchases at this delay aren't remembered, since a typo on this same date may have made them
  // up. Real ones can only share it at `max_delay`, and would be given that again.
  earlier = @arrivals.filter(arrival => arrival.delay != delay)
  if total < earlier.sum(arrival => arrival.purchases) {
    @lowered = Box.of(Lowered { day: today, arrivals: earlier, is_closed })
  }

  @set_purchases(total, delay)
}

// A lower total is a refund or a correction, and takes back the latest arrivals first.
fn Tally.set_purchases(edit self, total: Count, delay: Delay) {
  claim is_dated(old @arrivals, @arrivals, total, delay)
  claim @spend == old @spend and @clicks == old @clicks and @lowered == old @lowered

  var kept = List<Arrival>(), left = total
  for at, arrival in @arrivals {
    invariant bought(kept) + left == total and bought_after(kept, delay) == 0
    invariant left == 0
      or bought(kept) == bought(@arrivals[..at]) - bought_after(@arrivals[..at], delay)
    invariant every other: Delay {
      if other != delay {
        bought_after(kept, other) <= bought_after(@arrivals[..at], other)
          and (left == 0 or bought_after(kept, other) == bought_after(@arrivals[..at], other))
      }
    }

    invariant every other: Delay {
      every first in 0..=at {
        if other != delay and bought(@arrivals[..first]) <= total {
          bought_after(kept, other) >= bought_after(@arrivals[..first], other)
        }
      }
    }

    invariant left > 0 or bought(@arrivals[..at]) >= total

    // An arrival with this same delay is left out here, and so merged into the new one.
    if left > 0 and arrival.delay != delay {
      purchases = min(arrival.purchases, left)
      kept.push(Arrival { delay: arrival.delay, purchases })
      left -= purchases
    }
  }

  if left > 0 { kept.push(Arrival { delay, purchases: left }) }
  @arrivals = kept
}

// One row of a report: the totals so far for an ad's clicks on one day.
pub data Entry { ad: Ad, day: Day, spend: Cents, clicks: Count, purchases: Count }

// The days that a report covers and no earlier report did. They're the same unless a day was
// skipped.
pub data Span { first: Day, last: Day } where first <= last

// `ads[ad][day]` is a Tally. An ad's list stops at the last day that was reported for it.
pub data Ledger { ads: List<List<Tally>> }

pub fn Ledger.new(ad_count: Size) -> Ledger { Ledger { ads: List.filled(ad_count, List<Tally>()) } }

// An ad's figures for a day, which are all zero until they're reported.
pub spec fn Ledger.at(self, ad: Int, day: Int) -> Tally {
  if 0 <= ad < @ads.size and 0 <= day < @ads[ad].size { @ads[ad][day] } else { Tally {} }
}

// Whether two ledgers have the same figures, though one may have rows of zeros that the other
// lacks.
pub spec fn Ledger.has_figures_of(self, other: Ledger) -> Bool {
  @ads.size == other.ads.size and every ad in 0..@ads.size { are_alike(@ads[ad], other.ads[ad]) }
}

pub spec fn are_alike(days: [Tally], others: [Tally]) -> Bool {
  every day in 0..max(days.size, others.size) {
    (days.get(day) else Tally {}) == (others.get(day) else Tally {})
  }
}

// Rows of zeros add nothing to a sum over an ad's days.
pub proof fn sums_alike(days: [Tally], others: [Tally], amount: fn(Tally) -> Int) {
  require are_alike(days, others), amount(Tally {}) == 0
  claim days.sum(amount) == others.sum(amount)
}

// The delay of a purchase that's new in a report: the longest that it could have had, within the
// window if it could have come within it, and at most 90 days.
spec fn latest_delay(clicked: Int, first: Int, last: Int, window: Int) -> Int {
  if first <= clicked + window <= last { window } else { min(last - clicked, 90) }
}

// Whether this ledger holds the figures of an entry from a report that covered `first` through
// `last`, with the purchases that `was` never had at the latest delay.
pub spec fn Ledger.has_recorded(
  self,
  was: Ledger,
  entry: Entry,
  first: Int,
  last: Int,
  window: Int,
) -> Bool {
  (then, now) = (was.at(entry.ad, entry.day), @at(entry.ad, entry.day))
  delay = latest_delay(entry.day, first, last, window)
  now.spend == entry.spend
    and now.clicks == entry.clicks
    and now.follows(then, last, entry.purchases, delay, is_closed: entry.day + window <= last)
}

// Records a report's entries, which are each for a different ad or day.
pub fn Ledger.record_all(edit self, entries: [Entry], covered: Span, window: Delay) {
  proved require are_distinct(entries)
  claim if entries.is_empty() { identical(self, old self) }
  claim @ads.size == (old @ads).size
  claim every entry in entries {
    @has_recorded(old self, entry, covered.first, covered.last, window)
  }

  claim every ad: Ad {
    every day: Day {
      if not has_entry(entries, ad, day) { @at(ad, day) == (old self).at(ad, day) }
    }
  }

  for at, entry in entries {
    invariant every ad: Ad {
      every day: Day {
        if not has_entry(entries[..at], ad, day) { @at(ad, day) == (old self).at(ad, day) }
      }
    }

    @record(entry, covered, window)
  }
}

pub spec fn has_entry(entries: [Entry], ad: Int, day: Int) -> Bool {
  any entry in entries { entry.ad == ad and entry.day == day }
}

pub spec fn are_distinct(entries: [Entry]) -> Bool {
  every later in 0..entries.size {
    every at in 0..later {
      entries[at].ad != entries[later].ad or entries[at].day != entries[later].day
    }
  }
}

fn Ledger.record(edit self, entry: Entry, covered: Span, window: Delay) {
  require entry.ad < @ads.size, entry.day <= covered.last
  claim @ads.size == (old @ads).size
  claim @has_recorded(old self, entry, covered.first, covered.last, window)
  claim every ad: Ad {
    every day: Day {
      if ad != entry.ad or day != entry.day { @at(ad, day) == (old self).at(ad, day) }
    }
  }

  edit days = @ads[entry.ad]
  days.grow_to(entry.day + 1, Tally {})
  edit tally = days[entry.day]
  tally.spend = entry.spend
  tally.clicks = entry.clicks
  delay = arrival_delay(entry.day, covered, window)
  is_closed = entry.day + window <= covered.last
  tally.report_purchases(covered.last, entry.purchases, delay, is_closed)
}

// A new purchase was made on one of the covered days. This takes the latest, so that a skipped
// report makes the coach wait longer and not judge sooner. It only goes past the conversion window
// if all of those days are past it.
fn arrival_delay(clicked: Day, covered: Span, window: Delay) -> Delay {
  require clicked <= covered.last
  claim result == latest_delay(clicked, covered.first, covered.last, window)

  (shortest, longest) = (covered.first - clicked, covered.last - clicked)
  min(longest, if shortest <= window { window } else { max_delay })
}

pub fn Ledger.spent(self) -> Int {
  claim result >= 0

  @ads.sum(days => days.sum(tally => tally.spend))
}
