// A trial's figures, by ad and by the day of the click. A report gives running totals, as an ad
// platform does, and the growth between two reports shows how long the new purchases took.
import ./terms { Ad, Day, Delay, max_cents, max_delay }

pub type Cents = Int where 0 <= it <= max_cents
pub type Count = Int where 0 <= it <= 1_000_000_000

// Purchases that were first reported this many days after their click.
pub data Arrival { delay: Delay, purchases: Count }

// What came of one ad's clicks on one day. `arrivals` is in the order they were reported.
pub data Tally { spend: Cents = 0, clicks: Count = 0, arrivals: List<Arrival> = [] }

pub fn Tally.purchases(self) -> Int { @arrivals.sum(arrival => arrival.purchases) }

// A lower total is a refund or a correction, and takes back the latest arrivals first.
fn Tally.set_purchases(edit self, total: Count, delay: Delay) {
  claim @arrivals.sum(arrival => arrival.purchases) == total

  var kept = List<Arrival>(), left = total
  for arrival in @arrivals {
    // An arrival with this same delay is left out here, and so merged into the new one.
    if left > 0 and arrival.delay != delay {
      purchases = min(arrival.purchases, left)
      kept.push(Arrival { delay: arrival.delay, purchases })
      left -= purchases
    }
  }

  if left > 0 { kept.push(Arrival { delay, purchases: left }) }
  @arrivals = kept
}

// One row of a report: the totals so far for an ad's clicks on one day.
pub data Entry { ad: Ad, day: Day, spend: Cents, clicks: Count, purchases: Count }

// The days that a report covers and no earlier report did. They're the same unless a day was
// skipped.
pub data Span { first: Day, last: Day }

// `ads[ad][day]` is a Tally. An ad's list stops at the last day that was reported for it.
pub data Ledger { ads: List<List<Tally>> }

pub fn Ledger.new(ad_count: Size) -> Ledger { Ledger { ads: List.filled(ad_count, List<Tally>()) } }

pub fn Ledger.record(edit self, entry: Entry, covered: Span, window: Delay) {
  require entry.ad < @ads.size, entry.day <= covered.last
  claim @ads.size == (old @ads).size
  claim @ads[entry.ad][entry.day].spend == entry.spend

  edit days = @ads[entry.ad]
  days.grow_to(entry.day + 1, Tally {})
  edit tally = days[entry.day]
  tally.spend = entry.spend
  tally.clicks = entry.clicks
  tally.set_purchases(entry.purchases, arrival_delay(entry.day, covered, window))
}

// A new purchase was made on one of the covered days. This takes the latest, so that a skipped
// report makes the coach wait longer and not judge sooner. It only goes past the conversion window
// if all of those days are past it.
fn arrival_delay(clicked: Day, covered: Span, window: Delay) -> Delay {
  require clicked <= covered.last

  (shortest, longest) = (covered.first - clicked, covered.last - clicked)
  min(longest, if shortest <= window { window } else { max_delay })
}

pub fn Ledger.spent(self) -> Int {
  claim result >= 0

  @ads.sum(days => days.sum(tally => tally.spend))
}
