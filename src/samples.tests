// Values that several files' tests start from.
import time { Date }
import ./ledger { Cents, Count }
import ./report { Report, Row }
import ./terms { Ad, Budget, Delay, PastDelay, PastDelays, Terms }

// Day 0 is January 1, 2026, which is long past on a scene's clock.
pub fn date(day: Int) -> Date {
  Date.of(2026, 1, 1)?.plus_days(day) else panic("a test's day is near 2026")
}

// The ads are named ad0, ad1 and so on.
pub fn terms(
  ads: Size = 2,
  budget: Budget = 100_000,
  daily: Budget = 10_000,
  window: Delay = 3,
) -> Terms {
  Terms {
    name: "Boots",
    ads: List.filled_by(ads, ad => "ad{ad}"),
    budget_cents: budget,
    daily_cents: daily,
    starts: date(0),
    window_days: window,
  }
}

// Each pair is a delay and a number of purchases.
pub fn past(counts: [(Delay, Count)]) -> PastDelays {
  counts.map(((days, purchases)) => PastDelay { days, purchases })
}

pub fn row(ad: Ad, day: Int, spend: Cents, purchases: Count = 0) -> Row {
  Row { ad: "ad{ad}", click_date: date(day), spend_cents: spend, clicks: 100, purchases }
}

pub fn report(day: Int, rows: [Row]) -> Report { Report { through: date(day), rows } }

// Adds a row of zeros for each ad and each day from `first` through `last` that has none.
pub fn with_zeros(rows: [Row], first: Int, last: Int, ads: Size = 2) -> List<Row> {
  var all = copy rows
  for day in first..=last {
    for ad in 0..ads {
      zeros = Row { ..row(ad, day, 0), clicks: 0 }
      if not rows.any(each => each.ad == zeros.ad and each.click_date == zeros.click_date) {
        all.push(zeros)
      }
    }
  }

  all
}
