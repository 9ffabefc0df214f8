// The sample trial that every file's tests start from. Its ads are A, B and so on, and it starts on
// January 1, 2024. Here both are counted from 0, as the coach counts them.
import time { Date }
import ./ledger { Cents, Count }
import ./report { Report, Row }
import ./terms { Ad, Budget, Delay, Name, PastDelay, PastDelays, Terms }
import ./trial { Trial }

pub fn date(day: Int) -> Date {
  Date.of(2024, 1, 1)?.plus_days(day) else panic("a test's day is near 2024")
}

pub fn name(ad: Int) -> Text { "ABCDEFGHIJKL"[ad..ad + 1] }

pub fn terms(
  ads: Size = 2,
  budget: Budget = 100_000,
  daily: Budget = 10_000,
  window: Delay = 3,
  past: PastDelays? = none,
) -> Terms {
  Terms {
    name: "Boots",
    ads: List.filled_by(ads, ad => name(ad)),
    budget_cents: budget,
    daily_cents: daily,
    starts: date(0),
    window_days: window,
    past_delays: past,
  }
}

// Each pair is a delay and a number of purchases.
pub fn past(counts: [(Delay, Count)]) -> PastDelays {
  counts.map(((days, purchases)) => PastDelay { days, purchases })
}

// Just enough past buyers, who all took this many days.
pub fn all_after(days: Delay) -> PastDelays { past([(days, 20)]) }

pub fn row(ad: Ad, day: Int, spend: Cents, purchases: Count = 0) -> Row {
  Row { ad: name(ad), click_date: date(day), spend_cents: spend, clicks: 100, purchases }
}

pub fn report(day: Int, rows: [Row]) -> Report { Report { through: date(day), rows } }

// Records a report as soon as its day has ended.
pub fn record(edit trial: Trial, day: Int, rows: [Row], pulled: List<Name>? = none) {
  trial.record(Report { through: date(day), rows, pulled }, date(day + 1).start_of_day())
}

// Adds a row of zeros for each ad and each day from `first` through `last` that has none.
pub fn with_zeros(rows: [Row], first: Int, last: Int, ads: Size = 2) -> List<Row> {
  var all = copy rows
  for day in first..=last {
    for ad in 0..ads {
      zeros = Row { ..row(ad, day, 0), clicks: 0 }
      if not rows.any(each => each.ad == zeros.ad and each.click_date == zeros.click_date) {
        all.push(zeros)
      }
    }
  }

  all
}
