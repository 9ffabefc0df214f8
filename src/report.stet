// The specialist's daily report, and the checks on its rows.
import error
import json { Json }
import time { Date }
import ./ledger { Cents, Count, Entry }
import ./terms { Ad, Day, Name, Terms, max_days }

// The totals so far for the clicks that an ad got on one date.
pub data Row { ad: Name, click_date: Date, spend_cents: Cents, clicks: Count, purchases: Count }

// Everything that's known at the end of `through`. A row that's left out hasn't changed.
pub data Report is Json { through: Date, rows: List<Row> }

pub fn Report.entries(self, terms: Terms) -> List<Entry> {
  var entries = List<Entry>(), seen = Set<(Ad, Day)>()
  for at, row in @rows {
    ad = terms.ads.find(row.ad) else fail invalid("rows[{at}].ad", "isn't in this trial")
    day = terms.day_of(row.click_date)
      else fail invalid("rows[{at}].click_date", "is outside the trial")
    if row.click_date > @through {
      fail invalid("rows[{at}].click_date", "is after the report's date")
    }

    if day >= max_days {
      fail invalid("rows[{at}].click_date", "is after the trial's {max_days} days")
    }

    if row.purchases > 0 and row.clicks == 0 {
      fail invalid("rows[{at}].purchases", "must be 0 on a day with no clicks")
    }

    if seen.has((ad, day)) {
      fail invalid("rows[{at}]", "repeats an earlier row's ad and date")
    }

    seen.add((ad, day))
    entries.push(Entry {
      ad,
      day,
      spend: row.spend_cents,
      clicks: row.clicks,
      purchases: row.purchases,
    })
  }

  entries
}

pub fn invalid(field: Str, take reason: error.Sentence) -> error.Error {
  error.with_field(error.bad_request(reason), field)
}
