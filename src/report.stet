// The specialist's daily report, and the checks on its rows and on the ads that it pulls.
import error
import json { Json }
import time { Date }
import ./ledger { Cents, Count, Entry }
import ./terms { Ad, Day, Name, Terms, max_days }

// The totals so far for the clicks that an ad got on one date.
pub data Row { ad: Name, click_date: Date, spend_cents: Cents, clicks: Count, purchases: Count }

// Everything that's known at the end of `through`. A row that's left out hasn't changed.
pub data Report { through: Date, rows: List<Row>, pulled: List<Name>? = none }

pub Report is Json { null_is_none = false }

// Whether a row names this ad and this day of the trial.
pub spec fn Row.is_for(self, terms: Terms, ad: Int, day: Int) -> Bool {
  terms.ads.find(@ad) == ad and time.days_between(terms.starts, @click_date) == day
}

pub spec fn Row.gives(self, terms: Terms, entry: Entry) -> Bool {
  @is_for(terms, entry.ad, entry.day)
    and entry.spend == @spend_cents
    and entry.clicks == @clicks
    and entry.purchases == @purchases
}

spec fn Row.is_valid(self, terms: Terms, through: Date) -> Bool {
  terms.ads.has(@ad)
    and 0 <= time.days_between(terms.starts, @click_date) < 366
    and @click_date <= through
    and (@purchases == 0 or @clicks > 0)
}

pub spec fn Report.has_valid_rows(self, terms: Terms) -> Bool {
  every at, row in @rows {
    row.is_valid(terms, @through) and every earlier in 0..at {
      @rows[earlier].ad != row.ad or @rows[earlier].click_date != row.click_date
    }
  }
}

// Whether an ad has a row on each day in `first..end`, apart from those past the trial's year.
pub spec fn Report.covers(self, terms: Terms, ad: Int, first: Int, end: Int) -> Bool {
  every day in first..min(end, 366) {
    any row in @rows { row.is_for(terms, ad, day) }
  }
}

pub fn Report.entries(self, terms: Terms) -> List<Entry> {
  claim succeeds == @has_valid_rows(terms)
  claim if succeeds {
    result.size == @rows.size
      and ledger.are_distinct(result)
      and every at, row in @rows { row.gives(terms, result[at]) }
  }

  var entries = List<Entry>(), seen = Set<(Ad, Day)>()
  for at, row in @rows {
    invariant entries.size == at and ledger.are_distinct(entries)
    invariant every i in 0..at {
      @rows[i].gives(terms, entries[i]) and @rows[i].is_valid(terms, @through)
    }

    invariant every key: (Ad, Day) { seen.has(key) == ledger.has_entry(entries, key.0, key.1) }

    ad = terms.ads.find(row.ad) else fail invalid("rows[{at}].ad", "isn't in this trial")
    day = terms.day_of(row.click_date)
      else fail invalid("rows[{at}].click_date", "is outside the trial")
    if row.click_date > @through {
      fail invalid("rows[{at}].click_date", "is after the report's date")
    }

    if day >= max_days {
      fail invalid("rows[{at}].click_date", "is after the trial's {max_days} days")
    }

    if row.purchases > 0 and row.clicks == 0 {
      fail invalid("rows[{at}].purchases", "must be 0 on a day with no clicks")
    }

    if seen.has((ad, day)) {
      fail invalid("rows[{at}]", "repeats an earlier row's ad and date")
    }

    seen.add((ad, day))
    entries.push(Entry {
      ad,
      day,
      spend: row.spend_cents,
      clicks: row.clicks,
      purchases: row.purchases,
    })
  }

  entries
}

// Whether these are names of ads that are still in, once each, and at least two others are left.
pub spec fn can_pull(names: [Name], terms: Terms, still_in: [Ad]) -> Bool {
  still_in.count(ad => not is_named(names, terms, ad)) >= 2 and every at, name in names {
    not names[..at].has(name) and any ad in still_in { terms.ads.get(ad) == name }
  }
}

pub spec fn is_named(names: [Name], terms: Terms, ad: Ad) -> Bool {
  ad < terms.ads.size and names.has(terms.ads[ad])
}

// The ads that a report's `pulled` names, in the order of those that were still in before its date.
pub fn ads_to_pull(names: [Name], terms: Terms, still_in: [Ad]) -> List<Ad> {
  proved require every ad in still_in { ad < terms.ads.size }
  claim succeeds == can_pull(names, terms, still_in)
  claim if succeeds {
    every ad: Ad { result.has(ad) == is_named(names, terms, ad) }
  }

  claim if succeeds {
    still_in.count(ad => not result.has(ad)) >= 2
      and every ad: Ad { result.count_of(ad) <= still_in.count_of(ad) }
  }

  for at, name in names {
    if not still_in.any(ad => terms.ads[ad] == name) {
      fail invalid("pulled[{at}]", "isn't an ad that was still in before this date")
    }

    if names[..at].has(name) { fail invalid("pulled[{at}]", "repeats an earlier ad") }
  }

  // A lone ad would win, though its last rival hadn't been clearly worse.
  if still_in.count(ad => not names.has(terms.ads[ad])) < 2 {
    fail invalid("pulled", "must leave at least two ads in the trial")
  }

  still_in.filter(ad => names.has(terms.ads[ad]))
}

pub fn invalid(field: Str, take reason: error.Sentence) -> error.Error {
  error.with_field(error.bad_request(reason), field)
}

// An error's reason is logged, so the ad's name goes in its sentence, which isn't.
pub fn missing_row(ad: Name, date: Date) -> error.Error {
  error.with_sentence(
    invalid("rows", "needs a row for each ad that a plan gave money, on every date"),
    `needs a row for “{ad}” on {date}`,
    [("date", "{date}"), ("ad", ad)],  // The name is filled in last, since it may have braces.
  )
}
