// What the specialist fixes when she opens a trial, and the trial's calendar.
import json { Json }
import time { Date }
import ./ledger { Count }

pub const max_ads = 32
pub const max_cents = 100_000_000_000

// The longest conversion window that the search platforms offer.
pub const max_delay = 90

// Ads may run for this many days from the start. Reports of late purchases can go on after that.
pub const max_days = 366

// A day of a trial, counted from 0 at its start.
pub type Day = Int where 0 <= it <= 1_000_000

// An ad's position in its trial's `ads`.
pub type Ad = Size

pub type Name = Text
  where it.size <= 200 and not it.is_blank(), "must be 1 to 200 bytes, and not blank"

pub type AdNames = List<Name>
  where 2 <= it.size <= max_ads and are_distinct(it), "must be 2 to 32 different names"

pub type Budget = Int where 1 <= it <= max_cents

// Whole days from a click to its purchase.
pub type Delay = Int where 0 <= it <= max_delay

// It takes this many purchases to say how long buyers take.
pub const purchases_to_learn = 20

// How many purchases from before the trial came this many days after their click.
pub data PastDelay { days: Delay, purchases: Count }

pub type PastDelays = List<PastDelay>
  where are_usable(it), "must give each number of days once, and total at least 20 purchases"

pub type StartDate = Date where 2000 <= it.year <= 2999, "must be in the years 2000 to 2999"
pub type UtcOffset = Int where -720 <= it <= 840

pub data Terms {
  name: Name,
  ads: AdNames,
  budget_cents: Budget,
  daily_cents: Budget,
  starts: StartDate,
  window_days: Delay = 30,  // How long after a click the ad account still credits a purchase.
  utc_offset_minutes: UtcOffset = 0,  // The ad account's time zone, which says when a day is over.
  past_delays: PastDelays? = none,
}

pub Terms is Json { null_is_none = false }

fn are_usable(past: [PastDelay]) -> Bool {
  Set.of(past.map(each => each.days)).size == past.size
    and past.sum(each => each.purchases) >= purchases_to_learn
}

fn are_distinct(names: [Name]) -> Bool { Set.of(names).size == names.size }

// Returns none if the date is before the trial's start, or thousands of years after it.
pub fn Terms.day_of(self, date: Date) -> Day? { Day.of(time.days_between(@starts, date)) }

pub fn Terms.date_of(self, day: Int) -> Date {
  claim time.days_between(@starts, result) == day

  @starts.plus_days(day) else panic("a trial's days end before the year 9999")
}

// Whether this date has ended in the ad account's time zone.
pub fn Terms.has_ended(self, date: Date, now: Moment) -> Bool {
  date < time.date(now + 1m * @utc_offset_minutes)
}
