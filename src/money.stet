// What's left of the budget, and how a day's money is divided.
import decimal
import ./ledger { Ledger }
import ./terms { Ad, Budget, Day }

// An ad platform can spend more than it was asked to, and then nothing remains.
pub fn remaining(budget: Budget, ledger: Ledger) -> Size {
  claim result == max(budget - ledger.ads.sum(days => days.sum(tally => tally.spend)), 0)

  max(budget - ledger.spent(), 0)
}

// Returns each ad's cents. Survivors get equal shares, which keeps them running on the same days
// and tells them apart soonest.
pub fn divide(cents: Size, ad_count: Size, survivors: [Ad]) -> List<Int> {
  claim result.size == ad_count and result.sum() == cents
  claim every ad, share in result { share >= 0 and (survivors.has(ad) or share == 0) }
  claim every ad in 0..ad_count {
    every other in 0..ad_count {
      if survivors.has(ad) { result[ad] >= result[other] - 1 }
    }
  }

  weights = List.filled_by(ad_count, ad => if survivors.has(ad) { 1 } else { 0 })
  decimal.split_by_weights(cents, weights) else panic("some ad always survives")
}

spec fn spent_on(ledger: Ledger, day: Int) -> Int {
  claim result >= 0

  ledger.ads.sum(days => if 0 <= day < days.size { days[day].spend } else { 0 })
}

// Whether any of the budget was spent on this day: some ad ran, and earlier days hadn't used it up.
pub spec fn is_paid(budget: Int, ledger: Ledger, day: Int) -> Bool {
  opaque

  (any days in ledger.ads { 0 <= day < days.size and days[day].spend > 0 })
    and range_list(0, day).sum(earlier => spent_on(ledger, earlier)) < budget
}

// How many days there are from the start through the last one that spent any of the budget, leaving
// out any after `last_day`. Ads that are left running after the budget is gone don't add to them.
pub fn paid_days(budget: Budget, ledger: Ledger, last_day: Day? = none) -> Size {
  claim every day: Size {
    if day <= (last_day else day) and is_paid(budget, ledger, day) { day < result }
  }

  claim result == 0 or is_paid(budget, ledger, result - 1)
  claim if last_day is some(last) { result <= last + 1 }

  reported = ledger.ads.map(days => days.size).max() else 0
  day_count = if last_day is some(last) { min(reported, last + 1) } else { reported }
  var count = 0, left = Int(budget)
  for day in 0..day_count {
    invariant left == budget - range_list(0, day).sum(earlier => spent_on(ledger, earlier))
    invariant every earlier in count..day { not is_paid(budget, ledger, earlier) }

    spent = ledger.ads.sum(days => if day < days.size { days[day].spend } else { 0 })
    if spent > 0 and left > 0 { count = day + 1 }
    left -= spent
  }

  count
}

pub proof fn zeros_spend_nothing(budget: Int, a: Ledger, b: Ledger) {
  require a.has_figures_of(b)
  claim a.ads.sum(days => days.sum(tally => tally.spend))
    == b.ads.sum(days => days.sum(tally => tally.spend))
  claim every day: Size { is_paid(budget, a, day) == is_paid(budget, b, day) }

  prove every ad in 0..a.ads.size {
    a.ads[ad].sum(tally => tally.spend) == b.ads[ad].sum(tally => tally.spend)
  } by {
    ledger.sums_alike(a.ads[ad], b.ads[ad], tally => tally.spend)
  }

  prove every day: Size { spent_on(a, day) == spent_on(b, day) }
}
