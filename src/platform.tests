// The made-up ad platform that messy.tests runs its trials on.
import random { Rng }
import ./model { Sent }

// It has each ad's rate of purchases, and its true rows so far.
pub data Platform {
  rng: Rng,
  window: Int,
  rates: List<F64>,
  rows: List<Sent> = [],
  has_refunded: Bool = false,
}

// An ad may run when it shouldn't, spend nothing or too much, or get its clicks for nothing.
pub fn Platform.run_ads(edit self, day: Int, plan: [Int]) {
  for ad, cents in plan {
    if cents > 0 or @rng.chance(0.03) {
      spend = max(cents, 1) * [0, 50, 100, 100, 100, 100, 110, 160][@rng.below(8)] / 100
      clicks = if spend == 0 and @rng.chance(0.7) { 0 } else { @rng.between(1, 50) }
      @rows.push(Sent { ad, day, spend, clicks, purchases: 0 })
    }
  }
}

// Adds each of these rows of zeros, unless its ad ran on that day.
pub fn Platform.fill_in(edit self, zeros: [Sent]) {
  for each in zeros {
    if not @rows.any(row => row.ad == each.ad and row.day == each.day) { @rows.push(each) }
  }
}

// Some purchases come after the window, and some purchases and some spending are paid back.
pub fn Platform.settle(edit self, today: Int) {
  for edit row in @rows {
    if row.clicks > 0 and today - row.day <= @window + 2 {
      rate = @rates[row.ad] / if today - row.day <= @window { F64(@window + 1) } else { 20.0 }
      for _ in 0..5 {
        if @rng.chance(rate) { row.purchases += 1 }
      }
    }

    if row.purchases > 0 and @rng.chance(0.02) {
      row.purchases = @rng.below(row.purchases)
      @has_refunded = true
    }

    if @rng.chance(0.002) { row.spend = 0 }
  }
}
