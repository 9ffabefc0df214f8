// Whole trials against a made-up market whose true rates are known. Weekends sell less, a purchase
// takes about four days, and the platform spends within a tenth of what it's told to.
import random
import ./ledger { Cents, Count }
import ./report { Row }
import ./samples
import ./terms { Delay, PastDelays }
import ./trial { Trial }

// An ad's chance of a purchase from each 50-cent click, and the days that its buyers add to the
// delay.
data Truth { rate: F64, extra_days: Int = 0 }

// One ad's clicks on one day, and the days on which they lead to purchases.
data Clicks { row: Row, bought_on: List<Int> }

fn buy_clicks(edit rng: random.Rng, ad: Size, day: Int, cents: Int, truth: Truth) -> Clicks {
  count = cents * rng.between(90, 110) / 100 / 50
  var bought_on = List<Int>()
  for _ in 0..count {
    if rng.chance(truth.rate * if day % 7 >= 5 { 0.5 } else { 1.2 }) {
      var delay = truth.extra_days
      while delay < 21 and rng.chance(0.8) { delay += 1 }
      bought_on.push(day + delay)
    }
  }

  Clicks { row: Row { ..samples.row(ad, day, Cents(count * 50)), clicks: Count(count) }, bought_on }
}

// Follows the coach's plans, with 6,000.00 to spend at 240.00 a day, until it finishes.
fn play(seed: Int, truths: [Truth], past_delays: PastDelays? = none) -> Trial {
  terms = samples.terms(truths.size, budget: 600_000, daily: 24_000, window: 21, past: past_delays)
  var trial = Trial(terms)
  var rng = random.new(u64(seed)), past = List<Clicks>()
  while trial.standing().phase is not :finished {
    (day, plan) = (trial.next_day(), trial.allocations())
    expect day < 200
    expect plan.sum() <= max(600_000 - past.sum(each => each.row.spend_cents), 0)
    for ad, cents in plan {
      if cents > 0 { past.push(buy_clicks(edit rng, ad, day, cents, truths[ad])) }
    }

    rows = past
      .filter(each => each.row.click_date == samples.date(day) or each.bought_on.has(day))
      .map(each => Row { ..each.row, purchases: Count(each.bought_on.count(on => on <= day)) })
    samples.record(edit trial, day, rows)
  }

  trial
}

// Plays 200 trials of ad 0 against eleven ordinary ads.
fn trials_with(first: Truth, past_delays: PastDelays?) -> List<Trial> {
  var truths = List.filled(12, Truth { rate: 0.04 })
  truths[0] = first
  List.filled_by(200, seed => play(seed, truths, past_delays))
}

fn survivors_with(first: Truth, past_delays: PastDelays? = none) -> List<List<Size>> {
  trials_with(first, past_delays).map(trial => trial.standing().survivors)
}

test "an ad that's twice as good usually wins, and is hardly ever dropped" {
  ends = survivors_with(Truth { rate: 0.08 })
  expect ends.count(ads => ads == [0]) >= 160
  expect ends.count(ads => not ads.has(0)) <= 4
}

test "twelve equal ads seldom have a winner" {
  expect survivors_with(Truth { rate: 0.04 }).count(ads => ads.size == 1) <= 10
}

test "two equal ads have a winner in at most one trial in ten" {
  truths = List.filled(2, Truth { rate: 0.04 })
  sizes = List.filled_by(200, seed => play(seed, truths).standing().survivors.size)
  expect sizes.count(size => size == 1) <= 20
}

test "the best ad isn't dropped for having slow buyers" {
  ends = survivors_with(Truth { rate: 0.08, extra_days: 12 })
  expect ends.count(ads => not ads.has(0)) <= 4
}

test "an ad that's a quarter better is seldom dropped" {
  ends = survivors_with(Truth { rate: 0.05 })
  expect ends.count(ads => not ads.has(0)) <= 20
}

test "the market's delay is learned" {
  // Half of its purchases come within 3 days, and nine in ten within 10.
  last = play(1, List.filled(12, Truth { rate: 0.04 })).decisions.last() else panic("it was played")
  expect last.delay.usual_days is some(2..=3) and 10 <= last.delay.wait_days <= 12
}

// The delays of about 1,000 of an ordinary ad's buyers.
fn known_delays() -> PastDelays {
  samples.past(List.filled_by(22, days => {
    (Delay(days), Count((200.0 * (0.8).pow(F64(days))).to_int_clamped(0, 200)))
  }))
}

test "past delays find an ad that's twice as good as often, and days sooner" {
  set_time_limit(120s)

  best = Truth { rate: 0.08 }
  (informed, plain) = (trials_with(best, known_delays()), trials_with(best, none))
  expect informed.count(trial => trial.standing().survivors == [0]) >= 160
  expect informed.count(trial => not trial.standing().survivors.has(0)) <= 4
  expect informed.sum(trial => trial.next_day() + 5) <= plain.sum(trial => trial.next_day())
}

test "past delays seldom give twelve equal ads a winner" {
  expect survivors_with(Truth { rate: 0.04 }, known_delays()).count(ads => ads.size == 1) <= 10
}

test "the best ad is seldom dropped for having slower buyers than the past's" {
  ends = survivors_with(Truth { rate: 0.08, extra_days: 12 }, known_delays())
  expect ends.count(ads => not ads.has(0)) <= 4
}
