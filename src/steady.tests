// Trials with no luck in them: each ad has its own first day, and the same buyers on every day from
// then on. So it's known what its clicks will bring in the end, without any rule for the wait.
import random { Rng }
import ./ledger { Count }
import ./report { Row }
import ./samples { row }
import ./trial { Trial }

// `delays` has one for each purchase that a day's clicks bring.
data Habit { first_day: Int, delays: List<Int> }

fn Habit.bought(self, age: Int) -> Count { Count(@delays.count(delay => delay <= age)) }

// Most ads start at once and have only quick buyers, so that the others are lost in the total.
fn draw_habit(edit rng: Rng, window: Int) -> Habit {
  quick = List.filled(rng.between(0, 30), rng.below(2))
  slow = List.filled(if rng.chance(0.3) { rng.between(1, 9) } else { 0 }, rng.between(1, window))
  Habit { first_day: if rng.chance(0.15) { rng.between(1, 12) } else { 0 }, delays: quick + slow }
}

// Returns how many ads were dropped on clicks whose window was still open.
fn play(seed: u64) -> Int {
  var rng = random.new(seed)
  (ads, window) = (rng.between(2, 8), rng.between(1, 10))
  habits = List.filled_by(ads, _ => draw_habit(edit rng, window))
  var trial = Trial(samples.terms(ads, budget: 40_000, daily: 1_000, window))
  var ran = List<(Size, Int)>(), early_drops = 0
  while trial.standing().phase is not :finished {
    today = trial.next_day()
    var rows = List<Row>()
    for ad, cents in trial.allocations() {
      if cents > 0 and today >= habits[ad].first_day {
        ran.push((ad, today))
      } else {
        rows.push(row(ad, today, 0))
      }
    }

    for (ad, day) in ran {
      if today - day <= window { rows.push(row(ad, day, 500, habits[ad].bought(today - day))) }
    }

    samples.record(edit trial, today, rows)
    for each in trial.decisions[today].eliminations {
      (habit, days) = (habits[each.comparison.ad], each.comparison.days)
      for day in days {
        expect 4 * habit.bought(today - day) >= 3 * habit.delays.size
      }

      if days.any(day => today - day < window) { early_drops += 1 }
    }
  }

  early_drops
}

test "no ad is dropped on a day's clicks before three in four of their buyers have come" (
  seed: u64,
) {
  _ = play(seed)
}

test "most of 300 steady trials drop an ad without waiting out the window, and none does so too soon" {
  expect List.filled_by(300, seed => play(u64(seed))).count(drops => drops > 0) > 150
}
