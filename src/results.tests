import random
import ./ledger { Cents, Count }
import ./report { Row }
import ./samples { all_after, row }

// The reports are for day 4 and each day after it, and have zeros where they have no row.
fn results_after(terms: Terms, reports: [List<Row>]) -> Results {
  var trial = Trial(terms)
  for at, rows in reports {
    all = samples.with_zeros(rows, trial.next_day(), 4 + at, terms.ads.size)
    samples.record(edit trial, 4 + at, all)
  }

  of_trial(trial)
}

test "a new trial has no result" {
  results = results_after(samples.terms(), [])
  expect results.outcome == :undecided and results.survivors.size == 2
}

test "a reason cites only the days that were shared and old enough" {
  together: List<Row> = [row(0, 0, 5_005, 0), row(1, 0, 5_005, 8)]
  alone = [row(1, 1, 5_000, 3)]
  recent = [row(0, 2, 5_000, 0), row(1, 2, 5_000, 40)]
  results = results_after(samples.terms(), [together + alone + recent])
  expect results.summary == "“B” wins. Every other ad was dropped on clear evidence."
  expect results.eliminations[0].compared_dates == [samples.date(0)]
  expect results.eliminations[0].reason
    == "Clearly worse than “B”. Over 1 day on which both ran, "
      + "“A” spent 50.05 for 0 purchases, and “B” spent 50.05 for 8 purchases. "
      + "That's about 20 times likelier if “B” is better than if they're equal."
}

test "a win owns up to the ads that were cut for trailing" {
  first: List<Row> = [row(0, 0, 900, 0), row(1, 0, 900, 4), row(2, 0, 900, 5)]
  second: List<Row> = [row(1, 5, 900), row(2, 5, 900), row(1, 1, 900, 0), row(2, 1, 900, 40)]
  results = results_after(samples.terms(ads: 3), [first, second])
  expect results.eliminations.map(each => each.grounds) == [:trailing, :clearly_worse]
  expect results.eliminations[0].reason.contains("may have been bad luck")
  expect results.summary.ends_with("1 ad was cut for trailing, which may have been bad luck.")
}

test "a slight lead is a tie, and an ad that never ran is said not to have been compared" {
  rows: List<Row> = [row(0, 0, 50_000, 40), row(1, 0, 50_000, 50), row(2, 0, 0)]
  results = results_after(samples.terms(ads: 3), [rows])
  expect results.outcome == :tie and results.eliminations.is_empty()
  expect results.survivors[0].reason?.contains("“B” spent 500.00 for 50 purchases") == true
  expect results.survivors[2].reason?.contains("couldn't be compared") == true
}

test "totals that favor the dropped ad are explained" {
  sale: List<Row> = [row(0, 0, 9_000, 900), row(1, 0, 1_000, 200)]
  quiet = [row(0, 1, 1_000, 10), row(1, 1, 9_000, 180)]
  results = results_after(samples.terms(), [sale + quiet])
  expect results.eliminations[0].ad == "A"
  expect results.eliminations[0].reason.contains("The totals hide this")
}

test "a tied ad is set beside the survivor that came closest to beating it" {
  rows: List<Row> = [row(0, 0, 40_000, 40), row(1, 0, 40_000, 50), row(2, 0, 40_000, 45)]
  recent = [row(0, 4, 9_000, 70), row(1, 4, 9_000, 1)]
  reasons =
    results_after(samples.terms(ads: 3), [rows + recent]).survivors.map(each => each.reason else "")
  expect reasons[0].ends_with(
    "“A” spent 400.00 for 40 purchases, and “B” spent 400.00 for 50 purchases."
  )
  expect reasons[1].ends_with("and “C” spent 400.00 for 45 purchases.")
}

test "a win doesn't call a cut's evidence weaker, since it can be the stronger" {
  // Ad 0 has two rivals, so odds of 32 only trail. That leaves ad 1 with one, so its 27 are clear.
  rows: List<Row> = [row(0, 0, 5_000, 0), row(1, 0, 4_700, 0), row(2, 0, 5_000, 9)]
  results = results_after(samples.terms(ads: 3), [rows])
  expect results.eliminations.map(each => each.grounds) == [:trailing, :clearly_worse]
  expect results.eliminations[0].reason.contains("about 32 times")
  expect results.eliminations[1].reason.contains("about 27 times")
  expect not results.summary.contains("weaker")
}

test "ads that ran together only on recent days aren't said never to have done so" {
  // Ad 0 used up the budget before ad 1 was approved, and both were left running.
  rows: List<Row> = [row(0, 0, 10_000, 4), row(1, 0, 0), row(0, 3, 500, 1), row(1, 3, 500, 1)]
  results = results_after(samples.terms(budget: 10_000), [rows])
  expect results.outcome == :tie
  for each in results.survivors { expect each.reason?.contains("never ran") == false }
}

test "what a tie says of the days that ads shared is true, whichever days each of them ran" {
  // Days 0 and 1 are old enough to judge, and day 2 isn't. The first cent uses up the budget.
  days: List<Int> = [0, 1, 2]
  ran = List.filled_by(3, _ => days.filter(_ => each(false, true)))
  if ran.all(own => not own.has(0) and not own.has(1)) { return }

  rows =
    List.filled_by(3, ad => days.map(day => row(ad, day, if ran[ad].has(day) { 100 } else { 0 })))
  results = results_after(samples.terms(ads: 3, budget: 1), [rows.flat_map(own => own)])
  expect results.outcome == :tie
  for ad, survivor in results.survivors {
    reason = survivor.reason else ""
    shared = ran[ad].filter(day => ran.count(other => other.has(day)) >= 2)
    expect reason.contains("never ran") == shared.is_empty()
    expect reason.contains("too recent") == (shared == [2])
    expect reason.contains("on which both ran") == shared.any(day => day < 2)
  }
}

// Whether the coach would drop either ad, if these rows' totals were one day's figures.
fn look_decisive(own: [Row], rival: [Row], survivors: Size) -> Bool {
  totals = List.filled_by(2, ad => {
    rows = if ad == 0 { own } else { rival }
    row(ad, 0, Cents(rows.sum(one => one.spend_cents)), Count(rows.sum(one => one.purchases)))
  })

  not results_after(samples.terms(ads: survivors, budget: 1), [totals]).eliminations.is_empty()
}

// Plays a trial of a sale and a quiet day, over which each ad spreads its money unevenly, and some
// ads sell nothing. Returns whether each tied ad's totals had to be explained.
fn check_tied_totals(seed: u64) -> List<Bool> {
  var rng = random.new(seed)
  ads = List.filled_by(rng.between(2, 6), ad => {
    (sale, quiet, rate) = (rng.between(1, 20), rng.between(1, 20), min(rng.below(5), 1))
    [row(ad, 0, 100 * sale, 6 * sale * rate), row(ad, 1, 100 * quiet, quiet * rate)]
  })

  results = results_after(samples.terms(ads: ads.size, budget: 1), [ads.flat_map(own => own[..])])
  if results.outcome is not :tie { return [] }
  results.survivors.map(survivor => {
    reason = survivor.reason else ""
    own = ads.first_where(rows => rows[0].ad == survivor.ad) else panic("it's one of the ads")
    rival = ads.first_where(rows => reason.contains(", and “{rows[0].ad}” spent"))
      else panic("every ad ran on both days")
    needs_explaining = look_decisive(own, rival, results.survivors.size)
    expect reason.contains("The totals mislead") == needs_explaining
    needs_explaining
  })
}

test "a tie explains its totals exactly when they'd settle the matter alone" (seed: u64) {
  _ = check_tied_totals(seed)
}

test "in 500 trials, many tied totals need explaining and many don't" {
  explained = List.filled_by(500, seed => check_tied_totals(u64(seed))).flat_map(each => each)
  expect explained.count(each => each) >= 50 and explained.count(each => not each) >= 50
}

test "totals are explained even if they're more than one day's figures could be" {
  sale: List<Row> = [
    row(0, 0, 100_000_000_000, 1_000_000_000),
    row(1, 0, 1_000_000_000, 10_000_000),
  ]
  quiet = [row(0, 1, 1_000_000_000, 1_000), row(1, 1, 100_000_000_000, 100_000)]
  results = results_after(samples.terms(), [sale + quiet])
  expect results.survivors.count(each => each.reason?.contains("The totals mislead") == true) == 2
}

// Ad 0 is dropped for days 0 and 1. The `later` reports are for day 2 and each day after it.
fn after_early_drop(terms: Terms, later: [List<Row>]) -> Results {
  var trial = Trial(terms)
  first = List.filled_by(2, day => List.filled_by(3, ad => row(ad, day, 900, [1, 9, 9][ad])))
  for day, rows in first + later {
    all = samples.with_zeros(rows, day, day, ads: 3)
    samples.record(edit trial, day, all)
  }

  results = of_trial(trial)
  expect results.eliminations[0].ad == "A" and results.eliminations[0].compared_dates.size == 2
  results
}

test "any drop can be put in doubt, but only by its own dates" {
  informed = samples.terms(ads: 3, daily: 2_700, window: 30, past: all_after(0))
  (terms, later, is_doubted) = each(
    (informed, row(0, 0, 900, 50), true),
    (informed, row(0, 2, 900, 50), false),
    (Terms { ..informed, window_days: 0 }, row(0, 0, 900, 50), true),
    (samples.terms(ads: 3, window: 0), row(0, 0, 900, 50), true),
    (samples.terms(ads: 3, window: 0), row(0, 2, 900, 50), false),
  )

  results = after_early_drop(terms, [[later, row(1, 2, 900), row(2, 2, 900)]])
  expect results.eliminations[0].in_doubt == is_doubted
}

test "a doubt is weighed without the dates on which an ad turns out not to have run" {
  idle: List<Row> = [row(0, 0, 0, 50), row(1, 0, 0, 9), row(2, 0, 0, 9)]
  (later, is_doubted) = each(
    (copy idle[..1], false),
    (idle + [row(0, 1, 900, 9)], true),
    (idle + [row(0, 1, 0, 9)], false),
  )

  terms = samples.terms(ads: 3, daily: 2_700, window: 30, past: all_after(0))
  expect after_early_drop(terms, [later]).eliminations[0].in_doubt == is_doubted
}

test "a doubt comes last in a tie's summary or a win's, and changes neither outcome" {
  (last, outcome, ending) = each(
    (row(1, 2, 1_350, 9), Outcome.tie, "drew on earlier sales."),
    (row(1, 2, 1_350, 90), Outcome.winner, "on clear evidence."),
  )

  terms = samples.terms(ads: 3, budget: 8_100, daily: 2_700, window: 30, past: all_after(0))
  results = after_early_drop(terms, [[last, row(2, 2, 1_350, 9), row(0, 1, 900, 50)], []])
  expect results.outcome == outcome
  expect results.summary.ends_with("{ending} An ad may have been dropped too soon.")
}
