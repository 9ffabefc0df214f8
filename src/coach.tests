import ./ledger { Arrival, Cents, Count, Tally }
import ./samples

// Every ad spends the same on each of `days` days, and its daily purchases take three days to come.
fn steady(days: Size, spend: Cents, daily_purchases: [Count]) -> Ledger {
  Ledger {
    ads: daily_purchases.map(purchases => {
      List.filled(days, Tally { spend, clicks: 99, arrivals: [Arrival { delay: 3, purchases }] })
    }),
  }
}

fn first_round(terms: Terms, ledger: Ledger, today: Day) -> Decision {
  decide(terms, ledger, opening(terms), today)
}

expect [2, 3, 4, 12, 32].map(ads => halvings(ads)) == [1, 2, 2, 4, 5]

test "the first of twelve ads' rounds gets a quarter of the money, or of the year" {
  expect opening(samples.terms(ads: 12, budget: 240_000)).round.last_day == 5
  expect opening(samples.terms(ads: 12, daily: 1)).round.last_day == 91
  expect opening(samples.terms(ads: 12, budget: 1)).round.last_day == 0
}

test "a round runs, waits for its last clicks, and cuts the trailing ads" {
  (terms, ledger) = (samples.terms(ads: 4), steady(5, 2_500, [0, 1, 0, 1]))
  expect first_round(terms, steady(4, 2_500, [0, 1, 0, 1]), 3).action() == :keep_running
  for today in 4..=6 { expect first_round(terms, ledger, today).action() == :wait }

  decision = first_round(terms, ledger, 7)
  expect decision.action() == :begin_round and decision.standing.survivors == [1, 3]
  expect decision.standing.round == Round { number: 2, first_day: 8, last_day: 12, entrants: 2 }
}

test "a clearly worse ad goes in the middle of a round, but only once its clicks are old enough" {
  terms = samples.terms(ads: 3)
  expect first_round(terms, steady(3, 3_000, [0, 30, 30]), 2).action() == :keep_running

  decision = first_round(terms, steady(4, 3_000, [0, 30, 30]), 3)
  expect decision.action() == :drop and decision.standing.phase == :running
  expect decision.eliminations.map(each => each.comparison.days) == [[0]]
}

test "a winner ends the trial with money to spare" {
  standing = first_round(samples.terms(), steady(4, 5_000, [0, 30]), 3).standing
  expect standing.phase == :finished and standing.survivors == [1]
}

test "when the money runs out, a tie waits for every paid click, and keeps an ad that only trails" {
  (terms, ledger) = (samples.terms(ads: 4), steady(6, 4_200, [0, 1, 0, 1]))
  expect first_round(terms, ledger, 7).action() == :wait

  decision = first_round(terms, ledger, 8)
  expect decision.action() == :finish and decision.standing.survivors.size == 4
}

test "money that wasn't spent pays for another round, until the year is up" {
  ledger = steady(10, 4_000, [1, 1])
  expect first_round(samples.terms(), ledger, 12).standing.round
    == Round { number: 2, first_day: 13, last_day: 14, entrants: 2 }
  expect first_round(samples.terms(), ledger, 364).standing.round.last_day == 365
  expect first_round(samples.terms(), ledger, 365).action() == :finish
}

test "stray clicks after a round don't hold up the next one, even if the round ended idle" {
  (terms, idle) = (samples.terms(ads: 4), Tally {})
  var ledger = steady(3, 2_500, [1, 1, 1, 1])
  expect first_round(terms, ledger, 5).action() == :begin_round

  ledger.ads[0].extend([idle, idle, Tally { spend: 1, clicks: 1 }])
  expect first_round(terms, ledger, 5).action() == :begin_round
}
