import ./ledger { Cents, Tally }

fn spending(ads: [List<Cents>]) -> Ledger {
  Ledger { ads: ads.map(days => days.map(spend => Tally { spend })) }
}

test "the odd cents go to the first survivors" {
  expect divide(1_001, 4, [0, 2, 3]) == [334, 0, 334, 333]
  expect divide(1, 3, [1, 2]) == [0, 1, 0]
  expect divide(0, 2, [0, 1]) == [0, 0]
}

test "nothing remains of an overspent budget" {
  expect remaining(100, spending([[30, 30], [39]])) == 1
  expect remaining(100, spending([[30, 30], [41]])) == 0
}

test "paid days end with the spending, or with the budget" {
  expect paid_days(100, Ledger(2)) == 0
  expect paid_days(100, spending([[30, 0, 30, 0], [10]])) == 3
  expect paid_days(100, spending([[30, 30, 30, 30], [40]])) == 2
}
