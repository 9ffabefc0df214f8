import ./terms { max_cents }

// Each pair is a day's spending and purchases.
fn compared(own: [(Cents, Count)], rival: [(Cents, Count)]) -> Comparison {
  ads = [own, rival].map(days => days.map(((spend, purchases)) => Figures {
    spend,
    clicks: 50,
    purchases,
  }))

  Judged { ads }.compare(0, 1)
}

test "five purchases to none, worked by hand" {
  // The mean of (10/9)^5, (6/5)^5, (4/3)^5, (3/2)^5 and (5/3)^5.
  expect compared([(100, 0)], [(100, 5)]).evidence.exp().to_fixed(3) == "5.770"
  expect compared([(100, 5)], [(100, 0)]).evidence < 0.0
}

test "more purchases for as much more money is no evidence" {
  expect compared([(100, 100)], [(300, 300)]).evidence < 0.0
}

test "spending more on the day of a sale is no evidence" {
  comparison = compared([(900, 9), (100, 20)], [(100, 1), (900, 180)])
  expect comparison.totals == Totals { spend_cents: 1_000, clicks: 100, purchases: 29 }
  expect comparison.rival_totals == Totals { spend_cents: 1_000, clicks: 100, purchases: 181 }
  expect comparison.evidence < 0.0
}

test "a day on which only one ran changes nothing" (alone: (Cents, Count)) {
  plain = compared([(0, 0), (100, 2), (0, 0)], [(0, 0), (100, 7)])
  expect plain.days == [1]
  expect compared([alone, (100, 2), (0, 3)], [(0, 0), (100, 7), alone, alone]) == plain
}

test "ads that never ran together give no evidence" {
  comparison = compared([(100, 0)], [(0, 0), (100, 90)])
  expect comparison.days.is_empty() and comparison.evidence == 0.0
}

test "the evidence is always a number, and never against both ads" (
  own: [(Cents, Count)],
  rival: [(Cents, Count)],
) {
  (against_own, against_rival) = (compared(own, rival).evidence, compared(rival, own).evidence)
  expect against_own.is_finite() and min(against_own, against_rival) < 0.01
}

expect compared([(max_cents, 0)], [(1, 1_000_000_000)]).evidence.is_finite()
