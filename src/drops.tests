import ./compare { Figures }

// Each ad has a list of its daily purchases, with none for a day that it didn't run.
fn dropped(
  ads: [List<Int?>],
  places: Size?,
  spared: [Ad] = [],
  round_start: Day = 0,
) -> List<(Int, Grounds)> {
  judged = Judged {
    ads: ads.map(days => days.map(day => match day {
      some(purchases) => Figures { spend: 1_000, clicks: 100, purchases }
      none => Figures { spend: 0, clicks: 0, purchases: 0 }
    })),
  }

  var survivors = List.filled_by(ads.size, ad => Ad(ad))
  round_end = places.map(count => RoundEnd { first_day: round_start, places: count })
  eliminate(edit survivors, judged, round_end, spared)
    .map(each => (Int(each.comparison.ad), each.grounds))
}

test "a clearly worse ad goes, and more rivals take more evidence" {
  expect dropped([[0], [7]], 2).is_empty()
  expect dropped([[0], [8]], 2) == [(0, :clearly_worse)]
  expect dropped([[0], [8], [8]], 3).is_empty()
  expect dropped([[0], [10], [10]], 3) == [(0, :clearly_worse)]
}

test "trailing ads go worst first, until the rest have places" {
  ads: List<List<Int?>> = [[1], [0], [7], [7]]
  expect dropped(ads, 4).is_empty()
  expect dropped(ads, 3) == [(1, :trailing)]
  expect dropped(ads, 2) == [(1, :trailing), (0, :trailing)]
}

test "until a round ends, only an ad that's clearly worse goes" {
  expect dropped([[1], [0], [7], [7]], none).is_empty()
  expect dropped([[0], [10], [10]], none) == [(0, :clearly_worse)]
}

test "no ad is cut just to make room" {
  expect dropped([[9], [10], [11], [12]], 2).is_empty()
  expect dropped([[0], [0], [0], [0]], 2).is_empty()
}

test "an ad that never ran beside another is kept" {
  expect dropped([[0, none], [none, 99]], 2).is_empty()
}

test "one of three ads that beat each other in a circle survives" {
  expect dropped([[50, none, 0], [0, 50, none], [none, 0, 50]], 2).size < 3
}

test "a spared ad is kept on any evidence, and takes up a place" {
  expect dropped([[0], [99]], 2, spared: [0]).is_empty()
  expect dropped([[1], [0], [7], [7]], 3, spared: [1]) == [(0, :trailing)]
  expect dropped([[0], [1], [99]], 2, spared: [0]) == [(1, :clearly_worse)]
}

test "an ad is only cut for a rival that it has run beside since the round began" {
  ads: List<List<Int?>> = [[0, 0], [7, none], [5, 0]]
  expect dropped(ads, 2, round_start: 1) == [(0, :trailing)]
  expect dropped(ads[..2] + [[1, 0]], 2, round_start: 1).is_empty()
  expect dropped(ads, 2, round_start: 2).is_empty()
}

test "an ad that sat out the round still goes if it's clearly worse, even once a cut lowers the bar" {
  expect dropped([[0, none], [10, 1], [10, 1]], 2, round_start: 1) == [(0, :clearly_worse)]
  expect dropped([[0, none], [8, 5], [none, 0]], 2, round_start: 1)
    == [(2, :trailing), (0, :clearly_worse)]
}
