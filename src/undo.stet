// What it takes to put a trial back as it was. A report seldom changes old days, so this is much
// smaller to hold and to save than a copy of the ledger.
import ./ledger { Ledger, Tally }
import ./terms { Ad }

// One ad's tallies as they were, apart from those of its first `same_days`, which haven't changed.
pub data Tail { same_days: Size, tallies: List<Tally> }

// `once_funded` is the trial's own, as it was.
pub data Undo { ads: List<Tail>, once_funded: List<Ad> = [] }

// Whether this turns the ledger `now` into `was`.
pub spec fn Undo.restores(self, now: Ledger, was: Ledger) -> Bool {
  opaque

  @ads.size == now.ads.size and was.ads.size == now.ads.size and every ad, each in @ads {
    was.ads[ad] == now.ads[ad].first_items(each.same_days) + each.tallies
  }
}

pub fn Undo.new(was: Ledger, now: Ledger, take once_funded: List<Ad>) -> Undo {
  require was.ads.size == now.ads.size
  claim result.restores(now, was) and result.once_funded == once_funded

  Undo { ads: List.filled_by(was.ads.size, ad => tail(was.ads[ad], now.ads[ad])), once_funded }
}

fn tail(was: [Tally], now: [Tally]) -> Tail {
  claim now.first_items(result.same_days) + result.tallies == was

  var same_days = 0
  while same_days < min(was.size, now.size) and was[same_days] == now[same_days] { same_days += 1 }
  Tail { same_days, tallies: was[same_days..] }
}

pub fn Undo.applied_to(self, now: Ledger) -> Ledger {
  require @ads.size == now.ads.size
  claim every was: Ledger { @restores(now, was) == identical(result, was) }

  Ledger {
    ads: List.filled_by(now.ads.size, ad => {
      now.ads[ad].first_items(@ads[ad].same_days) + @ads[ad].tallies
    }),
  }
}
