// Decides which ads to drop. A comparison's evidence is the logarithm of its odds.
import ./compare { Comparison, Judged }
import ./ledger { Ledger }
import ./terms { Ad, Day }

pub type Grounds = clearly_worse | trailing

// The comparison's `ad` is the one that was dropped.
pub data Elimination { grounds: Grounds, comparison: Comparison }

// The odds that make one ad clearly worse than one rival. Each further rival is another chance to
// lose by bad luck, so they're multiplied by the number of rivals.
const clear_odds = 20.0

// The odds that are enough to make room at the end of a round.
const trailing_odds = 3.0

// The odds at which the figures are as likely if the two ads are equal as if the rival is better.
const even_odds = 1.0

// The end of a round that began on `first_day`, when the next has this many places.
pub data RoundEnd { first_day: Day, places: Size } where places >= 2

// An ad that only trails is cut at a round's end, if its rivals can fill all the places, and it has
// been compared on a day of that round or later. It has already survived the days before.
fn grounds_for(comparison: Comparison, rivals: Size, round_end: RoundEnd?) -> Grounds? {
  claim (result == :clearly_worse) == is_clear(comparison.evidence, rivals)
  claim if result == :trailing {
    comparison.evidence >= (3.0).ln()
      and round_end is some(end)
      and rivals >= end.places
      and is_since(comparison, end.first_day)
  }

  if is_clearly_worse(comparison.evidence, rivals) { return :clearly_worse }
  end = try round_end
  trails = rivals >= end.places and comparison.evidence >= trailing_odds.ln()
  if trails and comparison.days.any(day => day >= end.first_day) { :trailing } else { none }
}

pub spec fn is_since(comparison: Comparison, first_day: Int) -> Bool {
  any day in comparison.days { day >= first_day }
}

pub fn is_clearly_worse(evidence: F64, rivals: Size) -> Bool {
  evidence >= (clear_odds * F64(rivals)).ln()
}

// Whether the figures for a drop's dates have changed so much that they now tell against it.
pub fn Elimination.is_in_doubt(self, ledger: Ledger) -> Bool {
  @comparison.weigh_again(ledger) < even_odds.ln()
}

// The figures here are README.md's, and not the constants above, so that a slip in one is caught.
pub spec fn is_clear(evidence: F64, rivals: Int) -> Bool {
  Size.of(rivals) is some(count) and evidence >= (20.0 * F64(count)).ln()
}

// Whether an ad with this many rivals had the evidence against it that its label needs. With no
// places to fill, no ad can go for trailing.
pub spec fn Elimination.is_earned(self, rivals: Int, places: Int?) -> Bool {
  evidence = @comparison.evidence
  match @grounds {
    :clearly_worse => is_clear(evidence, rivals)
    :trailing => evidence >= (3.0).ln()
      and not is_clear(evidence, rivals)
      and places is some(count)
      and rivals >= count
  }
}

pub spec fn times_dropped(eliminations: [Elimination], ad: Int) -> Int {
  eliminations.count(each => each.comparison.ad == ad)
}

// Whether the last of these eliminations was on clear evidence, and in favor of this ad.
pub spec fn is_won_by(eliminations: [Elimination], winner: Ad) -> Bool {
  eliminations.last() is some(last)
    and last.grounds is :clearly_worse
    and last.comparison.rival == winner
}

spec fn is_from(judged: Judged, comparison: Comparison) -> Bool {
  comparison.ad != comparison.rival and judged.backs(comparison)
}

// Whether the judged days fail to show that `ad` is clearly worse than `rival`.
pub spec fn holds_up(judged: Judged, ad: Ad, rival: Ad, rivals: Int) -> Bool {
  opaque

  any comparison: Comparison {
    comparison.is_between(ad, rival)
      and judged.backs(comparison)
      and not is_clear(comparison.evidence, rivals)
  }
}

// Removes the beaten ads from `survivors`, the most plainly beaten first. An ad can only lose to
// one that's still in, since ads that ran on different days can beat each other in a circle.
// A `spared` ad is never removed, but still counts as a rival. On a day with no `round_end`, only
// an ad that's clearly worse goes.
pub fn eliminate(
  edit survivors: List<Ad>,
  judged: Judged,
  round_end: RoundEnd?,
  spared: [Ad],
) -> List<Elimination> {
  require survivors.size >= 1
  proved require every ad: Ad { survivors.count_of(ad) <= 1 }
  claim survivors.size >= 1
  claim every ad in survivors { (old survivors).has(ad) }
  claim every ad in old survivors {
    survivors.has(ad) or result.any(each => each.comparison.ad == ad)
  }

  claim every each in result {
    is_from(judged, each.comparison) and not survivors.has(each.comparison.ad)
  }

  claim if survivors.size == 1 and (old survivors).size > 1 { is_won_by(result, survivors[0]) }
  claim every at, each in result {
    each.is_earned((old survivors).size - at - 1, round_end?.places)
  }

  claim every each in result {
    each.grounds is not :trailing
      or (round_end is some(end) and is_since(each.comparison, end.first_day))
  }

  claim survivors.size + result.size == (old survivors).size
  claim every ad: Ad {
    survivors.count_of(ad) + times_dropped(result, ad) == (old survivors).count_of(ad)
  }

  claim every each in result { not spared.has(each.comparison.ad) }
  claim every each in result { (old survivors).has(each.comparison.rival) }

  // No other ad is kept if it's clearly worse than another survivor.
  claim every ad in survivors {
    every rival in survivors {
      if ad != rival and not spared.has(ad) { holds_up(judged, ad, rival, survivors.size - 1) }
    }
  }

  var dropped = List<Elimination>()
  comparisons = strongest_first(survivors, judged)

  // Each drop lowers the bar, so an ad that couldn't be cut may now be clearly worse.
  while first_beaten(comparisons, survivors, round_end, spared) is some(beaten) {
    invariant survivors.size + dropped.size == (old survivors).size
    invariant every i, each in dropped {
      each.is_earned((old survivors).size - i - 1, round_end?.places)
    }

    invariant every ad: Ad {
      survivors.count_of(ad) + times_dropped(dropped, ad) == (old survivors).count_of(ad)
    }

    proof removes_one(survivors, beaten.comparison.ad)
    survivors = survivors.filter(ad => ad != beaten.comparison.ad)
    dropped.push(beaten)
  }

  prove every each in comparisons {
    if survivors.has(each.ad) and survivors.has(each.rival) and not spared.has(each.ad) {
      not is_clear(each.evidence, survivors.size - 1)
    }
  }

  prove every each in comparisons {
    if survivors.has(each.ad) and survivors.has(each.rival) and not spared.has(each.ad) {
      holds_up(judged, each.ad, each.rival, survivors.size - 1)
    }
  }

  dropped
}

// The first of these comparisons that gives grounds to drop one survivor for another.
fn first_beaten(
  comparisons: [Comparison],
  survivors: [Ad],
  round_end: RoundEnd?,
  spared: [Ad],
) -> Elimination? {
  for comparison in comparisons {
    if spared.has(comparison.ad) { continue }
    if not survivors.has(comparison.ad) or not survivors.has(comparison.rival) { continue }
    grounds = grounds_for(comparison, survivors.size - 1, round_end) else continue
    return Elimination { grounds, comparison }
  }

  none
}

proof fn removes_one(ads: [Ad], gone: Ad) {
  claim ads.filter(ad => ad != gone).size + ads.count_of(gone) == ads.size
}

spec fn has_pair(comparisons: [Comparison], ad: Ad, rival: Ad) -> Bool {
  any each in comparisons { each.is_between(ad, rival) }
}

// Compares each ad with each other one, both ways round.
fn strongest_first(ads: [Ad], judged: Judged) -> List<Comparison> {
  claim every comparison in result { is_from(judged, comparison) }
  claim every ad in ads {
    every rival in ads {
      if ad != rival { has_pair(result, ad, rival) }
    }
  }

  claim every later in 0..result.size {
    every at in 0..later {
      every bar: F64 {
        if result[later].evidence >= bar { result[at].evidence >= bar }
      }
    }
  }

  var comparisons = List<Comparison>()
  for at, ad in ads {
    invariant every done in ads[..at] {
      every other in ads {
        if done != other { has_pair(comparisons, done, other) }
      }
    }

    for rival in ads {
      if ad != rival { comparisons.push(judged.compare(ad, rival)) }
    }
  }

  comparisons.sort_by(comparison => -comparison.evidence)
  comparisons
}
