// Decides which ads to drop.
import ./compare { Comparison, Judged }
import ./terms { Ad }

pub type Grounds = clearly_worse | trailing

// The comparison's `ad` is the one that was dropped.
pub data Elimination { grounds: Grounds, comparison: Comparison }

// The odds that make one ad clearly worse than one rival. Each further rival is another chance to
// lose by bad luck, so they're multiplied by the number of rivals.
const clear_odds = 20.0

// The odds that are enough to make room at the end of a round.
const trailing_odds = 3.0

// An ad that only trails is dropped if its rivals can fill all of the next round's `places`.
fn grounds_for(evidence: F64, rivals: Size, places: Size) -> Grounds? {
  if evidence >= (clear_odds * F64(rivals)).ln() {
    :clearly_worse
  } else if rivals >= places and evidence >= trailing_odds.ln() {
    :trailing
  } else {
    none
  }
}

spec fn is_from(judged: Judged, comparison: Comparison) -> Bool {
  comparison.ad != comparison.rival and judged.backs(comparison)
}

// Removes the beaten ads from `survivors`, the most plainly beaten first. An ad can only lose to
// one that's still in, since ads that ran on different days can beat each other in a circle.
pub fn eliminate(edit survivors: List<Ad>, judged: Judged, places: Size) -> List<Elimination> {
  require places >= 2, survivors.size >= 1
  claim survivors.size >= 1
  claim every ad in survivors { (old survivors).has(ad) }
  claim every ad in old survivors {
    survivors.has(ad) or result.any(each => each.comparison.ad == ad)
  }

  claim every each in result {
    is_from(judged, each.comparison) and not survivors.has(each.comparison.ad)
  }

  claim if survivors.size == 1 and (old survivors).size > 1 {
    result.last()?.grounds == :clearly_worse
  }

  var dropped = List<Elimination>()
  for comparison in strongest_first(survivors, judged) {
    if not survivors.has(comparison.ad) or not survivors.has(comparison.rival) { continue }
    others = survivors.filter(ad => ad != comparison.ad)
    grounds = grounds_for(comparison.evidence, others.size, places) else break
    survivors = others
    dropped.push(Elimination { grounds, comparison })
  }

  dropped
}

// Compares each ad with each other one, both ways round.
fn strongest_first(ads: [Ad], judged: Judged) -> List<Comparison> {
  claim every comparison in result { is_from(judged, comparison) }

  var comparisons = List<Comparison>()
  for ad in ads {
    for rival in ads {
      if ad != rival { comparisons.push(judged.compare(ad, rival)) }
    }
  }

  comparisons.sort_by(comparison => -comparison.evidence)
  comparisons
}
