// What the client is told: a winner or a tie, why each ad was dropped, and which were pulled.
import json { Json }
import time { Date }
import ./coach { Decision }
import ./compare { Comparison, Judged, Totals }
import ./delay
import ./drops { Elimination, Grounds }
import ./ledger { Ledger }
import ./terms { Ad, Terms }
import ./trial { Trial }
import ./wording

pub type Outcome = undecided | winner | tie

// Only an ad in a tie has a reason.
pub data Survivor { ad: Text, reason: Text? = none }

pub data Dropped {
  ad: Text,
  date: Date,
  grounds: Grounds,
  reason: Text,
  rival: Text,
  compared_dates: List<Date>,
  totals: Totals,
  rival_totals: Totals,
  in_doubt: Bool,
}

pub data Pulled { ad: Text, date: Date }

pub data Results {
  name: Text,
  outcome: Outcome,
  summary: Text,
  survivors: List<Survivor>,
  eliminations: List<Dropped>,
  pulled: List<Pulled>,
}

pub Results is Json { writes_null = true }

// Whether this is what the client should be told of an elimination that was made on this day.
spec fn Dropped.shows(self, terms: Terms, day: Int, elimination: Elimination) -> Bool {
  comparison = elimination.comparison
  terms.ads.get(comparison.ad) == @ad
    and terms.ads.get(comparison.rival) == @rival
    and @grounds == elimination.grounds
    and @totals == comparison.totals
    and @rival_totals == comparison.rival_totals
    and time.days_between(terms.starts, @date) == day
    and @compared_dates.size == comparison.days.size
    and every at, date in @compared_dates {
      time.days_between(terms.starts, date) == comparison.days[at]
    }
}

// Whether each of these decisions' eliminations is shown, and nothing else is.
spec fn shows_all_dropped(shown: [Dropped], terms: Terms, decisions: [Decision]) -> Bool {
  shown.size == decisions.sum(decision => decision.eliminations.size)
    and every decision in decisions {
      every each in decision.eliminations {
        any one in shown { one.shows(terms, decision.day, each) }
      }
    }
}

spec fn times_shown_as_dropped(shown: [Dropped], name: Str) -> Int {
  shown.count(each => each.ad == name)
}

spec fn times_shown_as_pulled(shown: [Pulled], name: Str) -> Int {
  shown.count(each => each.ad == name)
}

spec fn Pulled.shows(self, terms: Terms, day: Int, ad: Ad) -> Bool {
  terms.ads.get(ad) == @ad and time.days_between(terms.starts, @date) == day
}

// Whether each ad that these decisions pulled is shown with its date, and nothing else is.
spec fn shows_all_pulled(shown: [Pulled], terms: Terms, decisions: [Decision]) -> Bool {
  shown.size == decisions.sum(decision => decision.pulled.size) and every decision in decisions {
    every ad in decision.pulled {
      any one in shown { one.shows(terms, decision.day, ad) }
    }
  }
}

spec fn times_pulled(decisions: [Decision], ad: Int) -> Int {
  decisions.sum(decision => decision.pulled.count(each => each == ad))
}

pub fn of_trial(trial: Trial) -> Results {
  spec left = trial.standing().survivors
  claim (result.outcome is :winner) == (left.size == 1)
  claim (result.outcome is :undecided) == (trial.standing().phase is not :finished)
  claim result.survivors.size == left.size
    and every at, ad in left { result.survivors[at].ad == trial.terms.ads[ad] }

  // The ad that's named as the winner is the one that's left, and it clearly beat its last rival.
  claim if result.outcome is :winner {
    result.summary.starts_with("“{result.survivors[0].ad}” wins.")
      and result.eliminations.last() is some(last)
      and last.grounds is :clearly_worse
      and last.rival == result.survivors[0].ad
  }

  // Each ad is shown once: a dropped one with its own rival, dates and figures, and a pulled one
  // with its date.
  claim every name in trial.terms.ads {
    result.survivors.count(each => each.ad == name)
        + times_shown_as_dropped(result.eliminations, name)
        + times_shown_as_pulled(result.pulled, name)
      == 1
  }

  claim shows_all_dropped(result.eliminations, trial.terms, trial.decisions)
  claim shows_all_pulled(result.pulled, trial.terms, trial.decisions)

  (terms, standing) = (trial.terms, trial.standing())
  names = standing.survivors.map(ad => terms.ads[ad])
  outcome: Outcome = if names.size == 1 {
    :winner
  } else if standing.phase is :finished {
    :tie
  } else {
    :undecided
  }

  pulled = all_pulled(trial)
  summary = match outcome {
    :winner => wording.win(
      names[0],
      trial.decisions.flat_map(decision => decision.eliminations),
      has_pulled: not pulled.is_empty(),
    )
    :tie => wording.tie(names.size, from_past: trial.decisions.last()?.delay.from_past == true)
    :undecided => wording.undecided(standing.round.number, names.size)
  }

  eliminations = all_dropped(trial)
  has_doubt = eliminations.any(each => each.in_doubt)
  Results {
    name: terms.name,
    outcome,
    summary: if has_doubt { summary + wording.doubt_caveat } else { summary },
    survivors: if outcome is :tie { tied(trial) } else { names.map(ad => Survivor { ad }) },
    eliminations,
    pulled,
  }
}

fn tied(trial: Trial) -> List<Survivor> {
  spec left = trial.standing().survivors
  claim result.size == left.size and every at, ad in left { result[at].ad == trial.terms.ads[ad] }

  last = trial.decisions.last() else panic("only a decision finishes a trial")
  judged = Judged(trial.ledger, delay.days_aged(last.day, last.delay.wait_days))
  reported = Judged(trial.ledger, last.day + 1)
  survivors = last.standing.survivors
  survivors.map(ad => {
    fair = comparisons(judged, ad, survivors)
    reason = match fair.max_by(comparison => comparison.evidence) {
      some(hardest) => wording.why_tied(trial.terms.ads, hardest, rivals: survivors.size - 1)
      none => wording.why_uncompared(has_met: not comparisons(reported, ad, survivors).is_empty())
    }

    Survivor { ad: trial.terms.ads[ad], reason }
  })
}

// Compares an ad with each other survivor that it ran beside on any of these days.
fn comparisons(days: Judged, ad: Ad, survivors: [Ad]) -> List<Comparison> {
  survivors
    .filter(rival => rival != ad)
    .map(rival => days.compare(ad, rival))
    .filter(comparison => not comparison.days.is_empty())
}

fn all_pulled(trial: Trial) -> List<Pulled> {
  claim shows_all_pulled(result, trial.terms, trial.decisions)
  claim every ad, name in trial.terms.ads {
    times_shown_as_pulled(result, name) == times_pulled(trial.decisions, ad)
  }

  var shown = List<Pulled>()
  for at, decision in trial.decisions {
    invariant every ad, name in trial.terms.ads {
      times_shown_as_pulled(shown, name) == times_pulled(trial.decisions[..at], ad)
    }

    shown.append(pulled_by(trial.terms, decision))
  }

  shown
}

fn pulled_by(terms: Terms, decision: Decision) -> List<Pulled> {
  claim result.size == decision.pulled.size
  claim every at, ad in decision.pulled { result[at].shows(terms, decision.day, ad) }
  claim every ad, name in terms.ads {
    times_shown_as_pulled(result, name) == decision.pulled.count(each => each == ad)
  }

  decision.pulled.map(ad => Pulled { ad: terms.ads[ad], date: terms.date_of(decision.day) })
}

fn all_dropped(trial: Trial) -> List<Dropped> {
  claim shows_all_dropped(result, trial.terms, trial.decisions)
  claim every ad, name in trial.terms.ads {
    times_shown_as_dropped(result, name)
        + times_pulled(trial.decisions, ad)
        + trial.standing().times_in(ad)
      == 1
  }

  claim if trial.decisions.last() is some(decision) and decision.eliminations.last() is some(last) {
    result.last() is some(shown) and shown.shows(trial.terms, decision.day, last)
  }

  var shown = List<Dropped>()
  for at, decision in trial.decisions {
    invariant every ad, name in trial.terms.ads {
      times_shown_as_dropped(shown, name)
          + times_pulled(trial.decisions[..at], ad)
          + (if at == 0 { 1 } else { trial.decisions[at - 1].standing.times_in(ad) })
        == 1
    }

    invariant if at > 0 and trial.decisions[at - 1].eliminations.last() is some(last) {
      shown.last() is some(one) and one.shows(trial.terms, trial.decisions[at - 1].day, last)
    }

    shown.append(dropped_by(trial.terms, trial.ledger, decision))
  }

  shown
}

fn dropped_by(terms: Terms, ledger: Ledger, decision: Decision) -> List<Dropped> {
  claim result.size == decision.eliminations.size
  claim every at, each in decision.eliminations { result[at].shows(terms, decision.day, each) }
  claim every ad, name in terms.ads {
    times_shown_as_dropped(result, name) == drops.times_dropped(decision.eliminations, ad)
  }

  decision.eliminations.map(each => dropped(terms, ledger, decision, each))
}

fn dropped(terms: Terms, ledger: Ledger, decision: Decision, elimination: Elimination) -> Dropped {
  claim result.shows(terms, decision.day, elimination)

  (comparison, from_past) = (elimination.comparison, decision.delay.from_past)
  in_doubt = elimination.is_in_doubt(ledger)
  Dropped {
    ad: terms.ads[comparison.ad],
    date: terms.date_of(decision.day),
    grounds: elimination.grounds,
    reason: wording.why_dropped(terms.ads, elimination, from_past, in_doubt),
    rival: terms.ads[comparison.rival],
    compared_dates: comparison.days.map(day => terms.date_of(day)),
    totals: comparison.totals,
    rival_totals: comparison.rival_totals,
    in_doubt,
  }
}
