// What the client is told: a winner or a tie, and why each ad was dropped.
import json { Json }
import time { Date }
import ./coach { Decision }
import ./compare { Judged, Totals }
import ./delay
import ./drops { Elimination, Grounds }
import ./terms { Terms }
import ./trial { Trial }
import ./wording

pub type Outcome = undecided | winner | tie

// Only an ad in a tie has a reason.
pub data Survivor { ad: Text, reason: Text? = none }

pub data Dropped {
  ad: Text,
  date: Date,
  grounds: Grounds,
  reason: Text,
  rival: Text,
  compared_dates: List<Date>,
  totals: Totals,
  rival_totals: Totals,
}

pub data Results {
  name: Text,
  outcome: Outcome,
  summary: Text,
  survivors: List<Survivor>,
  eliminations: List<Dropped>,
}

pub Results is Json { writes_null = true }

pub fn of_trial(trial: Trial) -> Results {
  claim (result.outcome is :winner) == (trial.standing().survivors.size == 1)

  (terms, standing) = (trial.terms, trial.standing())
  names = standing.survivors.map(ad => terms.ads[ad])
  outcome: Outcome = if names.size == 1 {
    :winner
  } else if standing.phase is :finished {
    :tie
  } else {
    :undecided
  }

  Results {
    name: terms.name,
    outcome,
    summary: match outcome {
      :winner => wording.win(names[0], trial.decisions.flat_map(decision => decision.eliminations))
      :tie => wording.tie(names.size)
      :undecided => wording.undecided(standing.round.number, names.size)
    },
    survivors: if outcome is :tie { tied(trial) } else { names.map(ad => Survivor { ad }) },
    eliminations: trial.decisions.flat_map(decision => {
      decision.eliminations.map(each => dropped(terms, decision, each))
    }),
  }
}

fn tied(trial: Trial) -> List<Survivor> {
  last = trial.decisions.last() else panic("only a decision finishes a trial")
  judged = Judged(trial.ledger, delay.days_aged(last.day, last.delay.wait_days))
  last.standing.survivors.map(ad => {
    comparisons = last.standing.survivors
      .filter(rival => rival != ad)
      .map(rival => judged.compare(ad, rival))
      .filter(comparison => not comparison.days.is_empty())
    hardest = comparisons.max_by(comparison => comparison.evidence)
    Survivor { ad: trial.terms.ads[ad], reason: wording.why_tied(trial.terms.ads, hardest) }
  })
}

fn dropped(terms: Terms, decision: Decision, elimination: Elimination) -> Dropped {
  comparison = elimination.comparison
  Dropped {
    ad: terms.ads[comparison.ad],
    date: terms.date_of(decision.day),
    grounds: elimination.grounds,
    reason: wording.why_dropped(terms.ads, elimination),
    rival: terms.ads[comparison.rival],
    compared_dates: comparison.days.map(day => terms.date_of(day)),
    totals: comparison.totals,
    rival_totals: comparison.rival_totals,
  }
}
