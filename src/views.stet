// The JSON that the specialist is sent.
import json { Json }
import time { Date }
import ./coach { Action, Decision, Phase }
import ./delay { DelayCount, Estimate }
import ./terms { Terms }
import ./trial { Trial }

pub data TrialView {
  id: Text,
  terms: Terms,
  status: Phase,
  wait_ends: Date?,
  round: RoundView,
  spent_cents: Int,
  remaining_cents: Int,
  overspent_cents: Int,
  decision: DecisionView?,
  plan: Plan,
}

pub TrialView is Json { writes_null = true }

pub data RoundView { number: Int, first_date: Date, last_date: Date }

pub fn of_trial(id: Str, trial: Trial) -> TrialView {
  spec spent = trial.ledger.ads.sum(days => days.sum(tally => tally.spend))
  spec left = max(trial.terms.budget_cents - spent, 0)
  claim result.plan.allocations.sum(each => each.cents) == result.plan.total_cents
  claim result.plan.allocations.all(each => each.cents >= 0) and result.plan.total_cents <= left
  claim result.plan.total_cents
    == if result.status is :running { min(trial.terms.daily_cents, left) } else { 0 }
  claim every ad, each in result.plan.allocations {
    each.ad == trial.terms.ads[ad] and each.cents == trial.allocations()[ad]
  }

  claim result.wait_ends.map(date => time.days_between(trial.terms.starts, date))
    == trial.wait_ends().map(day => Int(day))

  (terms, standing) = (trial.terms, trial.standing())
  TrialView {
    id,
    terms,
    status: standing.phase,
    wait_ends: trial.wait_ends().map(day => terms.date_of(day)),
    round: RoundView {
      number: standing.round.number,
      first_date: terms.date_of(standing.round.first_day),
      last_date: terms.date_of(standing.round.last_day),
    },
    spent_cents: trial.ledger.spent(),
    remaining_cents: trial.remaining(),
    overspent_cents: max(trial.ledger.spent() - terms.budget_cents, 0),
    decision: trial.decisions.last().map(decision => of_decision(terms, decision)),
    plan: plan(trial),
  }
}

pub data Allocation { ad: Text, cents: Int }
pub data Plan { date: Date, total_cents: Int, allocations: List<Allocation> }

fn plan(trial: Trial) -> Plan {
  cents = trial.allocations()
  Plan {
    date: trial.terms.date_of(trial.next_day()),
    total_cents: trial.allowance(),
    allocations: List.filled_by(cents.size, ad => Allocation {
      ad: trial.terms.ads[ad],
      cents: cents[ad],
    }),
  }
}

pub data DecisionView {
  through: Date,
  action: Action,
  round: Int,
  dropped: List<Text>,
  pulled: List<Text>,
  delay: Estimate,
}

fn of_decision(terms: Terms, decision: Decision) -> DecisionView {
  DecisionView {
    through: terms.date_of(decision.day),
    action: decision.action(),
    round: decision.standing.round.number,
    dropped: decision.eliminations.map(each => terms.ads[each.comparison.ad]),
    pulled: decision.pulled.map(ad => terms.ads[ad]),
    delay: decision.delay,
  }
}

pub data History { decisions: List<DecisionView> }
pub History is Json { writes_null = true }

pub fn history(trial: Trial) -> History {
  History { decisions: trial.decisions.map(decision => of_decision(trial.terms, decision)) }
}

// It's laid out so that it can go in the next trial's terms.
pub data Delays is Json { past_delays: List<DelayCount> }

pub fn delays(trial: Trial) -> Delays {
  latest = trial.decisions.last() else return Delays { past_delays: [] }
  Delays { past_delays: delay.closed_delays(trial.ledger, latest.day, trial.terms.window_days) }
}

pub data TrialSummary { id: Text, name: Text, status: Phase }
pub data TrialList is Json { trials: List<TrialSummary> }

pub fn summary(id: Str, trial: Trial) -> TrialSummary {
  TrialSummary { id, name: trial.terms.name, status: trial.standing().phase }
}
