// Rules about a whole run of reports. Nothing calls these functions: each is proved to return true
// for every trial and every report.
part of trial

// Reporting a new date, correcting it any number of times and withdrawing it leaves a trial as it
// was, except that the date before can't be withdrawn.
pub fn withdrawal_leaves_no_mark(
  edit trial: Trial,
  first: Report,
  corrections: [Report],
  now: Moment,
) -> ProofOnly<Bool> fails nothing {
  claim result

  before = Trial { ..trial, undo: none }
  if trial.decisions.last()?.day == trial.terms.day_of(first.through) { return proof_only(true) }
  trial.record(first, now) catch _ { return proof_only(true) }
  for correction in corrections {
    invariant trial.can_return_to(before.ledger) and trial.undo?.once_funded == before.once_funded
    invariant trial.decisions.size == before.decisions.size + 1
      and trial.decisions.last()?.day == trial.terms.day_of(first.through)
      and every at, earlier in before.decisions { identical(trial.decisions[at], earlier) }

    if correction.through == first.through {
      trial.record(correction, now) catch _ {}
    }
  }

  trial.withdraw(first.through) catch _ { return proof_only(false) }
  proof_only(identical(trial, before))
}

// Once a plan has given an ad money, its day doesn't pass without a row that says what the ad
// spent, whichever corrections come first.
pub fn no_plan_is_forgotten(edit trial: Trial, reports: [Report], now: Moment) -> ProofOnly<Bool>
    fails nothing {
  claim result

  spec start = trial
  (plan, planned_day) = (trial.allocations(), trial.next_day())
  for report in reports {
    invariant trial.decisions.last()?.day == start.decisions.last()?.day
    invariant identical(trial, start)
      or every ad, cents in plan { cents == 0 or trial.once_funded.has(ad) }

    trial.record(report, now) catch _ { continue }
    end = trial.next_day()
    if end != planned_day {
      spec has_rows = every ad, cents in plan {
        cents == 0 or report.covers(trial.terms, ad, planned_day, end)
      }

      return proof_only(has_rows)
    }
  }

  proof_only(true)
}

// While a trial waits, a report through `wait_ends` that changes no figure ends that, whichever ads
// it pulls. One through an earlier new date with no pull doesn't, unless it brings a winner, and it
// leaves `wait_ends` as it was. So this goes for any run of such reports.
pub fn wait_ends_as_told(edit trial: Trial, report: Report, now: Moment) -> ProofOnly<Bool>
    fails nothing {
  claim result

  end = trial.wait_ends() else return proof_only(true)
  day = trial.terms.day_of(report.through) else return proof_only(true)
  (first, funded) = (trial.next_day(), trial.funded())
  is_due = first <= day <= end and trial.terms.has_ended(report.through, now)
  if not is_due { return proof_only(true) }

  (before, figures) = (trial.standing(), copy trial.ledger)
  trial.record(report, now) catch _ {
    return proof_only(
      report.pulled is not none
        or not report.has_valid_rows(trial.terms)
        or any ad in funded { not report.covers(trial.terms, ad, first, day + 1) }
    )
  }

  spec is_idle = trial.ledger.has_figures_of(figures)
  spec latest = trial.decisions[trial.decisions.size - 1]
  spec rest = before.without(latest.pulled)
  prove latest.day == day and latest.is_sound(trial.terms, trial.ledger, rest)
  proof coach.zeros_change_no_wait(trial.terms, trial.ledger, figures, before, day)
  proof coach.zeros_change_no_wait(trial.terms, trial.ledger, figures, before, end)
  proof coach.fewer_ads_wait_no_longer(trial.terms, trial.ledger, before, rest, end)
  after = trial.standing()
  prove not coach.must_wait(trial.terms, figures, before, end)
  prove not is_idle or not coach.must_wait(trial.terms, trial.ledger, rest, end)
  if day == end {
    return proof_only(not is_idle or after.phase is not :waiting)
  }

  if after.survivors.size == 1 or report.pulled is not none { return proof_only(true) }

  prove rest == before
  prove coach.must_wait(trial.terms, figures, before, day)
  later_end = trial.wait_ends() else return proof_only(not is_idle)
  proof coach.zeros_change_no_wait(trial.terms, trial.ledger, figures, before, later_end)
  proof coach.waiting_changes_nothing(latest, trial.terms, trial.ledger, before, end)
  proof coach.waiting_changes_nothing(latest, trial.terms, trial.ledger, before, later_end)
  proof_only(not is_idle or later_end == end)
}

proof fn entries_match_rows(report: Report, terms: Terms, entries: [Entry]) {
  require entries.size == report.rows.size,
    every at, row in report.rows { row.gives(terms, entries[at]) }
  claim every ad: Ad {
    every day: Day {
      ledger.has_entry(entries, ad, day) == any row in report.rows { row.is_for(terms, ad, day) }
    }
  }
}
