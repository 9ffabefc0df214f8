// The terms that trial.stet's claims are written in. None of this runs.
part of trial

// Whether none of these dropped ads is a survivor.
spec fn stays_out(eliminations: [Elimination], standing: Standing) -> Bool {
  every each in eliminations { not standing.survivors.has(each.comparison.ad) }
}

// Whether a report has to be accepted, for a new date or as a correction.
spec fn Trial.accepts(self, report: Report, now: Moment) -> Bool {
  today = @terms.day_of(report.through) else return false
  is_correction = @decisions.last()?.day == today
  is_next = today >= @next_day() and @standing().phase is not :finished
  before = if is_correction {
    standing_after(@terms, @decisions[..@decisions.size - 1])
  } else {
    @standing()
  }

  @terms.has_ended(report.through, now)
    and report.has_valid_rows(@terms)
    and (report.pulled is none
      or (report.pulled is some(names) and can_pull(names, @terms, before.survivors)))
    and (is_correction or (is_next and @has_planned_rows(report, today)))
}

// Whether a new date's report says what each ad that a plan gave money spent on each new day.
spec fn Trial.has_planned_rows(self, report: Report, today: Day) -> Bool {
  every ad: Ad {
    not @is_funded(ad) or report.covers(@terms, ad, @next_day(), today + 1)
  }
}

// Whether any plan for the next day has given this ad money.
spec fn Trial.is_funded(self, ad: Int) -> Bool {
  0 <= ad < @terms.ads.size and (@allocations()[ad] > 0 or @once_funded.has(Ad(ad)))
}

// Whether the latest report's row is in the ledger, with any purchases that `was` lacks dated by
// the days since the report for the date before.
spec fn Trial.has_recorded(self, was: Trial, row: Row, through: Date) -> Bool {
  first = if @decisions.size >= 2 { @decisions[@decisions.size - 2].day + 1 } else { 0 }
  last = time.days_between(@terms.starts, through)
  any entry: Entry {
    row.gives(@terms, entry)
      and @ledger.has_recorded(was.ledger, entry, first, last, @terms.window_days)
  }
}

// Whether withdrawing the latest date would bring back the ledger `was`.
spec fn Trial.can_return_to(self, was: Ledger) -> Bool {
  @undo is some(undo) and undo.restores(@ledger, was)
}
