// One trial, as it's stored: its terms, its figures, and a decision for each report.
part trial_specs, trial_proofs

import error
import time { Date }
import server/store
import ./coach { Decision, Standing }
import ./drops { Elimination }
import ./ledger { Entry, Ledger, Span }
import ./money
import ./report { Report, Row, ads_to_pull, can_pull, invalid, is_named }
import ./terms { Ad, Day, Name, Terms, max_days }
import ./undo { Undo }

pub type Trial {
  pub readonly terms: Terms,
  pub readonly ledger: Ledger,
  pub readonly decisions: List<Decision>,
  pub link_hash: Text? = none,  // The hash of the token in the client's link, if there is one.
  undo: Undo? = none,           // It's none unless the latest date's report can be withdrawn.

  // The ads that had money in a plan for the next day that a correction has since replaced.
  once_funded: List<Ad> = [],
}
  // An ad that has been dropped never comes back.
  // allow(slow-guard): a trial is over within max_days + max_delay reports.
  claim every at, decision in @decisions {
    every later in at..@decisions.size {
      stays_out(decision.eliminations, @decisions[later].standing)
    }
  }
  // Nor does one that has been pulled, and from then on no ad is dropped for losing to it.
  // allow(slow-guard): a trial has at most max_ads to pull.
  claim every at, decision in @decisions {
    every ad in decision.pulled {
      every later in at..@decisions.size { @decisions[later].leaves_out(ad) }
    }
  }
  // Each ad that was still in survives a decision, or is dropped or pulled by it, and nothing
  // follows the end.
  claim every at, decision in @decisions {
    decision.is_among(@terms.ads.size)
      and (at == 0 or @decisions[at - 1].standing.phase is not :finished)
      and every ad in 0..@terms.ads.size {
        decision.standing.times_in(ad) + decision.times_out(ad)
          == if at == 0 { 1 } else { @decisions[at - 1].standing.times_in(ad) }
      }
  }
  // A pull leaves at least two ads, so it can't make a winner of one.
  claim every at, decision in @decisions {
    decision.pulled.is_empty()
      or standing_after(@terms, @decisions[..at]).survivors.count(ad => not decision.pulled.has(ad))
        >= 2
  }
  // There's only a winner if its last rival was clearly worse.
  claim every decision in @decisions { decision.has_honest_winner() }

pub Trial is store.Row
pub Trial is Equal

pub fn Trial.new(take terms: Terms) -> Trial {
  Trial { ledger: Ledger(terms.ads.size), terms, decisions: [] }
}

pub fn Trial.standing(self) -> Standing { standing_after(@terms, @decisions) }

fn standing_after(terms: Terms, decisions: [Decision]) -> Standing {
  if decisions.last() is some(last) { last.standing } else { coach.opening(terms) }
}

// The first day that hasn't been reported.
pub fn Trial.next_day(self) -> Day {
  if @decisions.last() is some(last) { last.day + 1 } else { 0 }
}

pub fn Trial.remaining(self) -> Size { money.remaining(@terms.budget_cents, @ledger) }

// The money for the next day.
pub fn Trial.allowance(self) -> Size {
  if @standing().phase is :running { min(@terms.daily_cents, @remaining()) } else { 0 }
}

// Each ad's cents for the next day.
pub fn Trial.allocations(self) -> List<Int> {
  claim result.size == @terms.ads.size and result.sum() == @allowance()
  claim every cents in result { cents >= 0 }
  claim every decision in @decisions {
    every each in decision.eliminations { (result.get(each.comparison.ad) else 0) == 0 }
  }

  claim every decision in @decisions {
    every ad in decision.pulled { (result.get(ad) else 0) == 0 }
  }

  money.divide(@allowance(), @terms.ads.size, @standing().survivors)
}

// The ads that may be running. A plan can be under way by the time that a correction replaces it.
fn Trial.funded(self) -> List<Ad> {
  claim every ad: Ad { result.has(ad) == @is_funded(ad) }

  cents = @allocations()
  List.filled_by(cents.size, ad => Ad(ad)).filter(ad => cents[ad] > 0 or @once_funded.has(ad))
}

// While the trial waits, the first new day through which a report would end that, if it had only
// zeros for any rows that are due.
pub fn Trial.wait_ends(self) -> Day? {
  claim (result is not none) == (@standing().phase is :waiting)

  standing = @standing()
  if standing.phase is not :waiting { return none }
  coach.wait_ends(@terms, @ledger, standing, @next_day())
}

// Takes in a report, and decides what comes next. A second report for the latest date corrects the
// first.
pub fn Trial.record(edit self, report: Report, now: Moment) {
  claim succeeds == (old self).accepts(report, now)
  claim if fails { identical(self, old self) }
  claim @terms == old @terms and @link_hash == old @link_hash
  claim if succeeds {
    is_correction = (old @decisions).last()?.day == @terms.day_of(report.through)
    @decisions.size == (old @decisions).size + if is_correction { 0 } else { 1 }
  }

  // Only the latest decision is ever new.
  claim every at in 0..@decisions.size - 1 {
    at < (old @decisions).size and identical(@decisions[at], (old @decisions)[at])
  }

  claim every at, earlier in old @decisions {
    if @terms.day_of(report.through) != earlier.day {
      at < @decisions.size and identical(@decisions[at], earlier)
    }
  }

  // That decision is sound, for the new figures and the ads that the date didn't pull.
  claim if succeeds {
    @decisions.last() is some(latest)
      and @terms.day_of(report.through) == latest.day
      and latest.is_sound(
        @terms,
        @ledger,
        standing_after(@terms, @decisions[..@decisions.size - 1]).without(latest.pulled),
      )
  }

  // The date pulls just the ads that are named. With no list, a correction keeps those it had.
  claim if succeeds {
    @decisions.last() is some(latest) and match report.pulled {
      some(names) => every ad: Ad { latest.pulled.has(ad) == is_named(names, @terms, ad) }
      none => if (old @decisions).last() is some(was) and was.day == latest.day {
        latest.pulled == was.pulled
      } else {
        latest.pulled.is_empty()
      }
    }
  }

  // A new date can be withdrawn, and a correction makes no difference to that.
  claim if @decisions.size > (old @decisions).size {
    @can_return_to(old @ledger) and @undo?.once_funded == old @once_funded
  } else {
    @undo?.once_funded == (old @undo)?.once_funded and every was: Ledger {
      if (old self).can_return_to(was) { @can_return_to(was) }
    }
  }

  // Once a plan has given an ad money, no day passes without a row that says what it spent.
  claim every ad: Ad {
    not (old self).is_funded(ad) or report.covers(@terms, ad, (old self).next_day(), @next_day())
  }

  // A correction remembers the plans that it replaces, and a new date starts afresh.
  claim if succeeds {
    every ad: Ad {
      @once_funded.has(ad)
        == (@decisions.size == (old @decisions).size and (old self).is_funded(ad))
    }
  }

  // Each row is recorded, and every other figure is left as it was.
  claim if succeeds {
    every row in report.rows { @has_recorded(old self, row, report.through) }
  }

  claim every ad: Ad {
    every day: Day {
      if not any row in report.rows { row.is_for(@terms, ad, day) } {
        @ledger.at(ad, day) == (old @ledger).at(ad, day)
      }
    }
  }

  claim if report.rows.is_empty() { identical(@ledger, old @ledger) }

  if not @terms.has_ended(report.through, now) { fail invalid("through", "hasn't ended yet") }
  today = @terms.day_of(report.through) else fail invalid("through", "is outside the trial")
  entries = report.entries(@terms)
  if @decisions.last()?.day == today {
    @correct_latest(today, entries, report.pulled)
  } else {
    proof entries_match_rows(report, @terms, entries)
    @check_new_date(today, entries)
    prove @has_planned_rows(report, today)
    @add_date(today, entries, report.pulled)
  }
}

// A new date starts afresh, and keeps what it takes to withdraw it.
fn Trial.add_date(edit self, today: Day, entries: [Entry], pulled_names: List<Name>?) {
  proved require ledger.are_distinct(entries), @standing().phase is not :finished

  pulled = pulled_names.map(names => ads_to_pull(names, @terms, @standing().survivors))
  earlier_ledger = copy @ledger
  earlier_funded = replace(edit @once_funded, [])
  @add_decision(today, entries, pulled else [])
  @undo = Undo(earlier_ledger, @ledger, earlier_funded)
}

// A correction makes its date's decision afresh, so that a typo needn't cost an ad its place. It
// pulls the same ads as the report that it corrects, unless it has a list of its own.
fn Trial.correct_latest(edit self, today: Day, entries: [Entry], pulled_names: List<Name>?) {
  proved require ledger.are_distinct(entries), not @decisions.is_empty()

  before = standing_after(@terms, @decisions[..@decisions.size - 1])
  pulled = pulled_names.map(names => ads_to_pull(names, @terms, before.survivors))

  // These two have to come first. The plan that's being replaced is worked out from the old
  // decision and the old figures, and `@undo` only applies to the old figures.
  @once_funded = @funded()
  earlier_ledger = @undone()

  corrected = @decisions.pop() else panic("there's a decision to correct")
  @add_decision(today, entries, pulled else corrected.pulled)

  // A withdrawal still goes back to before this date's first report.
  @undo = earlier_ledger.map(was => Undo(was, @ledger, @undo?.once_funded else []))
}

// Records the figures, and decides on them. It can't fail, so a report has to be checked first.
fn Trial.add_decision(edit self, today: Day, entries: [Entry], pulled: [Ad]) {
  proved require ledger.are_distinct(entries), @standing().phase is not :finished
  proved require every ad: Ad { pulled.count_of(ad) <= @standing().times_in(ad) }
  proved require pulled.is_empty() or @standing().survivors.count(ad => not pulled.has(ad)) >= 2

  before = @standing()
  @ledger.record_all(entries, Span { first: @next_day(), last: today }, @terms.window_days)
  decision = coach.pull_and_decide(@terms, @ledger, before, today, pulled)

  // The ads that were out stay out, since a decision only takes survivors away.
  prove every earlier in @decisions { stays_out(earlier.eliminations, before) }
  prove every earlier in @decisions { stays_out(earlier.eliminations, decision.standing) }

  @decisions.push(decision)
}

fn Trial.check_new_date(self, today: Day, entries: [Entry]) {
  claim succeeds
    == (today >= @next_day() and @standing().phase is not :finished and every ad: Ad {
      not @is_funded(ad)
        or every day in @next_day()..min(today + 1, 366) { ledger.has_entry(entries, ad, day) }
    })

  planned_day = @next_day()
  if today < planned_day {
    fail error.conflict("a later date has already been reported", code: "stale_report")
  }

  if @standing().phase is :finished { fail error.conflict("the trial is over", code: "finished") }

  // Spending that was left out would be handed out a second time.
  if first_gap(entries, @funded(), planned_day, min(today + 1, max_days)) is some((ad, day)) {
    fail report.missing_row(@terms.ads[ad], @terms.date_of(day))
  }
}

// Returns the earliest day in `first..end` on which one of these ads has no entry, and that ad.
fn first_gap(entries: [Entry], ads: [Ad], first: Day, end: Day) -> (Ad, Day)? {
  claim (result is none) == every ad in ads {
    every day in first..end { ledger.has_entry(entries, ad, day) }
  }

  claim if result is some((lacking, gap)) {
    first <= gap < end
      and ads.has(lacking)
      and not ledger.has_entry(entries, lacking, gap)
      and every ad in ads {
        every day in first..gap { ledger.has_entry(entries, ad, day) }
      }
  }

  sent = Set.of(entries.map(entry => (entry.ad, entry.day)))
  for day in first..end {
    for ad in ads {
      if not sent.has((ad, day)) { return (ad, day) }
    }
  }

  none
}

// The ledger as it was before the latest date's first report, if that can be withdrawn.
fn Trial.undone(self) -> Ledger? { @undo.map(undo => undo.applied_to(@ledger)) }

// Takes back the latest date's report, with all its corrections. It only goes back one step.
pub fn Trial.withdraw(edit self, date: Date) {
  claim succeeds
    == ((old @undo) is not none
      and (old @decisions).last() is some(latest)
      and time.days_between(@terms.starts, date) == latest.day)
  claim if fails { identical(self, old self) }
  claim @terms == old @terms and @link_hash == old @link_hash
  claim if succeeds {
    @undo is none
      and (old self).can_return_to(@ledger)
      and (old @undo)?.once_funded == @once_funded
      and @decisions.size == (old @decisions).size - 1
      and every at, kept in @decisions { identical(kept, (old @decisions)[at]) }
  }

  day = @terms.day_of(date)
  if not @decisions.any(decision => decision.day == day) {
    fail error.conflict("that date has no report", code: "no_report")
  }

  if @decisions.last()?.day != day { fail too_late() }
  undo = @undo.take() else fail too_late()
  @ledger = undo.applied_to(@ledger)
  @once_funded = undo.once_funded
  _ = @decisions.pop()
}

fn too_late() -> error.Error {
  error.conflict("that report can no longer be withdrawn", code: "too_late")
}

// Whether this has an earlier version's terms and decisions, unless it corrects or withdraws just
// the latest.
pub fn Trial.continues(self, earlier: Trial) -> Bool {
  @terms == earlier.terms and every at, decision in earlier.decisions {
    is_latest = at == earlier.decisions.size - 1
    match @decisions.get(at) {
      some(kept) =>
        kept == decision or (kept.day == decision.day and is_latest and at == @decisions.size - 1)
      none => is_latest and @undo is none and earlier.undone() == @ledger
    }
  }
}
