// What it takes for a decision to be sound. None of this runs, and `decide` is proved to meet it.
part of coach

// `ledger` has the figures that the decision was made from, and `before` is the standing until
// then, without the ads that it pulled. Each condition below says which rule it keeps, and the
// numbers are those in NOTES.md.
pub spec fn Decision.is_sound(self, terms: Terms, ledger: Ledger, before: Standing) -> Bool {
  @has_the_right_delay(terms, ledger)
    and @compares_fairly(ledger)
    and @has_earned_labels(before)
    and @gave_cuts_a_chance(ledger, before)
    and @spares_untried_ads(terms, ledger, before)
    and @keeps_no_loser(terms, ledger)
    and @ends_rounds_in_time(terms, ledger, before)
    and @has_the_right_phase(terms, ledger, before)
}

// Rule 1: a click is judged after the shortest wait that's long enough.
pub spec fn Decision.has_the_right_delay(self, terms: Terms, ledger: Ledger) -> Bool {
  @delay == delay.estimate(ledger, @day, terms.window_days, terms.past_delays)
    and @delay.wait_days == delay.least_wait(ledger, @day, terms.window_days, terms.past_delays)
}

// Rules 1 and 3: a drop rests only on days that were old enough, and on which both ads ran.
pub spec fn Decision.compares_fairly(self, ledger: Ledger) -> Bool {
  every each in @eliminations { is_fair(each.comparison, ledger, @day, @delay.wait_days) }
}

// Whether two ads were compared on just the days that were `wait` days old, and on which both ads
// ran: each of those is cited once, and the totals and the evidence come from their figures alone.
pub spec fn is_fair(comparison: Comparison, ledger: Ledger, today: Int, wait: Int) -> Bool {
  opaque

  (ad, rival, days) = (comparison.ad, comparison.rival, comparison.days)
  cites_fair_days = every day: Size {
    days.has(day)
      == (day + wait <= today and ledger.at(ad, day).spend > 0 and ledger.at(rival, day).spend > 0)
  }

  ad != rival
    and cites_fair_days
    and compare.is_rising(days)
    and any pairs: List<(Figures, Figures)> {
      comparison.is_worked_from(pairs) and pairs.size == days.size and every at, day in days {
        pairs[at].0.are_of(ledger.at(ad, day)) and pairs[at].1.are_of(ledger.at(rival, day))
      }
    }
}

// Rule 6: each dropped ad had the evidence against it that its label needs. One that only trailed
// left at least two ads, and at least half of those that began the round.
pub spec fn Decision.has_earned_labels(self, before: Standing) -> Bool {
  places = max((before.round.entrants + 1) / 2, 2)
  every at, each in @eliminations { each.is_earned(before.survivors.size - at - 1, places) }
}

// Rule 3: each ad that was cut for trailing a rival has run beside it since the round began, on a
// day that was compared.
pub spec fn Decision.gave_cuts_a_chance(self, ledger: Ledger, before: Standing) -> Bool {
  opaque

  every each in @eliminations {
    each.grounds is not :trailing or any day in each.comparison.days {
      day >= before.round.first_day
        and ledger.at(each.comparison.ad, day).spend > 0
        and ledger.at(each.comparison.rival, day).spend > 0
    }
  }
}

// Rule 1, for a trial with past delays: an ad that awaits its first buyer isn't dropped. It stays
// among the survivors, which were all in before.
pub spec fn Decision.spares_untried_ads(
  self,
  terms: Terms,
  ledger: Ledger,
  before: Standing,
) -> Bool {
  (every each in @eliminations { not delay.is_spared(terms, ledger, @day, each.comparison.ad) })
    and (every ad in @standing.survivors { before.survivors.has(ad) })
    and every ad in before.survivors {
      if delay.is_spared(terms, ledger, @day, ad) { @standing.survivors.has(ad) }
    }
}

// No survivor is clearly worse than another, on the days that are fair to compare, unless it has to
// be spared. Without this, a coach that never dropped an ad would keep all the rules above.
pub spec fn Decision.keeps_no_loser(self, terms: Terms, ledger: Ledger) -> Bool {
  opaque

  survivors = @standing.survivors
  every ad in survivors {
    every rival in survivors {
      if ad != rival and not delay.is_spared(terms, ledger, @day, ad) { @clears(ledger, ad, rival) }
    }
  }
}

spec fn Decision.clears(self, ledger: Ledger, ad: Ad, rival: Ad) -> Bool {
  opaque

  any comparison: Comparison {
    comparison.is_between(ad, rival)
      and is_fair(comparison, ledger, @day, @delay.wait_days)
      and not drops.is_clear(comparison.evidence, @standing.survivors.size - 1)
  }
}

// A new round, or a cut for trailing, only comes once the last round is over, its paid clicks are
// old enough, and the trial can go on. The new round is for the ads that survive.
pub spec fn Decision.ends_rounds_in_time(
  self,
  terms: Terms,
  ledger: Ledger,
  before: Standing,
) -> Bool {
  opaque

  is_new_round = @standing.round != before.round
  has_cut = any each in @eliminations { each.grounds is :trailing }
  is_time = @day >= before.round.last_day
    and is_round_judged(terms, ledger, before.round, @day)
    and can_go_on(terms, ledger, @day)

  (not is_new_round or @standing.round.entrants == @standing.survivors.size)
    and (is_time or not (is_new_round or has_cut))
}

// Unless it has a winner, a trial waits exactly when it must, and keeps its round meanwhile.
// Otherwise it runs while its round has money and days left, and only ties when it can't go on.
pub spec fn Decision.has_the_right_phase(
  self,
  terms: Terms,
  ledger: Ledger,
  before: Standing,
) -> Bool {
  has_winner = @standing.survivors.size == 1
  (@standing.phase is :waiting) == (not has_winner and must_wait(terms, ledger, before, @day))
    and match @standing.phase {
      :running => is_spending(terms, ledger, @standing.round, @day)
      :waiting => @standing.round == before.round
      :finished => has_winner
        or not (is_spending(terms, ledger, before.round, @day) or can_go_on(terms, ledger, @day))
    }
}

// Whether these figures would leave a trial waiting on this day, unless it had a winner. The next
// round waits for the last one's clicks. A tie waits for them all, and for any ad that's spared.
pub spec fn must_wait(terms: Terms, ledger: Ledger, before: Standing, today: Day) -> Bool {
  opaque

  if is_spending(terms, ledger, before.round, today) { return false }
  if can_go_on(terms, ledger, today) {
    return not is_round_judged(terms, ledger, before.round, today)
  }

  (any day: Size { is_unjudged(terms, ledger, day, today) })
    or any ad in before.survivors { delay.is_spared(terms, ledger, today, ad) }
}

// Whether this round has days left after today, and there's money for them.
spec fn is_spending(terms: Terms, ledger: Ledger, round: Round, today: Day) -> Bool {
  today < round.last_day and money_left(terms, ledger) > 0
}

// Whether there's a day's money for another round, and a day of the year to spend it on.
spec fn can_go_on(terms: Terms, ledger: Ledger, today: Day) -> Bool {
  money_left(terms, ledger) >= min(terms.daily_cents, terms.budget_cents) and today + 1 < 366
}

spec fn money_left(terms: Terms, ledger: Ledger) -> Int {
  terms.budget_cents - ledger.ads.sum(days => days.sum(tally => tally.spend))
}

spec fn is_round_judged(terms: Terms, ledger: Ledger, round: Round, today: Day) -> Bool {
  every day in 0..=round.last_day { not is_unjudged(terms, ledger, day, today) }
}

// Whether the budget paid for clicks on `day` that are still too recent to judge.
spec fn is_unjudged(terms: Terms, ledger: Ledger, day: Int, today: Day) -> Bool {
  wait = delay.least_wait(ledger, today, terms.window_days, terms.past_delays)
  money.is_paid(terms.budget_cents, ledger, day) and day + wait > today
}
