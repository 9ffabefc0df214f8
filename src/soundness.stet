// What it takes for a decision to be sound. None of this runs, and `decide` is proved to meet it.
part of coach

// `ledger` has the figures that the decision was made from, and `before` is the standing until
// then, without the ads that it pulled.
pub spec fn Decision.is_sound(self, terms: Terms, ledger: Ledger, before: Standing) -> Bool {
  @delay == delay.estimate(ledger, @day, terms.window_days, terms.past_delays)
    and @delay.wait_days == delay.least_wait(ledger, @day, terms.window_days, terms.past_delays)
    and (every each in @eliminations { is_fair(each.comparison, ledger, @day, @delay.wait_days) })
    and @has_earned_labels(before)
    and @gave_cuts_a_chance(ledger, before)
    and (@standing.round == before.round or @standing.round.entrants == @standing.survivors.size)
    and (every each in @eliminations {
      not delay.is_spared(terms, ledger, @day, each.comparison.ad)
    })
    and @keeps_no_loser(terms, ledger)
    and @is_well_timed(terms, ledger, before)
    and @waits_if_it_must(terms, ledger, before)
}

// Whether two ads were compared on just the days that were `wait` days old, and on which both ads
// ran: each of those is cited once, and the totals and the evidence come from their figures alone.
pub spec fn is_fair(comparison: Comparison, ledger: Ledger, today: Int, wait: Int) -> Bool {
  opaque

  (ad, rival, days) = (comparison.ad, comparison.rival, comparison.days)
  cites_fair_days = every day: Size {
    days.has(day)
      == (day + wait <= today and ledger.at(ad, day).spend > 0 and ledger.at(rival, day).spend > 0)
  }

  ad != rival
    and cites_fair_days
    and compare.is_rising(days)
    and any pairs: List<(Figures, Figures)> {
      comparison.is_worked_from(pairs) and pairs.size == days.size and every at, day in days {
        pairs[at].0.are_of(ledger.at(ad, day)) and pairs[at].1.are_of(ledger.at(rival, day))
      }
    }
}

// Whether each dropped ad had the evidence against it that its label needs. One that only trailed
// left at least two ads, and at least half of those that began the round.
pub spec fn Decision.has_earned_labels(self, before: Standing) -> Bool {
  places = max((before.round.entrants + 1) / 2, 2)
  every at, each in @eliminations { each.is_earned(before.survivors.size - at - 1, places) }
}

// Whether each ad that was cut for trailing a rival has run beside it since the round began, on a
// day that was compared.
pub spec fn Decision.gave_cuts_a_chance(self, ledger: Ledger, before: Standing) -> Bool {
  opaque

  every each in @eliminations {
    each.grounds is not :trailing or any day in each.comparison.days {
      day >= before.round.first_day
        and ledger.at(each.comparison.ad, day).spend > 0
        and ledger.at(each.comparison.rival, day).spend > 0
    }
  }
}

// Whether no survivor is clearly worse than another, on the days that are fair to compare, unless
// it has to be spared.
pub spec fn Decision.keeps_no_loser(self, terms: Terms, ledger: Ledger) -> Bool {
  opaque

  survivors = @standing.survivors
  every ad in survivors {
    every rival in survivors {
      if ad != rival and not delay.is_spared(terms, ledger, @day, ad) { @clears(ledger, ad, rival) }
    }
  }
}

spec fn Decision.clears(self, ledger: Ledger, ad: Ad, rival: Ad) -> Bool {
  opaque

  any comparison: Comparison {
    comparison.is_between(ad, rival)
      and is_fair(comparison, ledger, @day, @delay.wait_days)
      and not drops.is_clear(comparison.evidence, @standing.survivors.size - 1)
  }
}

// Whether a tie, a pause, a new round or a cut for trailing comes only when the money and the age
// of the clicks call for it.
pub spec fn Decision.is_well_timed(self, terms: Terms, ledger: Ledger, before: Standing) -> Bool {
  opaque

  budget = terms.budget_cents
  left = budget - ledger.ads.sum(days => days.sum(tally => tally.spend))
  can_go_on = left >= min(terms.daily_cents, budget) and @day + 1 < 366
  is_all_judged = every day: Size {
    if money.is_paid(budget, ledger, day) { day + @delay.wait_days <= @day }
  }

  awaits_buyer = any ad in @standing.survivors { delay.is_spared(terms, ledger, @day, ad) }
  is_round_judged = every day in 0..=before.round.last_day {
    if money.is_paid(budget, ledger, day) { day + @delay.wait_days <= @day }
  }

  ends_round = @standing.round != before.round
    or any each in @eliminations { each.grounds is :trailing }

  (not ends_round or (@day >= before.round.last_day and is_round_judged and can_go_on))
    and match @standing.phase {
      :running => left > 0 and @day < @standing.round.last_day
      :waiting => if can_go_on { not is_round_judged } else { not is_all_judged or awaits_buyer }
      :finished =>
        @standing.survivors.size == 1 or (is_all_judged and not awaits_buyer and not can_go_on)
    }
}

// Whether these figures would leave a trial waiting on this day, unless it had a winner.
pub spec fn must_wait(terms: Terms, ledger: Ledger, before: Standing, today: Day) -> Bool {
  opaque

  budget = terms.budget_cents
  left = budget - ledger.ads.sum(days => days.sum(tally => tally.spend))
  wait = delay.least_wait(ledger, today, terms.window_days, terms.past_delays)
  if today < before.round.last_day and left > 0 { return false }
  if left >= min(terms.daily_cents, budget) and today + 1 < 366 {
    any day in 0..=before.round.last_day {
      money.is_paid(budget, ledger, day) and day + wait > today
    }
  } else {
    (any day: Size { money.is_paid(budget, ledger, day) and day + wait > today })
      or any ad in before.survivors { delay.is_spared(terms, ledger, today, ad) }
  }
}

// Whether the trial waits just when it must, and then keeps its round and its spared ads.
pub spec fn Decision.waits_if_it_must(
  self,
  terms: Terms,
  ledger: Ledger,
  before: Standing,
) -> Bool {
  is_waiting = @standing.phase is :waiting
  is_waiting == (@standing.survivors.size > 1 and must_wait(terms, ledger, before, @day))
    and (not is_waiting or @standing.round == before.round)
    and (every ad in @standing.survivors { before.survivors.has(ad) })
    and every ad in before.survivors {
      if delay.is_spared(terms, ledger, @day, ad) { @standing.survivors.has(ad) }
    }
}

// A decision to wait makes no difference to which later days would end the wait.
pub proof fn waiting_changes_nothing(
  decision: Decision,
  terms: Terms,
  ledger: Ledger,
  before: Standing,
  later: Day,
) {
  require decision.waits_if_it_must(terms, ledger, before), decision.standing.phase is :waiting
  require later >= decision.day
  claim must_wait(terms, ledger, decision.standing, later)
    == must_wait(terms, ledger, before, later)
}

// Nor do rows of zeros.
pub proof fn zeros_change_no_wait(terms: Terms, a: Ledger, b: Ledger, before: Standing, day: Day) {
  claim if a.has_figures_of(b) {
    must_wait(terms, a, before, day) == must_wait(terms, b, before, day)
  }

  if a.has_figures_of(b) {
    money.zeros_spend_nothing(terms.budget_cents, a, b)
    delay.zeros_teach_nothing(terms, a, b, day)
  }
}

// Listing the ads that were pulled makes no difference to what was decided among the rest.
proof fn stays_sound(
  bare: Decision,
  listed: Decision,
  terms: Terms,
  ledger: Ledger,
  rest: Standing,
) {
  require bare.is_sound(terms, ledger, rest),
    identical(listed, Decision { ..bare, pulled: listed.pulled })
  claim listed.is_sound(terms, ledger, rest)
}

// Pulling ads never makes a trial wait on a day when it wouldn't have.
pub proof fn fewer_ads_wait_no_longer(
  terms: Terms,
  ledger: Ledger,
  all: Standing,
  rest: Standing,
  day: Day,
) {
  require rest.round == all.round, every ad in rest.survivors { all.survivors.has(ad) }
  claim if must_wait(terms, ledger, rest, day) { must_wait(terms, ledger, all, day) }
}

// A fair comparison only cites days on which both ads ran.
proof fn cited_days_were_shared(decision: Decision, ledger: Ledger, before: Standing) {
  require every each in decision.eliminations {
    is_fair(each.comparison, ledger, decision.day, decision.delay.wait_days)
      and (each.grounds is not :trailing or drops.is_since(each.comparison, before.round.first_day))
  }

  claim decision.gave_cuts_a_chance(ledger, before)
}

// It takes evidence to drop an ad, and so a judged day on which it ran. With past delays an untried
// ad is spared, and without them it has no such day.
proof fn untried_ad_stays(
  decision: Decision,
  terms: Terms,
  ledger: Ledger,
  before: Standing,
  at: Size,
) {
  require decision.is_sound(terms, ledger, before), at < decision.eliminations.size
  require 1 <= before.survivors.size - at - 1 <= max_ads

  spec comparison = decision.eliminations[at].comparison
  claim not delay.is_untried(ledger, terms.window_days, decision.day, comparison.ad)

  takes_some_evidence(
    decision.eliminations[at],
    before.survivors.size - at - 1,
    max((before.round.entrants + 1) / 2, 2),
  )
  spec day = comparison.days[0]
  prove comparison.days.has(day)
}

proof fn takes_some_evidence(elimination: Elimination, rivals: Size, places: Int) {
  require 1 <= rivals <= max_ads, elimination.is_earned(rivals, places)
  claim elimination.comparison.evidence > 0.0

  prove (20.0 * F64(rivals)).ln() > 0.0 and (3.0).ln() > 0.0
}
