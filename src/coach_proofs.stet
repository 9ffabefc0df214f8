// The lemmas behind the claims about decisions and waits. None of this runs.
part of coach

// A decision to wait makes no difference to which later days would end the wait.
pub proof fn waiting_changes_nothing(
  decision: Decision,
  terms: Terms,
  ledger: Ledger,
  before: Standing,
  later: Day,
) {
  require decision.is_sound(terms, ledger, before), decision.standing.phase is :waiting
  require later >= decision.day
  claim must_wait(terms, ledger, decision.standing, later)
    == must_wait(terms, ledger, before, later)
}

// Nor do rows of zeros.
pub proof fn zeros_change_no_wait(terms: Terms, a: Ledger, b: Ledger, before: Standing, day: Day) {
  claim if a.has_figures_of(b) {
    must_wait(terms, a, before, day) == must_wait(terms, b, before, day)
  }

  if a.has_figures_of(b) {
    money.zeros_spend_nothing(terms.budget_cents, a, b)
    delay.zeros_teach_nothing(terms, a, b, day)
  }
}

// Listing the ads that were pulled makes no difference to what was decided among the rest.
proof fn stays_sound(
  bare: Decision,
  listed: Decision,
  terms: Terms,
  ledger: Ledger,
  rest: Standing,
) {
  require bare.is_sound(terms, ledger, rest),
    identical(listed, Decision { ..bare, pulled: listed.pulled })
  claim listed.is_sound(terms, ledger, rest)
}

// Pulling ads never makes a trial wait on a day when it wouldn't have.
pub proof fn fewer_ads_wait_no_longer(
  terms: Terms,
  ledger: Ledger,
  all: Standing,
  rest: Standing,
  day: Day,
) {
  require rest.round == all.round, every ad in rest.survivors { all.survivors.has(ad) }
  claim if must_wait(terms, ledger, rest, day) { must_wait(terms, ledger, all, day) }
}

// A fair comparison only cites days on which both ads ran.
proof fn cited_days_were_shared(decision: Decision, ledger: Ledger, before: Standing) {
  require every each in decision.eliminations {
    is_fair(each.comparison, ledger, decision.day, decision.delay.wait_days)
      and (each.grounds is not :trailing or drops.is_since(each.comparison, before.round.first_day))
  }

  claim decision.gave_cuts_a_chance(ledger, before)
}

// It takes evidence to drop an ad, and so a judged day on which it ran. With past delays an untried
// ad is spared, and without them it has no such day.
proof fn untried_ad_stays(
  decision: Decision,
  terms: Terms,
  ledger: Ledger,
  before: Standing,
  at: Size,
) {
  require decision.is_sound(terms, ledger, before), at < decision.eliminations.size
  require 1 <= before.survivors.size - at - 1 <= max_ads

  spec comparison = decision.eliminations[at].comparison
  claim not delay.is_untried(ledger, terms.window_days, decision.day, comparison.ad)

  takes_some_evidence(
    decision.eliminations[at],
    before.survivors.size - at - 1,
    max((before.round.entrants + 1) / 2, 2),
  )
  spec day = comparison.days[0]
  prove comparison.days.has(day)
}

proof fn takes_some_evidence(elimination: Elimination, rivals: Size, places: Int) {
  require 1 <= rivals <= max_ads, elimination.is_earned(rivals, places)
  claim elimination.comparison.evidence > 0.0

  prove (20.0 * F64(rivals)).ln() > 0.0 and (3.0).ln() > 0.0
}
