// The daily decision. A round spends its part of the budget, waits until its clicks can be judged,
// and then lets about half of its ads through to the next.
part soundness, coach_proofs

import ./compare { Comparison, Figures, Judged }
import ./delay { Estimate }
import ./drops { Elimination, RoundEnd }
import ./ledger { Ledger }
import ./money
import ./terms { Ad, Day, Terms, max_ads, max_days }

// Money is planned from `first_day` through `last_day`.
pub data Round { number: Int, first_day: Day, last_day: Day, entrants: Size }

// The next round has places for half of this one's ads, and for at least two.
fn Round.end(self) -> RoundEnd {
  RoundEnd { first_day: @first_day, places: max(@entrants.ceil_div(2), 2) }
}

pub type Phase = running | waiting | finished
pub type Survivors = List<Ad> where it.size >= 1
pub data Standing { phase: Phase, round: Round, survivors: Survivors }

pub spec fn Standing.times_in(self, ad: Int) -> Int { @survivors.count(each => each == ad) }

// Whether each survivor is one of a trial's ads, and is listed once.
pub spec fn Standing.is_among(self, ad_count: Int) -> Bool {
  @survivors.size <= ad_count and every ad in @survivors { ad < ad_count and @times_in(ad) == 1 }
}

pub fn Standing.without(self, pulled: [Ad]) -> Standing {
  claim result.phase == @phase and result.round == @round
  claim every ad: Ad {
    result.times_in(ad) == if pulled.has(ad) { 0 } else { @times_in(ad) }
  }

  claim result.survivors.size == @survivors.count(ad => not pulled.has(ad))
  claim if pulled.is_empty() { result == self }

  Standing { ..self, survivors: @survivors.filter(ad => not pulled.has(ad)) }
}

// What the coach made of the report that ran through `day`.
pub data Decision {
  day: Day,
  delay: Estimate,
  eliminations: List<Elimination>,
  standing: Standing,
  pulled: List<Ad> = [],  // The ads that the report took out, in the trial's order.
}

// How many times this decision takes an ad out, by dropping it or by pulling it.
pub spec fn Decision.times_out(self, ad: Int) -> Int {
  drops.times_dropped(@eliminations, ad) + @pulled.count(each => each == ad)
}

// Whether an ad is neither a survivor nor the rival that another was dropped for.
pub spec fn Decision.leaves_out(self, ad: Ad) -> Bool {
  not @standing.survivors.has(ad) and every each in @eliminations { each.comparison.rival != ad }
}

pub type Action = keep_running | wait | drop | begin_round | finish

// The decision's headline. Ads may also be dropped as a round begins, or as the trial finishes.
pub fn Decision.action(self) -> Action {
  match @standing.phase {
    :finished => :finish
    :running if @standing.round.first_day > @day => :begin_round
    :running | :waiting if not @eliminations.is_empty() => :drop
    :running => :keep_running
    :waiting => :wait
  }
}

pub fn opening(terms: Terms) -> Standing {
  claim result.is_among(terms.ads.size) and result.survivors.size == terms.ads.size
  claim every ad in 0..terms.ads.size { result.times_in(ad) == 1 }
  claim result.phase is :running and result.round.entrants == terms.ads.size

  Standing {
    phase: :running,
    round: schedule(terms, 1, 0, terms.ads.size, terms.budget_cents),
    survivors: List.filled_by(terms.ads.size, ad => Ad(ad)),
  }
}

pub spec fn Decision.is_among(self, ad_count: Int) -> Bool {
  @standing.is_among(ad_count)
    and (every each in @eliminations { each.comparison.ad < ad_count })
    and every ad in @pulled { ad < ad_count }
}

// Whether a lone survivor ends the trial, having been clearly better than its last rival.
pub spec fn Decision.has_honest_winner(self) -> Bool {
  if @standing.survivors.size == 1 {
    @standing.phase is :finished and drops.is_won_by(@eliminations, @standing.survivors[0])
  }
}

// The `pulled` ads leave first, and the decision is made among the rest.
pub fn pull_and_decide(
  terms: Terms,
  ledger: Ledger,
  before: Standing,
  today: Day,
  pulled: [Ad],
) -> Decision {
  proved require before.is_among(terms.ads.size)
  proved require every ad: Ad { pulled.count_of(ad) <= before.times_in(ad) }
  spec rest = before.without(pulled)
  claim result.day == today and result.pulled == pulled and result.is_sound(terms, ledger, rest)
  claim result.is_among(terms.ads.size)
  claim every ad: Ad {
    result.standing.times_in(ad) + result.times_out(ad) == before.times_in(ad)
  }

  claim every each in result.eliminations { not result.standing.survivors.has(each.comparison.ad) }
  claim every ad: Ad {
    if pulled.has(ad) or not before.survivors.has(ad) { result.leaves_out(ad) }
  }

  claim if rest.survivors.size > 1 { result.has_honest_winner() }

  decision = decide(terms, ledger, before.without(pulled), today)
  proof stays_sound(decision, Decision { ..decision, pulled }, terms, ledger, rest)
  Decision { ..decision, pulled }
}

// `today` is the last day that the ledger covers.
fn decide(terms: Terms, ledger: Ledger, before: Standing, today: Day) -> Decision {
  proved require before.is_among(terms.ads.size)
  claim result.day == today and result.is_sound(terms, ledger, before)
  claim result.is_among(terms.ads.size)
  claim every ad: Ad {
    result.standing.times_in(ad) + drops.times_dropped(result.eliminations, ad)
      == before.times_in(ad)
  }

  claim every each in result.eliminations {
    before.survivors.has(each.comparison.ad)
      and not result.standing.survivors.has(each.comparison.ad)
  }

  claim every each in result.eliminations { before.survivors.has(each.comparison.rival) }
  claim if before.survivors.size > 1 { result.has_honest_winner() }

  // No ad without a purchase is dropped before it has run on a closed day.
  claim every each in result.eliminations {
    not delay.is_untried(ledger, terms.window_days, today, each.comparison.ad)
  }

  estimate = delay.estimate(ledger, today, terms.window_days, terms.past_delays)
  judged_days = delay.days_aged(today, estimate.wait_days)
  stage = stage_of(terms, ledger, before, today)

  var survivors: List<Ad> = copy before.survivors
  round_end = if stage is :between_rounds { some(before.round.end()) } else { none }
  judged = Judged(ledger, judged_days)
  spared = before.survivors.filter(ad => delay.awaits_first_buyer(terms, ledger, today, ad))
  eliminations = drops.eliminate(edit survivors, judged, round_end, spared)

  has_winner = survivors.size == 1
  round = if stage is :between_rounds and not has_winner {
    remaining = money.remaining(terms.budget_cents, ledger)
    schedule(terms, before.round.number + 1, today + 1, survivors.size, remaining)
  } else {
    before.round
  }

  standing = Standing { phase: if has_winner { :finished } else { stage.phase }, round, survivors }
  decision = Decision { day: today, delay: estimate, eliminations, standing }
  prove every comparison: Comparison {
    if judged.backs(comparison) and comparison.ad != comparison.rival {
      is_fair(comparison, ledger, today, estimate.wait_days)
    }
  }

  prove every ad in decision.standing.survivors {
    every rival in decision.standing.survivors {
      if ad != rival and not delay.is_spared(terms, ledger, today, ad) {
        decision.clears(ledger, ad, rival)
      }
    }
  }

  prove every each in decision.eliminations {
    before.survivors.has(each.comparison.ad)
      and not delay.is_spared(terms, ledger, today, each.comparison.ad)
  }

  proof cited_days_were_shared(decision, ledger, before)
  prove decision.has_the_right_phase(terms, ledger, before)
  prove decision.ends_rounds_in_time(terms, ledger, before)
  prove every at, each in decision.eliminations {
    not delay.is_untried(ledger, terms.window_days, today, each.comparison.ad)
  } by {
    untried_ad_stays(decision, terms, ledger, before, at)
  }

  decision
}

// Where the money and the calendar leave a trial, and its phase unless it has a winner.
table Stage      | phase: Phase {
  spending       | :running
  maturing       | :waiting
  between_rounds | :running
  exhausted      | :finished
}

fn stage_of(terms: Terms, ledger: Ledger, before: Standing, today: Day) -> Stage {
  claim (result is :maturing) == must_wait(terms, ledger, before, today)

  remaining = money.remaining(terms.budget_cents, ledger)
  if today < before.round.last_day and remaining > 0 { return :spending }

  if remaining >= min(terms.daily_cents, terms.budget_cents) and today + 1 < max_days {
    // Stray clicks after the round's last day don't hold up the next round.
    paid_days = money.paid_days(terms.budget_cents, ledger, before.round.last_day)
    if delay.can_judge(terms, ledger, today, paid_days) { :between_rounds } else { :maturing }
  } else if before.survivors.any(ad => delay.awaits_first_buyer(terms, ledger, today, ad)) {
    :maturing
  } else {
    paid_days = money.paid_days(terms.budget_cents, ledger)
    if delay.can_judge(terms, ledger, today, paid_days) { :exhausted } else { :maturing }
  }
}

// The first day from `first` on that would end a wait, if the figures stayed as they are. Each day
// is tried, since one that closes can lengthen the wait or shorten it. It takes at most `max_delay`
// tries, by when every reported day is closed and old enough.
pub fn wait_ends(terms: Terms, ledger: Ledger, before: Standing, first: Day) -> Day {
  claim result >= first and not must_wait(terms, ledger, before, result)
  claim every day in first..result { must_wait(terms, ledger, before, Day(day)) }

  var day = first
  while stage_of(terms, ledger, before, day) is :maturing { day += 1 }
  day
}

// Gives a round an equal part of the days that the remaining money pays for. A round after the
// planned ones, which uses up what the ads failed to spend, gets them all.
fn schedule(terms: Terms, number: Int, first_day: Day, entrants: Size, remaining: Size) -> Round {
  planned_rounds_left = halvings(terms.ads.size) - (number - 1)
  rounds_left = max(min(planned_rounds_left, halvings(entrants)), 1)
  days_left = min(remaining.ceil_div(terms.daily_cents), max_days - first_day)
  Round { number, first_day, last_day: first_day + days_left.ceil_div(rounds_left) - 1, entrants }
}

// How many times this many ads have to be halved to leave one.
fn halvings(ads: Size) -> Int {
  var count = 0, left = ads
  while left > 1 {
    left = left.ceil_div(2)
    count += 1
  }

  count
}
