// Whole trials in which days are skipped, reports are mistyped and corrected, purchases are
// refunded, and ads spend nothing or too much, or are pulled. Each answer is compared with the
// plain model's.
import random { Rng }
import ./ledger { Cents, Count }
import ./model { Model, Sent }
import ./report { Row }
import ./results
import ./samples { date, name }
import ./terms { Delay, Name, PastDelays, Terms }
import ./trial { Trial }
import ./views

// What happened in a trial, to show that the random ones reach the cases that matter.
type Event =
  | skip
  | refund
  | idle_day
  | correction
  | drop_undone
  | replaced_plan_ran
  | cut
  | extra_round
  | winner
  | tie

// The same, for what only a trial with past delays can have.
type PastEvent = early_drop | spared | tie_held_up | doubt

// The same, for what only a trial with pulls can have.
type PullEvent =
  | put_back
  | kept
  | several
  | with_drop
  | as_round_begins
  | of_rival
  | of_spared
  | before_win

// The same, for what a typo brings if a later date's report puts it right.
type LateEvent = doubt_without_past | purchases_put_back

// `careful` is the same trial, but is never sent a typo that's corrected on its own date.
type Play {
  trial: Trial,
  careful: Trial,
  model: Model,
  events: Set<Event> = Set(),
  past_events: Set<PastEvent> = Set(),
  pull_events: Set<PullEvent> = Set(),
  late_events: Set<LateEvent> = Set(),
}

fn names(ads: [Int]) -> List<Name> { ads.map(ad => name(ad)) }

fn record(edit trial: Trial, today: Int, sent: [Sent], pulled: List<Int>? = none) {
  rows = sent.map(each => Row {
    ..samples.row(each.ad, each.day, Cents(each.spend), Count(each.purchases)),
    clicks: Count(each.clicks),
  })

  samples.record(edit trial, today, rows, pulled.map(ads => names(ads)))
}

fn Play.send(edit self, today: Int, sent: [Sent], pulled: List<Int>? = none) {
  earlier = @trial.decisions.filter(decision => decision.day < today)
  record(edit @trial, today, sent, pulled)
  expect @trial.decisions[..@trial.decisions.size - 1] == earlier

  @model.record(today, sent, pulled)
  @check_drops(today)
  @check_doubts()
  @check_view(today)
  @check_wait(today)
  @check_pulls(today)
  @note_spared(today)
  @note_pulls(today)
}

fn Play.check_acceptance(self, today: Int, sent: [Sent], pulled: List<Int>? = none) {
  is_valid = @model.is_complete(today, sent) and @model.can_pull(today, pulled else [])
  var trial = copy @trial
  record(edit trial, today, sent, pulled) catch e {
    expect e.status == 400 and not is_valid
    return
  }

  expect is_valid
}

fn Play.check_drops(edit self, today: Int) {
  made = @trial.decisions[@trial.decisions.size - 1].eliminations
  choices = made.map(each => (Int(each.comparison.ad), Int(each.comparison.rival)))
  expected = @model.decide(today, choices)
  shown = results.of_trial(@trial).eliminations.filter(each => each.date == date(today))
  expect shown.size == expected.size
  for at, (grounds, worst) in expected {
    expect (shown[at].ad, shown[at].rival) == (name(worst.ad), name(worst.rival))
    expect shown[at].grounds == grounds
    expect shown[at].compared_dates == worst.days.map(day => date(day))
    expect (shown[at].totals, shown[at].rival_totals) == (worst.totals, worst.rival_totals)
    expect model.are_close(made[at].comparison.evidence.exp(), worst.odds)
    expect shown[at].reason.contains("drew on earlier sales") == @model.delay(today).2
    expect @has_had_its_chance(made[at].comparison.ad, today)
    if grounds is :trailing { @events.add(:cut) }
  }

  expect views.of_trial("id", @trial).decision?.dropped == shown.map(each => each.ad)
}

fn Play.check_doubts(edit self) {
  var expected = List<Bool>()
  for decision in @trial.decisions {
    for each in decision.eliminations {
      cited = each.comparison
      odds = @model.compare_on(cited.ad, cited.rival, cited.days.map(day => Int(day))).odds
      expected.push(odds < 1.0)
      if odds < 1.0 and decision.delay.from_past { @past_events.add(:doubt) }
      if odds < 1.0 and not decision.delay.from_past { @late_events.add(:doubt_without_past) }
      if decision.delay.from_past { @past_events.add(:early_drop) }
    }
  }

  shown = results.of_trial(@trial)
  expect shown.eliminations.map(each => each.in_doubt) == expected
  expect shown.eliminations.map(each => each.reason.ends_with("put this in doubt.")) == expected
  expect shown.summary.ends_with("dropped too soon.") == expected.has(true)
}

// With zeros for any rows that are due, the wait lasts until the day that she's told, whether she
// reports every day or only on that one.
fn Play.check_wait(self, today: Int) {
  end = @trial.wait_ends() else return
  var at_once = copy @trial, daily = copy @trial
  record(edit at_once, end, @model.due_rows(end))
  expect at_once.standing().phase is not :waiting

  for day in today + 1..=end {
    expect daily.wait_ends() == end
    record(edit daily, day, if day == today + 1 { @model.due_rows(day) } else { [] })
    if daily.standing().survivors.size == 1 { return }
  }

  expect daily.standing().phase is not :waiting
}

fn Play.check_pulls(self, today: Int) {
  (view, shown) = (views.of_trial("id", @trial), results.of_trial(@trial))
  expect view.decision?.pulled == names(@model.pulled_on(today))
  expect shown.pulled.map(each => (each.ad, each.date)) == @trial.decisions.flat_map(
    made => @model.pulled_on(made.day).map(ad => (name(ad), date(made.day)))
  )
  expect shown.summary.contains("wasn't pulled")
    == (shown.summary.contains("Every other ad") and not shown.pulled.is_empty())

  // What must hold, without the model.
  listed = shown.survivors.map(each => each.ad)
    + shown.eliminations.map(each => each.ad)
    + shown.pulled.map(each => each.ad)
  expect listed.sorted() == @trial.terms.ads.sorted()
  for gone in shown.pulled {
    expect view.plan.allocations.all(each => each.ad != gone.ad or each.cents == 0)
    expect shown.eliminations.all(each => each.rival != gone.ad or each.date < gone.date)
  }
}

fn Play.note_pulls(edit self, today: Int) {
  (pulled, verdict) = (@model.pulled_on(today), @model.latest())
  shown = results.of_trial(@trial)
  if shown.outcome is :winner and not shown.pulled.is_empty() { @pull_events.add(:before_win) }
  if pulled.is_empty() { return }
  if pulled.size > 1 { @pull_events.add(:several) }
  if shown.eliminations.any(each => each.date == date(today)) { @pull_events.add(:with_drop) }
  if shown.eliminations.any(each => names(pulled).has(each.rival)) { @pull_events.add(:of_rival) }
  if verdict.round.first_day > today { @pull_events.add(:as_round_begins) }
  if pulled.any(ad => @model.is_spared(ad, today)) { @pull_events.add(:of_spared) }
}

// Some ads that this date's report may pull, in any order.
fn Play.draw_pull(self, edit rng: Rng, today: Int) -> List<Int> {
  var ads = @model.in_before(today)
  rng.shuffle(edit ads)
  ads[..min(rng.between(1, 2), ads.size - 2)]
}

// She corrects the date to pull the wrong ads, and then the right ones again.
fn Play.pull_by_mistake(edit self, edit rng: Rng, today: Int) {
  (right, wrong) = (@model.pulled_on(today), @draw_pull(edit rng, today))
  @send(today, [], wrong)
  @send(today, [], right)
  if wrong.any(ad => @trial.allocations()[ad] > 0) { @pull_events.add(:put_back) }
}

fn Play.note_spared(edit self, today: Int) {
  verdict = @model.latest()
  if not verdict.survivors.any(ad => @model.is_spared(ad, today)) { return }
  @past_events.add(:spared)
  if verdict.phase is :waiting and @model.left() == 0 { @past_events.add(:tie_held_up) }
}

// Whether an ad has a purchase, or has run on a closed day.
fn Play.has_had_its_chance(self, ad: Size, today: Int) -> Bool {
  any day, tally in @trial.ledger.ads[ad] {
    tally.purchases() > 0 or (tally.spend > 0 and day + @trial.terms.window_days <= today)
  }
}

fn Play.check_view(self, today: Int) {
  (view, verdict) = (views.of_trial("id", @trial), @model.latest())
  delay = view.decision?.delay else panic("a report was sent")
  expect (Int(delay.wait_days), delay.usual_days.map(days => Int(days)), delay.from_past)
    == @model.delay(today)
  expect view.status == verdict.phase and @trial.standing().round == verdict.round
  expect view.spent_cents == @model.spent() and view.remaining_cents == @model.left()
  expect views.delays(@trial).past_delays.map(each => (Int(each.days), each.purchases))
    == @model.closed(today).chunks_by(days => days).map(same => (same[0], Int(same.size)))
  expect view.wait_ends == @model.wait_ends().map(day => date(day))
  expect view.plan.date == date(today + 1)
  expect view.plan.allocations.map(each => each.cents) == @model.plan()
  expect results.of_trial(@trial).survivors.map(each => each.ad)
    == verdict.survivors.map(ad => name(ad))
}

// The ad platform, with each ad's rate of purchases and its true rows so far.
type Platform { rng: Rng, window: Int, rates: List<F64>, rows: List<Sent> = [] }

// An ad may run when it shouldn't, spend nothing or too much, or get its clicks for nothing.
fn Platform.run_ads(edit self, day: Int, plan: [Int]) {
  for ad, cents in plan {
    if cents > 0 or @rng.chance(0.03) {
      spend = max(cents, 1) * [0, 50, 100, 100, 100, 100, 110, 160][@rng.below(8)] / 100
      clicks = if spend == 0 and @rng.chance(0.7) { 0 } else { @rng.between(1, 50) }
      @rows.push(Sent { ad, day, spend, clicks, purchases: 0 })
    }
  }
}

// Adds each of these rows of zeros, unless its ad ran on that day.
fn Platform.fill_in(edit self, zeros: [Sent]) {
  for each in zeros {
    if not @rows.any(row => row.ad == each.ad and row.day == each.day) { @rows.push(each) }
  }
}

// Some purchases come after the window, and some purchases and some spending are paid back.
fn Platform.settle(edit self, today: Int, edit events: Set<Event>) {
  for edit row in @rows {
    if row.clicks > 0 and today - row.day <= @window + 2 {
      rate = @rates[row.ad] / if today - row.day <= @window { F64(@window + 1) } else { 20.0 }
      for _ in 0..5 {
        if @rng.chance(rate) { row.purchases += 1 }
      }
    }

    if row.purchases > 0 and @rng.chance(0.02) {
      row.purchases = @rng.below(row.purchases)
      events.add(:refund)
    }

    if @rng.chance(0.002) { row.spend = 0 }
  }
}

fn mistyped(edit rng: Rng, row: Sent) -> Sent {
  match rng.below(4) {
    0 => Sent { ..row, clicks: 99, purchases: row.purchases + 25 }
    1 => Sent { ..row, purchases: 0 }
    2 => Sent { ..row, spend: row.spend * 100 }
    else => Sent { ..row, spend: 0 }
  }
}

// She mistypes one row, or sends zeros for them all. Her tries at a correction may be wrong too,
// and spoil rows that hadn't changed.
fn Play.send_with_typos(
  edit self,
  edit rng: Rng,
  today: Int,
  rows: [Sent],
  all_rows: [Sent],
  pulled: List<Int>?,
) {
  first_try = if rng.chance(0.25) {
    rows.map(row => Sent { ..row, spend: 0, purchases: 0 })
  } else {
    [mistyped(edit rng, rows[0])] + rows[1..]
  }

  @send(today, first_try, pulled)
  tries = rng.below(3)
  wrong = rows.filter(row => not first_try.has(row))
  spoiled = all_rows.filter(row => wrong.has(row) or (tries > 0 and rng.chance(0.4)))
  for _ in 0..tries { @send(today, spoiled.map(row => mistyped(edit rng, row))) }

  misled = @trial.standing().survivors
  @send(
    today,
    if rng.chance(0.5) { spoiled } else { spoiled + rows.filter(row => not spoiled.has(row)) },
  )
  @events.add(:correction)
  if pulled?.is_empty() == false { @pull_events.add(:kept) }
  if @trial.standing().survivors.any(ad => not misled.has(ad)) { @events.add(:drop_undone) }
}

// Most past buyers are quick, and a few may have come after the window.
fn draw_past(edit rng: Rng) -> PastDelays {
  quick = Delay(rng.below(2))
  var counts: List<(Delay, Count)> = [(quick, Count(rng.between(20, 40)))]
  for days in 2..7 {
    if rng.chance(0.3) { counts.push((Delay(days), Count(rng.below(6)))) }
  }

  rng.shuffle(edit counts)
  samples.past(counts)
}

fn play(seed: u64, has_past: Bool, has_pulls: Bool = false, has_late_typos: Bool = false) -> Play {
  var rng = random.new(seed)
  (ads, daily, window) = (rng.between(2, 6), rng.between(1, 300), rng.below(5))
  var terms = samples.terms(ads, rng.between(1, 16 * daily), daily, window)
  if has_past { terms.past_delays = draw_past(edit rng) }
  rates = List.filled_by(ads, _ => [0.1, 0.4, 0.4, 0.7][rng.below(4)])
  var platform = Platform { rng: random.new(seed +% 1), window, rates }
  var game = Play { trial: Trial(terms), careful: Trial(terms), model: Model(terms) }
  var typed = List<Sent>()  // The platform's rows, as she has them.

  while game.trial.standing().phase is not :finished {
    (first, reported) = (game.trial.next_day(), copy typed)
    expect first < 366

    // A correction may have come too late to change what ran.
    plans = game.model.plans_given()
    plan = plans[rng.below(plans.size)]
    if any ad, cents in plan { cents > 0 and game.trial.allocations()[ad] == 0 } {
      game.events.add(:replaced_plan_ran)
    }

    today = first + if rng.chance(0.25) { rng.between(1, 6) } else { 0 }
    if today > first { game.events.add(:skip) }
    for day in first..=today {
      if day == first or rng.chance(0.5) { platform.run_ads(day, plan) }
      platform.fill_in(game.model.due_rows(day))
      platform.settle(day, edit game.events)
    }

    // A typo that she doesn't notice stands until her next report.
    typed = platform.rows.map(row => {
      if has_late_typos and rng.chance(0.05) { mistyped(edit rng, row) } else { row }
    })

    // She sends the rows that have changed, and now and then all of them.
    sends_all = rng.chance(0.2)
    var rows = typed.filter(row => sends_all or not reported.has(row))
    rng.shuffle(edit rows)
    game.check_acceptance(today, rows.filter(_ => rng.chance(0.9)))
    if rows.any(row => row.day == first and row.spend == 0) { game.events.add(:idle_day) }
    if rows.any(row => game.model.puts_back(row)) { game.late_events.add(:purchases_put_back) }
    pulled = if has_pulls and rng.chance(0.2) {
      some(game.draw_pull(edit rng, today))
    } else {
      none
    }

    if has_pulls {
      game.check_acceptance(today, rows, List.filled_by(rng.below(4), _ => rng.below(ads + 1)))
    }

    if rows.is_empty() or rng.chance(0.75) {
      game.send(today, rows, pulled)
    } else {
      game.send_with_typos(edit rng, today, rows, typed, pulled)
    }

    if has_pulls and rng.chance(0.2) { game.pull_by_mistake(edit rng, today) }

    // Typos that have been corrected leave no mark on any decision, or on the delay that it
    // learned.
    record(edit game.careful, today, rows, pulled)
    expect game.trial.decisions == game.careful.decisions
  }

  // Whatever was mistyped on the way, the trial ends with her latest figures.
  for row in typed {
    tally = game.trial.ledger.ads[row.ad][row.day]
    expect (Int(tally.spend), Int(tally.clicks), tally.purchases())
      == (row.spend, row.clicks, row.purchases)
  }

  expect game.trial.ledger.spent() == typed.sum(row => row.spend)
  has_winner = game.model.latest().survivors.size == 1
  expect results.of_trial(game.trial).outcome == if has_winner { :winner } else { :tie }
  expect results.of_trial(game.trial).summary.contains("drew on earlier sales")
    == (not has_winner and game.model.delay(game.model.latest().day).2)
  game.events.add(if has_winner { :winner } else { :tie })
  if game.trial.standing().round.number > 3 { game.events.add(:extra_round) }
  game
}

test "a messy trial goes as the plain model says" (seed: u64) { _ = play(seed, has_past: false) }

test "so does one with past delays" (seed: u64) { _ = play(seed, has_past: true) }

test "so does one in which ads are pulled" (seed: u64, has_past: Bool) {
  _ = play(seed, has_past, has_pulls: true)
}

test "so does one in which typos are only put right later" (seed: u64, has_past: Bool) {
  _ = play(seed, has_past, has_late_typos: true)
}

test "messy trials have every kind of event, along with skips, refunds, idle days and corrections" {
  mess: List<Event> = [:skip, :refund, :idle_day, :correction]
  trials = List
    .filled_by(300, seed => play(u64(seed), has_past: false).events)
    .filter(events => mess.all(each => events.has(each)))
  for event in Event.all { expect trials.count(events => events.has(event)) >= 5 }
}

test "messy trials with past delays have every kind of event that those bring" {
  trials = List.filled_by(600, seed => play(u64(seed), has_past: true).past_events)
  for event in PastEvent.all { expect trials.count(events => events.has(event)) >= 5 }
}

test "messy trials with pulls have every kind of event that those bring" {
  trials = List.filled_by(
    400,
    seed => play(u64(seed), has_past: seed % 2 == 0, has_pulls: true).pull_events,
  )
  for event in PullEvent.all { expect trials.count(events => events.has(event)) >= 5 }
}

test "messy trials with late typos have every kind of event that those bring" {
  trials = List.filled_by(
    300,
    seed => play(u64(seed), has_past: seed % 3 == 0, has_late_typos: true).late_events,
  )
  for event in LateEvent.all { expect trials.count(events => events.has(event)) >= 5 }
}
