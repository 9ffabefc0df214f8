// Whole trials in which days are skipped, reports are mistyped and corrected, purchases are
// refunded, and ads spend nothing or too much, or are pulled. Each answer is compared with the
// plain model's.
//
// A Play's `check_` methods only look. Its `note_` methods only collect events, which show that the
// random trials reach the cases that matter.
import random { Rng }
import ./drops { Elimination, Grounds }
import ./ledger { Cents, Count }
import ./model { Match, Model, Sent }
import ./platform { Platform }
import ./report { Row }
import ./results { Results }
import ./samples { date, name }
import ./terms { Delay, Name, PastDelays }
import ./trial { Trial }
import ./views

// What a trial has besides the usual mess, and how many such trials it takes to see every event.
// A late typo is one that's only put right in a later date's report.
table Kind    | trial_count: Size {
  plain       | 300
  past_delays | 600
  pulls       | 400
  late_typos  | 300
}

fn Kind.has_past_delays(self, seed: u64) -> Bool {
  match self {
    :plain => false
    :past_delays => true
    :pulls => seed % 2 == 0
    :late_typos => seed % 3 == 0
  }
}

// What can happen in a trial, and the kind of trial that has to show it.
table Event            | kind: Kind {
  skip                 | :plain
  refund               | :plain
  idle_day             | :plain
  correction           | :plain
  drop_undone          | :plain
  replaced_plan_ran    | :plain
  cut                  | :plain
  extra_round          | :plain
  winner               | :plain
  tie                  | :plain
  early_drop           | :past_delays
  early_drop_in_doubt  | :past_delays
  spared               | :past_delays
  tie_held_up          | :past_delays
  pull_taken_back      | :pulls
  pull_kept            | :pulls
  pull_of_several      | :pulls
  pull_with_drop       | :pulls
  pull_as_round_begins | :pulls
  pull_of_rival        | :pulls
  pull_of_spared       | :pulls
  pull_before_win      | :pulls
  other_drop_in_doubt  | :late_typos
  purchases_put_back   | :late_typos
}

// These are separate tests because each test gets its own share of generated seeds.
test "a messy trial goes as the model says" (seed: u64) { _ = play(seed, :plain) }

test "a messy trial with past delays goes as the model says" (seed: u64) {
  _ = play(seed, :past_delays)
}

test "a messy trial with pulls goes as the model says" (seed: u64) { _ = play(seed, :pulls) }

test "a messy trial with late typos goes as the model says" (seed: u64) {
  _ = play(seed, :late_typos)
}

test "each kind of messy trial has all its events, beside skips, refunds, idle days and typos" {
  kind = each(Kind.all)
  mess: List<Event> = [:skip, :refund, :idle_day, :correction]
  trials = List
    .filled_by(kind.trial_count, seed => play(u64(seed), kind))
    .filter(events => mess.all(each => events.has(each)))
  rare =
    Event.all.filter(event => event.kind == kind and trials.count(events => events.has(event)) < 5)
  expect rare == []
}

// Plays a trial to its end, and returns what happened in it.
fn play(seed: u64, kind: Kind) -> Set<Event> {
  var game = Play(seed, kind)
  while game.trial.standing().phase is not :finished {
    today = game.run_some_days()
    game.report(today)
  }

  game.check_end()
  game.note_end()
  game.events
}

type Play {
  kind: Kind,
  rng: Rng,
  platform: Platform,
  typed: List<Sent> = [],  // The platform's rows, as she has them.
  trial: Trial,
  careful: Trial,  // The same trial, but never sent a typo that's corrected on its own date.
  model: Model,
  events: Set<Event> = Set(),
}

fn Play.new(seed: u64, kind: Kind) -> Play {
  var rng = random.new(seed)
  (ads, daily, window) = (rng.between(2, 6), rng.between(1, 300), rng.below(5))
  var terms = samples.terms(ads, rng.between(1, 16 * daily), daily, window)
  if kind.has_past_delays(seed) { terms.past_delays = draw_past(edit rng) }
  rates = List.filled_by(ads, _ => [0.1, 0.4, 0.4, 0.7][rng.below(4)])
  platform = Platform { rng: random.new(seed +% 1), window, rates }
  Play { kind, rng, platform, trial: Trial(terms), careful: Trial(terms), model: Model(terms) }
}

// Most past buyers are quick, and a few may have come after the window.
fn draw_past(edit rng: Rng) -> PastDelays {
  quick = Delay(rng.below(2))
  var counts: List<(Delay, Count)> = [(quick, Count(rng.between(20, 40)))]
  for days in 2..7 {
    if rng.chance(0.3) { counts.push((Delay(days), Count(rng.below(6)))) }
  }

  rng.shuffle(edit counts)
  samples.past(counts)
}

// Runs the ads until she next reports, and returns the last of those days.
fn Play.run_some_days(edit self) -> Int {
  first = @trial.next_day()
  expect first < 366

  // A correction may have come too late to change what ran.
  plans = @model.plans_given()
  plan = plans[@rng.below(plans.size)]
  today = first + if @rng.chance(0.25) { @rng.between(1, 6) } else { 0 }
  for day in first..=today {
    if day == first or @rng.chance(0.5) { @platform.run_ads(day, plan) }
    @platform.fill_in(@model.due_rows(day))
    @platform.settle(day)
  }

  @note_days(plan, today)
  today
}

// Reports a new date, with any mistakes and corrections on the way.
fn Play.report(edit self, today: Int) {
  rows = @type_rows()
  @note_rows(rows)
  most_rows = rows.filter(_ => @rng.chance(0.9))
  @check_acceptance(today, most_rows)

  has_pulls = @kind is :pulls
  pulled = if has_pulls and @rng.chance(0.2) { some(@draw_pull(today)) } else { none }
  if has_pulls {
    any_ads = List.filled_by(@rng.below(4), _ => @rng.below(@trial.terms.ads.size + 1))
    @check_acceptance(today, rows, any_ads)
  }

  if rows.is_empty() or @rng.chance(0.75) {
    @send(today, rows, pulled)
  } else {
    @send_with_typos(today, rows, pulled)
  }

  if has_pulls and @rng.chance(0.2) { @pull_by_mistake(today) }

  // Typos that have been corrected leave no mark on any decision, or on the delay that it learned.
  record(edit @careful, today, rows, pulled)
  expect @trial.decisions == @careful.decisions
}

// She copies the platform's rows, and a typo that she doesn't notice stands until her next report.
// Returns those that she sends, which are the ones that have changed, or now and then all of them.
fn Play.type_rows(edit self) -> List<Sent> {
  reported = copy @typed
  @typed = @platform.rows.map(row => {
    if @kind is :late_typos and @rng.chance(0.05) { mistyped(edit @rng, row) } else { row }
  })

  sends_all = @rng.chance(0.2)
  var rows = @typed.filter(row => sends_all or not reported.has(row))
  @rng.shuffle(edit rows)
  rows
}

// She mistypes one row, or sends zeros for them all. Her tries at a correction may be wrong too,
// and spoil rows that hadn't changed.
fn Play.send_with_typos(edit self, today: Int, rows: [Sent], pulled: List<Int>?) {
  first_try = if @rng.chance(0.25) {
    rows.map(row => Sent { ..row, spend: 0, purchases: 0 })
  } else {
    [mistyped(edit @rng, rows[0])] + rows[1..]
  }

  @send(today, first_try, pulled)
  tries = @rng.below(3)
  wrong = rows.filter(row => not first_try.has(row))
  spoiled = @typed.filter(row => wrong.has(row) or (tries > 0 and @rng.chance(0.4)))
  for _ in 0..tries {
    next_try = spoiled.map(row => mistyped(edit @rng, row))
    @send(today, next_try)
  }

  misled = @trial.standing().survivors
  others: List<Sent> = if @rng.chance(0.5) { [] } else { rows.filter(row => not spoiled.has(row)) }
  @send(today, spoiled + others)
  @note_correction(misled, pulled else [])
}

// Some ads that this date's report may pull, in any order.
fn Play.draw_pull(edit self, today: Int) -> List<Int> {
  var ads = @model.in_before(today)
  @rng.shuffle(edit ads)
  ads[..min(@rng.between(1, 2), ads.size - 2)]
}

// She corrects the date to pull the wrong ads, and then the right ones again.
fn Play.pull_by_mistake(edit self, today: Int) {
  (right, wrong) = (@model.pulled_on(today), @draw_pull(today))
  @send(today, [], wrong)
  @send(today, [], right)
  @note(:pull_taken_back, wrong.any(ad => @trial.allocations()[ad] > 0))
}

// Gives one report to both the trial and the model, and compares what they make of it.
fn Play.send(edit self, today: Int, sent: [Sent], pulled: List<Int>? = none) {
  earlier = @trial.decisions.filter(decision => decision.day < today)
  record(edit @trial, today, sent, pulled)
  expect @trial.decisions[..@trial.decisions.size - 1] == earlier

  made = @trial.decisions[earlier.size].eliminations
  choices = made.map(each => (Int(each.comparison.ad), Int(each.comparison.rival)))
  @model.record(today, sent, pulled)
  expected = @model.decide(today, choices)

  @check_drops(today, made, expected)
  @check_doubts()
  @check_view(today)
  @check_wait(today)
  @check_pulls(today)

  shown = results.of_trial(@trial)
  @note_drops(shown)
  @note_spared(today)
  @note_pulls(today, shown)
}

fn mistyped(edit rng: Rng, row: Sent) -> Sent {
  match rng.below(4) {
    0 => Sent { ..row, clicks: 99, purchases: row.purchases + 25 }
    1 => Sent { ..row, purchases: 0 }
    2 => Sent { ..row, spend: row.spend * 100 }
    else => Sent { ..row, spend: 0 }
  }
}

fn names(ads: [Int]) -> List<Name> { ads.map(ad => name(ad)) }

fn record(edit trial: Trial, today: Int, sent: [Sent], pulled: List<Int>? = none) {
  rows = sent.map(each => Row {
    ..samples.row(each.ad, each.day, Cents(each.spend), Count(each.purchases)),
    clicks: Count(each.clicks),
  })

  samples.record(edit trial, today, rows, pulled.map(ads => names(ads)))
}

fn Play.check_acceptance(self, today: Int, sent: [Sent], pulled: List<Int>? = none) {
  is_valid = @model.is_complete(today, sent) and @model.can_pull(today, pulled else [])
  var trial = copy @trial
  record(edit trial, today, sent, pulled) catch e {
    expect e.status == 400 and not is_valid
    return
  }

  expect is_valid
}

fn Play.check_drops(self, today: Int, made: [Elimination], expected: [(Grounds, Match)]) {
  shown = results.of_trial(@trial).eliminations.filter(each => each.date == date(today))
  expect shown.size == expected.size
  for at, (grounds, worst) in expected {
    expect (shown[at].ad, shown[at].rival) == (name(worst.ad), name(worst.rival))
    expect shown[at].grounds == grounds
    expect shown[at].compared_dates == worst.days.map(day => date(day))
    expect (shown[at].totals, shown[at].rival_totals) == (worst.totals, worst.rival_totals)
    expect model.are_close(made[at].comparison.evidence.exp(), worst.odds)
    expect shown[at].reason.contains("drew on earlier sales") == @model.delay(today).2
    expect @has_had_its_chance(made[at].comparison.ad, today)
  }

  expect views.of_trial("id", @trial).decision?.dropped == shown.map(each => each.ad)
}

// Whether an ad has a purchase, or has run on a closed day.
fn Play.has_had_its_chance(self, ad: Size, today: Int) -> Bool {
  any day, tally in @trial.ledger.ads[ad] {
    tally.purchases() > 0 or (tally.spend > 0 and day + @trial.terms.window_days <= today)
  }
}

fn Play.check_doubts(self) {
  var expected = List<Bool>()
  for decision in @trial.decisions {
    for each in decision.eliminations {
      cited = each.comparison
      odds = @model.compare_on(cited.ad, cited.rival, cited.days.map(day => Int(day))).odds
      expected.push(odds < 1.0)
    }
  }

  shown = results.of_trial(@trial)
  expect shown.eliminations.map(each => each.in_doubt) == expected
  expect shown.eliminations.map(each => each.reason.ends_with("put this in doubt.")) == expected
  expect shown.summary.ends_with("dropped too soon.") == expected.has(true)
}

fn Play.check_view(self, today: Int) {
  (view, verdict) = (views.of_trial("id", @trial), @model.latest())
  delay = view.decision?.delay else panic("a report was sent")
  expect (Int(delay.wait_days), delay.usual_days.map(days => Int(days)), delay.from_past)
    == @model.delay(today)
  expect view.status == verdict.phase and @trial.standing().round == verdict.round
  expect view.spent_cents == @model.spent() and view.remaining_cents == @model.left()
  expect views.delays(@trial).past_delays.map(each => (Int(each.days), each.purchases))
    == @model.closed(today).chunks_by(days => days).map(same => (same[0], Int(same.size)))
  expect view.wait_ends == @model.wait_ends().map(day => date(day))
  expect view.plan.date == date(today + 1)
  expect view.plan.allocations.map(each => each.cents) == @model.plan()
  expect results.of_trial(@trial).survivors.map(each => each.ad)
    == verdict.survivors.map(ad => name(ad))
}

// With zeros for any rows that are due, the wait lasts until the day that she's told, whether she
// reports every day or only on that one.
fn Play.check_wait(self, today: Int) {
  end = @trial.wait_ends() else return
  var at_once = copy @trial, daily = copy @trial
  record(edit at_once, end, @model.due_rows(end))
  expect at_once.standing().phase is not :waiting

  for day in today + 1..=end {
    expect daily.wait_ends() == end
    record(edit daily, day, if day == today + 1 { @model.due_rows(day) } else { [] })
    if daily.standing().survivors.size == 1 { return }
  }

  expect daily.standing().phase is not :waiting
}

fn Play.check_pulls(self, today: Int) {
  (view, shown) = (views.of_trial("id", @trial), results.of_trial(@trial))
  expect view.decision?.pulled == names(@model.pulled_on(today))
  expect shown.pulled.map(each => (each.ad, each.date)) == @trial.decisions.flat_map(
    made => @model.pulled_on(made.day).map(ad => (name(ad), date(made.day)))
  )
  expect shown.summary.contains("wasn't pulled")
    == (shown.summary.contains("Every other ad") and not shown.pulled.is_empty())

  // What must hold, without the model.
  listed = shown.survivors.map(each => each.ad)
    + shown.eliminations.map(each => each.ad)
    + shown.pulled.map(each => each.ad)
  expect listed.sorted() == @trial.terms.ads.sorted()
  for gone in shown.pulled {
    expect view.plan.allocations.all(each => each.ad != gone.ad or each.cents == 0)
    expect shown.eliminations.all(each => each.rival != gone.ad or each.date < gone.date)
  }
}

// Whatever was mistyped on the way, the trial ends with her latest figures and the model's outcome.
fn Play.check_end(self) {
  for row in @typed {
    tally = @trial.ledger.ads[row.ad][row.day]
    expect (Int(tally.spend), Int(tally.clicks), tally.purchases())
      == (row.spend, row.clicks, row.purchases)
  }

  expect @trial.ledger.spent() == @typed.sum(row => row.spend)

  (shown, verdict) = (results.of_trial(@trial), @model.latest())
  has_winner = verdict.survivors.size == 1
  expect shown.outcome == if has_winner { :winner } else { :tie }
  expect shown.summary.contains("drew on earlier sales")
    == (not has_winner and @model.delay(verdict.day).2)
}

fn Play.note(edit self, event: Event, has_happened: Bool) {
  if has_happened { @events.add(event) }
}

fn Play.note_days(edit self, plan: [Int], today: Int) {
  latest_plan = @trial.allocations()
  @note(:replaced_plan_ran, any ad, cents in plan { cents > 0 and latest_plan[ad] == 0 })
  @note(:skip, today > @trial.next_day())
  @note(:refund, @platform.has_refunded)
}

fn Play.note_rows(edit self, rows: [Sent]) {
  @note(:idle_day, rows.any(row => row.day == @trial.next_day() and row.spend == 0))
  @note(:purchases_put_back, rows.any(row => @model.puts_back(row)))
}

// `misled` has the survivors before the correction, and `pulled` what the first try pulled.
fn Play.note_correction(edit self, misled: [Size], pulled: [Int]) {
  @events.add(:correction)
  @note(:pull_kept, not pulled.is_empty())
  @note(:drop_undone, @trial.standing().survivors.any(ad => not misled.has(ad)))
}

fn Play.note_drops(edit self, shown: Results) {
  for each in shown.eliminations {
    is_early = each.reason.contains("drew on earlier sales")
    @note(:cut, each.grounds is :trailing)
    @note(:early_drop, is_early)
    @note(if is_early { :early_drop_in_doubt } else { :other_drop_in_doubt }, each.in_doubt)
  }
}

fn Play.note_spared(edit self, today: Int) {
  verdict = @model.latest()
  if not verdict.survivors.any(ad => @model.is_spared(ad, today)) { return }
  @events.add(:spared)
  @note(:tie_held_up, verdict.phase is :waiting and @model.left() == 0)
}

fn Play.note_pulls(edit self, today: Int, shown: Results) {
  @note(:pull_before_win, shown.outcome is :winner and not shown.pulled.is_empty())
  pulled = @model.pulled_on(today)
  if pulled.is_empty() { return }

  @note(:pull_of_several, pulled.size > 1)
  @note(:pull_with_drop, shown.eliminations.any(each => each.date == date(today)))
  @note(:pull_of_rival, shown.eliminations.any(each => names(pulled).has(each.rival)))
  @note(:pull_as_round_begins, @model.latest().round.first_day > today)
  @note(:pull_of_spared, pulled.any(ad => @model.is_spared(ad, today)))
}

fn Play.note_end(edit self) {
  @events.add(if @model.latest().survivors.size == 1 { :winner } else { :tie })
  @note(:extra_round, @trial.standing().round.number > 3)
}
