// A slow, plain coach, written from README.md and NOTES.md. It calls none of the real one's logic,
// and has to stay that way, so that one slip can't change both.
import ./coach { Phase, Round }
import ./compare { Totals }
import ./drops { Grounds }
import ./terms { Terms }

pub data Sent { ad: Int, day: Int, spend: Int, clicks: Int, purchases: Int }

// One ad's clicks on one day, with a delay for each of its purchases, and for each that was taken
// away once the day had closed.
data Cell { spend: Int = 0, clicks: Int = 0, delays: List<Int> = [], taken: List<Int> = [] }

pub data Verdict { day: Int, phase: Phase, round: Round, survivors: List<Int> }

pub data Match {
  ad: Int,
  rival: Int,
  days: List<Int>,
  totals: Totals,
  rival_totals: Totals,
  odds: F64,
}

pub type Model {
  terms: Terms,
  cells: Map<(Int, Int), Cell> = Map(),
  earlier_cells: Map<(Int, Int), Cell> = Map(),  // As they were before the latest date's reports.
  verdicts: List<Verdict>,
  pulls: Map<Int, List<Int>> = Map(),  // The latest list that was sent for each day.
  plans: List<List<Int>> = [],         // Each one since the latest date was first reported.
}

pub fn Model.new(take terms: Terms) -> Model {
  var model = Model { terms, verdicts: [] }
  survivors = List.filled_by(model.terms.ads.size, ad => Int(ad))
  round = model.round(1, 0, survivors.size)
  model.verdicts.push(Verdict { day: -1, phase: :running, round, survivors })
  model.plans.push(model.plan())
  model
}

pub fn Model.latest(self) -> Verdict { @verdicts[@verdicts.size - 1] }

// The rows that a report for a new date needs, with zeros in them.
pub fn Model.due_rows(self, today: Int) -> List<Sent> {
  var rows = List<Sent>()
  for day in @latest().day + 1..=min(today, 365) {
    for ad in 0..@terms.ads.size {
      if @plans.any(plan => plan[ad] > 0) {
        rows.push(Sent { ad, day, spend: 0, clicks: 0, purchases: 0 })
      }
    }
  }

  rows
}

pub fn Model.is_complete(self, today: Int, rows: [Sent]) -> Bool {
  @due_rows(today).all(due => rows.any(row => row.ad == due.ad and row.day == due.day))
}

// Each plan that she may have run for the next day.
pub fn Model.plans_given(self) -> List<List<Int>> { @plans }

pub fn Model.in_before(self, today: Int) -> List<Int> {
  @verdicts.last_where(verdict => verdict.day < today)?.survivors else panic("the opening is first")
}

pub fn Model.can_pull(self, today: Int, ads: [Int]) -> Bool {
  still_in = @in_before(today)
  ads.all(ad => still_in.has(ad)) and Set.of(ads).size == ads.size and ads.size + 2 <= still_in.size
}

pub fn Model.pulled_on(self, day: Int) -> List<Int> { @pulls.get(day)?.sorted() else [] }

fn Model.is_pulled(self, ad: Int) -> Bool { @pulls.any((_, ads) => ads.has(ad)) }

// Takes in a report. A correction also takes back its date's verdict.
pub fn Model.record(edit self, today: Int, rows: [Sent], pulled: List<Int>?) {
  if pulled is some(ads) { @pulls[today] = ads }
  if @latest().day == today {
    _ = @verdicts.pop()
  } else {
    @earlier_cells = @cells
    @plans.clear()
  }

  for row in rows {
    possible = List.filled_by(today - @latest().day, back => today - back - row.day)
    delay = possible.first_where(days => days <= @terms.window_days) else min(possible[0], 90)
    edit cell = @cells.get_or_insert((row.ad, row.day), Cell {})
    (cell.spend, cell.clicks) = (row.spend, row.clicks)
    earlier = @earlier_cells.get((row.ad, row.day)) else Cell {}
    cell.delays = earlier.delays + earlier.taken
    cell.delays.grow_to(row.purchases, delay)
    cell.taken = cell.delays.split_off(row.purchases)
    if row.day + @terms.window_days > today { cell.taken.clear() }
  }
}

fn Model.cell(self, ad: Int, day: Int) -> Cell { @cells.get((ad, day)) else Cell {} }

// Whether a row would bring back purchases that were taken from a closed day.
pub fn Model.puts_back(self, row: Sent) -> Bool {
  cell = @cell(row.ad, row.day)
  row.purchases > cell.delays.size and not cell.taken.is_empty()
}

pub fn Model.spent(self) -> Int { @cells.values().sum(cell => cell.spend) }
pub fn Model.left(self) -> Int { max(@terms.budget_cents - @spent(), 0) }

fn Model.delays(self, is_wanted: fn(Int, Int) -> Bool) -> List<Int> {
  var delays = List<Int>()
  for (ad, day), cell in @cells {
    if is_wanted(ad, day) { delays.extend(cell.delays) }
  }

  delays.sorted()
}

// How long it takes for this share of some sorted delays to pass.
fn quantile(delays: [Int], parts: Int, whole: Int) -> Int {
  if delays.is_empty() { 0 } else { delays[(delays.size * parts).ceil_div(whole) - 1] }
}

// A delay for each purchase from a closed day, in order.
pub fn Model.closed(self, today: Int) -> List<Int> {
  @delays((_, day) => day + @terms.window_days <= today)
}

// A delay for each past purchase, in order.
fn Model.past(self) -> List<Int>? {
  past = try @terms.past_delays
  past
    .flat_map(each => List.filled(each.purchases, Int(min(each.days, @terms.window_days))))
    .sorted()
}

// Whether an ad has run, but only on days that haven't closed.
fn Model.is_new(self, ad: Int, today: Int) -> Bool {
  first_day = List.filled_by(today + 1, day => @cell(ad, day)).find_where(cell => cell.spend > 0)
  first_day is some(day) and day + @terms.window_days > today
}

pub fn Model.is_spared(self, ad: Int, today: Int) -> Bool {
  @terms.past_delays is not none and @is_new(ad, today) and @delays((of, _) => of == ad).is_empty()
}

// Returns the wait, the usual delay if it's known, and whether past delays stood in.
pub fn Model.delay(self, today: Int) -> (Int, Int?, Bool) {
  closed = @closed(today)
  var wait = quantile(closed, 9, 10), is_unsure = closed.size < 20
  for ad in 0..@terms.ads.size {
    own_closed = @delays((of, day) => of == ad and day + @terms.window_days <= today)
    wait = max(wait, quantile(own_closed, 3, 4))
    wait = max(wait, quantile(@delays((of, _) => of == ad), 3, 4))
    if @is_new(ad, today) { is_unsure = true }
  }

  past = @past()
  if is_unsure {
    wait = max(wait, past.map(delays => quantile(delays, 9, 10)) else Int(@terms.window_days))
  }

  known = if closed.size >= 20 { some(closed) } else { copy past }
  (wait, known.map(delays => quantile(delays, 1, 2)), is_unsure and past is not none)
}

fn Model.totals(self, ad: Int, days: [Int]) -> Totals {
  cells = days.map(day => @cell(ad, day))
  Totals {
    spend_cents: cells.sum(cell => cell.spend),
    clicks: cells.sum(cell => cell.clicks),
    purchases: cells.sum(cell => cell.delays.size),
  }
}

// The chance that a day's purchases would be split as they were, if the rival's money went
// `advantage` times as far.
fn chance(own: Cell, rival: Cell, advantage: F64) -> F64 {
  share = F64(own.spend) / (F64(own.spend) + F64(rival.spend) * advantage)
  share.pow(F64(own.delays.size)) * (1.0 - share).pow(F64(rival.delays.size))
}

pub fn Model.compare(self, ad: Int, rival: Int, last_judged: Int) -> Match {
  @compare_on(ad, rival, List.filled_by(max(last_judged + 1, 0), day => Int(day)))
}

pub fn Model.compare_on(self, ad: Int, rival: Int, candidates: [Int]) -> Match {
  days = candidates.filter(day => @cell(ad, day).spend > 0 and @cell(rival, day).spend > 0)
  var odds = 0.0
  for advantage in [1.25, 1.5, 2.0, 3.0, 5.0] {
    var ratio = 1.0
    for day in days {
      (own, other) = (@cell(ad, day), @cell(rival, day))
      ratio *= chance(own, other, advantage) / chance(own, other, 1.0)
    }

    odds += ratio / 5.0
  }

  Match { ad, rival, days, totals: @totals(ad, days), rival_totals: @totals(rival, days), odds }
}

fn Model.is_judged_through(self, last_day: Int, last_judged: Int) -> Bool {
  var spent = 0
  for day in 0..=last_day {
    cents = List.filled_by(@terms.ads.size, ad => @cell(ad, day).spend).sum()
    if cents > 0 and spent < @terms.budget_cents and day > last_judged { return false }
    spent += cents
  }

  true
}

fn Model.can_go_on(self, today: Int) -> Bool {
  @left() >= min(@terms.daily_cents, @terms.budget_cents) and today < 365
}

// Whether it's late enough for the next round, or else for a tie.
fn Model.is_wait_over(self, today: Int) -> Bool {
  (verdict, last_judged) = (@latest(), today - @delay(today).0)
  if @can_go_on(today) {
    return @is_judged_through(verdict.round.last_day, last_judged)
  }

  @is_judged_through(today, last_judged)
    and not verdict.survivors.any(ad => @is_spared(ad, today) and not @is_pulled(ad))
}

pub fn Model.wait_ends(self) -> Int? {
  if @latest().phase is not :waiting { return none }
  var day = @latest().day + 1
  while not @is_wait_over(day) { day += 1 }
  day
}

fn rounds_for(ads: Int) -> Int { [1, 2, 4, 8, 16].count(fewer => fewer < ads) }

fn Model.round(self, number: Int, first_day: Int, entrants: Int) -> Round {
  rounds = (rounds_for(@terms.ads.size) - number + 1).clamp(1, rounds_for(entrants))
  days = min(@left().ceil_div(@terms.daily_cents), 366 - first_day).ceil_div(rounds)
  Round { number, first_day, last_day: first_day + days - 1, entrants }
}

// Makes the day's verdict, and returns the ads that it drops. Equal odds can round either way, so
// `choices` has the ad and the rival to take at each drop, if theirs are as good as any.
pub fn Model.decide(edit self, today: Int, choices: [(Int, Int)]) -> List<(Grounds, Match)> {
  var verdict = Verdict { ..@latest(), day: today }
  verdict.survivors.retain(ad => not @is_pulled(ad))
  last_judged = today - @delay(today).0
  is_spending = today < verdict.round.last_day and @left() > 0
  is_over = @is_wait_over(today)
  ends_round = not is_spending and is_over and @can_go_on(today)

  spared = verdict.survivors.filter(ad => @is_spared(ad, today))
  var dropped = List<(Grounds, Match)>()
  while verdict.survivors.size > 1 {
    rivals = verdict.survivors.size - 1
    has_no_place = ends_round and rivals >= 2 and 2 * rivals >= verdict.round.entrants
    clear_odds = 20.0 * F64(rivals)
    losses = @matches(verdict.survivors, spared, last_judged).filter(each => {
      has_met = each.days.any(day => day >= verdict.round.first_day)
      each.odds >= clear_odds or (has_no_place and has_met and each.odds >= 3.0)
    })

    worst = worst_of(losses, choices.get(dropped.size)) else break
    verdict.survivors.retain(ad => ad != worst.ad)
    dropped.push((if worst.odds >= clear_odds { :clearly_worse } else { :trailing }, worst))
  }

  if verdict.survivors.size == 1 {
    verdict.phase = :finished
  } else if is_spending {
    verdict.phase = :running
  } else if ends_round {
    verdict.phase = :running
    verdict.round = @round(verdict.round.number + 1, today + 1, verdict.survivors.size)
  } else {
    verdict.phase = if is_over { :finished } else { :waiting }
  }

  @verdicts.push(verdict)
  @plans.push(@plan())
  dropped
}

fn Model.matches(self, ads: [Int], spared: [Int], last_judged: Int) -> List<Match> {
  ads.filter(ad => not spared.has(ad)).flat_map(ad => {
    ads.filter(rival => rival != ad).map(rival => @compare(ad, rival, last_judged))
  })
}

fn worst_of(matches: [Match], choice: (Int, Int)?) -> Match? {
  worst = try matches.max_by(each => each.odds)
  matches.first_where(each => choice == (each.ad, each.rival) and are_close(each.odds, worst.odds))
    else worst
}

pub fn are_close(a: F64, b: F64) -> Bool { (a / b - 1.0).abs() < 1e-9 }

// Deals out the next day's cents one at a time.
pub fn Model.plan(self) -> List<Int> {
  var plan = List.filled(@terms.ads.size, 0)
  verdict = @latest()
  if verdict.phase is not :running { return plan }
  for cent in 0..min(@terms.daily_cents, @left()) {
    plan[verdict.survivors[cent % verdict.survivors.size]] += 1
  }

  plan
}
