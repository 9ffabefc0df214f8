// These tests break each rule in `State.rules` on purpose. The routes never do, so nothing else
// would notice if a rule were weakened or removed.
import ./ledger { Count }
import ./report { Row }
import ./samples { row }
import ./terms { Terms }

// Returns whether the rules let `user_id` make this edit, starting from a State in which Ann has
// one trial.
fn is_allowed(user_id: Str, make_edit: fn(edit State)) -> Bool {
  var before = State {}
  add_trial(edit before, "ann", 0)
  is_allowed_from(before, user_id, make_edit)
}

fn is_allowed_from(before: State, user_id: Str, make_edit: fn(edit State)) -> Bool {
  var after = copy before, tx = saved_state.fake_tx(user_id, Moment.epoch())
  make_edit(edit after)
  saved_state.run_rules(before, after, edit tx)
  tx.broken_rule is none  // It's an Error, whose text() is the rule's message, or else its name.
}

fn add_trial(edit state: State, owner: Str, number: Int) {
  state.trials.put((owner, "{number}"), Private(owner, Trial(samples.terms())))
}

test "a member can change only their own trials" {
  expect is_allowed("ann", state => state.trials.remove(("ann", "0")))
  expect not is_allowed("bo", state => state.trials.remove(("ann", "0")))
  expect not is_allowed("bo", state => add_trial(edit state, "ann", 1))
}

test "a trial belongs to the member who wrote it" {
  trial = Private("ann", Trial(samples.terms()))
  expect not is_allowed("bo", state => state.trials.insert(("bo", "1"), trial))
}

// Each pair is a report's day, and ad 1's purchases from day 0.
fn after_reports(reports: [(Int, Count)], terms: Terms = samples.terms()) -> Trial {
  var trial = Trial(terms)
  for (day, purchases) in reports {
    planned = [row(0, trial.next_day(), 500), row(1, trial.next_day(), 500)]
    late: List<Row> = if trial.decisions.is_empty() { [] } else { [row(1, 0, 500, purchases)] }
    rows = late + samples.with_zeros(planned, trial.next_day(), day)
    samples.record(edit trial, day, rows)
  }

  trial
}

fn reported(reports: [(Int, Count)], terms: Terms = samples.terms()) -> Private<Trial> {
  Private("ann", after_reports(reports, terms))
}

test "a trial keeps its terms and its earlier decisions" {
  var before = State {}
  before.trials.put(("ann", "0"), reported([(0, 0), (4, 1)]))
  (is_fair, replacement) = each(
    (true, reported([(0, 0), (4, 1), (5, 2)])),
    (true, reported([(0, 0), (4, 2)])),
    (false, reported([(0, 0), (4, 2), (5, 2)])),
    (false, reported([(0, 0), (5, 1)])),
    (false, reported([(1, 0), (4, 1)])),
    (false, reported([(0, 0)])),
    (false, reported([(0, 0), (4, 1)], Terms { ..samples.terms(), name: "Hats" })),
  )

  expect is_allowed_from(before, "ann", state => state.trials.put(("ann", "0"), replacement))
    == is_fair
}

fn withdrawn(reports: [(Int, Count)], day: Int) -> Private<Trial> {
  var trial = after_reports(reports)
  trial.withdraw(samples.date(day))
  Private("ann", trial)
}

test "only a withdrawal takes a decision away, and only the latest" {
  var before = State {}
  (is_fair, was, replacement) = each(
    (true, reported([(0, 0), (4, 1)]), withdrawn([(0, 0), (4, 1)], 4)),
    (false, reported([(0, 0), (4, 1)]), withdrawn([(0, 0)], 0)),
    (false, withdrawn([(0, 0), (4, 1)], 4), withdrawn([(0, 0)], 0)),
    (false, reported([(0, 0), (1, 0), (2, 0)]), withdrawn([(0, 0), (1, 1), (2, 0)], 2)),
  )

  before.trials.put(("ann", "0"), was)
  expect is_allowed_from(before, "ann", state => state.trials.put(("ann", "0"), replacement))
    == is_fair
}

test "a member has at most 200 trials" {
  expect is_allowed("ann", state => for i in 1..200 { add_trial(edit state, "ann", i) })
  expect not is_allowed("ann", state => for i in 1..201 { add_trial(edit state, "ann", i) })
}

test "a removed member's trials are deleted, and nobody else's are" {
  var state = State {}, tx = saved_state.fake_tx("ann", Moment.epoch())
  for owner in ["ann", "bo"] { add_trial(edit state, owner, 0) }
  state.remove_member(edit tx, "ann")
  expect state.trials.size() == 1 and state.trials.has(("bo", "0"))
}
