// These tests break each rule in `State.rules` on purpose. The routes never do, so nothing else
// would notice if a rule were weakened or removed.
import ./samples

// Returns whether the rules let `user_id` make this edit, starting from a State in which Ann has
// one trial.
fn is_allowed(user_id: Str, make_edit: fn(edit State)) -> Bool {
  var before = State {}
  add_trial(edit before, "ann", 0)
  var after = copy before, tx = saved_state.fake_tx(user_id, Moment.epoch())
  make_edit(edit after)
  saved_state.run_rules(before, after, edit tx)
  tx.broken_rule is none  // It's an Error, whose text() is the rule's message, or else its name.
}

fn add_trial(edit state: State, owner: Str, number: Int) {
  state.trials.put((owner, "{number}"), Private(owner, Trial(samples.terms())))
}

test "a member can change only their own trials" {
  expect is_allowed("ann", state => state.trials.remove(("ann", "0")))
  expect not is_allowed("bo", state => state.trials.remove(("ann", "0")))
  expect not is_allowed("bo", state => add_trial(edit state, "ann", 1))
}

test "a trial belongs to the member who wrote it" {
  trial = Private("ann", Trial(samples.terms()))
  expect not is_allowed("bo", state => state.trials.insert(("bo", "1"), trial))
}

test "a member has at most 200 trials" {
  expect is_allowed("ann", state => for i in 1..200 { add_trial(edit state, "ann", i) })
  expect not is_allowed("ann", state => for i in 1..201 { add_trial(edit state, "ann", i) })
}

test "a removed member's trials are deleted, and nobody else's are" {
  var state = State {}, tx = saved_state.fake_tx("ann", Moment.epoch())
  for owner in ["ann", "bo"] { add_trial(edit state, owner, 0) }
  state.remove_member(edit tx, "ann")
  expect state.trials.size() == 1 and state.trials.has(("bo", "0"))
}
