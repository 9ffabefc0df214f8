// The stored data, and the rules that it follows. Rows are kept in memory, and each change is
// synced to a log on disk before its response is sent.
import server/private_rows { Private }
import server/saved_state { Tx }
import server/store
import ./access
import ./trial { Trial }

// A trial's key is its owner and its id. Every decision reads all of a trial's figures, so they're
// kept in one row. Only access.stet can look inside it.
pub type State {
  pub trials: store.Table<(Text, Text), Private<Trial>, store.InMemory, TrialIndexes> =
    store.Table(),
}

pub State is store.Tables

pub data TrialIndexes { link_hash: store.Index<Text> }

pub TrialIndexes is store.Indexes<(Text, Text), Private<Trial>> {
  fn add_keys(edit self, _key: (Text, Text), stored: Private<Trial>) {
    if stored.read_for_index(@link_hash).link_hash is some(hash) { @link_hash.add_unique(hash) }
  }
}

pub const database = saved_state.Database<State>.new()

// Deletes a removed member's trials. The library calls it as that member.
pub fn State.remove_member(edit self, edit tx: Tx, _member_id: Str) {
  State { trials: _ } = self  // A new table won't compile until it's listed here.
  _ = @trials.remove_range(:under(tx.user_id))
}

pub State is saved_state.Stored {
  keeps_members = true

  // This runs after every change, whichever route or job made it. If a rule is broken, nothing is
  // saved.
  fn rules(before: State, after: State, edit tx: Tx) {
    // A new table won't compile until it's listed here. Give it a rule, or write `name: _`.
    State { trials } = after

    only_own_trials = trials.all_changes(before.trials, ((owner, _), _, _) => owner == tx.user_id)
    kept_only_own_trials =
      tx.keeps_rule("a member can change only their own trials", only_own_trials)
    proved require kept_only_own_trials

    // A trial's owner decides who can read it.
    true_owner = trials.all_new_values(before.trials, row => row.owner, id => id == tx.user_id)
    kept_true_owner = tx.keeps_rule("a trial belongs to the member who wrote it", true_owner)
    proved require kept_true_owner

    // A report or a withdrawal keeps to this, but a route could save another trial in its place.
    writer = access.writer_for(tx)
    keeps_history = trials.all_changes(before.trials, (_, old_row, new_row) => {
      was = access.read_trial(writer, old_row else return true)
      now = access.read_trial(writer, new_row else return true)
      was is some(earlier) and now is some(later) and later.continues(earlier)
    })

    tx.guard_rule("a trial keeps its terms and its earlier decisions", keeps_history)

    // A request may break this rule, so it isn't one to prove. It has a message, so going over the
    // limit gets 409 and that text, and not 500.
    trial_count = trials.count_under(tx.user_id)
    within_limit = trial_count <= 200 or trial_count <= before.trials.count_under(tx.user_id)
    tx.guard_rule(
      "a member has at most 200 trials",
      within_limit,
      message: "You have too many trials.",
    )
  }
}
