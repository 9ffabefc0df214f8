// Withdrawing the latest date's report.
import json
import random { Rng }
import tasks
import server/scenarios { anonymous }
import ../ledger { Cents, Count }
import ../main { with_server }
import ../report { Row }
import ../samples
import ../terms { Name }
import ./helpers { TrialClient, crash_and_restart, open_trial, rows, sign_up }

with scenarios

test "a mistyped date that crowned the wrong ad can be withdrawn, but only that one step" {
  with_server(() => {
    trial = open_trial(sign_up("ann"), samples.terms(budget: 10_000))
    first = trial.report(1, rows("A", 1, 5_000) + rows("B", 1, 5_000, 9))
    expect first.text_at("decision.action") == "wait"
    expect trial.report(20, []).json_at("decision.dropped") == `["A"]`
    link = trial.new_link()
    expect anonymous().get(link).contains("“B” wins")

    withdrawn = trial.withdraw(20)
    expect withdrawn.status() == 200 and withdrawn.body == trial.get().body
    expect withdrawn.text_at("status") == "waiting"
    expect withdrawn.text_at("plan.date") == "2024-01-02"
    expect trial.get("/decisions").int_at("decisions.size") == 1
    expect anonymous().get(link).contains("no result yet")

    for day in [20, 1, 0, 2_000] { expect trial.withdraw(day).status() == 409 }
    for text in ["yesterday", "2024-02-30", "2024-1-1"] {
      expect trial.call("DELETE", "/reports/{text}").status() == 400
    }

    expect trial.get().body == first.body
    _ = trial.report(4, rows("A", 1, 5_000, 30))
    expect anonymous().get(link).contains("“A” wins")
    expect trial.called_by(sign_up("bo")).withdraw(4).status() == 404
    expect trial.withdraw(4).status() == 200
  })
}

test "a withdrawal takes back a date's corrections too, even after a restart" {
  with_server(() => {
    trial = open_trial(sign_up("ann"), samples.terms(budget: 40_000, window: 0))
    kept = trial.report(1, rows("AB", 1, 5_000, 2))
    second = trial.report(2, rows("AB", 2, 5_000, 2) + rows("A", 1, 7_000, 1))
    expect second.int_at("remaining_cents") == 18_000
    _ = trial.report(2, rows("B", 1, 5_000, 5))
    crash_and_restart()

    withdrawn = trial.withdraw(2)
    expect withdrawn.body == kept.body and withdrawn.int_at("remaining_cents") == 30_000
    expect withdrawn.int_at("decision.delay.settled_purchases") == 4
  })
}

test "withdrawing a trial's only report leaves it as it was opened" {
  with_server(() => {
    ann = sign_up("ann")
    opened = ann.post("/trials", json.encode(samples.terms()))
    trial = TrialClient { caller: ann, id: opened.text_at("id") }
    for _ in 0..2 {
      _ = trial.report(1, rows("A", 1, 5_000, 2) + rows("B", 1, 5_000))
      expect trial.withdraw(1).body == opened.body
    }
  })
}

test "a finished trial only takes late purchases once its last date is withdrawn" {
  with_server(() => {
    terms = samples.terms(budget: 9_000, daily: 9_000, window: 30, past: samples.all_after(1))
    trial = open_trial(sign_up("ann"), terms)
    _ = trial.report(1, rows("A", 1, 4_500, 1) + rows("B", 1, 4_500, 12))
    expect trial.report(2, []).json_at("decision.dropped") == `["A"]`
    late = rows("A", 1, 4_500, 40)
    expect trial.try_report(11, late).status() == 409

    expect trial.withdraw(2).status() == 200
    expect trial.report(11, late).json_at("decision.dropped") == `["B"]`
  })
}

test "of two withdrawals and a later report at the same time, none undoes another's work" {
  with_server(() => {
    trial = open_trial(sign_up("ann"), samples.terms())
    for day in 1..=2 { _ = trial.report(day, rows("AB", day, 1)) }

    statuses = simulate(only: [], () => tasks.map_index(3, at => {
      if at < 2 { return trial.withdraw(2).status() }
      trial.try_report(3, rows("AB", 3, 10)).status()
    }))

    // Once day 2 is withdrawn, the report lacks its rows. Once it's followed, it has to stay.
    spent = trial.get().int_at("spent_cents")
    expect (statuses.sorted(), spent)
      == if statuses[2] == 200 { ([200, 409, 409], 24) } else { ([200, 400, 409], 2) }
  })
}

data Sent { through: Int, rows: List<Row>, pulled: List<Name>? }

// A correction of the `latest` day, or a later day's report. Any day's totals may rise or fall, and
// every new day has its rows.
fn draw_report(edit rng: Rng, latest: Int) -> Sent {
  through = if latest > 0 and rng.chance(0.5) { latest } else { latest + rng.between(1, 3) }
  var sent = Sent { through, rows: [], pulled: none }
  for day in 1..=through {
    for row in rows("ABC", day, 0) {
      if day > latest or rng.chance(0.3) {
        (spend_cents, purchases) = (Cents(rng.below(3) * 1_000), Count(rng.below(8)))
        sent.rows.push(Row { ..row, spend_cents, clicks: 100, purchases })
      }
    }
  }

  if rng.chance(0.2) {
    sent.pulled = List.filled_by(rng.below(2), _ => samples.name(rng.below(3)))
  }

  sent
}

test "a trial reads and goes on like one that was never sent its withdrawn reports" (seed: u64) {
  with_server(() => {
    var rng = random.new(seed)
    (ann, terms) = (sign_up("ann"), samples.terms(3, 30_000, 3_000, window: rng.below(3)))
    trial = open_trial(ann, terms)
    var twin = open_trial(ann, terms), kept = List<Sent>(), can_withdraw = false
    for _ in 0..12 {
      latest = kept.last()?.through else 0
      if rng.chance(0.35) {
        expect trial.withdraw(latest).status() == if can_withdraw { 200 } else { 409 }
        if can_withdraw { kept.retain(sent => sent.through != latest) }
        can_withdraw = false
        twin = open_trial(ann, terms)
        for sent in kept { _ = twin.report(sent.through, sent.rows, sent.pulled) }
      } else {
        sent = draw_report(edit rng, latest)
        status = trial.try_report(sent.through, sent.rows, sent.pulled).status()
        expect status == twin.try_report(sent.through, sent.rows, sent.pulled).status()
        if status == 200 {
          if sent.through > latest { can_withdraw = true }
          kept.push(sent)
        }
      }

      expect trial.everything() == twin.everything()
    }
  })
}
