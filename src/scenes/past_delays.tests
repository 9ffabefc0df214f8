// Trials that start from the delays of earlier buyers.
import json
import server/scenarios { Reply }
import ../main { with_server }
import ../samples
import ../terms { Budget, PastDelays, Terms }
import ./helpers { TrialClient, crash_and_restart, open_trial, rows, sign_up, with_field }

with scenarios

// Half of these buyers came within a day, and nine in ten within two.
pub fn usual_past() -> PastDelays { samples.past([(0, 8), (1, 7), (2, 3), (7, 2)]) }

pub const drew_on_past = " The wait for late buyers drew on earlier sales."

// Two ads with 100.00 a day, and a window of 30 days.
pub fn long_window(past: PastDelays?, budget: Budget = 10_000) -> Terms {
  samples.terms(budget: budget, window: 30, past: past)
}

test "past delays come back as they were sent, even after a restart" {
  with_server(() => {
    ann = sign_up("ann")
    past = each(
      `[{"days":0,"purchases":8},{"days":1,"purchases":7},`
        + `{"days":2,"purchases":3},{"days":7,"purchases":2}]`,
      `[{"days":90,"purchases":1000000000},{"days":4,"purchases":0},`
        + `{"days":0,"purchases":1000000000}]`,
    )

    opened = ann.post("/trials", with_field(long_window(none), "past_delays", past))
    informed = TrialClient { caller: ann, id: opened.text_at("id") }
    plain = open_trial(ann, long_window(none))
    crash_and_restart()
    expect informed.get().json_at("terms.past_delays") == past
    expect not plain.get().contains("past_delays")
  })
}

test "past delays that make no sense are refused, and make no trial" {
  with_server(() => {
    ann = sign_up("ann")
    for past in [
      "[]",
      `[{"days":0,"purchases":10},{"days":1,"purchases":9}]`,
      `[{"days":3,"purchases":20},{"days":1,"purchases":5},{"days":3,"purchases":0}]`,
      `[{"days":91,"purchases":20}]`,
      `[{"days":-1,"purchases":20}]`,
      `[{"days":1.5,"purchases":20}]`,
      `[{"days":0,"purchases":50},{"days":1,"purchases":-1}]`,
      `[{"days":0,"purchases":1000000001}]`,
      `[{"purchases":20}]`,
      `[{"days":0,"purchases":20,"clicks":90}]`,
      `{"days":0,"purchases":20}`,
      "null",
    ] {
      reply = ann.post("/trials", with_field(long_window(none), "past_delays", past))
      expect reply.status() == 400 and reply.text_at("field").starts_with("past_delays")
    }

    expect ann.get("/trials").int_at("trials.size") == 0
  })
}

test "past delays name a winner after two days, and not thirty" {
  with_server(() => {
    ann = sign_up("ann")
    trial = open_trial(ann, long_window(usual_past()))
    first_day = rows("A", 1, 5_000, 1) + rows("B", 1, 5_000, 12)
    for reply in [trial.report(1, first_day), trial.report(2, [])] {
      expect reply.text_at("decision.action") == "wait"
      expect reply.text_at("wait_ends") == "2024-01-03"
      expect reply.json_at("decision.delay")
        == `{"wait_days":2,"usual_days":1,"settled_purchases":0,"from_past":true}`
    }

    won = trial.report(3, [])
    expect won.text_at("status") == "finished" and won.json_at("wait_ends") == "null"
    results = trial.get("/results")
    expect results.text_at("outcome") == "winner" and results.text_at("survivors.0.ad") == "B"
    expect results.text_at("eliminations.0.reason").ends_with("if they're equal.{drew_on_past}")
    expect results.text_at("summary") == "“B” wins. Every other ad was dropped on clear evidence."
    expect trial.page().contains("{drew_on_past}</dd>")

    plain = open_trial(ann, long_window(none)).report(1, first_day)
    expect plain.text_at("wait_ends") == "2024-01-31"
    expect plain.json_at("decision.delay")
      == `{"wait_days":30,"usual_days":null,"settled_purchases":0,"from_past":false}`
  })
}

test "an ad's own slow buyers lengthen a wait that past delays set" {
  with_server(() => {
    trial = open_trial(sign_up("ann"), long_window(usual_past(), budget: 20_000))
    first = trial.report(1, rows("A", 1, 5_000, 1) + rows("B", 1, 5_000, 2))
    expect first.text_at("status") == "running" and first.json_at("wait_ends") == "null"
    second = trial.report(2, rows("A", 2, 5_000, 1) + rows("B", 2, 5_000, 2))
    expect second.int_at("decision.delay.wait_days") == 2
    expect second.text_at("wait_ends") == "2024-01-04"
    slower = trial.report(4, rows("A", 1, 5_000, 5))
    expect slower.text_at("status") == "waiting" and slower.int_at("decision.delay.wait_days") == 3
    expect slower.text_at("wait_ends") == "2024-01-05"

    _ = trial.report(5, [])
    results = trial.get("/results")
    expect results.text_at("outcome") == "tie"
    expect results.text_at("summary").ends_with("tell them apart.{drew_on_past}")
    expect trial.page().contains("{drew_on_past}</p>")
  })
}

test "a past delay that's longer than the window counts as the window" {
  with_server(() => {
    past = samples.all_after(30)
    trial = open_trial(sign_up("ann"), samples.terms(budget: 10_000, window: 5, past: past))
    reply = trial.report(1, rows("A", 1, 5_000, 1) + rows("B", 1, 5_000, 12))
    expect reply.json_at("decision.delay")
      == `{"wait_days":5,"usual_days":5,"settled_purchases":0,"from_past":true}`
    expect reply.json_at("terms.past_delays") == `[{"days":30,"purchases":20}]`
    expect reply.text_at("wait_ends") == "2024-01-06"
  })
}

test "an ad with no purchase is only dropped once it has run on a closed day" {
  with_server(() => {
    trial = open_trial(sign_up("ann"), long_window(usual_past()))
    first = trial.report(1, rows("A", 1, 5_000) + rows("B", 1, 5_000, 22))
    expect first.int_at("decision.delay.wait_days") == 2
    expect first.text_at("wait_ends") == "2024-01-31"
    for reply in [trial.report(3, rows("B", 1, 5_000, 25)), trial.report(30, [])] {
      expect reply.text_at("decision.action") == "wait"
    }

    expect trial.report(31, []).json_at("decision.delay")
      == `{"wait_days":2,"usual_days":0,"settled_purchases":25,"from_past":false}`
    results = trial.get("/results")
    expect results.text_at("outcome") == "winner" and results.text_at("survivors.0.ad") == "B"
    expect results.text_at("eliminations.0.reason").ends_with("if they're equal.")
    expect results.text_at("summary") == "“B” wins. Every other ad was dropped on clear evidence."
  })
}

// Returns a trial in which A has no purchase, and the reply that drops B on day 3.
pub fn drop_b_early() -> (TrialClient, Reply) {
  terms = samples.terms(ads: 3, budget: 18_000, daily: 9_000, window: 30, past: usual_past())
  trial = open_trial(sign_up("ann"), terms)
  first = trial.report(1, rows("A", 1, 3_000) + rows("B", 1, 3_000, 1) + rows("C", 1, 3_000, 15))
  expect first.text_at("wait_ends") == "2024-01-03"
  (trial, trial.report(3, []))
}

test "an ad with no purchase keeps its share, and doesn't hold up the next round" {
  with_server(() => {
    (_, reply) = drop_b_early()
    expect reply.text_at("decision.action") == "begin_round"
    expect reply.json_at("decision.dropped") == `["B"]`
    expect reply.json_at("plan.allocations")
      == `[{"ad":"A","cents":4500},{"ad":"B","cents":0},{"ad":"C","cents":4500}]`
  })
}
