// Sending reports and corrections, and the rows that a report needs.
import tasks
import server/scenarios { checkpoint }
import ../main { with_server }
import ../report { Row }
import ../samples
import ../terms { Terms }
import ./helpers { crash_and_restart, open_trial, planned, rows, sign_up, zeros }

with scenarios

test "a report is answered with a decision and the next day's money" {
  with_server(() => {
    trial = open_trial(sign_up("ann"), samples.terms(budget: 15_001))
    expect trial.get().text_at("plan.date") == "2024-01-01"

    first = trial.report(1, rows("AB", 1, 5_000))
    expect first.text_at("decision.action") == "keep_running"
    expect first.json_at("decision.delay.usual_days") == "null"
    expect first.text_at("plan.date") == "2024-01-02" and first.int_at("plan.total_cents") == 5_001
    expect first.json_at("plan.allocations") == `[{"ad":"A","cents":2501},{"ad":"B","cents":2500}]`

    second = trial.report(2, rows("A", 2, 2_600) + rows("B", 2, 2_500))
    expect second.int_at("overspent_cents") == 99 and second.int_at("plan.total_cents") == 0
    expect trial.get("/decisions").text_at("decisions.1.action") == "wait"
    expect trial.get("/results").text_at("outcome") == "undecided"

    expect trial.try_report(1, []).status() == 409
    expect trial.try_report(2_000, []).text_at("field") == "through"  // That day is still to come.

    expect trial.report(5, []).text_at("status") == "finished"
    expect trial.get("/results").text_at("outcome") == "tie"
  })
}

test "a report that skips days has to say what was spent on them" {
  with_server(() => {
    trial = open_trial(sign_up("ann"), samples.terms(budget: 40_000))
    first = rows("AB", 1, 5_000, 2)
    refused = trial.try_report(3, first)
    expect refused.status() == 400 and refused.text_at("field") == "rows"
    expect refused.text_at("message") == "rows: needs a row for “A” on 2024-01-02"
    expect trial.get().int_at("remaining_cents") == 40_000

    (later, left) = each(
      (rows("AB", 2, 5_000, 2) + rows("AB", 3, 5_000, 2), 10_000),
      (zeros("AB", 2, 3).map(row => Row { ..row, clicks: 100 }), 30_000),
    )

    expect trial.report(3, first + later).int_at("remaining_cents") == left
  })
}

test "an ad that lacks a row is named exactly, and only to its owner" {
  with_server(() => {
    (ann, since) = (sign_up("ann"), checkpoint())
    name = `"Déjà vu" {date} {ad}`
    trial = open_trial(ann, Terms { ..samples.terms(), ads: ["A", name] })
    expect trial.try_report(1, rows("A", 1, 5)).text_at("message")
      == "rows: needs a row for “{name}” on 2024-01-01"
    expect since.places_reached("Déjà vu").is_empty()
  })
}

test "an ad needs a row for a plan that a correction replaced, even after a restart or a withdrawal" {
  with_server(() => {
    trial =
      open_trial(sign_up("ann"), samples.terms(ads: 3, budget: 24_000, daily: 9_000, window: 0))
    _ = trial.report(1, rows("ABC", 1, 3_000, 10))
    _ = trial.report(1, [], pulled: ["A"])
    expect planned(trial.report(1, [])) == [0, 4_500, 4_500]
    crash_and_restart()

    for _ in 0..2 {
      refused = trial.try_report(2, rows("BC", 2, 3_000, 10))
      expect refused.status() == 400
      expect refused.text_at("message") == "rows: needs a row for “A” on 2024-01-02"

      expect trial.report(2, rows("ABC", 2, 3_000, 10)).int_at("remaining_cents") == 6_000
      results = trial.get("/results")
      expect results.text_at("summary").starts_with("2 ads are tied.")
      expect [0, 1].map(at => results.text_at("survivors.{at}.ad")) == ["B", "C"]
      expect trial.withdraw(2).status() == 200
    }
  })
}

test "a replaced plan needs rows even if the correction left the trial waiting, and zeros will do" {
  with_server(() => {
    trial = open_trial(sign_up("ann"), samples.terms(ads: 3, budget: 18_000, daily: 9_000))
    first = trial.report(1, rows("ABC", 1, 0))
    expect first.text_at("decision.action") == "begin_round"
    expect planned(first) == [3_000, 3_000, 3_000]
    corrected = trial.report(1, rows("ABC", 1, 3_000, 5))
    expect corrected.text_at("decision.action") == "wait"
    expect corrected.text_at("wait_ends") == "2024-01-04"

    refused = trial.try_report(4, [])
    expect refused.status() == 400
    expect refused.text_at("message") == "rows: needs a row for “A” on 2024-01-02"
    idle = zeros("ABC", 2, 4)
    expect trial.try_report(4, idle[..8]).text_at("message")
      == "rows: needs a row for “C” on 2024-01-04"
    expect trial.report(4, idle).text_at("decision.action") == "begin_round"
  })
}

test "two corrections at the same time are both kept" {
  with_server(() => {
    trial = open_trial(sign_up("ann"), samples.terms())
    _ = trial.report(1, rows("AB", 1, 1))
    statuses = simulate(only: [], () => {
      tasks.map_index(2, at => trial.try_report(1, rows(["A", "B"][at], 1, 500)).status())
    })

    expect statuses == [200, 200] and trial.get().int_at("spent_cents") == 1_000
  })
}

test "whatever fails, an acknowledged report is kept, and a retry doesn't count it twice" {
  with_server(() => {
    trial = open_trial(sign_up("ann"), samples.terms())
    sent = rows("AB", 1, 500)
    reply = simulate(() => trial.try_report(1, sent))
    if reply.end is :status(200) { expect trial.get().int_at("spent_cents") == 1_000 }

    expect trial.report(1, sent).int_at("spent_cents") == 1_000
    expect trial.get("/decisions").int_at("decisions.size") == 1
  })
}
