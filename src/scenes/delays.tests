// How purchases are dated, and the delays that a trial learns from them.
import server/scenarios { anonymous }
import ../ledger { Count }
import ../main { with_server }
import ../samples
import ./helpers { crash_and_restart, open_trial, rows, sign_up, with_field, zeros }
import ./past_delays { long_window, usual_past }

with scenarios

test "a trial's delays come from its closed days, and can open the next trial" {
  with_server(() => {
    ann = sign_up("ann")
    trial = open_trial(ann, long_window(each(some(usual_past()), none)))
    expect trial.get("/delays").body == `{"past_delays":[]}`
    _ = trial.report(1, rows("A", 1, 5_000) + rows("B", 1, 5_000, 22))
    _ = trial.report(3, rows("B", 1, 5_000, 25))
    _ = trial.report(30, [])
    expect trial.get("/delays").body == `{"past_delays":[]}`

    _ = trial.report(31, [])
    learned = trial.get("/delays").json_at("past_delays")
    expect learned == `[{"days":0,"purchases":22},{"days":2,"purchases":3}]`
    expect ann.post("/trials", with_field(long_window(none), "past_delays", learned)).status()
      == 201
    expect trial.called_by(sign_up("bo")).get("/delays").status() == 404
    expect trial.called_by(anonymous()).get("/delays").status() == 401
  })
}

test "a report with no purchases in it does no harm once it's corrected, even after a restart" {
  with_server(() => {
    trial = open_trial(sign_up("ann"), samples.terms())
    bought = rows("AB", 1, 500, 20)
    _ = trial.report(2, bought + zeros("AB", 2, 2))
    _ = trial.report(61, rows("AB", 1, 500) + zeros("AB", 3, 61))
    crash_and_restart()

    expect trial.report(61, bought).json_at("decision.delay")
      == `{"wait_days":1,"usual_days":1,"settled_purchases":40,"from_past":false}`
  })
}

test "a closed day's purchases come back with their dates, even after a restart" {
  with_server(() => {
    trial = open_trial(sign_up("ann"), samples.terms(ads: 3, budget: 540_000, daily: 9_000))
    for day in 1..=28 {
      _ = trial.report(day, rows("ABC", day, 3_000, if day == 1 { 12 } else { 1 }))
    }

    _ = trial.report(29, rows("ABC", 29, 3_000, 1) + rows("A", 1, 3_000, 1))
    crash_and_restart()

    (total, late) = each((12, ""), (13, `,{"days":29,"purchases":1}`))
    mended = trial.report(30, rows("ABC", 30, 3_000, 1) + rows("A", 1, 3_000, Count(total)))
    expect mended.text_at("decision.action") == "begin_round"
    expect mended.int_at("decision.delay.wait_days") == 0
    expect trial.get("/delays").json_at("past_delays") == `[{"days":0,"purchases":114}` + "{late}]"
  })
}

test "purchases that were taken away while the window was open come back as new" {
  with_server(() => {
    trial = open_trial(sign_up("ann"), samples.terms(budget: 9_000, daily: 9_000, window: 7))
    _ = trial.report(1, rows("AB", 1, 4_500, 6))
    _ = trial.report(2, rows("A", 1, 4_500, 4))
    _ = trial.report(3, rows("A", 1, 4_500, 6))
    _ = trial.report(8, [])
    expect trial.get("/delays").json_at("past_delays")
      == `[{"days":0,"purchases":10},{"days":2,"purchases":2}]`
  })
}

test "an export drops nobody in one report, but a day at a time it hides the slow buyers" {
  with_server(() => {
    (ann, terms) = (sign_up("ann"), samples.terms(budget: 900_000, daily: 9_000, window: 7))
    export = List.filled_by(12, at => {
      rows("A", at + 1, 4_500, if at < 7 { 20 } else { 0 }) + rows("B", at + 1, 4_500, 20)
    })

    at_once = open_trial(ann, terms).report(12, export.flat_map(day => day))
    expect at_once.json_at("decision.dropped") == "[]" and at_once.text_at("status") == "running"

    trial = open_trial(ann, terms)
    for day in 1..=10 {
      expect trial.report(day, export[day - 1]).text_at("status")
        == if day < 10 { "running" } else { "finished" }
    }

    expect trial.get("/results").text_at("summary").starts_with("“B” wins.")
  })
}

test "a withdrawal forgets a new purchase's date, and leaves the old ones' to come back" {
  with_server(() => {
    trial = open_trial(sign_up("ann"), samples.terms(budget: 90_000, daily: 9_000, window: 0))
    _ = trial.report(1, rows("AB", 1, 4_500, 12))
    _ = trial.report(2, rows("AB", 2, 4_500, 1) + rows("A", 1, 4_500, 9))
    expect trial.get("/delays").json_at("past_delays") == `[{"days":0,"purchases":23}]`

    raised = rows("A", 1, 4_500, 13)
    _ = trial.report(3, rows("AB", 3, 4_500, 1) + raised)
    expect trial.get("/delays").json_at("past_delays")
      == `[{"days":0,"purchases":28},{"days":2,"purchases":1}]`
    expect trial.withdraw(3).status() == 200
    expect trial.get("/delays").json_at("past_delays") == `[{"days":0,"purchases":23}]`

    crash_and_restart()
    _ = trial.report(4, rows("AB", 3, 4_500, 1) + rows("AB", 4, 4_500, 1) + raised)
    expect trial.get("/delays").json_at("past_delays")
      == `[{"days":0,"purchases":30},{"days":3,"purchases":1}]`
  })
}
