// Pulling an ad that can't run.
import tasks
import server/scenarios
import ../main { with_server }
import ../report { Report, Row }
import ../samples
import ../terms { Budget, Delay, Terms }
import ./helpers {
  crash_and_restart, january, open_trial, planned, rows, rows_buying, sign_up, with_field, zeros,
}

with scenarios

fn three_ads(budget: Budget = 36_000, window: Delay = 3) -> Terms {
  samples.terms(3, budget, 9_000, window)
}

// A first day on which the platform rejected B.
fn b_rejected() -> List<Row> {
  rows("A", 1, 3_000, 2) + rows("B", 1, 0) + rows("C", 1, 3_000, 3)
}

test "a pulled ad's share goes to the rest, and its later rows count against the budget" {
  with_server(() => {
    trial = open_trial(sign_up("ann"), three_ads())
    first = trial.report(1, b_rejected(), pulled: ["B"])
    expect first.text_at("decision.action") == "keep_running"
    expect first.json_at("decision.pulled") == `["B"]` and first.json_at("decision.dropped") == "[]"
    expect planned(first) == [4_500, 0, 4_500] and first.text_at("round.last_date") == "2024-01-02"

    results = trial.get("/results")
    expect results.json_at("survivors") == `[{"ad":"A"},{"ad":"C"}]`
    expect results.json_at("eliminations") == "[]"
    expect results.json_at("pulled") == `[{"ad":"B","date":"2024-01-01"}]`
    expect trial.page().contains(
      "<h2>Pulled</h2>\n"
        + "<p>Taken out by the advertiser, and not on the trial's evidence.</p>\n"
        + "<ul><li>B <small>2024-01-01</small></li></ul>"
    )

    second = trial.report(2, rows("AC", 2, 4_500, 3) + rows("B", 1, 500))
    expect second.text_at("decision.action") == "wait" and second.json_at("decision.pulled") == "[]"
    expect second.int_at("remaining_cents") == 20_500
    expect second.text_at("wait_ends") == "2024-01-05"
    expect trial.get("/decisions").json_at("decisions.0.pulled") == `["B"]`
    expect trial.try_report(3, [], pulled: ["B"]).status() == 400
  })
}

test "a correction keeps or replaces its date's pulls, and a withdrawal takes them back" {
  with_server(() => {
    trial = open_trial(sign_up("ann"), three_ads())
    first = trial.report(1, b_rejected(), pulled: ["B"])
    expect trial.report(1, []).body == first.body
    expect planned(trial.report(1, [], pulled: [])) == [3_000, 3_000, 3_000]
    replaced = trial.report(1, [], pulled: ["C"])
    expect planned(replaced) == [4_500, 4_500, 0] and replaced.json_at("decision.pulled") == `["C"]`
    crash_and_restart()
    expect trial.get().body == replaced.body

    expect trial.withdraw(1).status() == 200
    expect planned(trial.report(1, b_rejected())) == [3_000, 3_000, 3_000]
    expect trial.get("/results").json_at("pulled") == "[]"
    page = trial.page()
    expect not page.contains("Pulled") and not page.contains("Taken out")
  })
}

test "no ad is dropped for losing to one that's pulled on the same date" {
  with_server(() => {
    ann = sign_up("ann")
    first_day = rows("A", 1, 3_000, 1) + rows("B", 1, 3_000, 20) + rows("C", 1, 3_000, 2)
    reply = open_trial(ann, three_ads(window: 0)).report(1, first_day, pulled: ["B"])
    expect reply.text_at("decision.action") == "keep_running"
    expect reply.json_at("decision.dropped") == "[]" and planned(reply) == [4_500, 0, 4_500]

    plain = open_trial(ann, three_ads(window: 0))
    _ = plain.report(1, first_day)
    expect plain.get("/results").text_at("summary").starts_with("“B” wins.")

    // A correction goes by who was in before its date, and not by what that date first decided.
    expect plain.report(1, [], pulled: ["A"]).json_at("decision.dropped") == `["C"]`
    expect plain.report(1, [], pulled: ["B"]).json_at("decision") == reply.json_at("decision")
  })
}

test "a dropped ad can't be pulled, and stays dropped if its rival is" {
  with_server(() => {
    terms = samples.terms(ads: 4, budget: 48_000, daily: 12_000, window: 0)
    trial = open_trial(sign_up("ann"), terms)
    _ = trial.report(1, rows_buying(1, 3_000, [1, 15, 14, 13]))
    dropped = trial.get("/results")
    expect dropped.text_at("eliminations.0.ad") == "A"
    expect dropped.text_at("eliminations.0.rival") == "B"

    second_day = rows("B", 2, 0) + rows("CD", 2, 4_000, 9)
    expect trial.try_report(2, second_day, pulled: ["A"]).status() == 400
    expect trial.try_report(2, second_day, pulled: ["B", "C"]).status() == 400
    expect trial.try_report(2, second_day, pulled: ["C", "D"]).status() == 400

    reply = trial.report(2, second_day, pulled: ["B"])
    expect reply.text_at("decision.action") == "begin_round"
    expect planned(reply) == [0, 0, 6_000, 6_000]
    expect trial.get("/results").json_at("eliminations") == dropped.json_at("eliminations")
  })
}

test "a pull that makes no sense or leaves fewer than two ads is refused, and changes nothing" {
  with_server(() => {
    trial = open_trial(sign_up("ann"), three_ads())
    without_b = b_rejected().filter(row => row.ad != "B")
    expect trial.try_report(1, without_b, pulled: ["B"]).status() == 400
    expect trial.get("/decisions").int_at("decisions.size") == 0

    is_correction = each(false, true)
    if is_correction { _ = trial.report(1, b_rejected(), pulled: ["C"]) }
    (before, report) = (trial.everything(), Report { through: january(1), rows: b_rejected() })
    for (pulled, field) in [
      (`["Z"]`, "pulled[0]"),
      (`["B","B"]`, "pulled[1]"),
      (`"B"`, "pulled"),
      ("null", "pulled"),
      ("[null]", "pulled[0]"),
      (`["A","B"]`, "pulled"),
      (`["A","B","C"]`, "pulled"),
    ] {
      reply = trial.call("POST", "/reports", with_field(report, "pulled", pulled))
      expect reply.status() == 400 and reply.text_at("field") == field
      expect trial.everything() == before
    }
  })
}

test "of two pulls at the same time that would leave one ad, only one stands" {
  with_server(() => {
    trial = open_trial(sign_up("ann"), three_ads(budget: 9_000))
    _ = trial.report(1, rows("ABC", 1, 3_000, 2))
    statuses = simulate(only: [], () => {
      tasks.map_index(2, at => trial.try_report(2 + at, [], pulled: [samples.name(at)]).status())
    })

    expect statuses == [200, 400] or statuses == [409, 200]
    expect trial.get("/results").int_at("survivors.size") == 2
  })
}

test "a tie doesn't wait for a pulled ad's first buyer" {
  with_server(() => {
    terms = Terms { ..three_ads(budget: 9_000, window: 30), past_delays: samples.all_after(2) }
    trial = open_trial(sign_up("ann"), terms)
    expect trial.report(1, rows_buying(1, 3_000, [0, 4, 5])).text_at("wait_ends") == "2024-01-31"
    second = trial.report(2, [], pulled: ["A"])
    expect second.text_at("decision.action") == "wait"
    expect second.text_at("wait_ends") == "2024-01-03"

    _ = trial.report(3, [])
    results = trial.get("/results")
    expect results.text_at("summary").starts_with("2 ads are tied.")
    expect [0, 1].map(at => results.text_at("survivors.{at}.ad")) == ["B", "C"]
  })
}

test "a pulled ad's later clicks can put off a tie" {
  with_server(() => {
    trial = open_trial(sign_up("ann"), three_ads(budget: 9_000, window: 7))
    _ = trial.report(1, rows("AC", 1, 3_000, 5) + rows("B", 1, 0), pulled: ["B"])
    expect trial.report(8, zeros("AC", 2, 8)).text_at("status") == "finished"
    expect trial.report(8, rows("B", 7, 1)).text_at("wait_ends") == "2024-01-14"
  })
}

test "pulling an ad that never ran lets another win, and the summary says so" {
  with_server(() => {
    (ann, terms) = (sign_up("ann"), three_ads(budget: 9_000))
    (trial, plain) = (open_trial(ann, terms), open_trial(ann, terms))
    first_day = rows("A", 1, 4_500, 1) + rows("B", 1, 0) + rows("C", 1, 4_500, 11)
    expect trial.report(1, first_day, pulled: ["B"]).text_at("decision.action") == "wait"
    _ = trial.report(4, [])
    results = trial.get("/results")
    reason = results.text_at("eliminations.0.reason")
    expect reason.starts_with("Clearly worse than “C”.") and reason.contains("about 32 times")
    summary = "“C” wins. Every other ad that wasn't pulled was dropped on clear evidence."
    expect results.text_at("summary") == summary
    expect trial.page().contains(summary)

    _ = plain.report(1, first_day)
    _ = plain.report(4, [])
    expect plain.get("/results").text_at("summary").starts_with("3 ads are tied.")
  })
}

test "pulled ads are shown by date and then in the trial's order, with names escaped" {
  with_server(() => {
    terms = Terms { ..samples.terms(daily: 2), ads: ["A", "B", "Z", "<b>", "Y"] }
    trial = open_trial(sign_up("ann"), terms)
    _ = trial.report(1, rows("AB", 1, 0), pulled: ["Y"])
    _ = trial.report(2, rows("AB", 2, 0), pulled: ["<b>", "Z"])

    expect trial.get().text_at("decision.pulled.0") == "Z"
    shown = [("Y", 1), ("Z", 2), ("&lt;b&gt;", 2)].map(
      ((ad, day)) => "<li>{ad} <small>2024-01-0{day}</small></li>"
    )
    expect trial.page().body.contains("<ul>{shown.join("")}</ul>")
  })
}
