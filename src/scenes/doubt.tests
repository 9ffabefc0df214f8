// Drops that later figures put in doubt.
import server/scenarios { anonymous }
import ../main { with_server }
import ../samples
import ./helpers { crash_and_restart, open_trial, planned, rows, rows_buying, sign_up }
import ./past_delays { drew_on_past, drop_b_early }

with scenarios

test "a drop is in doubt for just as long as later figures tell against it" {
  with_server(() => {
    (trial, dropped) = drop_b_early()
    link = trial.new_link()
    sure = trial.get("/results")
    expect sure.json_at("eliminations.0.in_doubt") == "false"
    (reason, summary) = (sure.text_at("eliminations.0.reason"), sure.text_at("summary"))
    expect reason.contains("for 1 purchase, and “C” spent 30.00 for 15 purchases.")
    expect reason.ends_with(drew_on_past)

    late = trial.report(4, rows("A", 4, 4_500) + rows("C", 4, 4_500, 9) + rows("B", 1, 3_000, 14))
    expect late.text_at("wait_ends") == "2024-01-31"
    (doubted, page) = (trial.get("/results"), anonymous().get(link))
    doubted_reason = "{reason} Later figures have put this in doubt."
    doubted_summary = "{summary} An ad may have been dropped too soon."
    expect doubted.json_at("eliminations.0.in_doubt") == "true"
    expect doubted.text_at("eliminations.0.reason") == doubted_reason
    expect doubted.int_at("eliminations.0.totals.purchases") == 1
    expect doubted.text_at("summary") == doubted_summary and doubted.int_at("survivors.size") == 2
    expect page.contains("<p>{doubted_summary}</p>") and page.contains("<dd>{doubted_reason}</dd>")

    _ = trial.report(4, rows("B", 1, 3_000, 8))
    expect trial.get("/results").body == sure.body

    crash_and_restart()
    expect trial.withdraw(4).body == dropped.body
  })
}

test "a drop that a typo caused is in doubt once it's put right, without past delays" {
  with_server(() => {
    trial =
      open_trial(sign_up("ann"), samples.terms(ads: 3, budget: 90_000, daily: 9_000, window: 0))
    link = trial.new_link()
    first = trial.report(1, rows("A", 1, 30_000, 10) + rows("BC", 1, 3_000, 10))
    expect first.json_at("decision.dropped") == `["A"]`
    _ = trial.report(2, rows("BC", 2, 4_500, 10))
    sure = trial.get("/results")
    expect sure.json_at("eliminations.0.in_doubt") == "false"

    late = trial.report(3, rows("BC", 3, 4_500, 10) + rows("A", 1, 3_000, 10))
    (doubted, page) = (trial.get("/results"), anonymous().get(link))
    expect doubted.json_at("eliminations.0.in_doubt") == "true" and planned(late)[0] == 0
    (reason, summary) = (doubted.text_at("eliminations.0.reason"), doubted.text_at("summary"))
    expect reason == "{sure.text_at("eliminations.0.reason")} Later figures have put this in doubt."
    expect reason.contains("“A” spent 300.00") and not reason.contains("earlier sales")
    expect summary.ends_with("still in. An ad may have been dropped too soon.")
    expect page.contains("<p>{summary}</p>") and page.contains("<dd>{reason}</dd>")

    expect trial.withdraw(3).status() == 200
    expect trial.get("/results").body == sure.body
  })
}

test "a pulled rival's corrected figures put a drop in doubt, and the drop still cites the old ones" {
  with_server(() => {
    terms = samples.terms(ads: 4, budget: 120_000, daily: 12_000, window: 0)
    trial = open_trial(sign_up("ann"), terms)
    first = trial.report(1, rows_buying(1, 3_000, [1, 15, 14, 13]))
    expect first.json_at("decision.dropped") == `["A"]`
    _ = trial.report(2, rows("B", 2, 0) + rows("CD", 2, 4_000, 9), pulled: ["B"])
    sure = trial.get("/results")
    expect sure.text_at("eliminations.0.rival") == "B"
    expect sure.json_at("eliminations.0.in_doubt") == "false"

    late = trial.report(3, rows("CD", 3, 6_000, 9) + rows("B", 1, 3_000, 1))
    doubted = trial.get("/results")
    expect doubted.json_at("eliminations.0.in_doubt") == "true"
    expect doubted.text_at("eliminations.0.rival") == "B"
    expect doubted.int_at("eliminations.0.rival_totals.purchases") == 15
    expect planned(late) == [0, 0, 6_000, 6_000]
  })
}
