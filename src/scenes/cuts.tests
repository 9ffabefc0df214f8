// Cutting the ads that trail as a round ends.
import server/scenarios
import ../main { with_server }
import ../samples
import ./helpers { TrialClient, open_trial, planned, rows, sign_up }

with scenarios

// Returns a trial whose second round is for A and for H to L, on day 2 alone.
fn cut_twelve_to_six() -> TrialClient {
  terms = samples.terms(ads: 12, budget: 48_000, daily: 12_000, window: 0)
  trial = open_trial(sign_up("ann"), terms)
  first = trial.report(1, rows("A", 1, 1_000, 8) + rows("BCDEFGHIJKL", 1, 1_000, 2))
  expect first.json_at("decision.dropped") == `["B","C","D","E","F","G"]`
  trial
}

test "a round in which nothing ran cuts no ad, and the next one that runs does" {
  with_server(() => {
    trial = cut_twelve_to_six()
    idle = trial.report(2, rows("AHIJKL", 2, 0))
    expect idle.json_at("decision.dropped") == "[]"
    expect idle.text_at("decision.action") == "begin_round" and idle.int_at("round.number") == 3
    expect planned(idle) == [2_000, 0, 0, 0, 0, 0, 0, 2_000, 2_000, 2_000, 2_000, 2_000]

    for (day, dropped) in [(3, "[]"), (4, `["H","I","J"]`)] {
      reply = trial.report(day, rows("A", day, 2_000, 4) + rows("HIJKL", day, 2_000, 2))
      expect reply.json_at("decision.dropped") == dropped
    }

    results = trial.get("/results")
    for at in 6..9 {
      expect results.text_at("eliminations.{at}.reason").contains("trailing “A”")
    }
  })
}

test "an ad that sat out a round isn't cut on the figures that it has survived" {
  with_server(() => {
    second_day = rows("A", 2, 2_000, 4) + rows("H", 2, 0) + rows("IJKL", 2, 2_000, 3)
    reply = cut_twelve_to_six().report(2, second_day)
    expect reply.json_at("decision.dropped") == "[]"
    expect reply.text_at("decision.action") == "begin_round"
  })
}

test "a winner's summary counts the ads that were cut" {
  with_server(() => {
    trial =
      open_trial(sign_up("ann"), samples.terms(ads: 4, budget: 16_000, daily: 8_000, window: 0))
    first = trial.report(1, rows("AB", 1, 2_000, 8) + rows("CD", 1, 2_000, 2))
    expect first.json_at("decision.dropped") == `["C","D"]`
    _ = trial.report(2, rows("A", 2, 4_000, 30) + rows("B", 2, 4_000, 5))
    expect trial.get("/results").text_at("summary")
      == "“A” wins. It clearly beat its last rival, "
        + "but 2 ads were cut for trailing, which may have been bad luck."
  })
}
