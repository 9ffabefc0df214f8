// The example in README.md, with its requests as they're written there.
import server/scenarios
import ../main { with_server }
import ./helpers { TrialClient, planned, sign_up }

with scenarios

test "README.md's trial waits, and is then won by the ad that was behind" {
  with_server(() => {
    ann = sign_up("ann")
    opened = ann.post(
      "/trials",
      """
        \{"name": "Winter boots", "ads": ["Free returns", "20% off"], "starts": "2027-01-01",
        "budget_cents": 10001, "daily_cents": 10001, "window_days": 3}
        """,
    )
    expect planned(opened) == [5_001, 5_000]

    trial = TrialClient { caller: ann, id: opened.text_at("id") }
    first = trial.call(
      "POST",
      "/reports",
      """
        \{"through": "2027-01-01", "rows": [
          \{"ad": "Free returns", "click_date": "2027-01-01",
            "spend_cents": 5001, "clicks": 98, "purchases": 0},
          \{"ad": "20% off", "click_date": "2027-01-01",
            "spend_cents": 5000, "clicks": 104, "purchases": 3}]}
        """,
    )
    expect first.text_at("decision.action") == "wait" and first.text_at("wait_ends") == "2027-01-04"
    expect planned(first) == [0, 0]

    second = trial.call(
      "POST",
      "/reports",
      """
        \{"through": "2027-01-04", "rows": [
          \{"ad": "Free returns", "click_date": "2027-01-01",
            "spend_cents": 5001, "clicks": 98, "purchases": 17}]}
        """,
    )
    expect second.text_at("decision.action") == "finish"
    expect second.json_at("decision.dropped") == `["20% off"]`
    expect trial.page().contains("“Free returns” wins.")
  })
}
