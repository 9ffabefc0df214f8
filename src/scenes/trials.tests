// Opening, listing and deleting trials.
import json
import server/scenarios
import ../main { with_server }
import ../samples
import ./helpers { TrialClient, crash_and_restart, open_trial, rows, sign_up, with_field }

with scenarios

test "a trial outlasts a crash, and is listed until it's deleted" {
  with_server(() => {
    ann = sign_up("ann")
    trial = open_trial(ann, samples.terms())
    crash_and_restart()
    expect trial.get().json_at("terms") == json.encode(samples.terms())
    expect ann.get("/trials").text_at("trials.0.name") == "Boots"

    expect trial.call("DELETE", "").status() == 204
    expect trial.get().status() == 404 and ann.get("/trials").int_at("trials.size") == 0
  })
}

test "terms that make no sense are refused" {
  with_server(() => {
    ann = sign_up("ann")
    for (field, value) in [
      ("ads", `["A"]`),
      ("ads", `["A","A"]`),
      ("name", `" "`),
      ("budget_cents", "0"),
      ("budget_cents", "10.5"),
      ("starts", `"9999-12-31"`),
      ("window_days", "91"),
    ] {
      reply = ann.post("/trials", with_field(samples.terms(), field, value))
      expect reply.status() == 400 and reply.text_at("field") == field
    }
  })
}

test "terms are accepted at their limits, and refused just past them" {
  with_server(() => {
    ann = sign_up("ann")
    (ads, name) = (List.filled_by(33, ad => "ad {ad}"), "é".repeat(100))
    for (field, at_limit, past_limit) in [
      ("ads", json.encode(ads[..32]), json.encode(ads)),
      ("name", json.encode(name), json.encode("{name}x")),
      ("utc_offset_minutes", "-720", "-721"),
      ("utc_offset_minutes", "840", "841"),
    ] {
      opened = ann.post("/trials", with_field(samples.terms(), field, at_limit))
      expect opened.status() == 201
      expect json.parse(opened.body).at("terms").at(field).decode<json.Tree>()
        == json.decode<json.Tree>(at_limit)

      refused = ann.post("/trials", with_field(samples.terms(), field, past_limit))
      expect refused.status() == 400 and refused.text_at("field") == field
    }
  })
}

test "a window and a time zone that are left out come back as 30 days and UTC" {
  with_server(() => {
    terms = `{"name":"Boots","ads":["A","B"],"budget_cents":9000,"daily_cents":9000,`
      + `"starts":"2024-01-01"}`
    opened = sign_up("ann").post("/trials", terms)
    expect opened.status() == 201
    expect opened.int_at("terms.window_days") == 30
    expect opened.int_at("terms.utc_offset_minutes") == 0
  })
}

test "a member with 200 trials has to delete one to open another, and others aren't held up" {
  with_server(() => {
    ann = sign_up("ann")
    trials = List.filled_by(200, _ => open_trial(ann, samples.terms()))
    refused = ann.post("/trials", json.encode(samples.terms()))
    expect refused.status() == 409 and refused.text_at("message") == "You have too many trials."
    _ = open_trial(sign_up("bo"), samples.terms())

    expect trials[0].call("DELETE", "").status() == 204
    _ = open_trial(ann, samples.terms())
  })
}

test "the list has just each trial's id, name and status, as it now stands" {
  with_server(() => {
    ann = sign_up("ann")
    trial = open_trial(ann, samples.terms(budget: 9_000, daily: 9_000, window: 3))
    expect ann.get("/trials").body == listing(trial, "running")
    _ = trial.report(1, rows("AB", 1, 4_500, 5))
    expect ann.get("/trials").body == listing(trial, "waiting")
    _ = trial.report(4, [])
    expect ann.get("/trials").body == listing(trial, "finished")
    expect trial.withdraw(4).status() == 200
    expect ann.get("/trials").body == listing(trial, "waiting")
  })
}

fn listing(only: TrialClient, status: Str) -> Text {
  entry = json.object().put("id", only.id).put("name", "Boots").put("status", status)
  json.object().raw_list("trials", [entry.finish()]).finish()
}
