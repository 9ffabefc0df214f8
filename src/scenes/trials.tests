// Opening, listing and deleting trials.
import json
import server/scenarios
import ../main { with_server }
import ../samples
import ./helpers { crash_and_restart, open_trial, sign_up, with_field }

with scenarios

test "a trial outlasts a crash, and is listed until it's deleted" {
  with_server(() => {
    ann = sign_up("ann")
    trial = open_trial(ann, samples.terms())
    crash_and_restart()
    expect trial.get().json_at("terms") == json.encode(samples.terms())
    expect ann.get("/trials").text_at("trials.0.name") == "Boots"

    expect trial.call("DELETE", "").status() == 204
    expect trial.get().status() == 404 and ann.get("/trials").int_at("trials.size") == 0
  })
}

test "terms that make no sense are refused" {
  with_server(() => {
    ann = sign_up("ann")
    for (field, value) in [
      ("ads", `["A"]`),
      ("ads", `["A","A"]`),
      ("name", `" "`),
      ("budget_cents", "0"),
      ("budget_cents", "10.5"),
      ("starts", `"9999-12-31"`),
      ("window_days", "91"),
    ] {
      reply = ann.post("/trials", with_field(samples.terms(), field, value))
      expect reply.status() == 400 and reply.text_at("field") == field
    }
  })
}
