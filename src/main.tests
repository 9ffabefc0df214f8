// These tests run the real server on a simulated network, disk and clock.
import json
import server/access_test { Customer }
import server/request_search
import server/scenarios { TestClient, anonymous, as_user, kill, start, wait }
import server/two_worlds
import ./samples
import ./terms { Terms }

fn with_server(scenario: fn()) { scenarios.run(main, scenario) }

fn sign_up(name: Str) -> TestClient {
  as_user(name).with_login(anonymous().post("/join", "name={name}&password={name}+password", :form))
}

fn log_in(name: Str) -> TestClient {
  as_user(name)
    .with_login(anonymous().post("/login", "name={name}&password={name}+password", :form))
}

// Returns the new trial's path.
fn open_trial(client: TestClient, terms: Terms) -> Text {
  reply = client.post("/trials", json.encode(terms))
  expect reply.status() == 201
  "/trials/{reply.text_at("id")}"
}

test "a trial outlasts a crash, and is listed until it's deleted" with scenarios {
  with_server(() => {
    ann = sign_up("ann")
    path = open_trial(ann, samples.terms())
    kill()
    start([])
    expect ann.get(path).json_at("terms") == json.encode(samples.terms())
    expect ann.get("/trials").text_at("trials.0.name") == "Boots"

    expect ann.delete(path).status() == 204
    expect ann.get(path).status() == 404 and ann.get("/trials").int_at("trials.size") == 0
  })
}

test "terms that make no sense are refused" with scenarios {
  with_server(() => {
    ann = sign_up("ann")
    good = json.encode(samples.terms())
    for (field, from, to) in [
      ("ads", `,"ad1"`, ""),
      ("ads", "ad1", "ad0"),
      ("name", "Boots", " "),
      ("budget_cents", "100000", "0"),
      ("budget_cents", "100000", "10.5"),
      ("starts", "2026-01-01", "9999-12-31"),
      ("window_days", ":3,", ":91,"),
    ] {
      reply = ann.post("/trials", good.replace(from, to))
      expect reply.status() == 400 and reply.text_at("field") == field
    }
  })
}

// The next three tests find each route by themselves. If one of them can't make a request work,
// send that route one here.
fn set_up_customer(name: Str) -> Customer {
  (owner, spare) = (sign_up(name), log_in(name))
  _ = open_trial(owner, Terms { ..samples.terms(), name: "{name}'s boots" })
  Customer { people: [owner], leavers: [(spare, spare.new_request("POST", "/logout", ""))] }
}

test "each route keeps customers apart" with scenarios {
  set_time_limit(5m)
  access_test.run(with_server, set_up_customer)
}

test "no sequence of requests breaks a rule" (seed: request_search.Seed) with scenarios {
  request_search.run(with_server, seed, set_up_customer)
}

test "nobody else can tell that Ann has a trial" with scenarios {
  two_worlds.run(with_server, worlds => {
    (ann, bo) = (sign_up("ann"), sign_up("bo"))
    _ = worlds.secretly(
      owner: ann,
      outsiders: [bo, anonymous()],
      () => ann.post("/trials", json.encode(samples.terms())),
    )
  })
}

test "an old session needs the password to delete the account" with scenarios {
  with_server(() => {
    ann = sign_up("ann")
    wait(24h)
    expect ann.delete("/me").status() == 403
    expect ann.call("DELETE", "/me", `{"password":"ann password"}`).status() == 204
  })
}
