// These tests run the real server on a simulated network, disk and clock.
import json
import tasks
import server/access_test { Customer }
import server/request_search
import server/scenarios {
  Reply, TestClient, anonymous, as_user, checkpoint, count_writes_containing, kill, start, wait,
}
import server/two_worlds
import ./report { Report, Row }
import ./samples { row, with_zeros }
import ./terms { Name, Terms }

pub fn with_server(scenario: fn()) { scenarios.run(main, scenario) }

fn sign_up(name: Str) -> TestClient {
  as_user(name).with_login(anonymous().post("/join", "name={name}&password={name}+password", :form))
}

fn log_in(name: Str) -> TestClient {
  as_user(name)
    .with_login(anonymous().post("/login", "name={name}&password={name}+password", :form))
}

// Returns the new trial's path.
fn open_trial(client: TestClient, terms: Terms) -> Text {
  reply = client.post("/trials", json.encode(terms))
  expect reply.status() == 201
  "/trials/{reply.text_at("id")}"
}

fn send_report(client: TestClient, path: Str, day: Int, rows: [Row]) -> Reply {
  client.post("{path}/reports", json.encode(samples.report(day, rows)))
}

fn new_link(client: TestClient, path: Str) -> Text {
  client.post("{path}/client-link", "").text_at("path")
}

fn withdraw(client: TestClient, path: Str, day: Int) -> Reply {
  client.delete("{path}/reports/{samples.date(day)}")
}

test "a client's link shows the result and its reasons, with names escaped" with scenarios {
  with_server(() => {
    ann = sign_up("ann")
    path = open_trial(ann, Terms { ..samples.terms(), name: "<b>Boots" })
    link = new_link(ann, path)
    expect anonymous().get(link).contains("no result yet")

    _ = send_report(ann, path, 3, with_zeros([row(0, 0, 500), row(1, 0, 500, 20)], 1, 3))
    page = anonymous().get(link)
    expect page.contains("“B” wins") and page.contains("Clearly worse than “B”")
    expect page.contains("<h2>Winner</h2>\n<dl><dt>B</dt><dd></dd></dl>")
    expect page.contains("<b>Boots") and not page.body.contains("<b>Boots")
    expect page.header("cache-control") == "no-store"
  })
}

test "after a restart, the client's page has each tied or dropped ad with its own reason"
    with scenarios {
  with_server(() => {
    ann = sign_up("ann")
    path = open_trial(ann, samples.terms(ads: 4, budget: 40_000))
    link = new_link(ann, path)
    first = with_zeros(List.filled_by(4, ad => row(ad, 0, 2_500, [12, 0, 5, 13][ad])), 1, 4, ads: 4)
    expect send_report(ann, path, 4, first).json_at("decision.dropped") == `["B","C"]`
    second = with_zeros([row(0, 5, 15_000, 31), row(3, 5, 15_000, 30)], 6, 8, ads: 4)
    _ = send_report(ann, path, 8, second)
    kill()
    start([])

    results = ann.get("{path}/results")
    reasons = ["survivors.0", "survivors.1", "eliminations.0", "eliminations.1"].map(
      each => results.text_at("{each}.reason")
    )
    expect reasons[0].contains("“A” spent 175.00 for 43 purchases, and “D” spent 175.00")
    expect reasons[1].contains("“D” spent 175.00 for 43 purchases, and “A” spent 175.00")
    expect reasons[2].starts_with("Clearly worse than “D”") and reasons[2].contains("“B” spent")
    expect reasons[3].contains("trailing “D”") and reasons[3].contains("“C” spent 25.00 for 5 ")

    page = anonymous().get(link)
    expect page.contains("2 ads are tied")
    tied = "<dt>A</dt><dd>{reasons[0]}</dd><dt>D</dt><dd>{reasons[1]}</dd>"
    expect page.contains("<h2>Tied</h2>\n<dl>{tied}</dl>")
    dropped = [1, 2].map(
      ad => "<dt>{samples.name(ad)} <small>2024-01-05</small></dt><dd>{reasons[ad + 1]}</dd>"
    )
    expect page.contains("<h2>Dropped</h2><dl>{dropped.join("")}</dl>")
  })
}

test "a tie explains its totals if they look lopsided, and not otherwise" with scenarios {
  with_server(() => {
    ann = sign_up("ann")
    path = open_trial(ann, samples.terms(budget: 200_000, daily: 100_000, window: 0))
    (is_lopsided, first, second) = each(
      (
        true,
        [row(0, 0, 90_000, 180), row(1, 0, 10_000, 20)],
        [row(0, 1, 10_000, 1), row(1, 1, 90_000, 9)],
      ),
      (
        false,
        [row(0, 0, 50_000, 15), row(1, 0, 50_000, 14)],
        [row(0, 1, 50_000, 16), row(1, 1, 50_000, 15)],
      ),
    )

    _ = send_report(ann, path, 0, first)
    _ = send_report(ann, path, 1, second)
    (results, page) = (ann.get("{path}/results"), anonymous().get(new_link(ann, path)))
    expect results.text_at("outcome") == "tie"
    caveat = " The totals mislead, since ads are compared day by day, "
      + "and these two spent their money on different days."
    for at in 0..2 {
      reason = results.text_at("survivors.{at}.reason")
      expect reason.ends_with(if is_lopsided { "purchases.{caveat}" } else { "purchases." })
      expect page.contains("<dt>{samples.name(at)}</dt><dd>{reason}</dd>")
    }
  })
}

test "a link ends when it's replaced or withdrawn, or its trial or account is deleted"
    with scenarios {
  with_server(() => {
    ann = sign_up("ann")
    path = open_trial(ann, samples.terms())
    link = new_link(ann, path)
    expect anonymous().get(link).status() == 200

    endings: List<(Text, Text)> = [
      ("POST", "{path}/client-link"),
      ("DELETE", "{path}/client-link"),
      ("DELETE", path),
      ("DELETE", "/me"),
    ]
    (method, target) = endings[each(0..4)]
    expect ann.call(method, target, "").status() == if method == "POST" { 201 } else { 204 }
    expect anonymous().get(link).status() == 404
  })
}

// The next three tests find each route by themselves. If one of them can't make a request work,
// send that route one here.
fn set_up_customer(name: Str) -> Customer {
  (owner, spare) = (sign_up(name), log_in(name))

  // This one is won at once, so that its decision and its result have the customer's name in them.
  loser = "{name}'s ad"
  won = open_trial(owner, Terms { ..samples.terms(), ads: [loser, "B"] })
  rows = with_zeros([row(0, 0, 500), row(1, 0, 500, 20)], 1, 3)
    .map(each => if each.ad == "A" { Row { ..each, ad: loser } } else { each })
  reply = send_report(owner, won, 3, rows)
  expect reply.text_at("decision.dropped.0") == loser

  rejected = "{name}'s rejected ad"
  thinned = open_trial(owner, Terms { ..samples.terms(daily: 2), ads: ["A", "B", rejected, "D"] })
  pull = Report { ..samples.report(0, with_zeros([], 0, 0)), pulled: [rejected, "D"] }
  expect owner.post("{thinned}/reports", json.encode(pull)).text_at("decision.pulled.0") == rejected

  past_delays = samples.past([(0, 12), (2, 8)])
  path = open_trial(owner, Terms { ..samples.terms(), name: "{name}'s boots", past_delays })
  close = with_zeros([row(0, 0, 500, 1), row(1, 0, 500, 3)], 1, 3)
  expect send_report(owner, path, 3, close).status() == 200
  expect withdraw(owner, path, 3).status() == 200
  expect send_report(owner, path, 3, close).status() == 200
  expect owner.get(new_link(owner, path)).status() == 200
  Customer { people: [owner], leavers: [(spare, spare.new_request("POST", "/logout", ""))] }
}

test "each route keeps customers apart" with scenarios {
  set_time_limit(5m)

  // A client's link works for whoever has it, and doesn't end when the specialist logs out.
  access_test.run(with_server, set_up_customer, [
    :shared_input("GET /client/:token", "token"),
    :outlives_removal("GET /client/:token"),
  ])
}

test "no sequence of requests breaks a rule" (seed: request_search.Seed) with scenarios {
  request_search.run(with_server, seed, set_up_customer)
}

test "nobody else can tell that Ann has a trial" with scenarios {
  two_worlds.run(with_server, worlds => {
    (ann, bo) = (sign_up("ann"), sign_up("bo"))
    created = worlds.secretly(
      owner: ann,
      outsiders: [bo, anonymous()],
      () => ann.post("/trials", json.encode(samples.terms())),
    )
    for outsider in [bo, anonymous()] {
      _ = send_report(outsider, "/trials/{created.text_at("id")}", 0, [row(0, 0, 5), row(1, 0, 5)])
      _ = withdraw(outsider, "/trials/{created.text_at("id")}", 0)
    }
  })
}

test "a client with a link to one of Ann's trials can't tell how another is going" with scenarios {
  two_worlds.run(with_server, worlds => {
    (ann, client) = (sign_up("ann"), anonymous())
    (shown, hidden) = (open_trial(ann, samples.terms()), open_trial(ann, samples.terms()))
    (link, _) = (new_link(ann, shown), new_link(ann, hidden))
    _ = send_report(ann, shown, 3, with_zeros([row(0, 0, 500), row(1, 0, 500, 20)], 1, 3))
    secret = with_zeros([row(0, 0, 500, 20), row(1, 0, 500)], 1, 3)
    _ = worlds.secretly(owner: ann, outsiders: [client], () => send_report(ann, hidden, 3, secret))

    expect client.get(link).status() == 200 and withdraw(client, hidden, 3).status() == 401
  })
}

test "an old session needs the password to delete the account" with scenarios {
  with_server(() => {
    ann = sign_up("ann")
    wait(24h)
    expect ann.delete("/me").status() == 403
    expect ann.call("DELETE", "/me", `{"password":"ann password"}`).status() == 204
  })
}

fn try_joining(name: Str, code: Str?) -> Reply {
  fields = json.object().put("name", name).put("password", "{name} password")
  body = if code is some(text) { fields.put("code", text).finish() } else { fields.finish() }
  anonymous().post("/join", body)
}

fn can_log_in(name: Str) -> Bool {
  anonymous().post("/login", "name={name}&password={name}+password", :form).status() == 200
}

test "with a join code, only those who have it can join, and members and clients need none"
    with scenarios {
  with_server(() => {
    ann = sign_up("ann")
    link = new_link(ann, open_trial(ann, samples.terms()))
    start(["JOIN_CODE=open sesame"])
    for name in ["bo", "ann"] {
      expect try_joining(name, none).status() == 403
      expect try_joining(name, "Open sesame").status() == 403
    }

    expect not can_log_in("bo")
    expect try_joining("bo", "open sesame").status() == 200 and can_log_in("bo")
    expect try_joining("ann", "open sesame").status() == 409
    expect can_log_in("ann") and anonymous().get(link).status() == 200
  })
}

test "nothing but the exact code makes an account, and the code goes nowhere" (guess: Text)
    with scenarios {
  code = " sésame+1 "
  scenarios.run(main, settings: ["JOIN_CODE={code}"], () => {
    since = checkpoint()
    near: List<Text> = ["", code.trim(), code.upper_ascii(), code.first_bytes(5), "{code}\0"]
    var replies = (near + [guess, "{code}{guess}!"])
      .filter(text => text != code)
      .map(text => try_joining("bo", text))
    for odd in ["null", "true", "1", "[]", json.encode([code]), `"unclosed`] {
      body = `{"name":"bo","password":"bo password","code":` + odd + "}"
      replies.push(anonymous().post("/join", body))
    }

    form = "name=bo&password=bo+password&code="
    replies.push(anonymous().post("/join", "{form}{code}", :form))  // Its + is read as a space.
    replies.push(anonymous().post("/join", ""))
    for reply in replies { expect reply.status() == 403 }
    expect not can_log_in("bo")

    replies.push(anonymous().post("/join", "{form}{code.percent_encode()}", :form))
    expect can_log_in("bo")
    expect not replies.any(reply => reply.contains("sésame"))
    expect since.places_reached("sésame").is_empty() and count_writes_containing("sésame") == 0
  })
}

test "an empty join code stops the service from starting" with scenarios {
  scenarios.run(main, autostart: false, () => {
    ended = scenarios.start_command("JOIN_CODE=")
    expect ended.wait_for_exit(10s) == 2 and ended.stderr().contains("JOIN_CODE")
  })
}

test "without a join code, whatever is sent as one is ignored" with scenarios {
  with_server(() => {
    code = each(`"anything"`, `""`, "null", "1")
    body = `{"name":"bo","password":"bo password","code":` + code + "}"
    expect anonymous().post("/join", body).status() == 200 and can_log_in("bo")
  })
}
