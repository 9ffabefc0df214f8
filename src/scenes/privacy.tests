// One member's trials are hidden from everyone else, on every route.
import json
import server/access_test { Customer }
import server/request_search
import server/scenarios { anonymous }
import server/two_worlds
import ../main { with_server }
import ../report { Row }
import ../samples
import ../terms { Terms }
import ./helpers { TrialClient, log_in, open_trial, rows, rows_buying, sign_up, zeros }

with scenarios

// The next three tests find each route by themselves. If one of them can't make a request work,
// send that route one here.
fn set_up_customer(name: Str) -> Customer {
  (owner, spare) = (sign_up(name), log_in(name))

  // This one is won at once, so that its decision and its result have the customer's name in them.
  loser = "{name}'s ad"
  won = open_trial(owner, Terms { ..samples.terms(), ads: [loser, "B"] })
  lopsided = (rows_buying(1, 500, [0, 20]) + zeros("AB", 2, 4)).map(row => if row.ad == "A" {
    Row { ..row, ad: loser }
  } else {
    row
  })

  expect won.report(4, lopsided).text_at("decision.dropped.0") == loser

  rejected = "{name}'s rejected ad"
  thinned = open_trial(owner, Terms { ..samples.terms(daily: 2), ads: ["A", "B", rejected, "D"] })
  reply = thinned.report(1, rows("AB", 1, 0), pulled: [rejected, "D"])
  expect reply.text_at("decision.pulled.0") == rejected

  past = samples.past([(0, 12), (2, 8)])
  trial = open_trial(owner, Terms { ..samples.terms(past: past), name: "{name}'s boots" })
  close = rows_buying(1, 500, [1, 3]) + zeros("AB", 2, 4)
  _ = trial.report(4, close)
  expect trial.withdraw(4).status() == 200
  _ = trial.report(4, close)
  expect owner.get(trial.new_link()).status() == 200
  Customer { people: [owner], leavers: [(spare, spare.new_request("POST", "/logout", ""))] }
}

test "each route keeps customers apart" {
  set_time_limit(5m)

  // A client's link works for whoever has it, and doesn't end when the specialist logs out.
  access_test.run(with_server, set_up_customer, [
    :shared_input("GET /client/:token", "token"),
    :outlives_removal("GET /client/:token"),
  ])
}

test "no sequence of requests breaks a rule" (seed: request_search.Seed) {
  request_search.run(with_server, seed, set_up_customer)
}

test "nobody else can tell that Ann has a trial" {
  two_worlds.run(with_server, worlds => {
    (ann, bo) = (sign_up("ann"), sign_up("bo"))
    created = worlds.secretly(
      owner: ann,
      outsiders: [bo, anonymous()],
      () => ann.post("/trials", json.encode(samples.terms())),
    )
    for outsider in [bo, anonymous()] {
      trial = TrialClient { caller: outsider, id: created.text_at("id") }
      _ = trial.try_report(1, rows("AB", 1, 5))
      _ = trial.withdraw(1)
    }
  })
}

test "a client with a link to one of Ann's trials can't tell how another is going" {
  two_worlds.run(with_server, worlds => {
    (ann, client) = (sign_up("ann"), anonymous())
    (shown, hidden) = (open_trial(ann, samples.terms()), open_trial(ann, samples.terms()))
    (link, _) = (shown.new_link(), hidden.new_link())
    _ = shown.report(4, rows_buying(1, 500, [0, 20]) + zeros("AB", 2, 4))
    secret = rows_buying(1, 500, [20, 0]) + zeros("AB", 2, 4)
    _ = worlds.secretly(owner: ann, outsiders: [client], () => hidden.try_report(4, secret))

    expect client.get(link).status() == 200
    expect hidden.called_by(client).withdraw(4).status() == 401
  })
}
