// What the scenes share. A scene runs the real server on a simulated network, disk and clock. It
// speaks as the specialist does, so an ad is its name, and day 1 is January 1, 2024.
import json { Json }
import time { Date }
import server/scenarios { Reply, TestClient, anonymous, as_user, kill, start }
import ../ledger { Cents, Count }
import ../report { Report, Row }
import ../samples
import ../terms { Name, Terms }

pub fn sign_up(name: Str) -> TestClient { as_user(name).with_login(send_password("/join", name)) }

pub fn log_in(name: Str) -> TestClient { as_user(name).with_login(send_password("/login", name)) }

pub fn send_password(path: Str, name: Str) -> Reply {
  anonymous().post(path, "name={name}&password={name}+password", :form)
}

pub fn crash_and_restart() {
  kill()
  start([])
}

pub fn january(day: Int) -> Date { samples.date(day - 1) }

// The same row for each ad in `ads`, which has a letter for each. One that spent money has 100
// clicks.
pub fn rows(ads: Str, day: Int, spend: Cents, purchases: Count = 0) -> List<Row> {
  ads.char_list().map(ad => Row {
    ad: "{ad}",
    click_date: january(day),
    spend_cents: spend,
    clicks: if spend > 0 { 100 } else { 0 },
    purchases,
  })
}

// Rows for A, B and so on, which all spent the same, with each one's purchases.
pub fn rows_buying(day: Int, spend: Cents, purchases: [Count]) -> List<Row> {
  List.filled_by(purchases.size, ad => rows(samples.name(ad), day, spend, purchases[ad])[0])
}

// Rows that say that these ads didn't run from `first` through `last`.
pub fn zeros(ads: Str, first: Int, last: Int) -> List<Row> {
  List.filled_by(last - first + 1, at => rows(ads, first + at, 0)).flat_map(day => day)
}

// A value's JSON with one field set to any JSON at all, to send what the value's type can't hold.
pub fn with_field<T: Json>(value: T, field: Str, field_json: Str) -> Text {
  var tree = json.decode<json.Tree>(json.encode(value))
  _ = tree.put(field, json.decode<json.Tree>(field_json))
  tree.json()
}

// Calls one trial's routes as one caller.
pub data TrialClient { caller: TestClient, id: Text }

pub fn open_trial(owner: TestClient, terms: Terms) -> TrialClient {
  reply = owner.post("/trials", json.encode(terms))
  expect reply.status() == 201
  TrialClient { caller: owner, id: reply.text_at("id") }
}

pub fn TrialClient.called_by(self, caller: TestClient) -> TrialClient {
  TrialClient { caller, id: @id }
}

// `route` is what follows the trial's own path, such as "/results".
pub fn TrialClient.call(self, method: Str, route: Str, body: Str = "") -> Reply {
  @caller.call(method, "/trials/{@id}{route}", body)
}

pub fn TrialClient.get(self, route: Str = "") -> Reply { @caller.get("/trials/{@id}{route}") }

pub fn TrialClient.try_report(
  self,
  through: Int,
  sent: [Row],
  pulled: List<Name>? = none,
) -> Reply {
  @call("POST", "/reports", json.encode(Report { through: january(through), rows: sent, pulled }))
}

// Sends a report that has to be accepted.
pub fn TrialClient.report(self, through: Int, sent: [Row], pulled: List<Name>? = none) -> Reply {
  reply = @try_report(through, sent, pulled)
  expect reply.status() == 200
  reply
}

pub fn TrialClient.withdraw(self, day: Int) -> Reply { @call("DELETE", "/reports/{january(day)}") }

// Returns the link's path.
pub fn TrialClient.new_link(self) -> Text { @call("POST", "/client-link").text_at("path") }

// The client's page, through a new link.
pub fn TrialClient.page(self) -> Reply { anonymous().get(@new_link()) }

// All that can be read of the trial, apart from its id.
pub fn TrialClient.everything(self) -> List<Text> {
  reads = ["", "/decisions", "/results", "/delays"].map(route => @get(route).body)
  (reads + [@page().body]).map(body => body.replace(@id, ""))
}

// Each ad's cents in a reply's plan.
pub fn planned(reply: Reply) -> List<Int> {
  ads = reply.int_at("plan.allocations.size")
  List.filled_by(ads, ad => reply.int_at("plan.allocations.{ad}.cents"))
}
