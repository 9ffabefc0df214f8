// The specialist's routes.
import error
import json { Json }
import time { Date }
import server/http { Created, Reply, Request, Response, SignedIn }
import server/private_rows { Private }
import server/verbs { Verbs }
import ./access
import ./report { Report, invalid }
import ./results { Results }
import ./state { database }
import ./terms { Terms }
import ./trial { Trial }
import ./views { Delays, History, TrialList, TrialSummary, TrialView }

pub fn add_routes(edit router: http.Router<Text>) {
  router.write("POST /trials", create)
  router.read("GET /trials", list)
  router.read("GET /trials/:id", show)
  router.write("DELETE /trials/:id", delete)
  router.read("GET /trials/:id/decisions", history)
  router.read("GET /trials/:id/results", show_results)
  router.read("GET /trials/:id/delays", show_delays)

  // A report may repeat every row of a trial's year.
  router.with(http.Options { max_body: 8 << 20, cpu: 2s }, group => {
    group.with_errors(explain, reports => reports.write("POST /trials/:id/reports", add_report))
    group.write("DELETE /trials/:id/reports/:date", withdraw_report)
  })
}

data Refusal is Json { error: Text, message: Text, field: Text }

// Sends a refused field's sentence as the message, which `http.coded_errors` doesn't do.
fn explain(_: Request, refusal: error.Error) -> Response {
  (sentence, values) = refusal.sentence() else fail refusal
  field = error.field_of(refusal)
  if field == "" { fail refusal }

  var message = "{field}: {sentence}"
  for (name, value) in values { message = message.replace("\{{name}}", value) }
  http.json(refusal.status, json.encode(Refusal { error: "bad_request", message, field }))
}

fn create(caller: SignedIn<Text>, request: Request, terms: Terms) -> Response {
  database.write(request, caller, (state, tx) => {
    viewer = access.writer_for(tx)
    id = tx.new_id()
    trial = Trial(terms)
    state.trials.insert(viewer.key(id), Private(tx.user_id, trial))
    Created(views.of_trial(id, trial)).respond()
  })
}

// A member's quota is small enough that this needs no pages.
fn list(caller: SignedIn<Text>, request: Request) -> TrialList {
  database.read(request, state => {
    viewer = access.viewer_for(caller)
    var trials = List<TrialSummary>()
    for row in state.trials.all().under(viewer.member_id()) {
      stored = row.value()
      trials.push(views.summary(row.key().1, access.read_trial(viewer, stored) else continue))
    }

    TrialList { trials }
  })
}

fn show(caller: SignedIn<Text>, request: Request, id: Str) -> TrialView {
  database.read(request, state => {
    views.of_trial(id, access.trial(state, access.viewer_for(caller), id))
  })
}

fn delete(caller: SignedIn<Text>, request: Request, id: Str) -> Response {
  database.write(request, caller, (state, tx) => {
    viewer = access.writer_for(tx)
    _ = access.trial(state, viewer, id)  // This fails unless the viewer has such a trial.
    state.trials.remove(viewer.key(id))
    http.empty(204)
  })
}

fn history(caller: SignedIn<Text>, request: Request, id: Str) -> History {
  database.read(request, state => views.history(access.trial(state, access.viewer_for(caller), id)))
}

fn show_results(caller: SignedIn<Text>, request: Request, id: Str) -> Results {
  database.read(request, state => {
    results.of_trial(access.trial(state, access.viewer_for(caller), id))
  })
}

fn show_delays(caller: SignedIn<Text>, request: Request, id: Str) -> Delays {
  database.read(request, state => views.delays(access.trial(state, access.viewer_for(caller), id)))
}

fn add_report(caller: SignedIn<Text>, request: Request, id: Str, report: Report) -> Response {
  database.write(request, caller, (state, tx) => {
    viewer = access.writer_for(tx)
    var trial = access.trial(state, viewer, id)
    trial.record(report, tx.now)
    state.trials.put(viewer.key(id), Private(tx.user_id, trial))
    http.json_of(200, views.of_trial(id, trial))
  })
}

// `date` is read here, since a path that didn't fit its type would get 404.
fn withdraw_report(caller: SignedIn<Text>, request: Request, id: Str, date: Str) -> Response {
  database.write(request, caller, (state, tx) => {
    viewer = access.writer_for(tx)
    var trial = access.trial(state, viewer, id)
    trial.withdraw(Date.parse(date) else fail invalid("date", "must be a date, as YYYY-MM-DD"))
    state.trials.put(viewer.key(id), Private(tx.user_id, trial))
    http.json_of(200, views.of_trial(id, trial))
  })
}
