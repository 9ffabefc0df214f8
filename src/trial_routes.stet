// The specialist's routes.
import server/http { Created, Reply, Request, Response, SignedIn }
import server/private_rows { Private }
import server/verbs { Verbs }
import ./access
import ./state { database }
import ./terms { Terms }
import ./trial { Trial }
import ./views { TrialList, TrialSummary, TrialView }

pub fn add_routes(edit router: http.Router<Text>) {
  router.write("POST /trials", create)
  router.read("GET /trials", list)
  router.read("GET /trials/:id", show)
  router.write("DELETE /trials/:id", delete)
}

fn create(caller: SignedIn<Text>, request: Request, terms: Terms) -> Response {
  database.write(request, caller, (state, tx) => {
    viewer = access.writer_for(tx)
    id = tx.new_id()
    trial = Trial(terms)
    state.trials.insert(viewer.key(id), Private(tx.user_id, trial))
    Created(views.of_trial(id, trial)).respond()
  })
}

// A member's quota is small enough that this needs no pages.
fn list(caller: SignedIn<Text>, request: Request) -> TrialList {
  database.read(request, state => {
    viewer = access.viewer_for(caller)
    var trials = List<TrialSummary>()
    for (_, id) in state.trials.all().under(viewer.customer()).keys() {
      trials.push(views.summary(id, access.trial(state, viewer, id)))
    }

    TrialList { trials }
  })
}

fn show(caller: SignedIn<Text>, request: Request, id: Str) -> TrialView {
  database.read(request, state => {
    views.of_trial(id, access.trial(state, access.viewer_for(caller), id))
  })
}

fn delete(caller: SignedIn<Text>, request: Request, id: Str) -> Response {
  database.write(request, caller, (state, tx) => {
    viewer = access.writer_for(tx)
    _ = access.trial(state, viewer, id)  // This fails unless the viewer has such a trial.
    state.trials.remove(viewer.key(id))
    http.empty(204)
  })
}
