// The specialist's routes.
import server/http { Created, Reply, Request, Response, SignedIn }
import server/private_rows { Private }
import server/verbs { Verbs }
import ./access
import ./state { database }
import ./terms { Terms }
import ./trial { Trial }
import ./views

pub fn add_routes(edit router: http.Router<Text>) { router.write("POST /trials", create) }

fn create(caller: SignedIn<Text>, request: Request, terms: Terms) -> Response {
  database.write(request, caller, (state, tx) => {
    viewer = access.writer_for(tx)
    id = tx.new_id()
    trial = Trial(terms)
    state.trials.insert(viewer.key(id), Private(tx.user_id, trial))
    Created(views.of_trial(id, trial)).respond()
  })
}
