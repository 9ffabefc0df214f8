// The client's link, which needs no account, and the page that it shows.
import codec
import json { Json }
import markup
import server/http { Anyone, Created, Reply, Request, Response, SignedIn }
import server/page
import server/private_rows { Private }
import server/saved_state { Tx }
import server/verbs { Verbs }
import ./access
import ./results { Pulled, Results }
import ./state { database, State }

pub fn add_routes(edit router: http.Router<Text>) {
  router.write("POST /trials/:id/client-link", create_link)
  router.write("DELETE /trials/:id/client-link", withdraw_link)
  router.read("GET /client/:token", show)
}

data Link is Json { path: Text }

// Only the token's hash is saved, so the link is shown this once. It replaces any earlier one.
fn create_link(caller: SignedIn<Text>, request: Request, id: Str) -> Response {
  database.write(request, caller, (state, tx) => {
    token = codec.hex(Random.bytes(16))
    set_link(edit state, tx, id, access.link_hash(token))
    tx.mark_response_secret()
    Created(Link { path: "/client/{token}" }).respond()
  })
}

fn withdraw_link(caller: SignedIn<Text>, request: Request, id: Str) -> Response {
  database.write(request, caller, (state, tx) => {
    tx.allow_when_full()
    set_link(edit state, tx, id, none)
    http.empty(204)
  })
}

fn set_link(edit state: State, tx: Tx, id: Str, take hash: Text?) {
  viewer = access.writer_for(tx)
  var trial = access.trial(state, viewer, id)
  trial.link_hash = hash
  state.trials.put(viewer.key(id), Private(tx.user_id, trial))
}

// A cached copy would outlive a withdrawn link.
fn show(_: Anyone, request: Request, token: Str) -> Response {
  members = database.members()
  shown = database.read(request, state => {
    results.of_trial(access.linked_trial(state, members, token))
  })

  page.html(200, draw(shown)).header("cache-control", "no-store")
}

fn draw(shown: Results) -> Html {
  var survivors = List<Html>(), dropped = List<Html>()
  for each in shown.survivors {
    survivors.push("<dt>{each.ad}</dt><dd>{each.reason else ""}</dd>")
  }

  for each in shown.eliminations {
    dropped.push("<dt>{each.ad} <small>{each.date}</small></dt><dd>{each.reason}</dd>")
  }

  heading = match shown.outcome {
    :winner => "Winner"
    :tie => "Tied"
    :undecided => "Still in"
  }

  eliminations: Html = if dropped.is_empty() { "" } else { "<h2>Dropped</h2><dl>{dropped}</dl>" }
  """
    <!doctype html>
    <html lang="en">
    <meta charset="utf-8">
    <meta name="viewport" content="width=device-width, initial-scale=1">
    <meta name="robots" content="noindex">
    <title>{shown.name}</title>
    <style>
      body \{ font: 17px/1.5 system-ui, sans-serif; max-width: 42em; margin: auto; padding: 1em }
      dt \{ font-weight: bold; margin-top: 1em }
      dd \{ margin: 0 }
      small \{ font-weight: normal; color: #666 }
    </style>
    <h1>{shown.name}</h1>
    <p>{shown.summary}</p>
    <h2>{heading}</h2>
    <dl>{survivors}</dl>
    {eliminations}{draw_pulled(shown.pulled)}
    <p><small>Ads are compared by purchases for the money. People take time to buy, so each
    comparison leaves out the clicks that were then too recent to judge.</small></p>
    </html>
    """
}

fn draw_pulled(pulled: [Pulled]) -> Html {
  if pulled.is_empty() { return "" }

  var ads = List<Html>()
  for each in pulled { ads.push("<li>{each.ad} <small>{each.date}</small></li>") }
  """
    <h2>Pulled</h2>
    <p>Taken out by the advertiser, and not on the trial's evidence.</p>
    <ul>{ads}</ul>
    """
}
