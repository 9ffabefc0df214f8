// Who may do what. Handlers look inside rows only through these functions, and don't test the
// caller themselves.

import codec
import error
import settings
import sha256
import server/http
import server/members { Members }
import server/private_rows { Private, Reader }
import server/saved_state { Tx }
import ./state { State }
import ./trial { Trial }

// What someone has to know to get an account. With no secret, anyone may join.
pub type JoinCode { secret: settings.Secret? }

pub fn JoinCode.from_settings() -> JoinCode {
  secret = settings.secret("JOIN_CODE")

  // `settings` takes an empty variable for an unset one, which would let everyone in.
  if secret is none and Env.names().has("JOIN_CODE") {
    fail settings.invalid("JOIN_CODE", "can't be empty. Set a code, or unset it to let anyone join")
  }

  JoinCode { secret }
}

pub fn JoinCode.admits(self, sent: Text?) -> Bool {
  claim result
    == if @secret is some(secret) {
      sent is some(text) and text.bytes == secret.expose().bytes
    } else {
      true
    }

  secret = @secret else return true
  sent is some(text) and sha256.constant_time_eq(text, secret.expose())
}

// Who is asking. The field is private, so that handlers can't read a row themselves.
pub check Viewer { reader: Reader }

pub fn viewer_for(caller: http.SignedIn<Text>) -> Viewer {
  claim result.reader.owner == caller.id

  Viewer { reader: private_rows.read_as(caller.id) }
}

// Who a change is for, which a handler can't set. Use this inside a change, so that a proof of the
// rules knows it too.
pub fn writer_for(tx: Tx) -> Viewer {
  claim result.reader.owner == tx.user_id

  Viewer { reader: private_rows.read_as(tx.user_id) }
}

// The member whose trials the viewer works with.
pub fn Viewer.member_id(self) -> Str { @reader.owner }

// The key of one of those trials.
pub fn Viewer.key(self, id: Str) -> (Text, Text) { (@member_id(), id) }

// Returns none if the viewer may not see this trial. The list of trials calls this for each row.
pub fn read_trial(viewer: Viewer, stored: Private<Trial>) -> read Trial? {
  claim if result is not none { stored.owner == viewer.reader.owner }

  stored.read(viewer.reader)
}

// Someone else's trial gets 404, as if it didn't exist.
pub fn trial(state: State, viewer: Viewer, id: Str) -> Trial {
  stored = error.found(state.trials.get(viewer.key(id)))
  error.found(read_trial(viewer, stored))
}

pub fn link_hash(token: Str) -> Text { codec.hex(sha256.sha256(token)) }

// A client's link gives its one trial, and not a Viewer, which could read the owner's others.
pub fn linked_trial(state: State, members: Members, token: Str) -> Trial {
  claim if succeeds { result.link_hash == link_hash(token) }

  (_, stored) = error.found(state.trials.find(it => it.link_hash, link_hash(token)))

  // A removed member's rows are only deleted a little later.
  _ = error.found(members.get(stored.owner))
  stored.read(private_rows.read_as(stored.owner)) else panic("a row's owner can read it")
}

type Lookup = found(Trial) | refused(error.Error)

fn look_up(state: State, viewer: Viewer, id: Str) -> Lookup {
  :found(trial(state, viewer, id) catch refusal { return :refused(refusal) })
}

// Adding, changing or deleting someone else's trial makes no difference to what `trial` gives a
// viewer, or to how it refuses. Nothing calls this, since it's only here to be proved.
pub fn hides_others(
  edit state: State,
  viewer: Viewer,
  asked_id: Str,
  other_key: (Text, Text),
  other_row: Private<Trial>?,
) -> ProofOnly<Bool> fails nothing {
  claim result

  if other_key.0 == viewer.member_id() { return proof_only(true) }
  before = look_up(state, viewer, asked_id)
  match other_row {
    some(row) => state.trials.put(other_key, row)
    none => state.trials.remove(other_key)
  }

  after = look_up(state, viewer, asked_id)
  proof_only(identical(before, after))
}
