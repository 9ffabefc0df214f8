// Starting the server, and getting and leaving an account. The other scenes are in scenes/.
import json
import server/scenarios { Reply, anonymous, checkpoint, count_writes_containing, start, wait }
import ./samples
import ./scenes/helpers { open_trial, send_password, sign_up }

with scenarios

pub fn with_server(scenario: fn()) { scenarios.run(main, scenario) }

test "an old session needs the password to delete the account" {
  with_server(() => {
    ann = sign_up("ann")
    wait(24h)
    expect ann.delete("/me").status() == 403
    expect ann.call("DELETE", "/me", `{"password":"ann password"}`).status() == 204
  })
}

fn try_joining(name: Str, code: Str?) -> Reply {
  fields = json.object().put("name", name).put("password", "{name} password")
  body = if code is some(text) { fields.put("code", text).finish() } else { fields.finish() }
  anonymous().post("/join", body)
}

fn can_log_in(name: Str) -> Bool { send_password("/login", name).status() == 200 }

test "with a join code, only those who have it can join, and members and clients need none" {
  with_server(() => {
    ann = sign_up("ann")
    link = open_trial(ann, samples.terms()).new_link()
    start(["JOIN_CODE=open sesame"])
    for name in ["bo", "ann"] {
      expect try_joining(name, none).status() == 403
      expect try_joining(name, "Open sesame").status() == 403
    }

    expect not can_log_in("bo")
    expect try_joining("bo", "open sesame").status() == 200 and can_log_in("bo")
    expect try_joining("ann", "open sesame").status() == 409
    expect can_log_in("ann") and anonymous().get(link).status() == 200
  })
}

test "nothing but the exact code makes an account, and the code goes nowhere" (guess: Text) {
  code = " sésame+1 "
  scenarios.run(main, settings: ["JOIN_CODE={code}"], () => {
    since = checkpoint()
    near: List<Text> = ["", code.trim(), code.upper_ascii(), code.first_bytes(5), "{code}\0"]
    var replies = (near + [guess, "{code}{guess}!"])
      .filter(text => text != code)
      .map(text => try_joining("bo", text))
    for odd in ["null", "true", "1", "[]", json.encode([code]), `"unclosed`] {
      body = `{"name":"bo","password":"bo password","code":` + odd + "}"
      replies.push(anonymous().post("/join", body))
    }

    form = "name=bo&password=bo+password&code="
    replies.push(anonymous().post("/join", "{form}{code}", :form))  // Its + is read as a space.
    replies.push(anonymous().post("/join", ""))
    for reply in replies { expect reply.status() == 403 }
    expect not can_log_in("bo")

    replies.push(anonymous().post("/join", "{form}{code.percent_encode()}", :form))
    expect can_log_in("bo")
    expect not replies.any(reply => reply.contains("sésame"))
    expect since.places_reached("sésame").is_empty() and count_writes_containing("sésame") == 0
  })
}

test "an empty join code stops the service from starting" {
  scenarios.run(main, autostart: false, () => {
    ended = scenarios.start_command("JOIN_CODE=")
    expect ended.wait_for_exit(10s) == 2 and ended.stderr().contains("JOIN_CODE")
  })
}

test "without a join code, whatever is sent as one is ignored" {
  with_server(() => {
    code = each(`"anything"`, `""`, "null", "1")
    body = `{"name":"bo","password":"bo password","code":` + code + "}"
    expect anonymous().post("/join", body).status() == 200 and can_log_in("bo")
  })
}
