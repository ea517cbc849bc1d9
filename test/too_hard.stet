// Has the built server give up on a form, which takes too long for a scene, and then settles that
// form with a call-back.
import exec
import json { Json }
import web
import ./harness { Revision, check_borrows, large_rules, put, throughout }

data Listed { id: Text }
data FormPage is Json { forms: List<Listed> }

fn check_gives_up(api: web.Client) {
  two_wrong = throughout("yes", "fishing", "none").replace(`"q50":"yes"`, `"q50":"no"`)
  reply = put(api, "/surveys/s/forms/X", two_wrong)
  form = json.parse(reply.body)
  if reply.status != 201 or form.at("status").text() != "too_hard" {
    panic("the form wasn't stored as too hard")
  }

  shown = form.root().entries().map(member => Text(member.name))
  if shown.has("fields_to_change") or shown.has("correction") {
    panic("a form that's too hard shows something to change")
  }

  listed = api.get_json<FormPage>("/surveys/s/forms?status=too_hard").forms
  if listed != [Listed { id: "X" }] { panic("the wrong forms are listed as too hard") }
}

fn check_call_back(api: web.Client) {
  call_back = Revision { reason: "call_back", answers: Map.of_pairs([("q50", "yes")]) }
  _ = put(api, "/surveys/s/forms/X/revisions/1", json.encode(call_back))
  check_borrows(api, "X", "one", "D")
}

fn main() {
  server = harness.start()
  api = harness.log_in()
  _ = put(api, "/surveys/s", json.encode(large_rules()))
  _ = put(api, "/surveys/s/forms/D", throughout("no", "fishing", "one"))
  check_gives_up(api)
  check_call_back(api)
  _ = exec.stop(server, :term, 10s)
}
