// These tests run the real server on a simulated network, disk and clock.
import json { Json }
import random { Rng }
import tasks
import server/access_test { Customer }
import server/request_search
import server/scenarios { Reply, TestClient, anonymous, as_user, kill, set_disk_fault, start, wait }
import server/two_worlds
import ./checking { Answers }
import ./plain_office { PlainForm, PlainOffice, PlainReport, PlainRevision }
import ./revision { Revision }
import ./samples { add_code, answers_of, business, business_json, small_json }
import ./scenes/office { assistants_of, hire, log_in, try_log_in }
import ./survey { Name, Survey }
import ./worlds

pub fn with_server(scenario: fn()) {
  scenarios.run(main, settings: ["CHIEF_NAME=chief", "CHIEF_PASSWORD=chief password"], scenario)
}

// Runs a scene with the chief and an assistant, once the sample survey is stored as "2027".
fn with_office(scene: fn(TestClient, TestClient)) {
  with_server(() => {
    chief = log_in("chief")
    _ = hire(chief, "ann")
    expect chief.put("/surveys/2027", business_json).status() == 201
    scene(chief, log_in("ann"))
  })
}

fn submit(client: TestClient, id: Str, line: Str) -> Reply {
  client.put("/surveys/2027/forms/{id}", json.object().put("answers", answers_of(line)).finish())
}

fn get_form(client: TestClient, id: Str) -> Reply { client.get("/surveys/2027/forms/{id}") }

const clean_form = `{"answers":{"sector":"fishing","boats":"one","vat":"no"}}`

// Runs a scene in which nothing has started yet. `earlier` stands in for `main` until a start has
// BUILD=new.
pub fn with_upgrade<E: Shown>(earlier: concurrent fn() fails E, scene: fn()) {
  scenarios.run(
    () => {
      if Env.get("BUILD") != "old" { return main() }
      earlier() catch e { panic("{e}") }
      0
    },
    autostart: false,
    settings: ["BUILD=old"],
    scene,
  )
}

// Starts as earlier releases did, which added a chief beside any others.
pub fn main_that_adds_chiefs() {
  with saved_state.Store = database.open() {
    members.add_admin_from_env("CHIEF_NAME", "CHIEF_PASSWORD", database, role: chief_role)
    config = http.Config { staff_role: chief_role }
    http.serve(
      "127.0.0.1",
      scenarios.port,
      config,
      sign_in,
      http.coded_errors,
      add_routes,
      store: database.upkeep(),
    )
  }
}

const one_boat = "fishing one many high south"
const no_boats = "fishing none few low north"

fn confirm(client: TestClient, id: Str, field: Str) -> Reply {
  body = json.object().put("confirmed", [field][..]).finish()
  client.post("/surveys/2027/forms/{id}/confirmations", body)
}

test "confirming a field moves the correction elsewhere, and gives the loan back" with scenarios {
  with_office((_, ann) => {
    _ = submit(ann, "fisher", one_boat)
    _ = submit(ann, "shop", "retail none few low south")
    expect submit(ann, "a", no_boats).text_at("correction.donor") == "fisher"

    // This field isn't changed, so the correction stays though there's now a nearer donor.
    _ = submit(ann, "twin", "fishing several few low north")
    expect confirm(ann, "a", "staff").text_at("correction.donor") == "fisher"

    expect confirm(ann, "a", "boats").json_at("correction.changes") == `{"sector":"retail"}`
    expect get_form(ann, "fisher").int_at("loans") == 0

    stuck = confirm(ann, "a", "sector")
    expect stuck.text_at("status") == "impossible" and not stuck.contains("correction")
    expect stuck.json_at("confirmed") == `["staff","boats","sector"]`
    expect submit(ann, "a", no_boats).body == stuck.body
  })
}

test "a form may arrive with confirmed fields, but a blank can't be confirmed" with scenarios {
  with_office((_, ann) => {
    body = `{"answers":{"sector":"fishing","boats":"none"},"confirmed":["boats"]}`
    expect ann.put("/surveys/2027/forms/a", body.replace(`["boats"]`, `["staff"]`)).status() == 400
    expect get_form(ann, "a").status() == 404
    expect ann.put("/surveys/2027/forms/a", body).json_at("fields_to_change")
      == `["sector","staff","payroll","island"]`
    for field in ["staff", "boat"] { expect confirm(ann, "a", field).status() == 400 }
    expect confirm(ann, "b", "boats").status() == 404
  })
}

test "a confirmation or a new rule that races with a search wins" with scenarios {
  with_office((chief, ann) => {
    _ = submit(ann, "a", no_boats)
    _ = submit(ann, "fisher", one_boat)
    is_confirming = each(true, false)
    replies = simulate(only: [], () => tasks.map_index(2, i => {
      if i == 0 { return submit(ann, "a", no_boats) }
      if is_confirming { return confirm(chief, "a", "boats") }
      chief.put("/surveys/2027", business_json.replace(`["one", "several"]}}`, `["several"]}}`))
    }))

    expect replies.map(reply => reply.status()) == [200, if is_confirming { 200 } else { 204 }]
    expect not get_form(ann, "a").contains("correction")
  })
}

test "the report counts how often each question needed repair" with scenarios {
  with_office((chief, ann) => {
    _ = chief.put("/surveys/2028", business_json)
    _ = ann.put("/surveys/2028/forms/blank", `{"answers":{}}`)
    _ = submit(ann, "donor", "fishing one none none south")
    _ = submit(ann, "a", no_boats)
    _ = submit(ann, "b", "fishing none none high north")
    _ = submit(ann, "c", no_boats)  // The donor has lent twice.
    _ = submit(ann, "d", no_boats)
    for field in ["sector", "boats"] { _ = confirm(ann, "d", field) }

    counts = ann.get("/surveys/2027/report")
    expect counts.int_at("forms") == 5
    expect counts.json_at("statuses")
      == `{"clean":1,"pending":0,"proposed":2,"no_donor":1,"impossible":1,"too_hard":0}`
    expect counts.json_at("questions.boats") == `{"needed_repair":3,"proposed":2,"revised":0}`
    expect counts.json_at("questions.payroll") == `{"needed_repair":1,"proposed":1,"revised":0}`
    expect counts.json_at("questions.sector") == `{"needed_repair":0,"proposed":0,"revised":0}`
  })
}

// Returns each question's `needed_repair`, `proposed` and `revised`.
fn repair_counts(client: TestClient) -> Text {
  questions = json.decode<PlainReport>(client.get("/surveys/s/report").body).questions
  questions
    .map((name, count) => "{name} {count.needed_repair}/{count.proposed}/{count.revised}")
    .join(", ")
}

test "the report counts a blank or invalid answer once, whatever becomes of its form"
    with scenarios {
  with_server(() => {
    chief = log_in("chief")
    _ = chief.put("/surveys/s", small_json)
    _ = chief.put("/surveys/s/forms/F1", clean_form)
    f2 = chief.put("/surveys/s/forms/F2", `{"answers":{"sector":"fishing","boats":"none"}}`)
    expect f2.text_at("status") == "proposed"
    expect repair_counts(chief) == "sector 0/0/0, boats 1/1/0, vat 1/1/0"

    stuck = chief.post("/surveys/s/forms/F2/confirmations", `{"confirmed":["sector","boats"]}`)
    expect stuck.text_at("status") == "impossible"
    expect repair_counts(chief) == "sector 0/0/0, boats 0/0/0, vat 1/0/0"

    f3 = chief.put("/surveys/s/forms/F3", `{"answers":{"sector":"retail","boats":"two"}}`)
    expect f3.text_at("status") == "proposed" and f3.text_at("correction.donor") == "F1"
    expect repair_counts(chief) == "sector 0/0/0, boats 1/1/0, vat 2/1/0"

    _ = chief.delete("/surveys/s/corrections")
    expect listed_forms(chief, "/surveys/s/forms?status=pending").map(form => form.id)
      == ["F2", "F3"]
    expect repair_counts(chief) == "sector 0/0/0, boats 1/0/0, vat 2/0/0"

    online = `"trust": 5}, "online": {"categories": ["yes", "no"], "trust": 1}`
    expect chief.put("/surveys/s", small_json.replace(`"trust": 5}`, online)).status() == 204
    expect chief.get("/surveys/s/report").int_at("statuses.pending") == 3
    expect repair_counts(chief) == "sector 0/0/0, boats 1/0/0, vat 2/0/0, online 3/0/0"
  })
}

// From here on, forms of `small_json` are written as "fishing one no", and "-" is a blank.
fn small_answers(line: Str) -> Text {
  names: List<Str> = ["sector", "boats", "vat"]
  var answers = Map<Text, Text>()
  for at, word in line.split(' ').list() {
    if word != "-" { answers[names[at]] = word }
  }

  json.encode(answers)
}

fn submit_small(client: TestClient, id: Str, line: Str, confirmed: Str = "[]") -> Reply {
  client.put(
    "/surveys/s/forms/{id}",
    "\{\"answers\":{small_answers(line)},\"confirmed\":{confirmed}}",
  )
}

fn get_small(client: TestClient, id: Str) -> Reply { client.get("/surveys/s/forms/{id}") }

fn revise(client: TestClient, id: Str, number: Int, reason: Str, answers: Str) -> Reply {
  body = "\{\"reason\":\"{reason}\",\"answers\":{answers}}"
  client.put("/surveys/s/forms/{id}/revisions/{number}", body)
}

fn search_small(client: TestClient) {
  expect client.post("/surveys/s/corrections", "").status() == 200
}

// Sums up each form, as in "F1 clean, F2 borrows boats one from F1".
fn statuses(client: TestClient) -> Text {
  listed_forms(client, "/surveys/s/forms")
    .map(form => {
      correction = form.correction else return "{form.id} {form.status}"
      values = correction.changes.map((name, answer) => "{name} {answer}").join(" and ")
      "{form.id} borrows {values} from {correction.donor}"
    })
    .join(", ")
}

// Runs a scene with the chief and an assistant, once `small_json` is stored as "s" with four
// forms.
fn with_four_forms(scene: fn(TestClient, TestClient)) {
  with_office((chief, ann) => {
    _ = chief.put("/surveys/s", small_json)
    for at, line in ["fishing one no", "fishing none no", "retail none -", "fishing none yes"] {
      expect submit_small(ann, "F{at + 1}", line).status() == 201
    }

    expect statuses(ann)
      == "F1 clean, F2 borrows boats one from F1, F3 borrows vat no from F1, F4 no_donor"
    scene(chief, ann)
  })
}

test "call-backs and keying slips revise forms, and the corrections follow" with scenarios {
  with_four_forms((chief, ann) => {
    // A call-back makes F2 clean, and then it lends.
    called = revise(ann, "F2", 1, "call_back", `{"boats":"several"}`)
    expect called.status() == 201 and called.json_at("withdrawn") == "[]"
    expect called.json_at("answers") == small_answers("fishing none no")
    expect called.json_at("current_answers") == small_answers("fishing several no")
    expect called.json_at("confirmed") == `["boats"]` and called.text_at("status") == "clean"
    expect called.int_at("revisions.size") == 1 and called.text_at("revisions.0.by") == "ann"
    expect get_small(ann, "F1").int_at("loans") == 1
    expect statuses(ann) == "F1 clean, F2 clean, F3 borrows vat no from F1, F4 no_donor"
    search_small(ann)
    expect statuses(ann).ends_with("F4 borrows boats several from F2")

    // Nothing overwrites it.
    again = revise(ann, "F2", 1, "call_back", `{"boats":"several"}`)
    expect again.status() == 200 and again.json_at("revisions") == called.json_at("revisions")
    for number in [1, 3] {
      expect revise(ann, "F2", number, "call_back", `{"boats":"one"}`).status() == 409
    }

    resent = submit_small(ann, "F2", "fishing none no")
    expect resent.status() == 200 and resent.text_at("status") == "clean"
    expect submit_small(ann, "F2", "fishing several no").status() == 409

    // F3's correction lasts as long as F1 has the value that it borrows.
    slip = revise(ann, "F1", 1, "keying_slip", `{"boats":"several"}`)
    expect slip.json_at("confirmed") == "[]" and slip.json_at("withdrawn") == "[]"
    expect statuses(ann).starts_with("F1 clean, F2 clean, F3 borrows vat no from F1")
    expect submit_small(ann, "F1", "fishing one no", confirmed: `["boats"]`).status() == 409
    second_slip = revise(ann, "F1", 2, "keying_slip", `{"vat":"yes"}`)
    expect second_slip.json_at("withdrawn") == `["F3"]` and second_slip.int_at("loans") == 0
    expect statuses(ann).contains("F3 pending")
    search_small(ann)
    expect statuses(ann).contains("F3 borrows vat yes from F1")

    // Only a call-back changes a confirmed answer.
    expect revise(ann, "F2", 2, "keying_slip", `{"boats":"one"}`).status() == 409
    called_again = revise(ann, "F2", 2, "call_back", `{"boats":"none"}`)
    expect called_again.status() == 201 and called_again.json_at("withdrawn") == `["F4"]`
    expect called_again.text_at("status") == "no_donor"
    expect called_again.json_at("fields_to_change") == `["sector"]`
    expect repair_counts(ann) == "sector 1/0/0, boats 1/0/1, vat 2/1/1"

    // A form that isn't clean lends nothing, not even the answers that it still has.
    blanked = revise(ann, "F1", 3, "keying_slip", `{"boats":null}`)
    expect blanked.text_at("status") == "no_donor" and blanked.json_at("withdrawn") == `["F3"]`
    expect blanked.json_at("current_answers") == small_answers("fishing - yes")
    expect revise(ann, "F3", 1, "call_back", `{"vat":"yes"}`).text_at("status") == "clean"
    search_small(ann)
    expect statuses(ann) == "F1 no_donor, F2 borrows sector retail from F3, F3 clean, F4 no_donor"
    expect repair_counts(ann) == "sector 1/1/0, boats 2/0/1, vat 2/0/2"

    // The revisions outlast their author, a change to the survey and a crash.
    kept = histories(chief)
    expect chief.delete("/assistants/{assistants_of(chief)[0].id}").status() == 204
    _ = chief.put("/surveys/s", small_json.replace(`"trust": 5`, `"trust": 6`))
    kill()
    start([])
    expect histories(chief) == kept and kept[0].revisions[2].by == "ann"
    expect statuses(chief) == "F1 pending, F2 pending, F3 clean, F4 pending"
  })
}

data History { answers: Answers, current_answers: Answers?, revisions: List<Revision> = [] }
data Histories is Json { forms: List<History> }

fn histories(client: TestClient) -> List<History> {
  json.decode<Histories>(client.get("/surveys/s/forms").body).forms
}

test "a revision is shown as it was sent, and only a revised form shows any" with scenarios {
  with_four_forms((chief, ann) => {
    wait(1h)
    sent = `{"vat":null,"boats":" Two "}`
    reply = revise(chief, "F2", 1, "keying_slip", sent)
    at = reply.text_at("revisions.0.at")
    expect at.starts_with("2027-03-01T10:0") and at.ends_with("Z")
    expect reply.json_at("revisions")
      == `[{"number":1,"reason":"keying_slip","answers":`
        + "{sent},\"by\":\"chief\",\"at\":\"{at}\"}]"
    expect reply.json_at("invalid_fields") == `["boats","vat"]`
    expect reply.body == get_small(ann, "F2").body.trim_suffix("}") + `,"withdrawn":[]}`

    expect get_small(ann, "F1").body
      == `{"id":"F1","answers":{"sector":"fishing","boats":"one","vat":"no"},"confirmed":[],`
        + `"status":"clean","invalid_fields":[],"broken_rules":[],"loans":2}`
  })
}

test "a refused revision stores nothing, and a form has up to fifty" with scenarios {
  with_four_forms((_, ann) => {
    before = ann.get("/surveys/s/forms").body
    bad_bodies: List<(Text, Text)> = [
      ("call_back", `{"vat":"no","boats":"two"}`),
      ("call_back", `{"boats":null}`),
      ("call_back", `{"staff":"few"}`),
      ("keying_slip", `{"staff":"few"}`),
      ("keying_slip", `{"staff":null}`),
      ("keying_slip", `{"vat":"no","vat":null}`),
      ("keying_slip", small_answers("x".repeat(201))),
      ("keying_slip", `{}`),
      ("guess", `{"vat":"no"}`),
    ]

    for (reason, answers) in bad_bodies {
      expect revise(ann, "F4", 1, reason, answers).status() == 400
    }

    good = `{"vat":"yes"}`
    expect revise(ann, "F9", 1, "keying_slip", good).status() == 404
    expect revise(anonymous(), "F4", 1, "keying_slip", good).status() == 401
    for number in [Int.min_value(), -1, 0, 2, 51, Int.max_value()] {
      expect revise(ann, "F4", number, "keying_slip", good).status() == 409
    }

    expect ann.get("/surveys/s/forms").body == before

    for number in 1..=50 {
      expect revise(ann, "F4", number, "keying_slip", good).status() == 201
    }

    expect revise(ann, "F4", 51, "keying_slip", good).status() == 409
    expect revise(ann, "F4", 50, "keying_slip", good).status() == 200
  })
}

test "a stored revision can be sent again, whatever has changed since" with scenarios {
  with_four_forms((chief, ann) => {
    first = revise(ann, "F1", 1, "keying_slip", `{"boats":"several","vat":"yes"}`)
    expect first.json_at("withdrawn") == `["F2","F3"]`
    _ = revise(ann, "F1", 2, "call_back", `{"boats":"one"}`)
    _ = chief.put("/surveys/s", small_json.replace(`"vat"`, `"tax"`))
    kept = histories(ann)

    again = revise(chief, "F1", 1, "keying_slip", `{"vat":"yes","boats":"several"}`)
    expect again.status() == 200 and again.json_at("withdrawn") == "[]"
    expect again.text_at("status") == "no_donor"  // It was pending, so it's searched.
    expect revise(ann, "F1", 2, "keying_slip", `{"boats":"one"}`).status() == 409
    expect histories(ann) == kept
  })
}

test "a confirmation goes by the current answer, and a form that's sent again by the original"
    with scenarios {
  with_four_forms((_, ann) => {
    _ = revise(ann, "F3", 1, "keying_slip", `{"boats":null,"vat":"yes"}`)
    for fields in [`["boats"]`, `["vat"]`, `["sector","vat"]`] {
      expect submit_small(ann, "F3", "retail none -", confirmed: fields).status() == 409
    }

    path = "/surveys/s/forms/F3/confirmations"
    expect ann.post(path, `{"confirmed":["boats"]}`).status() == 400
    expect ann.post(path, `{"confirmed":["vat"]}`).json_at("confirmed") == `["vat"]`

    // One is confirmed already, and the other is back to what was submitted.
    _ = revise(ann, "F3", 2, "keying_slip", `{"boats":"none"}`)
    resent = submit_small(ann, "F3", "retail none -", confirmed: `["vat","boats"]`)
    expect resent.status() == 200 and resent.json_at("confirmed") == `["vat","boats"]`
    expect resent.json_at("current_answers") == `{"sector":"retail","vat":"yes","boats":"none"}`
  })
}

test "of two revisions with the same number, just one is stored" with scenarios {
  with_four_forms((chief, ann) => {
    replies = simulate(only: [], () => tasks.map_index(2, i => {
      if i == 0 { return revise(ann, "F2", 1, "call_back", `{"boats":"one"}`) }
      revise(chief, "F2", 1, "call_back", `{"boats":"several"}`)
    }))

    expect replies.map(reply => reply.status()).sorted() == [201, 409]
    winner = replies[if replies[0].status() == 201 { 0 } else { 1 }]
    expect get_small(ann, "F2").json_at("revisions") == winner.json_at("revisions")
    expect winner.int_at("revisions.size") == 1
  })
}

// F4 is about to borrow its boats from F5. Each outcome is that of the search going first or
// second.
test "a revision that races with a search leaves no correction on a replaced answer"
    with scenarios {
  (id, answers, if_withdrawn, otherwise) = each(
    ("F5", `{"boats":"several"}`, "F4 pending", "F4 borrows boats several from F5"),
    ("F5", `{"vat":null}`, "F4 pending", "F4 no_donor"),
    ("F5", `{"vat":"no"}`, "never", "F4 borrows boats one from F5"),
    ("F4", `{"boats":"several"}`, "never", "F4 clean"),
    ("F4", `{"vat":null}`, "never", "F4 borrows boats one and vat yes from F5"),
  )

  set_time_limit(120s)
  with_four_forms((chief, ann) => {
    _ = submit_small(ann, "F5", "fishing one yes")
    replies = simulate(only: [], () => tasks.map_index(2, i => {
      if i == 0 { return chief.post("/surveys/s/corrections", "") }
      revise(ann, id, 1, "keying_slip", answers)
    }))

    expect replies.map(reply => reply.status()) == [200, 201]
    is_withdrawn = replies[1].json_at("withdrawn") == `["F4"]`
    expect statuses(ann).contains(", {if is_withdrawn { if_withdrawn } else { otherwise }},")
  })
}

test "whatever fails, a revision is stored once, together with its withdrawals" with scenarios {
  set_time_limit(120s)
  with_four_forms((_, ann) => {
    before = ann.get("/surveys/s/forms").body
    reply = simulate(() => revise(ann, "F1", 1, "keying_slip", `{"vat":null}`))
    is_stored = not histories(ann)[0].revisions.is_empty()
    if is_stored {
      expect statuses(ann).ends_with("F2 pending, F3 pending, F4 no_donor")
    } else {
      expect reply.end is not :status(201) and ann.get("/surveys/s/forms").body == before
    }

    retry = revise(ann, "F1", 1, "keying_slip", `{"vat":null}`)
    expect retry.status() == if is_stored { 200 } else { 201 }
    expect retry.int_at("revisions.size") == 1
    expect statuses(ann) == "F1 no_donor, F2 pending, F3 pending, F4 no_donor"
  })
}

// All that's shown of the forms, and the report.
fn work_done(client: TestClient) -> Text {
  client.get("/surveys/s/forms").body + client.get("/surveys/s/report").body
}

// The next two tests find each route by themselves, and start from the requests that this sends.
fn set_up_office(name: Str) -> Customer {
  chief = log_in("chief")
  _ = hire(chief, name)
  leaver_id = hire(chief, "{name}_leaver")
  (assistant, leaver) = (log_in(name), log_in("{name}_leaver"))
  _ = chief.put("/surveys/2027", business_json)
  two_conditions = `["one", "several"], "island": ["south"]}}`
  _ = chief.put("/surveys/2028", business_json.replace(`["one", "several"]}}`, two_conditions))
  _ = submit(leaver, "{name}-early", no_boats)
  _ = submit(assistant, "{name}-donor", one_boat)
  _ = assistant.post("/surveys/2027/corrections", "")
  _ = submit(assistant, "{name}-late", no_boats)
  _ = confirm(assistant, "{name}-late", "boats")
  confirmed = `{"answers":{"sector":"fishing","boats":"none"},"confirmed":["sector","boats"]}`
  _ = assistant.put("/surveys/2027/forms/{name}-confirmed", confirmed)
  for at, reason in ["keying_slip", "call_back"] {
    revision =
      `{"reason":"REASON","answers":{"boats":"several","staff":"few"}}`.replace("REASON", reason)
    _ = assistant.put("/surveys/2027/forms/{name}-donor/revisions/{at + 1}", revision)
  }

  _ = chief.delete("/assistants/{leaver_id}")
  Customer {
    people: [assistant],
    staff: [chief],
    staff_only: [
      "/assistants/*",
      "PUT /surveys/:survey_id",
      "DELETE /surveys/:survey_id/corrections",
    ],
    refused: [(leaver, "/surveys/*")],
  }
}

// The office shares all of its data, so this is about strangers and the chief's own routes.
test "each route lets in only those that it should" with scenarios {
  set_time_limit(5m)
  access_test.run(with_server, set_up_office, [:shared("/*")])
}

// This fails if a generated request breaks a rule in state.stet, causes a panic or gets a 500.
test "no sequence of requests breaks a rule" (seed: request_search.Seed) with scenarios {
  set_time_limit(120s)
  request_search.run(with_server, seed, set_up_office)
}

test "a stranger gets nothing from any of a survey's routes" with scenarios {
  with_office((_, ann) => {
    _ = submit(ann, "a", no_boats)
    for path in ["", "/forms", "/forms/a", "/report"] {
      expect anonymous().get("/surveys/2027{path}").status() == 401
    }

    expect submit(anonymous(), "b", no_boats).status() == 401
    expect confirm(anonymous(), "a", "boats").status() == 401
    expect anonymous().post("/surveys/2027/corrections", "").status() == 401
  })
}

test "a stranger or a removed assistant can't tell that a form exists" with scenarios {
  two_worlds.run(with_server, pair => {
    chief = log_in("chief")
    leaver_id = hire(chief, "leaver")
    leaver = log_in("leaver")
    _ = chief.put("/surveys/2027", business_json)
    _ = submit(leaver, "donor", one_boat)
    _ = chief.delete("/assistants/{leaver_id}")
    _ = pair.secretly(
      owner: chief,
      outsiders: [leaver, anonymous()],
      () => submit(chief, "a", no_boats),
    )

    pair.also_get(["/surveys/2027/forms?status=proposed"])
  })
}

// The two surveys use the same ids for their forms, and one's id begins with the other's.
test "the server agrees with a plain model after each of many random requests" (seed: u64)
    with scenarios {
  set_time_limit(120s)
  with_server(() => {
    chief = log_in("chief")
    paths = ["/surveys/20", "/surveys/2027"]
    var rng = random.new(seed), offices = List<PlainOffice>()
    for path in paths {
      offices.push(PlainOffice { survey: worlds.survey_without_ties(edit rng) })
      expect chief.put(path, json.encode(offices[offices.size - 1].survey)).status() == 201
    }

    for _ in 0..78 {
      chosen = if rng.below(4) == 0 { 0 } else { 1 }
      send_random_request(edit rng, chief, paths[chosen], edit offices[chosen])
      for at, path in paths {
        expect listed_forms(chief, "{path}/forms") == offices[at].listed()
        expect json.decode<PlainReport>(chief.get("{path}/report").body) == offices[at].report()
      }
    }

    kill()
    start([])
    for at, path in paths {
      for status in plain_office.statuses {
        expect listed_forms(chief, "{path}/forms?status={status}")
          == offices[at].listed().filter(form => form.status == status)
      }
    }
  })
}

data FormList is Json { forms: List<PlainForm> }

fn listed_forms(client: TestClient, path: Str) -> List<PlainForm> {
  json.decode<FormList>(client.get(path).body).forms
}

// Sends it to both the server and the model, and compares their replies.
fn send_random_request(edit rng: Rng, chief: TestClient, path: Str, edit office: PlainOffice) {
  id = Name("{rng.below(16)}")
  fields = office.survey.questions.keys().filter(_ => rng.below(4) == 0)
  match rng.below(31) {
    0..=10 => {
      answers = match (rng.below(6), office.form(id)) {
        (0..=3, some(stored)) => stored.answers
        (0..=1, _) => worlds.pick(edit rng, worlds.all_clean_answers(office.survey))
        else => worlds.random_answers(edit rng, office.survey)
      }

      confirmed = if rng.below(3) == 0 { fields } else { [] }
      body = json.object().put("answers", answers).put("confirmed", confirmed).finish()
      expect chief.put("{path}/forms/{id}", body).status() == office.submit(id, answers, confirmed)
    }
    11..=14 => {
      body = json.object().put("confirmed", fields).finish()
      expect chief.post("{path}/forms/{id}/confirmations", body).status()
        == office.confirm(id, fields)
    }
    15..=17 => {
      (after, limit) = if rng.below(2) == 0 { (Text(id), 1 + rng.below(3)) } else { ("", 500) }
      expect chief.post("{path}/corrections?after={after}&limit={limit}", "").int_at("searched")
        == office.search_page(after, limit)
    }
    20..=27 => send_random_revision(edit rng, chief, path, edit office)
    28..=30 => {
      // This changes only the limit, and the order of the questions.
      var questions = office.survey.questions.map((name, question) => (name, question))
      rng.shuffle(edit questions)
      survey = Survey {
        ..office.survey,
        questions: Map.of_pairs(questions),
        donor_limit: rng.below(4),
      }

      expect chief.put(path, json.encode(survey)).status() == office.put_survey(survey)
    }
    else => match rng.below(4) {
      0 => {
        expect chief.delete("{path}/corrections").status() == 204
        office.withdraw_all()
      }
      kind => {
        var survey = copy office.survey
        match kind {
          1 => survey = worlds.survey_without_ties(edit rng)
          2 => survey.donor_limit = rng.below(4)
          else => _ = survey.rules.swap_remove("r{rng.below(3)}")
        }

        expect chief.put(path, json.encode(survey)).status() == office.put_survey(survey)
      }
    }
  }
}

data Withdrawals is Json { withdrawn: List<Name> = [] }

// Half of these are for a donor, if there is one, and most have the next number.
fn send_random_revision(edit rng: Rng, chief: TestClient, path: Str, edit office: PlainOffice) {
  donors = office.forms.filter_map(form => form.correction?.donor)
  ids = if donors.is_empty() or rng.below(2) == 0 {
    office.forms.map(form => form.id)
  } else {
    donors
  }

  id = worlds.pick(edit rng, ids + [Name("unknown")])
  stored = office.form(id)?.revisions else []
  number = if rng.below(4) == 0 { rng.below(stored.size + 3) } else { stored.size + 1 }

  answers = worlds.random_answers(edit rng, office.survey)
  questions = office.survey.questions.keys()
  names = List.filled_by(1 + rng.below(2), _ => worlds.pick(edit rng, questions))
  var sent = PlainRevision {
    reason: if rng.below(2) == 0 { "call_back" } else { "keying_slip" },
    answers: Map.of(names, name => (name, answers.get(name))),
  }

  if rng.below(16) == 0 { sent.answers["q4"] = "c0" }  // Most surveys have no such question.
  if stored.get(number - 1) is some(used) and rng.below(3) > 0 { sent = used }

  reply = chief.put("{path}/forms/{id}/revisions/{number}", json.encode(sent))
  expect (Int(reply.status()), json.decode<Withdrawals>(reply.body).withdrawn)
    == office.revise(id, number, sent)
}
