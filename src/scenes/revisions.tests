// Recording call-backs and keying slips.
import json { Json }
import tasks
import server/scenarios { Reply, anonymous, kill, start, wait }
import ../checking { Answers }
import ../revision { Revision }
import ../samples { answers_of, small_json }
import ./office { Desk, assistants_of, with_four_forms, with_office }

with scenarios

data History { answers: Answers, current_answers: Answers?, revisions: List<Revision> = [] }
data Histories is Json { forms: List<History> }

fn Desk.histories(self) -> List<History> { json.decode<Histories>(@forms().body).forms }

test "call-backs and keying slips revise forms, and the corrections follow" {
  with_four_forms((chief, ann) => {
    // A call-back makes F2 clean, and then it lends.
    called = ann.revise("F2", 1, "call_back", `{"boats":"several"}`)
    expect called.status() == 201 and called.json_at("withdrawn") == "[]"
    expect called.json_at("answers") == json.encode(answers_of("fishing none no", :small))
    expect called.json_at("current_answers")
      == json.encode(answers_of("fishing several no", :small))
    expect called.json_at("confirmed") == `["boats"]` and called.text_at("status") == "clean"
    expect called.int_at("revisions.size") == 1 and called.text_at("revisions.0.by") == "ann"
    expect ann.form("F1").int_at("loans") == 1
    expect ann.statuses() == "F1 clean, F2 clean, F3 borrows vat no from F1, F4 no_donor"
    expect ann.search().status() == 200
    expect ann.statuses().ends_with("F4 borrows boats several from F2")

    // Nothing overwrites it.
    again = ann.revise("F2", 1, "call_back", `{"boats":"several"}`)
    expect again.status() == 200 and again.json_at("revisions") == called.json_at("revisions")
    for number in [1, 3] {
      expect ann.revise("F2", number, "call_back", `{"boats":"one"}`).status() == 409
    }

    resent = ann.submit("F2", "fishing none no")
    expect resent.status() == 200 and resent.text_at("status") == "clean"
    expect ann.submit("F2", "fishing several no").status() == 409

    // F3's correction lasts as long as F1 has the value that it borrows.
    slip = ann.revise("F1", 1, "keying_slip", `{"boats":"several"}`)
    expect slip.json_at("confirmed") == "[]" and slip.json_at("withdrawn") == "[]"
    expect ann.statuses().starts_with("F1 clean, F2 clean, F3 borrows vat no from F1")
    expect ann.submit("F1", "fishing one no", confirmed: ["boats"]).status() == 409
    second_slip = ann.revise("F1", 2, "keying_slip", `{"vat":"yes"}`)
    expect second_slip.json_at("withdrawn") == `["F3"]` and second_slip.int_at("loans") == 0
    expect ann.statuses().contains("F3 pending")
    expect ann.search().status() == 200
    expect ann.statuses().contains("F3 borrows vat yes from F1")

    // Only a call-back changes a confirmed answer.
    expect ann.revise("F2", 2, "keying_slip", `{"boats":"one"}`).status() == 409
    called_again = ann.revise("F2", 2, "call_back", `{"boats":"none"}`)
    expect called_again.status() == 201 and called_again.json_at("withdrawn") == `["F4"]`
    expect called_again.text_at("status") == "no_donor"
    expect called_again.json_at("fields_to_change") == `["sector"]`
    expect ann.repair_counts() == "sector 1/0/0, boats 1/0/1, vat 2/1/1"

    // A form that isn't clean lends nothing, not even the answers that it still has.
    blanked = ann.revise("F1", 3, "keying_slip", `{"boats":null}`)
    expect blanked.text_at("status") == "no_donor" and blanked.json_at("withdrawn") == `["F3"]`
    expect blanked.json_at("current_answers") == json.encode(answers_of("fishing - yes", :small))
    expect ann.revise("F3", 1, "call_back", `{"vat":"yes"}`).text_at("status") == "clean"
    expect ann.search().status() == 200
    expect ann.statuses() == "F1 no_donor, F2 borrows sector retail from F3, F3 clean, F4 no_donor"
    expect ann.repair_counts() == "sector 1/1/0, boats 2/0/1, vat 2/0/2"

    // The revisions outlast their author, a change to the survey and a crash.
    kept = chief.histories()
    expect chief.client.delete("/assistants/{assistants_of(chief.client)[0].id}").status() == 204
    _ = chief.store(small_json.replace(`"trust": 5`, `"trust": 6`))
    kill()
    start([])
    expect chief.histories() == kept and kept[0].revisions[2].by == "ann"
    expect chief.statuses() == "F1 pending, F2 pending, F3 clean, F4 pending"
  })
}

test "a revision is shown as it was sent, and only a revised form shows any" {
  with_four_forms((chief, ann) => {
    wait(1h)
    sent = `{"vat":null,"boats":" Two "}`
    reply = chief.revise("F2", 1, "keying_slip", sent)
    at = reply.text_at("revisions.0.at")
    expect at.starts_with("2027-03-01T10:0") and at.ends_with("Z")
    expect reply.json_at("revisions")
      == `[{"number":1,"reason":"keying_slip","answers":`
        + "{sent},\"by\":\"chief\",\"at\":\"{at}\"}]"
    expect reply.json_at("invalid_fields") == `["boats","vat"]`
    expect reply.body == ann.form("F2").body.trim_suffix("}") + `,"withdrawn":[]}`

    expect ann.form("F1").body
      == `{"id":"F1","answers":{"sector":"fishing","boats":"one","vat":"no"},"confirmed":[],`
        + `"status":"clean","invalid_fields":[],"broken_rules":[],"loans":2}`
  })
}

test "a refused revision stores nothing, and a form has up to fifty" {
  with_four_forms((_, ann) => {
    before = ann.forms().body
    bad_bodies: List<(Text, Text)> = [
      ("call_back", `{"vat":"no","boats":"two"}`),
      ("call_back", `{"boats":null}`),
      ("call_back", `{"staff":"few"}`),
      ("keying_slip", `{"staff":"few"}`),
      ("keying_slip", `{"staff":null}`),
      ("keying_slip", `{"vat":"no","vat":null}`),
      ("keying_slip", json.object().put("sector", "x".repeat(201)).finish()),
      ("keying_slip", `{}`),
      ("guess", `{"vat":"no"}`),
    ]

    for (reason, answers) in bad_bodies {
      expect ann.revise("F4", 1, reason, answers).status() == 400
    }

    good = `{"vat":"yes"}`
    expect ann.revise("F9", 1, "keying_slip", good).status() == 404
    expect Desk(anonymous(), :small).revise("F4", 1, "keying_slip", good).status() == 401
    for number in [Int.min_value(), -1, 0, 2, 51, Int.max_value()] {
      expect ann.revise("F4", number, "keying_slip", good).status() == 409
    }

    expect ann.forms().body == before

    for number in 1..=50 {
      expect ann.revise("F4", number, "keying_slip", good).status() == 201
    }

    expect ann.revise("F4", 51, "keying_slip", good).status() == 409
    expect ann.revise("F4", 50, "keying_slip", good).status() == 200
  })
}

fn conflict_of(reply: Reply) -> Text {
  expect reply.status() == 409
  reply.text_at("error")
}

test "each conflict with a stored form has its own code" {
  with_office(:small, (_, ann) => {
    expect ann.submit("F", "fishing one no", confirmed: ["sector"]).status() == 201
    expect conflict_of(ann.submit("F", "fishing one yes")) == "already_submitted"

    vat = `{"vat":"yes"}`
    expect conflict_of(ann.revise("F", 2, "keying_slip", vat)) == "wrong_revision"
    slip = ann.revise("F", 1, "keying_slip", `{"sector":"retail"}`)
    expect conflict_of(slip) == "confirmed" and slip.text_at("field") == "answers.sector"

    for number in 1..=50 {
      expect ann.revise("F", number, "keying_slip", vat).status() == 201
    }

    expect conflict_of(ann.revise("F", 51, "keying_slip", vat)) == "too_many_revisions"
    resent = ann.submit("F", "fishing one no", confirmed: ["vat"])
    expect conflict_of(resent) == "revised" and resent.text_at("field") == "confirmed.vat"
  })
}

test "a stored revision can be sent again, whatever has changed since" {
  with_four_forms((chief, ann) => {
    first = ann.revise("F1", 1, "keying_slip", `{"boats":"several","vat":"yes"}`)
    expect first.json_at("withdrawn") == `["F2","F3"]`
    _ = ann.revise("F1", 2, "call_back", `{"boats":"one"}`)
    _ = chief.store(small_json.replace(`"vat"`, `"tax"`))
    kept = ann.histories()

    again = chief.revise("F1", 1, "keying_slip", `{"vat":"yes","boats":"several"}`)
    expect again.status() == 200 and again.json_at("withdrawn") == "[]"
    expect again.text_at("status") == "no_donor"  // It was pending, so it's searched.
    expect ann.revise("F1", 2, "keying_slip", `{"boats":"one"}`).status() == 409
    expect ann.histories() == kept
  })
}

test "of two revisions with the same number, just one is stored" {
  with_four_forms((chief, ann) => {
    replies = simulate(only: [], () => tasks.map_index(2, i => {
      if i == 0 { return ann.revise("F2", 1, "call_back", `{"boats":"one"}`) }
      chief.revise("F2", 1, "call_back", `{"boats":"several"}`)
    }))

    expect replies.map(reply => reply.status()).sorted() == [201, 409]
    winner = replies[if replies[0].status() == 201 { 0 } else { 1 }]
    expect ann.form("F2").json_at("revisions") == winner.json_at("revisions")
    expect winner.int_at("revisions.size") == 1
  })
}

// F4 is about to borrow its boats from F5. Each outcome is that of the search going first or
// second.
test "a revision that races with a search leaves no correction on a replaced answer" {
  (id, answers, if_withdrawn, otherwise) = each(
    ("F5", `{"boats":"several"}`, "F4 pending", "F4 borrows boats several from F5"),
    ("F5", `{"vat":null}`, "F4 pending", "F4 no_donor"),
    ("F5", `{"vat":"no"}`, "never", "F4 borrows boats one from F5"),
    ("F4", `{"boats":"several"}`, "never", "F4 clean"),
    ("F4", `{"vat":null}`, "never", "F4 borrows boats one and vat yes from F5"),
  )

  set_time_limit(120s)
  with_four_forms((chief, ann) => {
    _ = ann.submit("F5", "fishing one yes")
    replies = simulate(only: [], () => tasks.map_index(2, i => {
      if i == 0 { return chief.search() }
      ann.revise(id, 1, "keying_slip", answers)
    }))

    expect replies.map(reply => reply.status()) == [200, 201]
    is_withdrawn = replies[1].json_at("withdrawn") == `["F4"]`
    expect ann.statuses().contains(", {if is_withdrawn { if_withdrawn } else { otherwise }},")
  })
}

test "whatever fails, a revision is stored once, together with its withdrawals" {
  set_time_limit(120s)
  with_four_forms((_, ann) => {
    before = ann.forms().body
    reply = simulate(() => ann.revise("F1", 1, "keying_slip", `{"vat":null}`))
    is_stored = not ann.histories()[0].revisions.is_empty()
    if is_stored {
      expect ann.statuses().ends_with("F2 pending, F3 pending, F4 no_donor")
    } else {
      expect reply.end is not :status(201) and ann.forms().body == before
    }

    retry = ann.revise("F1", 1, "keying_slip", `{"vat":null}`)
    expect retry.status() == if is_stored { 200 } else { 201 }
    expect retry.int_at("revisions.size") == 1
    expect ann.statuses() == "F1 no_donor, F2 pending, F3 pending, F4 no_donor"
  })
}
