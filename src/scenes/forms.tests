// Submitting and listing forms.
import tasks
import server/scenarios { kill, start }
import ./office { no_boats, one_boat, with_office }

with scenarios

test "a submitted form is checked against the rules" {
  with_office(:business, (_, ann) => {
    clean = ann.submit("a", "fishing one few low north")
    expect clean.status() == 201 and clean.text_at("status") == "clean"

    faulty = ann.submit("b", "fishing none few low -")
    expect faulty.status() == 201 and faulty.text_at("status") != "clean"
    expect faulty.json_at("broken_rules") == `["fishers have boats"]`
    expect faulty.json_at("invalid_fields") == `["island"]`
    expect ann.form("b").body == faulty.body
  })
}

test "answers are kept as they were written, and can't be replaced" {
  with_office(:business, (chief, ann) => {
    answers = `{"staff":" Few ","sector":"pêche \"côtière\"","boats":""}`
    for status in [201, 200] {
      expect ann.put_form("a", "\{\"answers\":{answers}}").status() == status
    }

    expect chief.submit("a", "fishing one few low north").status() == 409
    kill()
    start([])
    expect ann.form("a").json_at("answers") == answers
  })
}

test "a form that the survey can't hold as it was sent is refused" {
  body = each(
    `{"answers":{"boat":"one"}}`,
    `{"answers":{"boats":"one","boats":"none"}}`,
    `{"answers":{"boats":1}}`,
  )

  with_office(:business, (_, ann) => {
    expect ann.put_form("a", body).status() == 400
    expect ann.form("a").status() == 404
    expect ann.on("2028").put_form("a", `{"answers":{}}`).status() == 404
  })
}

test "forms are listed a page at a time, and by status" {
  with_office(:business, (_, ann) => {
    for id in ["c", "a", "d"] { _ = ann.submit(id, "retail none few low north") }
    _ = ann.submit("b", "fishing none few low north")
    expect ann.forms().int_at("forms.size") == 4

    first = ann.forms("?status=clean&limit=2")
    expect first.text_at("forms.0.id") == "a" and first.text_at("forms.1.id") == "c"
    last = ann.forms("?status=clean&limit=2&from={first.text_at("next")}")
    expect last.text_at("forms.0.id") == "d" and last.json_at("next") == "null"
  })
}

test "a page has 1 to 200 forms, and only a real status can be asked for" {
  with_office(:small, (_, ann) => {
    expect ann.forms("?limit=200").status() == 200
    for query in ["?limit=0", "?limit=201", "?status=dirty"] {
      expect ann.forms(query).status() == 400
    }
  })
}

// This runs many times, each with a different fault inside `simulate`: a crash, a power loss, a
// full disk or a failed sync, at each write and sync in turn.
test "whatever fails, an acknowledged form is kept and a retry doesn't borrow twice" {
  with_office(:business, (_, ann) => {
    _ = ann.submit("donor", one_boat)
    replies = simulate(() => tasks.map_index(3, i => ann.submit("{i}", no_boats)))
    for i, reply in replies {
      if reply.end is :status(201) { expect ann.form("{i}").body == reply.body }
    }

    // A client that got no reply can't tell if its form was saved, so it sends it again.
    retries = tasks.map_index(3, i => ann.submit("{i}", no_boats))
    expect retries.map(reply => reply.text_at("status")).sorted()
      == ["no_donor", "proposed", "proposed"]
    expect ann.form("donor").int_at("loans") == 2
  })
}
