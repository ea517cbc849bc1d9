// Finding corrections, as a form arrives or in a batch.
import json
import tasks
import server/scenarios
import ../checking { Answers }
import ../main { with_server }
import ../samples { add_code, answers_of, business }
import ../survey { Survey }
import ./office { no_boats, one_boat, staff, with_office }

with scenarios

test "a faulty form gets a correction, and keeps its answers" {
  with_office(:business, (_, ann) => {
    _ = ann.submit("donor", one_boat)
    reply = ann.submit("a", no_boats)
    expect reply.text_at("status") == "proposed" and reply.text_at("correction.donor") == "donor"
    expect reply.json_at("correction.changes") == `{"boats":"one"}`
    expect reply.json_at("correction.answers")
      == json.encode(answers_of("fishing one few low north"))
    expect reply.json_at("answers") == json.encode(answers_of(no_boats))

    // Sending it again borrows nothing more.
    expect ann.submit("a", no_boats).body == reply.body
    expect ann.form("donor").int_at("loans") == 1
  })
}

test "a form with no donor names the fields to change, and a corrected form never lends" {
  with_office(:business, (_, ann) => {
    _ = ann.submit("donor", one_boat)
    for id in ["a", "b"] {
      expect ann.submit(id, no_boats).text_at("status") == "proposed"
    }

    reply = ann.submit("c", no_boats)
    expect reply.text_at("status") == "no_donor"
      and reply.json_at("fields_to_change") == `["boats"]`
  })
}

test "a form with two blank codes of 500 categories is corrected" {
  var survey = Survey { ..business(), rules: Map(), donor_limit: 5 }
  add_code(edit survey, "a", categories: 500, follow_ups: 10)
  add_code(edit survey, "b", categories: 500, follow_ups: 10)
  survey.questions.retain((name, _) => not business().questions.has(name))
  all_no: Answers =
    Map.of(survey.questions.keys().filter(name => name.size > 1), name => (name, "no"))
  with_server(() => {
    (chief, ann) = staff(:small)
    expect chief.store(json.encode(survey)).status() == 201
    x = ann.put_form("X", json.object().put("answers", all_no).finish())
    expect x.text_at("status") == "no_donor"
    names = json.decode<List<Text>>(x.json_at("fields_to_change"))
    expect names.map(name => name.trim_chars(ascii_set("0123456789"))) == ["a", "a", "b", "b"]
    expect names.has("a") and names.has("b")

    var d = copy all_no
    for name, answer in json.decode<Answers>(`{"a":"c437","a7":"yes","b":"c12","b2":"yes"}`) {
      d[name] = answer
    }

    _ = ann.put_form("D", json.object().put("answers", d).finish())
    expect chief.withdraw_all().status() == 204
    expect ann.search().status() == 200
    expect ann.statuses() == "D clean, X borrows a c437 and a7 yes and b c12 and b2 yes from D"
  })
}

test "forms that had no donor are searched again, a page at a time" {
  with_office(:business, (_, ann) => {
    for id in ["a", "b", "c"] {
      expect ann.submit(id, no_boats).text_at("status") == "no_donor"
    }

    _ = ann.submit("donor", one_boat)
    expect ann.search("?limit=1").body == `{"searched":1,"proposed":1,"next":"a"}`
    expect ann.search("?limit=2&after=a").body == `{"searched":2,"proposed":1,"next":null}`
    expect ann.search().body == `{"searched":1,"proposed":0,"next":null}`
    expect ann.form("donor").int_at("loans") == 2
  })
}

test "a batch has 1 to 500 forms" {
  with_office(:small, (_, ann) => {
    expect ann.search("?limit=500").status() == 200
    for query in ["?limit=0", "?limit=501"] { expect ann.search(query).status() == 400 }
  })
}

test "the chief can start again, so that early forms get better donors" {
  with_office(:business, (chief, ann) => {
    _ = ann.submit("far", one_boat)
    _ = ann.submit("a", no_boats)
    _ = ann.submit("near", "fishing several few low north")
    expect ann.withdraw_all().status() == 403
    expect chief.withdraw_all().status() == 204
    _ = ann.search()
    expect ann.form("a").text_at("correction.donor") == "near"
  })
}

// With `only: []` there are no faults, and just the order of the server's tasks changes.
test "forms that arrive together don't overdraw a donor, and use the next one" {
  with_office(:business, (_, ann) => {
    _ = ann.submit("near", "fishing one few low north")
    _ = ann.submit("far", one_boat)
    replies = simulate(only: [], () => tasks.map_index(5, i => ann.submit("{i}", no_boats)))
    expect replies.all(reply => reply.status() == 201)
    expect replies.count(reply => reply.text_at("status") == "proposed") == 4
    expect replies.count(reply => reply.text_at("status") == "no_donor") == 1
    for id in ["near", "far"] { expect ann.form(id).int_at("loans") == 2 }
  })
}

test "a search that races with starting again doesn't count the withdrawn loans" {
  with_office(:business, (chief, ann) => {
    _ = ann.submit("near", "fishing several few low north")
    _ = ann.submit("far", one_boat)
    for id in ["a", "b"] { _ = ann.submit(id, no_boats) }  // These use up "near".
    replies = simulate(only: [], () => tasks.map_index(2, i => {
      if i == 0 { ann.submit("c", no_boats) } else { chief.withdraw_all() }
    }))

    expect replies.map(reply => reply.status()) == [201, 204]

    // Whichever came first, nothing is now borrowed from "far".
    expect ann.form("far").int_at("loans") == 0
  })
}

test "a batch that a confirmation overtakes may end early, and its `next` loses no form" {
  set_time_limit(120s)
  with_office(:business, (chief, ann) => {
    for id in ["a", "b", "c"] { _ = ann.submit(id, no_boats) }
    for id in ["d", "e"] { _ = ann.submit(id, one_boat) }
    replies = simulate(only: [], () => tasks.map_index(2, i => {
      if i == 0 { chief.search() } else { ann.confirm("b", ["boats"]) }
    }))

    expect replies.map(reply => reply.status()) == [200, 200]
    if replies[0].json_at("next") != "null" {
      expect replies[0].body == `{"searched":1,"proposed":1,"next":"a"}`
      expect chief.search("?after=a").json_at("next") == "null"
    }

    expect ann.listed_forms().map(form => form.status)
      == ["proposed", "no_donor", "proposed", "clean", "clean"]
  })
}
