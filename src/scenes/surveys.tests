// Storing a survey, and changing its questions and rules.
import json
import tasks
import server/scenarios { anonymous, kill, start }
import ../main { with_server }
import ../samples { answers_of, business, business_json, small_json, small_with }
import ./office { Desk, log_in, no_boats, one_boat, staff, with_four_forms, with_office }

with scenarios

test "the chief stores a survey, and it survives a crash" {
  with_server(() => {
    chief = Desk(log_in("chief"), :business)
    expect chief.survey().status() == 404
    expect chief.store(business_json).status() == 201
    expect chief.store(business_json).status() == 204

    kill()
    start([])
    expect chief.survey().body == json.encode(business())
    expect chief.client.get("/surveys").body == `{"surveys":["2027"]}`
    expect anonymous().get("/surveys").status() == 401
    expect anonymous().get("/surveys/2027").status() == 401
  })
}

test "a survey that isn't stored has no list, report, search or withdrawal" {
  with_office(:small, (chief, _) => {
    unknown = chief.on("t")
    for reply in [unknown.forms(), unknown.report(), unknown.search(), unknown.withdraw_all()] {
      expect reply.status() == 404
    }
  })
}

test "a rule with no `when` always applies, and is the same rule as it's shown" {
  with_server(() => {
    (chief, ann) = staff(:small)
    always = `"rules": {"all pay vat": {"then": {"vat": ["yes"]}},`
    expect chief.store(small_json.replace(`"rules": {`, always)).status() == 201
    _ = ann.submit("D", "fishing one yes")
    _ = ann.submit("F", "retail none no")
    expect ann.statuses() == "D clean, F borrows vat yes from D"

    shown = ann.survey().body
    expect shown.contains(`"all pay vat":{"when":{},"then":{"vat":["yes"]}}`)
    expect chief.store(shown).status() == 204
    expect ann.statuses() == "D clean, F borrows vat yes from D"
  })
}

const contradiction = `"rules": {"everyone fishes from the shore": {"then": {"sector": ["fishing"], "boats": ["none"]}},`

test "a survey with a mistake is refused, and the reply says where it is" {
  (right, wrong, field) = each(
    (`{"sector": ["fishing"]}`, `{"sectr": ["fishing"]}`, "rules.fishers have boats.when.sectr"),
    (`["one", "several"]}}`, `["one", "two"]}}`, "rules.fishers have boats.then.boats"),
    (`{"payroll": ["none"]}`, `{}`, "rules.no staff, no payroll.then"),
    (`["north", "south"]`, `[]`, "questions.island.categories"),
    (`"trust": 8`, `"trust": 0`, "questions.island.trust"),
    (`"island": `, `"boats": `, "questions.boats"),
    (`"rules": {`, contradiction, "rules"),
    (`"donor_limit": 2`, `"donor_limit": -1`, "donor_limit"),
  )

  with_server(() => {
    chief = Desk(log_in("chief"), :business)
    reply = chief.store(business_json.replace(right, wrong))
    expect reply.status() == 400 and reply.text_at("field") == field
    expect chief.survey().status() == 404
  })
}

test "changing a survey withdraws its corrections, and no other survey's" {
  with_office(:business, (chief, ann) => {
    _ = ann.submit("donor", one_boat)
    _ = ann.submit("a", no_boats)
    stricter = business_json.replace(`["one", "several"]}}`, `["several"]}}`)
    expect chief.store(business_json).status() == 204
    for survey in [business_json, stricter] { _ = chief.on("202").store(survey) }
    expect ann.form("a").text_at("status") == "proposed"

    expect chief.store(stricter).status() == 204
    for id in ["a", "donor"] { expect ann.form(id).text_at("status") == "pending" }
  })
}

test "when a question is replaced, forms keep the old answer and are blank on the new one" {
  with_office(:business, (chief, ann) => {
    _ = ann.submit("old", one_boat)
    _ = chief.store(business_json.replace("island", "atoll"))
    expect ann.report().int_at("statuses.pending") == 1
    answers = json.encode(answers_of(one_boat)).replace("island", "atoll")
    _ = ann.put_form("new", "\{\"answers\":{answers}}")
    _ = ann.search()

    form = ann.form("old")
    expect form.json_at("answers") == json.encode(answers_of(one_boat))
    expect form.json_at("correction.changes") == `{"atoll":"south"}`
    expect ann.report().int_at("questions.atoll.needed_repair") == 1
  })
}

test "a form can be sent again after its confirmed category is replaced" {
  with_office(:business, (chief, ann) => {
    expect ann.submit("a", no_boats, confirmed: ["island"]).status() == 201
    expect chief.store(business_json.replace("north", "atoll")).status() == 204
    expect ann.submit("a", no_boats, confirmed: ["island"]).status() == 200

    reply = ann.confirm("a", ["island", "boats"])
    expect reply.status() == 200 and reply.json_at("confirmed") == `["island","boats"]`
  })
}

test "respelling a confirmed category makes its form impossible, until it's put right" {
  with_office(:small, (chief, ann) => {
    _ = ann.submit("F", "fishing one yes", confirmed: ["vat"])
    respelled = small_json.replace(`"yes"`, `"Yes"`)
    expect chief.store(respelled).status() == 204
    expect ann.statuses() == "F pending" and ann.form("F").json_at("invalid_fields") == `["vat"]`
    expect ann.search().status() == 200 and ann.statuses() == "F impossible"

    expect chief.store(small_json).status() == 204 and ann.statuses() == "F clean"
    expect chief.store(respelled).status() == 204
    expect ann.revise("F", 1, "call_back", `{"vat":"Yes"}`).status() == 201
    expect ann.statuses() == "F clean"
  })
}

test "a confirmed question can't be respelled or dropped" {
  with_office(:small, (chief, ann) => {
    _ = ann.submit("D", "fishing one yes")
    _ = ann.submit("F", "fishing none no", confirmed: ["vat"])
    expect ann.statuses() == "D clean, F borrows boats one from D"

    (survey, work) = (ann.survey().body, ann.work_done())
    for changed in [small_with(["VAT"]), small_with([])] {
      reply = chief.store(changed)
      expect reply.status() == 409 and reply.text_at("error") == "confirmed_question"
      expect reply.text_at("field") == "questions.vat"
      expect ann.survey().body == survey and ann.work_done() == work
    }

    // A survey that's bad in itself is refused for that.
    for rule in [`{"then":{"staff":["few"]}}`, `{"then":{"sector":["fishing"],"boats":["none"]}}`] {
      bad = small_with(["VAT"]).replace(`"rules":{`, "\"rules\":\{\"bad\":{rule},")
      expect chief.store(bad).status() == 400
    }
  })
}

test "a call-back keeps its question in its own survey, and other questions come and go" {
  with_office(:small, (chief, ann) => {
    _ = chief.on("t").store(small_json)
    for id in ["s", "t"] {
      expect ann.on(id).submit("F", "fishing one no").status() == 201
    }

    expect ann.revise("F", 1, "call_back", `{"vat":"yes"}`).status() == 201
    expect chief.store(small_with([])).status() == 409
    expect chief.on("t").store(small_with([])).status() == 204
    expect chief.store(small_with(["vat", "online"])).status() == 204
    expect chief.store(small_json).status() == 204
  })
}

test "of a confirmation and the dropping of its question, just one is stored" {
  means = each(0..4)
  with_four_forms((chief, ann) => {
    replies = simulate(only: [], () => tasks.map_index(2, i => {
      if i == 0 { return chief.store(small_with(["VAT"])) }
      match means {
        0 => ann.confirm("F2", ["vat"])
        1 => ann.revise("F2", 1, "call_back", `{"vat":"yes"}`)
        2 => ann.submit("F2", "fishing none no", confirmed: ["vat"])
        else => ann.submit("F5", "fishing none no", confirmed: ["vat"])
      }
    }))

    is_confirmed = ann.listed_forms().any(form => form.confirmed.has("vat"))
    expect ann.survey().contains(`"vat"`) == is_confirmed
    expect replies.map(reply => reply.status())
      == if is_confirmed { [409, [200, 201][means % 2]] } else { [204, 400] }
  })
}
