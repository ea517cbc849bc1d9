// These tests run the real server on a simulated network, disk and clock.
import json { Json }
import random { Rng }
import tasks
import server/access_test { Customer }
import server/request_search
import server/scenarios { Reply, TestClient, anonymous, as_user, kill, set_disk_fault, start, wait }
import server/two_worlds
import ./plain_office { PlainForm, PlainOffice, PlainReport, PlainRevision }
import ./samples { add_code, answers_of, business, business_json, small_json }
import ./scenes/office { assistants_of, hire, log_in, try_log_in }
import ./survey { Name, Survey }
import ./worlds

pub fn with_server(scenario: fn()) {
  scenarios.run(main, settings: ["CHIEF_NAME=chief", "CHIEF_PASSWORD=chief password"], scenario)
}

// Runs a scene with the chief and an assistant, once the sample survey is stored as "2027".
fn with_office(scene: fn(TestClient, TestClient)) {
  with_server(() => {
    chief = log_in("chief")
    _ = hire(chief, "ann")
    expect chief.put("/surveys/2027", business_json).status() == 201
    scene(chief, log_in("ann"))
  })
}

fn submit(client: TestClient, id: Str, line: Str) -> Reply {
  client.put("/surveys/2027/forms/{id}", json.object().put("answers", answers_of(line)).finish())
}

fn get_form(client: TestClient, id: Str) -> Reply { client.get("/surveys/2027/forms/{id}") }

// Runs a scene in which nothing has started yet. `earlier` stands in for `main` until a start has
// BUILD=new.
pub fn with_upgrade<E: Shown>(earlier: concurrent fn() fails E, scene: fn()) {
  scenarios.run(
    () => {
      if Env.get("BUILD") != "old" { return main() }
      earlier() catch e { panic("{e}") }
      0
    },
    autostart: false,
    settings: ["BUILD=old"],
    scene,
  )
}

// Starts as earlier releases did, which added a chief beside any others.
pub fn main_that_adds_chiefs() {
  with saved_state.Store = database.open() {
    members.add_admin_from_env("CHIEF_NAME", "CHIEF_PASSWORD", database, role: chief_role)
    config = http.Config { staff_role: chief_role }
    http.serve(
      "127.0.0.1",
      scenarios.port,
      config,
      sign_in,
      http.coded_errors,
      add_routes,
      store: database.upkeep(),
    )
  }
}

const one_boat = "fishing one many high south"
const no_boats = "fishing none few low north"

fn confirm(client: TestClient, id: Str, field: Str) -> Reply {
  body = json.object().put("confirmed", [field][..]).finish()
  client.post("/surveys/2027/forms/{id}/confirmations", body)
}

// The next two tests find each route by themselves, and start from the requests that this sends.
fn set_up_office(name: Str) -> Customer {
  chief = log_in("chief")
  _ = hire(chief, name)
  leaver_id = hire(chief, "{name}_leaver")
  (assistant, leaver) = (log_in(name), log_in("{name}_leaver"))
  _ = chief.put("/surveys/2027", business_json)
  two_conditions = `["one", "several"], "island": ["south"]}}`
  _ = chief.put("/surveys/2028", business_json.replace(`["one", "several"]}}`, two_conditions))
  _ = submit(leaver, "{name}-early", no_boats)
  _ = submit(assistant, "{name}-donor", one_boat)
  _ = assistant.post("/surveys/2027/corrections", "")
  _ = submit(assistant, "{name}-late", no_boats)
  _ = confirm(assistant, "{name}-late", "boats")
  confirmed = `{"answers":{"sector":"fishing","boats":"none"},"confirmed":["sector","boats"]}`
  _ = assistant.put("/surveys/2027/forms/{name}-confirmed", confirmed)
  for at, reason in ["keying_slip", "call_back"] {
    revision =
      `{"reason":"REASON","answers":{"boats":"several","staff":"few"}}`.replace("REASON", reason)
    _ = assistant.put("/surveys/2027/forms/{name}-donor/revisions/{at + 1}", revision)
  }

  _ = chief.delete("/assistants/{leaver_id}")
  Customer {
    people: [assistant],
    staff: [chief],
    staff_only: [
      "/assistants/*",
      "PUT /surveys/:survey_id",
      "DELETE /surveys/:survey_id/corrections",
    ],
    refused: [(leaver, "/surveys/*")],
  }
}

// The office shares all of its data, so this is about strangers and the chief's own routes.
test "each route lets in only those that it should" with scenarios {
  set_time_limit(5m)
  access_test.run(with_server, set_up_office, [:shared("/*")])
}

// This fails if a generated request breaks a rule in state.stet, causes a panic or gets a 500.
test "no sequence of requests breaks a rule" (seed: request_search.Seed) with scenarios {
  set_time_limit(120s)
  request_search.run(with_server, seed, set_up_office)
}

test "a stranger gets nothing from any of a survey's routes" with scenarios {
  with_office((_, ann) => {
    _ = submit(ann, "a", no_boats)
    for path in ["", "/forms", "/forms/a", "/report"] {
      expect anonymous().get("/surveys/2027{path}").status() == 401
    }

    expect submit(anonymous(), "b", no_boats).status() == 401
    expect confirm(anonymous(), "a", "boats").status() == 401
    expect anonymous().post("/surveys/2027/corrections", "").status() == 401
  })
}

test "a stranger or a removed assistant can't tell that a form exists" with scenarios {
  two_worlds.run(with_server, pair => {
    chief = log_in("chief")
    leaver_id = hire(chief, "leaver")
    leaver = log_in("leaver")
    _ = chief.put("/surveys/2027", business_json)
    _ = submit(leaver, "donor", one_boat)
    _ = chief.delete("/assistants/{leaver_id}")
    _ = pair.secretly(
      owner: chief,
      outsiders: [leaver, anonymous()],
      () => submit(chief, "a", no_boats),
    )

    pair.also_get(["/surveys/2027/forms?status=proposed"])
  })
}

// The two surveys use the same ids for their forms, and one's id begins with the other's.
test "the server agrees with a plain model after each of many random requests" (seed: u64)
    with scenarios {
  set_time_limit(120s)
  with_server(() => {
    chief = log_in("chief")
    paths = ["/surveys/20", "/surveys/2027"]
    var rng = random.new(seed), offices = List<PlainOffice>()
    for path in paths {
      offices.push(PlainOffice { survey: worlds.survey_without_ties(edit rng) })
      expect chief.put(path, json.encode(offices[offices.size - 1].survey)).status() == 201
    }

    for _ in 0..78 {
      chosen = if rng.below(4) == 0 { 0 } else { 1 }
      send_random_request(edit rng, chief, paths[chosen], edit offices[chosen])
      for at, path in paths {
        expect listed_forms(chief, "{path}/forms") == offices[at].listed()
        expect json.decode<PlainReport>(chief.get("{path}/report").body) == offices[at].report()
      }
    }

    kill()
    start([])
    for at, path in paths {
      for status in plain_office.statuses {
        expect listed_forms(chief, "{path}/forms?status={status}")
          == offices[at].listed().filter(form => form.status == status)
      }
    }
  })
}

data FormList is Json { forms: List<PlainForm> }

fn listed_forms(client: TestClient, path: Str) -> List<PlainForm> {
  json.decode<FormList>(client.get(path).body).forms
}

// Sends it to both the server and the model, and compares their replies.
fn send_random_request(edit rng: Rng, chief: TestClient, path: Str, edit office: PlainOffice) {
  id = Name("{rng.below(16)}")
  fields = office.survey.questions.keys().filter(_ => rng.below(4) == 0)
  match rng.below(31) {
    0..=10 => {
      answers = match (rng.below(6), office.form(id)) {
        (0..=3, some(stored)) => stored.answers
        (0..=1, _) => worlds.pick(edit rng, worlds.all_clean_answers(office.survey))
        else => worlds.random_answers(edit rng, office.survey)
      }

      confirmed = if rng.below(3) == 0 { fields } else { [] }
      body = json.object().put("answers", answers).put("confirmed", confirmed).finish()
      expect chief.put("{path}/forms/{id}", body).status() == office.submit(id, answers, confirmed)
    }
    11..=14 => {
      body = json.object().put("confirmed", fields).finish()
      expect chief.post("{path}/forms/{id}/confirmations", body).status()
        == office.confirm(id, fields)
    }
    15..=17 => {
      (after, limit) = if rng.below(2) == 0 { (Text(id), 1 + rng.below(3)) } else { ("", 500) }
      expect chief.post("{path}/corrections?after={after}&limit={limit}", "").int_at("searched")
        == office.search_page(after, limit)
    }
    20..=27 => send_random_revision(edit rng, chief, path, edit office)
    28..=30 => {
      // This changes only the limit, and the order of the questions.
      var questions = office.survey.questions.map((name, question) => (name, question))
      rng.shuffle(edit questions)
      survey = Survey {
        ..office.survey,
        questions: Map.of_pairs(questions),
        donor_limit: rng.below(4),
      }

      expect chief.put(path, json.encode(survey)).status() == office.put_survey(survey)
    }
    else => match rng.below(4) {
      0 => {
        expect chief.delete("{path}/corrections").status() == 204
        office.withdraw_all()
      }
      kind => {
        var survey = copy office.survey
        match kind {
          1 => survey = worlds.survey_without_ties(edit rng)
          2 => survey.donor_limit = rng.below(4)
          else => _ = survey.rules.swap_remove("r{rng.below(3)}")
        }

        expect chief.put(path, json.encode(survey)).status() == office.put_survey(survey)
      }
    }
  }
}

data Withdrawals is Json { withdrawn: List<Name> = [] }

// Half of these are for a donor, if there is one, and most have the next number.
fn send_random_revision(edit rng: Rng, chief: TestClient, path: Str, edit office: PlainOffice) {
  donors = office.forms.filter_map(form => form.correction?.donor)
  ids = if donors.is_empty() or rng.below(2) == 0 {
    office.forms.map(form => form.id)
  } else {
    donors
  }

  id = worlds.pick(edit rng, ids + [Name("unknown")])
  stored = office.form(id)?.revisions else []
  number = if rng.below(4) == 0 { rng.below(stored.size + 3) } else { stored.size + 1 }

  answers = worlds.random_answers(edit rng, office.survey)
  questions = office.survey.questions.keys()
  names = List.filled_by(1 + rng.below(2), _ => worlds.pick(edit rng, questions))
  var sent = PlainRevision {
    reason: if rng.below(2) == 0 { "call_back" } else { "keying_slip" },
    answers: Map.of(names, name => (name, answers.get(name))),
  }

  if rng.below(16) == 0 { sent.answers["q4"] = "c0" }  // Most surveys have no such question.
  if stored.get(number - 1) is some(used) and rng.below(3) > 0 { sent = used }

  reply = chief.put("{path}/forms/{id}/revisions/{number}", json.encode(sent))
  expect (Int(reply.status()), json.decode<Withdrawals>(reply.body).withdrawn)
    == office.revise(id, number, sent)
}
