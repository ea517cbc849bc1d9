// What the scenes in this folder share. Each runs the real server on a simulated network, disk and
// clock.
import json { Json }
import server/scenarios { Reply, TestClient, anonymous, as_user }
import ../main { with_server }
import ../plain_office { PlainForm, PlainReport }
import ../samples { Sample, answers_of }

pub fn try_log_in(name: Str) -> Reply {
  anonymous().post("/login", "name={name}&password={name}+password", :form)
}

pub fn log_in(name: Str) -> TestClient { as_user(name).with_login(try_log_in(name)) }

// Has the chief add an assistant, and returns their id.
pub fn hire(chief: TestClient, name: Str) -> Text {
  account = json.object().put("name", name).put("password", "{name} password").finish()
  chief.post("/assistants", account).text_at("id")
}

pub data Account { id: Text, name: Text }
data AccountList is Json { assistants: List<Account> }

pub fn assistants_of(chief: TestClient) -> List<Account> {
  json.decode<AccountList>(chief.get("/assistants").body).assistants
}

// Someone at work on one survey. Their forms are written as `answers_of` reads them for `sample`.
pub data Desk { client: TestClient, sample: Sample, survey_id: Text }

pub fn Desk.new(client: TestClient, sample: Sample) -> Desk {
  Desk { client, sample, survey_id: sample.id }
}

// The same person, at work on another survey.
pub fn Desk.on(self, survey_id: Str) -> Desk { Desk { ..self, survey_id } }

// Logs the chief in, who hires the assistant Ann. Returns the desks of both.
pub fn staff(sample: Sample) -> (Desk, Desk) {
  chief = log_in("chief")
  _ = hire(chief, "ann")
  (Desk(chief, sample), Desk(log_in("ann"), sample))
}

// Runs a scene with the chief and an assistant, once the sample survey is stored.
pub fn with_office(sample: Sample, scene: fn(Desk, Desk)) {
  with_server(() => {
    (chief, ann) = staff(sample)
    expect chief.store(sample.text).status() == 201
    scene(chief, ann)
  })
}

// The same, once the small survey has four forms.
pub fn with_four_forms(scene: fn(Desk, Desk)) {
  with_office(:small, (chief, ann) => {
    for at, line in ["fishing one no", "fishing none no", "retail none -", "fishing none yes"] {
      expect ann.submit("F{at + 1}", line).status() == 201
    }

    expect ann.statuses()
      == "F1 clean, F2 borrows boats one from F1, F3 borrows vat no from F1, F4 no_donor"
    scene(chief, ann)
  })
}

// Forms of the business survey. The first is clean, and can lend the second a boat.
pub const one_boat = "fishing one many high south"
pub const no_boats = "fishing none few low north"

// Each of a survey's routes has a method.

fn Desk.path(self) -> Text { "/surveys/{@survey_id}" }

pub fn Desk.store(self, survey: Str) -> Reply { @client.put(@path(), survey) }

pub fn Desk.survey(self) -> Reply { @client.get(@path()) }

pub fn Desk.put_form(self, id: Str, body: Str) -> Reply {
  @client.put("{@path()}/forms/{id}", body)
}

pub fn Desk.submit(self, id: Str, line: Str, confirmed: [Str] = []) -> Reply {
  var body = json.object().put("answers", answers_of(line, @sample))
  if not confirmed.is_empty() { body = body.put("confirmed", confirmed) }
  @put_form(id, body.finish())
}

pub fn Desk.form(self, id: Str) -> Reply { @client.get("{@path()}/forms/{id}") }

pub fn Desk.forms(self, query: Str = "") -> Reply { @client.get("{@path()}/forms{query}") }

pub fn Desk.confirm(self, id: Str, fields: [Str]) -> Reply {
  body = json.object().put("confirmed", fields).finish()
  @client.post("{@path()}/forms/{id}/confirmations", body)
}

pub fn Desk.revise(self, id: Str, number: Int, reason: Str, answers: Str) -> Reply {
  body = "\{\"reason\":\"{reason}\",\"answers\":{answers}}"
  @client.put("{@path()}/forms/{id}/revisions/{number}", body)
}

pub fn Desk.search(self, query: Str = "") -> Reply {
  @client.post("{@path()}/corrections{query}", "")
}

pub fn Desk.withdraw_all(self) -> Reply { @client.delete("{@path()}/corrections") }

pub fn Desk.report(self) -> Reply { @client.get("{@path()}/report") }

// The rest read what those show.

data FormList is Json { forms: List<PlainForm> }

pub fn Desk.listed_forms(self, query: Str = "") -> List<PlainForm> {
  json.decode<FormList>(@forms(query).body).forms
}

// Sums up each form, as in "F1 clean, F2 borrows boats one from F1".
pub fn Desk.statuses(self) -> Text {
  @listed_forms()
    .map(form => {
      correction = form.correction else return "{form.id} {form.status}"
      values = correction.changes.map((name, answer) => "{name} {answer}").join(" and ")
      "{form.id} borrows {values} from {correction.donor}"
    })
    .join(", ")
}

// Sums up each question's `needed_repair`, `proposed` and `revised`, as in "boats 2/1/0".
pub fn Desk.repair_counts(self) -> Text {
  questions = json.decode<PlainReport>(@report().body).questions
  questions
    .map((name, count) => "{name} {count.needed_repair}/{count.proposed}/{count.revised}")
    .join(", ")
}

// All that's shown of the forms, and the report.
pub fn Desk.work_done(self) -> Text { @forms().body + @report().body }
