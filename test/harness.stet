// What the scripts share to run the built server, and to call it.
//
// A script is run in an empty folder, with the program's path in PROGRAM, a free port in PORT, and
// its address in URL.
import exec
import json { Json }
import settings
import web

data Login is Json { name: Text, password: Text }
data Session is Json { token: Text }
pub data Question { categories: List<Text>, trust: Int }
pub data Rule { when: Map<Text, List<Text>>, then: Map<Text, List<Text>> }
pub data Survey is Json { questions: Map<Text, Question>, rules: Map<Text, Rule>, donor_limit: Int }
pub data Submission is Json { answers: Map<Text, Text> }
pub data Revision is Json { reason: Text, answers: Map<Text, Text> }
pub data Correction { donor: Text, changes: Map<Text, Text> }

pub data Form is Json {
  status: Text,
  fields_to_change: List<Text> = [],
  correction: Correction? = none,
  revisions: List<Revision> = [],
  withdrawn: List<Text> = [],
}

data Progress is Json { proposed: Int, next: Text? }
pub data Repairs { needed_repair: Int, proposed: Int, revised: Int }
pub data Report is Json { statuses: Map<Text, Int>, questions: Map<Text, Repairs> }

// Starts the server, and waits until it says that it's ready.
pub fn start() -> exec.Child {
  program = settings.program("PROGRAM") else panic("PROGRAM isn't set")
  options = exec.Start {
    output: :pipe,
    env: [
      exec.Variable { name: "CHIEF_NAME", value: "chief" },
      exec.Variable { name: "CHIEF_PASSWORD", value: "a long password" },
    ],
    overrides: exec.any_environment(),
  }

  :started(server) = exec.start(program, options) else panic("the server didn't start")
  if Exec.stream(server, :output)?.next() is none { panic("the server didn't start") }
  server
}

pub fn address() -> Url { settings.url("URL") else panic("URL isn't set") }

pub fn new_token() -> Text {
  login = Login { name: "chief", password: "a long password" }
  web.Client { site: web.site(address()) }.post_json<Session>("/login", json.encode(login)).token
}

// Returns a client for the chief. It waits as long as a request may take.
pub fn log_in() -> web.Client {
  url = address()
  web.Client { site: web.site(url), timeout: 2m, auth: web.bearer_from_secret(new_token(), url) }
}

pub fn put(api: web.Client, path: Url, body: Str) -> web.Response {
  api.request(path, web.Request { method: "PUT", body: :json(body) })
}

pub fn search_backlog(api: web.Client, survey_id: Str) {
  var after = ""
  loop {
    progress = api.post_json<Progress>("/surveys/{survey_id}/corrections?after={after}", `{}`)
    after = progress.next else break
  }
}

pub fn search_afresh(api: web.Client, survey_id: Str) {
  _ = api.request("/surveys/{survey_id}/corrections", web.Request { method: "DELETE" })
  search_backlog(api, survey_id)
}

pub fn yes_or_no() -> Question { Question { categories: ["yes", "no"], trust: 5 } }

// Has 999 rules that are as large as they may be, on q0 to q197, and one that fishers have boats.
pub fn large_rules() -> Survey {
  var survey = Survey { questions: Map(), rules: Map(), donor_limit: 5 }
  for q in 0..198 { survey.questions["q{q}"] = yes_or_no() }
  survey.questions["sector"] = Question { categories: ["fishing", "retail"], trust: 9 }
  survey.questions["boats"] = Question { categories: ["none", "one", "several"], trust: 3 }
  for n in 0..999 {
    survey.rules["r{n}"] = Rule { when: twenty_from(n, "yes"), then: twenty_from(n + 20, "yes") }
  }

  survey.rules["boats"] = Rule {
    when: Map.of_pairs([("sector", ["fishing"])]),
    then: Map.of_pairs([("boats", ["one", "several"])]),
  }

  survey
}

pub fn twenty_from(first: Int, category: Str) -> Map<Text, List<Text>> {
  Map.of_pairs(List.filled_by(20, at => ("q{(first + at) % 198}", List.filled(1, Text(category)))))
}

// A form that gives one answer to all of q0 to q197.
pub fn throughout(answer: Str, sector: Str, boats: Str?) -> Text {
  var answers = Map.of_pairs(List.filled_by(198, q => ("q{q}", Text(answer))))
  answers["sector"] = sector
  if boats is some(given) { answers["boats"] = given }
  json.encode(Submission { answers })
}

// The form is in the survey "s", and has to borrow just these boats from this donor.
pub fn check_borrows(api: web.Client, id: Str, boats: Str, donor: Str) {
  correction = api.get_json<Form>("/surveys/s/forms/{id}").correction
    else panic("an easy form wasn't corrected")
  if correction.donor != donor or correction.changes != Map.of_pairs([("boats", Text(boats))]) {
    panic("an easy form has the wrong correction")
  }
}
