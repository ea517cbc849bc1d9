// Runs the built server at its largest sizes, with real sockets and files: 200 questions, 1,000
// rules and 10,000 forms, and a form with 50 revisions of every answer.
import exec
import json
import tasks
import unix
import web
import ./harness {
  Form, Question, Repairs, Report, Revision, Rule, Submission, Survey, put, search_backlog,
}

const question_count = 200
const form_count = 10_000
const faulty_count = 600
const assistant_count = 3

// The questions are in a ring. After the category c, the next answer mustn't be c + 1, of 5.
fn largest_survey() -> Survey {
  var survey = Survey { questions: Map(), rules: Map(), donor_limit: 1 }
  for q in 0..question_count {
    categories = List.filled_by(if q == 0 { 1_000 } else { 5 }, c => "c{c}")
    survey.questions["q{q}"] = Question { categories, trust: if is_doubtful(q) { 1 } else { 9 } }
    for c in 0..5 {
      allowed = List.filled_by(4, step => "c{(c + 2 + step) % 5}")
      survey.rules["r{q}-{c}"] = Rule {
        when: Map.of_pairs([("q{q}", ["c{c}"])]),
        then: Map.of_pairs([("q{(q + 1) % question_count}", allowed)]),
      }
    }
  }

  survey
}

fn is_doubtful(question: Int) -> Bool { question % 20 == 10 }

// A clean form gives one answer throughout. A faulty one breaks a rule at each doubtful question.
fn form(number: Int) -> Text {
  var answers = Map<Text, Text>()
  for q in 0..question_count {
    slip = if number >= form_count - faulty_count and is_doubtful(q) { 1 } else { 0 }
    answers["q{q}"] = "c{(number + slip) % 5}"
  }

  json.encode(Submission { answers })
}

fn submit(api: web.Client, number: Int) -> Form {
  json.decode<Form>(put(api, "/surveys/big/forms/{number}", form(number)).body)
}

// Gives every question the same answer, which makes the form clean.
fn call_back(api: web.Client, form_id: Str, number: Int, category: Int) -> Form {
  answers = Map.of_pairs(List.filled_by(question_count, q => ("q{q}", "c{category % 5}")))
  body = json.encode(Revision { reason: "call_back", answers })
  json.decode<Form>(put(api, "/surveys/big/forms/{form_id}/revisions/{number}", body).body)
}

// Revises a donor as often as it may be, which ends at its original answers. Then it phones every
// faulty form during a search.
fn check_revisions(api: web.Client) {
  first_faulty = form_count - faulty_count
  borrower = api.get_json<Form>("/surveys/big/forms/{first_faulty}")
  donor = borrower.correction?.donor else panic("a form wasn't repaired")
  for number in 1..=50 {
    revised = call_back(api, donor, number, first_faulty + number)
    if revised.revisions.size != number { panic("a revision is lost") }
    expected: List<Text> = if number == 1 { ["{first_faulty}"] } else { [] }
    if revised.withdrawn != expected { panic("the wrong corrections were withdrawn") }
  }

  _ = api.request("/surveys/big/corrections", web.Request { method: "DELETE" })
  _ = tasks.all(
    () => search_backlog(api, "big"),
    () => {
      for number in first_faulty..form_count { _ = call_back(api, "{number}", 1, number) }
    },
  )

  report = api.get_json<Report>("/surveys/big/report")
  if report.statuses["clean"] != form_count { panic("a call-back left its form unclean") }
  for q in 0..question_count {
    expected = if is_doubtful(q) { faulty_count } else { 0 }
    if report.questions["q{q}"]
        != Repairs { needed_repair: expected, proposed: 0, revised: expected } {
      panic("the report is wrong about the revisions of q{q}")
    }
  }
}

// Returns the report under the new limit.
fn set_limit(api: web.Client, donor_limit: Int) -> Report {
  _ = put(api, "/surveys/big", json.encode(Survey { ..largest_survey(), donor_limit }))
  api.get_json<Report>("/surveys/big/report")
}

// No donor has lent twice, so only a limit of 0 withdraws anything.
fn check_limits(api: web.Client, report: Report) {
  for limit in [form_count, 1] {
    if set_limit(api, limit) != report { panic("a limit of {limit} has changed the report") }
  }

  for limit in [0, 1] {
    if set_limit(api, limit).statuses["pending"] != faulty_count {
      panic("a correction has outlasted a limit of 0")
    }
  }

  search_backlog(api, "big")
}

fn main() {
  var server = harness.start()
  api = harness.log_in()

  // The rules come after most of the forms, so that there's a backlog to search.
  _ = put(api, "/surveys/big", json.encode(Survey { ..largest_survey(), rules: Map() }))
  backlog = form_count - assistant_count
  _ = tasks.map_index(16, first => {
    for number in first..backlog by 16 { _ = submit(api, number) }
  })

  _ = put(api, "/surveys/big", json.encode(largest_survey()))

  // These searches are long, and run at the same time.
  for found in tasks.map_index(assistant_count, i => submit(api, backlog + i)) {
    if found.status != "proposed" or found.fields_to_change.size != 10 {
      panic("a form wasn't repaired")
    }
  }

  // The backlog takes two requests, so it's done well before an assistant has sent eight forms
  // that want the same donors.
  (searched_at, sent_at) = tasks.all(
    () => {
      search_backlog(api, "big")
      Clock.monotonic()
    },
    () => {
      for number in backlog - 8..backlog { _ = submit(api, number) }
      Clock.monotonic()
    },
  )

  if searched_at > sent_at { panic("the backlog had to wait until the assistant stopped") }

  // It's all really on the disk.
  _ = exec.stop(server, :kill, 0s)
  server = harness.start()
  report = api.get_json<Report>("/surveys/big/report")
  if report.statuses["clean"] != form_count - faulty_count { panic("a clean form is lost") }
  for q in 0..question_count {
    expected = if is_doubtful(q) { faulty_count } else { 0 }
    if report.questions["q{q}"]
        != Repairs { needed_repair: expected, proposed: expected, revised: 0 } {
      panic("the report is wrong about q{q}")
    }
  }

  // With every question replaced, each form is blank on all of them.
  var replaced = Survey { questions: Map(), rules: Map(), donor_limit: 1 }
  for name, question in largest_survey().questions { replaced.questions["new {name}"] = question }
  _ = put(api, "/surveys/big", json.encode(replaced))
  blanks = api.get_json<Report>("/surveys/big/report").questions
  if blanks.count((_, repairs) => repairs.needed_repair == form_count) != question_count {
    panic("the report has lost blanks")
  }

  _ = put(api, "/surveys/big", json.encode(largest_survey()))
  search_backlog(api, "big")
  check_limits(api, report)
  check_revisions(api)

  // The call-backs have confirmed every question.
  refused =
    api.send("/surveys/big", web.Request { method: "PUT", body: :json(json.encode(replaced)) })
  if not (refused is :response(reply) and reply.status == 409) {
    panic("a confirmed question was dropped")
  }

  // On Windows, :term is a kill.
  stopped = exec.stop(server, :term, 10s)
  if stopped is not :exited(0) and Process.system() is not :windows {
    panic("the server didn't stop cleanly")
  }
}
