// Runs the built server at its largest sizes, with real sockets and files: 200 questions, 1,000
// rules and 10,000 forms, and a form with 50 revisions of every answer.
import exec
import json
import tasks
import unix
import web
import ./harness {
  Form, Question, Repairs, Report, Revision, Rule, Submission, Survey, put, search_backlog,
}

const question_count = 200
const form_count = 10_000
const faulty_count = 600
const first_faulty = form_count - faulty_count
const assistant_count = 3

// The questions are in a ring. After the category c, the next answer mustn't be c + 1, of 5.
fn largest_survey() -> Survey {
  var survey = Survey { questions: Map(), rules: Map(), donor_limit: 1 }
  for q in 0..question_count {
    categories = List.filled_by(if q == 0 { 1_000 } else { 5 }, c => "c{c}")
    survey.questions["q{q}"] = Question { categories, trust: if is_doubtful(q) { 1 } else { 9 } }
    for c in 0..5 {
      allowed = List.filled_by(4, step => "c{(c + 2 + step) % 5}")
      survey.rules["r{q}-{c}"] = Rule {
        when: Map.of_pairs([("q{q}", ["c{c}"])]),
        then: Map.of_pairs([("q{(q + 1) % question_count}", allowed)]),
      }
    }
  }

  survey
}

// It has none of the questions that the forms answer.
fn replaced_survey() -> Survey {
  var survey = Survey { questions: Map(), rules: Map(), donor_limit: 1 }
  for name, question in largest_survey().questions { survey.questions["new {name}"] = question }
  survey
}

fn is_doubtful(question: Int) -> Bool { question % 20 == 10 }

// A clean form gives one answer throughout. A faulty one breaks a rule at each doubtful question.
fn form(number: Int) -> Text {
  var answers = Map<Text, Text>()
  for q in 0..question_count {
    slip = if number >= first_faulty and is_doubtful(q) { 1 } else { 0 }
    answers["q{q}"] = "c{(number + slip) % 5}"
  }

  json.encode(Submission { answers })
}

fn submit(api: web.Client, number: Int) -> Form {
  json.decode<Form>(put(api, "/surveys/big/forms/{number}", form(number)).body)
}

// Gives every question the same answer, which makes the form clean.
fn call_back(api: web.Client, form_id: Str, number: Int, category: Int) -> Form {
  answers = Map.of_pairs(List.filled_by(question_count, q => ("q{q}", "c{category % 5}")))
  body = json.encode(Revision { reason: "call_back", answers })
  json.decode<Form>(put(api, "/surveys/big/forms/{form_id}/revisions/{number}", body).body)
}

fn store(api: web.Client, survey: Survey) { _ = put(api, "/surveys/big", json.encode(survey)) }

fn report(api: web.Client) -> Report { api.get_json<Report>("/surveys/big/report") }

// Leaves every faulty form pending, under the largest survey.
fn withdraw_all(api: web.Client) {
  store(api, largest_survey())
  _ = api.request("/surveys/big/corrections", web.Request { method: "DELETE" })
}

// Leaves every faulty form corrected, under the largest survey.
fn correct_all(api: web.Client) {
  store(api, largest_survey())
  search_backlog(api, "big")
}

// Each doubtful question has to have these counts, and the others none.
fn expect_report(api: web.Client, clean: Int, doubtful: Repairs) {
  counts = report(api)
  if counts.statuses["clean"] != clean { panic("the wrong number of forms are clean") }
  untouched = Repairs { needed_repair: 0, proposed: 0, revised: 0 }
  for q in 0..question_count {
    if counts.questions["q{q}"] != if is_doubtful(q) { doubtful } else { untouched } {
      panic("the report is wrong about q{q}")
    }
  }
}

fn expect_all_corrected(api: web.Client) {
  repairs = Repairs { needed_repair: faulty_count, proposed: faulty_count, revised: 0 }
  expect_report(api, clean: first_faulty, doubtful: repairs)
}

// The rules come after most of the forms, which makes this quicker. The last few forms' searches
// are long, and run at the same time.
fn fill_survey(api: web.Client) {
  store(api, Survey { ..largest_survey(), rules: Map() })
  early = form_count - assistant_count
  _ = tasks.map_index(16, first => {
    for number in first..early by 16 { _ = submit(api, number) }
  })

  store(api, largest_survey())
  for found in tasks.map_index(assistant_count, i => submit(api, early + i)) {
    if found.status != "proposed" or found.fields_to_change.size != 10 {
      panic("a form wasn't repaired")
    }
  }
}

// The backlog takes two requests, so it's done well before an assistant has sent eight forms that
// want the same donors.
fn check_backlog_isnt_held_up(api: web.Client) {
  withdraw_all(api)
  (searched_at, sent_at) = tasks.all(
    () => {
      search_backlog(api, "big")
      Clock.monotonic()
    },
    () => {
      for number in form_count - 8..form_count { _ = submit(api, number) }
      Clock.monotonic()
    },
  )

  if searched_at > sent_at { panic("the backlog had to wait until the assistant stopped") }
  expect_all_corrected(api)
}

fn check_kill_loses_nothing(api: web.Client, edit server: exec.Child) {
  correct_all(api)
  _ = exec.stop(server, :kill, 0s)
  server = harness.start()
  expect_all_corrected(api)
}

fn check_new_questions_are_blank(api: web.Client) {
  store(api, replaced_survey())
  if report(api).questions.count((_, it) => it.needed_repair == form_count) != question_count {
    panic("the report has lost blanks")
  }
}

// No donor has lent twice, so only a limit of 0 withdraws anything.
fn check_limits(api: web.Client) {
  correct_all(api)
  expect_all_corrected(api)
  corrected = report(api)
  for limit in [form_count, 1] {
    store(api, Survey { ..largest_survey(), donor_limit: limit })
    if report(api) != corrected { panic("a limit of {limit} has changed the report") }
  }

  for limit in [0, 1] {
    store(api, Survey { ..largest_survey(), donor_limit: limit })
    if report(api).statuses["pending"] != faulty_count {
      panic("a correction has outlasted a limit of 0")
    }
  }
}

// The last revision puts the donor's original answers back.
fn check_fifty_revisions_of_a_donor(api: web.Client) {
  correct_all(api)
  borrower = api.get_json<Form>("/surveys/big/forms/{first_faulty}")
  donor = borrower.correction?.donor else panic("a form wasn't repaired")
  for number in 1..=50 {
    revised = call_back(api, donor, number, first_faulty + number)
    if revised.revisions.size != number { panic("a revision is lost") }
    expected: List<Text> = if number == 1 { ["{first_faulty}"] } else { [] }
    if revised.withdrawn != expected { panic("the wrong corrections were withdrawn") }
  }
}

fn check_call_backs_during_a_search(api: web.Client) {
  withdraw_all(api)
  _ = tasks.all(
    () => search_backlog(api, "big"),
    () => {
      for number in first_faulty..form_count { _ = call_back(api, "{number}", 1, number) }
    },
  )

  repairs = Repairs { needed_repair: faulty_count, proposed: 0, revised: faulty_count }
  expect_report(api, clean: form_count, doubtful: repairs)
}

fn check_confirmed_questions_stay(api: web.Client) {
  last_clean = first_faulty - 1
  _ = call_back(api, "{last_clean}", 1, last_clean)
  request = web.Request { method: "PUT", body: :json(json.encode(replaced_survey())) }
  if not (api.send("/surveys/big", request) is :response(reply) and reply.status == 409) {
    panic("a confirmed question was dropped")
  }
}

// On Windows, :term is a kill.
fn check_clean_stop(server: exec.Child) {
  if exec.stop(server, :term, 10s) is not :exited(0) and Process.system() is not :windows {
    panic("the server didn't stop cleanly")
  }
}

// The forms take a while to send, so the checks share them. Each stores the survey and the
// corrections that it needs.
fn main() {
  var server = harness.start()
  api = harness.log_in()
  fill_survey(api)
  check_backlog_isnt_held_up(api)
  check_kill_loses_nothing(api, edit server)
  check_new_questions_are_blank(api)
  check_limits(api)

  // These come last, since a call-back can't be undone.
  check_fifty_revisions_of_a_donor(api)
  check_confirmed_questions_stay(api)
  check_call_backs_during_a_search(api)
  check_clean_stop(server)
}
