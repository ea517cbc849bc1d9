// The routes for submitting and reading forms.
import error
import json { Json }
import server/http { Request, Response, SignedIn }
import server/verbs { Verbs }
import ./checking { Answers }
import ./form { Form, FormKey }
import ./form_view { FormView, Status }
import ./proposals
import ./state { database, State }
import ./survey { Name, Survey }

pub fn add_routes(edit router: http.Router<Text>) {
  router.read("GET /surveys/:survey_id/forms", list)
  router.read("GET /surveys/:survey_id/forms/:form_id", show)
  router.write("PUT /surveys/:survey_id/forms/:form_id", submit)
  router.write("POST /surveys/:survey_id/forms/:form_id/confirmations", confirm)
}

type PageSize = Int where 1 <= it <= 200
data Wanted is http.Query { status: Status? = none, from: Text = "", limit: PageSize = 50 }

data FormPage { forms: List<FormView>, next: Text? }
FormPage is Json { writes_null = true }

fn list(_: SignedIn<Text>, request: Request, survey_id: Name, wanted: Wanted) -> FormPage {
  database.read(request, state => {
    survey = error.found(state.surveys.get(survey_id))
    rows = state.forms.all().under(survey_id)
    page = rows.page(wanted.from, wanted.limit, (key, form) => {
      if wanted.status is some(status)
          and status != form_view.status_of(survey.value, form, state.findings.get(key)) {
        return none
      }

      form_view.of(state, key)
    })

    FormPage { forms: page.items, next: page.next }
  })
}

fn show(_: SignedIn<Text>, survey_id: Name, form_id: Name) -> FormView {
  view_of(survey_id, form_id)
}

pub fn view_of(survey_id: Name, form_id: Name) -> FormView {
  error.found(form_view.of(database.state().value, (survey_id, form_id)))
}

data Submission is Json { answers: Answers, confirmed: Set<Name> = Set() }

// The assistant chooses the form's id, so a form that's sent twice is only stored once. It's saved
// before the search begins, so it's kept however that ends.
fn submit(
  caller: SignedIn<Text>,
  request: Request,
  survey_id: Name,
  form_id: Name,
  sent: Submission,
) -> Response {
  key = (survey_id, form_id)
  is_new = database.change(caller, (state, _) => save_submission(edit state, key, sent))
  proposals.propose_one(request, caller, key)
  http.json_of(if is_new { 201 } else { 200 }, view_of(survey_id, form_id))
}

// Returns true if the form is new.
fn save_submission(edit state: State, key: FormKey, sent: Submission) -> Bool {
  claim if succeeds {
    result == ((old state).forms.row(key) is none)
      and state.forms.row(key) is some(form)
      and form.answers == sent.answers
      and confirms_just(form, (old state).forms.row(key), sent.confirmed)
  }

  // A new form is accepted whatever its answers are, if they're to the survey's questions.
  claim if (old state).surveys.row(key.0) is some(survey)
      and (old state).forms.row(key) is none
      and (every name, _ in sent.answers { survey.questions.has(name) })
      and (every name in sent.confirmed { is_valid(survey.value, sent.answers, name) }) {
    succeeds
  }

  // So is a stored form that's sent again, however the survey has changed, unless it confirms an
  // answer that has been replaced.
  claim if (old state).surveys.row(key.0) is some(survey)
      and (old state).forms.row(key) is some(form)
      and form.answers == sent.answers
      and may_confirm(survey.value, form, sent.confirmed)
      and every name in sent.confirmed { form.confirmed.has(name) or not form.is_revised(name) } {
    succeeds
  }

  // It undoes no revision, and what it newly confirms is the answer that it sent.
  claim if succeeds and (old state).forms.row(key) is some(earlier) {
    state.forms.row(key) is some(form)
      and identical(form.current(), earlier.current())
      and every name in sent.confirmed {
        earlier.confirmed.has(name) or form.current().get(name) == sent.answers.get(name)
      }
  }

  survey = error.found(state.surveys.get(key.0))
  stored = state.forms.get(key)
  if stored is some(form) {
    check_resubmission(form, sent)
  } else {
    check_questions(survey.value, sent.answers.keys())
    state.add_form(key, sent.answers)
  }

  save_confirmation(edit state, key, sent.confirmed)
  stored is none
}

fn check_resubmission(form: Form, sent: Submission) {
  if form.answers != sent.answers {
    fail error.conflict("that form was submitted with other answers", code: "already_submitted")
  }

  // The sender means the original answer, and this would confirm the one that replaced it.
  for name in sent.confirmed {
    if form.is_revised(name) and not form.confirmed.has(name) {
      reason = error.conflict("has been revised since it was submitted", code: "revised")
      fail error.with_field(reason, "confirmed.{name}")
    }
  }
}

data Confirmation is Json { confirmed: Set<Name> }

fn confirm(
  caller: SignedIn<Text>,
  request: Request,
  survey_id: Name,
  form_id: Name,
  sent: Confirmation,
) -> FormView {
  key = (survey_id, form_id)
  database.change(caller, (state, _) => save_confirmation(edit state, key, sent.confirmed))
  proposals.propose_one(request, caller, key)
  view_of(survey_id, form_id)
}

fn save_confirmation(edit state: State, key: FormKey, fields: Set<Name>) {
  claim succeeds
    == ((old state).surveys.row(key.0) is some(survey)
      and (old state).forms.row(key) is some(form)
      and may_confirm(survey.value, form, fields))
  claim if succeeds {
    state.forms.row(key) is some(form) and confirms_just(form, (old state).forms.row(key), fields)
  }

  survey = error.found(state.surveys.get(key.0))
  check_confirmable(survey.value, error.found(state.forms.get(key)), fields)
  state.confirm(key, fields)
}

// A misspelled question would count as a blank, and its real answer would be replaced.
pub fn check_questions(survey: Survey, names: [Name]) {
  for name in names {
    if not survey.questions.has(name) {
      fail error.with_field(
        error.bad_request("isn't one of the survey's questions"),
        "answers.{name}",
      )
    }
  }
}

// A confirmation is for good, so confirming a blank would leave the form beyond repair.
fn check_confirmable(survey: Survey, form: Form, fields: Set<Name>) {
  claim succeeds == may_confirm(survey, form, fields)

  invalid = checking.invalid_fields(survey, form.current())
  for name in fields {
    if form.confirmed.has(name) { continue }
    if not survey.questions.has(name) or invalid.has(name) {
      reason = error.bad_request("has to be a question that's answered with one of its categories")
      fail error.with_field(reason, "confirmed.{name}")
    }
  }
}

// The form has gained these confirmations, and no others.
spec fn confirms_just(form: Form, earlier: Form?, fields: Set<Name>) -> Bool {
  every name: Name {
    form.confirmed.has(name)
      == (fields.has(name) or earlier is some(stored) and stored.confirmed.has(name))
  }
}

// What's confirmed already can be repeated, even if the survey no longer has that answer.
spec fn may_confirm(survey: Survey, form: Form, fields: Set<Name>) -> Bool {
  every name in fields {
    form.confirmed.has(name) or is_valid(survey, form.current(), name)
  }
}

spec fn is_valid(survey: Survey, answers: Answers, name: Name) -> Bool {
  survey.questions.get(name) is some(question)
    and answers.get(name) is some(answer)
    and question.categories.has(answer)
}
