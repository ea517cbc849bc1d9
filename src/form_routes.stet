// The routes for submitting and reading forms.
import error
import json { Json }
import server/http { Request, Response, SignedIn }
import server/verbs { Verbs }
import ./checking { Answers }
import ./form_view { FormView, Status }
import ./proposals
import ./state { database }
import ./survey { Name, Survey }

pub fn add_routes(edit router: http.Router<Text>) {
  router.read("GET /surveys/:survey_id/forms", list)
  router.read("GET /surveys/:survey_id/forms/:form_id", show)
  router.write("PUT /surveys/:survey_id/forms/:form_id", submit)
  router.write("POST /surveys/:survey_id/forms/:form_id/confirmations", confirm)
}

type PageSize = Int where 1 <= it <= 200
data Wanted is http.Query { status: Status? = none, from: Text = "", limit: PageSize = 50 }

data FormPage { forms: List<FormView>, next: Text? }
FormPage is Json { writes_null = true }

fn list(_: SignedIn<Text>, request: Request, survey_id: Name, wanted: Wanted) -> FormPage {
  database.read(request, state => {
    survey = error.found(state.surveys.get(survey_id))
    rows = state.forms.all().under(survey_id)
    page = rows.page(wanted.from, wanted.limit, (key, form) => {
      if wanted.status is some(status)
          and status != form_view.status_of(survey.value, form, state.findings.get(key)) {
        return none
      }

      form_view.of(state, survey.value, key, form)
    })

    FormPage { forms: page.items, next: page.next }
  })
}

fn show(_: SignedIn<Text>, survey_id: Name, form_id: Name) -> FormView {
  view_of(survey_id, form_id)
}

fn view_of(survey_id: Name, form_id: Name) -> FormView {
  state = database.state()
  survey = error.found(state.surveys.get(survey_id))
  key = (survey_id, form_id)
  form_view.of(state.value, survey.value, key, error.found(state.forms.get(key)))
}

data Submission is Json { answers: Answers, confirmed: Set<Name> = Set() }

// The assistant chooses the form's id, so a form that's sent twice is only stored once. It's saved
// before the search begins, so it's kept however that ends.
fn submit(
  caller: SignedIn<Text>,
  request: Request,
  survey_id: Name,
  form_id: Name,
  sent: Submission,
) -> Response {
  key = (survey_id, form_id)
  is_new = database.change(caller, (state, _) => {
    survey = error.found(state.surveys.get(survey_id))
    stored = state.forms.get(key)
    if stored is none {
      check_questions(survey.value, sent.answers)
      state.add_form(key, sent.answers)
    } else if stored?.answers != sent.answers {
      fail error.conflict("that form was submitted with other answers", code: "already_submitted")
    }

    check_confirmable(survey.value, sent.answers, sent.confirmed)
    state.confirm(key, sent.confirmed)
    stored is none
  })

  _ = proposals.propose(request, caller, survey_id, :one(form_id))
  http.json_of(if is_new { 201 } else { 200 }, view_of(survey_id, form_id))
}

data Confirmation is Json { confirmed: Set<Name> }

fn confirm(
  caller: SignedIn<Text>,
  request: Request,
  survey_id: Name,
  form_id: Name,
  sent: Confirmation,
) -> FormView {
  key = (survey_id, form_id)
  database.change(caller, (state, _) => {
    survey = error.found(state.surveys.get(survey_id))
    check_confirmable(survey.value, error.found(state.forms.get(key)).answers, sent.confirmed)
    state.confirm(key, sent.confirmed)
  })

  _ = proposals.propose(request, caller, survey_id, :one(form_id))
  view_of(survey_id, form_id)
}

// A misspelled question would count as a blank, and its real answer would be replaced.
fn check_questions(survey: Survey, answers: Answers) {
  for name, _ in answers {
    if not survey.questions.has(name) {
      fail error.with_field(
        error.bad_request("isn't one of the survey's questions"),
        "answers.{name}",
      )
    }
  }
}

// A confirmation is for good, so confirming a blank would leave the form beyond repair.
fn check_confirmable(survey: Survey, answers: Answers, fields: Set<Name>) {
  invalid = checking.invalid_fields(survey, answers)
  for name in fields {
    if not survey.questions.has(name) or invalid.has(name) {
      reason = error.bad_request("has to be a question that's answered with one of its categories")
      fail error.with_field(reason, "confirmed.{name}")
    }
  }
}
