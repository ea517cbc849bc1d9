// The route for recording a call-back or a keying slip.
import error
import format { Flat }
import json { Json }
import server/http { Request, Response, SignedIn }
import server/verbs { Verbs }
import ./form { Form, FormKey }
import ./form_routes { check_questions, view_of }
import ./form_view { FormView }
import ./proposals
import ./revision { NewAnswers, Reason, Revision, RevisionNumber }
import ./state { database, State }
import ./survey { Name, Survey }

pub fn add_routes(edit router: http.Router<Text>) {
  router.write("PUT /surveys/:survey_id/forms/:form_id/revisions/:number", revise)
}

data SentRevision is Json { reason: Reason, answers: NewAnswers }

// `withdrawn` is the other forms whose corrections this request withdrew.
data RevisionReply is Json { form: Flat<FormView>, withdrawn: List<Name> }

type Outcome = stored(withdrawn: List<Name>) | repeated

// The number is any Int, so that one that's out of range gets 409 and not 404. The revision is
// saved before the search begins, so it's kept however that ends.
fn revise(
  caller: SignedIn<Text>,
  request: Request,
  survey_id: Name,
  form_id: Name,
  number: Int,
  sent: SentRevision,
) -> Response {
  key = (survey_id, form_id)
  outcome = database.change(caller, (state, tx) => {
    author = tx.members.get(tx.user_id) else panic("the store has just checked the caller")
    save_revision(edit state, key, number, sent, author.name, tx.now)
  })

  proposals.propose_one(request, caller, key)
  form = Flat(view_of(survey_id, form_id))
  match outcome {
    :stored(withdrawn) => http.json_of(201, RevisionReply { form, withdrawn })
    :repeated => http.json_of(200, RevisionReply { form, withdrawn: [] })
  }
}

fn save_revision(
  edit state: State,
  key: FormKey,
  number: Int,
  sent: SentRevision,
  by: Str,
  at: Moment,
) -> Outcome {
  claim succeeds
    == ((old state).surveys.row(key.0) is some(survey)
      and (old state).forms.row(key) is some(form)
      and (has_already(form, number, sent) or is_acceptable(survey.value, form, number, sent)))
  claim if succeeds and (old state).forms.row(key) is some(earlier) {
    (result is :repeated) == has_already(earlier, number, sent)
  }

  // It's stored as it was sent, or else nothing is.
  claim if succeeds and result is :stored(_) {
    state.forms.row(key) is some(form)
      and (old state).forms.row(key) is some(earlier)
      and form.revisions.last() is some(last)
      and form.is_after(earlier, last.value)
      and last.number == number
      and last.reason == sent.reason
      and identical(last.answers, sent.answers)
      and last.by == by
      and last.at == at
  } else {
    identical(state, old state)
  }

  survey = error.found(state.surveys.get(key.0))
  form = error.found(state.forms.get(key))

  // This comes first, since the survey or the form may have changed so that it would be refused
  // now.
  if is_repeat(form, number, sent) { return :repeated }

  check_questions(survey.value, sent.answers.keys())
  if sent.reason is :call_back { check_categories(survey.value, sent.answers) }
  next = next_number(form, number)
  if sent.reason is :keying_slip { check_spares_confirmed(form, sent.answers) }
  :stored(state.revise(key, Revision {
    number: next,
    reason: sent.reason,
    answers: sent.answers,
    by,
    at,
  }))
}

fn is_repeat(form: Form, number: Int, sent: SentRevision) -> Bool {
  form.revisions.any(
    it => it.number == number and it.reason == sent.reason and it.answers == sent.answers
  )
}

fn next_number(form: Form, number: Int) -> RevisionNumber {
  next = RevisionNumber.of(form.revisions.size + 1) else fail error.conflict(
    "that form has all the revisions that it may",
    code: "too_many_revisions",
  )
  if number != next {
    fail error.conflict("that isn't the form's next revision", code: "wrong_revision")
  }

  next
}

fn check_categories(survey: Survey, answers: NewAnswers) {
  for name, answer in answers {
    if not (answer is some(given) and survey.questions[name].categories.has(given)) {
      reason = error.bad_request("has to be one of the question's categories")
      fail error.with_field(reason, "answers.{name}")
    }
  }
}

fn check_spares_confirmed(form: Form, answers: NewAnswers) {
  for name, answer in answers {
    if form.confirmed.has(name) and form.current().get(name) != answer {
      reason = error.conflict("is confirmed, so only a call-back can change it", code: "confirmed")
      fail error.with_field(reason, "answers.{name}")
    }
  }
}

spec fn has_already(form: Form, number: Int, sent: SentRevision) -> Bool {
  any stored in form.revisions {
    stored.number == number and stored.reason == sent.reason and stored.answers == sent.answers
  }
}

spec fn is_acceptable(survey: Survey, form: Form, number: Int, sent: SentRevision) -> Bool {
  number == form.revisions.size + 1 and number <= 50 and every name, answer in sent.answers {
    survey.questions.get(name) is some(question) and match sent.reason {
      :call_back => answer is some(given) and question.categories.has(given)
      :keying_slip => not form.confirmed.has(name) or form.current().get(name) == answer
    }
  }
}
