// What the routes show of a form.
import json { Json }
import ./checking { Answers }
import ./form { Form, FormKey }
import ./repair { Finding }
import ./revision { Revisions }
import ./state { State }
import ./survey { Name, Survey }

// The last four are the search's findings.
pub type Status =
  | clean
  // It needs repair, and has no finding. Either its search was cut off, or a change to the survey,
  // its limit or its donor has withdrawn the finding, or the chief has.
  | pending
  | proposed
  | no_donor
  | impossible
  | too_hard

// `answers` is the whole form as corrected.
pub data CorrectionView { donor: Name, changes: Answers, answers: Answers }

pub data FormView {
  id: Name,
  answers: Answers,
  current_answers: Answers?,  // if it has any revisions
  revisions: Revisions?,      // if it has any revisions
  confirmed: Set<Name>,
  status: Status,
  invalid_fields: List<Name>,
  broken_rules: List<Name>,
  fields_to_change: List<Name>?,
  correction: CorrectionView?,
  loans: Int?,  // for a clean form
}

pub FormView is Json

// Returns none if there's no such form.
pub fn of(state: State, key: FormKey) -> FormView? {
  claim if state.surveys.row(key.0) is some(survey) and state.forms.row(key) is some(form) {
    result is some(view)
      and view.id == key.1
      and identical(view.answers, form.answers)
      and if form.revisions.is_empty() {
        view.current_answers is none and view.revisions is none
      } else {
        identical(view.current_answers, some(form.current()))
          and identical(view.revisions, some(form.revisions))
      }
      and identical(view.confirmed, form.confirmed)
      and shows(view.correction, form, state.findings.row(key))
      and if view.status is :clean { checking.passes(survey.value, form.current()) }
  } else {
    result is none
  }

  survey = try state.surveys.get(key.0)
  form = try state.forms.get(key)
  finding = state.findings.get(key)
  status = status_of(survey.value, form, finding)
  has_revisions = not form.revisions.is_empty()
  FormView {
    id: key.1,
    answers: form.answers,
    current_answers: if has_revisions { some(form.current()) } else { none },
    revisions: if has_revisions { some(form.revisions) } else { none },
    confirmed: form.confirmed,
    status,
    invalid_fields: checking.invalid_fields(survey.value, form.current()),
    broken_rules: checking.broken_rules(survey.value, form.current()),
    fields_to_change: finding?.fields_to_change(),
    correction: correction_of(form, finding),
    loans: if status is :clean { some(state.loans(key)) } else { none },
  }
}

pub fn status_of(survey: Survey, form: Form, finding: Finding?) -> Status {
  match finding {
    none => if checking.is_clean(survey, form.current()) { :clean } else { :pending }
    some(:proposed(_)) => :proposed
    some(:no_donor(_)) => :no_donor
    some(:impossible) => :impossible
    some(:too_hard) => :too_hard
  }
}

// A correction is shown just when one is stored, and as it's stored.
spec fn shows(view: CorrectionView?, form: Form, finding: Finding?) -> Bool {
  some(:proposed(stored)) = finding else return view is none
  view is some(shown)
    and shown.donor == stored.donor
    and identical(shown.changes, stored.changes)
    and stored.gives(form.current(), shown.answers)
}

fn correction_of(form: Form, finding: Finding?) -> CorrectionView? {
  claim shows(result, form, finding)

  some(:proposed(correction)) = finding else return none
  CorrectionView {
    donor: correction.donor,
    changes: correction.changes,
    answers: correction.applied_to(form.current()),
  }
}
