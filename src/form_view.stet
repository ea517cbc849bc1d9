// What the routes show of a form.
import json { Json }
import ./checking { Answers }
import ./state { Form }
import ./survey { Name, Survey }

pub type Status =
  | clean
  | pending  // It needs repair, and hasn't been searched under the survey's current rules.

pub data FormView {
  id: Name,
  answers: Answers,
  status: Status,
  invalid_fields: List<Name>,
  broken_rules: List<Name>,
}

pub FormView is Json

pub fn of(survey: Survey, id: Name, form: Form) -> FormView {
  FormView {
    id,
    answers: form.answers,
    status: if checking.is_clean(survey, form.answers) { :clean } else { :pending },
    invalid_fields: checking.invalid_fields(survey, form.answers),
    broken_rules: checking.broken_rules(survey, form.answers),
  }
}
