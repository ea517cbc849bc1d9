// How often each question needed repair.
import error
import json { Json }
import server/http { Request, SignedIn }
import server/verbs { Verbs }
import ./form_view { Status }
import ./state { database, FormKey, State }
import ./survey { Name, Question }

pub fn add_routes(edit router: http.Router<Text>) {
  router.read("GET /surveys/:survey_id/report", show)
}

// `needed_repair` counts the forms in which the search chose this field, whether or not a donor
// was found. `proposed` counts those that have a correction.
data Repairs { needed_repair: Int = 0, proposed: Int = 0 }

data Report is Json { forms: Int, statuses: Map<Text, Int>, questions: Map<Name, Repairs> }

fn show(_: SignedIn<Text>, request: Request, survey_id: Name) -> Report {
  database.read(request, state => report_on(state, survey_id))
}

fn report_on(state: State, survey_id: Name) -> Report {
  claim succeeds == (state.surveys.row(survey_id) is not none)

  // A question counts each form that needs it repaired, once, whatever the form's status.
  claim if succeeds and state.surveys.row(survey_id) is some(survey) {
    every name, question in survey.questions {
      result.questions.get(name) is some(repairs)
        and repairs.needed_repair == state.forms.keys_in(:under(survey_id))
          .count(key => needs_repair(state, key, name, question))
    }
  }

  survey = error.found(state.surveys.get(survey_id))
  var statuses = Map.of(Status.all, status => (Text(status.name), 0))
  var questions = Map.of(survey.questions.keys(), name => (name, Repairs {}))
  for row in state.forms.all().under(survey_id) {
    finding = state.findings.get(row.key())
    status = form_view.status_of(survey.value, row.value(), finding)
    statuses.increment(status.name)
    for name in finding?.fields_to_change() else continue {
      questions[name].needed_repair += 1
      if status is :proposed { questions[name].proposed += 1 }
    }
  }

  Report { forms: state.forms.count_under(survey_id), statuses, questions }
}

// The form's answer is blank or invalid, or the search chose to change it.
spec fn needs_repair(state: State, key: FormKey, name: Name, question: Question) -> Bool {
  form = state.forms.row(key) else return false
  not (form.answers.get(name) is some(answer) and question.categories.has(answer))
    or state.findings.row(key)?.fields_to_change() is some(chosen) and chosen.has(name)
}
