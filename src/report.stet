// How often each question needed repair.
import error
import json { Json }
import server/http { Request, SignedIn }
import server/verbs { Verbs }
import ./checking
import ./form { Form, FormKey }
import ./form_view { Status }
import ./state { database, State }
import ./survey { Name, Question }

pub fn add_routes(edit router: http.Router<Text>) {
  router.read("GET /surveys/:survey_id/report", show)
}

// `needed_repair` counts the forms in which this field is blank, invalid or revised, or the search
// chose it. `proposed` counts those whose correction changes it, and `revised` those whose current
// answer differs from the original.
data Repairs { needed_repair: Int = 0, proposed: Int = 0, revised: Int = 0 }

data Report is Json { forms: Int, statuses: Map<Text, Int>, questions: Map<Name, Repairs> }

fn show(_: SignedIn<Text>, request: Request, survey_id: Name) -> Report {
  database.read(request, state => report_on(state, survey_id))
}

fn report_on(state: State, survey_id: Name) -> Report {
  claim succeeds == (state.surveys.row(survey_id) is not none)

  // A question counts each form that needs it repaired, once, whatever the form's status.
  claim if succeeds and state.surveys.row(survey_id) is some(survey) {
    every name, question in survey.questions {
      result.questions.get(name) is some(repairs)
        and repairs.needed_repair == state.forms.keys_in(:under(survey_id))
          .count(key => needs_repair(state, key, name, question))
        and repairs.revised
          == state.forms.keys_in(:under(survey_id)).count(key => was_revised(state, key, name))
    }
  }

  survey = error.found(state.surveys.get(survey_id))
  var statuses = Map.of(Status.all, status => (Text(status.name), 0))
  var questions = Map.of(survey.questions.keys(), name => (name, Repairs {}))
  keys = state.forms.keys_in(:under(survey_id))
  for done, key in keys {
    invariant every name, question in survey.questions {
      questions.get(name) is some(repairs)
        and repairs.needed_repair
          == keys[..done].count(it => needs_repair(state, it, name, question))
        and repairs.revised == keys[..done].count(it => was_revised(state, it, name))
    }

    form = state.forms.get(key) else panic("it was just listed")
    finding = state.findings.get(key)
    status = form_view.status_of(survey.value, form, finding)
    statuses.increment(status.name)
    if status is :clean and form.latest_answers is none { continue }
    var needy = Set.of(checking.invalid_fields(survey.value, form.current()))
    if finding?.fields_to_change() is some(chosen) { needy.extend(chosen) }
    count_form(edit questions, form, needy, status is :proposed)
  }

  Report { forms: state.forms.count_under(survey_id), statuses, questions }
}

// `needy` is the fields that still need repair, all of which a correction changes.
fn count_form(edit questions: Map<Name, Repairs>, form: Form, needy: Set<Name>, is_proposed: Bool) {
  claim every name, earlier in old questions {
    questions.get(name) is some(repairs)
      and repairs.needed_repair
        == earlier.needed_repair + if needy.has(name) or form.is_revised(name) { 1 } else { 0 }
      and repairs.revised == earlier.revised + if form.is_revised(name) { 1 } else { 0 }
  }

  for name, edit repairs in questions {
    is_needy = needy.has(name)
    is_revised = form.is_revised(name)
    if is_needy or is_revised { repairs.needed_repair += 1 }
    if is_needy and is_proposed { repairs.proposed += 1 }
    if is_revised { repairs.revised += 1 }
  }
}

// The form's answer is blank, invalid or revised, or the search chose to change it.
spec fn needs_repair(state: State, key: FormKey, name: Name, question: Question) -> Bool {
  form = state.forms.row(key) else return false
  not (form.current().get(name) is some(answer) and question.categories.has(answer))
    or state.findings.row(key)?.fields_to_change() is some(chosen) and chosen.has(name)
    or was_revised(state, key, name)
}

spec fn was_revised(state: State, key: FormKey, name: Name) -> Bool {
  state.forms.row(key) is some(form) and form.current().get(name) != form.answers.get(name)
}
