// Searching for stored forms' corrections, and saving what's found.
//
// A search can be long, so it runs on a snapshot while other requests go on. Its findings are saved
// only if what they rest on is still true, and otherwise it's done again.
import error
import server/http { Request, SignedIn }
import ./repair { Finding, Repairer }
import ./search { Budget }
import ./state { database, Form, State }
import ./survey { Name, Survey }
import ./checking

// This is a second or two of work.
const steps_per_form = 100_000_000

data Searched { form_id: Name, form: Form, finding: Finding }
data Batch { survey_id: Name, survey: Frozen<Survey>, forms: List<Searched> }

// What a search rested on has changed since.
data Stale {}

// Searches for a form's correction, unless it's clean or already has one.
pub fn propose(request: Request, caller: SignedIn<Text>, survey_id: Name, form_id: Name) {
  loop {
    batch = database.read(request, state => search_form(state, survey_id, form_id)) else return
    database.change(caller, (state, _) => save(edit state, batch)) catch Stale(_) { continue }
    return
  }
}

fn search_form(state: State, survey_id: Name, form_id: Name) -> Batch? {
  survey = error.found(state.surveys.get(survey_id))
  form = error.found(state.forms.get((survey_id, form_id)))
  if state.has_correction((survey_id, form_id)) or checking.is_clean(survey.value, form.answers) {
    return none
  }

  var repairer = repairer_for(state, survey_id, survey.value)
  var budget = Budget { steps_left: steps_per_form }
  finding = repairer.repair(form.answers, form.confirmed, edit budget)
  Batch { survey_id, survey, forms: [Searched { form_id, form, finding }] }
}

fn repairer_for(state: State, survey_id: Name, survey: Survey) -> Repairer {
  var repairer = Repairer(survey)
  for row in state.forms.all().under(survey_id) {
    if checking.is_clean(survey, row.value().answers) {
      repairer.add_donor(row.key().1, row.value().answers, state.loans(row.key()))
    }
  }

  repairer
}

fn save(edit state: State, batch: Batch) {
  if state.surveys.get(batch.survey_id) != batch.survey { fail Stale {} }
  for Searched { form_id, form, finding } in batch.forms {
    key = (batch.survey_id, form_id)
    if state.forms.get(key) != form or state.has_correction(key) { fail Stale {} }
    if finding is :proposed(correction)
        and state.loans((batch.survey_id, correction.donor)) >= batch.survey.donor_limit {
      fail Stale {}
    }

    state.findings.put(key, finding)
  }
}
