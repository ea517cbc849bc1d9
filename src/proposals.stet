// Searching for stored forms' corrections, and saving what's found.
//
// A search can be long, so it runs on a snapshot, in its survey's turn, while other requests go on.
// If one of its forms gains a confirmation meanwhile, or a revision spoils that form's loan, the
// batch ends before that form. If it's the first, the search is done again.
import error
import server/http { Request, SignedIn }
import ./checking
import ./form { Form, FormKey }
import ./repair { Finding, Repairer }
import ./state { database, State }
import ./steps { Meter, steps_per_batch }
import ./survey { Name, Survey }
import ./turns

// Which of a survey's forms to search. Those that are clean or have a correction are skipped.
pub type Selection = one(Name) | page(after: Name?, limit: Int)

pub data Searched { form_id: Name, form: Form, finding: Finding }

// `has_more` is true if the selection has later forms that need a search.
pub type Batch {
  survey_id: Name,
  survey: Frozen<Survey>,
  pub readonly forms: List<Searched>,
  pub readonly has_more: Bool,
}
  claim every searched in @forms { searched.is_smallest(@survey.value) }

spec fn Searched.is_smallest(self, survey: Survey) -> Bool {
  @finding.is_smallest(survey, @form.current(), @form.confirmed)
}

// Returns the forms that it searched and is done with. Their findings are saved, except for any
// form whose answers were revised during the search.
pub fn propose(
  request: Request,
  caller: SignedIn<Text>,
  survey_id: Name,
  selection: Selection,
) -> Batch {
  turns.in_turn(survey_id, () => {
    loop {
      batch = database.read(request, state => search_forms(state, survey_id, selection))
      if batch.forms.is_empty() { return batch }
      match database.change(caller, (state, _) => save(edit state, batch)) {
        :done => return batch
        :ended_early(at) => return Batch { ..batch, forms: copy batch.forms[..at], has_more: true }
        :begin_again => continue
      }
    }
  })
}

// A form that needs no search doesn't wait for a turn.
pub fn propose_one(request: Request, caller: SignedIn<Text>, key: FormKey) {
  is_waiting = database.read(request, state => {
    survey = error.found(state.surveys.get(key.0))
    not waiting_forms(state, key.0, survey.value, :one(key.1)).is_empty()
  })

  if is_waiting { _ = propose(request, caller, key.0, :one(key.1)) }
}

fn search_forms(
  state: State,
  survey_id: Name,
  selection: Selection,
  max_steps: Int = steps_per_batch,
) -> Batch {
  survey = error.found(state.surveys.get(survey_id))
  waiting = waiting_forms(state, survey_id, survey.value, selection)
  var forms = List<Searched>(), meter = Meter()
  if waiting.is_empty() { return Batch { survey_id, survey, forms, has_more: false } }

  var repairer = repairer_for(state, survey_id, survey.value)
  for (form_id, form) in waiting {
    if meter.steps >= max_steps or selection is :page(_, limit) and forms.size == limit { break }
    finding = repairer.repair(form.current(), form.confirmed, edit meter)
    forms.push(Searched { form_id, form, finding })
  }

  has_more = forms.size < waiting.size
  Batch { survey_id, survey, forms, has_more }
}

// Returns the selected forms that need a search. A page has one extra, if there is one.
fn waiting_forms(
  state: State,
  survey_id: Name,
  survey: Survey,
  selection: Selection,
) -> List<(Name, Form)> {
  (rows, wanted) = match selection {
    :one(id) => (state.forms.all().from((survey_id, id)).through((survey_id, id)), 1)
    :page(after, limit) =>
      (state.forms.all().under(survey_id).after(after.map(id => (survey_id, id))), limit + 1)
  }

  var waiting = List<(Name, Form)>()
  for row in rows {
    if state.has_correction(row.key()) or checking.is_clean(survey, row.value().current()) {
      continue
    }

    waiting.push((row.key().1, row.value()))
    if waiting.size == wanted { break }
  }

  waiting
}

fn repairer_for(state: State, survey_id: Name, survey: Survey) -> Repairer {
  claim identical(result.survey, survey)

  var repairer = Repairer(survey)
  for row in state.forms.all().under(survey_id) {
    if checking.is_clean(survey, row.value().current()) {
      repairer.add_donor(row.key().1, row.value().current(), state.loans(row.key()))
    }
  }

  repairer
}

// How far a batch got. A form is overtaken if something that its search rested on has changed
// since.
type Saving =
  | done
  | ended_early(at: Size)  // The form at this position, which isn't the first, was overtaken.
  | begin_again            // The first was, so nothing is saved.

fn save(edit state: State, batch: Batch) -> Saving {
  claim state.may_follow(old state)

  if state.surveys.get(batch.survey_id) != batch.survey { return :begin_again }
  for at, searched in batch.forms {
    Searched { form_id, form, finding } = searched
    key = (batch.survey_id, form_id)
    stored = state.forms.get(key) else panic("no form is removed")

    // The revision would have withdrawn this finding, and its own request searches the form. To
    // stop here would let a run of call-backs hold up the batch, since a clean form waits for no
    // turn.
    if stored.current() != form.current() { continue }
    if stored.confirmed != form.confirmed
        or state.has_correction(key)
        or state.has_lost_donor(batch.survey_id, finding) {
      return overtaken(at)
    }

    proof if state.surveys.row(key.0) is some(survey) {
      repair.stays_smallest(
        finding,
        batch.survey.value,
        form.current(),
        form.confirmed,
        survey.value,
        stored.current(),
        stored.confirmed,
      )
    }

    if not state.record(key, finding) { return overtaken(at) }
  }

  :done
}

fn overtaken(at: Size) -> Saving {
  if at == 0 { :begin_again } else { :ended_early(at) }
}
