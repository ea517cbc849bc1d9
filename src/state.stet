// The stored data, and the rules that it follows. Rows are kept in memory, and each change is
// synced to a log on disk before its response is sent.
part survey_edits, form_edits, finding_edits, promises

import server/saved_state { Tx }
import server/store
import ./checking { Answers }
import ./form { Form, FormKey }
import ./repair { Correction, Finding }
import ./revision { Revision }
import ./survey { DonorLimit, Name, Survey }

pub const assistant_role = 0
pub const chief_role = 1

// Withdrawing a survey's corrections is one change, and this keeps it short.
const max_forms_per_survey = 10_000

pub data FindingIndexes { donor: store.Index<FormKey> }

pub FindingIndexes is store.Indexes<FormKey, Finding> {
  fn add_keys(edit self, key: FormKey, finding: Finding) {
    if finding is :proposed(correction) { @donor.add((key.0, correction.donor)) }
  }
}

pub type Findings = store.Table<FormKey, Finding, store.InMemory, FindingIndexes>

// Everyone who can sign in works in the one office, and may read all of this. Only this module's
// methods can edit it. `rules` has every route prove `may_follow`, so a new one will want that
// claim.
pub type State {
  // By the survey's id. A survey is large, so readers share it and don't copy it.
  pub readonly surveys: store.Table<Name, Frozen<Survey>> = store.Table(),
  pub readonly forms: store.Table<FormKey, Form> = store.Table(),
  // Only for forms that aren't clean, and that have been searched under the current rules.
  pub readonly findings: Findings = store.Table(),
}

pub State is store.Tables

pub fn State.new() -> State {
  claim result.keeps_promises()

  State {}
}

pub const database = saved_state.Database<State>.new()

// Returns how many corrections borrow from this form.
pub fn State.loans(self, key: FormKey) -> Int {
  claim result == borrowers(@findings, key)

  count = @findings.count_by(it => it.donor, key)

  // The index has every row that borrows from the form, and no other.
  spec indexed = @findings.rows_with(it => it.donor, key)
  spec rows = @findings.entries().filter(((id, finding)) => borrows(id, finding, key))
  prove every (id, _) in rows { indexed.has(id) }
  prove rows.all_distinct(row => row.0)
  proof pigeonhole(rows, row => row.0, indexed.keys())
  prove every id in indexed.keys() { rows.map(row => row.0).has(id) }
  proof pigeonhole(indexed.keys(), id => id, rows.map(row => row.0))
  count
}

pub fn State.has_correction(self, key: FormKey) -> Bool { @findings.get(key) is some(:proposed(_)) }

// Whether the form's own correction, and each that borrows from it, suits its current answers.
fn State.supports_corrections(self, key: FormKey) -> Bool {
  survey = @surveys.get(key.0) else return true
  form = @forms.get(key) else return true
  if @findings.get(key) is some(:proposed(own)) and not @is_sound(key, own) { return false }
  @spoiled_loans(survey.value, key, form.current()).is_empty()
}

fn State.alters_confirmed(self, key: FormKey) -> Bool {
  some(:proposed(correction)) = @findings.get(key) else return false
  @forms.get(key) is some(form) and correction.alters_any(form.confirmed)
}

fn State.is_within_limit(self, donor: FormKey) -> Bool {
  @surveys.get(donor.0) is some(survey) and @loans(donor) <= survey.donor_limit
}

pub State is saved_state.Stored {
  keeps_members = true

  // This runs after every change, whichever route made it. If a rule is broken, nothing is saved.
  fn rules(before: State, after: State, edit tx: Tx) {
    // A new table won't compile until it's listed here.
    State { surveys, forms, findings } = after

    by_chief = surveys.all_changes(before.surveys, (_, _, _) => tx.role >= chief_role)
    kept_by_chief = tx.keeps_rule("only the chief changes a survey", by_chief)
    proved require kept_by_chief

    answers_are_kept = forms.all_changes(before.forms, (_, old_form, new_form) => {
      earlier = old_form else return true
      new_form is some(form) and form.answers == earlier.answers
    })

    tx.guard_rule("the original answers are kept exactly", answers_are_kept)

    revisions_are_applied = forms.all_changes(before.forms, (_, old_form, new_form) => {
      form = new_form else return true
      form.is_revision_of(old_form else Form { ..form, revisions: [], latest_answers: none })
    })

    tx.guard_rule("revisions are kept, and give the current answers", revisions_are_applied)

    confirmations_are_kept = forms.all_changes(before.forms, (_, old_form, new_form) => {
      earlier = old_form else return true
      new_form is some(form) and form.confirmed.has_all(earlier.confirmed)
    })

    tx.guard_rule("a confirmed field stays confirmed", confirmations_are_kept)

    questions_are_kept = surveys.all_changes(before.surveys, (survey_id, _, new_survey) => {
      new_survey is some(survey) and before.lost_confirmation(survey_id, survey.value) is none
    })

    tx.guard_rule("a confirmed question stays in its survey", questions_are_kept)

    only_by_call_back = forms.all_changes(before.forms, (_, old_form, new_form) => {
      earlier = old_form else return true
      new_form is some(form) and form.respects_confirmed(earlier)
    })

    tx.guard_rule("a confirmed answer changes only by a call-back", only_by_call_back)

    // A new correction could break this, and so could a new confirmation.
    spares_confirmed = findings.all_changes(
      before.findings,
      (key, _, _) => not after.alters_confirmed(key),
    ) and forms.all_changes(before.forms, (key, _, _) => not after.alters_confirmed(key))
    tx.guard_rule("a correction never alters a confirmed field", spares_confirmed)

    are_sound = findings.all_changes(before.findings, (key, _, finding) => {
      some(:proposed(correction)) = finding else return true
      after.is_sound(key, correction)
    })

    tx.guard_rule("a correction passes every rule, with a clean form's answers", are_sound)

    are_current = forms.all_changes(before.forms, (key, old_form, new_form) => {
      old_form?.latest_answers == new_form?.latest_answers or after.supports_corrections(key)
    })

    tx.guard_rule("no correction rests on a replaced answer", are_current)

    within_limit = findings.all_changes(before.findings, (key, _, finding) => {
      some(:proposed(correction)) = finding else return true
      after.is_within_limit((key.0, correction.donor))
    })

    // A lower limit could break it too.
    limits_are_met = surveys.all_changes(before.surveys, (survey_id, _, _) => {
      findings.count_under(survey_id) == 0
        or forms.keys_in(:under(survey_id)).all(donor => after.is_within_limit(donor))
    })

    tx.guard_rule("no form lends more often than the limit", within_limit and limits_are_met)

    // Anything but a new limit can spoil any finding, or allow a better one.
    are_withdrawn = surveys.all_changes(before.surveys, (survey_id, old_survey, new_survey) => {
      findings.count_under(survey_id) == 0
        or old_survey is some(earlier)
          and new_survey is some(survey)
          and survey.is_same_but_for_limit(earlier.value)
    })

    tx.guard_rule("new questions or rules withdraw a survey's findings", are_withdrawn)

    none_is_new = surveys.all_changes(before.surveys, (_, _, _) => {
      findings.all_new_values(before.findings, finding => finding, _ => false)
    })

    tx.guard_rule("a change to a survey gives no form another finding", none_is_new)

    // A request may break this rule. It has a message, so that gets 409 and not 500.
    within_quota = forms.all_changes(before.forms, ((survey_id, _), _, _) => {
      forms.count_under(survey_id) <= max_forms_per_survey
    })

    tx.guard_rule(
      "a survey has at most 10,000 forms",
      within_quota,
      message: "This survey already has 10,000 forms.",
    )

    // Every change that the server can make has to prove this, whichever methods it calls. Only the
    // tests that break a rule on purpose skip the proof.
    if not tx.skips_proof {
      proved require after.may_follow(before)
    }
  }
}
