// What the store checks after every change, whichever route made it. If a rule is broken, nothing
// is saved.
part of state

// Withdrawing a survey's corrections is one change, and this keeps it short.
const max_forms_per_survey = 10_000

pub State is saved_state.Stored {
  keeps_members = true

  fn rules(before: State, after: State, edit tx: Tx) {
    // A new table won't compile until it's listed here.
    State { surveys: _, forms: _, findings: _ } = after

    check_surveys(before, after, edit tx)
    check_forms(before, after, edit tx)
    check_corrections(before, after, edit tx)
    check_withdrawals(before, after, edit tx)
    check_quota(before, after, edit tx)

    // Every change that the server can make has to prove this, whichever methods it calls. Only the
    // tests that break a rule on purpose skip the proof.
    if not tx.skips_proof {
      proved require after.may_follow(before)
    }
  }
}

// This is inline so that each route has to prove its first rule.
inline fn check_surveys(before: State, after: State, edit tx: Tx) {
  by_chief = after.surveys.all_changes(before.surveys, (_, _, _) => tx.role >= chief_role)
  kept_by_chief = tx.keeps_rule("only the chief changes a survey", by_chief)
  proved require kept_by_chief

  questions_are_kept = after.surveys.all_changes(before.surveys, (survey_id, _, new_survey) => {
    new_survey is some(survey) and before.lost_confirmation(survey_id, survey.value) is none
  })

  tx.guard_rule("a confirmed question stays in its survey", questions_are_kept)
}

fn check_forms(before: State, after: State, edit tx: Tx) {
  answers_are_kept = after.forms.all_changes(before.forms, (_, old_form, new_form) => {
    earlier = old_form else return true
    new_form is some(form) and form.answers == earlier.answers
  })

  tx.guard_rule("the original answers are kept exactly", answers_are_kept)

  revisions_are_applied = after.forms.all_changes(before.forms, (_, old_form, new_form) => {
    form = new_form else return true
    form.is_revision_of(old_form else Form { ..form, revisions: [], latest_answers: none })
  })

  tx.guard_rule("revisions are kept, and give the current answers", revisions_are_applied)

  confirmations_are_kept = after.forms.all_changes(before.forms, (_, old_form, new_form) => {
    earlier = old_form else return true
    new_form is some(form) and form.confirmed.has_all(earlier.confirmed)
  })

  tx.guard_rule("a confirmed field stays confirmed", confirmations_are_kept)

  only_by_call_back = after.forms.all_changes(before.forms, (_, old_form, new_form) => {
    earlier = old_form else return true
    new_form is some(form) and form.respects_confirmed(earlier)
  })

  tx.guard_rule("a confirmed answer changes only by a call-back", only_by_call_back)
}

// A new correction could break these, and so could a change to a form or a limit that one rests on.
fn check_corrections(before: State, after: State, edit tx: Tx) {
  State { surveys, forms, findings } = after

  spares_confirmed = findings.all_changes(
    before.findings,
    (key, _, _) => not after.alters_confirmed(key),
  ) and forms.all_changes(before.forms, (key, _, _) => not after.alters_confirmed(key))
  tx.guard_rule("a correction never alters a confirmed field", spares_confirmed)

  are_sound = findings.all_changes(before.findings, (key, _, finding) => {
    some(:proposed(correction)) = finding else return true
    after.is_sound(key, correction)
  })

  tx.guard_rule("a correction passes every rule, with a clean form's answers", are_sound)

  are_current = forms.all_changes(before.forms, (key, old_form, new_form) => {
    old_form?.latest_answers == new_form?.latest_answers or after.supports_corrections(key)
  })

  tx.guard_rule("no correction rests on a replaced answer", are_current)

  loans_are_allowed = findings.all_changes(before.findings, (key, _, finding) => {
    some(:proposed(correction)) = finding else return true
    after.is_within_limit((key.0, correction.donor))
  })

  limits_are_met = surveys.all_changes(before.surveys, (survey_id, _, _) => {
    findings.count_under(survey_id) == 0
      or forms.keys_in(:under(survey_id)).all(donor => after.is_within_limit(donor))
  })

  tx.guard_rule("no form lends more often than the limit", loans_are_allowed and limits_are_met)
}

// Whether the form's own correction, and each that borrows from it, suits its current answers.
fn State.supports_corrections(self, key: FormKey) -> Bool {
  survey = @surveys.get(key.0) else return true
  form = @forms.get(key) else return true
  if @findings.get(key) is some(:proposed(own)) and not @is_sound(key, own) { return false }
  @spoiled_loans(survey.value, key, form.current()).is_empty()
}

fn State.alters_confirmed(self, key: FormKey) -> Bool {
  some(:proposed(correction)) = @findings.get(key) else return false
  @forms.get(key) is some(form) and correction.alters_any(form.confirmed)
}

fn State.is_within_limit(self, donor: FormKey) -> Bool {
  @surveys.get(donor.0) is some(survey) and @loans(donor) <= survey.donor_limit
}

// What a change to a survey does to its findings.
fn check_withdrawals(before: State, after: State, edit tx: Tx) {
  // Anything but a new limit can spoil any finding, or allow a better one.
  are_withdrawn = after.surveys.all_changes(before.surveys, (survey_id, old_survey, new_survey) => {
    after.findings.count_under(survey_id) == 0
      or old_survey is some(earlier)
        and new_survey is some(survey)
        and survey.is_same_but_for_limit(earlier.value)
  })

  tx.guard_rule("new questions or rules withdraw a survey's findings", are_withdrawn)

  none_is_new = after.surveys.all_changes(before.surveys, (_, _, _) => {
    after.findings.all_new_values(before.findings, finding => finding, _ => false)
  })

  tx.guard_rule("a change to a survey gives no form another finding", none_is_new)
}

// Only this rule can be broken without a bug. It has a message, so that gets 409 and not 500.
fn check_quota(before: State, after: State, edit tx: Tx) {
  within_quota = after.forms.all_changes(before.forms, ((survey_id, _), _, _) => {
    after.forms.count_under(survey_id) <= max_forms_per_survey
  })

  tx.guard_rule(
    "a survey has at most 10,000 forms",
    within_quota,
    message: "This survey already has 10,000 forms.",
  )
}
