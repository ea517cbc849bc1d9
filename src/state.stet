// The stored data, and the rules that it follows. Rows are kept in memory, and each change is
// synced to a log on disk before its response is sent.
part promises

import server/saved_state { Tx }
import server/store
import ./checking { Answers }
import ./form { Form, FormKey }
import ./repair { Correction, Finding }
import ./revision { Revision }
import ./survey { DonorLimit, Name, Survey }

pub const assistant_role = 0
pub const chief_role = 1

// Withdrawing a survey's corrections is one change, and this keeps it short.
const max_forms_per_survey = 10_000

pub data FindingIndexes { donor: store.Index<FormKey> }

pub FindingIndexes is store.Indexes<FormKey, Finding> {
  fn add_keys(edit self, key: FormKey, finding: Finding) {
    if finding is :proposed(correction) { @donor.add((key.0, correction.donor)) }
  }
}

pub type Findings = store.Table<FormKey, Finding, store.InMemory, FindingIndexes>

// Everyone who can sign in works in the one office, and may read all of this. Only the methods
// below can edit it. `rules` has every route prove `may_follow`, so a new one will want that claim.
pub type State {
  // By the survey's id. A survey is large, so readers share it and don't copy it.
  pub readonly surveys: store.Table<Name, Frozen<Survey>> = store.Table(),
  pub readonly forms: store.Table<FormKey, Form> = store.Table(),
  // Only for forms that aren't clean, and that have been searched under the current rules.
  pub readonly findings: Findings = store.Table(),
}

pub State is store.Tables

pub fn State.new() -> State {
  claim result.keeps_promises()

  State {}
}

pub const database = saved_state.Database<State>.new()

// Returns how many corrections borrow from this form.
pub fn State.loans(self, key: FormKey) -> Int {
  claim result == borrowers(@findings, key)

  count = @findings.count_by(it => it.donor, key)

  // The index has every row that borrows from the form, and no other.
  spec indexed = @findings.rows_with(it => it.donor, key)
  spec rows = @findings.entries().filter(((id, finding)) => borrows(id, finding, key))
  prove every (id, _) in rows { indexed.has(id) }
  prove rows.all_distinct(row => row.0)
  proof pigeonhole(rows, row => row.0, indexed.keys())
  prove every id in indexed.keys() { rows.map(row => row.0).has(id) }
  proof pigeonhole(indexed.keys(), id => id, rows.map(row => row.0))
  count
}

pub fn State.has_correction(self, key: FormKey) -> Bool { @findings.get(key) is some(:proposed(_)) }

// Returns one of the stored survey's questions that a form has confirmed, and that `survey` lacks.
pub fn State.lost_confirmation(self, survey_id: Name, survey: Survey) -> Name? {
  claim match result {
    some(name) => @is_confirmed_question(survey_id, name) and not survey.questions.has(name)
    none => @may_store(survey_id, survey)
  }

  stored = try @surveys.get(survey_id)
  dropped = stored.questions.keys().filter(name => not survey.questions.has(name))
  if dropped.is_empty() { return none }
  for key in @forms.keys_in(:under(survey_id)) {
    form = @forms.get(key) else panic("it was just listed")
    if dropped.first_where(name => form.confirmed.has(name)) is some(name) { return name }
  }

  none
}

// A new question, category, trust or rule can spoil any finding, or allow a better one, so they're
// all withdrawn. A new limit leaves them be, as far as it allows.
pub fn State.put_survey(edit self, survey_id: Name, take survey: Frozen<Survey>) {
  proved require @may_store(survey_id, survey.value)
  claim @may_follow(old self)
  claim @surveys.row(survey_id) == some(old survey)
  claim identical(@forms, old @forms)
  claim if (old self).surveys.row(survey_id) is some(earlier)
      and differs_only_in_limit(earlier.value, (old survey).value) {
    @withdraws_just_excess(old self, survey_id, (old survey).donor_limit)
  } else {
    every key: FormKey {
      identical(
        @findings.row(key),
        if key.0 == survey_id { none } else { (old self).findings.row(key) },
      )
    }
  }

  if @surveys.get(survey_id) is some(stored) and stored.is_same_but_for_limit(survey.value) {
    if stored.donor_limit != survey.donor_limit { @set_limit(survey_id, survey.donor_limit) }
  } else {
    @withdraw_findings(survey_id)
    @surveys.put(survey_id, survey)
  }
}

fn State.set_limit(edit self, survey_id: Name, limit: DonorLimit) {
  claim @may_follow(old self) and identical(@forms, old @forms)
  claim @withdraws_just_excess(old self, survey_id, limit)
  claim (old self).surveys.row(survey_id) is some(earlier)
    and @surveys.row(survey_id) is some(survey)
    and identical(survey.value, Survey { ..earlier.value, donor_limit: limit })

  stored = @surveys.get(survey_id) else panic("only a stored survey has a limit")
  donors = @forms.keys_in(:under(survey_id))
  for done, donor in donors {
    invariant every key: FormKey {
      identical(@findings.row(key), (old self).findings.row(key))
        or @findings.row(key) is none and key.0 == survey_id and (old self).is_overdrawn(key, limit)
    }

    invariant every other: FormKey {
      borrowers(@findings, other)
        == if donors[..done].has(other) {
          min(borrowers((old self).findings, other), limit)
        } else {
          borrowers((old self).findings, other)
        }
    }

    @withdraw_excess(donor, limit)
  }

  @surveys.put(survey_id, Frozen.of(Survey { ..stored.value, donor_limit: limit }))
}

// Leaves the donor with at most `limit` loans. The first ids keep theirs, as a batch serves them
// first.
fn State.withdraw_excess(edit self, donor: FormKey, limit: DonorLimit) {
  claim @may_follow(old self)
  claim identical(@forms, old @forms) and identical(@surveys, old @surveys)
  claim borrowers(@findings, donor) == min(borrowers(old @findings, donor), limit)
  claim every other: FormKey {
    other == donor or borrowers(@findings, other) == borrowers(old @findings, other)
  }

  claim every key: FormKey {
    identical(@findings.row(key), (old self).findings.row(key))
      or @findings.row(key) is none
        and (old self).findings.row(key) is some(finding)
        and borrows(key, finding, donor)
        and borrowers(old @findings, donor) > limit
  }

  keys = @findings.all_with_key(it => it.donor, donor).keys()
  spec lent = borrowers(@findings, donor)
  for at, key in reverse keys {
    invariant @may_follow(old self)
    invariant identical(@forms, old @forms) and identical(@surveys, old @surveys)
    invariant min(lent, limit) <= borrowers(@findings, donor) <= lent
    invariant every other: FormKey {
      other == donor or borrowers(@findings, other) == borrowers(old @findings, other)
    }

    invariant every id: FormKey {
      identical(@findings.row(id), (old self).findings.row(id))
        or @findings.row(id) is none and keys[at..].has(id) and lent > limit
    }

    invariant borrowers(@findings, donor) <= limit
      or every id in keys[at..] { @findings.row(id) is none }

    if @loans(donor) > limit { @withdraw(key) }
  }
}

pub fn State.withdraw_findings(edit self, survey_id: Name) {
  claim @may_follow(old self)
  claim every key: FormKey {
    if key.0 == survey_id { @findings.row(key) is none }
  }

  @withdraw_each(@findings.keys_in(:under(survey_id)))
}

fn State.withdraw_each(edit self, keys: [FormKey]) {
  claim @may_follow(old self)
  claim identical(@forms, old @forms) and identical(@surveys, old @surveys)
  claim every key: FormKey {
    identical(@findings.row(key), if keys.has(key) { none } else { (old self).findings.row(key) })
  }

  for key in keys { @withdraw(key) }
}

fn State.withdraw(edit self, key: FormKey) {
  claim @may_follow(old self)

  @findings.remove(key)
}

pub fn State.add_form(edit self, key: FormKey, take answers: Answers) {
  claim @may_follow(old self)
  claim @forms.row(key) is some(form)
    and identical(form.answers, old answers)
    and form.confirmed.is_empty()

  @forms.insert(key, Form { answers })
}

// Returns false, and saves nothing, if the finding's donor has no loans left.
pub fn State.record(edit self, key: FormKey, take finding: Finding) -> Bool {
  proved require @is_smallest(key, finding)
  claim @may_follow(old self)
  claim if result {
    identical(@findings.row(key), some(old finding))
  } else {
    identical(self, old self)
  }

  // Only the limit refuses a finding.
  claim result
    or old finding is :proposed(correction)
      and @surveys.row(key.0) is some(survey)
      and borrowers(@findings, (key.0, correction.donor)) >= survey.donor_limit

  if finding is :proposed(correction) {
    if not @is_sound(key, correction) { panic("the search proposed an unsound correction") }
    survey = @surveys.get(key.0) else panic("a sound correction has a survey")
    if @loans((key.0, correction.donor)) >= survey.donor_limit { return false }
  }

  @findings.put(key, finding)
  true
}

// Marks fields as confirmed with the respondent. A correction that leaves them alone is still the
// smallest, so it stays. Any other finding is withdrawn.
pub fn State.confirm(edit self, key: FormKey, fields: Set<Name>) {
  proved require every name in fields { @asks(key.0, name) or @is_stranded(key, name) }
  claim @may_follow(old self)
  claim identical(@surveys, old @surveys) and @forms.differs_only_at(old @forms, key)
  claim every other: FormKey {
    identical(@findings.row(other), (old self).findings.row(other))
      or other == key and @findings.row(key) is none
  }

  claim @forms.row(key) is some(form)
    and (old self).forms.row(key) is some(earlier)
    and identical(form, Form { ..earlier, confirmed: form.confirmed })
    and every name: Name {
      form.confirmed.has(name) == (fields.has(name) or earlier.confirmed.has(name))
    }

  var form = @forms.get(key) else panic("only a stored form is confirmed")
  if form.confirmed.has_all(fields) { return }
  form.confirmed.add_all(fields)
  still_stands =
    @findings.get(key) is some(:proposed(correction)) and not correction.alters_any(form.confirmed)
  proof if @findings.row(key) is some(finding)
      and @surveys.row(key.0) is some(survey)
      and @forms.row(key) is some(earlier) {
    repair.stays_smallest(
      finding,
      survey.value,
      earlier.current(),
      earlier.confirmed,
      survey.value,
      form.current(),
      form.confirmed,
    )
  }

  if not still_stands { @withdraw(key) }
  @forms.put(key, form)
}

// Stores the form's next revision, and withdraws whatever rested on an answer that it replaces.
// Returns the ids of the other forms that lose their corrections, in order.
pub fn State.revise(edit self, key: FormKey, take revision: Revision) -> List<Name> {
  proved require @forms.row(key) is some(form) and form.may_take(revision)
  proved require every name, _ in revision.answers { @asks(key.0, name) }
  claim @may_follow(old self)
  claim @forms.row(key) is some(form)
    and (old self).forms.row(key) is some(earlier)
    and form.is_after(earlier, old revision)

  // If it changes an answer, the form's own finding goes.
  claim if (old self).forms.row(key) is some(earlier) and @forms.row(key) is some(form) {
    @findings.row(key) is none or identical(form.current(), earlier.current())
  }

  // No other form is touched, except to withdraw a correction that's spoiled, and those are
  // returned.
  claim @forms.differs_only_at((old self).forms, key)
  claim if (old self).keeps_promises()
      and @surveys.row(key.0) is some(survey)
      and @forms.row(key) is some(form) {
    every other: FormKey {
      if other == key {
        not result.has(other.1)
      } else if (old self).is_spoiled(other, key, survey.value, form.current()) {
        @findings.row(other) is none and result.has(other.1)
      } else {
        identical(@findings.row(other), (old self).findings.row(other))
          and not (other.0 == key.0 and result.has(other.1))
      }
    }
  }

  survey = @surveys.get(key.0) else panic("a form has a survey")
  var form = @forms.get(key) else panic("only a stored form is revised")
  confirmed = Set.of(revision.answers.keys().filter(name => revision.confirms(name)))
  var spoiled = List<FormKey>()
  if form.add_revision(revision) {
    @withdraw(key)
    spoiled = @spoiled_loans(survey.value, key, form.current())
    @withdraw_each(spoiled)
  }

  // If no answer has changed, the promises say that nothing is spoiled.
  prove if (old self).keeps_promises() {
    every other: FormKey {
      spoiled.has(other)
        == (other != key and (old self).is_spoiled(other, key, survey.value, form.current()))
    }
  }

  ids = spoiled.map(borrower => borrower.1)
  prove every borrower in spoiled { borrower.0 == key.0 }
  prove every id: Name { ids.has(id) == spoiled.has((key.0, id)) }
  prove every other: FormKey {
    other == key
      or identical(
        @findings.row(other),
        if spoiled.has(other) { none } else { (old self).findings.row(other) },
      )
  }

  @replace_form(key, form)
  @confirm(key, confirmed)
  ids
}

// Whatever rested on the answers that it replaces has to have been withdrawn.
fn State.replace_form(edit self, key: FormKey, take form: Form) {
  claim identical(@findings, old @findings) and identical(@surveys, old @surveys)
  claim identical(@forms.row(key), some(old form)) and @forms.differs_only_at(old @forms, key)
  claim if (old self).keeps_promises() and (old self).has_room_for(key, old form) {
    @keeps_promises()
  }

  @forms.put(key, form)
}

// Returns the forms that borrow from `donor`, but couldn't if it had these answers.
fn State.spoiled_loans(self, survey: Survey, donor: FormKey, answers: Answers) -> List<FormKey> {
  claim every key: FormKey { result.has(key) == @is_spoiled(key, donor, survey, answers) }

  loans = @findings.all_with_key(it => it.donor, donor).keys()
  if not checking.is_clean(survey, answers) { return loans }
  loans.filter(key => {
    @findings.get(key) is some(:proposed(correction)) and not correction.has_values_of(answers)
  })
}

// The search only proposes. This decides, and shares no code with it.
fn State.is_sound(self, key: FormKey, correction: Correction) -> Bool {
  claim result == @is_good(key, correction)

  survey = @surveys.get(key.0) else return false
  form = @forms.get(key) else return false
  donor = @forms.get((key.0, correction.donor)) else return false
  checking.is_clean(survey.value, correction.applied_to(form.current()))
    and not correction.alters_any(form.confirmed)
    and checking.is_clean(survey.value, donor.current())
    and correction.has_values_of(donor.current())
}

// Whether the form's own correction, and each that borrows from it, suits its current answers.
fn State.supports_corrections(self, key: FormKey) -> Bool {
  survey = @surveys.get(key.0) else return true
  form = @forms.get(key) else return true
  if @findings.get(key) is some(:proposed(own)) and not @is_sound(key, own) { return false }
  @spoiled_loans(survey.value, key, form.current()).is_empty()
}

fn State.alters_confirmed(self, key: FormKey) -> Bool {
  some(:proposed(correction)) = @findings.get(key) else return false
  @forms.get(key) is some(form) and correction.alters_any(form.confirmed)
}

fn State.is_within_limit(self, donor: FormKey) -> Bool {
  @surveys.get(donor.0) is some(survey) and @loans(donor) <= survey.donor_limit
}

pub State is saved_state.Stored {
  keeps_members = true

  // This runs after every change, whichever route made it. If a rule is broken, nothing is saved.
  fn rules(before: State, after: State, edit tx: Tx) {
    // A new table won't compile until it's listed here.
    State { surveys, forms, findings } = after

    by_chief = surveys.all_changes(before.surveys, (_, _, _) => tx.role >= chief_role)
    kept_by_chief = tx.keeps_rule("only the chief changes a survey", by_chief)
    proved require kept_by_chief

    answers_are_kept = forms.all_changes(before.forms, (_, old_form, new_form) => {
      earlier = old_form else return true
      new_form is some(form) and form.answers == earlier.answers
    })

    tx.guard_rule("the original answers are kept exactly", answers_are_kept)

    revisions_are_applied = forms.all_changes(before.forms, (_, old_form, new_form) => {
      form = new_form else return true
      form.is_revision_of(old_form else Form { ..form, revisions: [], latest_answers: none })
    })

    tx.guard_rule("revisions are kept, and give the current answers", revisions_are_applied)

    confirmations_are_kept = forms.all_changes(before.forms, (_, old_form, new_form) => {
      earlier = old_form else return true
      new_form is some(form) and form.confirmed.has_all(earlier.confirmed)
    })

    tx.guard_rule("a confirmed field stays confirmed", confirmations_are_kept)

    questions_are_kept = surveys.all_changes(before.surveys, (survey_id, _, new_survey) => {
      new_survey is some(survey) and before.lost_confirmation(survey_id, survey.value) is none
    })

    tx.guard_rule("a confirmed question stays in its survey", questions_are_kept)

    only_by_call_back = forms.all_changes(before.forms, (_, old_form, new_form) => {
      earlier = old_form else return true
      new_form is some(form) and form.respects_confirmed(earlier)
    })

    tx.guard_rule("a confirmed answer changes only by a call-back", only_by_call_back)

    // A new correction could break this, and so could a new confirmation.
    spares_confirmed = findings.all_changes(
      before.findings,
      (key, _, _) => not after.alters_confirmed(key),
    ) and forms.all_changes(before.forms, (key, _, _) => not after.alters_confirmed(key))
    tx.guard_rule("a correction never alters a confirmed field", spares_confirmed)

    are_sound = findings.all_changes(before.findings, (key, _, finding) => {
      some(:proposed(correction)) = finding else return true
      after.is_sound(key, correction)
    })

    tx.guard_rule("a correction passes every rule, with a clean form's answers", are_sound)

    are_current = forms.all_changes(before.forms, (key, old_form, new_form) => {
      old_form?.latest_answers == new_form?.latest_answers or after.supports_corrections(key)
    })

    tx.guard_rule("no correction rests on a replaced answer", are_current)

    within_limit = findings.all_changes(before.findings, (key, _, finding) => {
      some(:proposed(correction)) = finding else return true
      after.is_within_limit((key.0, correction.donor))
    })

    // A lower limit could break it too.
    limits_are_met = surveys.all_changes(before.surveys, (survey_id, _, _) => {
      findings.count_under(survey_id) == 0
        or forms.keys_in(:under(survey_id)).all(donor => after.is_within_limit(donor))
    })

    tx.guard_rule("no form lends more often than the limit", within_limit and limits_are_met)

    // Anything but a new limit can spoil any finding, or allow a better one.
    are_withdrawn = surveys.all_changes(before.surveys, (survey_id, old_survey, new_survey) => {
      findings.count_under(survey_id) == 0
        or old_survey is some(earlier)
          and new_survey is some(survey)
          and survey.is_same_but_for_limit(earlier.value)
    })

    tx.guard_rule("new questions or rules withdraw a survey's findings", are_withdrawn)

    none_is_new = surveys.all_changes(before.surveys, (_, _, _) => {
      findings.all_new_values(before.findings, finding => finding, _ => false)
    })

    tx.guard_rule("a change to a survey gives no form another finding", none_is_new)

    // A request may break this rule. It has a message, so that gets 409 and not 500.
    within_quota = forms.all_changes(before.forms, ((survey_id, _), _, _) => {
      forms.count_under(survey_id) <= max_forms_per_survey
    })

    tx.guard_rule(
      "a survey has at most 10,000 forms",
      within_quota,
      message: "This survey already has 10,000 forms.",
    )

    // Every change that the server can make has to prove this, whichever methods it calls. Only the
    // tests that break a rule on purpose skip the proof.
    if not tx.skips_proof {
      proved require after.may_follow(before)
    }
  }
}
