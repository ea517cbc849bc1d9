// Storing a survey, and withdrawing the findings that the change spoils.
part of state

// Returns one of the stored survey's questions that a form has confirmed, and that `survey` lacks.
pub fn State.lost_confirmation(self, survey_id: Name, survey: Survey) -> Name? {
  claim match result {
    some(name) => @is_confirmed_question(survey_id, name) and not survey.questions.has(name)
    none => @may_store(survey_id, survey)
  }

  stored = try @surveys.get(survey_id)
  dropped = stored.questions.keys().filter(name => not survey.questions.has(name))
  if dropped.is_empty() { return none }
  for key in @forms.keys_in(:under(survey_id)) {
    form = @forms.get(key) else panic("it was just listed")
    if dropped.first_where(name => form.confirmed.has(name)) is some(name) { return name }
  }

  none
}

// A new question, category, trust or rule can spoil any finding, or allow a better one, so they're
// all withdrawn. A new limit leaves them be, as far as it allows.
pub fn State.put_survey(edit self, survey_id: Name, take survey: Frozen<Survey>) {
  proved require @may_store(survey_id, survey.value)
  claim @may_follow(old self)
  claim @surveys.row(survey_id) == some(old survey)
  claim identical(@forms, old @forms)
  claim if (old self).surveys.row(survey_id) is some(earlier)
      and differs_only_in_limit(earlier.value, (old survey).value) {
    @withdraws_just_excess(old self, survey_id, (old survey).donor_limit)
  } else {
    every key: FormKey {
      identical(
        @findings.row(key),
        if key.0 == survey_id { none } else { (old self).findings.row(key) },
      )
    }
  }

  if @surveys.get(survey_id) is some(stored) and stored.is_same_but_for_limit(survey.value) {
    if stored.donor_limit != survey.donor_limit { @set_limit(survey_id, survey.donor_limit) }
  } else {
    @withdraw_findings(survey_id)
    @surveys.put(survey_id, survey)
  }
}

fn State.set_limit(edit self, survey_id: Name, limit: DonorLimit) {
  claim @may_follow(old self) and identical(@forms, old @forms)
  claim @withdraws_just_excess(old self, survey_id, limit)
  claim (old self).surveys.row(survey_id) is some(earlier)
    and @surveys.row(survey_id) is some(survey)
    and identical(survey.value, Survey { ..earlier.value, donor_limit: limit })

  stored = @surveys.get(survey_id) else panic("only a stored survey has a limit")
  donors = @forms.keys_in(:under(survey_id))
  for done, donor in donors {
    invariant every key: FormKey {
      identical(@findings.row(key), (old self).findings.row(key))
        or @findings.row(key) is none and key.0 == survey_id and (old self).is_overdrawn(key, limit)
    }

    invariant every other: FormKey {
      borrowers(@findings, other)
        == if donors[..done].has(other) {
          min(borrowers((old self).findings, other), limit)
        } else {
          borrowers((old self).findings, other)
        }
    }

    @withdraw_excess(donor, limit)
  }

  @surveys.put(survey_id, Frozen.of(Survey { ..stored.value, donor_limit: limit }))
}

// Leaves the donor with at most `limit` loans. The first ids keep theirs, as a batch serves them
// first.
fn State.withdraw_excess(edit self, donor: FormKey, limit: DonorLimit) {
  claim @may_follow(old self)
  claim identical(@forms, old @forms) and identical(@surveys, old @surveys)
  claim borrowers(@findings, donor) == min(borrowers(old @findings, donor), limit)
  claim every other: FormKey {
    other == donor or borrowers(@findings, other) == borrowers(old @findings, other)
  }

  claim every key: FormKey {
    identical(@findings.row(key), (old self).findings.row(key))
      or @findings.row(key) is none
        and (old self).findings.row(key) is some(finding)
        and borrows(key, finding, donor)
        and borrowers(old @findings, donor) > limit
  }

  keys = @findings.all_with_key(it => it.donor, donor).keys()
  spec lent = borrowers(@findings, donor)
  for at, key in reverse keys {
    invariant @may_follow(old self)
    invariant identical(@forms, old @forms) and identical(@surveys, old @surveys)
    invariant min(lent, limit) <= borrowers(@findings, donor) <= lent
    invariant every other: FormKey {
      other == donor or borrowers(@findings, other) == borrowers(old @findings, other)
    }

    invariant every id: FormKey {
      identical(@findings.row(id), (old self).findings.row(id))
        or @findings.row(id) is none and keys[at..].has(id) and lent > limit
    }

    invariant borrowers(@findings, donor) <= limit
      or every id in keys[at..] { @findings.row(id) is none }

    if @loans(donor) > limit { @withdraw(key) }
  }
}
