// What the office is promised about the stored forms and corrections, for the claims on State.
part of state

// What each method that edits the State claims. A new State keeps the promises, so all do.
pub spec fn State.may_follow(self, earlier: State) -> Bool {
  @keeps_forms_of(earlier)
    and @strands_no_confirmation(earlier)
    and if earlier.keeps_promises() { @keeps_promises() }
}

// Every confirmed field is a question of its survey. Older data may have some that aren't, but
// there's never another, whether it's the survey or the form that changes.
spec fn State.strands_no_confirmation(self, earlier: State) -> Bool {
  every key: FormKey {
    every name: Name {
      if @is_stranded(key, name) { earlier.is_stranded(key, name) }
    }
  }
}

spec fn State.is_stranded(self, key: FormKey, name: Name) -> Bool {
  @forms.row(key) is some(form) and form.confirmed.has(name) and not @asks(key.0, name)
}

pub spec fn State.asks(self, survey_id: Name, name: Name) -> Bool {
  @surveys.row(survey_id) is some(survey) and survey.questions.has(name)
}

spec fn State.is_confirmed_question(self, survey_id: Name, name: Name) -> Bool {
  @asks(survey_id, name) and any key: FormKey {
    key.0 == survey_id and @forms.row(key) is some(form) and form.confirmed.has(name)
  }
}

pub spec fn State.may_store(self, survey_id: Name, survey: Survey) -> Bool {
  every name: Name {
    if @is_confirmed_question(survey_id, name) { survey.questions.has(name) }
  }
}

// Under the survey and the confirmations as they now stand, every finding is the smallest and every
// correction is good. No donor is over the limit. All of that goes by the forms' current answers,
// which are just what their revisions make of the original ones.
pub spec fn State.keeps_promises(self) -> Bool {
  (every key: FormKey {
    if @findings.row(key) is some(finding) { @is_smallest(key, finding) }
  })
    and every key: FormKey {
      if @findings.row(key) is some(:proposed(correction)) {
        @is_good(key, correction)
          and @surveys.row(key.0) is some(survey)
          and borrowers(@findings, (key.0, correction.donor)) <= survey.donor_limit
      }
    }
    and every key: FormKey {
      if @forms.row(key) is some(form) { form.follows_revisions() }
    }
}

// This counts the rows themselves, so it doesn't rest on the index that the code asks. The store
// counts up to 1 << 50, which is far more than a survey has forms.
pub spec fn borrowers(findings: Findings, donor: FormKey) -> Int {
  min(findings.entries().count(((key, finding)) => borrows(key, finding, donor)), 1 << 50)
}

spec fn borrows(key: FormKey, finding: Finding, donor: FormKey) -> Bool {
  key.0 == donor.0 and finding is :proposed(correction) and correction.donor == donor.1
}

pub spec fn State.is_smallest(self, key: FormKey, finding: Finding) -> Bool {
  survey = @surveys.row(key.0) else return false
  form = @forms.row(key) else return false
  finding.is_smallest(survey.value, form.current(), form.confirmed)
}

spec fn State.is_good(self, key: FormKey, correction: Correction) -> Bool {
  survey = @surveys.row(key.0) else return false
  form = @forms.row(key) else return false
  donor = @forms.row((key.0, correction.donor)) else return false
  passes_every_rule(survey.value, form.current(), correction)
    and spares(form.confirmed, correction)
    and is_borrowed(survey.value, donor.current(), correction)
}

spec fn passes_every_rule(survey: Survey, answers: Answers, correction: Correction) -> Bool {
  every corrected: Answers {
    if correction.gives(answers, corrected) { checking.passes(survey, corrected) }
  }
}

spec fn spares(confirmed: Set<Name>, correction: Correction) -> Bool {
  every name in confirmed { not correction.changes.has(name) }
}

spec fn is_borrowed(survey: Survey, donor: Answers, correction: Correction) -> Bool {
  checking.passes(survey, donor)
    and every name, answer in correction.changes { donor.get(name) == answer }
}

// Every form is still there, with the very same original answers and revisions, and with all that
// was confirmed. A confirmed answer is as it was, unless a new call-back names it.
spec fn State.keeps_forms_of(self, earlier: State) -> Bool {
  every key: FormKey {
    if earlier.forms.row(key) is some(old_form) {
      @forms.row(key) is some(form)
        and identical(form.answers, old_form.answers)
        and form.confirmed.has_all(old_form.confirmed)
        and form.keeps_revisions_of(old_form)
        and every name in old_form.confirmed {
          form.current().get(name) == old_form.current().get(name)
            or any at in old_form.revisions.size..form.revisions.size {
              form.revisions[at].is_call_back_on(name)
            }
        }
    }
  }
}

// The form's correction borrows from `donor`, but couldn't if that had these answers.
spec fn State.is_spoiled(
  self,
  key: FormKey,
  donor: FormKey,
  survey: Survey,
  answers: Answers,
) -> Bool {
  key.0 == donor.0
    and @findings.row(key) is some(:proposed(correction))
    and correction.donor == donor.1
    and not is_borrowed(survey, answers, correction)
}

// Putting this form in place of the stored one would break no promise.
spec fn State.has_room_for(self, key: FormKey, form: Form) -> Bool {
  survey = @surveys.row(key.0) else return false
  stored = @forms.row(key) else return false
  form.follows_revisions()
    and identical(form.confirmed, stored.confirmed)
    and (identical(form.current(), stored.current())
      or @findings.row(key) is none
        and every other: FormKey { not @is_spoiled(other, key, survey.value, form.current()) })
}

spec fn differs_only_in_limit(earlier: Survey, survey: Survey) -> Bool {
  earlier == Survey { ..survey, donor_limit: earlier.donor_limit }
}

// Every finding is as it was, unless it's a correction whose donor had lent more than `limit`. Such
// a donor keeps as many loans as that allows.
spec fn State.withdraws_just_excess(self, earlier: State, survey_id: Name, limit: Int) -> Bool {
  (every key: FormKey {
    identical(@findings.row(key), earlier.findings.row(key))
      or @findings.row(key) is none and key.0 == survey_id and earlier.is_overdrawn(key, limit)
  })
    and every donor: FormKey {
      if donor.0 == survey_id {
        borrowers(@findings, donor) >= min(borrowers(earlier.findings, donor), limit)
      }
    }
}

// The form's correction borrows from a donor that has more than `limit` loans.
spec fn State.is_overdrawn(self, key: FormKey, limit: Int) -> Bool {
  @findings.row(key) is some(:proposed(correction))
    and borrowers(@findings, (key.0, correction.donor)) > limit
}
