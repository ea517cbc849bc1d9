// What the office is promised about the stored corrections, for the claims in state.stet.
part of state

// What each method that edits the State claims. A new State keeps the promises, so all do.
pub spec fn State.may_follow(self, earlier: State) -> Bool {
  @keeps_forms_of(earlier) and if earlier.keeps_promises() { @keeps_promises() }
}

// Under the survey and the confirmations as they now stand, every finding is the smallest and every
// correction is good. No donor is over the limit.
pub spec fn State.keeps_promises(self) -> Bool {
  (every key: FormKey {
    if @findings.row(key) is some(finding) { @is_smallest(key, finding) }
  })
    and every key: FormKey {
      if @findings.row(key) is some(:proposed(correction)) {
        @is_good(key, correction)
          and @surveys.row(key.0) is some(survey)
          and borrowers(@findings, (key.0, correction.donor)) <= survey.donor_limit
      }
    }
}

// This counts the rows themselves, so it doesn't rest on the index that the code asks. The store
// counts up to 1 << 50, which is far more than a survey has forms.
pub spec fn borrowers(findings: Findings, donor: FormKey) -> Int {
  min(findings.entries().count(((key, finding)) => borrows(key, finding, donor)), 1 << 50)
}

spec fn borrows(key: FormKey, finding: Finding, donor: FormKey) -> Bool {
  key.0 == donor.0 and finding is :proposed(correction) and correction.donor == donor.1
}

pub spec fn State.is_smallest(self, key: FormKey, finding: Finding) -> Bool {
  survey = @surveys.row(key.0) else return false
  form = @forms.row(key) else return false
  finding.is_smallest(survey.value, form.current(), form.confirmed)
}

spec fn State.is_good(self, key: FormKey, correction: Correction) -> Bool {
  survey = @surveys.row(key.0) else return false
  form = @forms.row(key) else return false
  donor = @forms.row((key.0, correction.donor)) else return false
  passes_every_rule(survey.value, form.current(), correction)
    and spares(form.confirmed, correction)
    and is_borrowed(survey.value, donor.current(), correction)
}

spec fn passes_every_rule(survey: Survey, answers: Answers, correction: Correction) -> Bool {
  every corrected: Answers {
    if correction.gives(answers, corrected) { checking.passes(survey, corrected) }
  }
}

spec fn spares(confirmed: Set<Name>, correction: Correction) -> Bool {
  every name in confirmed { not correction.changes.has(name) }
}

spec fn is_borrowed(survey: Survey, donor: Answers, correction: Correction) -> Bool {
  checking.passes(survey, donor)
    and every name, answer in correction.changes { donor.get(name) == answer }
}

// Every form is still there, with the very same answers, and with all that was confirmed.
spec fn State.keeps_forms_of(self, earlier: State) -> Bool {
  every key: FormKey {
    if earlier.forms.row(key) is some(old_form) {
      @forms.row(key) is some(form)
        and identical(form.answers, old_form.answers)
        and form.confirmed.has_all(old_form.confirmed)
    }
  }
}
