// Recording what a search has found, and withdrawing it.
part of state

// Returns false, and saves nothing, if the finding's donor has no loans left.
pub fn State.record(edit self, key: FormKey, take finding: Finding) -> Bool {
  proved require @is_smallest(key, finding)
  claim @may_follow(old self)
  claim if result {
    identical(@findings.row(key), some(old finding))
  } else {
    identical(self, old self)
  }

  // Only the limit refuses a finding.
  claim result
    or old finding is :proposed(correction)
      and @surveys.row(key.0) is some(survey)
      and borrowers(@findings, (key.0, correction.donor)) >= survey.donor_limit

  if finding is :proposed(correction) {
    if not @is_sound(key, correction) { panic("the search proposed an unsound correction") }
    survey = @surveys.get(key.0) else panic("a sound correction has a survey")
    if @loans((key.0, correction.donor)) >= survey.donor_limit { return false }
  }

  @findings.put(key, finding)
  true
}

// The search only proposes. This decides, and shares no code with it.
fn State.is_sound(self, key: FormKey, correction: Correction) -> Bool {
  claim result == @is_good(key, correction)

  survey = @surveys.get(key.0) else return false
  form = @forms.get(key) else return false
  donor = @forms.get((key.0, correction.donor)) else return false
  checking.is_clean(survey.value, correction.applied_to(form.current()))
    and not correction.alters_any(form.confirmed)
    and Lender(survey.value, donor.current()).can_lend(correction)
}

pub fn State.withdraw_findings(edit self, survey_id: Name) {
  claim @may_follow(old self)
  claim every key: FormKey {
    if key.0 == survey_id { @findings.row(key) is none }
  }

  @withdraw_each(@findings.keys_in(:under(survey_id)))
}

fn State.withdraw_each(edit self, keys: [FormKey]) {
  claim @may_follow(old self)
  claim identical(@forms, old @forms) and identical(@surveys, old @surveys)
  claim every key: FormKey {
    identical(@findings.row(key), if keys.has(key) { none } else { (old self).findings.row(key) })
  }

  for key in keys { @withdraw(key) }
}

fn State.withdraw(edit self, key: FormKey) {
  claim @may_follow(old self)

  @findings.remove(key)
}
