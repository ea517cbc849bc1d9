// What a form has lent, and what it can lend.
part of state

// Returns how many corrections borrow from this form.
pub fn State.loans(self, key: FormKey) -> Int {
  claim result == borrowers(@findings, key)

  count = @findings.count_by(it => it.donor, key)

  // The index has every row that borrows from the form, and no other.
  spec indexed = @findings.rows_with(it => it.donor, key)
  spec rows = @findings.entries().filter(((id, finding)) => borrows(id, finding, key))
  prove every (id, _) in rows { indexed.has(id) }
  prove rows.all_distinct(row => row.0)
  proof pigeonhole(rows, row => row.0, indexed.keys())
  prove every id in indexed.keys() { rows.map(row => row.0).has(id) }
  proof pigeonhole(indexed.keys(), id => id, rows.map(row => row.0))
  count
}

// A form's answers. Whether they're clean is slow to find, so that's done once for all its loans.
type Lender { answers: read Answers, is_clean: Bool }

fn Lender.new(survey: Survey, answers: Answers) -> Lender {
  Lender { answers, is_clean: checking.is_clean(survey, answers) }
}

fn Lender.can_lend(self, correction: Correction) -> Bool {
  @is_clean and correction.has_values_of(@answers)
}

// Returns the forms that borrow from `donor`, but couldn't if it had these answers.
fn State.spoiled_loans(self, survey: Survey, donor: FormKey, answers: Answers) -> List<FormKey> {
  claim every key: FormKey { result.has(key) == @is_spoiled(key, donor, survey, answers) }

  lender = Lender(survey, answers)
  loans = @findings.all_with_key(it => it.donor, donor).keys()
  if not lender.is_clean { return loans }  // This saves reading thousands of corrections.
  loans.filter(key => {
    @findings.get(key) is some(:proposed(correction)) and not lender.can_lend(correction)
  })
}

// Whether a revision has left the donor of a finding that isn't recorded yet unable to lend to it.
pub fn State.has_lost_donor(self, survey_id: Name, finding: Finding) -> Bool {
  :proposed(correction) = finding else return false
  donor = @forms.get((survey_id, correction.donor)) else panic("no form is removed")
  answers = donor.latest_answers else return false
  survey = @surveys.get(survey_id) else panic("a form has a survey")
  not Lender(survey.value, answers).can_lend(correction)
}
