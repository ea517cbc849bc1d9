// Choosing a form's correction: first the fields to change, and then the donor of their values.
part repair_proofs

import bitset { BitSet }
import ./checking { Answers }
import ./model { Choice, Model, are_questions_of, stands_for }
import ./one_change { Fix, keeps_all_but }
import ./search { Repair, cost_of, cost_of_any_change, costs_in, is_among, is_changed, is_solution }
import ./sieve { Sieve }
import ./smallest {
  has_no_repair, has_one_field_repair, is_no_worse, is_repair, is_unbeaten, total_trust, trust_in,
}
import ./steps { Deadline, Meter, OutOfSteps, steps_for_donor, steps_for_fields }
import ./survey { DonorLimit, Name, Survey }

// Returns true if the search shows that no form at all could pass these rules.
pub fn is_contradictory(survey: Survey) -> Bool {
  claim if result {
    every answers: Answers { not checking.passes(survey, answers) }
  }

  var repairer = Repairer(survey), meter = Meter()
  blank: Answers = Map()
  nothing_confirmed = Set<Name>()
  prove every answers: Answers {
    if checking.passes(survey, answers) {
      is_repair(survey, blank, nothing_confirmed, answers.keys(), answers)
    }
  }

  repairer.repair(blank, nothing_confirmed, edit meter) is :impossible
}

// `changes` has the new answer for each field that's changed, all from the form `donor`.
pub data Correction { donor: Name, changes: Answers }

// Whether `corrected` has the changes, and the form's own answer everywhere else.
pub spec fn Correction.gives(self, answers: Answers, corrected: Answers) -> Bool {
  every name: Name {
    corrected.get(name) == if @changes.has(name) { @changes.get(name) } else { answers.get(name) }
  }
}

pub fn Correction.applied_to(self, answers: Answers) -> Answers {
  claim @gives(answers, result)

  var corrected = copy answers
  for name, answer in @changes { corrected[name] = answer }
  corrected
}

pub fn Correction.alters_any(self, fields: Set<Name>) -> Bool {
  @changes.any((name, _) => fields.has(name))
}

pub fn Correction.has_values_of(self, donor: Answers) -> Bool {
  @changes.all((name, answer) => donor.get(name) == answer)
}

// What the search found for a form that isn't clean.
pub type Finding =
  | proposed(Correction)
  | no_donor(List<Name>)  // These fields would do, but no form that may lend has values that fit.
  | impossible            // Nothing passes every rule and leaves the confirmed fields alone.
  | too_hard              // The search ran out of steps.

// The search missed no smaller repair, and none at all if it says that there's none.
pub spec fn Finding.is_smallest(
  self,
  survey: Survey,
  answers: Answers,
  confirmed: Set<Name>,
) -> Bool {
  match self {
    :proposed(correction) => is_unbeaten(survey, answers, confirmed, correction.changes.keys())
    :no_donor(names) => is_unbeaten(survey, answers, confirmed, names)
    :impossible => has_no_repair(survey, answers, confirmed)
    :too_hard => true
  }
}

pub fn Finding.fields_to_change(self) -> List<Name>? {
  match self {
    :proposed(correction) => correction.changes.keys()
    :no_donor(names) => names
    :impossible | :too_hard => none
  }
}

data Donor { id: Name, values: List<Size>, loans: Int }

// A survey's rules, and its clean forms.
pub type Repairer {
  pub readonly survey: ProofOnly<Survey>,
  model: Model,
  donor_limit: DonorLimit,
  donors: List<Donor> = [],
}
  claim @model.describes(@survey)
  claim every method { identical(@survey, old @survey) }

pub fn Repairer.new(survey: Survey) -> Repairer {
  claim identical(result.survey, survey)

  Repairer { survey: proof_only(survey), model: model.of(survey), donor_limit: survey.donor_limit }
}

// The answers have to be clean. `loans` is how many corrections already borrow from them.
pub fn Repairer.add_donor(edit self, id: Name, answers: Answers, loans: Int) {
  values = @model.values_of(answers).map(value => value else panic("a clean form has no blanks"))
  @donors.push(Donor { id, values, loans })
}

// The answers mustn't be clean. A correction counts against its donor in later calls.
pub fn Repairer.repair(
  edit self,
  answers: Answers,
  confirmed: Set<Name>,
  edit meter: Meter,
  max_steps: Int = steps_for_fields,
) -> Finding {
  claim result.is_smallest(@survey, answers, confirmed)

  // Whatever the limit, the rules and the donors, it never gives up on a single change.
  claim if result is :too_hard { not has_one_field_repair(@survey, answers, confirmed) }

  form = CodedForm(@model, answers, confirmed)
  found = @choose_fields(form, edit meter, max_steps) catch OutOfSteps(_) { return :too_hard }
  cheapest = found else return :impossible
  chosen = @choose_donor(form, cheapest, edit meter) catch OutOfSteps(_) { return :too_hard }
  loan = chosen else {
    names = cheapest.repair.fields.map(field => @model.fields[field].name)
    proof cheapest_is_unbeaten(@survey, @model, answers, confirmed, cheapest.repair, names)
    return :no_donor(names)
  }

  edit donor = @donors[loan.donor]
  donor.loans += 1
  changes = @model.answers(loan.repair.fields, donor.values)
  proof cheapest_is_unbeaten(@survey, @model, answers, confirmed, loan.repair, changes.keys())
  :proposed(Correction { donor: donor.id, changes })
}

// A form in the model's numbers. A field is fixed if it's confirmed.
type CodedForm {
  given: List<Size?>,
  is_fixed: List<Bool>,
  answers: ProofOnly<Answers>,
  confirmed: ProofOnly<Set<Name>>,
}

fn CodedForm.new(model: Model, answers: Answers, confirmed: Set<Name>) -> CodedForm {
  claim result.suits(model)
  claim identical(result.answers, answers) and identical(result.confirmed, confirmed)

  CodedForm {
    given: model.values_of(answers),
    is_fixed: model.fields.map(field => confirmed.has(field.name)),
    answers: proof_only(answers),
    confirmed: proof_only(confirmed),
  }
}

// Each field may keep its given value. Unless it's fixed, it may also take one of its `others`.
fn CodedForm.options(self, others: fn(Size) -> BitSet) -> List<BitSet> {
  List.filled_by(@given.size, field => {
    var values = if @is_fixed[field] { BitSet.new() } else { others(field) }
    if @given[field] is some(value) { values.add(value) }
    values
  })
}

// The least that would put a form right. Other sets of fields may tie with `repair`, and a donor
// may suit just one of them.
data Cheapest { repair: Repair, ties: Ties }

type Ties =
  | listed(List<Fix>)          // One change would do, and these are all that tie.
  | unlisted(until: Deadline)  // It takes several, so each donor needs a search.

// Returns none if nothing would put the form right.
fn Repairer.choose_fields(self, form: CodedForm, edit meter: Meter, max_steps: Int) -> Cheapest? {
  proved require form.suits(@model)
  claim if succeeds {
    match result {
      some(cheapest) => cheapest.suits(@model)
        and costs_at_least(@survey, form.answers, form.confirmed, cheapest.repair.cost)
      none => has_no_repair(@survey, form.answers, form.confirmed)
    }
  }

  claim if has_one_field_repair(@survey, form.answers, form.confirmed) {
    succeeds and result is some(cheapest) and cheapest.ties is :listed(_)
  }

  any_value = form.options(field => @model.fields[field].all_values())
  spec all_options = any_value
  fixes = one_change.cheapest(@model, form.given, any_value, edit meter)

  // A repair of one field or none is among the solutions that were tried.
  prove every changed: List<Name> {
    every corrected: Answers {
      if is_repair(@survey, form.answers, form.confirmed, changed, corrected)
          and changed.size <= 1 {
        changed.size == 1 and not fixes.is_empty() and every fix in fixes {
          @model.fields[fix.field].trust <= trust_in(@survey, changed[0])
        }
      }
    }
  } by {
    repair_is_solution(@survey, @model, form, any_value, changed, corrected)
    short_repair_keeps_the_rest(@survey, @model, form, changed, corrected)
  }

  if fixes.first() is some(first) {
    prove every changed: List<Name> {
      total_price(@survey, changed) >= cost_of_any_change * changed.size
        and if changed.size == 1 { total_price(@survey, changed) == price(@survey, changed[0]) }
    }

    return Cheapest { repair: first.repair(@model), ties: :listed(fixes) }
  }

  // The limit only starts here, so the look for a single change takes nothing from it.
  deadline = meter.deadline_in(max_steps)
  found =
    search.cheapest(@model.conflicts, costs_in(@model), form.given, any_value, edit meter, deadline)

  // Every repair is among the solutions that were searched, so none costs less.
  prove every changed: List<Name> {
    every corrected: Answers {
      if is_repair(@survey, form.answers, form.confirmed, changed, corrected) {
        found is some(repair) and repair.cost <= total_price(@survey, changed)
      }
    }
  } by {
    repair_is_solution(@survey, @model, form, all_options, changed, corrected)
  }

  Cheapest { repair: try found, ties: :unlisted(deadline.later_by(steps_for_donor)) }
}

// The donor at this position has values that fit the repair's fields.
data Loan { donor: Size, repair: Repair }

// Returns the most similar donor whose values fit a smallest set of fields, if there is one.
fn Repairer.choose_donor(self, form: CodedForm, cheapest: Cheapest, edit meter: Meter) -> Loan? {
  proved require form.suits(@model) and cheapest.suits(@model)
  claim succeeds or cheapest.ties is :unlisted(_)
  claim if succeeds and result is some(loan) { loan.is_within(@model, cheapest.repair.cost) }

  match cheapest.ties {
    :listed(fixes) => @donor_for_fixes(form, fixes)
    :unlisted(deadline) => @donor_for_cost(form, cheapest.repair.cost, edit meter, deadline)
  }
}

fn Repairer.donor_for_fixes(self, form: CodedForm, fixes: [Fix]) -> Loan? {
  proved require every fix in fixes { fix.field < @model.fields.size }
  claim if result is some(loan) {
    any fix in fixes { loan.is_within(@model, costs_in(@model)[fix.field]) }
  }

  for donor in @donors_by_similarity(form.given) {
    values = @donors[donor].values
    fix = fixes.first_where(each => each.values.has(values[each.field])) else continue
    return Loan { donor, repair: fix.repair(@model) }
  }

  none
}

// Each donor gets a search of its own, which has only that donor's values to choose from.
fn Repairer.donor_for_cost(
  self,
  form: CodedForm,
  cost: Int,
  edit meter: Meter,
  deadline: Deadline,
) -> Loan? {
  proved require form.suits(@model)
  claim if succeeds and result is some(loan) { loan.is_within(@model, cost) }

  given = form.given
  costs = costs_in(@model)
  var sieve = Sieve()
  for rank, donor in @donors_by_similarity(given) {
    values = @donors[donor].values
    borrowed = form.options(field => BitSet.of([values[field]]))

    // The nearest usually fits, and the sieve would only slow that down.
    if rank > 0 and sieve.rules_out(@model, given, values, borrowed, cost, edit meter, deadline) {
      continue
    }

    repair = search.cheapest(@model.conflicts, costs, given, borrowed, edit meter, deadline, cost)
      else continue
    return Loan { donor, repair }
  }

  none
}

// Returns the donors that may still lend, those with the most answers in common first. Ties go to
// the one that has lent least, and then to the one that was added first.
fn Repairer.donors_by_similarity(self, given: [Size?]) -> List<Size> {
  var ranked = List<(Int, Int, Size)>()
  for at, donor in @donors {
    if donor.loans >= @donor_limit { continue }
    var differences = 0
    for field, value in donor.values {
      if given[field] != value { differences += 1 }
    }

    ranked.push((differences, donor.loans, at))
  }

  ranked.sorted().map(((_, _, at)) => at)
}
