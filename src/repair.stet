// Choosing a form's correction: first the fields to change, and then the donor of their values.
part repair_proofs

import bitset { BitSet }
import ./checking { Answers }
import ./model { Choice, Model, are_questions_of, stands_for }
import ./one_change { keeps_all_but }
import ./search { Repair, cost_of, cost_of_any_change, costs_in, is_among, is_changed, is_solution }
import ./sieve { Sieve }
import ./smallest {
  has_no_repair, has_one_field_repair, is_no_worse, is_repair, is_unbeaten, total_trust, trust_in,
}
import ./steps { Deadline, Meter, OutOfSteps, steps_for_donor, steps_for_fields }
import ./survey { DonorLimit, Name, Survey }

// Returns true if the search shows that no form at all could pass these rules.
pub fn is_contradictory(survey: Survey) -> Bool {
  claim if result {
    every answers: Answers { not checking.passes(survey, answers) }
  }

  var repairer = Repairer(survey), meter = Meter()
  blank: Answers = Map()
  nothing_confirmed = Set<Name>()
  prove every answers: Answers {
    if checking.passes(survey, answers) {
      is_repair(survey, blank, nothing_confirmed, answers.keys(), answers)
    }
  }

  repairer.repair(blank, nothing_confirmed, edit meter) is :impossible
}

// `changes` has the new answer for each field that's changed, all from the form `donor`.
pub data Correction { donor: Name, changes: Answers }

// Whether `corrected` has the changes, and the form's own answer everywhere else.
pub spec fn Correction.gives(self, answers: Answers, corrected: Answers) -> Bool {
  every name: Name {
    corrected.get(name) == if @changes.has(name) { @changes.get(name) } else { answers.get(name) }
  }
}

pub fn Correction.applied_to(self, answers: Answers) -> Answers {
  claim @gives(answers, result)

  var corrected = copy answers
  for name, answer in @changes { corrected[name] = answer }
  corrected
}

pub fn Correction.alters_any(self, fields: Set<Name>) -> Bool {
  @changes.any((name, _) => fields.has(name))
}

pub fn Correction.has_values_of(self, donor: Answers) -> Bool {
  @changes.all((name, answer) => donor.get(name) == answer)
}

// What the search found for a form that isn't clean.
pub type Finding =
  | proposed(Correction)
  | no_donor(List<Name>)  // These fields would do, but no form that may lend has values that fit.
  | impossible            // Nothing passes every rule and leaves the confirmed fields alone.
  | too_hard              // The search ran out of steps.

// The search missed no smaller repair, and none at all if it says that there's none.
pub spec fn Finding.is_smallest(
  self,
  survey: Survey,
  answers: Answers,
  confirmed: Set<Name>,
) -> Bool {
  match self {
    :proposed(correction) => is_unbeaten(survey, answers, confirmed, correction.changes.keys())
    :no_donor(names) => is_unbeaten(survey, answers, confirmed, names)
    :impossible => has_no_repair(survey, answers, confirmed)
    :too_hard => true
  }
}

pub fn Finding.fields_to_change(self) -> List<Name>? {
  match self {
    :proposed(correction) => correction.changes.keys()
    :no_donor(names) => names
    :impossible | :too_hard => none
  }
}

data Donor { id: Name, values: List<Size>, loans: Int }

// A survey's rules, and its clean forms.
pub type Repairer {
  pub readonly survey: ProofOnly<Survey>,
  model: Model,
  donor_limit: DonorLimit,
  donors: List<Donor> = [],
}
  claim @model.describes(@survey)
  claim every method { identical(@survey, old @survey) }

pub fn Repairer.new(survey: Survey) -> Repairer {
  claim identical(result.survey, survey)

  Repairer { survey: proof_only(survey), model: model.of(survey), donor_limit: survey.donor_limit }
}

// The answers have to be clean. `loans` is how many corrections already borrow from them.
pub fn Repairer.add_donor(edit self, id: Name, answers: Answers, loans: Int) {
  values = @model.values_of(answers).map(value => value else panic("a clean form has no blanks"))
  @donors.push(Donor { id, values, loans })
}

// The answers mustn't be clean. A correction counts against its donor in later calls.
pub fn Repairer.repair(
  edit self,
  answers: Answers,
  confirmed: Set<Name>,
  edit meter: Meter,
  max_steps: Int = steps_for_fields,
) -> Finding {
  claim result.is_smallest(@survey, answers, confirmed)

  // Whatever the limit, the rules and the donors, it never gives up on a single change.
  claim if result is :too_hard { not has_one_field_repair(@survey, answers, confirmed) }

  if @find_one_change(answers, confirmed, edit meter) is some(finding) { return finding }
  deadline = meter.deadline_in(max_steps)
  @find(answers, confirmed, edit meter, deadline) catch OutOfSteps(_) { :too_hard }
}

// Returns none if no single change would do.
fn Repairer.find_one_change(
  edit self,
  answers: Answers,
  confirmed: Set<Name>,
  edit meter: Meter,
) -> Finding? {
  claim match result {
    some(finding) => finding is not :too_hard and finding.is_smallest(@survey, answers, confirmed)
    none => not has_one_field_repair(@survey, answers, confirmed)
  }

  given = @model.values_of(answers)
  is_fixed = @model.fields.map(field => confirmed.has(field.name))
  any_value = options(given, is_fixed, field => @model.fields[field].all_values())
  fixes = one_change.cheapest(@model, given, any_value, edit meter)

  // A repair of one field or none is among the solutions that were tried.
  prove every changed: List<Name> {
    every corrected: Answers {
      if is_repair(@survey, answers, confirmed, changed, corrected) and changed.size <= 1 {
        changed.size == 1 and not fixes.is_empty() and every fix in fixes {
          @model.fields[fix.field].trust <= trust_in(@survey, changed[0])
        }
      }
    }
  } by {
    repair_is_solution(@survey, @model, answers, confirmed, given, any_value, changed, corrected)
    short_repair_keeps_the_rest(@survey, @model, answers, confirmed, given, changed, corrected)
  }

  first = try fixes.first()
  for at in @donors_by_similarity(given) {
    edit donor = @donors[at]
    fix = fixes.first_where(each => each.values.has(donor.values[each.field])) else continue
    donor.loans += 1
    changes = @model.answers([fix.field], donor.values)
    return :proposed(Correction { donor: donor.id, changes })
  }

  :no_donor([@model.fields[first.field].name])
}

fn Repairer.find(
  edit self,
  answers: Answers,
  confirmed: Set<Name>,
  edit meter: Meter,
  deadline: Deadline,
) -> Finding {
  claim if succeeds { result.is_smallest(@survey, answers, confirmed) }

  given = @model.values_of(answers)
  is_fixed = @model.fields.map(field => confirmed.has(field.name))
  any_value = options(given, is_fixed, field => @model.fields[field].all_values())
  spec all_options = any_value
  costs = costs_in(@model)
  found = search.cheapest(@model.conflicts, costs, given, any_value, edit meter, deadline)

  // Every repair is among the solutions that were searched, so none costs less.
  prove every changed: List<Name> {
    every corrected: Answers {
      if is_repair(@survey, answers, confirmed, changed, corrected) {
        found is some(repair) and repair.cost <= total_price(@survey, changed)
      }
    }
  } by {
    repair_is_solution(@survey, @model, answers, confirmed, given, all_options, changed, corrected)
  }

  cheapest = found else return :impossible

  // Several sets of fields may tie, and a donor may suit just one of them. So each donor gets a
  // search of its own, which has only that donor's values to choose from.
  later = deadline.later_by(steps_for_donor)
  var sieve = Sieve()
  for rank, at in @donors_by_similarity(given) {
    edit donor = @donors[at]
    borrowed = options(given, is_fixed, field => BitSet.of([donor.values[field]]))

    // The nearest usually fits, and the sieve would only slow that down.
    if rank > 0
        and sieve.rules_out(
          @model,
          given,
          donor.values,
          borrowed,
          cheapest.cost,
          edit meter,
          later,
        ) {
      continue
    }

    repair = search.cheapest(
      @model.conflicts,
      costs,
      given,
      borrowed,
      edit meter,
      later,
      cheapest.cost,
    ) else continue

    donor.loans += 1
    changes = @model.answers(repair.fields, donor.values)
    proof cheapest_is_unbeaten(@survey, @model, answers, confirmed, repair, changes.keys())
    return :proposed(Correction { donor: donor.id, changes })
  }

  names = cheapest.fields.map(field => @model.fields[field].name)
  proof cheapest_is_unbeaten(@survey, @model, answers, confirmed, cheapest, names)
  :no_donor(names)
}

// Each field may keep its given value. Unless it's fixed, it may also take one of its `others`.
fn options(given: [Size?], is_fixed: [Bool], others: fn(Size) -> BitSet) -> List<BitSet> {
  List.filled_by(given.size, field => {
    var values = if is_fixed[field] { BitSet.new() } else { others(field) }
    if given[field] is some(value) { values.add(value) }
    values
  })
}

// Returns the donors that may still lend, those with the most answers in common first. Ties go to
// the one that has lent least, and then to the one that was added first.
fn Repairer.donors_by_similarity(self, given: [Size?]) -> List<Size> {
  var ranked = List<(Int, Int, Size)>()
  for at, donor in @donors {
    if donor.loans >= @donor_limit { continue }
    var differences = 0
    for field, value in donor.values {
      if given[field] != value { differences += 1 }
    }

    ranked.push((differences, donor.loans, at))
  }

  ranked.sorted().map(((_, _, at)) => at)
}
