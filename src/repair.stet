// Choosing a form's correction: first the fields to change, and then the donor of their values.
import bitset { BitSet }
import ./checking { Answers }
import ./model { Model }
import ./search { Budget, OutOfSteps }
import ./survey { DonorLimit, Name, Survey }

// This is a second or two of work.
pub const steps_per_form = 100_000_000

// Returns true if the search shows that no form at all could pass these rules.
pub fn is_contradictory(survey: Survey) -> Bool {
  var repairer = Repairer(survey), budget = Budget { steps_left: steps_per_form }
  repairer.repair(Map(), Set(), edit budget) is :impossible
}

// `changes` has the new answer for each field that's changed, all from the form `donor`.
pub data Correction { donor: Name, changes: Answers }

// Whether `corrected` has the changes, and the original answer everywhere else.
pub spec fn Correction.gives(self, original: Answers, corrected: Answers) -> Bool {
  every name: Name {
    corrected.get(name) == if @changes.has(name) { @changes.get(name) } else { original.get(name) }
  }
}

pub fn Correction.applied_to(self, answers: Answers) -> Answers {
  claim @gives(answers, result)

  var corrected = copy answers
  for name, answer in @changes { corrected[name] = answer }
  corrected
}

pub fn Correction.alters_any(self, fields: Set<Name>) -> Bool {
  @changes.any((name, _) => fields.has(name))
}

// What the search found for a form that isn't clean.
pub type Finding =
  | proposed(Correction)
  | no_donor(List<Name>)  // These fields would do, but no form that may lend has values that fit.
  | impossible            // Nothing passes every rule and leaves the confirmed fields alone.
  | too_hard              // The search ran out of steps.

pub fn Finding.fields_to_change(self) -> List<Name>? {
  match self {
    :proposed(correction) => correction.changes.keys()
    :no_donor(names) => names
    :impossible | :too_hard => none
  }
}

data Donor { id: Name, values: List<Size>, loans: Int }

// A survey's rules, and its clean forms.
pub type Repairer { model: Model, donor_limit: DonorLimit, donors: List<Donor> = [] }

pub fn Repairer.new(survey: Survey) -> Repairer {
  Repairer { model: model.of(survey), donor_limit: survey.donor_limit }
}

// The answers have to be clean. `loans` is how many corrections already borrow from them.
pub fn Repairer.add_donor(edit self, id: Name, answers: Answers, loans: Int) {
  values = @model.values_of(answers).map(value => value else panic("a clean form has no blanks"))
  @donors.push(Donor { id, values, loans })
}

// The answers mustn't be clean. A correction counts against its donor in later calls.
pub fn Repairer.repair(
  edit self,
  answers: Answers,
  confirmed: Set<Name>,
  edit budget: Budget,
) -> Finding {
  @find(@model.values_of(answers), confirmed, edit budget) catch OutOfSteps(_) { :too_hard }
}

fn Repairer.find(edit self, given: [Size?], confirmed: Set<Name>, edit budget: Budget) -> Finding {
  proved require given.size == @model.fields.size

  is_fixed = @model.fields.map(field => confirmed.has(field.name))
  any_value = options(given, is_fixed, field => @model.fields[field].all_values())
  smallest = search.cheapest(@model, given, any_value, edit budget) else return :impossible

  // Several sets of fields may tie, and a donor may suit just one of them. So each donor gets a
  // search of its own, which has only that donor's values to choose from.
  for at in @donors_by_similarity(given) {
    edit donor = @donors[at]
    borrowed = options(given, is_fixed, field => BitSet.of([donor.values[field]]))
    repair =
      search.cheapest(@model, given, borrowed, edit budget, max_cost: smallest.cost) else continue

    donor.loans += 1
    changes = Map.of(repair.fields, field => @model.answer(field, donor.values[field]))
    return :proposed(Correction { donor: donor.id, changes })
  }

  :no_donor(smallest.fields.map(field => @model.fields[field].name))
}

// Each field may keep its given value. Unless it's fixed, it may also take one of its `others`.
fn options(given: [Size?], is_fixed: [Bool], others: fn(Size) -> BitSet) -> List<BitSet> {
  List.filled_by(given.size, field => {
    var values = if is_fixed[field] { BitSet.new() } else { others(field) }
    if given[field] is some(value) { values.add(value) }
    values
  })
}

// Returns the donors that may still lend, those with the most answers in common first. Ties go to
// the one that has lent least, and then to the one that was added first.
fn Repairer.donors_by_similarity(self, given: [Size?]) -> List<Size> {
  var ranked = List<(Int, Int, Size)>()
  for at, donor in @donors {
    if donor.loans >= @donor_limit { continue }
    var differences = 0
    for field, value in donor.values {
      if given[field] != value { differences += 1 }
    }

    ranked.push((differences, donor.loans, at))
  }

  ranked.sorted().map(((_, _, at)) => at)
}
