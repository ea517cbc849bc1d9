// A survey in numbers, for the search. A field is a question's position in the survey, and a value
// is a category's position in its question.
import bitset { BitSet }
import ./checking { Answer, Answers }
import ./survey { Categories, Name, Rule, Survey, Trust }

pub data Field { name: Name, trust: Trust, values: Map<Name, Size> }

pub data Term { field: Size, values: BitSet }

// A combination that isn't allowed: every term's field has one of that term's values.
pub data Conflict { terms: List<Term> }

// A value for each field.
pub type Choice = List<Size>

pub spec fn Term.is_met_by(self, choice: Choice) -> Bool {
  @field < choice.size and @values.has(choice[@field])
}

pub spec fn Conflict.is_avoided_by(self, choice: Choice) -> Bool {
  any term in @terms { not term.is_met_by(choice) }
}

// No two of a conflict's terms have the same field.
pub spec fn are_well_formed(conflicts: [Conflict], field_count: Int) -> Bool {
  every conflict in conflicts {
    conflict.terms.all_distinct(term => term.field)
      and every term in conflict.terms { term.field < field_count }
  }
}

pub type Model { pub readonly fields: List<Field>, pub readonly conflicts: List<Conflict> }
  claim are_well_formed(@conflicts, @fields.size)

// The survey mustn't have a mistake.
pub fn of(survey: Survey) -> Model {
  fields = survey.questions.map((name, question) => {
    Field { name, trust: question.trust, values: positions(question.categories.keys()) }
  })

  var model = Model { fields, conflicts: [] }
  field_numbers = positions(survey.questions.keys())
  for _, rule in survey.rules { model.add_rule(rule, field_numbers) }
  model
}

spec fn are_positions(found: Map<Name, Size>, names: [Name]) -> Bool {
  (every name in names { found.has(name) })
    and every name, at in found { at < names.size and names[at] == name }
}

fn positions(names: [Name]) -> Map<Name, Size> {
  claim are_positions(result, names)

  var found = Map<Name, Size>()
  for at, name in names { found[name] = at }
  found
}

// A rule has a conflict for each question in its `then`: `when` is met, and that question isn't.
fn Model.add_rule(edit self, rule: Rule, field_numbers: Map<Name, Size>) {
  proved require are_positions(field_numbers, @fields.map(field => field.name))
  claim identical(@fields, old @fields)

  when = rule.when.map((name, categories) => @term(field_numbers[name], categories))
  prove when.all_distinct(term => term.field)
  prove every term in when { term.field < @fields.size }
  for name, categories in rule.then {
    invariant identical(@fields, old @fields) and are_well_formed(@conflicts, @fields.size)

    Term { field, values: allowed } = @term(field_numbers[name], categories)
    var terms = copy when
    if edit terms.first_where(term => term.field == field) is some(shared_term) {
      shared_term.values.remove_all(allowed)
    } else {
      terms.push(Term { field, values: allowed.complement(@fields[field].values.size) })
    }

    prove terms.all_distinct(term => term.field)
    prove every term in terms { term.field < @fields.size }
    @conflicts.push(Conflict { terms })
  }
}

fn Model.term(self, field: Size, categories: Categories) -> Term {
  Term { field, values: BitSet.of(categories.map(name => @fields[field].values[name])) }
}

// Returns each field's value, or none if it's blank or none of the question's categories.
pub fn Model.values_of(self, answers: Answers) -> List<Size?> {
  @fields.map(field => field.values.get(try answers.get(field.name)))
}

pub fn Field.all_values(self) -> BitSet { BitSet.new().complement(@values.size) }

// Returns the names of a field's question and of a value's category.
pub fn Model.answer(self, field: Size, value: Size) -> (Name, Answer) {
  (@fields[field].name, @fields[field].values.keys()[value])
}
