// A survey in numbers, for the search. A field is a question's position in the survey, and a value
// is a category's position in its question.
part merging

import bitset { BitSet }
import ./checking { Answers }
import ./survey { Categories, Name, Rule, Survey, Trust }

pub data Field { name: Name, trust: Trust, values: Map<Name, Size> }

pub data Term { field: Size, values: BitSet }

// `given` has each field's value, or none for a blank.
pub fn Term.holds(self, given: [Size?]) -> Bool {
  given[@field] is some(value) and @values.has(value)
}

// A combination that isn't allowed: every term's field has one of that term's values.
pub data Conflict { terms: List<Term> }

// A value for each field.
pub type Choice = List<Size>

pub spec fn Term.is_met_by(self, choice: Choice) -> Bool {
  @field < choice.size and @values.has(choice[@field])
}

pub spec fn Conflict.is_avoided_by(self, choice: Choice) -> Bool {
  any term in @terms { not term.is_met_by(choice) }
}

// No two of a conflict's terms have the same field.
pub spec fn are_well_formed(conflicts: [Conflict], field_count: Int) -> Bool {
  every conflict in conflicts {
    conflict.terms.all_distinct(term => term.field)
      and every term in conflict.terms { term.field < field_count }
  }
}

pub type Model { pub readonly fields: List<Field>, pub readonly conflicts: List<Conflict> }
  claim are_well_formed(@conflicts, @fields.size)

// It has a field for each question, and no form that passes has one of its conflicts. So a search
// that avoids the conflicts misses no way to pass.
pub spec fn Model.describes(self, survey: Survey) -> Bool {
  are_questions_of(@fields, survey) and every answers: Answers {
    if checking.passes(survey, answers) { @allows(answers) }
  }
}

pub spec fn are_questions_of(fields: [Field], survey: Survey) -> Bool {
  fields.size == survey.questions.size
    and fields.all_distinct(field => field.name)
    and every field in fields {
      survey.questions.get(field.name) is some(question)
        and field.trust == question.trust
        and field.values.size == question.categories.size
        and are_positions(field.values, question.categories.keys())
    }
}

pub spec fn Model.allows(self, answers: Answers) -> Bool {
  every choice: Choice {
    if stands_for(@fields, choice, answers) {
      every conflict in @conflicts { conflict.is_avoided_by(choice) }
    }
  }
}

pub spec fn stands_for(fields: [Field], choice: Choice, answers: Answers) -> Bool {
  choice.size == fields.size
    and every at in 0..fields.size { fields[at].value_in(answers) == choice[at] }
}

pub spec fn Field.value_in(self, answers: Answers) -> Size? { @values.get(try answers.get(@name)) }

// The survey mustn't have a mistake.
pub fn of(survey: Survey) -> Model {
  claim result.describes(survey)

  fields = survey.questions.map((name, question) => {
    Field { name, trust: question.trust, values: positions(question.categories.keys()) }
  })

  var model = Model { fields, conflicts: [] }
  field_numbers = positions(survey.questions.keys())
  spec coded = model.fields
  prove are_questions_of(coded, survey)
  for _, rule in survey.rules {
    invariant identical(model.fields, coded)
    invariant every answers: Answers {
      if checking.passes(survey, answers) { model.allows(answers) }
    }

    model.add_rule(rule, field_numbers, proof_only(survey))
  }

  Model { fields: all_fields, conflicts } = take model
  Model { conflicts: merged(all_fields, conflicts), fields: all_fields }
}

spec fn are_positions(found: Map<Name, Size>, names: [Name]) -> Bool {
  (every name in names { found.has(name) })
    and every name, at in found { at < names.size and names[at] == name }
}

fn positions(names: [Name]) -> Map<Name, Size> {
  claim are_positions(result, names)
  claim if names.all_distinct(name => name) { result.size == names.size }

  var found = Map<Name, Size>()
  for at, name in names { found[name] = at }
  found
}

// A rule has a conflict for each question in its `then`: `when` is met, and that question isn't.
fn Model.add_rule(
  edit self,
  rule: Rule,
  field_numbers: Map<Name, Size>,
  survey: ProofOnly<Survey>,
) {
  proved require are_questions_of(@fields, survey)
  proved require are_positions(field_numbers, @fields.map(field => field.name))
  claim identical(@fields, old @fields)
  claim every answers: Answers {
    if (old self).allows(answers) and checking.obeys(answers, rule) { @allows(answers) }
  }

  when = rule.when.map((name, categories) => @term(field_numbers[name], categories))
  prove when.all_distinct(term => term.field)
  prove every term in when { term.field < @fields.size }
  prove every answers: Answers {
    every choice: Choice {
      if stands_for(@fields, choice, answers) and every term in when { term.is_met_by(choice) } {
        checking.all_hold(rule.when, answers)
      }
    }
  }

  for name, categories in rule.then {
    invariant every answers: Answers {
      if (old self).allows(answers) and checking.obeys(answers, rule) { @allows(answers) }
    }

    invariant identical(@fields, old @fields) and are_well_formed(@conflicts, @fields.size)

    Term { field, values: allowed } = @term(field_numbers[name], categories)
    var terms = copy when
    if edit terms.first_where(term => term.field == field) is some(shared_term) {
      shared_term.values.remove_all(allowed)
    } else {
      terms.push(Term { field, values: allowed.complement(@fields[field].values.size) })
    }

    prove terms.all_distinct(term => term.field)
    prove every term in terms { term.field < @fields.size }
    prove every answers: Answers {
      every choice: Choice {
        if stands_for(@fields, choice, answers) and every term in terms { term.is_met_by(choice) } {
          (every term in when { term.is_met_by(choice) }) and not allowed.has(choice[field])
        }
      }
    }

    @conflicts.push(Conflict { terms })
  }
}

fn Model.term(self, field: Size, categories: Categories) -> Term {
  claim result.field == field and field < @fields.size
  claim every value: Int {
    result.values.has(value)
      == any name in categories { @fields[field].values.get(name) is some(at) and at == value }
  }

  claim every name in categories { @fields[field].values.has(name) }

  Term { field, values: BitSet.of(categories.map(name => @fields[field].values[name])) }
}

// Returns each field's value, or none if it's blank or none of the question's categories.
pub fn Model.values_of(self, answers: Answers) -> List<Size?> {
  claim result.size == @fields.size
  claim every at in 0..result.size { result[at] == @fields[at].value_in(answers) }

  @fields.map(field => field.values.get(try answers.get(field.name)))
}

pub fn Field.all_values(self) -> BitSet { BitSet.new().complement(@values.size) }

// Returns what `choice` has for these fields, by the names of their questions and categories.
pub fn Model.answers(self, fields: [Size], choice: Choice) -> Answers {
  proved require fields.all_distinct(field => field) and @fields.all_distinct(field => field.name)
  claim result.size == fields.size
  claim every i in 0..fields.size {
    fields[i] < @fields.size and result.keys()[i] == @fields[fields[i]].name
  }

  var answers: Answers = Map()
  for done, field in fields {
    invariant answers.size == done
    invariant every i in 0..done {
      fields[i] < @fields.size and answers.keys()[i] == @fields[fields[i]].name
    }

    answers[@fields[field].name] = @fields[field].values.keys()[choice[field]]
  }

  answers
}
