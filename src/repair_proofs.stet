// Why the cheapest repair in the search's numbers is the smallest in the survey's terms.
part of repair

spec fn price(survey: Survey, name: Name) -> Int { cost_of_any_change + trust_in(survey, name) }

spec fn total_price(survey: Survey, names: [Name]) -> Int { names.sum(name => price(survey, name)) }

proof fn price_is_count_and_trust(survey: Survey, names: [Name]) {
  claim total_price(survey, names) == cost_of_any_change * names.size + total_trust(survey, names)
  claim 0 <= total_trust(survey, names) <= 1_000 * names.size
}

// This fails if `cost_of_any_change` is too low to outweigh a whole survey's trust.
proof fn cheaper_is_no_worse(survey: Survey, names: [Name], others: [Name]) {
  require names.size <= survey.questions.size
  require total_price(survey, names) <= total_price(survey, others)
  claim is_no_worse(survey, names, others)

  price_is_count_and_trust(survey, names)
  price_is_count_and_trust(survey, others)
}

spec fn choice_for(model: Model, answers: Answers) -> Choice {
  model.fields.map(field => field.value_in(answers) else 0)
}

// The changes among the first `count` fields cost no more than a list that names them all.
proof fn cost_is_within_price(
  survey: Survey,
  model: Model,
  given: [Size?],
  choice: Choice,
  names: [Name],
  count: Int,
) {
  require are_questions_of(model.fields, survey), 0 <= count <= model.fields.size
  require every at in 0..count {
    if is_changed(given, choice, at) { names.has(model.fields[at].name) }
  }

  decreases count
  claim cost_of(costs_in(model)[..count], given, choice) <= total_price(survey, names)

  if count == 0 { return }
  last = count - 1
  name = model.fields[last].name
  prove cost_of(costs_in(model)[..count], given, choice)
    == cost_of(costs_in(model)[..last], given, choice)
      + if is_changed(given, choice, last) { price(survey, name) } else { 0 }
  if names.find(name) is some(at) {
    cost_is_within_price(survey, model, given, choice, names.without(at), last)
  } else {
    cost_is_within_price(survey, model, given, choice, names, last)
  }
}

// Its numbers stand for its answers and its confirmations.
spec fn CodedForm.suits(self, model: Model) -> Bool {
  @given.size == model.fields.size
    and @is_fixed.size == @given.size
    and every at in 0..@given.size {
      @given[at] == model.fields[at].value_in(@answers)
        and @is_fixed[at] == @confirmed.has(model.fields[at].name)
    }
}

spec fn Cheapest.suits(self, model: Model) -> Bool {
  @repair.is_priced_by(costs_in(model))
    and if @ties is :listed(fixes) {
      every fix in fixes {
        fix.field < model.fields.size and costs_in(model)[fix.field] <= @repair.cost
      }
    }
}

spec fn Loan.is_within(self, model: Model, cost: Int) -> Bool {
  @repair.is_priced_by(costs_in(model)) and @repair.cost <= cost
}

// Each field may keep its given value, and may take any other unless it's confirmed.
spec fn are_all_options(model: Model, form: CodedForm, options: [BitSet]) -> Bool {
  form.suits(model) and options.size == form.given.size and every at in 0..options.size {
    (if form.given[at] is some(value) { options[at].has(value) })
      and (form.is_fixed[at]
        or every value in 0..model.fields[at].values.size { options[at].has(value) })
  }
}

proof fn repair_is_solution(
  survey: Survey,
  model: Model,
  form: CodedForm,
  options: [BitSet],
  changed: List<Name>,
  corrected: Answers,
) {
  require model.describes(survey), are_all_options(model, form, options)
  require is_repair(survey, form.answers, form.confirmed, changed, corrected)
  claim is_solution(model.conflicts, options, choice_for(model, corrected))
  claim cost_of(costs_in(model), form.given, choice_for(model, corrected))
    <= total_price(survey, changed)
  claim cost_of(costs_in(model), form.given, choice_for(model, corrected)) <= Int.max_value()

  choice = choice_for(model, corrected)
  prove every at in 0..model.fields.size {
    model.fields[at].value_in(corrected) is some(value) and value < model.fields[at].values.size
  }

  cost_is_within_price(survey, model, form.given, choice, changed, model.fields.size)
}

// It's -1 if none of the fields has one of these names.
spec fn first_field_in(model: Model, names: [Name]) -> Int {
  model.fields.find_where(field => names.has(field.name)) else -1
}

proof fn short_repair_keeps_the_rest(
  survey: Survey,
  model: Model,
  form: CodedForm,
  changed: List<Name>,
  corrected: Answers,
) {
  require are_questions_of(model.fields, survey), form.suits(model)
  require is_repair(survey, form.answers, form.confirmed, changed, corrected), changed.size <= 1
  claim keeps_all_but(form.given, choice_for(model, corrected), first_field_in(model, changed))

  prove every at in 0..model.fields.size { model.fields[at].value_in(corrected) is not none }
  prove every at in 0..model.fields.size {
    at == first_field_in(model, changed) or not changed.has(model.fields[at].name)
  }
}

spec fn costs_at_least(survey: Survey, answers: Answers, confirmed: Set<Name>, cost: Int) -> Bool {
  every changed: List<Name> {
    every corrected: Answers {
      if is_repair(survey, answers, confirmed, changed, corrected) {
        cost <= total_price(survey, changed)
      }
    }
  }
}

proof fn cheapest_is_unbeaten(
  survey: Survey,
  model: Model,
  answers: Answers,
  confirmed: Set<Name>,
  repair: Repair,
  names: [Name],
) {
  require are_questions_of(model.fields, survey), repair.is_priced_by(costs_in(model))
  require names.size == repair.fields.size,
    every i in 0..names.size { names[i] == model.fields[repair.fields[i]].name }
  require costs_at_least(survey, answers, confirmed, repair.cost)
  claim is_unbeaten(survey, answers, confirmed, names)

  pigeonhole_in_range(repair.fields, field => field, 0, model.fields.size)

  prove every changed: List<Name> {
    if repair.cost <= total_price(survey, changed) { is_no_worse(survey, names, changed) }
  } by {
    cheaper_is_no_worse(survey, names, changed)
  }
}

// Neither the order of a survey's or a form's entries nor a further confirmation allows a new
// repair.
pub proof fn stays_smallest(
  finding: Finding,
  survey: Survey,
  answers: Answers,
  confirmed: Set<Name>,
  later_survey: Survey,
  later_answers: Answers,
  later_confirmed: Set<Name>,
) {
  require later_survey == survey, later_answers == answers, later_confirmed.has_all(confirmed)
  claim if finding.is_smallest(survey, answers, confirmed) {
    finding.is_smallest(later_survey, later_answers, later_confirmed)
  }

  prove every corrected: Answers {
    if checking.passes(later_survey, corrected) { checking.passes(survey, corrected) }
  } by {
    checking.order_is_ignored(later_survey, survey, corrected)
  }

  prove every changed: List<Name> {
    every corrected: Answers {
      if is_repair(later_survey, later_answers, later_confirmed, changed, corrected) {
        is_repair(survey, answers, confirmed, changed, corrected)
      }
    }
  }

  prove every name: Name { trust_in(survey, name) == trust_in(later_survey, name) }
  prove every names: List<Name> {
    total_trust(survey, names) == total_trust(later_survey, names)
  }
}
