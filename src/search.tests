import json
import random
import ./checking { Answers }
import ./samples { add_code, answers_of, business, business_json, yes_or_no }
import ./steps { OutOfSteps, steps_for_fields }
import ./survey { Categories, Name, Question, Rule, Survey }
import ./worlds

fn fields_to_change(survey: Survey, answers: Answers, steps: Int = 1_000_000) -> List<Name>? {
  coded = model.of(survey)
  var meter = Meter()
  deadline = meter.deadline_in(steps)
  options = coded.fields.map(field => field.all_values())
  given = coded.values_of(answers)
  repair = try cheapest(coded.conflicts, costs_in(coded), given, options, edit meter, deadline)
  repair.fields.map(field => coded.fields[field].name)
}

fn changes(survey: Survey, line: Str) -> Text? {
  fields_to_change(survey, answers_of(line)).map(names => names.join(" "))
}

test "the less trusted side of a contradiction is changed" {
  expect changes(business(), "fishing one few low north") == ""
  expect changes(business(), "fishing none few low north") == "boats"
  expect changes(business(), "fishing none none high north") == "boats payroll"
}

test "a blank has to be changed, and then it may settle a rule for nothing" {
  expect changes(business(), "- none few low north") == "sector"
}

test "one trusted field is changed sooner than two doubtful ones" {
  survey = json.decode<Survey>(
    business_json
      .replace(`"trust": 9`, `"trust": 1000`)
      .replace(`["one", "several"]}}`, `["one", "several"], "island": ["south"]}}`)
  )
  expect changes(survey, "fishing none few low north") == "sector"
}

test "a search that runs out of steps says so" {
  expect fields_to_change(
    business(),
    answers_of("fishing none none high north"),
    steps: 20,
  ) fails OutOfSteps {}
}

test "the search finds a set that's as good as the best of all combinations" (seed: u64) {
  var rng = random.new(seed)
  for _ in 0..20 {
    survey = worlds.random_survey(edit rng)
    answers = worlds.random_answers(edit rng, survey)
    best = worlds.best_sets(survey, worlds.all_clean_answers(survey), answers, [])
    match fields_to_change(survey, answers) {
      some(names) => expect best.has(names)
      none => expect best.is_empty()
    }
  }
}

test "99 of the most trusted fields are changed sooner than 100 of the least trusted" {
  trusted = List.filled_by(99, at => Name("trusted{at}"))
  doubtful = List.filled_by(100, at => Name("doubtful{at}"))
  yes: Categories = Set.of([Name("yes")])
  no: Categories = Set.of([Name("no")])
  var survey = Survey { ..business(), rules: Map() }
  survey.questions = Map.of(doubtful + trusted, name => {
    (name, Question { categories: yes.union(no), trust: if trusted.has(name) { 1_000 } else { 1 } })
  })

  // A yes to any trusted question needs a no to every doubtful one.
  for name in trusted {
    for group in doubtful.chunks(20) {
      survey.rules["{name}-{group[0]}"] = Rule {
        when: Map.of_pairs([(name, yes)]),
        then: Map.of(group, each => (each, no)),
      }
    }
  }

  answers: Answers = Map.of(doubtful + trusted, name => (name, "yes"))
  expect fields_to_change(survey, answers, steps: steps_for_fields) == trusted
}

test "one field that breaks many rules is found quickly, among many that are less trusted" {
  answers: Answers = Map.of(List.filled_by(41, at => at), at => (Name("q{at}"), "yes"))
  yes: Categories = Set.of([Name("yes")])
  no: Categories = Set.of([Name("no")])
  var survey = business()
  survey.questions = Map.of(answers.keys(), name => {
    (name, Question { categories: yes.union(no), trust: if name == "q40" { 9 } else { 1 } })
  })

  survey.rules = Map.of(List.filled_by(20, at => at), at => {
    when = Map.of_pairs([(Name("q{at}"), yes), (Name("q{at + 20}"), yes)])
    (Name("r{at}"), Rule { when, then: Map.of_pairs([(Name("q40"), no)]) })
  })

  expect fields_to_change(survey, answers, steps: 1_000) == ["q40"]
}

// Every category has a rule of its own, and they use up the survey's rules. If the rules only apply
// to traders, it's cheaper to change that than to change the follow-ups.
test "blank codes are filled, however many categories share their follow-ups" (seed: u64) {
  var rng = random.new(seed), survey = Survey { ..business(), rules: Map() }
  var answers = answers_of("fishing one few low north"), best = List<Name>()
  codes = [Name("a"), Name("b"), Name("c")].first_items(2 + rng.below(2))
  for code in codes {
    count = 1 + rng.below(if codes.size == 2 { 60 } else { 15 })
    add_code(edit survey, code, 1_000 / codes.size - rng.below(100), count)
    follow_ups = List.filled_by(count, n => Name("{code}{n}"))
    for name in follow_ups {
      survey.questions[name].trust = 1 + rng.below(9)
      answers[name] = "no"
    }

    best.push(code)
    best.push(follow_ups.min_by(name => survey.questions[name].trust) else panic("it has some"))
  }

  if rng.below(3) == 0 {
    survey.questions["trades"] = yes_or_no()
    answers["trades"] = "yes"
    for _, edit rule in survey.rules { rule.when["trades"] = Set.of([Name("yes")]) }
    best = codes + [Name("trades")]
  }

  names =
    fields_to_change(survey, answers, steps: steps_for_fields) else panic("it can be repaired")
  expect worlds.weight(survey, names) == worlds.weight(survey, best)
}

test "a blank code is filled when each category has several follow-ups" (seed: u64) {
  var rng = random.new(seed), survey = Survey { ..business(), rules: Map() }
  var answers = answers_of("fishing one few low north")
  add_code(edit survey, "a", categories: 200 + rng.below(801), follow_ups: 150)
  follow_ups = List.filled_by(150, n => Name("a{n}"))
  for name in follow_ups {
    survey.questions[name].trust = 1 + rng.below(9)
    answers[name] = "no"
  }

  extra = 2 + rng.below(4)
  for _, edit rule in survey.rules {
    for _ in 0..extra {
      rule.then[worlds.pick(edit rng, follow_ups)] = Set.of([Name("yes")])
    }
  }

  best = survey.rules.map((_, rule) => worlds.weight(survey, rule.then.keys() + [Name("a")])).min()
  names =
    fields_to_change(survey, answers, steps: steps_for_fields) else panic("it can be repaired")
  expect best == worlds.weight(survey, names)
}
