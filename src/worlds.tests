// Random surveys, and a slow, plain way to repair their forms that the tests compare with.
import random { Rng }
import ./checking { Answer, Answers }
import ./survey { Categories, Conditions, Name, Question, Rule, Survey, Trust }

// Trust has few levels, so that there are many ties.
fn random_questions(edit rng: Rng, count: Int) -> Map<Name, Question> {
  var questions = Map<Name, Question>()
  for at in 0..count {
    categories = Set.of(List.filled_by(2 + rng.below(2), value => Name("c{value}")))
    questions["q{at}"] = Question { categories, trust: [1, 2, 1_000][rng.below(3)] }
  }

  questions
}

pub fn random_survey(edit rng: Rng) -> Survey {
  questions = random_questions(edit rng, 2 + rng.below(4))
  var rules = Map<Name, Rule>()
  for at in 0..rng.below(7) {
    when =
      random_conditions(edit rng, questions, if rng.below(8) == 0 { 0 } else { 1 + rng.below(2) })
    rules["r{at}"] = Rule { when, then: random_conditions(edit rng, questions, 1 + rng.below(2)) }
  }

  Survey { questions, rules, donor_limit: rng.below(4) }
}

// Some form can pass this one, and no two sets of its questions have the same total trust.
pub fn survey_without_ties(edit rng: Rng) -> Survey {
  loop {
    var survey = random_survey(edit rng), trusts: List<Trust> = [1, 2, 4, 8, 16]
    rng.shuffle(edit trusts)
    for at, name in survey.questions.keys() { survey.questions[name].trust = trusts[at] }
    if not all_clean_answers(survey).is_empty() { return survey }
  }
}

// Has 60 rules on 9 questions, so that a random form breaks many that overlap. The rules are drawn
// to let a few forms through.
pub fn tangled_survey(edit rng: Rng) -> Survey {
  questions = random_questions(edit rng, 9)
  var survey = Survey { questions, rules: Map(), donor_limit: 2 }
  passing = List.filled_by(3, _ => {
    Map.of(
      questions.keys(),
      name => (name, Answer(pick(edit rng, questions[name].categories.keys()))),
    )
  })

  while survey.rules.size < 60 {
    when = random_conditions(edit rng, questions, 1 + rng.below(4))
    rule = Rule { when, then: random_conditions(edit rng, questions, 1 + rng.below(2)) }
    alone = Survey { ..survey, rules: Map.of_pairs([(Name("r"), rule)]) }
    if passing.all(answers => checking.is_clean(alone, answers)) {
      survey.rules["r{survey.rules.size}"] = rule
    }
  }

  survey
}

// Splits each category into up to 333 that the rules treat alike, in a random order. The same
// fields are then the best to change, and the old categories are still there.
pub fn widened(edit rng: Rng, survey: Survey) -> Survey {
  var wide = copy survey
  for name, question in survey.questions {
    count = [2, 32, 100, 333][rng.below(4)]
    var shuffled = split(question.categories, count).keys()
    rng.shuffle(edit shuffled)
    wide.questions[name].categories = Set.of(shuffled)
    for rule_name, rule in survey.rules {
      if rule.when.get(name) is some(few) { wide.rules[rule_name].when[name] = split(few, count) }
      if rule.then.get(name) is some(few) { wide.rules[rule_name].then[name] = split(few, count) }
    }
  }

  wide
}

fn split(categories: Categories, count: Int) -> Categories {
  Set.of(categories.keys().flat_map(name => {
    List.filled_by(count, at => if at == 0 { name } else { Name("{name}-{at}") })
  }))
}

// Fills the survey up to 1,000 rules, with ones that allow every category. They change no finding,
// but a search has to read them.
pub fn with_idle_rules(edit rng: Rng, survey: Survey) -> Survey {
  var padded = copy survey
  then: Conditions =
    Map.of(survey.questions.keys(), name => (name, survey.questions[name].categories))
  while padded.rules.size < 1_000 {
    when = random_conditions(edit rng, survey.questions, 4)
    padded.rules["idle{padded.rules.size}"] = Rule { when, then }
  }

  padded
}

// Adds this many such rules, each as large as a rule may be.
pub fn with_large_idle_rules(edit rng: Rng, survey: Survey, count: Int) -> Survey {
  var padded = copy survey, names = survey.questions.keys()
  for at in 0..count {
    rng.shuffle(edit names)
    padded.rules["idle{at}"] = Rule {
      when: Map.of(names[..20], name => (name, survey.questions[name].categories)),
      then: Map.of(names[20..40], name => (name, survey.questions[name].categories)),
    }
  }

  padded
}

fn random_conditions(edit rng: Rng, questions: Map<Name, Question>, count: Int) -> Conditions {
  var conditions: Conditions = Map()
  for _ in 0..count {
    name = pick(edit rng, questions.keys())
    all = questions[name].categories.keys()
    conditions[name] = Set.of(List.filled_by(1 + rng.below(2), _ => pick(edit rng, all)))
  }

  conditions
}

pub fn pick<T: Copy + Owned>(edit rng: Rng, choices: [T]) -> T { choices[rng.below(choices.size)] }

// A few answers are blank, or none of the categories.
pub fn random_answers(edit rng: Rng, survey: Survey) -> Answers {
  var answers: Answers = Map()
  for name, question in survey.questions {
    match rng.below(16) {
      0 => {}
      1 => answers[name] = "unreadable"
      else => answers[name] = pick(edit rng, question.categories.keys())
    }
  }

  answers
}

// Tries every combination of categories.
pub fn all_clean_answers(survey: Survey) -> List<Answers> {
  var all: List<Answers> = [Map()]
  for name, question in survey.questions {
    all = all.flat_map(earlier => question.categories.map(category => {
      var answers = copy earlier
      answers[name] = category
      answers
    }))
  }

  all.filter(answers => checking.is_clean(survey, answers))
}

pub fn differences(survey: Survey, a: Answers, b: Answers) -> List<Name> {
  survey.questions.keys().filter(name => a.get(name) != b.get(name))
}

pub fn with_values_of(answers: Answers, donor: Answers, names: [Name]) -> Answers {
  var mixed = copy answers
  for name in names { mixed[name] = donor[name] }
  mixed
}

// Sets compare by how many fields they have, and then by their total trust.
pub fn weight(survey: Survey, names: [Name]) -> (Int, Int) {
  (names.size, names.sum(name => survey.questions[name].trust))
}

// Returns every best set of fields to change, with repeats. It's empty if no repair is possible.
// `all_clean` is all the answers that pass.
pub fn best_sets(
  survey: Survey,
  all_clean: [Answers],
  answers: Answers,
  fixed: [Name],
) -> List<List<Name>> {
  sets = all_clean
    .map(clean => differences(survey, answers, clean))
    .filter(names => not names.any(name => fixed.has(name)))
  least = sets.map(names => weight(survey, names)).min()
  sets.filter(names => least == weight(survey, names))
}
