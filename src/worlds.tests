// Small random surveys, and a slow, plain way to repair their forms that the tests compare with.
import random { Rng }
import ./checking { Answers }
import ./survey { Categories, Conditions, Name, Question, Rule, Survey }

// Trust has few levels, so that there are many ties.
pub fn random_survey(edit rng: Rng) -> Survey {
  var questions = Map<Name, Question>()
  for at in 0..2 + rng.below(4) {
    categories = Set.of(List.filled_by(2 + rng.below(2), value => Name("c{value}")))
    questions["q{at}"] = Question { categories, trust: [1, 2, 1_000][rng.below(3)] }
  }

  var rules = Map<Name, Rule>()
  for at in 0..rng.below(7) {
    when =
      random_conditions(edit rng, questions, if rng.below(8) == 0 { 0 } else { 1 + rng.below(2) })
    rules["r{at}"] = Rule { when, then: random_conditions(edit rng, questions, 1 + rng.below(2)) }
  }

  Survey { questions, rules, donor_limit: rng.below(4) }
}

fn random_conditions(edit rng: Rng, questions: Map<Name, Question>, count: Int) -> Conditions {
  var conditions: Conditions = Map()
  for _ in 0..count {
    name = pick(edit rng, questions.keys())
    all = questions[name].categories.keys()
    conditions[name] = Set.of(List.filled_by(1 + rng.below(2), _ => pick(edit rng, all)))
  }

  conditions
}

pub fn pick<T: Copy + Owned>(edit rng: Rng, choices: [T]) -> T { choices[rng.below(choices.size)] }

// A few answers are blank, or none of the categories.
pub fn random_answers(edit rng: Rng, survey: Survey) -> Answers {
  var answers: Answers = Map()
  for name, question in survey.questions {
    match rng.below(16) {
      0 => {}
      1 => answers[name] = "unreadable"
      else => answers[name] = pick(edit rng, question.categories.keys())
    }
  }

  answers
}

// Tries every combination of categories.
pub fn all_clean_answers(survey: Survey) -> List<Answers> {
  var all: List<Answers> = [Map()]
  for name, question in survey.questions {
    all = all.flat_map(earlier => question.categories.map(category => {
      var answers = copy earlier
      answers[name] = category
      answers
    }))
  }

  all.filter(answers => checking.is_clean(survey, answers))
}

pub fn differences(survey: Survey, a: Answers, b: Answers) -> List<Name> {
  survey.questions.keys().filter(name => a.get(name) != b.get(name))
}

// Sets compare by how many fields they have, and then by their total trust.
pub fn weight(survey: Survey, names: [Name]) -> (Int, Int) {
  (names.size, names.sum(name => survey.questions[name].trust))
}

// Returns every best set of fields to change, with repeats. It's empty if no repair is possible.
pub fn best_sets(survey: Survey, answers: Answers, fixed: [Name]) -> List<List<Name>> {
  sets = all_clean_answers(survey)
    .map(clean => differences(survey, answers, clean))
    .filter(names => not names.any(name => fixed.has(name)))
  least = sets.map(names => weight(survey, names)).min()
  sets.filter(names => least == weight(survey, names))
}
