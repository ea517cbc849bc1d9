// Checking a form's answers against a survey. This is the one definition of "clean".
import ./survey { Conditions, Name, Rule, Survey }

// What the respondent wrote, which may be none of the question's categories.
pub type Answer = Text where it.size <= 200

// By the question's name. A question that was left blank may be missing.
pub type Answers = Map<Name, Answer>

// What it means to pass, for the claims.
pub spec fn passes(survey: Survey, answers: Answers) -> Bool {
  (every name, question in survey.questions {
    answers.get(name) is some(answer) and question.categories.has(answer)
  }) and every _, rule in survey.rules { obeys(answers, rule) }
}

pub spec fn obeys(answers: Answers, rule: Rule) -> Bool {
  if all_hold(rule.when, answers) { all_hold(rule.then, answers) }
}

pub spec fn all_hold(conditions: Conditions, answers: Answers) -> Bool {
  every name, categories in conditions {
    answers.get(name) is some(answer) and categories.has(answer)
  }
}

// Returns true if every question is answered with one of its categories, and no rule is broken.
pub fn is_clean(survey: Survey, answers: Answers) -> Bool {
  claim result == passes(survey, answers)

  survey.questions.all((name, question) => is_one_of(answers, name, question.categories))
    and survey.rules.all((_, rule) => not breaks(answers, rule))
}

// Returns the questions that are blank, or whose answer is none of their categories.
pub fn invalid_fields(survey: Survey, answers: Answers) -> List<Name> {
  claim every name, question in survey.questions {
    result.has(name) == not (answers.get(name) is some(answer) and question.categories.has(answer))
  }

  survey.questions.filter_map((name, question) => {
    if is_one_of(answers, name, question.categories) { none } else { some(name) }
  })
}

pub fn broken_rules(survey: Survey, answers: Answers) -> List<Name> {
  survey.rules.filter_map((name, rule) => if breaks(answers, rule) { some(name) } else { none })
}

fn breaks(answers: Answers, rule: Rule) -> Bool {
  meets(answers, rule.when) and not meets(answers, rule.then)
}

fn meets(answers: Answers, conditions: Conditions) -> Bool {
  conditions.all((name, categories) => is_one_of(answers, name, categories))
}

fn is_one_of(answers: Answers, name: Name, categories: Set<Name>) -> Bool {
  answers.get(name) is some(answer) and categories.has(answer)
}

pub proof fn order_is_ignored(a: Survey, b: Survey, answers: Answers) {
  require a == b, passes(a, answers)
  claim passes(b, answers)

  prove every name, rule in b.rules { obeys(answers, rule) } by {
    prove a.rules.has(name)
    if a.rules.get(name) is some(same) {
      prove same == rule and obeys(answers, same)
      equal_conditions_agree(same.when, rule.when, answers)
      equal_conditions_agree(same.then, rule.then, answers)
    }
  }
}

proof fn equal_conditions_agree(a: Conditions, b: Conditions, answers: Answers) {
  require a == b
  claim all_hold(a, answers) == all_hold(b, answers)

  prove every name, categories in a { b.get(name) is some(same) and categories == same }
  prove every name, categories in b { a.get(name) is some(same) and same == categories }
}
