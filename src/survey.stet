// What the chief stores about a survey: its questions, its rules and the limit on lending.
import json { Json }

pub type Name = Text where 1 <= it.size <= 200

// How much a question's answers are trusted. The lower it is, the sooner the field is changed.
pub type Trust = Int where 1 <= it <= 1_000

pub type Categories = Set<Name> where 1 <= it.size <= 1_000

pub data Question { categories: Categories, trust: Trust }

// Answers meet this if each question that it names is answered with one of the listed categories.
pub type Conditions = Map<Name, Categories> where it.size <= 20

// Answers that meet `when` have to meet `then`. A rule with no `when` always applies.
pub data Rule { when: Conditions = Map(), then: Conditions }

pub type Questions = Map<Name, Question> where 1 <= it.size <= 200
pub type Rules = Map<Name, Rule> where it.size <= 1_000

// How many corrections may borrow from one clean form.
pub type DonorLimit = Int where it >= 0

pub data Survey { questions: Questions, rules: Rules, donor_limit: DonorLimit }
pub Survey is Json

// Whether the two differ at most in their limits. Order doesn't count.
pub fn Survey.is_same_but_for_limit(self, other: Survey) -> Bool {
  @questions == other.questions and @rules == other.rules
}

// A mistake in a rule. `path` is where it is in the survey's JSON.
pub data Mistake { path: Text, kind: MistakeKind }
pub type MistakeKind = requires_nothing | unknown_question | unknown_category

// A misspelled name would make a rule that never applies, or that no form can pass.
pub fn Survey.first_mistake(self) -> Mistake? {
  for name, rule in @rules {
    path = "rules.{name}"
    if rule.then.is_empty() {
      return Mistake { path: "{path}.then", kind: :requires_nothing }
    }

    if @mistake_in(rule.when, "{path}.when") is some(mistake) { return mistake }
    if @mistake_in(rule.then, "{path}.then") is some(mistake) { return mistake }
  }

  none
}

fn Survey.mistake_in(self, conditions: Conditions, parent: Str) -> Mistake? {
  for name, categories in conditions {
    path = "{parent}.{name}"
    question = @questions.get(name) else return Mistake { path, kind: :unknown_question }
    if not question.categories.has_all(categories) {
      return Mistake { path, kind: :unknown_category }
    }
  }

  none
}
