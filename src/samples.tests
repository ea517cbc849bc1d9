// Surveys and forms that several files' tests share.
import json
import ./checking { Answer, Answers }
import ./revision { Reason, Revision, RevisionNumber }
import ./survey { Categories, Conditions, Name, Question, Rule, Survey }

pub const business_json = `
  {
    "questions": {
      "sector":  {"categories": ["fishing", "retail", "tourism"], "trust": 9},
      "boats":   {"categories": ["none", "one", "several"], "trust": 3},
      "staff":   {"categories": ["none", "few", "many"], "trust": 5},
      "payroll": {"categories": ["none", "low", "high"], "trust": 2},
      "island":  {"categories": ["north", "south"], "trust": 8}
    },
    "rules": {
      "fishers have boats": {"when": {"sector": ["fishing"]}, "then": {"boats": ["one", "several"]}},
      "no staff, no payroll": {"when": {"staff": ["none"]}, "then": {"payroll": ["none"]}},
      "staff are paid": {"when": {"staff": ["few", "many"]}, "then": {"payroll": ["low", "high"]}}
    },
    "donor_limit": 2
  }
  `

pub const small_json = `
  {
    "questions": {
      "sector": {"categories": ["fishing", "retail"], "trust": 9},
      "boats":  {"categories": ["none", "one", "several"], "trust": 3},
      "vat":    {"categories": ["yes", "no"], "trust": 5}
    },
    "rules": {
      "fishers have boats": {"when": {"sector": ["fishing"]}, "then": {"boats": ["one", "several"]}}
    },
    "donor_limit": 2
  }
  `

// A scene stores the survey under its `id`.
pub table Sample | id: Str | text: Str {
  business       | "2027"  | business_json
  small          | "s"     | small_json
}

pub fn Sample.survey(self) -> Survey {
  json.decode<Survey>(@text) catch e { panic("{e}") }
}

pub fn business() -> Survey { Sample.business.survey() }

// `small_json`, with these questions in place of vat.
pub fn small_with(names: [Name]) -> Text {
  var survey = Sample.small.survey()
  question = survey.questions.swap_remove("vat") else panic("it asks about vat")
  for name in names { survey.questions[name] = question }
  json.encode(survey)
}

// Reads answers in the order of the questions, as in "fishing one few low north". "-" is a blank.
pub fn answers_of(line: Str, sample: Sample = :business) -> Answers {
  var answers: Answers = Map()
  names = sample.survey().questions.keys()
  for at, word in line.split(' ').list() {
    if word != "-" { answers[names[at]] = word }
  }

  answers
}

// The line is as for `answers_of`, but "-" leaves a question alone, and "null" makes it blank.
pub fn revision_of(number: RevisionNumber, reason: Reason, line: Str) -> Revision {
  var answers = Map<Name, Answer?>()
  for name, word in answers_of(line) {
    answers[name] = if word == "null" { none } else { word }
  }

  Revision { number, reason, answers, by: "ann", at: Moment.epoch() }
}

pub fn yes_or_no() -> Question {
  Question { categories: Set.of([Name("yes"), Name("no")]), trust: 5 }
}

pub fn answered(name: Name, category: Name) -> Conditions {
  Map.of_pairs([(name, Categories(Set.of([category])))])
}

// Has the questions q0 to q199. For each N in `links`, a yes to qN needs a yes to the one before.
pub fn chained(links: [Int]) -> Survey {
  Survey {
    questions: Map.of_pairs(List.filled_by(200, n => (Name("q{n}"), yes_or_no()))),
    rules: Map.of(links, n => {
      (Name("r{n}"), Rule { when: answered("q{n}", "yes"), then: answered("q{n - 1}", "yes") })
    }),
    donor_limit: 1,
  }
}

// Answers for a `chained` survey.
pub fn yes_where(is_yes: fn(Int) -> Bool) -> Answers {
  Map.of_pairs(
    List.filled_by(200, n => (Name("q{n}"), Answer(if is_yes(n) { "yes" } else { "no" })))
  )
}

pub fn numbers(first: Int, last: Int) -> List<Int> {
  List.filled_by(last - first + 1, at => first + at)
}

// Adds a question with the categories c0, c1 and so on. Each needs a yes to one of the follow-ups,
// which are named after the question. A category's number picks it, counting round.
pub fn add_code(edit survey: Survey, code: Name, categories: Int, follow_ups: Int) {
  names = Set.of(List.filled_by(categories, n => Name("c{n}")))
  survey.questions[code] = Question { categories: names, trust: 5 }
  for n in 0..follow_ups { survey.questions["{code}{n}"] = yes_or_no() }
  for n in 0..categories {
    survey.rules["{code}{n}"] = Rule {
      when: answered(code, "c{n}"),
      then: answered("{code}{n % follow_ups}", "yes"),
    }
  }
}
