// A small survey that several files' tests share.
import json
import ./checking { Answer, Answers }
import ./revision { Reason, Revision, RevisionNumber }
import ./survey { Name, Survey }

pub const business_json = `
  {
    "questions": {
      "sector":  {"categories": ["fishing", "retail", "tourism"], "trust": 9},
      "boats":   {"categories": ["none", "one", "several"], "trust": 3},
      "staff":   {"categories": ["none", "few", "many"], "trust": 5},
      "payroll": {"categories": ["none", "low", "high"], "trust": 2},
      "island":  {"categories": ["north", "south"], "trust": 8}
    },
    "rules": {
      "fishers have boats": {"when": {"sector": ["fishing"]}, "then": {"boats": ["one", "several"]}},
      "no staff, no payroll": {"when": {"staff": ["none"]}, "then": {"payroll": ["none"]}},
      "staff are paid": {"when": {"staff": ["few", "many"]}, "then": {"payroll": ["low", "high"]}}
    },
    "donor_limit": 2
  }
  `

pub fn business() -> Survey {
  json.decode<Survey>(business_json) catch e { panic("{e}") }
}

// Reads answers in the order of the questions, as in "fishing one few low north". "-" is a blank.
pub fn answers_of(line: Str) -> Answers {
  var answers: Answers = Map()
  names = business().questions.keys()
  for at, word in line.split(' ').list() {
    if word != "-" { answers[names[at]] = word }
  }

  answers
}

// The line is as for `answers_of`, but "-" leaves a question alone, and "null" makes it blank.
pub fn revision_of(number: RevisionNumber, reason: Reason, line: Str) -> Revision {
  var answers = Map<Name, Answer?>()
  for name, word in answers_of(line) {
    answers[name] = if word == "null" { none } else { word }
  }

  Revision { number, reason, answers, by: "ann", at: Moment.epoch() }
}
