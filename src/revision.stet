// What the office learns about a form after it was submitted.
import json { Json }
import ./checking { Answer, Answers }
import ./survey { Name }

pub type Reason =
  | call_back    // It's the respondent's word, so it confirms its answers.
  | keying_slip  // It's what the paper says.

pub const max_revisions = 50

pub type RevisionNumber = Int where 1 <= it <= max_revisions

// By the question's name. None makes the question blank.
pub type NewAnswers = Map<Name, Answer?> where it.size >= 1, "has to name a question"

// `by` is the account's name, and not its id, so that it outlasts the account.
pub data Revision {
  number: RevisionNumber,
  reason: Reason,
  answers: NewAnswers,
  by: Text,
  at: Moment,
}

pub Revision is Json

// Oldest first. They're shared, since a form is copied far more often than they're read.
pub type Revisions = List<Frozen<Revision>>

pub fn Revision.applied_to(self, answers: Answers) -> Answers {
  claim every name: Name { result.get(name) == @answer_to(name, answers.get(name)) }

  var applied = answers.filter((name, _) => @answers.get(name) is not some(none))
  for name, answer in @answers {
    if answer is some(given) { applied[name] = given }
  }

  applied
}

pub spec fn Revision.answer_to(self, name: Name, earlier: Answer?) -> Answer? {
  if @answers.get(name) is some(answer) { answer } else { earlier }
}

pub fn Revision.confirms(self, name: Name) -> Bool { @reason is :call_back and @answers.has(name) }

// This is for the claims, so that they don't rest on `confirms`.
pub spec fn Revision.is_call_back_on(self, name: Name) -> Bool {
  @reason is :call_back and @answers.has(name)
}

// What the revisions, applied in order, make of the original answer to this question.
pub spec fn answer_after(original: Answers, revisions: [Frozen<Revision>], name: Name) -> Answer? {
  last = revisions.last() else return original.get(name)
  last.answer_to(name, answer_after(original, revisions[..revisions.size - 1], name))
}
