// A stored form: its original answers, and the confirmations and revisions that came later.
import server/store
import ./checking { Answers }
import ./revision { Revision, Revisions, answer_after }
import ./survey { Name }

// The survey's id, and then the form's.
pub type FormKey = (Name, Name)

pub data Form {
  answers: Answers,              // as they were submitted
  confirmed: Set<Name> = Set(),  // the fields whose answers the respondent has confirmed
  revisions: Revisions = [],
  // The current answers, once a revision has changed one. Every search reads every form's, so
  // they're kept and not worked out.
  latest_answers: Answers? = none,
}

pub Form is store.Row { latest_answers as "revised" }

// The original answers with the revisions applied. Checks, searches and corrections go by these.
pub fn Form.current(self) -> read Answers {
  if @latest_answers is some(answers) { answers } else { @answers }
}

// Whether the current answer differs from the original, which is what the routes call "revised".
pub fn Form.is_revised(self, name: Name) -> Bool {
  @latest_answers is some(answers) and answers.get(name) != @answers.get(name)
}

// Returns true if it changes an answer. `State.confirm` does a call-back's confirming.
pub fn Form.add_revision(edit self, take revision: Revision) -> Bool {
  claim identical(@answers, old @answers) and identical(@confirmed, old @confirmed)
  claim identical(@revisions, old @revisions + [Frozen.of(old revision)])
  claim every name: Name {
    @current().get(name) == (old revision).answer_to(name, (old self).current().get(name))
  }

  claim result or identical(@latest_answers, old @latest_answers)
  claim if (old self).follows_revisions() { @follows_revisions() }

  answers = revision.applied_to(@current())
  is_changed = answers != @current()
  if is_changed { @latest_answers = answers }
  @revisions.push(Frozen.of(revision))
  is_changed
}

// Whether it has all of the earlier revisions, and just what the later ones make of the answers.
pub fn Form.is_revision_of(self, earlier: Form) -> Bool {
  if @revisions.first_items(earlier.revisions.size) != earlier.revisions[..] { return false }
  var answers = copy earlier.current()
  for at in earlier.revisions.size..@revisions.size {
    if @revisions[at].number != at + 1 { return false }
    answers = @revisions[at].applied_to(answers)
  }

  answers == @current()
}

// Whether it has each answer that was confirmed earlier, unless a call-back has replaced it since.
pub fn Form.respects_confirmed(self, earlier: Form) -> Bool {
  earlier.confirmed.all(name => {
    @current().get(name) == earlier.current().get(name)
      or @revisions.any(it => it.number > earlier.revisions.size and it.confirms(name))
  })
}

pub spec fn Form.follows_revisions(self) -> Bool {
  every name: Name {
    @current().get(name) == answer_after(@answers, @revisions, name)
  }
}

pub spec fn Form.keeps_revisions_of(self, earlier: Form) -> Bool {
  earlier.revisions.size <= @revisions.size
    and every at in 0..earlier.revisions.size { identical(@revisions[at], earlier.revisions[at]) }
}

// The form has gained just this revision, and the confirmations that come with it.
pub spec fn Form.is_after(self, earlier: Form, revision: Revision) -> Bool {
  identical(@revisions, earlier.revisions + [Frozen.of(revision)]) and every name: Name {
    @current().get(name) == revision.answer_to(name, earlier.current().get(name))
      and @confirmed.has(name) == (earlier.confirmed.has(name) or revision.is_call_back_on(name))
  }
}

// It's a call-back, or it changes no confirmed answer.
pub spec fn Form.may_take(self, revision: Revision) -> Bool {
  revision.reason is :call_back or every name, answer in revision.answers {
    if @confirmed.has(name) { @current().get(name) == answer }
  }
}
