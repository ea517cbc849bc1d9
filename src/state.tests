// These tests break each rule in `State.rules` on purpose. The routes never do, so nothing else
// would notice if a rule were weakened or removed.
import ./revision { Reason }
import ./samples { answers_of, business, revision_of }

// Returns the name of the rule that stops someone with `role` from making this edit, if one does.
fn refusal(before: State, role: Int, make_edit: fn(edit State)) -> Text? {
  var after = copy before, tx = saved_state.fake_tx("someone", Moment.epoch(), role: role)
  make_edit(edit after)
  saved_state.run_rules(before, after, edit tx)
  tx.broken_rule.map(rule => "{rule.text()}")
}

test "only the chief changes a survey" {
  survey = Frozen.of(business())
  expect refusal(State {}, chief_role, state => state.surveys.put("s", survey)) is none
  expect refusal(State {}, 0, state => state.surveys.put("s", survey))
    == "only the chief changes a survey"
}

fn form_of(line: Str) -> Form { Form { answers: answers_of(line) } }

test "the original answers are kept exactly" {
  var before = State {}
  before.forms.put(("s", "a"), form_of("fishing none few low north"))
  rule = "the original answers are kept exactly"
  expect refusal(before, chief_role, state => state.forms.remove(("s", "a"))) == rule

  altered = form_of(each("fishing one few low north", "fishing none few low -"))
  expect refusal(before, chief_role, state => state.forms.put(("s", "a"), altered)) == rule
  expect refusal(before, 0, state => state.forms.put(("s", "b"), altered)) is none
}

test "a survey has at most 10,000 forms" {
  var before = State {}
  form = form_of("retail")
  for i in 1..10_000 { before.forms.put(("s", "{i}"), form) }

  expect refusal(before, 0, state => state.forms.put(("s", "a"), form)) is none
  before.forms.put(("s", "a"), form)
  expect refusal(before, 0, state => state.forms.put(("s", "b"), form))
    == "This survey already has 10,000 forms."
  expect refusal(before, 0, state => state.forms.put(("other", "b"), form)) is none
}

// Forms a, b and c have no boats. Of the others, only "clean" may lend.
fn office() -> State {
  var state = State {}
  state.surveys.put("s", Frozen.of(business()))
  for id in ["a", "b", "c"] {
    state.forms.put(("s", id), form_of("fishing none few low north"))
  }

  state.forms.put(("s", "clean"), form_of("fishing one many high south"))
  state.forms.put(("s", "faulty"), form_of("fishing one none high south"))
  state.forms.put(("other", "stranger"), form_of("fishing one many high south"))
  state
}

fn State.propose(edit self, id: Name, changes: Str, donor: Name) {
  @findings.put(("s", id), :proposed(Correction { donor, changes: answers_of(changes) }))
}

test "a correction passes every rule, with a clean form's answers" {
  expect refusal(office(), 0, state => state.propose("a", "- one", "clean")) is none
  (id, changes, donor) = each(
    ("a", "- - many", "clean"),   // It still has no boats.
    ("a", "- several", "clean"),  // That isn't what the donor answered.
    ("a", "- one", "faulty"),
    ("a", "- one", "stranger"),
    ("missing", "- one", "clean"),
  )

  expect refusal(office(), 0, state => state.propose(id, changes, donor))
    == "a correction passes every rule, with a clean form's answers"
}

test "no form lends more often than the limit" {
  var before = office()
  before.propose("a", "- one", "clean")
  expect refusal(before, 0, state => state.propose("b", "- one", "clean")) is none
  before.propose("b", "- one", "clean")
  expect refusal(before, 0, state => state.propose("c", "- one", "clean"))
    == "no form lends more often than the limit"
}

test "a loan counts whatever it borrows, and only against that survey's form" {
  var state = office()
  state.propose("a", each("- one", "- one many high south"), "clean")
  state.propose("b", "- one", "faulty")
  state.findings.put(("other", "a"), :proposed(Correction { donor: "clean", changes: Map() }))
  state.findings.put(("s", "c"), :no_donor(["boats"]))
  expect state.loans(("s", "clean")) == 1
  state.withdraw_findings("s")
  expect state.loans(("s", "clean")) == 0 and state.loans(("other", "clean")) == 1
}

test "new questions or rules withdraw a survey's findings" {
  var before = office(), changed = Survey { ..business(), donor_limit: each(2, 3) }
  before.propose("a", "- one", "clean")
  match each(0..3) {
    0 => changed.questions["island"].trust = 7
    1 => changed.questions["island"].categories.add("east")
    else => _ = changed.rules.swap_remove("staff are paid")
  }

  expect refusal(before, chief_role, state => state.surveys.put("s", Frozen.of(changed)))
    == "new questions or rules withdraw a survey's findings"
}

fn limited_to(donor_limit: DonorLimit) -> Frozen<Survey> {
  Frozen.of(Survey { ..business(), donor_limit })
}

test "a limit can't be stored below the loans that stand" {
  var before = office()
  before.propose("a", "- one", "clean")
  expect refusal(before, chief_role, state => state.surveys.put("s", limited_to(1))) is none
  expect refusal(before, chief_role, state => state.surveys.put("s", limited_to(0)))
    == "no form lends more often than the limit"
}

test "a change to a survey gives no form another finding" {
  (id, changes, donor) =
    each(("a", "- one", "twin"), ("a", "- one many", "clean"), ("b", "- one", "clean"))
  var before = office()
  before.forms.put(("s", "twin"), form_of("fishing one many high south"))
  before.propose("a", "- one", "clean")
  broken = refusal(before, chief_role, state => {
    state.surveys.put("s", limited_to(3))
    state.propose(id, changes, donor)
  })

  expect broken == "a change to a survey gives no form another finding"
}

test "a new limit leaves the findings that aren't corrections, and other surveys' loans" {
  var state = office()
  finding = each(Finding.no_donor(["boats"]), Finding.impossible, Finding.too_hard)
  state.findings.put(("s", "a"), finding)
  state.findings.put(("other", "a"), :proposed(Correction { donor: "clean", changes: Map() }))
  state.put_survey("s", limited_to(each(0, 3)))
  expect state.findings.get(("s", "a")) == finding and state.has_correction(("other", "a"))
}

fn confirmed_form(name: Name) -> Form {
  Form { answers: answers_of("fishing none few low north"), confirmed: Set.of([name]) }
}

test "a confirmed field stays confirmed" {
  var before = office()
  before.forms.put(("s", "a"), confirmed_form("boats"))
  expect refusal(before, 0, state => state.confirm(("s", "a"), Set.of([Name("staff")]))) is none
  expect refusal(before, chief_role, state => state.forms.put(("s", "a"), confirmed_form("staff")))
    == "a confirmed field stays confirmed"
}

test "a confirmed question stays in its survey" {
  var before = office(), changed = business()
  _ = changed.questions.swap_remove("island")
  survey = Frozen.of(changed)
  before.forms.put(("other", "a"), confirmed_form("island"))
  before.forms.put(("s", "a"), confirmed_form(each("boats", "dropped long ago")))
  expect refusal(before, chief_role, state => state.surveys.put("s", survey)) is none

  before.forms.put(("s", "b"), confirmed_form("island"))
  rule = "a confirmed question stays in its survey"
  expect refusal(before, chief_role, state => state.surveys.put("s", survey)) == rule
  expect refusal(before, chief_role, state => state.surveys.remove("s")) == rule
}

test "a correction never alters a confirmed field, whichever comes first" {
  rule = "a correction never alters a confirmed field"
  var confirmed = office(), proposed = office()
  confirmed.forms.put(("s", "a"), confirmed_form("boats"))
  expect refusal(confirmed, 0, state => state.propose("a", "- one", "clean")) == rule

  proposed.propose("a", "- one", "clean")
  expect refusal(proposed, 0, state => state.forms.put(("s", "a"), confirmed_form("boats"))) == rule
  expect refusal(proposed, 0, state => state.forms.put(("s", "a"), confirmed_form("staff"))) is none
}

fn Form.after(self, reason: Reason, line: Str) -> Form {
  var form = copy self
  _ = form.add_revision(revision_of(@revisions.size + 1, reason, line))
  form
}

test "revisions replace, add and remove answers in order, and leave the original" {
  form = form_of("fishing none - low north")
    .after(:keying_slip, "- one few null")
    .after(:call_back, "- several")
  expect form.current() == answers_of("fishing several few - north")
  expect form.answers == answers_of("fishing none - low north")
}

test "revisions are kept, and give the current answers" {
  original = form_of("fishing none few low north")
  stored = original.after(:keying_slip, "- one")
  next = stored.after(:keying_slip, "- - many")
  var before = office()
  before.forms.put(("s", "a"), stored)
  expect refusal(before, 0, state => state.forms.put(("s", "a"), next)) is none

  (id, form) = each(
    ("a", Form { ..stored, revisions: [] }),
    ("a", original.after(:call_back, "- one")),
    ("a", Form { ..stored, latest_answers: next.latest_answers }),
    ("a", Form { ..next, latest_answers: stored.latest_answers }),
    ("a", Form { ..stored, revisions: stored.revisions + stored.revisions }),
    ("new", Form { ..original, latest_answers: stored.latest_answers }),
  )

  expect refusal(before, chief_role, state => state.forms.put(("s", id), form))
    == "revisions are kept, and give the current answers"
}

test "a confirmed answer changes only by a call-back" {
  stored = confirmed_form("boats").after(:call_back, "- one")
  var before = office()
  before.forms.put(("s", "a"), stored)
  for form in [stored.after(:call_back, "- several"), stored.after(:keying_slip, "- one many")] {
    expect refusal(before, 0, state => state.forms.put(("s", "a"), form)) is none
  }

  slipped = stored.after(:keying_slip, each("- several", "- null"))
  expect refusal(before, chief_role, state => state.forms.put(("s", "a"), slipped))
    == "a confirmed answer changes only by a call-back"
}

// Form a borrows its boats from "clean", and b its boats and its island.
fn lending_office() -> State {
  var state = office()
  state.propose("b", "- one - - south", "clean")
  state.propose("a", "- one", "clean")
  state
}

test "no correction rests on a replaced answer" {
  (id, line) = each(("clean", "- several"), ("clean", "- - none"), ("a", "- - none"))
  before = lending_office()
  form = (try before.forms.get(("s", id))).after(:keying_slip, line)
  expect refusal(before, chief_role, state => state.forms.put(("s", id), form))
    == "no correction rests on a replaced answer"

  revision = revision_of(1, :keying_slip, line)
  expect refusal(before, 0, state => _ = state.revise(("s", id), revision)) is none
}

test "revising a donor withdraws just the corrections that it can no longer lend to" {
  (line, withdrawn): (Str, List<Name>) = each(
    ("- one few", []),
    ("- - - - north", ["b"]),
    ("- several", ["a", "b"]),
    ("- - null", ["a", "b"]),  // It has their values, but isn't clean.
  )

  var state = lending_office()
  expect state.revise(("s", "clean"), revision_of(1, :keying_slip, line)) == withdrawn
  for id in ["a", "b"] {
    expect state.has_correction(("s", id)) == not withdrawn.has(id)
  }
}

test "a form keeps its correction unless an answer changes, or a changed field is confirmed" {
  (reason, line, is_kept) = each(
    (Reason.keying_slip, "fishing none", true),
    (Reason.call_back, "fishing", true),
    (Reason.call_back, "- none", false),
    (Reason.keying_slip, "- - many", false),
  )

  var state = lending_office()
  expect state.revise(("s", "a"), revision_of(1, reason, line)).is_empty()
  expect state.has_correction(("s", "a")) == is_kept and state.has_correction(("s", "b"))
}
