import ./checking { Answers }
import ./repair { Correction }
import ./samples { answers_of, business, chained, numbers, revision_of, yes_where }

fn office() -> State {
  var state = State()
  state.put_survey("s", Frozen.of(business()))
  state.add_form(("s", "donor"), answers_of("fishing one many high south"))
  for id in ["a", "ab", "b"] {
    state.add_form(("s", id), answers_of("fishing none few low north"))
  }

  state
}

fn Batch.ids(self) -> List<Name> { @forms.map(searched => searched.form_id) }

test "a batch that has used its steps ends early, and says that there's more" {
  batch = search_forms(office(), "s", :page(none, 500), max_steps: 1)
  expect batch.ids() == ["a"] and batch.has_more
}

test "selecting one form leaves out those whose ids begin the same" {
  batch = search_forms(office(), "s", :one("a"))
  expect batch.ids() == ["a"] and not batch.has_more
}

test "a batch isn't saved once its survey, its form or its donor's loans have changed" {
  var state = office()
  batch = search_forms(state, "s", :one("a"))
  match each(0..4) {
    0 => state.put_survey("s", Frozen.of(Survey { ..business(), donor_limit: 3 }))
    1 => state.confirm(("s", "a"), Set.of([Name("boats")]))
    2 => _ = save(edit state, search_forms(state, "s", :page("a", 500)))
    else => _ = save(edit state, batch)
  }

  before = state.findings.get(("s", "a"))
  expect save(edit state, batch) == :begin_again and state.findings.get(("s", "a")) == before
}

test "a batch is saved after its donor is revised, only if that can still lend what's borrowed" {
  (line, is_saved) = each(("- - few", true), ("- several", false), ("- - none", false))
  var state = office()
  batch = search_forms(state, "s", :one("a"))
  _ = state.revise(("s", "donor"), revision_of(1, :keying_slip, line))
  expect save(edit state, batch) == if is_saved { :done } else { :begin_again }
  expect state.has_correction(("s", "a")) == is_saved
}

// If it began again each time, steady work in the office could keep a long batch from ever ending.
test "a batch keeps what it found before the first form that has been overtaken" {
  var state = office()
  state.put_survey("s", Frozen.of(Survey { ..business(), donor_limit: 1 }))
  state.add_form(("s", "far"), answers_of("fishing several many high south"))
  batch = search_forms(state, "s", :page(none, 500))
  match each(0..3) {
    0 => state.confirm(("s", "ab"), Set.of([Name("boats")]))
    1 => _ = state.revise(("s", "far"), revision_of(1, :keying_slip, "- one"))
    else => _ = state.revise(("s", "far"), revision_of(1, :keying_slip, "- - none"))
  }

  expect save(edit state, batch) == :ended_early(1) and state.has_correction(("s", "a"))
  expect not state.findings.has(("s", "ab")) and not state.findings.has(("s", "b"))
}

test "a batch leaves out a form whose answers have been revised, and saves the rest" {
  var state = office()
  batch = search_forms(state, "s", :page(none, 500))
  _ = state.revise(("s", "a"), revision_of(1, :keying_slip, each("- one", "- - many")))
  _ = state.revise(("s", "ab"), revision_of(1, :keying_slip, "- none"))  // This changes nothing.
  expect batch.ids() == ["a", "ab", "b"] and save(edit state, batch) == :done
  expect not state.findings.has(("s", "a")) and state.has_correction(("s", "ab"))
}

// The survey has the form X, and clean forms that say yes throughout. If `has_d`, so has D, who
// says no throughout.
fn crowded_finding(links: [Int], x: Answers, crowd: Int, has_d: Bool) -> Finding? {
  var state = State()
  state.put_survey("s", Frozen.of(chained(links)))
  state.add_form(("s", "X"), x)
  if has_d { state.add_form(("s", "D"), yes_where(_ => false)) }
  all_yes = yes_where(_ => true)
  for at in 0..crowd { state.add_form(("s", "C{at}"), all_yes) }
  _ = save(edit state, search_forms(state, "s", :page(none, 500)))
  state.findings.get(("s", "X"))
}

fn no_from_d(names: [Name]) -> Finding {
  :proposed(Correction { donor: "D", changes: Map.of(names, name => (name, "no")) })
}

test "one wrong answer keeps its correction among 4,000 clean forms that don't fit" {
  expect crowded_finding(numbers(1, 89), yes_where(n => n >= 89), 4_000, has_d: true)
    == no_from_d(["q89"])
}

test "two wrong answers keep their correction among 9,900 clean forms that don't fit" {
  links = numbers(1, 44) + numbers(101, 144)
  expect crowded_finding(links, yes_where(n => n % 100 >= 44), 9_900, has_d: true)
    == no_from_d(["q44", "q144"])
}

test "a form that none of 3,000 clean forms fits is waiting for a donor" {
  expect crowded_finding(numbers(1, 199), yes_where(n => n == 199), 3_000, has_d: false)
    == Finding.no_donor(["q199"])
}
