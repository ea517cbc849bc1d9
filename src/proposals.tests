import ./samples { answers_of, business }

fn office() -> State {
  var state = State()
  state.put_survey("s", Frozen.of(business()))
  state.add_form(("s", "donor"), answers_of("fishing one many high south"))
  for id in ["a", "ab", "b"] {
    state.add_form(("s", id), answers_of("fishing none few low north"))
  }

  state
}

fn Batch.ids(self) -> List<Name> { @forms.map(searched => searched.form_id) }

test "a batch that has used its steps ends early, and says that there's more" {
  batch = search_forms(office(), "s", :page(none, 500), max_steps: 1)
  expect batch.ids() == ["a"] and batch.has_more
}

test "selecting one form leaves out those whose ids begin the same" {
  batch = search_forms(office(), "s", :one("a"))
  expect batch.ids() == ["a"] and not batch.has_more
}

test "a batch isn't saved once its survey, its form or its donor's loans have changed" {
  var state = office()
  batch = search_forms(state, "s", :one("a"))
  match each(0..4) {
    0 => state.put_survey("s", Frozen.of(Survey { ..business(), donor_limit: 3 }))
    1 => state.confirm(("s", "a"), Set.of([Name("boats")]))
    2 => save(edit state, search_forms(state, "s", :page("a", 500)))
    else => save(edit state, batch)
  }

  expect save(edit state, batch) fails Stale {}
}
