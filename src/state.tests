// These tests break each rule in `State.rules` on purpose. The routes never do, so nothing else
// would notice if a rule were weakened or removed.
import ./samples { business }

// Returns the name of the rule that stops someone with `role` from making this edit, if one does.
fn refusal(before: State, role: Int, make_edit: fn(edit State)) -> Text? {
  var after = copy before, tx = saved_state.fake_tx("someone", Moment.epoch(), role: role)
  make_edit(edit after)
  saved_state.run_rules(before, after, edit tx)
  tx.broken_rule.map(rule => "{rule.text()}")
}

test "only the chief changes a survey" {
  survey = Frozen.of(business())
  expect refusal(State {}, chief_role, state => state.surveys.put("s", survey)) is none
  expect refusal(State {}, 0, state => state.surveys.put("s", survey))
    == "only the chief changes a survey"
}
