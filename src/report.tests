import ./samples { answers_of, business }

test "a form that's too hard counts for its blank and invalid answers, and no others" {
  var state = State()
  state.put_survey("s", Frozen.of(business()))
  state.add_form(("s", "a"), answers_of("fishing none - Low north"))
  expect state.record(("s", "a"), :too_hard)

  report = report_on(state, "s")
  expect report.statuses["too_hard"] == 1
  expect report.questions.values().map(count => count.needed_repair) == [0, 0, 1, 1, 0]
  expect report.questions.all((_, count) => count.proposed == 0)
}
