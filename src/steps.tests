test "a meter may reach its deadline, and counts nothing that would pass it" {
  var meter = Meter()
  meter.count(7)
  deadline = meter.deadline_in(10)
  meter.count_within(10, deadline)
  expect meter.count_within(1, deadline) fails OutOfSteps {}
  expect meter.steps == 17
}

test "a later deadline adds to the steps that are left" {
  var meter = Meter()
  deadline = meter.deadline_in(10)
  meter.count_within(4, deadline)
  expect meter.count_within(12, deadline.later_by(5)) fails OutOfSteps {}
  expect meter.count_within(11, deadline.later_by(5)) succeeds
}
