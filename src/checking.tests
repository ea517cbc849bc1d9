import ./samples { business, answers_of }

test "a form that breaks nothing is clean" {
  answers = answers_of("fishing one few low north")
  expect is_clean(business(), answers)
  expect broken_rules(business(), answers).is_empty()
    and invalid_fields(business(), answers).is_empty()
}

test "each broken rule is named, and one that doesn't apply isn't" {
  answers = answers_of("fishing none none high north")
  expect not is_clean(business(), answers)
  expect broken_rules(business(), answers) == ["fishers have boats", "no staff, no payroll"]
}

test "a blank or an unknown answer isn't clean, even if no rule mentions it" {
  answers = answers_of("retail none few low " + each("-", "", "North"))
  expect not is_clean(business(), answers)
  expect invalid_fields(business(), answers) == ["island"]
  expect broken_rules(business(), answers).is_empty()
}

test "a blank meets no condition" {
  expect broken_rules(business(), answers_of("fishing - - low north")) == ["fishers have boats"]
}
