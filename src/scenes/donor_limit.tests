// Changing a survey's donor limit.
import tasks
import server/scenarios { Reply, kill, start }
import ../main { with_server }
import ../samples { business_json, small_json }
import ./office { Desk, no_boats, one_boat, staff, with_four_forms, with_office }

with scenarios

fn Desk.set_limit(self, limit: Int, survey: Str = small_json) -> Reply {
  @store(survey.replace(`"donor_limit": 2`, "\"donor_limit\": {limit}"))
}

const reordered_survey = `
  {
    "questions": {
      "vat":    {"categories": ["no", "yes"], "trust": 5},
      "boats":  {"categories": ["several", "one", "none"], "trust": 3},
      "sector": {"categories": ["retail", "fishing"], "trust": 9}
    },
    "rules": {
      "fishers have boats": {"when": {"sector": ["fishing"]}, "then": {"boats": ["several", "one"]}}
    },
    "donor_limit": 2
  }
  `

test "changing only the limit keeps the corrections, and later searches go by it" {
  with_server(() => {
    (chief, ann) = staff(:small)
    expect chief.set_limit(1).status() == 201
    for at, line in ["fishing one no", "fishing none no", "fishing none yes"] {
      _ = ann.submit("F{at + 1}", line)
    }

    // A higher limit searches nothing.
    expect ann.statuses() == "F1 clean, F2 borrows boats one from F1, F3 no_donor"
    at_first = ann.work_done()
    expect chief.set_limit(2).status() == 204
    expect ann.survey().int_at("donor_limit") == 2 and ann.work_done() == at_first

    expect ann.search().body == `{"searched":1,"proposed":1,"next":null}`
    both = "F1 clean, F2 borrows boats one from F1, F3 borrows boats one from F1"
    expect ann.statuses() == both and ann.form("F1").int_at("loans") == 2

    // Order is no difference, so a nearer donor doesn't replace F3's.
    expect ann.submit("F4", "fishing several yes").text_at("status") == "clean"
    with_f4 = ann.work_done()
    expect chief.set_limit(5, reordered_survey).status() == 204
    expect ann.survey().int_at("donor_limit") == 5 and ann.work_done() == with_f4
    expect ann.search().int_at("searched") == 0
    expect ann.statuses() == "{both}, F4 clean"

    // A lower limit counts the loans that were kept.
    expect chief.set_limit(3).status() == 204 and ann.work_done() == with_f4
    for id in ["F5", "F6"] { _ = ann.submit(id, "fishing none no") }
    expect ann.statuses()
      == "{both}, F4 clean, F5 borrows boats one from F1, F6 borrows boats several from F4"

    // Refusals and a crash change nothing.
    with_six = ann.work_done()
    expect ann.set_limit(4).status() == 403 and chief.set_limit(-1).status() == 400
    kill()
    start([])
    expect ann.survey().int_at("donor_limit") == 3 and ann.work_done() == with_six

    // Any other change withdraws them all, and a new limit doesn't bring them back.
    for limit in [4, 5] {
      expect chief.set_limit(limit, small_json.replace(`"trust": 5`, `"trust": 6`)).status() == 204
      expect ann.statuses() == "F1 clean, F2 pending, F3 pending, F4 clean, F5 pending, F6 pending"
      for id in ["F1", "F4"] { expect ann.form(id).int_at("loans") == 0 }
    }
  })
}

test "a lower limit applies to the loans that were already made" {
  with_office(:business, (chief, ann) => {
    _ = ann.submit("donor", one_boat)
    for id in ["a", "b"] { _ = ann.submit(id, no_boats) }
    _ = chief.set_limit(1, business_json)
    expect ann.form("donor").int_at("loans") == 1
    expect ann.search().body == `{"searched":1,"proposed":0,"next":null}`
    expect ann.form("donor").int_at("loans") == 1
  })
}

test "a limit below a donor's loans withdraws just the excess, from the last ids" {
  with_office(:small, (chief, ann) => {
    _ = chief.set_limit(3)
    _ = ann.submit("A", "fishing one no")
    _ = ann.submit("B", "fishing several yes")
    for id in ["F9", "F10", "F8"] { _ = ann.submit(id, "fishing none no") }
    _ = ann.submit("G", "fishing none yes")

    (f10, g) = ("F10 borrows boats one from A", "G borrows boats several from B")
    expect chief.set_limit(2).status() == 204 and ann.survey().int_at("donor_limit") == 2
    expect ann.statuses() == "A clean, B clean, {f10}, F8 borrows boats one from A, F9 pending, {g}"

    // Raising it again searches nothing.
    for limit in [1, 3] {
      expect chief.set_limit(limit).status() == 204
      expect ann.statuses() == "A clean, B clean, {f10}, F8 pending, F9 pending, {g}"
    }

    expect chief.set_limit(0).status() == 204
    expect ann.statuses() == "A clean, B clean, F10 pending, F8 pending, F9 pending, G pending"
  })
}

test "any other difference withdraws every correction, with or without a new limit" {
  (stored, changed) = each(
    (`"vat"`, `"tax"`),
    (`["yes", "no"]`, `["yes", "no", "exempt"]`),
    (`"trust": 9`, `"trust": 8`),
    (`["one", "several"]}}`, `["one"]}}`),
    (`"fishers have boats"`, `"boats"`),
  )

  with_four_forms((chief, ann) => {
    expect chief.set_limit(each(2, 3), small_json.replace(stored, changed)).status() == 204
    expect ann.statuses().ends_with("F2 pending, F3 pending, F4 pending")
  })
}

// F1 has lent to F2 and F3, and F4 wants its boats too.
test "a lower limit that races with searches and a revision overdraws no donor" {
  set_time_limit(120s)
  with_four_forms((chief, ann) => {
    _ = chief.set_limit(4)
    replies = simulate(only: [], () => tasks.map_index(4, i => match i {
      0 => ann.search()
      1 => ann.submit("F5", "fishing none no")
      2 => ann.revise("F3", 1, "call_back", `{"vat":"yes"}`)
      else => chief.set_limit(1)
    }))

    expect replies.map(reply => reply.status()) == [200, 201, 201, 204]
    expect ann.statuses().starts_with("F1 clean, F2 borrows boats one from F1, F3 clean")
    expect ann.form("F1").int_at("loans") == 1
  })
}

test "whatever fails, a lower limit is stored together with its withdrawals" {
  set_time_limit(120s)
  with_four_forms((chief, ann) => {
    before = ann.work_done()
    reply = simulate(() => chief.set_limit(1))
    lowered = "F1 clean, F2 borrows boats one from F1, F3 pending, F4 no_donor"
    if ann.survey().int_at("donor_limit") == 1 {
      expect ann.statuses() == lowered
    } else {
      expect reply.end is not :status(204) and ann.work_done() == before
    }

    expect chief.set_limit(1).status() == 204 and ann.statuses() == lowered
  })
}
