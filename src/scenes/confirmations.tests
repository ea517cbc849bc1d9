// Confirming fields with the respondent.
import tasks
import server/scenarios
import ../samples { business_json }
import ./office { no_boats, one_boat, with_four_forms, with_office }

with scenarios

test "confirming a field moves the correction elsewhere, and gives the loan back" {
  with_office(:business, (_, ann) => {
    _ = ann.submit("fisher", one_boat)
    _ = ann.submit("shop", "retail none few low south")
    expect ann.submit("a", no_boats).text_at("correction.donor") == "fisher"

    // This field isn't changed, so the correction stays though there's now a nearer donor.
    _ = ann.submit("twin", "fishing several few low north")
    expect ann.confirm("a", ["staff"]).text_at("correction.donor") == "fisher"

    expect ann.confirm("a", ["boats"]).json_at("correction.changes") == `{"sector":"retail"}`
    expect ann.form("fisher").int_at("loans") == 0

    stuck = ann.confirm("a", ["sector"])
    expect stuck.text_at("status") == "impossible" and not stuck.contains("correction")
    expect stuck.json_at("confirmed") == `["staff","boats","sector"]`
    expect ann.submit("a", no_boats).body == stuck.body
  })
}

test "a form may arrive with confirmed fields, but a blank can't be confirmed" {
  with_office(:business, (_, ann) => {
    expect ann.submit("a", "fishing none", confirmed: ["staff"]).status() == 400
    expect ann.form("a").status() == 404
    expect ann.submit("a", "fishing none", confirmed: ["boats"]).json_at("fields_to_change")
      == `["sector","staff","payroll","island"]`
    for field in ["staff", "boat"] { expect ann.confirm("a", [field]).status() == 400 }
    expect ann.confirm("b", ["boats"]).status() == 404
  })
}

test "a confirmation goes by the current answer, and a form that's sent again by the original" {
  with_four_forms((_, ann) => {
    _ = ann.revise("F3", 1, "keying_slip", `{"boats":null,"vat":"yes"}`)
    refused: List<List<Str>> = [["boats"], ["vat"], ["sector", "vat"]]
    for fields in refused {
      expect ann.submit("F3", "retail none -", confirmed: fields).status() == 409
    }

    expect ann.confirm("F3", ["boats"]).status() == 400
    expect ann.confirm("F3", ["vat"]).json_at("confirmed") == `["vat"]`

    // One is confirmed already, and the other is back to what was submitted.
    _ = ann.revise("F3", 2, "keying_slip", `{"boats":"none"}`)
    resent = ann.submit("F3", "retail none -", confirmed: ["vat", "boats"])
    expect resent.status() == 200 and resent.json_at("confirmed") == `["vat","boats"]`
    expect resent.json_at("current_answers") == `{"sector":"retail","vat":"yes","boats":"none"}`
  })
}

test "a confirmation or a new rule that races with a search wins" {
  with_office(:business, (chief, ann) => {
    _ = ann.submit("a", no_boats)
    _ = ann.submit("fisher", one_boat)
    is_confirming = each(true, false)
    replies = simulate(only: [], () => tasks.map_index(2, i => {
      if i == 0 { return ann.submit("a", no_boats) }
      if is_confirming { return chief.confirm("a", ["boats"]) }
      chief.store(business_json.replace(`["one", "several"]}}`, `["several"]}}`))
    }))

    expect replies.map(reply => reply.status()) == [200, if is_confirming { 200 } else { 204 }]
    expect not ann.form("a").contains("correction")
  })
}
