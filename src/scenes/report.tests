// The report on how often each question needed repair.
import server/scenarios
import ../samples { business_json, small_json }
import ./office { no_boats, with_office }

with scenarios

test "the report counts how often each question needed repair" {
  with_office(:business, (chief, ann) => {
    _ = chief.on("2028").store(business_json)
    _ = ann.on("2028").put_form("blank", `{"answers":{}}`)
    _ = ann.submit("donor", "fishing one none none south")
    _ = ann.submit("a", no_boats)
    _ = ann.submit("b", "fishing none none high north")
    _ = ann.submit("c", no_boats)  // The donor has lent twice.
    _ = ann.submit("d", no_boats)
    for field in ["sector", "boats"] { _ = ann.confirm("d", [field]) }

    counts = ann.report()
    expect counts.int_at("forms") == 5
    expect counts.json_at("statuses")
      == `{"clean":1,"pending":0,"proposed":2,"no_donor":1,"impossible":1,"too_hard":0}`
    expect counts.json_at("questions.boats") == `{"needed_repair":3,"proposed":2,"revised":0}`
    expect counts.json_at("questions.payroll") == `{"needed_repair":1,"proposed":1,"revised":0}`
    expect counts.json_at("questions.sector") == `{"needed_repair":0,"proposed":0,"revised":0}`
  })
}

test "the report counts a blank or invalid answer once, whatever becomes of its form" {
  with_office(:small, (chief, _) => {
    _ = chief.submit("F1", "fishing one no")
    f2 = chief.submit("F2", "fishing none -")
    expect f2.text_at("status") == "proposed"
    expect chief.repair_counts() == "sector 0/0/0, boats 1/1/0, vat 1/1/0"

    stuck = chief.confirm("F2", ["sector", "boats"])
    expect stuck.text_at("status") == "impossible"
    expect chief.repair_counts() == "sector 0/0/0, boats 0/0/0, vat 1/0/0"

    f3 = chief.submit("F3", "retail two -")
    expect f3.text_at("status") == "proposed" and f3.text_at("correction.donor") == "F1"
    expect chief.repair_counts() == "sector 0/0/0, boats 1/1/0, vat 2/1/0"

    _ = chief.withdraw_all()
    expect chief.listed_forms("?status=pending").map(form => form.id) == ["F2", "F3"]
    expect chief.repair_counts() == "sector 0/0/0, boats 1/0/0, vat 2/0/0"

    online = `"trust": 5}, "online": {"categories": ["yes", "no"], "trust": 1}`
    expect chief.store(small_json.replace(`"trust": 5}`, online)).status() == 204
    expect chief.report().int_at("statuses.pending") == 3
    expect chief.repair_counts() == "sector 0/0/0, boats 1/0/0, vat 2/0/0, online 3/0/0"
  })
}
