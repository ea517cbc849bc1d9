// Opening the forms that an earlier release stored.
import json
import server/scenarios { start }
import ../main { with_upgrade }
import ../old_data
import ../samples { answers_of, small_json, small_with }
import ./office { Desk, staff }

with scenarios

// Runs a scene with the chief and an assistant, on what `old_data` writes.
fn with_old_data(scene: fn(Desk, Desk)) {
  with_upgrade(
    () => old_data.write(small_json),
    () => {
      expect scenarios.run_command("").exit_code == 0
      start(["BUILD=new", "CHIEF_NAME=chief", "CHIEF_PASSWORD=chief password"])
      (chief, ann) = staff(:small)
      scene(chief, ann)
    },
  )
}

test "data from before revisions opens, and can be revised" {
  with_old_data((_, ann) => {
    expect ann.statuses() == "F1 clean, F2 borrows boats one from F1, F3 borrows vat no from F1"
    expect ann.form("F2").json_at("answers") == json.encode(answers_of("fishing none no", :small))
    expect not ann.forms().contains("current_answers")
    expect not ann.forms().contains("revisions")

    reply = ann.revise("F1", 1, "call_back", `{"boats":"several"}`)
    expect reply.json_at("withdrawn") == `["F2"]`
    expect ann.statuses() == "F1 clean, F2 pending, F3 borrows vat no from F1"
  })
}

test "a confirmed question that was dropped in older data blocks nothing" {
  with_old_data((chief, ann) => {
    body = `{"answers":{"boats":"one","island":"north"},"confirmed":["island"]}`
    expect ann.on("t").put_form("F", body).status() == 200
    reply = ann.on("t").confirm("F", ["island", "boats"])
    expect reply.status() == 200 and reply.json_at("confirmed") == `["island","boats"]`

    for survey in [Text(small_json), small_with([]), small_with(["island"])] {
      expect chief.on("t").store(survey).status() == 204
    }

    // Now that it's back, it stays.
    expect chief.on("t").store(small_json).status() == 409
  })
}
