// These tests run the real server on a simulated network, disk and clock.
import json
import server/scenarios { TestClient, anonymous, as_user, kill, start }
import ./samples { business, business_json }

fn with_server(scenario: fn()) {
  scenarios.run(main, settings: ["CHIEF_NAME=chief", "CHIEF_PASSWORD=chief password"], scenario)
}

fn log_in(name: Str) -> TestClient {
  as_user(name)
    .with_login(anonymous().post("/login", "name={name}&password={name}+password", :form))
}

// Has the chief add an assistant, and returns their id.
fn hire(chief: TestClient, name: Str) -> Text {
  account = json.object().put("name", name).put("password", "{name} password").finish()
  chief.post("/assistants", account).text_at("id")
}

test "the chief stores a survey, and it survives a crash" with scenarios {
  with_server(() => {
    chief = log_in("chief")
    expect chief.get("/surveys/2027").status() == 404
    expect chief.put("/surveys/2027", business_json).status() == 201
    expect chief.put("/surveys/2027", business_json).status() == 204

    kill()
    start([])
    expect chief.get("/surveys/2027").body == json.encode(business())
    expect anonymous().get("/surveys/2027").status() == 401
  })
}

test "a survey with a mistake is refused, and the reply says where it is" with scenarios {
  (right, wrong, field) = each(
    (`{"sector": ["fishing"]}`, `{"sectr": ["fishing"]}`, "rules.fishers have boats.when.sectr"),
    (`["one", "several"]}}`, `["one", "two"]}}`, "rules.fishers have boats.then.boats"),
    (`{"payroll": ["none"]}`, `{}`, "rules.no staff, no payroll.then"),
    (`["north", "south"]`, `[]`, "questions.island.categories"),
    (`"trust": 8`, `"trust": 0`, "questions.island.trust"),
    (`"island": `, `"boats": `, "questions.boats"),
    (`"donor_limit": 2`, `"donor_limit": -1`, "donor_limit"),
  )

  with_server(() => {
    chief = log_in("chief")
    reply = chief.put("/surveys/2027", business_json.replace(right, wrong))
    expect reply.status() == 400 and reply.text_at("field") == field
    expect chief.get("/surveys/2027").status() == 404
  })
}

test "an assistant can read a survey, but can't change it or the accounts" with scenarios {
  with_server(() => {
    chief = log_in("chief")
    id = hire(chief, "ann")
    ann = log_in("ann")
    expect chief.put("/surveys/2027", business_json).status() == 201
    expect ann.get("/surveys/2027").status() == 200
    expect ann.put("/surveys/2027", business_json).status() == 403
    expect ann.post("/assistants", `{"name":"bo","password":"bo password"}`).status() == 403
    expect ann.delete("/assistants/{id}").status() == 403
  })
}

test "a removed assistant is shut out, and the chief can't be removed" with scenarios {
  with_server(() => {
    chief = log_in("chief")
    id = hire(chief, "ann")
    ann = log_in("ann")
    expect chief.get("/assistants").json_at("assistants")
      == "[{json.object().put("id", id).put("name", "ann").finish()}]"
    expect chief.delete("/assistants/{id}").status() == 204
    expect ann.get("/surveys/2027").status() == 401

    chief_id = anonymous().post("/login", "name=chief&password=chief+password", :form).text_at("id")
    expect chief.delete("/assistants/{chief_id}").status() == 404
  })
}

test "a new password ends the old sessions" with scenarios {
  with_server(() => {
    chief = log_in("chief")
    reply = chief.post("/password", `{"old_password":"chief password","new_password":"a new one!"}`)
    expect chief.get("/assistants").status() == 401
    expect as_user("chief").with_login(reply).get("/assistants").status() == 200
    expect anonymous().post("/login", "name=chief&password=chief+password", :form).status() == 401
  })
}
