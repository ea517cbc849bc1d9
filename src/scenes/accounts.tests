// Signing in, and adding and removing assistants.
import json
import server/scenarios { anonymous, as_user }
import ../main { with_server }
import ../samples { business_json }
import ./office { hire, log_in, try_log_in }

with scenarios

test "an assistant can read a survey, but can't change it or the accounts" {
  with_server(() => {
    chief = log_in("chief")
    id = hire(chief, "ann")
    ann = log_in("ann")
    expect chief.put("/surveys/2027", business_json).status() == 201
    expect ann.get("/surveys/2027").status() == 200
    expect ann.put("/surveys/2027", business_json).status() == 403
    expect ann.post("/assistants", `{"name":"bo","password":"bo password"}`).status() == 403
    expect ann.delete("/assistants/{id}").status() == 403
  })
}

test "a removed assistant is shut out, and the chief can't be removed" {
  with_server(() => {
    chief = log_in("chief")
    id = hire(chief, "ann")
    ann = log_in("ann")
    expect chief.get("/assistants").json_at("assistants")
      == "[{json.object().put("id", id).put("name", "ann").finish()}]"
    expect chief.delete("/assistants/{id}").status() == 204
    expect ann.get("/surveys/2027").status() == 401

    chief_id = try_log_in("chief").text_at("id")
    expect chief.delete("/assistants/{chief_id}").status() == 404
  })
}

test "logging out ends just that session, and the health check needs none" {
  with_server(() => {
    (first, second) = (log_in("chief"), log_in("chief"))
    expect first.post("/logout", "").status() == 204
    expect first.get("/surveys").status() == 401 and second.get("/surveys").status() == 200
    expect anonymous().get("/healthz").status() == 200
  })
}

test "a new password ends the old sessions" {
  with_server(() => {
    chief = log_in("chief")
    reply = chief.post("/password", `{"old_password":"chief password","new_password":"a new one!"}`)
    expect chief.get("/assistants").status() == 401
    expect as_user("chief").with_login(reply).get("/assistants").status() == 200
    expect try_log_in("chief").status() == 401
  })
}
