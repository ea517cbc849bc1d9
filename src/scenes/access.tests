// Who may call each route, and what outsiders can learn.
import server/access_test { Customer }
import server/request_search
import server/scenarios { anonymous }
import server/two_worlds
import ../main { with_server }
import ../samples { business_json }
import ./office { Desk, hire, log_in, no_boats, one_boat, with_office }

with scenarios

fn desk_of(name: Str) -> Desk { Desk(log_in(name), :business) }

// The next two tests find each route by themselves, and start from the requests that this sends.
fn set_up_office(name: Str) -> Customer {
  chief = desk_of("chief")
  _ = hire(chief.client, name)
  leaver_id = hire(chief.client, "{name}_leaver")
  (assistant, leaver) = (desk_of(name), desk_of("{name}_leaver"))
  _ = chief.store(business_json)
  two_conditions = `["one", "several"], "island": ["south"]}}`
  _ = chief.on("2028").store(business_json.replace(`["one", "several"]}}`, two_conditions))
  _ = leaver.submit("{name}-early", no_boats)
  _ = assistant.submit("{name}-donor", one_boat)
  _ = assistant.search()
  _ = assistant.submit("{name}-late", no_boats)
  _ = assistant.confirm("{name}-late", ["boats"])
  _ = assistant.submit("{name}-confirmed", "fishing none", confirmed: ["sector", "boats"])
  for at, reason in ["keying_slip", "call_back"] {
    _ = assistant.revise("{name}-donor", at + 1, reason, `{"boats":"several","staff":"few"}`)
  }

  _ = chief.client.delete("/assistants/{leaver_id}")
  Customer {
    people: [assistant.client],
    staff: [chief.client],
    staff_only: [
      "/assistants/*",
      "PUT /surveys/:survey_id",
      "DELETE /surveys/:survey_id/corrections",
    ],
    refused: [(leaver.client, "/surveys/*")],
  }
}

// The office shares all of its data, so this is about strangers and the chief's own routes.
test "each route lets in only those that it should" {
  set_time_limit(5m)
  access_test.run(with_server, set_up_office, [:shared("/*")])
}

// This fails if a generated request breaks a rule in state_rules.stet, causes a panic or gets
// a 500.
test "no sequence of requests breaks a rule" (seed: request_search.Seed) {
  set_time_limit(120s)
  request_search.run(with_server, seed, set_up_office)
}

test "a stranger gets nothing from any of a survey's routes" {
  with_office(:business, (_, ann) => {
    _ = ann.submit("a", no_boats)
    stranger = Desk(anonymous(), :business)
    for reply in [stranger.survey(), stranger.forms(), stranger.form("a"), stranger.report()] {
      expect reply.status() == 401
    }

    expect stranger.submit("b", no_boats).status() == 401
    expect stranger.confirm("a", ["boats"]).status() == 401
    expect stranger.search().status() == 401
  })
}

test "a stranger or a removed assistant can't tell that a form exists" {
  two_worlds.run(with_server, pair => {
    chief = desk_of("chief")
    leaver_id = hire(chief.client, "leaver")
    leaver = desk_of("leaver")
    _ = chief.store(business_json)
    _ = leaver.submit("donor", one_boat)
    _ = chief.client.delete("/assistants/{leaver_id}")
    _ = pair.secretly(
      owner: chief.client,
      outsiders: [leaver.client, anonymous()],
      () => chief.submit("a", no_boats),
    )

    pair.also_get(["/surveys/2027/forms?status=proposed"])
  })
}
