// Who is the chief after each start.
import json
import random
import server/scenarios { TestClient, anonymous, as_user, set_disk_fault, start }
import ../main { main_that_adds_chiefs, with_server, with_upgrade }
import ../plain_accounts { PlainAccounts }
import ../samples { small_json }
import ../worlds
import ./office { assistants_of, hire, log_in, try_log_in }

with scenarios

// An empty name counts as none.
fn start_as(name: Str) {
  start(["CHIEF_NAME={name}", "CHIEF_PASSWORD={name} password"])
}

// Runs a scene on data in which each of these is a chief. Start with BUILD=new to upgrade.
fn with_old_chiefs(names: [Str], scene: fn()) {
  with_upgrade(main_that_adds_chiefs, () => {
    for name in names { start_as(name) }
    scene()
  })
}

test "a new chief replaces the old one, who can be removed and doesn't come back" {
  with_server(() => {
    chief = log_in("chief")
    expect chief.put("/surveys/s", small_json).status() == 201
    clean_form = `{"answers":{"sector":"fishing","boats":"one","vat":"no"}}`
    expect chief.put("/surveys/s/forms/F1", clean_form).status() == 201
    _ = chief.put("/surveys/s/forms/F2", clean_form.replace("one", "none"))
    forms = chief.get("/surveys/s/forms")
    expect forms.text_at("forms.1.status") == "proposed"

    start_as("mere")
    expect chief.put("/surveys/s", small_json).status() == 403
    expect chief.delete("/surveys/s/corrections").status() == 403
    expect chief.get("/assistants").status() == 403
    expect chief.post("/assistants", `{"name":"bo","password":"bo password"}`).status() == 403
    expect chief.get("/surveys/s/forms/F1").status() == 200
    expect log_in("chief").get("/surveys/s/forms").body == forms.body
    mere = log_in("mere")
    listed = assistants_of(mere)
    expect listed.map(account => account.name) == ["chief"]

    expect mere.delete("/assistants/{listed[0].id}").status() == 204
    expect chief.get("/surveys/s").status() == 401 and try_log_in("chief").status() == 401
    start_as("chief")
    expect try_log_in("chief").status() == 401
    expect mere.put("/surveys/s", small_json).status() == 204

    _ = hire(mere, "ann")
    for name in ["ann", ""] {
      start(["CHIEF_NAME={name}", "CHIEF_PASSWORD=another password"])
      expect mere.put("/surveys/s", small_json).status() == 204
      expect log_in("ann").put("/surveys/s", small_json).status() == 403
    }
  })
}

test "of several chiefs in older data, the one who's named stays" {
  (named, other) = each(("mere", "chief"), ("chief", "mere"))
  with_old_chiefs(["chief", "mere"], () => {
    former = log_in(other)
    expect former.put("/surveys/s", small_json).status() == 201

    start(["BUILD=new", "CHIEF_NAME={named}", "CHIEF_PASSWORD="])
    expect assistants_of(log_in(named)).map(account => account.name) == [other]
    expect former.put("/surveys/s", small_json).status() == 403
  })
}

test "an assistant takes over by a new name, or by their own once they're removed" {
  new_name = each("ann2", "ann")
  with_server(() => {
    chief = log_in("chief")
    id = hire(chief, "ann")
    ann = log_in("ann")
    if new_name == "ann" { expect chief.delete("/assistants/{id}").status() == 204 }
    start(["CHIEF_NAME={new_name}", "CHIEF_PASSWORD=a chief's own"])
    login = json.object().put("name", new_name).put("password", "a chief's own").finish()
    successor = as_user("successor").with_login(anonymous().post("/login", login))
    if new_name != "ann" { expect successor.delete("/assistants/{id}").status() == 204 }

    expect assistants_of(successor).map(account => account.name) == ["chief"]
    expect ann.get("/surveys").status() == 401 and try_log_in("ann").status() == 401
  })
}

test "the chief stays if the new one's account can't be made" {
  (name, password) = each(("mere", ""), ("mere", "short"), (" mere ", "mere password"))
  with_server(() => {
    chief = log_in("chief")
    start(["CHIEF_NAME={name}", "CHIEF_PASSWORD={password}"])
    expect assistants_of(chief).is_empty()
  })
}

test "a start that changes no account works on a full disk" {
  with_server(() => {
    chief = log_in("chief")
    _ = hire(chief, "ann")
    expect chief.put("/surveys/s", small_json).status() == 201
    set_disk_fault(:full)
    start([])
    expect assistants_of(chief).size == 1
  })
}

test "whatever fails in a handover, the office has just one chief" {
  set_time_limit(120s)
  with_server(() => {
    chief = log_in("chief")
    simulate(() => {
      start_as("mere")
      start_as("")  // This wouldn't finish a handover that was cut off.
    })

    if try_log_in("mere").status() == 200 {
      expect assistants_of(log_in("mere")).map(account => account.name) == ["chief"]
      expect chief.get("/assistants").status() == 403
    } else {
      expect assistants_of(chief).is_empty()
    }
  })
}

test "whatever the starts, only the chief is in charge, and sees every other account" (seed: u64) {
  set_time_limit(120s)
  names: List<Str> = ["chief", "mere", "ann", "bo", "tui", "kai"]
  var rng = random.new(seed)
  first_chiefs = names.first_items(1 + rng.below(3))
  with_old_chiefs(first_chiefs, () => {
    var people = Map.of(first_chiefs, name => (Text(name), logged_in(name)))
    var removed = List<Person>()
    var office = PlainAccounts {
      chief: "chief",
      older_chiefs: Set.of(people.keys()[1..]),
      named: Set.of(people.keys()),
    }

    _ = people["chief"].client.put("/surveys/s", small_json)
    start(["BUILD=new", "CHIEF_NAME="])
    for _ in 0..12 {
      name = names[rng.below(names.size)]
      caller = if rng.below(4) == 0 { worlds.pick(edit rng, people.keys()) } else { office.chief }
      match rng.below(8) {
        0..=2 => {
          // Names that differ only in case are the same.
          spelled = if rng.below(3) == 0 { name.upper_ascii() } else { Text(name) }
          start(["CHIEF_NAME={spelled}", "CHIEF_PASSWORD={name} password"])
          office.start(name)
        }
        3 => {
          start_as("")
          office.start("")
        }
        4 | 5 => {
          account = json.object().put("name", name).put("password", "{name} password").finish()
          expect people[caller].client.post("/assistants", account).status()
            == office.add(caller, name)
        }
        else => {
          leaver = worlds.pick(edit rng, people.keys())
          expect people[caller].client.delete("/assistants/{people[leaver].id}").status()
            == office.remove(caller, leaver)
          if not office.has(leaver) { removed.push(people.swap_remove(leaver) else continue) }
        }
      }

      if office.has(name) and not people.has(name) { people[name] = logged_in(name) }
      for person in removed { expect person.client.get("/surveys/s").status() == 401 }
      for who, person in people { expect_access(office, who, person.client) }
    }

    for name in names {
      expect try_log_in(name).status() == if office.has(name) { 200 } else { 401 }
    }
  })
}

// Each person keeps the first token that they got for their account.
data Person { id: Text, client: TestClient }

fn logged_in(name: Str) -> Person {
  reply = try_log_in(name)
  Person { id: reply.text_at("id"), client: as_user(name).with_login(reply) }
}

fn expect_access(office: PlainAccounts, name: Str, client: TestClient) {
  expect client.get("/surveys/s").status() == 200
  if office.is_chief(name) {
    expect client.put("/surveys/s", small_json).status() == 204
    expect Set.of(assistants_of(client).map(account => account.name.lower_ascii()))
      == office.assistants
  } else {
    expect client.put("/surveys/s", small_json).status() == 403
    expect client.get("/assistants").status() == 403
  }
}
