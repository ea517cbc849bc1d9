// What the scenes in this folder share. Each runs the real server on a simulated network, disk and
// clock.
import json { Json }
import server/scenarios { Reply, TestClient, anonymous, as_user }

pub fn try_log_in(name: Str) -> Reply {
  anonymous().post("/login", "name={name}&password={name}+password", :form)
}

pub fn log_in(name: Str) -> TestClient { as_user(name).with_login(try_log_in(name)) }

// Has the chief add an assistant, and returns their id.
pub fn hire(chief: TestClient, name: Str) -> Text {
  account = json.object().put("name", name).put("password", "{name} password").finish()
  chief.post("/assistants", account).text_at("id")
}

pub data Account { id: Text, name: Text }
data AccountList is Json { assistants: List<Account> }

pub fn assistants_of(chief: TestClient) -> List<Account> {
  json.decode<AccountList>(chief.get("/assistants").body).assistants
}
