// The office's accounts. Nobody can sign up: the chief comes from the settings, and adds the rest.
import error
import json { Json }
import server/account { Password }
import server/http { Anyone, Created, NoLimit, Reply, Request, Response, SignedIn, Staff }
import server/members
import server/verbs { Verbs }
import ./state { chief_role, database }

pub fn add_routes(edit router: http.Router<Text>) {
  router.write("POST /logout", log_out)
  router.read("GET /assistants", list_assistants)
  router.write("DELETE /assistants/:assistant_id", remove_assistant)

  // These hash a password, so they get a longer time limit.
  router.with(members.slow, group => {
    group.write("POST /login", log_in)
    group.write("POST /password", change_password)
    group.with(http.Options { sensitive: true }, inner => {
      inner.write("POST /assistants", add_assistant)
    })
  })
}

// server/members limits this itself.
fn log_in(_: Anyone<NoLimit>, request: Request) -> Response {
  members.log_in_by_name(request, database)
}

fn log_out(caller: SignedIn<Text>, request: Request) -> Response {
  members.log_out(request, caller, database)
}

data PasswordChange is Json { old_password: Password, new_password: Password }

// This ends the caller's sessions, and the library adds a new token to the reply.
fn change_password(caller: SignedIn<Text>, request: Request, change: PasswordChange) -> Response {
  members.new_password(
    request,
    caller,
    change.old_password,
    change.new_password,
    database,
    (_, member) => member.to_response(),
  )
}

data NewAssistant is Json { name: Text, password: Text }
data Assistant is Json { id: Text, name: Text }
data Assistants is Json { assistants: List<Assistant> }

fn add_assistant(chief: Staff<Text>, request: Request, new: NewAssistant) -> Response {
  hash = members.hash_password(new.password, database)
  database.write(request, chief, (_, tx) => {
    member = members.add_account(edit tx, new.name, hash, database)
    Created(Assistant { id: member.id, name: member.name }).respond()
  })
}

fn list_assistants(_: Staff<Text>) -> Assistants {
  assistants = database.members().list().items.filter(member => member.role < chief_role)
  Assistants {
    assistants: assistants.map(member => Assistant { id: member.id, name: member.name }),
  }
}

fn remove_assistant(chief: Staff<Text>, request: Request, assistant_id: Str) -> Response {
  database.write(request, chief, (_, tx) => {
    if error.found(tx.members.get(assistant_id)).role >= chief_role { fail error.not_found() }
    members.remove_account(edit tx, assistant_id, members.as_staff(chief), database)
    http.empty(204)
  })
}
