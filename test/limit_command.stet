// Runs README.md's command for changing the limit, as it's shown there. It needs sh, sed and curl.
import exec
import json
import web
import ./harness { Survey, large_rules, put }

const readme: Str = embed "../README.md"

// Returns what README.md has between `start` and the next `end`.
fn between(start: Str, end: Str) -> Text {
  rest = readme.cut_text(start).1 else panic("README.md no longer has that command")
  rest.cut_text(end).0
}

fn check_command(api: web.Client, token: Str, survey: Survey) {
  _ = put(api, "/surveys/2027", json.encode(survey))
  address = Text(Str(harness.address()).trim_suffix("/"))
  function = "api() " + between("api() ", "\n").replace("127.0.0.1:8080", address)
  command = between("This makes it 3:\n\n", "\n\n")
  script: Text = "TOKEN={token}\n{function}\n{command}"
  _ = exec.run(exec.any_shell("sh", script), exec.Start { error: :inherit }, timeout: 2m)
  if api.get_json<Survey>("/surveys/2027") != Survey { ..survey, donor_limit: 3 } {
    panic("the command didn't change just the limit")
  }
}

fn main() {
  server = harness.start()
  api = harness.log_in()
  token = harness.new_token()
  check_command(api, token, large_rules())
  _ = exec.stop(server, :term, 10s)
}
