// Runs README.md's command for changing the limit, as it's shown there. It needs sh, sed and curl.
import exec
import json
import web
import ./harness { Survey, large_rules, put, yes_or_no }

const readme: Str = embed "../README.md"

// Returns what README.md has between `start` and the next `end`.
fn between(start: Str, end: Str) -> Text {
  rest = readme.cut_text(start).1 else panic("README.md no longer has that command")
  rest.cut_text(end).0
}

fn check_command(api: web.Client, token: Str, survey: Survey) {
  _ = put(api, "/surveys/2027", json.encode(survey))
  address = Text(Str(harness.address()).trim_suffix("/"))
  function = "api() " + between("api() ", "\n").replace("127.0.0.1:8080", address)
  command = between("This makes it 3:\n\n", "\n\n")
  script: Text = "TOKEN={token}\n{function}\n{command}"
  _ = exec.run(exec.any_shell("sh", script), exec.Start { error: :inherit }, timeout: 2m)
  if api.get_json<Survey>("/surveys/2027") != Survey { ..survey, donor_limit: 3 } {
    panic("the command didn't change just the limit")
  }
}

// These names mean something to the shell, to sed or to the command's pattern.
fn with_odd_names() -> Survey {
  names: List<Text> = ["donor_limit", `"donor_limit":7}`, `$(exit) 'a' \1 & @- %s`, "é\n*"]
  Survey { questions: Map.of(names, name => (name, yes_or_no())), rules: Map(), donor_limit: 100 }
}

// It's shown in one byte less than 1 MiB.
fn longest() -> Survey {
  var survey = large_rules(), room = (1 << 20) - 1 - json.encode(survey).size
  for _, edit question in survey.questions {
    while room > 0 and question.categories.size < 1_000 {
      // A category also takes two quotes and a comma.
      size = if room > 203 { 100 } else { room - 3 }
      question.categories.push("{question.categories.size}".pad_end(size, '.'))
      room -= size + 3
    }
  }

  survey
}

fn main() {
  server = harness.start()
  api = harness.log_in()
  token = harness.new_token()
  for survey in [with_odd_names(), large_rules(), longest()] { check_command(api, token, survey) }
  _ = exec.stop(server, :term, 10s)
}
