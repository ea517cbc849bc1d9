// Puts an easy form on each side of the heaviest work that a batch can have, in the built server.
// Whatever that work runs out of, the search has to answer, and correct the easy ones.
import exec
import json
import web
import ./harness {
  Form, Question, Report, Revision, Rule, Submission, Survey, large_rules, put, search_afresh,
  throughout, twenty_from,
}

// `easy` is a form that can borrow from `donor`. The survey has the heavy forms already.
fn check_batch(api: web.Client, survey_id: Str, donor: Str, easy: Str) {
  _ = put(api, "/surveys/{survey_id}/forms/D", donor)
  for id in ["A", "Z"] { _ = put(api, "/surveys/{survey_id}/forms/{id}", easy) }
  search_afresh(api, survey_id)
  for id in ["A", "Z"] {
    if api.get_json<Form>("/surveys/{survey_id}/forms/{id}").status != "proposed" {
      panic("an easy form of {survey_id} wasn't corrected")
    }
  }

  if api.get_json<Report>("/surveys/{survey_id}/report").statuses["pending"] != 0 {
    panic("a heavy form of {survey_id} wasn't searched")
  }
}

fn check_with_boats(api: web.Client, survey_id: Str, survey: Survey, heavy: Str, count: Int) {
  _ = put(api, "/surveys/{survey_id}", json.encode(survey))
  for n in 0..count { _ = put(api, "/surveys/{survey_id}/forms/H{n}", heavy) }
  check_batch(api, survey_id, throughout("no", "fishing", "one"), throughout("no", "fishing", none))
}

// These use all of their steps, and more than one batch's.
fn check_long_searches(api: web.Client) {
  heavy = throughout("yes", "fishing", "none").replace(`"q50":"yes"`, `"q50":"no"`)
  check_with_boats(api, "long", large_rules(), heavy, count: 3)
}

// The form breaks 950 of the largest rules, which stay broken while 44 small ones are settled.
fn check_deep_search(api: web.Client) {
  var survey = large_rules()
  survey.rules.retain((name, _) => name == "boats")
  for n in 0..950 {
    survey.rules["r{n}"] = Rule {
      when: twenty_from(0, "yes"),
      then: twenty_from(20 + n % 60, "no"),
    }
  }

  for q in 110..198 by 2 {
    survey.rules["q{q}"] = Rule {
      when: Map.of_pairs([("q{q}", ["yes"])]),
      then: Map.of_pairs([("q{q + 1}", ["no"])]),
    }
  }

  check_with_boats(api, "deep", survey, throughout("yes", "retail", "none"), count: 1)
}

fn longest(word: Str) -> Text { word.pad_end(200, '.') }

fn long_answers(answer: Str) -> Map<Text, Text> {
  Map.of_pairs(List.filled_by(200, q => (longest("q{q}"), longest(answer))))
}

// A full batch of the largest forms, each revised, and each needing all of its answers replaced.
fn check_large_forms(api: web.Client) {
  question = Question { categories: [longest("yes")], trust: 5 }
  questions = Map.of(long_answers("yes").keys(), name => (name, question))
  _ = put(api, "/surveys/large", json.encode(Survey { questions, rules: Map(), donor_limit: 999 }))
  form = json.encode(Submission { answers: long_answers("wrong") })
  slip = json.encode(Revision { reason: "keying_slip", answers: long_answers("still wrong") })
  for n in 0..500 {
    _ = put(api, "/surveys/large/forms/H{n}", form)
    _ = put(api, "/surveys/large/forms/H{n}/revisions/1", slip)
  }

  check_batch(api, "large", json.encode(Submission { answers: long_answers("yes") }), form)
}

fn main() {
  server = harness.start()
  api = harness.log_in()
  check_long_searches(api)
  check_deep_search(api)
  check_large_forms(api)
  _ = exec.stop(server, :term, 10s)
}
