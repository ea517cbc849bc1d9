// Comparing the server with the plain model in plain_office.tests.
import json { Json }
import random { Rng }
import server/scenarios { kill, start }
import ../main { with_server }
import ../plain_office { PlainOffice, PlainReport, PlainRevision }
import ../survey { Name, Survey }
import ../worlds
import ./office { Desk, log_in }

with scenarios

// The two surveys use the same ids for their forms, and one's id begins with the other's.
test "the server agrees with a plain model after each of many random requests" (seed: u64) {
  set_time_limit(120s)
  with_server(() => {
    chief = Desk(log_in("chief"), :business)
    desks = [chief.on("20"), chief.on("2027")]
    var rng = random.new(seed), offices = List<PlainOffice>()
    for desk in desks {
      offices.push(PlainOffice { survey: worlds.survey_without_ties(edit rng) })
      expect desk.store(json.encode(offices[offices.size - 1].survey)).status() == 201
    }

    for _ in 0..78 {
      chosen = if rng.below(4) == 0 { 0 } else { 1 }
      send_random_request(edit rng, desks[chosen], edit offices[chosen])
      for at, desk in desks {
        expect desk.listed_forms() == offices[at].listed()
        expect json.decode<PlainReport>(desk.report().body) == offices[at].report()
      }
    }

    kill()
    start([])
    for at, desk in desks {
      for status in plain_office.statuses {
        expect desk.listed_forms("?status={status}")
          == offices[at].listed().filter(form => form.status == status)
      }
    }
  })
}

// Sends it to both the server and the model, and compares their replies.
fn send_random_request(edit rng: Rng, chief: Desk, edit office: PlainOffice) {
  id = Name("{rng.below(16)}")
  fields = office.survey.questions.keys().filter(_ => rng.below(4) == 0)
  match rng.below(31) {
    0..=10 => {
      answers = match (rng.below(6), office.form(id)) {
        (0..=3, some(stored)) => stored.answers
        (0..=1, _) => worlds.pick(edit rng, worlds.all_clean_answers(office.survey))
        else => worlds.random_answers(edit rng, office.survey)
      }

      confirmed = if rng.below(3) == 0 { fields } else { [] }
      body = json.object().put("answers", answers).put("confirmed", confirmed).finish()
      expect chief.put_form(id, body).status() == office.submit(id, answers, confirmed)
    }
    11..=14 => {
      expect chief.confirm(id, fields.map(name => name[..])).status() == office.confirm(id, fields)
    }
    15..=17 => {
      (after, limit) = if rng.below(2) == 0 { (Text(id), 1 + rng.below(3)) } else { ("", 500) }
      expect chief.search("?after={after}&limit={limit}").int_at("searched")
        == office.search_page(after, limit)
    }
    20..=27 => send_random_revision(edit rng, chief, edit office)
    28..=30 => {
      // This changes only the limit, and the order of the questions.
      var questions = office.survey.questions.map((name, question) => (name, question))
      rng.shuffle(edit questions)
      survey = Survey {
        ..office.survey,
        questions: Map.of_pairs(questions),
        donor_limit: rng.below(4),
      }

      expect chief.store(json.encode(survey)).status() == office.put_survey(survey)
    }
    else => match rng.below(4) {
      0 => {
        expect chief.withdraw_all().status() == 204
        office.withdraw_all()
      }
      kind => {
        var survey = copy office.survey
        match kind {
          1 => survey = worlds.survey_without_ties(edit rng)
          2 => survey.donor_limit = rng.below(4)
          else => _ = survey.rules.swap_remove("r{rng.below(3)}")
        }

        expect chief.store(json.encode(survey)).status() == office.put_survey(survey)
      }
    }
  }
}

data Withdrawals is Json { withdrawn: List<Name> = [] }

// Half of these are for a donor, if there is one, and most have the next number.
fn send_random_revision(edit rng: Rng, chief: Desk, edit office: PlainOffice) {
  donors = office.forms.filter_map(form => form.correction?.donor)
  ids = if donors.is_empty() or rng.below(2) == 0 {
    office.forms.map(form => form.id)
  } else {
    donors
  }

  id = worlds.pick(edit rng, ids + [Name("unknown")])
  stored = office.form(id)?.revisions else []
  number = if rng.below(4) == 0 { rng.below(stored.size + 3) } else { stored.size + 1 }

  answers = worlds.random_answers(edit rng, office.survey)
  questions = office.survey.questions.keys()
  names = List.filled_by(1 + rng.below(2), _ => worlds.pick(edit rng, questions))
  var sent = PlainRevision {
    reason: if rng.below(2) == 0 { "call_back" } else { "keying_slip" },
    answers: Map.of(names, name => (name, answers.get(name))),
  }

  if rng.below(16) == 0 { sent.answers["q4"] = "c0" }  // Most surveys have no such question.
  if stored.get(number - 1) is some(used) and rng.below(3) > 0 { sent = used }

  reply = chief.revise(id, number, sent.reason, json.encode(sent.answers))
  expect (Int(reply.status()), json.decode<Withdrawals>(reply.body).withdrawn)
    == office.revise(id, number, sent)
}
