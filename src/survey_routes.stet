// The routes for storing and reading a survey's questions and rules.
import error
import json { Json }
import server/http { Request, Response, SignedIn, Staff }
import server/verbs { Verbs }
import ./repair
import ./state { database }
import ./survey { Mistake, Name, Survey }
import ./turns

pub fn add_routes(edit router: http.Router<Text>) {
  router.read("GET /surveys", list)
  router.read("GET /surveys/:survey_id", show)
  router.with(http.Options { ..turns.long_request, max_body: 1 << 20 }, group => {
    // allow(mass-assignment): the chief sets every field of a survey.
    group.write("PUT /surveys/:survey_id", define)
  })
}

data SurveyIds is Json { surveys: List<Name> }

fn list(_: SignedIn<Text>) -> SurveyIds {
  SurveyIds { surveys: database.state().surveys.all().keys() }
}

fn show(_: SignedIn<Text>, survey_id: Name) -> Survey {
  error.found(database.state().surveys.get(survey_id)).value
}

fn define(chief: Staff<Text>, request: Request, survey_id: Name, survey: Survey) -> Response {
  if survey.first_mistake() is some(mistake) { fail refusal(mistake) }
  if request.compute(() => repair.is_contradictory(survey)) {
    fail error.with_field(error.bad_request("contradict each other, so no form can pass"), "rules")
  }

  turns.in_turn(survey_id, () => database.write(request, chief, (state, _) => {
    // A respelled question looks like a new one, which a correction could answer differently.
    if state.lost_confirmation(survey_id, survey) is some(name) {
      reason =
        error.conflict("is confirmed on a form, so it has to stay", code: "confirmed_question")
      fail error.with_field(reason, "questions.{name}")
    }

    is_new = not state.surveys.has(survey_id)
    state.put_survey(survey_id, Frozen.of(survey))
    http.empty(if is_new { 201 } else { 204 })
  }))
}

fn refusal(mistake: Mistake) -> error.Error {
  reason = match mistake.kind {
    :requires_nothing => error.bad_request("has to name a question")
    :unknown_question => error.bad_request("isn't one of the survey's questions")
    :unknown_category => error.bad_request("lists a category that the question doesn't have")
  }

  error.with_field(reason, mistake.path)
}
