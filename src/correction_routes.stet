// The routes that work on all of a survey's corrections.
import error
import json { Json }
import server/http { Request, Response, SignedIn, Staff }
import server/verbs { Verbs }
import ./proposals
import ./state { database }
import ./survey { Name }
import ./turns

pub fn add_routes(edit router: http.Router<Text>) {
  router.write("POST /surveys/:survey_id/corrections", propose_missing)
  router.write("DELETE /surveys/:survey_id/corrections", withdraw_all)
}

type BatchSize = Int where 1 <= it <= 500
data Wanted is http.Query { after: Name? = none, limit: BatchSize = 500 }

// `next` is what to pass as `after` to go on, or null at the end.
data Progress { searched: Int, proposed: Int, next: Name? }
Progress is Json { writes_null = true }

// Searches again for the forms that have no correction, as after new rules or new clean forms.
fn propose_missing(
  caller: SignedIn<Text>,
  request: Request,
  survey_id: Name,
  wanted: Wanted,
) -> Progress {
  batch = proposals.propose(request, caller, survey_id, :page(wanted.after, wanted.limit))
  Progress {
    searched: batch.forms.size,
    proposed: batch.forms.count(searched => searched.finding is :proposed(_)),
    next: if batch.has_more { batch.forms.last()?.form_id } else { none },
  }
}

// Early forms had few donors to choose from. This lets the chief start again once all are in.
fn withdraw_all(chief: Staff<Text>, request: Request, survey_id: Name) -> Response {
  turns.in_turn(survey_id, () => database.write(request, chief, (state, _) => {
    if not state.surveys.has(survey_id) { fail error.not_found() }
    state.withdraw_findings(survey_id)
    http.empty(204)
  }))
}
