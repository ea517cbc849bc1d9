// A search chooses donors by the loans and the limit that stand when it begins. So whatever makes a
// survey's loans, withdraws them all or changes its limit takes its turn.
import error
import server/http
import server/slots
import ./survey { Name }

// For the routes that search, wait for a turn, or check every form of a survey, as the report and
// the list of forms do. The server stops a request at 40 times its `cpu`, so that has to cover the
// whole time limit.
pub const long_request = http.Options { time_limit: 2m, cpu: 3s }

// Calls `work` after the survey's earlier callers, or fails if the request runs out of time first.
pub fn in_turn<R, E>(survey_id: Name, work: fn() -> R fails E) -> R {
  slots.run_when_free("survey {survey_id}", () => 1, forever, work)
    else fail error.unavailable("the survey's earlier searches took too long")
}
