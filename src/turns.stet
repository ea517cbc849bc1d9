// A search chooses donors by the loans and the limit that stand when it begins. So whatever makes a
// survey's loans, withdraws them all or changes its limit takes its turn.
import error
import server/slots
import ./survey { Name }

// Calls `work` after the survey's earlier callers, or fails if the request runs out of time first.
pub fn in_turn<R, E>(survey_id: Name, work: fn() -> R fails E) -> R {
  slots.run_when_free("survey {survey_id}", () => 1, forever, work)
    else fail error.unavailable("the survey's earlier searches took too long")
}
