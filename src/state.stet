// The stored data, and the rules that it follows. Rows are kept in memory, and each change is
// synced to a log on disk before its response is sent.
import server/saved_state { Tx }
import server/store
import ./checking { Answers }
import ./survey { Name, Survey }

// Assistants have role 0.
pub const chief_role = 1

// Withdrawing a survey's corrections is one change, and this keeps it short.
const max_forms_per_survey = 10_000

// The survey's id, and then the form's.
pub type FormKey = (Name, Name)

pub data Form { answers: Answers }

// Everyone who can sign in works in the one office, and may read all of this.
pub type State {
  // By the survey's id. A survey is large, so readers share it and don't copy it.
  pub surveys: store.Table<Name, Frozen<Survey>> = store.Table(),
  pub forms: store.Table<FormKey, Form> = store.Table(),
}

pub State is store.Tables

pub const database = saved_state.Database<State>.new()

pub State is saved_state.Stored {
  keeps_members = true

  // This runs after every change, whichever route made it. If a rule is broken, nothing is saved.
  fn rules(before: State, after: State, edit tx: Tx) {
    // A new table won't compile until it's listed here.
    State { surveys, forms } = after

    by_chief = surveys.all_changes(before.surveys, (_, _, _) => tx.role >= chief_role)
    tx.guard_rule("only the chief changes a survey", by_chief)

    answers_are_kept = forms.all_changes(before.forms, (_, old_form, new_form) => {
      earlier = old_form else return true
      new_form is some(form) and form.answers == earlier.answers
    })

    tx.guard_rule("the original answers are kept exactly", answers_are_kept)

    // A request may break this rule. It has a message, so that gets 409 and not 500.
    within_quota = forms.all_changes(before.forms, ((survey_id, _), _, _) => {
      forms.count_under(survey_id) <= max_forms_per_survey
    })

    tx.guard_rule(
      "a survey has at most 10,000 forms",
      within_quota,
      message: "This survey already has 10,000 forms.",
    )
  }
}
