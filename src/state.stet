// The stored data. Rows are kept in memory, and each change is synced to a log on disk before its
// response is sent. The parts have its edits, the rules that each is checked against, and the
// promises that each is proved to keep.
part survey_edits, form_edits, finding_edits, lending, state_rules, promises

import server/saved_state { Tx }
import server/store
import ./checking { Answers }
import ./form { Form, FormKey }
import ./repair { Correction, Finding }
import ./revision { Revision }
import ./survey { DonorLimit, Name, Survey }

pub const assistant_role = 0
pub const chief_role = 1

pub data FindingIndexes { donor: store.Index<FormKey> }

pub FindingIndexes is store.Indexes<FormKey, Finding> {
  fn add_keys(edit self, key: FormKey, finding: Finding) {
    if finding is :proposed(correction) { @donor.add((key.0, correction.donor)) }
  }
}

pub type Findings = store.Table<FormKey, Finding, store.InMemory, FindingIndexes>

// Everyone who can sign in works in the one office, and may read all of this. Only this module's
// methods can edit it. `rules` has every route prove `may_follow`, so a new one will want that
// claim.
pub type State {
  // By the survey's id. A survey is large, so readers share it and don't copy it.
  pub readonly surveys: store.Table<Name, Frozen<Survey>> = store.Table(),
  pub readonly forms: store.Table<FormKey, Form> = store.Table(),
  // Only for forms that aren't clean. One that has none is `pending`.
  pub readonly findings: Findings = store.Table(),
}

pub State is store.Tables

pub fn State.new() -> State {
  claim result.keeps_promises()

  State {}
}

pub const database = saved_state.Database<State>.new()

pub fn State.has_correction(self, key: FormKey) -> Bool { @findings.get(key) is some(:proposed(_)) }
