// Writes a store as the program did before forms had revisions.
import json
import server/rules
import server/saved_state { Tx }
import server/store
import ./checking { Answers }
import ./form { FormKey }
import ./repair { Correction }
import ./state { Findings }
import ./survey { Name, Survey }

data Form { answers: Answers, confirmed: Set<Name> = Set() }

type State {
  surveys: store.Table<Name, Frozen<Survey>> = store.Table(),
  forms: store.Table<FormKey, Form> = store.Table(),
  findings: Findings = store.Table(),
}

State is store.Tables

State is saved_state.Stored {
  keeps_members = true
  fn rules(_before: State, _after: State, edit _tx: Tx) {}
}

const database = saved_state.Database<State>.new()

// F1 is clean, and lends its boats to F2 and its vat to F3. In the survey "t", F has confirmed a
// question that has since been dropped.
pub fn write(survey_json: Str) {
  survey = Frozen.of(json.decode<Survey>(survey_json))
  forms = json.decode<Map<Name, Answers>>(`
    {
      "F1": {"sector": "fishing", "boats": "one", "vat": "no"},
      "F2": {"sector": "fishing", "boats": "none", "vat": "no"},
      "F3": {"sector": "retail", "boats": "none"}
    }
    `)

  with saved_state.Store = database.open() {
    database.change(rules.no_caller(), (state, _) => {
      state.surveys.put("s", survey)
      for id, answers in forms { state.forms.put(("s", id), Form { answers }) }
      for (id, name) in [(Name("F2"), Name("boats")), (Name("F3"), Name("vat"))] {
        changes = forms["F1"].filter((question, _) => question == name)
        state.findings.put(("s", id), :proposed(Correction { donor: "F1", changes }))
      }

      state.surveys.put("t", survey)
      answers: Answers = Map.of_pairs([("boats", "one"), ("island", "north")])
      state.forms.put(("t", "F"), Form { answers, confirmed: Set.of([Name("island")]) })
    })
  }
}
