// What it means for a correction to be the smallest, for the claims. It's in the survey's own
// terms, and shares nothing with the search.
import ./checking { Answers }
import ./survey { Name, Survey }

// Whether `corrected` passes, and differs from `answers` only in `changed`, none of which is
// confirmed. Its values needn't come from any donor.
pub spec fn is_repair(
  survey: Survey,
  answers: Answers,
  confirmed: Set<Name>,
  changed: List<Name>,
  corrected: Answers,
) -> Bool {
  checking.passes(survey, corrected)
    and (every name in changed { not confirmed.has(name) })
    and every name: Name {
      changed.has(name) or corrected.get(name) == answers.get(name)
    }
}

// No repair changes fewer fields than `names`, or as many that are less trusted.
pub spec fn is_unbeaten(
  survey: Survey,
  answers: Answers,
  confirmed: Set<Name>,
  names: [Name],
) -> Bool {
  every changed: List<Name> {
    every corrected: Answers {
      if is_repair(survey, answers, confirmed, changed, corrected) {
        is_no_worse(survey, names, changed)
      }
    }
  }
}

pub spec fn has_no_repair(survey: Survey, answers: Answers, confirmed: Set<Name>) -> Bool {
  every changed: List<Name> {
    every corrected: Answers {
      not is_repair(survey, answers, confirmed, changed, corrected)
    }
  }
}

pub spec fn has_one_field_repair(survey: Survey, answers: Answers, confirmed: Set<Name>) -> Bool {
  any name: Name {
    any corrected: Answers { is_repair(survey, answers, confirmed, [name], corrected) }
  }
}

pub spec fn is_no_worse(survey: Survey, names: [Name], others: [Name]) -> Bool {
  names.size < others.size
    or names.size == others.size and total_trust(survey, names) <= total_trust(survey, others)
}

pub spec fn total_trust(survey: Survey, names: [Name]) -> Int {
  names.sum(name => trust_in(survey, name))
}

pub spec fn trust_in(survey: Survey, name: Name) -> Int { survey.questions.get(name)?.trust else 0 }
