// Storing a form, a confirmation or a revision, and withdrawing the findings that it spoils.
part of state

pub fn State.add_form(edit self, key: FormKey, take answers: Answers) {
  claim @may_follow(old self)
  claim @forms.row(key) is some(form)
    and identical(form.answers, old answers)
    and form.confirmed.is_empty()

  @forms.insert(key, Form { answers })
}

// Marks fields as confirmed with the respondent. A correction that leaves them alone is still the
// smallest, so it stays. Any other finding is withdrawn.
pub fn State.confirm(edit self, key: FormKey, fields: Set<Name>) {
  proved require every name in fields { @asks(key.0, name) or @is_stranded(key, name) }
  claim @may_follow(old self)
  claim identical(@surveys, old @surveys) and @forms.differs_only_at(old @forms, key)
  claim every other: FormKey {
    identical(@findings.row(other), (old self).findings.row(other))
      or other == key and @findings.row(key) is none
  }

  claim @forms.row(key) is some(form)
    and (old self).forms.row(key) is some(earlier)
    and identical(form, Form { ..earlier, confirmed: form.confirmed })
    and every name: Name {
      form.confirmed.has(name) == (fields.has(name) or earlier.confirmed.has(name))
    }

  var form = @forms.get(key) else panic("only a stored form is confirmed")
  if form.confirmed.has_all(fields) { return }
  form.confirmed.add_all(fields)
  still_stands =
    @findings.get(key) is some(:proposed(correction)) and not correction.alters_any(form.confirmed)
  proof if @findings.row(key) is some(finding)
      and @surveys.row(key.0) is some(survey)
      and @forms.row(key) is some(earlier) {
    repair.stays_smallest(
      finding,
      survey.value,
      earlier.current(),
      earlier.confirmed,
      survey.value,
      form.current(),
      form.confirmed,
    )
  }

  if not still_stands { @withdraw(key) }
  @forms.put(key, form)
}

// Stores the form's next revision, and withdraws whatever rested on an answer that it replaces.
// Returns the ids of the other forms that lose their corrections, in order.
pub fn State.revise(edit self, key: FormKey, take revision: Revision) -> List<Name> {
  proved require @forms.row(key) is some(form) and form.may_take(revision)
  proved require every name, _ in revision.answers { @asks(key.0, name) }
  claim @may_follow(old self)
  claim @forms.row(key) is some(form)
    and (old self).forms.row(key) is some(earlier)
    and form.is_after(earlier, old revision)

  // If it changes an answer, the form's own finding goes.
  claim if (old self).forms.row(key) is some(earlier) and @forms.row(key) is some(form) {
    @findings.row(key) is none or identical(form.current(), earlier.current())
  }

  // No other form is touched, except to withdraw a correction that's spoiled, and those are
  // returned.
  claim @forms.differs_only_at((old self).forms, key)
  claim if (old self).keeps_promises()
      and @surveys.row(key.0) is some(survey)
      and @forms.row(key) is some(form) {
    every other: FormKey {
      if other == key {
        not result.has(other.1)
      } else if (old self).is_spoiled(other, key, survey.value, form.current()) {
        @findings.row(other) is none and result.has(other.1)
      } else {
        identical(@findings.row(other), (old self).findings.row(other))
          and not (other.0 == key.0 and result.has(other.1))
      }
    }
  }

  survey = @surveys.get(key.0) else panic("a form has a survey")
  var form = @forms.get(key) else panic("only a stored form is revised")
  confirmed = Set.of(revision.answers.keys().filter(name => revision.confirms(name)))
  var spoiled = List<FormKey>()
  if form.add_revision(revision) {
    @withdraw(key)
    spoiled = @spoiled_loans(survey.value, key, form.current())
    @withdraw_each(spoiled)
  }

  // If no answer has changed, the promises say that nothing is spoiled.
  prove if (old self).keeps_promises() {
    every other: FormKey {
      spoiled.has(other)
        == (other != key and (old self).is_spoiled(other, key, survey.value, form.current()))
    }
  }

  ids = spoiled.map(borrower => borrower.1)
  prove every borrower in spoiled { borrower.0 == key.0 }
  prove every id: Name { ids.has(id) == spoiled.has((key.0, id)) }
  prove every other: FormKey {
    other == key
      or identical(
        @findings.row(other),
        if spoiled.has(other) { none } else { (old self).findings.row(other) },
      )
  }

  @replace_form(key, form)
  @confirm(key, confirmed)
  ids
}

// Whatever rested on the answers that it replaces has to have been withdrawn.
fn State.replace_form(edit self, key: FormKey, take form: Form) {
  claim identical(@findings, old @findings) and identical(@surveys, old @surveys)
  claim identical(@forms.row(key), some(old form)) and @forms.differs_only_at(old @forms, key)
  claim if (old self).keeps_promises() and (old self).has_room_for(key, old form) {
    @keeps_promises()
  }

  @forms.put(key, form)
}
