// A slow, plain model of one survey and its forms, written from SPEC.md and NOTES.md. It shares no
// code with the search, the store or the report.
import json { Json }
import ./checking { Answer, Answers }
import ./survey { Name, Survey }
import ./worlds

// The parts of the server's replies that are compared with the model.
pub data Borrowed { donor: Name, changes: Answers }

pub data PlainRevision is Json { reason: Text, answers: Map<Name, Answer?> }

pub data PlainForm is Json {
  id: Name,
  answers: Answers,
  current_answers: Answers? = none,
  revisions: List<PlainRevision> = [],
  confirmed: Set<Name> = Set(),
  status: Text = "pending",
  fields_to_change: Set<Name> = Set(),
  correction: Borrowed? = none,
  loans: Int? = none,
}

pub data Repairs { needed_repair: Int, proposed: Int, revised: Int }
pub data PlainReport is Json { forms: Int, statuses: Map<Text, Int>, questions: Map<Name, Repairs> }

// No two sets of the survey's questions may have the same total trust, or a search could have two
// right answers. The forms are in the order of their ids.
pub data PlainOffice { survey: Survey, forms: List<PlainForm> = [] }

// This, `submit` and `confirm` return the HTTP status.
pub fn PlainOffice.put_survey(edit self, survey: Survey) -> Int {
  dropped = @survey.questions.keys().filter(name => not survey.questions.has(name))
  if @forms.any(form => dropped.any(name => form.confirmed.has(name))) { return 409 }

  @survey.donor_limit = survey.donor_limit
  if survey != @survey {
    @survey = survey
    @withdraw_all()
  }

  // Each donor keeps as many of its first borrowers as the limit allows.
  for at in 0..@forms.size {
    donor = @forms[at].correction?.donor else continue
    if @forms[..at].count(form => form.correction?.donor == donor) >= survey.donor_limit {
      @forms[at] = @unsearched(@forms[at])
    }
  }

  204
}

pub fn PlainOffice.submit(edit self, id: Name, answers: Answers, confirmed: [Name]) -> Int {
  if @form(id) is some(stored) {
    if stored.answers != answers { return 409 }
    if confirmed.any(name => stored.is_revised(name) and not stored.confirmed.has(name)) {
      return 409
    }

    return @confirm(id, confirmed)
  }

  if answers.any((name, _) => not @survey.questions.has(name)) { return 400 }
  if not @may_confirm(answers, confirmed) { return 400 }
  @forms.push(@unsearched(PlainForm { id, answers, confirmed: Set.of(confirmed) }))
  @forms.sort_by(form => form.id[..])
  @search(id)
  201
}

pub fn PlainOffice.confirm(edit self, id: Name, fields: [Name]) -> Int {
  at = @forms.find_where(form => form.id == id) else return 404
  added = fields.filter(name => not @forms[at].confirmed.has(name))
  if not @may_confirm(@forms[at].current(), added) { return 400 }
  @forms[at].confirmed.extend(fields)
  if fields.any(name => @forms[at].fields_to_change.has(name)) {
    @forms[at] = @unsearched(@forms[at])
  }

  @search(id)
  200
}

// Returns the HTTP status, and the other forms that lost their corrections.
pub fn PlainOffice.revise(
  edit self,
  id: Name,
  number: Int,
  sent: PlainRevision,
) -> (Int, List<Name>) {
  if sent.answers.is_empty() { return (400, []) }
  at = @forms.find_where(form => form.id == id) else return (404, [])
  earlier = copy @forms[at]
  if earlier.revisions.get(number - 1) == sent {
    @search(id)
    return (200, [])
  }

  var form = copy earlier
  form.revisions.push(sent)
  names = sent.answers.keys()
  is_call_back = sent.reason == "call_back"
  if names.any(name => not @survey.questions.has(name)) { return (400, []) }
  if is_call_back and not @may_confirm(form.current(), names) { return (400, []) }
  if number != form.revisions.size or number > 50 { return (409, []) }
  changed = names.filter(name => form.current().get(name) != earlier.current().get(name))
  if not is_call_back and changed.any(name => form.confirmed.has(name)) { return (409, []) }

  @forms[at] = if changed.is_empty() { form } else { @unsearched(form) }
  var withdrawn = List<Name>()
  for other_at in 0..@forms.size {
    other = copy @forms[other_at]
    correction = other.correction else continue
    if correction.donor != id { continue }
    is_lost = correction.changes.any((name, _) => changed.has(name))
    if is_lost or @forms[at].status != "clean" {
      withdrawn.push(other.id)
      @forms[other_at] = @unsearched(other)
    }
  }

  _ = @confirm(id, if is_call_back { names } else { [] })
  (201, withdrawn)
}

pub fn PlainOffice.withdraw_all(edit self) { @forms = @forms.map(form => @unsearched(form)) }

// Returns how many forms it searched.
pub fn PlainOffice.search_page(edit self, after: Str, limit: Size) -> Int {
  waiting = @forms.filter(form => form.id > after and form.is_waiting()).first_items(limit)
  for form in waiting { @search(form.id) }
  waiting.size
}

pub fn PlainOffice.form(self, id: Name) -> PlainForm? { @forms.first_where(form => form.id == id) }

pub fn PlainOffice.listed(self) -> List<PlainForm> {
  @forms.map(form => {
    PlainForm {
      ..form,
      current_answers: if form.revisions.is_empty() { none } else { some(form.current()) },
      loans: if form.status == "clean" { some(@loans(form.id)) } else { none },
    }
  })
}

pub const statuses: List<Text> = [
  "clean", "pending", "proposed", "no_donor", "impossible", "too_hard",
]

pub fn PlainOffice.report(self) -> PlainReport {
  PlainReport {
    forms: @forms.size,
    statuses: Map.of(statuses, status => (status, @forms.count(form => form.status == status))),
    questions: Map.of(@survey.questions.keys(), name => {
      needed_repair = @forms.count(form => {
        form.fields_to_change.has(name)
          or not @is_valid(form.current(), name)
          or form.is_revised(name)
      })

      proposed =
        @forms.count(form => form.fields_to_change.has(name) and form.correction is not none)
      (
        name,
        Repairs { needed_repair, proposed, revised: @forms.count(form => form.is_revised(name)) },
      )
    }),
  }
}

fn PlainOffice.search(edit self, id: Name) {
  at = @forms.find_where(form => form.id == id and form.is_waiting()) else return
  var form = @unsearched(@forms[at])
  all_clean = worlds.all_clean_answers(@survey)
  form.status = "impossible"
  if worlds.best_sets(@survey, all_clean, form.current(), form.confirmed.keys()).first()
      is some(best) {
    form.fields_to_change = Set.of(best)
    form.correction = @borrow(form.current(), best)
    form.status = if form.correction is none { "no_donor" } else { "proposed" }
  }

  @forms[at] = form
}

fn PlainOffice.borrow(self, answers: Answers, fields: [Name]) -> Borrowed? {
  donor = try @forms
    .filter(form => form.status == "clean" and @loans(form.id) < @survey.donor_limit)
    .filter(
      form => checking.is_clean(@survey, worlds.with_values_of(answers, form.current(), fields))
    )
    .min_by(form => (worlds.differences(@survey, answers, form.current()).size, @loans(form.id)))
  Borrowed { donor: donor.id, changes: Map.of(fields, name => (name, donor.current()[name])) }
}

fn PlainOffice.loans(self, id: Name) -> Int { @forms.count(form => form.correction?.donor == id) }

fn PlainOffice.may_confirm(self, answers: Answers, fields: [Name]) -> Bool {
  fields.all(name => @is_valid(answers, name))
}

fn PlainOffice.is_valid(self, answers: Answers, name: Name) -> Bool {
  @survey.questions.get(name) is some(question)
    and answers.get(name) is some(answer)
    and question.categories.has(answer)
}

fn PlainOffice.unsearched(self, form: PlainForm) -> PlainForm {
  status = if checking.is_clean(@survey, form.current()) { "clean" } else { "pending" }
  PlainForm {
    id: form.id,
    answers: form.answers,
    revisions: form.revisions,
    confirmed: form.confirmed,
    status,
  }
}

fn PlainForm.is_waiting(self) -> Bool { @status != "clean" and @status != "proposed" }

pub fn PlainForm.current(self) -> Answers {
  var answers = copy @answers
  for revision in @revisions {
    for name, answer in revision.answers {
      if answer is some(given) { answers[name] = given } else { answers.swap_remove(name) }
    }
  }

  answers
}

fn PlainForm.is_revised(self, name: Name) -> Bool { @current().get(name) != @answers.get(name) }
