// A slow, plain model of one survey and its forms, written from SPEC.md and NOTES.md. It shares no
// code with the search, the store or the report.
import json { Json }
import ./checking { Answers }
import ./survey { Name, Survey }
import ./worlds

// The parts of the server's replies that are compared with the model.
pub data Borrowed { donor: Name, changes: Answers }

pub data PlainForm is Json {
  id: Name,
  answers: Answers,
  confirmed: Set<Name> = Set(),
  status: Text = "pending",
  fields_to_change: Set<Name> = Set(),
  correction: Borrowed? = none,
  loans: Int? = none,
}

pub data Repairs { needed_repair: Int, proposed: Int, revised: Int }
pub data PlainReport is Json { forms: Int, statuses: Map<Text, Int>, questions: Map<Name, Repairs> }

// No two sets of the survey's questions may have the same total trust, or a search could have two
// right answers. The forms are in the order of their ids.
pub data PlainOffice { survey: Survey, forms: List<PlainForm> = [] }

pub fn PlainOffice.put_survey(edit self, survey: Survey) {
  if survey == @survey { return }
  @survey = survey
  @withdraw_all()
}

// This and `confirm` return the HTTP status.
pub fn PlainOffice.submit(edit self, id: Name, answers: Answers, confirmed: [Name]) -> Int {
  if @form(id) is some(stored) {
    return if stored.answers == answers { @confirm(id, confirmed) } else { 409 }
  }

  if answers.any((name, _) => not @survey.questions.has(name)) { return 400 }
  if not @may_confirm(answers, confirmed) { return 400 }
  @forms.push(@unsearched(PlainForm { id, answers, confirmed: Set.of(confirmed) }))
  @forms.sort_by(form => form.id[..])
  @search(id)
  201
}

pub fn PlainOffice.confirm(edit self, id: Name, fields: [Name]) -> Int {
  at = @forms.find_where(form => form.id == id) else return 404
  added = fields.filter(name => not @forms[at].confirmed.has(name))
  if not @may_confirm(@forms[at].answers, added) { return 400 }
  @forms[at].confirmed.extend(fields)
  if fields.any(name => @forms[at].fields_to_change.has(name)) {
    @forms[at] = @unsearched(@forms[at])
  }

  @search(id)
  200
}

pub fn PlainOffice.withdraw_all(edit self) { @forms = @forms.map(form => @unsearched(form)) }

// Returns how many forms it searched.
pub fn PlainOffice.search_page(edit self, after: Str, limit: Size) -> Int {
  waiting = @forms.filter(form => form.id > after and form.is_waiting()).first_items(limit)
  for form in waiting { @search(form.id) }
  waiting.size
}

pub fn PlainOffice.form(self, id: Name) -> PlainForm? { @forms.first_where(form => form.id == id) }

pub fn PlainOffice.listed(self) -> List<PlainForm> {
  @forms.map(form => {
    PlainForm { ..form, loans: if form.status == "clean" { some(@loans(form.id)) } else { none } }
  })
}

pub const statuses: List<Text> = [
  "clean", "pending", "proposed", "no_donor", "impossible", "too_hard",
]

pub fn PlainOffice.report(self) -> PlainReport {
  PlainReport {
    forms: @forms.size,
    statuses: Map.of(statuses, status => (status, @forms.count(form => form.status == status))),
    questions: Map.of(@survey.questions.keys(), name => {
      needed_repair =
        @forms.count(form => form.fields_to_change.has(name) or not @is_valid(form.answers, name))
      proposed =
        @forms.count(form => form.fields_to_change.has(name) and form.correction is not none)
      (name, Repairs { needed_repair, proposed, revised: 0 })
    }),
  }
}

fn PlainOffice.search(edit self, id: Name) {
  at = @forms.find_where(form => form.id == id and form.is_waiting()) else return
  var form = @unsearched(@forms[at])
  all_clean = worlds.all_clean_answers(@survey)
  form.status = "impossible"
  if worlds.best_sets(@survey, all_clean, form.answers, form.confirmed.keys()).first()
      is some(best) {
    form.fields_to_change = Set.of(best)
    form.correction = @borrow(form.answers, best)
    form.status = if form.correction is none { "no_donor" } else { "proposed" }
  }

  @forms[at] = form
}

fn PlainOffice.borrow(self, answers: Answers, fields: [Name]) -> Borrowed? {
  donor = try @forms
    .filter(form => form.status == "clean" and @loans(form.id) < @survey.donor_limit)
    .filter(
      form => checking.is_clean(@survey, worlds.with_values_of(answers, form.answers, fields))
    )
    .min_by(form => (worlds.differences(@survey, answers, form.answers).size, @loans(form.id)))
  Borrowed { donor: donor.id, changes: Map.of(fields, name => (name, donor.answers[name])) }
}

fn PlainOffice.loans(self, id: Name) -> Int { @forms.count(form => form.correction?.donor == id) }

fn PlainOffice.may_confirm(self, answers: Answers, fields: [Name]) -> Bool {
  fields.all(name => @is_valid(answers, name))
}

fn PlainOffice.is_valid(self, answers: Answers, name: Name) -> Bool {
  @survey.questions.get(name) is some(question)
    and answers.get(name) is some(answer)
    and question.categories.has(answer)
}

fn PlainOffice.unsearched(self, form: PlainForm) -> PlainForm {
  status = if checking.is_clean(@survey, form.answers) { "clean" } else { "pending" }
  PlainForm { id: form.id, answers: form.answers, confirmed: form.confirmed, status }
}

fn PlainForm.is_waiting(self) -> Bool { @status != "clean" and @status != "proposed" }
