import json
import random
import ./samples { answers_of, business, business_json, chained, numbers, yes_where }
import ./worlds { with_values_of }

fn repairer_with(donors: [Str], survey: Survey = business()) -> Repairer {
  var repairer = Repairer(survey)
  for at, line in donors { repairer.add_donor("d{at}", answers_of(line), 0) }
  repairer
}

// Returns the finding in a few words.
fn Repairer.outcome(edit self, line: Str, confirmed: [Name] = [], steps: Int = 1_000_000) -> Text {
  var meter = Meter()
  match @repair(answers_of(line), Set.of(confirmed), edit meter, max_steps: steps) {
    :proposed(correction) => {
      changes = correction.changes.map((name, answer) => "{name}={answer}")
      "{changes.join(" ")} from {correction.donor}"
    }
    :no_donor(names) => "no donor for {names.join(" ")}"
    :impossible => "impossible"
    :too_hard => "too hard"
  }
}

const no_boats = "fishing none few low north"

test "values come from the most similar donor whose values fit" {
  var repairer = repairer_with([
    "fishing one many high south",
    "fishing several few high north",
    "retail none few low north",  // This is the most similar, but it has no boats to lend.
  ])

  expect repairer.outcome(no_boats) == "boats=several from d1"
}

test "a donor lends up to the limit, and equal donors take turns" {
  var repairer = repairer_with(["fishing one few low north", "fishing several few low north"])
  for _ in 0..2 {
    expect repairer.outcome(no_boats) == "boats=one from d0"
    expect repairer.outcome(no_boats) == "boats=several from d1"
  }

  expect repairer.outcome(no_boats) == "no donor for boats"
}

test "a confirmed field is left alone, even if a more trusted one has to change" {
  var repairer = repairer_with(["fishing one few low north", "tourism none many high south"])
  expect repairer.outcome(no_boats, ["boats"]) == "sector=tourism from d1"
  expect repairer.outcome(no_boats, ["boats", "sector"]) == "impossible"
  expect repairer.outcome("fishing - few low north", ["boats"]) == "impossible"
}

test "where two sets of fields tie, the donor decides" {
  survey = json.decode<Survey>(business_json.replace(`"trust": 9`, `"trust": 3`))
  (donor, outcome) = each(
    ("fishing one few low north", "boats=one from d0"),
    ("retail none few low north", "sector=retail from d0"),
  )

  var repairer = repairer_with([donor], survey)
  expect repairer.outcome(no_boats) == outcome
}

test "a search that runs out of steps proposes nothing" {
  var repairer = repairer_with(["fishing one few low north"])
  expect repairer.outcome("fishing none few none north", steps: 5) == "too hard"
  expect repairer.outcome(no_boats, steps: 0) == "boats=one from d0"  // One change needs none.
}

test "neither the look for a single change nor the donor uses the steps for a form's fields" {
  line = "fishing none few none north"
  coded = model.of(business())
  options = coded.fields.map(field => field.all_values())
  var meter = Meter()
  deadline = meter.deadline_in(steps_for_fields)
  given = coded.values_of(answers_of(line))
  _ = search.cheapest(coded.conflicts, costs_in(coded), given, options, edit meter, deadline)

  var repairer = repairer_with(["fishing one few low north"])
  expect repairer.outcome(line, steps: meter.steps - 1) == "too hard"
  expect repairer.outcome(line, steps: meter.steps) == "boats=one payroll=low from d0"
}

test "one wrong answer is repaired when 9,000 nearer forms have nothing to lend" {
  var rng = random.new(1)
  survey = worlds.with_idle_rules(edit rng, business())
  shops = List.filled(9_000, "retail none few low north"[..])
  var repairer = repairer_with(shops + ["fishing one many high south"], survey)
  expect repairer.outcome(no_boats, steps: steps_for_fields) == "boats=one from d9000"
}

test "findings agree with trying every best set with every donor" (seed: u64) {
  var rng = random.new(seed)
  survey = worlds.random_survey(edit rng)
  compare_findings(edit rng, survey, survey)
}

test "they agree when a form breaks many rules that overlap" (seed: u64) {
  var rng = random.new(seed)
  survey = worlds.tangled_survey(edit rng)
  compare_findings(edit rng, survey, survey)
}

test "they agree when questions have hundreds of categories" (seed: u64) {
  var rng = random.new(seed)
  survey = worlds.random_survey(edit rng)
  compare_findings(edit rng, survey, worlds.widened(edit rng, survey))
}

// Tries every combination of `survey`, and searches `searched`, which has to give the same
// findings.
fn compare_findings(edit rng: random.Rng, survey: Survey, searched: Survey) {
  clean = worlds.all_clean_answers(survey)
  donor_count = if clean.is_empty() { 0 } else { rng.below(6) }
  donors = List.filled_by(donor_count, _ => worlds.pick(edit rng, clean))
  var repairer = Repairer(searched), loans = List.filled(donors.size, 0)
  for at, donor in donors { repairer.add_donor("{at}", donor, 0) }

  for _ in 0..12 {
    answers = worlds.random_answers(edit rng, survey)
    if clean.has(answers) { continue }
    confirmed = survey.questions.keys().filter(_ => rng.below(5) == 0)
    best = worlds.best_sets(survey, clean, answers, confirmed)
    expected_donor = List
      .filled_by(donors.size, at => at)
      .filter(at => loans[at] < survey.donor_limit)
      .filter(at => best.any(names => clean.has(with_values_of(answers, donors[at], names))))
      .min_by(at => (worlds.differences(survey, answers, donors[at]).size, loans[at], at))

    var meter = Meter()
    finding = repairer.repair(answers, Set.of(confirmed), edit meter, max_steps: 1_000_000)
    if expected_donor is some(at) {
      :proposed(Correction { donor, changes }) = finding else panic("a donor was missed")
      expect donor == "{at}" and best.has(changes.keys())
      expect changes.all((name, answer) => donors[at][name] == answer)
      expect clean.has(with_values_of(answers, donors[at], changes.keys()))
      loans[at] += 1
    } else if best.is_empty() {
      expect finding is :impossible
    } else {
      expect finding is :no_donor(names) and best.has(names)
    }
  }
}

test "more clean forms and more rules never make a form too hard" (seed: u64) {
  var rng = random.new(seed)
  survey = Survey { ..worlds.survey_without_ties(edit rng), donor_limit: 100 }
  clean = worlds.all_clean_answers(survey)
  var plain = Repairer(survey), crowded = Repairer(worlds.with_idle_rules(edit rng, survey))
  for at in 0..1 + rng.below(5) {
    donor = worlds.pick(edit rng, clean)
    plain.add_donor("{at}", donor, at)
    for _ in 0..1 + rng.below(200) { crowded.add_donor("{at}", donor, at) }
  }

  for _ in 0..6 {
    answers = worlds.random_answers(edit rng, survey)
    if clean.has(answers) { continue }
    confirmed = Set.of(survey.questions.keys().filter(_ => rng.below(5) == 0))
    expect crowded.first_finding(answers, confirmed) == plain.first_finding(answers, confirmed)
  }
}

// The survey has four chains of 50 questions, of which the first few are linked. The form has one
// wrong answer at the end of some chains, and each of the crowd says yes all along one of those.
test "as many clean forms as a survey holds change no finding, if they don't fit" (seed: u64) {
  set_time_limit(120s)
  var rng = random.new(seed)
  ends = List.filled_by(4, chain => 50 * chain + 2 + rng.below(48))
  wrong = ends.first_items(1 + rng.below(4))
  linked = chained(ends.flat_map(end => numbers(end - end % 50 + 1, end)))
  survey = worlds.with_large_idle_rules(edit rng, linked, [0, 40, 800][rng.below(3)])
  answers = yes_where(n => n / 50 >= wrong.size or n >= wrong[n / 50])
  crowd = List.filled_by(100, _ => {
    var first_no = ends.map(end => end + 1 - rng.below(end % 50 + 2))
    unfit = rng.below(wrong.size)
    first_no[unfit] = ends[unfit] + 1
    yes_where(n => if n > ends[n / 50] { rng.below(2) == 0 } else { n < first_no[n / 50] })
  })

  var repairer = Repairer(survey)
  for at in 0..9_998 { repairer.add_donor("{at}", crowd[at % crowd.size], 0) }
  names = wrong.map(end => Name("q{end}"))
  var expected = Finding.no_donor(names)
  if rng.below(2) == 0 {
    repairer.add_donor("D", yes_where(_ => false), 0)
    expected = :proposed(Correction { donor: "D", changes: Map.of(names, name => (name, "no")) })
  }

  var meter = Meter()
  expect repairer.repair(answers, Set(), edit meter) == expected
}

// Searches a copy, so that no loan is kept.
fn Repairer.first_finding(self, answers: Answers, confirmed: Set<Name>) -> Finding {
  var repairer = copy self, meter = Meter()
  repairer.repair(answers, confirmed, edit meter, max_steps: 1_000_000)
}

test "rules are contradictory just when no combination of answers passes them" (seed: u64) {
  var rng = random.new(seed)
  survey = worlds.random_survey(edit rng)
  expect is_contradictory(survey) == worlds.all_clean_answers(survey).is_empty()
}
