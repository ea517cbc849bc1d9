// Ruling out donors that don't fit a form, without reading every rule for each of them.
//
// Donors tend to fail for the same few reasons. So each is first searched under just the conflicts
// that earlier ones ran into. If it can't avoid even those, it doesn't fit.
import bitset { BitSet }
import ./model { Choice, Conflict, Model, are_well_formed }
import ./search { costs_in }
import ./steps { Deadline, Meter }

// It serves one form.
pub type Sieve { known: List<Conflict> = [] }

pub spec fn Sieve.suits(self, model: Model) -> Bool { are_well_formed(@known, model.fields.size) }

pub fn Sieve.new() -> Sieve { Sieve {} }

// Returns true if no repair for `max_cost` has only this donor's values, which are its `options`.
pub fn Sieve.rules_out(
  edit self,
  model: Model,
  given: [Size?],
  donor: Choice,
  options: List<BitSet>,
  max_cost: Int,
  edit meter: Meter,
  deadline: Deadline,
) -> Bool {
  proved require given.size == model.fields.size and options.size == given.size
  proved require @suits(model)
  claim @suits(model)

  loop {
    repair = search.cheapest(
      @known,
      costs_in(model),
      given,
      options,
      edit meter,
      deadline,
      max_cost,
    ) else return true
    var repaired = copy given
    for field in repair.fields { repaired[field] = donor[field] }
    missed = separate_conflicts(model, repaired, edit meter, deadline)
    if missed.is_empty() { return false }
    @known.append(missed)
  }
}

// Returns some of the conflicts that these values have, and none only if they have none. No two
// share a field, since one wrong value may have thousands that say the same.
fn separate_conflicts(
  model: Model,
  values: [Size?],
  edit meter: Meter,
  deadline: Deadline,
) -> List<Conflict> {
  claim if succeeds { are_well_formed(result, model.fields.size) }

  var found = List<Conflict>(), fields = BitSet.new()
  for conflict in model.conflicts {
    meter.count_within(conflict.terms.size, deadline)
    if conflict.terms.all(term => term.holds(values) and not fields.has(term.field)) {
      for term in conflict.terms { fields.add(term.field) }
      found.push(conflict)
    }
  }

  found
}
