// Finding the repairs that change just one field. Most forms need no more. This reads the rules
// once for each field of a broken rule, and settles every donor at once, so it never has to give
// up.
import bitset { BitSet }
import ./model { Choice, Model }
import ./search { Repair, cost_of_any_change, is_changed, is_solution }
import ./steps { Meter }

// Changing just this field would do, to any of these values.
pub data Fix { field: Size, values: BitSet }

pub fn Fix.repair(self, model: Model) -> Repair {
  Repair { fields: [@field], cost: cost_of_any_change + model.fields[@field].trust }
}

pub spec fn keeps_all_but(given: [Size?], choice: Choice, field: Int) -> Bool {
  every other in 0..given.size { other == field or not is_changed(given, choice, other) }
}

// Returns the least trusted of the fields whose change alone would do. The form mustn't be clean.
pub fn cheapest(model: Model, given: [Size?], options: [BitSet], edit meter: Meter) -> List<Fix> {
  proved require given.size == model.fields.size and options.size == given.size
  claim every fix in result { fix.field < given.size }
  claim every choice: Choice {
    every field: Int {
      if is_solution(model.conflicts, options, choice) and keeps_all_but(given, choice, field) {
        0 <= field < given.size
          and not result.is_empty()
          and every fix in result { model.fields[fix.field].trust <= model.fields[field].trust }
      }
    }
  }

  var fixes = List<Fix>()
  fields = suspects(model, given)
  for done, field in fields {
    invariant every choice: Choice {
      every tried in fields[..done] {
        if is_solution(model.conflicts, options, choice) and keeps_all_but(given, choice, tried) {
          any fix in fixes { fix.field == tried }
        }
      }
    }

    values = values_that_fit(model, given, field, options[field], edit meter)
    if not values.is_empty() { fixes.push(Fix { field, values }) }
  }

  least = fixes.min_by(fix => model.fields[fix.field].trust) else return []
  fixes.filter(fix => model.fields[fix.field].trust == model.fields[least.field].trust)
}

// A single change has to fill the only blank, or else settle the first conflict.
fn suspects(model: Model, given: [Size?]) -> List<Size> {
  proved require given.size == model.fields.size
  claim every field in result { field < given.size }
  claim every choice: Choice {
    every field: Int {
      if choice.size == given.size
          and (every conflict in model.conflicts { conflict.is_avoided_by(choice) })
          and keeps_all_but(given, choice, field) {
        any suspect in result { suspect == field }
      }
    }
  }

  if given.find_where(value => value is none) is some(blank) {
    return if given[blank + 1..].all(value => value is not none) { [blank] } else { [] }
  }

  broken = model.conflicts.first_where(conflict => conflict.terms.all(term => term.holds(given)))
    else panic("a form that isn't clean has a blank or a conflict")
  broken.terms.map(term => term.field)
}

// Returns those of `values` that leave no conflict, when every other field keeps its given value.
fn values_that_fit(
  model: Model,
  given: [Size?],
  field: Size,
  take values: BitSet,
  edit meter: Meter,
) -> BitSet {
  claim every choice: Choice {
    if choice.size == given.size
        and (every conflict in model.conflicts { conflict.is_avoided_by(choice) })
        and keeps_all_but(given, choice, field)
        and field < choice.size
        and (old values).has(choice[field]) {
      result.has(choice[field])
    }
  }

  for conflict in model.conflicts {
    meter.count(conflict.terms.size)
    if not conflict.terms.all(term => term.field == field or term.holds(given)) { continue }
    own = conflict.terms.first_where(term => term.field == field) else return BitSet.new()
    values.remove_all(own.values)
  }

  values
}
