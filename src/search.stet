// Finding the cheapest set of fields to change, by branch and bound.
//
// Each field has a set of options. It keeps its given value while that's among them, and otherwise
// it's changed, and tries its first option. If the values that this gives have a conflict, one of
// that conflict's fields has to leave its term, so the search tries each in turn.
import bitset { BitSet }
import ./model { Conflict, Model, Term }

// The problem is NP-hard, so a search is given a number of steps. Each is about one look at a term.
pub data Budget { steps_left: Int }
pub data OutOfSteps {}

pub fn Budget.spend(edit self, steps: Size) {
  if steps > @steps_left { fail OutOfSteps {} }
  @steps_left -= steps
}

// This is more than the trust of all of a survey's questions together. So fewer fields always cost
// less, and trust only decides among sets of the same size.
const cost_of_any_change = 1_000_000

pub data Repair { fields: List<Size>, cost: Int }

// Returns the cheapest fields to change so that each has one of its options and there's no
// conflict, or none if that can't be done for `max_cost`.
pub fn cheapest(
  model: Model,
  given: [Size?],
  take options: List<BitSet>,
  edit budget: Budget,
  max_cost: Int = Int.max_value(),
) -> Repair? {
  if options.any(values => values.is_empty()) { return none }
  costs = model.fields.map(field => cost_of_any_change + field.trust)
  var search = Search { conflicts: model.conflicts[..], given, costs, max_cost }
  search.explore(options, List.filled_by(model.conflicts.size, at => Size(at)), edit budget)
  search.best
}

type Search {
  conflicts: [Conflict],
  given: [Size?],
  costs: List<Int>,
  max_cost: Int,  // of a repair that would be worth finding
  best: Repair? = none,
}

// Searches all the ways to choose from `options`. `live` is the conflicts that could still arise.
// allow(may-not-terminate): each level settles a conflict, and spends some of the budget.
fn Search.explore(
  edit self,
  take options: List<BitSet>,
  take live: List<Size>,
  edit budget: Budget,
) {
  if not @propagate(edit options, edit live, edit budget) { return }

  values = List.filled_by(options.size, field => @value_to_try(field, options[field]))
  changed = List
    .filled_by(options.size, field => Size(field))
    .filter(field => @given[field] != values[field])
  cost = changed.sum(field => @costs[field])
  clashes = @clashes(options, values, live)
  if cost + @least_further_cost(clashes) > @max_cost { return }

  // Settling first what has to cost something raises the bound soonest.
  clash = clashes.min_by(each => (each.may_be_free, each.exits.size)) else {
    @best = Repair { fields: changed, cost }
    @max_cost = cost - 1
    return
  }

  // A field that's in many clashes is probably the wrong one, and a good first find prunes the
  // rest.
  var clash_counts = List.filled(options.size, 0)
  for each in clashes {
    for exit in each.exits { clash_counts[exit.field] += 1 }
  }

  for exit in clash.exits.sorted_by(each => each.cost / clash_counts[each.field]) {
    term = @conflicts[clash.conflict].terms[exit.term]
    var narrowed = copy options
    narrowed[term.field].remove_all(term.values)
    @explore(narrowed, copy live, edit budget)

    // That covered every way for this field to leave, so in the other branches it stays.
    options[term.field].retain_all(term.values)
  }
}

// Where only one field is left that could avoid a conflict, makes it do so. Returns false if some
// conflict can't be avoided.
fn Search.propagate(
  self,
  edit options: List<BitSet>,
  edit live: List<Size>,
  edit budget: Budget,
) -> Bool {
  loop {
    budget.spend(options.size)
    var still_live = List<Size>(), has_narrowed = false
    for at in live {
      terms = @conflicts[at].terms
      budget.spend(terms.size)
      if terms.any(term => not term.values.has_any(options[term.field])) { continue }

      first = terms.find_where(term => can_leave(term, options)) else return false
      if terms[first + 1..].any(term => can_leave(term, options)) {
        still_live.push(at)
      } else {
        options[terms[first].field].remove_all(terms[first].values)
        has_narrowed = true
      }
    }

    live = still_live
    if not has_narrowed { return true }
  }
}

fn can_leave(term: Term, options: [BitSet]) -> Bool { not term.values.has_all(options[term.field]) }

fn Search.value_to_try(self, field: Size, options: BitSet) -> Size {
  if @given[field] is some(value) and options.has(value) { return value }
  options.first_from(0) else panic("a field always has an option left")
}

// A conflict that the values being tried have, and the fields that could get out of it.
data Clash { conflict: Size, exits: List<Exit>, may_be_free: Bool }

// `cost` is 0 if the field is being changed anyway.
data Exit { term: Size, field: Size, cost: Int }

fn Search.clashes(self, options: [BitSet], values: [Size], live: [Size]) -> List<Clash> {
  live.filter_map(conflict => {
    terms = @conflicts[conflict].terms
    if not terms.all(term => term.values.has(values[term.field])) { return none }

    var exits = List<Exit>()
    for at, term in terms {
      if not can_leave(term, options) { continue }
      field = term.field
      cost = if @given[field] == values[field] { @costs[field] } else { 0 }
      exits.push(Exit { term: at, field, cost })
    }

    Clash { conflict, exits, may_be_free: exits.any(exit => exit.cost == 0) }
  })
}

// Each clash needs one of its exits. One change may settle several clashes, so what a clash is
// charged is taken off all of its exits, and no field's cost is counted twice.
fn Search.least_further_cost(self, clashes: [Clash]) -> Int {
  var uncharged = copy @costs, total = 0
  for clash in clashes {
    if clash.may_be_free { continue }
    charge = clash.exits.map(exit => uncharged[exit.field]).min()
      else panic("a live conflict has two exits")
    for exit in clash.exits { uncharged[exit.field] -= charge }
    total += charge
  }

  total
}
