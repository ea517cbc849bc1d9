// Finding the cheapest set of fields to change, by branch and bound.
//
// Each field has a set of options. It keeps its given value while that's among them, and otherwise
// it's changed, and tries its first option. If the values that this gives have a conflict, one of
// that conflict's fields has to leave its term, so the search tries each in turn.
part search_proofs

import bitset { BitSet }
import ./model { Choice, Conflict, Model, Term, are_well_formed }
import ./steps { Deadline, Meter }

// This is more than the trust of all of a survey's questions together. So fewer fields always cost
// less, and trust only decides among sets of the same size. `cheaper_is_no_worse` proves that.
pub const cost_of_any_change = 1_000_000

pub data Repair { fields: List<Size>, cost: Int }

pub spec fn is_solution(conflicts: [Conflict], options: [BitSet], choice: Choice) -> Bool {
  is_among(options, choice) and every conflict in conflicts { conflict.is_avoided_by(choice) }
}

pub spec fn is_among(options: [BitSet], choice: Choice) -> Bool {
  choice.size == options.size
    and every field in 0..options.size { options[field].has(choice[field]) }
}

// What it costs to change the fields in which `choice` isn't the given value.
pub spec fn cost_of(costs: [Int], given: [Size?], choice: Choice) -> Int {
  range_list(0, costs.size)
    .sum(field => if is_changed(given, choice, field) { costs.get(field) else 0 } else { 0 })
}

pub spec fn is_changed(given: [Size?], choice: Choice, field: Int) -> Bool {
  0 <= field < given.size and field < choice.size and given[field] != choice[field]
}

pub spec fn Repair.is_priced_by(self, costs: [Int]) -> Bool {
  @fields.all_distinct(field => field)
    and (every field in @fields { field < costs.size })
    and @cost == @fields.sum(field => costs.get(field) else 0)
}

pub fn costs_in(model: Model) -> List<Int> {
  model.fields.map(field => cost_of_any_change + field.trust)
}

// Returns the cheapest fields to change so that each has one of its options and there's no
// conflict, or none if that can't be done for `max_cost`.
pub fn cheapest(
  conflicts: [Conflict],
  costs: [Int],
  given: [Size?],
  take options: List<BitSet>,
  edit meter: Meter,
  deadline: Deadline,
  max_cost: Int = Int.max_value(),
) -> Repair? {
  proved require are_well_formed(conflicts, costs.size) and every cost in costs { cost > 0 }
  proved require given.size == costs.size and options.size == given.size
  claim if succeeds and result is some(repair) {
    repair.cost <= max_cost and repair.is_priced_by(costs)
  }

  claim if succeeds {
    every choice: Choice {
      if is_solution(conflicts, old options, choice) and cost_of(costs, given, choice) <= max_cost {
        result is some(repair) and repair.cost <= cost_of(costs, given, choice)
      }
    }
  }

  if options.any(values => values.is_empty()) { return none }
  var search = Search { conflicts, given, costs, deadline, max_cost }
  search.explore(options, List.filled_by(conflicts.size, at => Size(at)), edit meter)
  search.best
}

type Search {
  conflicts: [Conflict],
  given: [Size?],
  costs: [Int],
  deadline: Deadline,
  max_cost: Int,  // of a repair that would be worth finding
  best: Repair? = none,
}

// Searches all the ways to choose from `options`. `live` is the conflicts that could still arise.
// allow(may-not-terminate): each level settles a conflict, and takes steps toward the deadline.
fn Search.explore(edit self, take options: List<BitSet>, take live: List<Size>, edit meter: Meter) {
  proved require @suits(options)
  claim identical(@conflicts, old @conflicts)
    and identical(@given, old @given)
    and identical(@costs, old @costs)
  claim @improves_on(old @best, old @max_cost)

  // Nothing among these options is still worth finding.
  claim if succeeds {
    every choice: Choice {
      if is_solution(@conflicts, old options, choice) {
        @max_cost < cost_of(@costs, @given, choice)
      }
    }
  }

  if not @propagate(edit options, edit live, edit meter) { return }

  values = List.filled_by(options.size, field => @value_to_try(field, options[field]))
  changed = List
    .filled_by(options.size, field => Size(field))
    .filter(field => @given[field] != values[field])
  cost = changed.sum(field => @costs[field])
  var clashes = @clashes(options, values, live)
  further = @least_further_cost(clashes, proof_only(values))

  // No solution here costs less than the changes so far, and those that the clashes will need.
  prove is_among(options, values)
  prove cost == changed.sum(field => @costs.get(field) else 0)
  prove every choice: Choice {
    if is_solution(@conflicts, options, choice) {
      cost + further <= cost_of(@costs, @given, choice)
    }
  } by {
    prove every clash in clashes { @is_settled(clash, values, choice) } by {
      clash_is_settled(self, options, values, clash, choice)
    }

    costs_add_up(self, options, values, choice)
  }

  if cost + further > @max_cost { return }

  // Settling first what has to cost something raises the bound soonest.
  clash = clashes.min_by(each => (each.may_be_free, each.exits.size)) else {
    @best = Repair { fields: changed, cost }
    @max_cost = cost - 1
    return
  }

  // A field that's in many clashes is probably the wrong one, and a good first find prunes the
  // rest.
  var clash_counts = List.filled(options.size, 0)
  for each in clashes {
    for exit in each.exits { clash_counts[exit.field] += 1 }
  }

  // They can take megabytes, which a deep search mustn't hold at every level.
  clashes = []

  var exits = copy clash.exits
  exits.sort_by(each => each.cost / clash_counts[each.field])

  // Every solution takes one of the exits, so the branches below cover them all.
  prove @is_clash(options, values, clash)
  spec terms = @conflicts[clash.conflict].terms
  prove every exit in exits { exit.term < terms.size }
  prove every choice: Choice {
    if is_solution(@conflicts, options, choice) {
      any exit in exits { not terms[exit.term].is_met_by(choice) }
    }
  }

  for at, exit in exits {
    invariant @improves_on(old @best, old @max_cost)

    // A solution that's still worth finding takes none of the exits that have been tried.
    invariant every choice: Choice {
      if is_solution(@conflicts, old options, choice)
          and cost_of(@costs, @given, choice) <= @max_cost {
        is_among(options, choice) and every i in 0..at { terms[exits[i].term].is_met_by(choice) }
      }
    }

    term = @conflicts[clash.conflict].terms[exit.term]
    var narrowed = copy options
    narrowed[term.field].remove_all(term.values)
    @explore(narrowed, copy live, edit meter)

    // That covered every way for this field to leave, so in the other branches it stays.
    options[term.field].retain_all(term.values)
  }
}

// Where only one field is left that could avoid a conflict, makes it do so. Returns false if some
// conflict can't be avoided.
fn Search.propagate(
  self,
  edit options: List<BitSet>,
  edit live: List<Size>,
  edit meter: Meter,
) -> Bool {
  claim options.size == (old options).size

  // No solution is lost.
  claim if succeeds {
    every choice: Choice {
      if is_solution(@conflicts, old options, choice) { result and is_among(options, choice) }
    }
  }

  loop {
    meter.count_within(options.size, @deadline)
    var still_live = List<Size>(), has_narrowed = false
    for at in live {
      invariant every choice: Choice {
        if is_solution(@conflicts, old options, choice) { is_among(options, choice) }
      }

      terms = @conflicts[at].terms
      meter.count_within(terms.size, @deadline)
      if terms.any(term => not term.values.has_any(options[term.field])) { continue }

      first = terms.find_where(term => can_leave(term, options)) else return false
      if terms[first + 1..].any(term => can_leave(term, options)) {
        still_live.push(at)
      } else {
        options[terms[first].field].remove_all(terms[first].values)
        has_narrowed = true
      }
    }

    live = still_live
    if not has_narrowed { return true }
  }
}

fn can_leave(term: Term, options: [BitSet]) -> Bool { not term.values.has_all(options[term.field]) }

fn Search.value_to_try(self, field: Size, options: BitSet) -> Size {
  if @given[field] is some(value) and options.has(value) { return value }
  options.first_from(0) else panic("a field always has an option left")
}

// A conflict that the values being tried have, and the fields that could get out of it.
data Clash { conflict: Size, exits: List<Exit>, may_be_free: Bool }

// `cost` is 0 if the field is being changed anyway.
data Exit { term: Size, field: Size, cost: Int }

fn Search.clashes(self, options: [BitSet], values: [Size], live: [Size]) -> List<Clash> {
  proved require @suits(options) and values.size == options.size
  claim every clash in result { @is_clash(options, values, clash) }

  live.filter_map(conflict => {
    terms = @conflicts[conflict].terms
    if not terms.all(term => term.values.has(values[term.field])) { return none }

    var exits = List<Exit>()
    for at, term in terms {
      invariant every exit in exits { exit.term < at and @is_exit(terms, values, exit) }
      invariant exits.all_distinct(exit => exit.field)
      invariant every i in 0..at {
        if may_leave(terms[i], options) {
          any exit in exits { exit.term == i }
        }
      }

      if not can_leave(term, options) { continue }
      field = term.field
      cost = if @given[field] == values[field] { @costs[field] } else { 0 }
      exits.push(Exit { term: at, field, cost })
    }

    Clash { conflict, exits, may_be_free: exits.any(exit => exit.cost == 0) }
  })
}

// Each clash needs one of its exits. One change may settle several clashes, so what a clash is
// charged is taken off all of its exits, and no field's cost is counted twice.
fn Search.least_further_cost(self, clashes: [Clash], values: ProofOnly<List<Size>>) -> Int {
  proved require every cost in @costs { cost > 0 }
  proved require every clash in clashes { clash.exits.all_distinct(exit => exit.field) }
  claim result >= 0
  claim every choice: Choice {
    if every clash in clashes { @is_settled(clash, values, choice) } {
      result <= further_cost(@costs, @given, values, choice)
    }
  }

  var uncharged = copy @costs, total = 0
  for clash in clashes {
    // What's uncharged of a field is never negative, so the total stays a lower bound.
    invariant total >= 0 and uncharged.size == @costs.size and every cost in uncharged { cost >= 0 }
    invariant every choice: Choice {
      if every each in clashes { @is_settled(each, values, choice) } {
        total + further_cost(uncharged, @given, values, choice)
          <= further_cost(@costs, @given, values, choice)
      }
    }

    if clash.may_be_free { continue }
    charge = clash.exits.map(exit => uncharged[exit.field]).min()
      else panic("a live conflict has two exits")
    spec before = uncharged
    for at, exit in clash.exits {
      invariant every field in 0..before.size { 0 <= uncharged[field] <= before[field] }
      invariant every i in 0..clash.exits.size {
        uncharged[clash.exits[i].field]
          == before[clash.exits[i].field] - if i < at { charge } else { 0 }
      }

      uncharged[exit.field] -= charge
    }

    prove every choice: Choice {
      if @is_settled(clash, values, choice) {
        further_cost(uncharged, @given, values, choice) + charge
          <= further_cost(before, @given, values, choice)
      }
    } by {
      if clash.exits.first_where(exit => is_further(@given, values, choice, exit.field))
          is some(exit) {
        charge_is_covered(before, uncharged, @given, values, choice, exit.field)
      }
    }

    total += charge
  }

  total
}
