// The steps of the proof that the search skips nothing cheaper than what it returns.
part of search

spec fn Search.suits(self, options: [BitSet]) -> Bool {
  @given.size == options.size
    and @costs.size == options.size
    and (every cost in @costs { cost > 0 })
    and are_well_formed(@conflicts, options.size)
}

// Either nothing has changed, or there's a new best repair, and only a cheaper one is wanted now.
spec fn Search.improves_on(self, best: Repair?, max_cost: Int) -> Bool {
  if @max_cost == max_cost { return identical(@best, best) }
  @max_cost < max_cost
    and @best is some(repair)
    and repair.cost == @max_cost + 1
    and repair.is_priced_by(@costs)
}

spec fn may_leave(term: Term, options: [BitSet]) -> Bool {
  term.field < options.size and any value: Int {
    options[term.field].has(value) and not term.values.has(value)
  }
}

spec fn Search.is_exit(self, terms: [Term], values: Choice, exit: Exit) -> Bool {
  exit.term < terms.size
    and exit.field == terms[exit.term].field
    and (exit.cost == 0 or not is_changed(@given, values, exit.field))
}

// `values` has the conflict, and the exits are all of the ways out of it.
spec fn Search.is_clash(self, options: [BitSet], values: Choice, clash: Clash) -> Bool {
  if clash.conflict >= @conflicts.size { return false }
  terms = @conflicts[clash.conflict].terms
  (every term in terms { term.is_met_by(values) })
    and (every exit in clash.exits { @is_exit(terms, values, exit) })
    and clash.exits.all_distinct(exit => exit.field)
    and (every at in 0..terms.size {
      if may_leave(terms[at], options) {
        any exit in clash.exits { exit.term == at }
      }
    })
    and (clash.may_be_free or every exit in clash.exits { exit.cost != 0 })
}

// Whether `choice` changes a field that `values` leaves alone.
spec fn is_further(given: [Size?], values: Choice, choice: Choice, field: Int) -> Bool {
  is_changed(given, choice, field) and not is_changed(given, values, field)
}

spec fn further_cost(costs: [Int], given: [Size?], values: Choice, choice: Choice) -> Int {
  range_list(0, costs.size).sum(field => if is_further(given, values, choice, field) {
    costs.get(field) else 0
  } else {
    0
  })
}

spec fn Search.is_settled(self, clash: Clash, values: Choice, choice: Choice) -> Bool {
  clash.may_be_free or any exit in clash.exits { is_further(@given, values, choice, exit.field) }
}

proof fn clash_is_settled(
  search: Search,
  options: [BitSet],
  values: Choice,
  clash: Clash,
  choice: Choice,
) {
  require search.suits(options), values.size == options.size
  require search.is_clash(options, values, clash), is_solution(search.conflicts, options, choice)
  claim search.is_settled(clash, values, choice)
}

// `values` changes only the fields that can't keep their given values, so every choice changes
// those.
proof fn costs_add_up(search: Search, options: [BitSet], values: Choice, choice: Choice) {
  require search.suits(options), values.size == options.size, is_among(options, choice)
  require every field in 0..options.size {
    if search.given[field] is some(value) and options[field].has(value) { values[field] == value }
  }

  claim cost_of(search.costs, search.given, choice)
    == cost_of(search.costs, search.given, values)
      + further_cost(search.costs, search.given, values, choice)
}

proof fn charge_is_covered(
  before: [Int],
  after: [Int],
  given: [Size?],
  values: Choice,
  choice: Choice,
  field: Int,
) {
  require before.size == after.size, every at in 0..before.size { after[at] <= before[at] }
  require field < before.size, is_further(given, values, choice, field)
  claim further_cost(after, given, values, choice) + before[field] - after[field]
    <= further_cost(before, given, values, choice)
}
