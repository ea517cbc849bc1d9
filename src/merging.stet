// Merging conflicts that differ only in the values of one field.
//
// A code with hundreds of categories often has a rule for each, and many of those say the same. The
// search settles a conflict at a time, so merging them lets it rule out those categories together.
part of model

// All of a conflict but the values of its `code`, which is the field with the most categories.
data Shape { code: Size, others: List<TermKey> }

// A term, in a form that a Map can look up.
data TermKey { field: Size, values: List<u64> }

fn Conflict.shape(self, fields: [Field]) -> Shape {
  claim @has_shape(result)

  code = @terms.max_by(term => fields[term.field].values.size) else panic("a conflict has a term")
  others = @terms.filter_map(term => {
    if term.field == code.field { return none }
    TermKey { field: term.field, values: copy term.values.key() }
  })

  Shape { code: code.field, others }
}

spec fn Conflict.has_shape(self, shape: Shape) -> Bool {
  (any term in @terms { term.field == shape.code })
    and (every term in @terms {
      term.field == shape.code or any key in shape.others { term.has_key(key) }
    })
    and every key in shape.others {
      key.field != shape.code and any term in @terms { term.has_key(key) }
    }
}

spec fn Term.has_key(self, key: TermKey) -> Bool {
  @field == key.field and @values.key() == key.values[..]
}

// The result has the same combinations in fewer conflicts, and keeps their order.
fn merged(fields: [Field], take conflicts: List<Conflict>) -> List<Conflict> {
  proved require are_well_formed(conflicts, fields.size)
  claim are_well_formed(result, fields.size)
  claim every choice: Choice {
    if every conflict in old conflicts { conflict.is_avoided_by(choice) } {
      every conflict in result { conflict.is_avoided_by(choice) }
    }
  }

  var kept = List<Conflict>(), places = Map<Shape, Size>()
  for conflict in take conflicts {
    invariant every shape, at in places { at < kept.size and kept[at].has_shape(shape) }

    invariant every a, i in places {
      every b, j in places { i != j or a == b }
    }

    shape = conflict.shape(fields)
    if places.get(shape) is some(at) {
      kept[at].absorb(conflict, shape)
    } else {
      places[shape] = kept.size
      kept.push(conflict)
    }
  }

  kept
}

fn Conflict.absorb(edit self, other: Conflict, shape: Shape) {
  proved require other.terms.all_distinct(term => term.field)
  proved require @terms.all_distinct(term => term.field)
  proved require @has_shape(shape) and other.has_shape(shape)
  claim @has_shape(shape)
  claim identical(@terms.map(term => term.field), (old @terms).map(term => term.field))
  claim every choice: Choice {
    if (old self).is_avoided_by(choice) and other.is_avoided_by(choice) { @is_avoided_by(choice) }
  }

  prove every term in other.terms {
    term.field == shape.code or any own in @terms {
      own.field == term.field
        and every value: Int { own.values.has(value) == term.values.has(value) }
    }
  } by {
    if shape.others.first_where(key => term.has_key(key)) is some(key)
        and @terms.first_where(own => own.has_key(key)) is some(own) {
      same_key_same_values(own.values, term.values)
    }
  }

  at = @terms.find_where(term => term.field == shape.code) else panic("both have the code")
  added = other.terms.first_where(term => term.field == shape.code) else panic("both have the code")
  @terms[at].values.add_all(added.values)
}

proof fn same_key_same_values(a: BitSet, b: BitSet) {
  require a.key() == b.key()
  claim every value: Int { a.has(value) == b.has(value) }
}
