// Merging conflicts that differ only in the values of one field.
//
// A code with hundreds of categories often has a rule for each, and many of those say the same. The
// search settles a conflict at a time, so merging them lets it rule out those categories together.
part of model

// A field, and the other terms of a conflict.
type Shape = (Size, List<(Size, List<u64>)>)

// The result has the same combinations in fewer conflicts, and keeps their order.
fn merged(fields: [Field], take conflicts: List<Conflict>) -> List<Conflict> {
  proved require are_well_formed(conflicts, fields.size)
  claim are_well_formed(result, fields.size)
  claim every choice: Choice {
    if every conflict in old conflicts { conflict.is_avoided_by(choice) } {
      every conflict in result { conflict.is_avoided_by(choice) }
    }
  }

  var kept = List<Conflict>(), places = Map<Shape, Size>()
  for conflict in take conflicts {
    code = conflict.terms.max_by(term => fields[term.field].values.size)
      else panic("a conflict has a term")
    others = conflict.terms.filter_map(term => {
      if term.field == code.field { none } else { some((term.field, copy term.values.key())) }
    })

    at = places.get_or_insert((code.field, others), kept.size)
    if at == kept.size { kept.push(conflict) } else { kept[at].absorb(conflict, code.field) }
  }

  kept
}

// The two have to be the same, apart from their values for `field`.
fn Conflict.absorb(edit self, other: Conflict, field: Size) {
  proved require other.terms.all_distinct(term => term.field)
  proved require @terms.all_distinct(term => term.field)
  require other.terms.all(term => {
    @terms.any(
      own => own.field == term.field and (own.field == field or term.values.has_all(own.values))
    )
  })

  claim identical(@terms.map(term => term.field), (old @terms).map(term => term.field))
  claim every choice: Choice {
    if (old self).is_avoided_by(choice) and other.is_avoided_by(choice) { @is_avoided_by(choice) }
  }

  at = @terms.find_where(term => term.field == field) else panic("both have the field")
  added = other.terms.first_where(term => term.field == field) else panic("both have the field")
  @terms[at].values.add_all(added.values)
}
