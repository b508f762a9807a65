// Finding the copies that an ASSIGN, a SEW or an UNPICK names.
part of state

// All of a placement's copies, or those with the numbers from `first` to `last`.
pub type Selection = placement(Name) | numbers(first: Int, last: Int)

// Returns each selected copy once. A placement stands for those of its copies that `applies` to.
fn State.select(self, selections: [Selection], applies: fn(Instance) -> Bool) -> List<CopyId> {
  claim if succeeds {
    every id: CopyId {
      result.has(id)
        == (@copies.row(id) is some(instance)
          and (has_number(selections, id)
            or (selections.has(:placement(instance.placement)) and applies(instance))))
    }
  }

  var ids = Set<CopyId>()
  distinct = Set.of(selections).keys()
  for at, selection in distinct {
    invariant every id: CopyId {
      ids.has(id)
        == (@copies.row(id) is some(instance)
          and (has_number(distinct[..at], id)
            or (distinct[..at].has(:placement(instance.placement)) and applies(instance))))
    }

    match selection {
      :numbers(first, last) => @add_numbers(edit ids, first, last)
      :placement(name) => ids.extend(@copies_where(name, applies))
    }
  }

  ids.keys()
}

// However long a range is, this stops at its first missing copy. A request can hold thousands of
// ranges that overlap, so each copy is only looked up once.
fn State.add_numbers(self, edit ids: Set<CopyId>, first: Int, last: Int) {
  claim if succeeds {
    every id: CopyId {
      ids.has(id)
        == ((old ids).has(id) or (first <= Int(id) <= last and @copies.row(id) is not none))
    }
  }

  for number in first..=last {
    id = CopyId(number)
    if ids.has(id) { continue }
    _ = @instance(id)
    ids.add(id)
  }
}

fn State.copies_where(self, placement: Name, applies: fn(Instance) -> Bool) -> List<CopyId> {
  claim if succeeds {
    every id: CopyId {
      result.has(id) == (copy_in(@copies, placement, id) is some(instance) and applies(instance))
    }
  }

  _ = @placement(placement)
  @copies_in(placement).filter(((_, each)) => applies(each)).map(((id, _)) => id)
}
