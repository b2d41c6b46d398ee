// Keeps a record's fields in order, while they're added, replaced and removed.

// A lower rank comes first. Ranks have gaps, so that a removal needn't move the other fields.
pub type Lineup<T> { fields: Map<Text, Ranked<T>>, next_rank: Int }
  claim every _, ranked in @fields { ranked.rank < @next_rank }

type Ranked<T> { rank: Int, field: T }

pub fn Lineup.new() -> Lineup<T> {
  claim result.fields.is_empty()

  Lineup { fields: Map(), next_rank: 0 }
}

// A field goes last, unless it replaces one with its name.
pub fn Lineup.put(edit self, name: Str, take field: T) {
  claim @fields.has(name) and identical(@fields[name].field, old field)
  claim if (old @fields).get(name) is some(earlier) {
    @fields[name].rank == earlier.rank
  } else {
    every _, earlier in old @fields { earlier.rank < @fields[name].rank }
  }

  claim every other: Text {
    other == name or identical(@fields.get(other), (old @fields).get(other))
  }

  rank = @fields.get(name)?.rank else @next_rank
  @fields[name] = Ranked { rank, field }
  @next_rank += 1
}

pub fn Lineup.remove(edit self, name: Str) {
  claim not @fields.has(name)
  claim every other: Text {
    other == name or identical(@fields.get(other), (old @fields).get(other))
  }

  _ = @fields.swap_remove(name)
}

pub fn Lineup.in_order<T: Copy>(self) -> List<T> {
  claim result.size == @fields.size
  claim every _, kept in @fields {
    any field in result { identical(kept.field, field) }
  }

  // A field that was removed or replaced never comes back.
  claim every field in result {
    any _, kept in @fields { identical(kept.field, field) }
  }

  var ranked = @fields.values()
  ranked.sort_by_int(each => each.rank)
  ranked.map(each => each.field)
}
