// Keeps a record's fields in order, while they're added, replaced and removed.

// A lower rank comes first. Ranks have gaps, so that a removal needn't move the other fields.
pub type Lineup<T> { fields: Map<Text, Ranked<T>>, next_rank: Int }

type Ranked<T> { rank: Int, field: T }

pub fn Lineup.new() -> Lineup<T> { Lineup { fields: Map(), next_rank: 0 } }

// A field goes last, unless it replaces one with its name.
pub fn Lineup.put(edit self, name: Str, take field: T) {
  rank = @fields.get(name)?.rank else @next_rank
  @fields[name] = Ranked { rank, field }
  @next_rank += 1
}

pub fn Lineup.remove(edit self, name: Str) { _ = @fields.swap_remove(name) }

pub fn Lineup.in_order<T: Copy>(self) -> List<T> {
  var ranked = @fields.values()
  ranked.sort_by_int(each => each.rank)
  ranked.map(each => each.field)
}
