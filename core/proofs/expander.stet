// Why an expansion defines each name that it refers to, and no others.

part of expander

// Says that the names which were given out went from `before` to `after` by gaining those that the
// schema refers to, and no others.
spec fn names_only(before: [Text], after: [Text], schema: Concrete) -> Bool {
  before.is_prefix_of(after)
    and (every name: Text {
      if schema.refers_to(name) { after.has(name) }
    })
    and every at in before.size..after.size { schema.refers_to(after[at]) }
}

// Says what's true at each point of an expansion. `names` are those that have been given out, and
// the first of them have their instances.
spec fn is_progress(names: [Text], roots: [Concrete], instances: [(Text, Instance)]) -> Bool {
  instances.size <= names.size
    and (every at, pair in instances { pair.0 == names[at] })
    and (every root in roots { root.refers_only_to(names) })
    and (every pair in instances { pair.1.body.refers_only_to(names) })
    and each_is_needed(names, roots, instances)
}

// Each name is referred to by a root, or by the definition of a name that comes before it.
spec fn each_is_needed(names: [Text], roots: [Concrete], instances: [(Text, Instance)]) -> Bool {
  every at, name in names {
    (any root in roots { root.refers_to(name) })
      or any earlier in 0..min(at, instances.size) { instances[earlier].1.body.refers_to(name) }
  }
}

// Whoever keeps all that the roots lead to keeps the first `count` names, since each is needed by a
// root or by an earlier one.
proof fn needed_names_are_kept(
  names: [Text],
  expansion: Expansion,
  instances: [(Text, Instance)],
  kept: [Text],
  count: Int,
) {
  require each_is_needed(names, expansion.roots, instances), expansion.can_do_with(kept)
  require 0 <= count <= names.size, names.size == instances.size
  require every at, pair in instances {
    pair.0 == names[at] and expansion.definitions.get(pair.0) == pair.1
  }

  claim every at in 0..count { kept.has(names[at]) }

  if count > 0 {
    needed_names_are_kept(names, expansion, instances, kept, count - 1)
  }
}
