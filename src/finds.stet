// What a search turns up: one of the ancestors that really lived.
import ./lineage { Creature, Lineage, shape_of }
import ./tree { FossilId, Tree, copies, fossil_count }

// Whether each fossil belongs, by id. Unlike a list, it has no order that could give away the shape
// of the history.
pub type Family = [Bool; fossil_count]

pub fn family_of(ids: [FossilId]) -> Family {
  claim every id: FossilId { result[id] == ids.has(id) }

  var family: Family = [false; fossil_count]
  for id, edit belongs in family { belongs = ids.has(id) }
  family
}

pub data Find { ancestor: Creature, family: Family }

// Finds are kept in the order in which they were made, and a letter is a position in that list.
pub table Letter | capital: Str | key: Char {
  a              | "A"          | 'a'
  b              | "B"          | 'b'
  c              | "C"          | 'c'
}

// Returns none if this family's ancestor hasn't been found.
pub fn letter_of(finds: [Find], family: Family) -> Letter? {
  Letter.all[try finds.find_where(find => find.family == family)]
}

// Returns the letter that a branch carries, if its fossils are exactly a found family.
pub fn letter_on(finds: [Find], branch: Tree) -> Letter? {
  letter_of(finds, family_of(branch.fossils()))
}

// Returns the letters that no fork of this tree carries.
pub fn lacking(finds: [Find], whole: Tree) -> List<Letter> {
  carried = whole.routes().filter_map(route => letter_on(finds, whole.branch(route)))
  Letter.all[..finds.size].filter(letter => not carried.has(letter))
}

// Returns the last creature from which all of these fossils descend.
pub fn last_common_ancestor(whole: Lineage, ids: [FossilId]) -> Find {
  proved require every id: FossilId { copies(shape_of(whole), id) <= 1 }
  claim lived_in(result, whole)
  claim if left_all(whole, ids) { is_last_common_ancestor(result, whole, ids) }

  // There's only one.
  claim every other: Find {
    if ids.size > 0 and is_last_common_ancestor(other, whole, ids) { other == result }
  }

  if whole is :fork(_, upper, lower) {
    if has_all(upper, ids) { return last_common_ancestor(upper, ids) }
    if has_all(lower, ids) { return last_common_ancestor(lower, ids) }
  }

  Find { ancestor: whole.root(), family: family_of(whole.tree().fossils()) }
}

fn has_all(branch: Lineage, ids: [FossilId]) -> Bool {
  claim result == left_all(branch, ids)

  heirs = branch.tree().fossils()
  ids.all(id => heirs.has(id))
}

// Whether all of these fossils descend from the first creature of a branch.
pub spec fn left_all(branch: Lineage, ids: [FossilId]) -> Bool {
  every id in ids { copies(shape_of(branch), id) > 0 }
}

// Whether a find has the traits, the layer and the family of the first creature of a branch.
spec fn is_root_of(find: Find, branch: Lineage) -> Bool {
  find.ancestor == branch.root()
    and every id: FossilId { find.family[id] == (copies(shape_of(branch), id) > 0) }
}

// Whether a find is any of the creatures in `whole`.
pub spec fn lived_in(find: Find, whole: Lineage) -> Bool {
  is_root_of(find, whole)
    or (whole is :fork(_, upper, lower) and (lived_in(find, upper) or lived_in(find, lower)))
}

// Whether a find is a creature in `whole` that left all of these fossils, while neither of its
// children did.
pub spec fn is_last_common_ancestor(find: Find, whole: Lineage, ids: [FossilId]) -> Bool {
  claim if result { left_all(whole, ids) }

  spec is_common = is_root_of(find, whole) and left_all(whole, ids)
  match whole {
    :tip(_, _) => is_common
    :fork(_, upper, lower) => (is_common and not left_all(upper, ids) and not left_all(lower, ids))
      or is_last_common_ancestor(find, upper, ids)
      or is_last_common_ancestor(find, lower, ids)
  }
}

// No two creatures left the same family, so comparing families is enough to spot a repeat.
pub proof fn family_tells_ancestor(a: Find, b: Find, whole: Lineage) {
  require every id: FossilId { copies(shape_of(whole), id) <= 1 }
  require lived_in(a, whole) and lived_in(b, whole) and a.family == b.family
  claim a == b

  if whole is :fork(_, upper, lower) {
    // A creature on one side has a descendant there, and none on the other side.
    family_is_within(a, upper)
    family_is_within(a, lower)
    family_is_within(b, upper)
    family_is_within(b, lower)
    prove copies(shape_of(upper), top_fossil(upper)) > 0
    prove copies(shape_of(lower), top_fossil(lower)) > 0
    if lived_in(a, upper) and lived_in(b, upper) { family_tells_ancestor(a, b, upper) }
    if lived_in(a, lower) and lived_in(b, lower) { family_tells_ancestor(a, b, lower) }
  }
}

proof fn family_is_within(find: Find, branch: Lineage) {
  claim if lived_in(find, branch) {
    (any id: FossilId { find.family[id] })
      and every id: FossilId { not find.family[id] or copies(shape_of(branch), id) > 0 }
  }

  prove copies(shape_of(branch), top_fossil(branch)) > 0

  if branch is :fork(_, upper, lower) {
    family_is_within(find, upper)
    family_is_within(find, lower)
  }
}

spec fn top_fossil(branch: Lineage) -> FossilId {
  claim copies(shape_of(branch), result) > 0

  match branch {
    :tip(_, id) => id
    :fork(_, upper, _) => top_fossil(upper)
  }
}
