// What a search turns up: one of the ancestors that really lived.
import ./lineage { Creature, Lineage, shape_of }
import ./tree { FossilId, Tree, copies, fossil_count }

// Whether each fossil belongs, by id. Unlike a list, it has no order that could give away the shape
// of the history.
pub type Family = [Bool; fossil_count]

pub fn family_of(ids: [FossilId]) -> Family {
  claim every id: FossilId { result[id] == ids.has(id) }

  var family: Family = [false; fossil_count]
  for id, edit belongs in family { belongs = ids.has(id) }
  family
}

pub data Find { ancestor: Creature, family: Family }

// Finds are kept in the order in which they were made, and a letter is a position in that list.
pub table Letter | capital: Str | key: Char {
  a              | "A"          | 'a'
  b              | "B"          | 'b'
  c              | "C"          | 'c'
}

// Returns none if this family's ancestor hasn't been found.
pub fn letter_of(finds: [Find], family: Family) -> Letter? {
  Letter.all[try finds.find_where(find => find.family == family)]
}

// Returns the letter that a branch carries, if its fossils are exactly a found family.
pub fn letter_on(finds: [Find], branch: Tree) -> Letter? {
  letter_of(finds, family_of(branch.fossils()))
}

// Returns the letters that no fork of this tree carries.
pub fn lacking(finds: [Find], whole: Tree) -> List<Letter> {
  carried = whole.routes().filter_map(route => letter_on(finds, whole.branch(route)))
  Letter.all[..finds.size].filter(letter => not carried.has(letter))
}

// Returns the last creature from which all of these fossils descend.
pub fn last_common_ancestor(whole: Lineage, ids: [FossilId]) -> Find {
  claim if left_all(whole, ids) { is_last_common_ancestor(result, whole, ids) }

  if whole is :fork(_, upper, lower) {
    if has_all(upper, ids) { return last_common_ancestor(upper, ids) }
    if has_all(lower, ids) { return last_common_ancestor(lower, ids) }
  }

  Find { ancestor: whole.root(), family: family_of(whole.tree().fossils()) }
}

fn has_all(branch: Lineage, ids: [FossilId]) -> Bool {
  claim result == left_all(branch, ids)

  heirs = branch.tree().fossils()
  ids.all(id => heirs.has(id))
}

// Whether all of these fossils descend from the first creature of a branch.
pub spec fn left_all(branch: Lineage, ids: [FossilId]) -> Bool {
  every id in ids { copies(shape_of(branch), id) > 0 }
}

// Whether a find has the traits, the layer and the family of a creature in `whole` which left all
// of these fossils, while neither of its children did.
pub spec fn is_last_common_ancestor(find: Find, whole: Lineage, ids: [FossilId]) -> Bool {
  spec is_here = find.ancestor == whole.root()
    and left_all(whole, ids)
    and every id: FossilId { find.family[id] == (copies(shape_of(whole), id) > 0) }

  match whole {
    :tip(_, _) => is_here
    :fork(_, upper, lower) => (is_here and not left_all(upper, ids) and not left_all(lower, ids))
      or is_last_common_ancestor(find, upper, ids)
      or is_last_common_ancestor(find, lower, ids)
  }
}
