// What really happened: every creature that lived on the hidden history's tree.
import ./fossil { Form, Fossil, Fossils, Layer, trait_count }
import ./tree { FossilId, Side, Tree, copies }

// A living creature, whose forms are in the order of `Trait.all`.
pub data Creature { forms: [Form; trait_count], layer: Layer }

// A tree with a creature at each tip and each fork.
pub type Lineage = tip(Creature, FossilId) | fork(Creature, Lineage, Lineage)

pub spec fn shape_of(lineage: Lineage) -> Tree {
  match lineage {
    :tip(_, id) => :tip(id)
    :fork(_, upper, lower) => :fork(shape_of(upper), shape_of(lower))
  }
}

// Whether each line of descent runs forward in time, and ends in just the traits and the layer of
// its fossil.
pub spec fn leads_to(lineage: Lineage, fossils: Fossils) -> Bool {
  match lineage {
    :tip(creature, id) => is_remains_of(fossils[id], creature)
    :fork(ancestor, upper, lower) => ancestor.layer <= upper.root().layer
      and ancestor.layer <= lower.root().layer
      and leads_to(upper, fossils)
      and leads_to(lower, fossils)
  }
}

spec fn is_remains_of(found: Fossil, creature: Creature) -> Bool {
  found.layer == creature.layer
    and every at in 0..trait_count { found.traits[at] == some(creature.forms[at]) }
}

pub fn Lineage.root(self) -> Creature {
  match self {
    :tip(creature, _) | :fork(creature, _, _) => creature
  }
}

pub fn Lineage.tree(self) -> Tree {
  claim result == shape_of(self)

  match self {
    :tip(_, id) => :tip(id)
    :fork(_, upper, lower) => :fork(upper.tree(), lower.tree())
  }
}

pub proof fn other_fossils_are_ignored(lineage: Lineage, a: Fossils, b: Fossils) {
  require leads_to(lineage, a)
  require every id: FossilId { copies(shape_of(lineage), id) == 0 or a[id] == b[id] }
  claim leads_to(lineage, b)

  if lineage is :fork(_, upper, lower) {
    other_fossils_are_ignored(upper, a, b)
    other_fossils_are_ignored(lower, a, b)
  }
}
