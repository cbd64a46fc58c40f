// The creatures on a tree. The hidden history's are those that really lived.
import ./fossil { Form, Fossil, Fossils, Layer, trait_count }
import ./tree { FossilId, Side, Tree, copies, is_same_family }

// A living creature, whose forms are in the order of `Trait.all`.
pub data Creature { forms: [Form; trait_count], layer: Layer }

// A tree with a creature at each tip and each fork.
pub type Lineage = tip(Creature, FossilId) | fork(Creature, Lineage, Lineage)

pub spec fn shape_of(lineage: Lineage) -> Tree {
  match lineage {
    :tip(_, id) => :tip(id)
    :fork(_, upper, lower) => :fork(shape_of(upper), shape_of(lower))
  }
}

// Whether each line of descent runs forward in time, and ends in just the traits and the layer of
// its fossil.
pub spec fn leads_to(lineage: Lineage, fossils: Fossils) -> Bool {
  match lineage {
    :tip(creature, id) => is_remains_of(fossils[id], creature)
    :fork(ancestor, upper, lower) => ancestor.layer <= upper.root().layer
      and ancestor.layer <= lower.root().layer
      and leads_to(upper, fossils)
      and leads_to(lower, fossils)
  }
}

spec fn is_remains_of(found: Fossil, creature: Creature) -> Bool {
  found.layer == creature.layer
    and every at in 0..trait_count { found.traits[at] == some(creature.forms[at]) }
}

pub fn Lineage.root(self) -> Creature {
  match self {
    :tip(creature, _) | :fork(creature, _, _) => creature
  }
}

// Returns the creature at the young end of a branch.
pub fn Lineage.creature(self, route: [Side]) -> Creature {
  [side, ..] = route else return @root()
  :fork(_, upper, lower) = self else panic("the route goes past a tip")
  if side is :upper { upper.creature(route[1..]) } else { lower.creature(route[1..]) }
}

pub fn Lineage.tree(self) -> Tree {
  claim result == shape_of(self)

  match self {
    :tip(_, id) => :tip(id)
    :fork(_, upper, lower) => :fork(upper.tree(), lower.tree())
  }
}

// Swaps sisters so that the fossils come in about this order, which makes two trees easier to
// compare.
pub fn Lineage.arranged(self, order: [FossilId]) -> Lineage {
  claim is_same_descent(self, result)

  :fork(ancestor, upper, lower) = self else return self
  (a, b) = (upper.arranged(order), lower.arranged(order))
  is_in_order = mean_position(a, order) <= mean_position(b, order)
  if is_in_order { :fork(ancestor, a, b) } else { :fork(ancestor, b, a) }
}

fn mean_position(branch: Lineage, order: [FossilId]) -> F64 {
  ids = branch.tree().fossils()
  F64(ids.sum(id => order.find(id) else panic("both trees have every fossil"))) / F64(ids.size)
}

// Whether two lineages differ only by swaps of sisters, so that each family has the same ancestor.
pub spec fn is_same_descent(a: Lineage, b: Lineage) -> Bool {
  match a {
    :tip(_, _) => a == b
    :fork(ancestor, a_upper, a_lower) => b is :fork(b_ancestor, b_upper, b_lower)
      and b_ancestor == ancestor
      and ((is_same_descent(a_upper, b_upper) and is_same_descent(a_lower, b_lower))
        or (is_same_descent(a_upper, b_lower) and is_same_descent(a_lower, b_upper)))
  }
}

pub proof fn order_is_ignored(a: Lineage, b: Lineage, fossils: Fossils) {
  require is_same_descent(a, b)
  claim is_same_family(shape_of(a), shape_of(b))
  claim every id: FossilId { copies(shape_of(a), id) == copies(shape_of(b), id) }
  claim leads_to(a, fossils) == leads_to(b, fossils)

  if a is :fork(_, a_upper, a_lower) and b is :fork(_, b_upper, b_lower) {
    if is_same_descent(a_upper, b_upper) and is_same_descent(a_lower, b_lower) {
      order_is_ignored(a_upper, b_upper, fossils)
      order_is_ignored(a_lower, b_lower, fossils)
    } else {
      order_is_ignored(a_upper, b_lower, fossils)
      order_is_ignored(a_lower, b_upper, fossils)
    }
  }
}

pub proof fn other_fossils_are_ignored(lineage: Lineage, a: Fossils, b: Fossils) {
  require leads_to(lineage, a)
  require every id: FossilId { copies(shape_of(lineage), id) == 0 or a[id] == b[id] }
  claim leads_to(lineage, b)

  if lineage is :fork(_, upper, lower) {
    other_fossils_are_ignored(upper, a, b)
    other_fossils_are_ignored(lower, a, b)
  }
}
