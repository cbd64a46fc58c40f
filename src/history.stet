// Invents the hidden history: a family that splits and changes as the rock is laid down.
import random { Rng }
import ./fossil { Form, Fossil, Fossils, layer_count, trait_count }
import ./lineage { Creature, Lineage, is_same_descent, leads_to, shape_of }
import ./tree { FossilId, Tree, copies, fossil_count }

pub type History {
  pub readonly tree: Tree,
  pub readonly fossils: Fossils,
  pub readonly lineage: Lineage,
}
  claim tree.is_complete(@tree)
  claim has_every_trait(@fossils)
  claim @tree == shape_of(@lineage) and leads_to(@lineage, @fossils)
  claim @lineage.root().layer == 1

pub spec fn has_every_trait(fossils: Fossils) -> Bool {
  every id in 0..fossil_count {
    every at in 0..trait_count { fossils[id].traits[at] is not none }
  }
}

// Returns the same history, turned so that its fossils come in about this order.
pub fn History.arranged(self, order: [FossilId]) -> History {
  claim tree.is_same_family(@tree, result.tree)
  claim is_same_descent(@lineage, result.lineage) and result.fossils == @fossils

  turned = @lineage.arranged(order)
  proof lineage.order_is_ignored(@lineage, turned, @fossils)
  History { tree: turned.tree(), fossils: @fossils, lineage: turned }
}

const name_starts = [
  "Ab", "Bry", "Cor", "Dov", "Eld", "Fen", "Gal", "Hux", "Isk", "Jor", "Kel", "Lum",
]

const name_ends = ["odon", "ites", "ella", "opus", "aris", "ina", "ax", "ura"]

// Most of these would make a poor puzzle, and deal.stet passes those over.
pub fn invent(edit rng: Rng) -> History {
  blank = Fossil { name: "", layer: 1, traits: [some(Form.absent); trait_count] }
  var fossils: Fossils = [blank; fossil_count]
  for id, edit found in fossils {
    found.name = "{name_starts[id]}{name_ends[rng.below(name_ends.size)]}"
  }

  // Ids are dealt at random, so that neither they nor the names give away who's related.
  var ids = tree.all_ids()
  rng.shuffle(edit ids)

  var founder = Creature { forms: [Form.absent; trait_count], layer: 1 }
  for _ in 0..3 { mutate(edit founder, edit rng) }
  family = descend(founder, ids, edit fossils, edit rng)
  History { tree: family.tree(), fossils, lineage: family }
}

// Grows a creature's family until it has left the fossils in `ids`, and fills those in.
fn descend(creature: Creature, ids: [FossilId], edit fossils: Fossils, edit rng: Rng) -> Lineage {
  proved require every id: FossilId { ids.count_of(id) <= 1 }
  claim result.root() == creature and leads_to(result, fossils)
  claim every id: FossilId { copies(shape_of(result), id) == ids.count_of(id) }
  claim every id: FossilId { ids.count_of(id) > 0 or fossils[id] == (old fossils)[id] }
  claim if has_every_trait(old fossils) { has_every_trait(fossils) }

  if ids is [id] {
    fossils[id].layer = creature.layer
    for at, form in creature.forms { fossils[id].traits[at] = some(form) }
    return :tip(creature, id)
  }

  split = rng.between(1, ids.size - 1)
  first = descendant(creature, has_heirs: split > 1, rng: edit rng)
  second = descendant(creature, has_heirs: ids.size - split > 1, rng: edit rng)
  upper = descend(first, ids[..split], edit fossils, edit rng)
  spec halfway = fossils
  lower = descend(second, ids[split..], edit fossils, edit rng)
  proof lineage.other_fossils_are_ignored(upper, halfway, fossils)
  :fork(creature, upper, lower)
}

// One with heirs always changes, so that its family has a trait to be known by.
fn descendant(parent: Creature, has_heirs: Bool, edit rng: Rng) -> Creature {
  longest_wait = min(if has_heirs { 2 } else { 3 }, layer_count - parent.layer)
  var child = Creature { forms: parent.forms, layer: parent.layer + rng.between(0, longest_wait) }
  if has_heirs or rng.chance(0.6) { mutate(edit child, edit rng) }
  child
}

fn mutate(edit creature: Creature, edit rng: Rng) {
  edit form = creature.forms[rng.below(trait_count)]
  form = Form.all[(Int(form) + rng.between(1, 2)) % 3]
}
