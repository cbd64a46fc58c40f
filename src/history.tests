import ./fossil { Trait }
import ./model
import ./samples { filled_in, random_fossils, random_lineage, random_tree }

// `seed` chooses the ancestors.
pub fn made_of(whole: Tree, fossils: Fossils, seed: u64) -> History {
  History { tree: whole, fossils, lineage: random_lineage(whole, fossils, seed) }
}

pub fn with_founder(history: History, founder: Creature) -> History {
  :fork(_, upper, lower) = history.lineage else panic("it has only one fossil")
  History { ..history, lineage: :fork(founder, upper, lower) }
}

test "a history keeps the creatures that lived, from the first ancestor on" (seed: u64) {
  var rng = random.new(seed)
  history = invent(edit rng)
  expect history.lineage.root().layer == 1
  check_descent(history.lineage, history.fossils)
}

// An ancestor differs from its parent in one trait, and a fossil in one at most.
fn check_descent(family: Lineage, fossils: Fossils) {
  match family {
    :tip(creature, id) => {
      expect fossils[id].layer == creature.layer
      expect fossils[id].traits.map(form => form) == creature.forms.map(form => some(form))
    }
    :fork(parent, upper, lower) => for heirs in [upper, lower] {
      child = heirs.root()
      changed = Trait.all.count(part => child.forms[Int(part)] != parent.forms[Int(part)])
      expect changed == 1 or (changed == 0 and heirs is :tip(_, _))
      expect child.layer >= parent.layer
      check_descent(heirs, fossils)
    }
  }
}

// Names and the starting tree both follow the ids. By chance, 11 of the 66 pairs are neighbors.
test "sisters have neighboring ids no more often than chance would give" {
  var rng = random.new(1), sisters = 0, neighbors = 0
  for _ in 0..500 {
    for branch in model.branches_of(invent(edit rng).tree) {
      :fork(:tip(a), :tip(b)) = branch else continue
      sisters += 1
      if (a - b).abs() == 1 { neighbors += 1 }
    }
  }

  expect sisters / 7 < neighbors < sisters / 5
}

test "the same family is drawn the same way up" (seed: u64, at: u8) {
  whole = random_tree(fossil_count, seed)
  forks = whole.routes().filter(route => whole.branch(route) is :fork(_, _))
  fossils = filled_in(random_fossils(seed), :absent)
  turned = made_of(whole.swapped(forks[at % forks.size]), fossils, seed)
  expect turned.arranged(whole.fossils()).tree == whole
  expect turned.arranged(whole.fossils()).arranged(turned.tree.fossils()) == turned
}
