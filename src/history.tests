import ./model
import ./samples { filled_in, random_fossils, random_lineage, random_tree }

// `seed` chooses the ancestors.
pub fn made_of(whole: Tree, fossils: Fossils, seed: u64) -> History {
  History { tree: whole, fossils, lineage: random_lineage(whole, fossils, seed) }
}

pub fn with_founder(history: History, founder: Creature) -> History {
  :fork(_, upper, lower) = history.lineage else panic("it has only one fossil")
  History { ..history, lineage: :fork(founder, upper, lower) }
}

fn invented(seed: Int) -> History {
  var rng = random.new(seed)
  invent(edit rng)
}

test "a history leaves a dozen different fossils, each with a name and every trait" {
  history = invented(each(0..10))
  expect history.tree.fossils().sorted() == tree.all_ids()
  expect Set.of(history.fossils.map(found => found.name)).size == 12
  expect Set.of(history.fossils.map(found => found.traits)).size == 12
  expect history.fossils.all(found => found.traits.all(form => form is not none))
}

test "a seed always gives the same history, and another seed gives another" {
  expect invented(1) == invented(1) and invented(1).tree != invented(2).tree
}

test "a history keeps the creatures that lived, from the first ancestor on" (seed: u64) {
  var rng = random.new(seed)
  history = evolve(edit rng)
  expect history.lineage.root().layer == 1
  check_descent(history.lineage, history.fossils)
}

// An ancestor differs from its parent in one trait, and a fossil in one at most.
fn check_descent(family: Lineage, fossils: Fossils) {
  match family {
    :tip(creature, id) => {
      expect fossils[id].layer == creature.layer
      expect fossils[id].traits.map(form => form) == creature.forms.map(form => some(form))
    }
    :fork(parent, upper, lower) => for heirs in [upper, lower] {
      child = heirs.root()
      changed = Trait.all.count(part => child.forms[Int(part)] != parent.forms[Int(part)])
      expect changed == 1 or (changed == 0 and heirs is :tip(_, _))
      expect child.layer >= parent.layer
      check_descent(heirs, fossils)
    }
  }
}

test "a history that one move would improve is passed over" {
  history = invented(3)
  youngest = history.fossils.find_max_by(found => found.layer) else panic("there are no fossils")
  route = history.tree.route_to(youngest) else panic("it isn't on the tree")
  expect not made_of(history.tree.moved(route, []), history.fossils, 0).is_hard_to_beat()
}

test "no two fossils are alike, and no single move improves on a history" (seed: u32) {
  history = invented(seed)
  expect Set.of(history.fossils.map(found => found.traits)).size == 12

  points = model.points(history.tree, history.fossils)
  for moved in model.neighbors(history.tree) {
    expect model.points(moved, history.fossils) >= points
  }
}

// Names and the starting tree both follow the ids. By chance, 11 of the 66 pairs are neighbors.
test "sisters have neighboring ids no more often than chance would give" {
  var rng = random.new(1), sisters = 0, neighbors = 0
  for _ in 0..500 {
    for branch in model.branches_of(evolve(edit rng).tree) {
      :fork(:tip(a), :tip(b)) = branch else continue
      sisters += 1
      if (a - b).abs() == 1 { neighbors += 1 }
    }
  }

  expect sisters / 7 < neighbors < sisters / 5
}

test "the same family is drawn the same way up" (seed: u64, at: u8) {
  whole = random_tree(fossil_count, seed)
  forks = whole.routes().filter(route => whole.branch(route) is :fork(_, _))
  fossils = filled_in(random_fossils(seed), :absent)
  turned = made_of(whole.swapped(forks[at % forks.size]), fossils, seed)
  expect turned.arranged(whole.fossils()).tree == whole
  expect turned.arranged(whole.fossils()).arranged(turned.tree.fossils()) == turned
}
