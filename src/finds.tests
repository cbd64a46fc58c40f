import ./model { Ancestor }
import ./samples { filled_in, random_fossils, random_lineage, random_tree, tree_of }
import ./tree { Tree }

pub fn as_modeled(find: Find) -> Ancestor {
  Ancestor { creature: find.ancestor, heirs: tree.all_ids().filter(id => find.family[id]) }
}

fn lineage_on(whole: Tree, seed: u64) -> Lineage {
  random_lineage(whole, filled_in(random_fossils(seed), :absent), seed)
}

test "a find's family can have more in it than the fossils that were asked about" {
  whole = lineage_on(tree_of("***abc*de"), 1)
  expect as_modeled(last_common_ancestor(whole, [1, 0])).heirs == [0, 1]
  expect as_modeled(last_common_ancestor(whole, [2, 0])).heirs == [0, 1, 2]
  expect as_modeled(last_common_ancestor(whole, [2, 3])).heirs == [0, 1, 2, 3, 4]
  expect last_common_ancestor(whole, [2, 0]).ancestor == whole.creature([:upper])
}

test "any branch of any tree leads to the ancestor that the model finds" (real: u64, own: u64) {
  whole = lineage_on(random_tree(fossil_count, real), real)
  for branch in model.branches_of(random_tree(fossil_count, own)) {
    ids = model.tips(branch)
    expect as_modeled(last_common_ancestor(whole, ids)) == model.common_ancestor(whole, ids)
  }
}

test "a find doesn't say which way up the history is" (seed: u64, a: FossilId, b: FossilId) {
  whole = lineage_on(random_tree(fossil_count, seed), seed)
  turned = whole.arranged(whole.tree().fossils().reversed())
  expect last_common_ancestor(turned, [a, b]) == last_common_ancestor(whole, [a, b])
}
