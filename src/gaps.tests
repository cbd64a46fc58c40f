import ./samples { fossils_of, random_fossils, random_tree, tree_of }
import ./tree { fossil_count }

fn gap_of(tree: Str, layers: Str) -> Int { shortest(tree_of(tree), fossils_of(layers: layers)) }

test "a young fossil beside an old one needs a long gap" {
  expect gap_of("*a*b*cd", "1278") == 7
  expect gap_of("**ad*bc", "1278") == 13
  expect gap_of("**ab*cd", "5555") == 0
}

fn latest_starts(tree: Tree, fossils: Fossils) -> List<Layer> {
  lineage_starts(tree, fossils, route => fossils[oldest(tree.branch(route), fossils)].layer)
}

test "a branch's gap belongs to its oldest fossil" {
  starts = latest_starts(tree_of("**ab*cd"), fossils_of(layers: "1278"))
  expect starts[..4] == [1, 1, 1, 7]
}

test "the fossils' gaps add up to the count, and a swap moves none of them" (seed: u64, at: u8) {
  (tree, fossils) = (random_tree(fossil_count, seed), random_fossils(seed))
  starts = latest_starts(tree, fossils)
  expect fossils.sum(found => Int(found.layer)) - starts.sum(start => Int(start))
    == shortest(tree, fossils)

  forks = tree.routes().filter(route => tree.branch(route) is :fork(_, _))
  expect latest_starts(tree.swapped(forks[at % forks.size]), fossils) == starts
}
