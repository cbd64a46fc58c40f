import ./samples { random_tree }

test "the same family is drawn the same way up" (seed: u64, at: u8) {
  whole = random_tree(tree.fossil_count, seed)
  forks = whole.routes().filter(route => whole.branch(route) is :fork(_, _))
  expect arranged(whole.swapped(forks[at % forks.size]), whole.fossils()) == whole
}
