import ./model
import ./samples { fossils_of, random_fossils, random_tree, tree_of }

test "fewer changes can cost longer gaps" {
  fossils = fossils_of("p-p-", "1256")
  by_shell = of(tree_of("**ac*bd"), fossils)
  by_layer = of(tree_of("*a*b*cd"), fossils)
  expect by_shell == Score { changes: 1, gaps: 9 } and by_shell.points() == 12
  expect by_layer == Score { changes: 2, gaps: 5 } and by_layer.points() == 11
}

test "every trait counts" {
  var fossils = fossils_of()
  for edit form in fossils[0].traits { form = some(:showy) }
  expect of(tree_of("*ab"), fossils).changes == 6
}

test "the score of a whole tree matches the model's" (seed: u64) {
  (whole, fossils) = (random_tree(tree.fossil_count, seed), random_fossils(seed))
  total = of(whole, fossils)
  expect total.changes == model.change_counts(whole, fossils).sum()
  expect total.gaps == model.gap_lengths(whole, fossils).sum()
  expect total.points() == model.points(whole, fossils)
}
