import ./samples { fossils_of, random_fossils, random_tree, tree_of }
import ./score

test "a trait that sisters share changed on their ancestor's branch" {
  ancestry = Ancestry.guessed(tree_of("*a*b*cd"), fossils_of("--ss"))
  expect ancestry.form([:lower], :shell) == :absent
  expect ancestry.changed([:lower, :lower]) == [:shell]
  expect ancestry.changed([:lower, :lower, :upper]).is_empty()
}

test "the changes and the gaps on the branches add up to the counts" (seed: u64) {
  (whole, fossils) = (random_tree(tree.fossil_count, seed), random_fossils(seed))
  ancestry = Ancestry.guessed(whole, fossils)
  expect whole.routes().sum(route => ancestry.changed(route).size)
    == score.of(whole, fossils).changes
  expect whole.routes().sum(route => ancestry.gap(route)) == score.of(whole, fossils).gaps
}
