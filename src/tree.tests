import ./model
import ./samples { random_tree, tree_of }

test "a swap turns over just the fork that it names" {
  expect tree_of("**ab*cd").swapped([]) == tree_of("**cd*ab")
  expect tree_of("**ab*cd").swapped([:lower]) == tree_of("**ab*dc")
}

test "a branch moves to a cousin, to an ancestor or into its sister" {
  tree = tree_of("***abc*de")
  expect tree.moved([:upper, :upper], [:lower, :upper]) == tree_of("*c**d*abe")
  expect tree.moved([:upper, :upper, :lower], []) == tree_of("***ac*deb")
  expect tree.moved([:lower], [:upper, :lower]) == tree_of("**ab*c*de")
}

test "a route leads to its fossil" (seed: u64, id: FossilId) {
  tree = random_tree(fossil_count, seed)
  expect tree.route_to(id) is some(route) and tree.branch(route) == :tip(id)
  expect tree_of("*ab").route_to(2) is none
}

test "a moved branch is whole, and is the sister of its destination" (seed: u64, a: u8, b: u8) {
  tree = random_tree(fossil_count, seed)
  routes = tree.routes()
  expect routes.size == 2 * fossil_count - 1
  (from, to) = (routes[a % routes.size], routes[b % routes.size])
  if is_within(to, from) { return }

  cutting = tree.branch(from)
  destination = tree.branch(to).fossils().filter(id => not cutting.fossils().has(id))
  after = tree.moved(from, to)
  expect after.fossils().sorted() == tree.fossils().sorted()
  expect after.routes().any(route => {
    after.branch(route) is :fork(upper, lower)
      and upper.fossils() == destination
      and lower == cutting
  })
}

test "every move matches the model's, and so leaves the other branches alone" (seed: u64) {
  tree = random_tree(7, seed)
  expect tree.routes().map(route => tree.branch(route)) == model.branches_of(tree)
  for from in tree.routes() {
    for to in tree.routes() {
      moved = if is_within(to, from) { none } else { some(tree.moved(from, to)) }
      expect moved == model.after_move(tree, tree.branch(from), tree.branch(to))
    }
  }
}

test "a family is the fossils below a fork, other than the root" {
  expect tree_of("**c*ba*de").families() == [[0, 1, 2], [0, 1], [3, 4]]
}
