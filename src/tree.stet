// A family tree of fossils, and the two ways to rearrange one.

pub const fossil_count = 12

pub type FossilId = Int where 0 <= it < fossil_count

// Fossils are only ever at the tips, and a fork is an ancestor that was never found.
pub type Tree = tip(FossilId) | fork(Tree, Tree)

// A branch is named by its route, which is the side to take at each fork from the root.
pub type Side = upper | lower

// How many times a fossil is on a tree.
pub spec fn copies(tree: Tree, id: FossilId) -> Int {
  claim result >= 0

  match tree {
    :tip(found) => if found == id { 1 } else { 0 }
    :fork(upper, lower) => copies(upper, id) + copies(lower, id)
  }
}

// Whether two trees differ only by swaps of sister branches.
pub spec fn is_same_family(a: Tree, b: Tree) -> Bool {
  match a {
    :tip(_) => a == b
    :fork(a_upper, a_lower) => b is :fork(b_upper, b_lower)
      and ((is_same_family(a_upper, b_upper) and is_same_family(a_lower, b_lower))
        or (is_same_family(a_upper, b_lower) and is_same_family(a_lower, b_upper)))
  }
}

pub proof fn is_own_family(tree: Tree) { claim is_same_family(tree, tree) }

// Whether a route leads to a branch of the tree.
pub spec fn has_route(tree: Tree, route: [Side]) -> Bool {
  [side, ..] = route else return true
  tree is :fork(upper, lower)
    and if side is :upper { has_route(upper, route[1..]) } else { has_route(lower, route[1..]) }
}

// Returns the fossils from top to bottom.
pub fn Tree.fossils(self) -> List<FossilId> {
  claim every id: FossilId { result.count_of(id) == copies(self, id) }

  match self {
    :tip(id) => [id]
    :fork(upper, lower) => upper.fossils() + lower.fossils()
  }
}

pub fn Tree.branch(self, route: [Side]) -> Tree {
  [side, ..] = route else return self
  :fork(upper, lower) = self else panic("the route goes past a tip")
  if side is :upper { upper.branch(route[1..]) } else { lower.branch(route[1..]) }
}

// Returns none if the fossil isn't on this tree.
pub fn Tree.route_to(self, id: FossilId) -> List<Side>? {
  match self {
    :tip(found) => if found == id { List<Side>() } else { none }
    :fork(upper, lower) => {
      if upper.route_to(id) is some(rest) { return [Side.upper] + rest }
      [Side.lower] + (try lower.route_to(id))
    }
  }
}

// Whether the branch at `inner` is part of the one at `outer`, or is all of it.
pub fn is_within(inner: [Side], outer: [Side]) -> Bool {
  outer.size <= inner.size and inner[..outer.size] == outer
}

// Swaps the two sister branches of the fork at `route`.
pub fn Tree.swapped(self, route: [Side]) -> Tree {
  claim is_same_family(self, result)
  claim every id: FossilId { copies(result, id) == copies(self, id) }

  :fork(upper, lower) = self else panic("the route doesn't lead to a fork")

  // The side that the route passes by is left as it was.
  proof is_own_family(upper)
  proof is_own_family(lower)
  match route.first() {
    none => :fork(lower, upper)
    some(:upper) => :fork(upper.swapped(route[1..]), lower)
    some(:lower) => :fork(upper, lower.swapped(route[1..]))
  }
}

// Cuts off the branch at `from`, and makes it the sister of what's left of the branch at `to`.
pub fn Tree.moved(self, from: [Side], to: [Side]) -> Tree {
  require not is_within(to, from)
  claim has_route(self, from) and has_route(self, to)
  claim every id: FossilId { copies(result, id) == copies(self, id) }

  if to.is_empty() {
    (rest, cutting) = @cut(from)
    return :fork(rest, cutting)
  }

  (near, far) = @children(from[0])
  if from[0] == to[0] { return join(from[0], near.moved(from[1..], to[1..]), far) }
  if from.size == 1 { return far.grafted(to[1..], near) }

  (rest, cutting) = near.cut(from[1..])
  join(from[0], rest, far.grafted(to[1..], cutting))
}

// Returns the tree without the branch at `route`, and then that branch.
fn Tree.cut(self, route: [Side]) -> (Tree, Tree) {
  require not route.is_empty()
  claim has_route(self, route)
  claim every id: FossilId {
    copies(result.0, id) + copies(result.1, id) == copies(self, id)
  }

  (near, far) = @children(route[0])
  if route.size == 1 { return (far, near) }

  (rest, cutting) = near.cut(route[1..])
  (join(route[0], rest, far), cutting)
}

fn Tree.grafted(self, route: [Side], cutting: Tree) -> Tree {
  claim has_route(self, route)
  claim every id: FossilId { copies(result, id) == copies(self, id) + copies(cutting, id) }

  [side, ..] = route else return :fork(self, copy cutting)
  (near, far) = @children(side)
  join(side, near.grafted(route[1..], cutting), far)
}

// Returns the branch on this side of a fork, and then its sister.
fn Tree.children(self, side: Side) -> (Tree, Tree) {
  :fork(upper, lower) = self else panic("the route goes past a tip")
  if side is :upper { (upper, lower) } else { (lower, upper) }
}

// Undoes `children`.
fn join(side: Side, near: Tree, far: Tree) -> Tree {
  if side is :upper { :fork(near, far) } else { :fork(far, near) }
}

// Returns the route to every branch, each before those inside it.
pub fn Tree.routes(self) -> List<List<Side>> {
  claim every route: List<Side> {
    if has_route(self, route) { result.has(route) }
  }

  var routes: List<List<Side>> = [[]]
  if self is :fork(upper, lower) {
    for route in upper.routes() { routes.push([Side.upper] + route) }
    for route in lower.routes() { routes.push([Side.lower] + route) }
  }

  routes
}

// Returns the fossils that descend from each fork but the root, with each family in order of id.
pub fn Tree.families(self) -> List<List<FossilId>> {
  @routes()[1..].map(route => @branch(route).fossils().sorted()).filter(family => family.size > 1)
}

// Whether a tree has every fossil exactly once.
pub spec fn is_complete(tree: Tree) -> Bool {
  every id: FossilId { copies(tree, id) == 1 }
}

pub fn all_ids() -> List<FossilId> {
  claim every id: FossilId { result.count_of(id) == 1 }

  [0, 1, 2, 3, 4, 5, 6, 7, 8, 9, 10, 11]
}
