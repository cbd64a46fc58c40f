// A tree's score, which weighs its changes against its gaps. Lower is better.
import ./changes
import ./fossil { Fossils, Trait }
import ./gaps
import ./tree { Side, Tree, is_same_family, is_within }

pub const points_per_change = 3

pub data Score { changes: Int, gaps: Int }

pub fn Score.points(self) -> Int {
  claim result == 3 * @changes + @gaps

  points_per_change * @changes + @gaps
}

// The points of a tree's score, in a form that claims can use.
pub spec fn points_of(tree: Tree, fossils: Fossils) -> Int {
  3 * Trait.all.sum(part => changes.fitch(tree, fossils, part).count)
    + gaps.unseen_time(gaps.latest_dating(tree, fossils))
}

pub fn of(tree: Tree, fossils: Fossils) -> Score {
  // Traits evolve independently, so the fewest changes in all is the sum of each one's fewest.
  claim result.changes == Trait.all.sum(part => changes.fitch(tree, fossils, part).count)
  claim result.gaps == gaps.unseen_time(gaps.latest_dating(tree, fossils))
  claim 3 * result.changes + result.gaps == points_of(tree, fossils)

  Score {
    changes: Trait.all.sum(part => changes.fewest(tree, fossils, part)),
    gaps: gaps.shortest(tree, fossils),
  }
}

pub fn is_as_good(a: Tree, b: Tree, fossils: Fossils) -> Bool {
  claim result == (points_of(a, fossils) <= points_of(b, fossils))

  of(a, fossils).points() <= of(b, fossils).points()
}

// Whether moving one branch can bring a tree down to this many points, or fewer.
pub fn one_move_reaches(points: Int, tree: Tree, fossils: Fossils) -> Bool {
  claim result or every from: List<Side>, to: List<Side> {
    if not is_within(to, from) and tree.moved(from, to) returns next {
      points_of(next, fossils) > points
    }
  }

  routes = tree.routes()
  routes.any(from => routes.any(to => {
    not is_within(to, from) and of(tree.moved(from, to), fossils).points() <= points
  }))
}

pub proof fn a_swap_never_changes_a_score(tree: Tree, route: [Side], fossils: Fossils) {
  claim if tree.swapped(route) returns after { of(after, fossils) == of(tree, fossils) }

  if tree.swapped(route) returns after { order_is_ignored(tree, after, fossils) }
}

// This covers any number of swaps.
pub proof fn order_is_ignored(a: Tree, b: Tree, fossils: Fossils) {
  require is_same_family(a, b)
  claim of(a, fossils) == of(b, fossils)

  prove every part: Trait {
    changes.fitch(a, fossils, part) == changes.fitch(b, fossils, part)
  } by {
    same_changes(a, b, fossils, part)
  }

  same_gaps(a, b, fossils)
}

proof fn same_changes(a: Tree, b: Tree, fossils: Fossils, part: Trait) {
  require is_same_family(a, b)
  claim changes.fitch(a, fossils, part) == changes.fitch(b, fossils, part)

  if a is :fork(a_upper, a_lower) and b is :fork(b_upper, b_lower) {
    if is_same_family(a_upper, b_upper) and is_same_family(a_lower, b_lower) {
      same_changes(a_upper, b_upper, fossils, part)
      same_changes(a_lower, b_lower, fossils, part)
    } else {
      same_changes(a_upper, b_lower, fossils, part)
      same_changes(a_lower, b_upper, fossils, part)
    }
  }
}

proof fn same_gaps(a: Tree, b: Tree, fossils: Fossils) {
  require is_same_family(a, b)

  spec a_dating = gaps.latest_dating(a, fossils)
  spec b_dating = gaps.latest_dating(b, fossils)
  claim gaps.date_of(a_dating) == gaps.date_of(b_dating)
  claim gaps.unseen_time(a_dating) == gaps.unseen_time(b_dating)

  if a is :fork(a_upper, a_lower) and b is :fork(b_upper, b_lower) {
    if is_same_family(a_upper, b_upper) and is_same_family(a_lower, b_lower) {
      same_gaps(a_upper, b_upper, fossils)
      same_gaps(a_lower, b_lower, fossils)
    } else {
      same_gaps(a_upper, b_lower, fossils)
      same_gaps(a_lower, b_upper, fossils)
    }
  }
}
