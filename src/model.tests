// Slow, plain versions of the rules, for tests to compare with. They share only types with the
// program, so that one slip can't change both.
import ./fossil { Form, Fossils }
import ./lineage { Creature, Lineage }
import ./tree { FossilId, Tree }

// Returns the fossils from top to bottom.
pub fn tips(whole: Tree) -> List<FossilId> {
  match whole {
    :tip(id) => [id]
    :fork(upper, lower) => tips(upper) + tips(lower)
  }
}

// Returns every branch, each before those inside it.
pub fn branches_of(whole: Tree) -> List<Tree> {
  var found: List<Tree> = [whole]
  if whole is :fork(upper, lower) { found += branches_of(upper) + branches_of(lower) }
  found
}

// Returns the fossils below each fork but the root, in an order that no swap changes.
pub fn family_list(whole: Tree) -> List<List<FossilId>> {
  forks = branches_of(whole)[1..].filter(branch => branch is :fork(_, _))
  forks.map(branch => tips(branch).sorted()).sorted()
}

const impossible = 1000

// Returns, for each form that the root might have, the fewest changes below it (Sankoff's method).
fn costs(whole: Tree, fossils: Fossils, trait_at: Int) -> List<Int> {
  match whole {
    :tip(id) => {
      known = fossils[id].traits[trait_at]
      Form.all.map(form => if known is none or known == form { 0 } else { impossible })
    }
    :fork(upper, lower) => {
      (a, b) = (costs(upper, fossils, trait_at), costs(lower, fossils, trait_at))
      List.filled_by(3, form => min(a[form], least(a) + 1) + min(b[form], least(b) + 1))
    }
  }
}

fn least(numbers: [Int]) -> Int { numbers.min() else panic("there are no numbers") }

// Returns the fewest changes of each trait.
pub fn change_counts(whole: Tree, fossils: Fossils) -> List<Int> {
  List.filled_by(6, trait_at => least(costs(whole, fossils, trait_at)))
}

pub fn oldest_of(branch: Tree, fossils: Fossils) -> FossilId {
  tips(branch).min_by(id => (fossils[id].layer, id)) else panic("a branch has a tip")
}

// Returns, by id, how long each lineage went unseen. At each fork the younger side has to wait, and
// the wait is put down to its oldest fossil.
pub fn gap_lengths(whole: Tree, fossils: Fossils) -> List<Int> {
  var lengths = List.filled(12, 0)
  for branch in branches_of(whole) {
    :fork(upper, lower) = branch else continue
    start = fossils[oldest_of(branch, fossils)].layer
    for id in [oldest_of(upper, fossils), oldest_of(lower, fossils)] {
      lengths[id] += fossils[id].layer - start
    }
  }

  lengths
}

pub fn points(whole: Tree, fossils: Fossils) -> Int {
  3 * change_counts(whole, fossils).sum() + gap_lengths(whole, fossils).sum()
}

// Of the trees that a player has had, returns the last of those with the lowest score.
pub fn best_of(had: [Tree], fossils: Fossils) -> Tree {
  lowest = least(had.map(whole => points(whole, fossils)))
  had.last_where(whole => points(whole, fossils) == lowest) else panic("one has the lowest")
}

// Returns none if nothing is left.
fn without(whole: Tree, cutting: Tree) -> Tree? {
  if whole == cutting { return none }
  :fork(upper, lower) = whole else return whole
  a = without(upper, cutting) else return lower
  b = without(lower, cutting) else return upper
  Tree.fork(a, b)
}

fn with_sister(whole: Tree, sister: Tree, cutting: Tree) -> Tree {
  if whole == sister { return :fork(whole, cutting) }
  :fork(upper, lower) = whole else return whole
  :fork(with_sister(upper, sister, cutting), with_sister(lower, sister, cutting))
}

// Cuts a branch off, and hangs it below what's left of `target`. It's none if nothing is left.
pub fn after_move(whole: Tree, cutting: Tree, target: Tree) -> Tree? {
  if tips(target).all(id => tips(cutting).has(id)) { return none }
  with_sister(try without(whole, cutting), try without(target, cutting), cutting)
}

// Returns every tree that's one move away.
pub fn neighbors(whole: Tree) -> List<Tree> {
  all = branches_of(whole)
  all.flat_map(cutting => all.filter_map(target => after_move(whole, cutting, target)))
}

// Returns each creature that lived, with the fossils that descend from it in order of id.
fn creatures_in(family: Lineage) -> List<(List<FossilId>, Creature)> {
  match family {
    :tip(creature, id) => [([id], creature)]
    :fork(ancestor, upper, lower) => {
      (a, b) = (creatures_in(upper), creatures_in(lower))
      [((a[0].0 + b[0].0).sorted(), ancestor)] + a + b
    }
  }
}

// Returns the creature that left just the fossils on this branch, whichever way up it's drawn.
pub fn creature_of(family: Lineage, branch: Tree) -> Creature {
  ids = tips(branch).sorted()
  (creatures_in(family).first_where(((heirs, _)) => heirs == ids) else panic("it never lived")).1
}

// A creature that lived, and the fossils that descend from it in order of id.
pub data Ancestor { creature: Creature, heirs: List<FossilId> }

// Of the creatures that left all of these fossils, the last is the one that left the fewest others.
pub fn common_ancestor(family: Lineage, ids: [FossilId]) -> Ancestor {
  common = creatures_in(family).filter(((heirs, _)) => ids.all(id => heirs.has(id)))
  (heirs, creature) = common.min_by(((others, _)) => others.size) else panic("they're unrelated")
  Ancestor { creature, heirs }
}

// Returns the letter of the find at this position.
pub fn letter(at: Int) -> Text { "{Char(u8('A' + at))}" }

// Returns the letter that a branch has to carry, or else nothing.
pub fn letter_for(branch: Tree, found: [Ancestor]) -> Text {
  letter(found.find_where(find => find.heirs == tips(branch).sorted()) else return "")
}
