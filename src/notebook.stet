// The player's work on a puzzle: the fossils as they've seen them, and the trees that they've tried
// on those. The two are kept together because which tree is best depends on both.
import ./fossil { Fossil, Fossils }
import ./score { Score, is_as_good, points_of }
import ./tree { FossilId, Tree, is_complete }

pub type Notebook {
  pub readonly fossils: Fossils,
  pub readonly tree: Tree,

  // The trees that undo goes back to, with the latest last.
  earlier: List<Tree> = [],

  // Every tree that the player has had, in order, since a dig can make any of them the best.
  // They're frozen, as the game is copied for each key.
  tried: List<Frozen<Tree>>,

  // Where the best tree is in `tried`. It's kept so that a key needn't score them all.
  best_at: Size = 0,
}
  claim is_complete(@tree)
  claim every past in @earlier { is_complete(past) }
  claim every past in @tried { is_complete(past) }
  claim is_best(@tried, @best_at, @fossils) and @tried[@tried.size - 1] == @tree

// Whether no tree scores lower than the one at `best_at`, and no later one scores as low.
spec fn is_best(trees: [Frozen<Tree>], best_at: Int, fossils: Fossils) -> Bool {
  0 <= best_at < trees.size and every at in 0..trees.size {
    (best, other) = (points_of(trees[best_at], fossils), points_of(trees[at], fossils))
    if at <= best_at { best <= other } else { best < other }
  }
}

pub spec fn best_tree(notes: Notebook) -> Tree { notes.tried[notes.best_at] }

// Whether `later` remembers every tree that `before` did, and at most its own besides.
pub spec fn keeps_trees(before: Notebook, later: Notebook) -> Bool {
  later.tried == before.tried or later.tried == before.tried + [Frozen.of(later.tree)]
}

// Whether a notebook has had no tree but this one, and has nothing to undo.
pub spec fn has_only(notes: Notebook, start: Tree) -> Bool {
  notes.tree == start
    and notes.earlier.is_empty()
    and notes.tried == [Frozen.of(start)]
    and notes.best_at == 0
}

pub fn Notebook.new(start: Tree, fossils: Fossils) -> Notebook {
  proved require is_complete(start)

  Notebook { fossils, tree: start, tried: [Frozen.of(start)] }
}

// Whether the tree has ever been changed. Each change adds to `tried`, which begins with just the
// starting tree, and undo takes nothing out of it.
pub fn Notebook.has_been_rearranged(self) -> Bool { @tried.size > 1 }

pub fn Notebook.score(self) -> Score { score.of(@tree, @fossils) }

// Returns the score of the best tree, or none if the one that the player has is level with it.
pub fn Notebook.better_score(self) -> Score? {
  claim (result is none)
    == every past in @tried { points_of(@tree, @fossils) <= points_of(past, @fossils) }

  best = score.of(@tried[@best_at], @fossils)
  if best.points() < @score().points() { best } else { none }
}

// Changes the tree in a way that undo can take back.
pub fn Notebook.change_to(edit self, take next: Tree) {
  proved require is_complete(next)

  @earlier.push(@tree)
  @set_tree(next)
}

// Brings back the best tree, and returns false if the one that the player has is level with it.
pub fn Notebook.go_back(edit self) -> Bool {
  claim result == ((old self).better_score() is not none)
  claim @tree == best_tree(old self) and @fossils == (old self).fossils
  claim if result { @earlier == (old self).earlier + [(old self).tree] } else { self == old self }

  if @better_score() is none { return false }
  @change_to(@tried[@best_at])
  true
}

// Takes back the last change to the tree, and returns false if there's none.
pub fn Notebook.undo(edit self) -> Bool {
  previous = @earlier.pop() else return false
  @set_tree(previous)
  true
}

fn Notebook.set_tree(edit self, take next: Tree) {
  proved require is_complete(next)

  if is_as_good(next, @tried[@best_at], @fossils) { @best_at = @tried.size }
  @tried.push(Frozen.of(next))
  @tree = next
}

// Puts a better specimen in a fossil's place, and scores every tree again.
pub fn Notebook.fill_in(edit self, id: FossilId, specimen: Fossil) {
  @fossils[id] = specimen
  @best_at = find_best(@tried, @fossils)
}

// Returns the position of the tree with the lowest score, and in a tie the last.
fn find_best(trees: [Frozen<Tree>], fossils: Fossils) -> Size {
  require not trees.is_empty()
  claim is_best(trees, result, fossils)

  var best_at = 0
  for at, next in trees {
    if is_as_good(next, trees[best_at], fossils) { best_at = at }
  }

  best_at
}
