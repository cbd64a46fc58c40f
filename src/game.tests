import random
import ./fossil { Form }
import ./model
import ./samples { filled_in }

// Returns the hidden history of a game that's still being played.
pub fn secret_of(game: Game) -> History { game.truth }

// Gives a game another history, in which every trait that's still unknown has the form `unseen`.
// `seed` chooses its ancestors.
pub fn with_secret(game: Game, real: Tree, unseen: Form, seed: u64) -> Game {
  Game { ..game, truth: history.made_of(real, filled_in(game.fossils(), unseen), seed) }
}

// Returns `game` with the first ancestor of `donor`.
pub fn with_founder_of(donor: Game, game: Game) -> Game {
  Game { ..game, truth: history.with_founder(game.truth, donor.truth.lineage.root()) }
}

pub fn with_tree(take game: Game, whole: Tree) -> Game {
  game.notebook.change_to(whole)
  game
}

// Returns the game as it would be if the player had gone on to have these trees, each the best yet.
pub fn having_tried(game: Game, trees: List<Tree>) -> Game {
  Game { ..game, notebook: notebook.having_tried(game.notebook, trees) }
}

fn damaged_ids(game: Game) -> List<FossilId> {
  tree.all_ids().filter(id => game.fossils()[id].traits.has(none))
}

test "three digs show what really lived, and a fourth is refused" {
  var game = Game.new(1)
  ids = damaged_ids(game)
  for id in ids[..3] {
    game.dig(id)
    expect game.fossils()[id] == game.truth.fossils[id]
  }

  expect game.dig(ids[3]) fails :no_digs_left
  expect damaged_ids(game) == ids[3..]
}

test "a dig that could show nothing isn't spent" {
  var game = Game.new(1)
  id = damaged_ids(game)[0]
  game.dig(id)
  expect game.dig(id) fails :nothing_missing
  expect game.digs_left == 2
}

test "searches are lettered in order, and come out of the same three as digs" {
  var game = Game.new(1)
  expect game.search([10, 11]) == :a and game.digs_left == 2
  game.dig(damaged_ids(game)[0])
  expect game.search([0, 5]) == :b and game.digs_left == 0
  expect game.finds.map(find => finds.as_modeled(find).heirs) == [[2, 4, 6, 8, 9, 10, 11], [0, 5]]
  expect game.search(tree.all_ids()) fails :no_digs_left
  expect game.dig(damaged_ids(game)[0]) fails :no_digs_left
}

test "a search is refused for the first reason that applies, and costs nothing" {
  var game = Game.new(1)
  _ = game.search([0, 5])
  _ = game.search([10, 11])
  before = game
  expect game.search([10]) fails :one_fossil
  expect game.search([5, 0]) fails :already_found(:a)
  expect game.search([9, 10, 11]) fails :already_found(:b)
  expect game == before

  expect game.search(tree.all_ids()) == :c
  expect game.search([10]) fails :no_digs_left
  expect game.search([5, 0]) fails :no_digs_left
}

test "a find changes no tree, fossil or score, and undo doesn't take it back" {
  start = Game.new(1)
  var game = copy start
  game.swap_sisters([])
  _ = game.search([0, 5])
  expect game.undo() and not game.undo()
  unsearched = having_tried(start, [start.tree().swapped([]), start.tree()])
  expect game.finds.size == 1 and game == Game { ..unsearched, finds: game.finds, digs_left: 2 }
  expect game.score() == start.score() and game.target() == start.target()
}

test "undo takes back moves and swaps, but not digs" {
  var game = Game.new(1)
  start = copy game.tree()
  game.move_branch([:upper, :upper], [:lower, :lower])
  game.dig(damaged_ids(game)[0])
  game.swap_sisters([])
  expect game.undo() and game.tree() != start
  expect game.undo() and game.tree() == start
  expect not game.undo() and game.digs_left == 2 and damaged_ids(game).size == 5
}

test "undo goes back through every tree of a long game" {
  var game = Game.new(1), trees = List<Tree>()
  for turn in 0..200 {
    trees.push(game.tree())
    tip = game.tree().route_to(turn % fossil_count) else panic("it isn't on the tree")
    if turn % 5 == 0 { game.swap_sisters(tip[..tip.size - 1]) } else { game.move_branch(tip, []) }
  }

  for _, earlier in reverse trees { expect game.undo() and game.tree() == earlier }
  expect not game.undo()
}

test "the history wins after any number of digs, and is revealed at the end" {
  var game = Game.new(each(1, 2, 3))
  for id in damaged_ids(game)[..each(0..=3)] { game.dig(id) }
  game.notebook.change_to(game.truth.tree.swapped([]))
  game.finish()
  expect game.is_winning() and game.revealed() == game.truth
}

test "another tree wins on a tie, and loses by one point" {
  var game = Game.new(1), margins = Set<Int>()
  routes = game.truth.tree.routes()
  for from in routes {
    for to in routes.filter(route => not tree.is_within(route, from)) {
      game.notebook.change_to(game.truth.tree.moved(from, to))
      if game.tree().families().sorted() == game.truth.tree.families().sorted() { continue }
      margin = game.score().points() - game.target().points()
      expect game.is_winning() == (margin <= 0)
      margins.add(margin)
    }
  }

  expect margins.has(0) and margins.has(1)
}

fn Game.move_at_random(edit self, edit rng: Rng) {
  routes = @tree().routes()
  from = routes[rng.between(1, routes.size - 1)]
  targets = routes.filter(to => not tree.is_within(to, from))
  @move_branch(from, targets[rng.below(targets.size)])
}

test "the best tree is the model's however the tree is changed, and after any digs" (number: u64) {
  var game = Game.new(number), rng = random.new(number)
  var had: List<Tree> = [game.tree()]
  for _ in 0..40 {
    match rng.below(10) {
      0 => game.dig(rng.below(fossil_count)) catch _ {}
      1 | 2 => game.swap_sisters([])
      3..=5 => _ = game.undo()
      6 => _ = game.go_back()
      else => game.move_at_random(edit rng)
    }

    had.push(game.tree())
    best = model.best_of(had, game.fossils())
    expect notebook.kept_best(game.notebook) == best

    (lowest, own) = (model.points(best, game.fossils()), model.points(game.tree(), game.fossils()))
    expect game.better_score()?.points() == if lowest < own { some(lowest) } else { none }
  }
}
