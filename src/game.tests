import /test/fingerprint { describe, digest }
import ./fossil { Form }
import ./model
import ./samples { filled_in, random_fossils }

// Returns the hidden history of a game that's still being played.
pub fn secret_of(game: Game) -> History { game.truth }

// Gives a game another history, in which every trait that's still unknown has the form `unseen`.
// `seed` chooses its ancestors.
pub fn with_secret(game: Game, real: Tree, unseen: Form, seed: u64) -> Game {
  Game { ..game, truth: history.made_of(real, filled_in(game.fossils, unseen), seed) }
}

// Returns `game` with the first ancestor of `donor`.
pub fn with_founder_of(donor: Game, game: Game) -> Game {
  Game { ..game, truth: history.with_founder(game.truth, donor.truth.lineage.root()) }
}

pub fn with_tree(take game: Game, whole: Tree) -> Game {
  game.set_tree(whole)
  game
}

// Returns the game as it would be if the player had gone on to have these trees, each the best yet.
pub fn having_tried(game: Game, trees: List<Tree>) -> Game {
  tried = game.tried + trees.map(whole => Frozen.of(whole))
  Game { ..game, tried, best_at: tried.size - 1 }
}

fn damaged_ids(game: Game) -> List<FossilId> {
  tree.all_ids().filter(id => game.fossils[id].traits.has(none))
}

test "a new puzzle isn't won, and has more damaged fossils than digs" {
  game = Game.new(each(0, 1, 2, 3, 999_999, u64.max_value()))
  expect not game.is_winning() and game.revealed() is none
  expect damaged_ids(game).size == 6 and game.digs_left == 3
  expect game.fossils.sum(found => found.traits.count(form => form is none)) == 14
  expect game == Game.new(game.number)
}

// Returns, for each fossil and trait, whether it's unknown.
fn holes(fossils: Fossils) -> List<List<Bool>> {
  fossils.map(found => found.traits.map(form => form is none))
}

test "in any puzzle, six fossils have lost two or three traits each" (number: u64) {
  lost = holes(Game.new(number).fossils).map(row => row.count(is_lost => is_lost))
  expect lost.sorted() == [0, 0, 0, 0, 0, 0, 2, 2, 2, 2, 3, 3]
}

test "which traits are lost doesn't depend on what they were" (seed: u64, a: u64, b: u64) {
  patterns = [a, b].map(fossils_seed => {
    var rng = random.new(seed)
    holes(damaged(filled_in(random_fossils(fossils_seed), :absent), edit rng))
  })

  expect patterns[0] == patterns[1]
}

// People pass numbers on, so a change that deals other puzzles should be a deliberate one.
test "a number gives the puzzle that it gave before" {
  (number, layers, points) = each(
    (0, [4, 8, 3, 6, 7, 7, 3, 4, 3, 8, 6, 5], 57),
    (1, [4, 3, 6, 2, 7, 7, 8, 2, 6, 7, 5, 5], 58),
    (2, [4, 7, 6, 4, 2, 6, 8, 5, 3, 2, 4, 4], 52),
  )

  game = Game.new(u64(number))
  expect game.fossils.map(found => Int(found.layer)) == layers and game.target().points() == points
}

test "so do the first hundred, down to each trait and branch" {
  puzzles = List.filled_by(100, number => describe(number))
  expect digest(puzzles.join("\n")) == "62bc22b151177b5e"
}

test "puzzles 1 and 2 start with the scores that they had before" {
  expect Game.new(1).score().points() == 82
  expect Game.new(2).score() == Score { changes: 21, gaps: 21 }
}

// Returns every way to list these fossils from the oldest to the youngest.
fn orders_by_age(ids: [FossilId], fossils: Fossils) -> List<List<FossilId>> {
  if ids.is_empty() { return [[]] }
  oldest = ids.filter(id => ids.all(other => fossils[id].layer <= fossils[other].layer))
  oldest.flat_map(first => {
    orders_by_age(ids.filter(id => id != first), fossils).map(rest => [first] + rest)
  })
}

// Returns the tree on which the fossils branch off one at a time.
fn ladder_of(order: [FossilId]) -> Tree {
  if order is [id] { :tip(id) } else { :fork(:tip(order[0]), ladder_of(order[1..])) }
}

fn check_start_and_line_ups_lose(game: Game) {
  target = model.points(game.truth.tree, game.fossils)
  expect model.points(game.tree, game.fossils) > target
  for order in orders_by_age(tree.all_ids(), game.fossils) {
    expect model.points(ladder_of(order), game.fossils) > target
  }
}

test "neither the starting tree nor any line-up by age wins a new puzzle" (number: u64) {
  check_start_and_line_ups_lose(Game.new(number))
}

test "nor does a line-up that reorders the fossils of one layer" {
  check_start_and_line_ups_lose(Game.new(each(0, 2, 7, 11, 16, 21)))
}

fn check_one_move_loses(game: Game) {
  target = model.points(game.truth.tree, game.fossils)
  for moved in model.neighbors(game.tree) { expect model.points(moved, game.fossils) > target }
}

// Digs for each choice of fossils, in every order.
fn check_digs_alone_lose(game: Game) fails DigRefusal {
  expect model.points(game.tree, game.fossils) > model.points(game.truth.tree, game.fossils)
  if game.digs_left == 0 { return }
  for id in damaged_ids(game) {
    var next = copy game
    next.dig(id)
    check_digs_alone_lose(next)
  }
}

test "neither one move alone nor digs alone win a new puzzle" (number: u64) {
  game = Game.new(number)
  check_one_move_loses(game)
  check_digs_alone_lose(game)
}

test "numbers whose first deal is won by one move or by digs alone get a puzzle that isn't" {
  game = Game.new(each(278, 2377, 26_157, 211_324, 790_423, 871_286, 943_200))
  check_one_move_loses(game)
  check_digs_alone_lose(game)
  check_start_and_line_ups_lose(game)
}

test "numbers whose first deal is passed over keep the puzzle that they got instead" {
  (number, own, target) = each(
    (278, Score { changes: 21, gaps: 28 }, Score { changes: 13, gaps: 11 }),
    (26_157, Score { changes: 20, gaps: 22 }, Score { changes: 15, gaps: 13 }),
  )

  game = Game.new(u64(number))
  expect game.score() == own and game.target() == target
}

test "a puzzle is passed over if its starting tree wins" {
  game = Game.new(1)
  expect game.needs_thought() and not with_tree(game, game.truth.tree).needs_thought()
}

test "three digs show what really lived, and a fourth is refused" {
  var game = Game.new(1)
  ids = damaged_ids(game)
  for id in ids[..3] {
    game.dig(id)
    expect game.fossils[id] == game.truth.fossils[id]
  }

  expect game.dig(ids[3]) fails :no_digs_left
  expect damaged_ids(game) == ids[3..]
}

test "a dig that could show nothing isn't spent" {
  var game = Game.new(1)
  id = damaged_ids(game)[0]
  game.dig(id)
  expect game.dig(id) fails :nothing_missing
  expect game.digs_left == 2
}

test "searches are lettered in order, and come out of the same three as digs" {
  var game = Game.new(1)
  expect game.search([10, 11]) == :a and game.digs_left == 2
  game.dig(damaged_ids(game)[0])
  expect game.search([0, 5]) == :b and game.digs_left == 0
  expect game.finds.map(find => finds.as_modeled(find).heirs) == [[2, 4, 6, 8, 9, 10, 11], [0, 5]]
  expect game.search(tree.all_ids()) fails :no_digs_left
  expect game.dig(damaged_ids(game)[0]) fails :no_digs_left
}

test "a search is refused for the first reason that applies, and costs nothing" {
  var game = Game.new(1)
  _ = game.search([0, 5])
  _ = game.search([10, 11])
  before = game
  expect game.search([10]) fails :one_fossil
  expect game.search([5, 0]) fails :already_found(:a)
  expect game.search([9, 10, 11]) fails :already_found(:b)
  expect game == before

  expect game.search(tree.all_ids()) == :c
  expect game.search([10]) fails :no_digs_left
  expect game.search([5, 0]) fails :no_digs_left
}

test "a find changes no tree, fossil or score, and undo doesn't take it back" {
  start = Game.new(1)
  var game = copy start
  game.swap_sisters([])
  _ = game.search([0, 5])
  expect game.undo() and not game.undo()
  unsearched = having_tried(start, [start.tree.swapped([]), start.tree])
  expect game.finds.size == 1 and game == Game { ..unsearched, finds: game.finds, digs_left: 2 }
  expect game.score() == start.score() and game.target() == start.target()
}

test "undo takes back moves and swaps, but not digs" {
  var game = Game.new(1)
  start = game.tree
  game.move_branch([:upper, :upper], [:lower, :lower])
  game.dig(damaged_ids(game)[0])
  game.swap_sisters([])
  expect game.undo() and game.tree != start
  expect game.undo() and game.tree == start
  expect not game.undo() and game.digs_left == 2 and damaged_ids(game).size == 5
}

test "undo goes back through every tree of a long game" {
  var game = Game.new(1), trees = List<Tree>()
  for turn in 0..200 {
    trees.push(game.tree)
    tip = game.tree.route_to(turn % fossil_count) else panic("it isn't on the tree")
    if turn % 5 == 0 { game.swap_sisters(tip[..tip.size - 1]) } else { game.move_branch(tip, []) }
  }

  for _, earlier in reverse trees { expect game.undo() and game.tree == earlier }
  expect not game.undo()
}

test "the history wins after any number of digs, and is revealed at the end" {
  var game = Game.new(each(1, 2, 3))
  for id in damaged_ids(game)[..each(0..=3)] { game.dig(id) }
  game.tree = game.truth.tree.swapped([])
  game.finish()
  expect game.is_winning() and game.revealed() == game.truth
}

test "another tree wins on a tie, and loses by one point" {
  var game = Game.new(1), margins = Set<Int>()
  routes = game.truth.tree.routes()
  for from in routes {
    for to in routes.filter(route => not tree.is_within(route, from)) {
      game.tree = game.truth.tree.moved(from, to)
      if game.tree.families().sorted() == game.truth.tree.families().sorted() { continue }
      margin = game.score().points() - game.target().points()
      expect game.is_winning() == (margin <= 0)
      margins.add(margin)
    }
  }

  expect margins.has(0) and margins.has(1)
}

fn Game.move_at_random(edit self, edit rng: Rng) {
  routes = @tree.routes()
  from = routes[rng.between(1, routes.size - 1)]
  targets = routes.filter(to => not tree.is_within(to, from))
  @move_branch(from, targets[rng.below(targets.size)])
}

test "the best tree is the model's however the tree is changed, and after any digs" (number: u64) {
  var game = Game.new(number), rng = random.new(number)
  var had: List<Tree> = [game.tree]
  for _ in 0..40 {
    match rng.below(10) {
      0 => game.dig(rng.below(fossil_count)) catch _ {}
      1 | 2 => game.swap_sisters([])
      3..=5 => _ = game.undo()
      6 => _ = game.go_back()
      else => game.move_at_random(edit rng)
    }

    had.push(game.tree)
    best = model.best_of(had, game.fossils)
    expect game.tried[game.best_at].value == best

    (lowest, own) = (model.points(best, game.fossils), model.points(game.tree, game.fossils))
    expect game.better_score()?.points() == if lowest < own { some(lowest) } else { none }
  }
}
