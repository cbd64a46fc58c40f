import /test/fingerprint { describe, digest }
import ./model
import ./samples { filled_in, random_fossils }

fn dealt_history(number: Int) -> History { Game.new(u64(number)).truth }

test "a history leaves a dozen different fossils, each with a name and every trait" {
  truth = dealt_history(each(0..10))
  expect truth.tree.fossils().sorted() == tree.all_ids()
  expect Set.of(truth.fossils.map(found => found.name)).size == 12
  expect Set.of(truth.fossils.map(found => found.traits)).size == 12
  expect truth.fossils.all(found => found.traits.all(form => form is not none))
}

test "a seed always gives the same history, and another seed gives another" {
  expect dealt_history(1) == dealt_history(1) and dealt_history(1).tree != dealt_history(2).tree
}

test "a history that one move would improve is passed over" {
  truth = dealt_history(3)
  youngest = truth.fossils.find_max_by(found => found.layer) else panic("there are no fossils")
  route = truth.tree.route_to(youngest) else panic("it isn't on the tree")
  expect not is_hard_to_beat(history.made_of(truth.tree.moved(route, []), truth.fossils, 0))
}

test "no two fossils are alike, and no single move improves on a history" (seed: u32) {
  truth = dealt_history(seed)
  expect Set.of(truth.fossils.map(found => found.traits)).size == 12

  points = model.points(truth.tree, truth.fossils)
  for moved in model.neighbors(truth.tree) { expect model.points(moved, truth.fossils) >= points }
}

test "a new puzzle isn't won, and has more damaged fossils than digs" {
  game = Game.new(each(0, 1, 2, 3, 999_999, u64.max_value()))
  expect not game.is_winning() and game.revealed() is none
  expect damaged_ids(game).size == 6 and game.digs_left == 3
  expect game.fossils().sum(found => found.traits.count(form => form is none)) == 14
  expect game == Game.new(game.number)
}

// Returns, for each fossil and trait, whether it's unknown.
fn holes(fossils: Fossils) -> List<List<Bool>> {
  fossils.map(found => found.traits.map(form => form is none))
}

test "in any puzzle, six fossils have lost two or three traits each" (number: u64) {
  lost = holes(Game.new(number).fossils()).map(row => row.count(is_lost => is_lost))
  expect lost.sorted() == [0, 0, 0, 0, 0, 0, 2, 2, 2, 2, 3, 3]
}

test "which traits are lost doesn't depend on what they were" (seed: u64, a: u64, b: u64) {
  patterns = [a, b].map(fossils_seed => {
    var rng = random.new(seed)
    holes(damaged(filled_in(random_fossils(fossils_seed), :absent), edit rng))
  })

  expect patterns[0] == patterns[1]
}

// People pass numbers on, so a change that deals other puzzles should be a deliberate one.
test "a number gives the puzzle that it gave before" {
  (number, layers, points) = each(
    (0, [4, 8, 3, 6, 7, 7, 3, 4, 3, 8, 6, 5], 57),
    (1, [4, 3, 6, 2, 7, 7, 8, 2, 6, 7, 5, 5], 58),
    (2, [4, 7, 6, 4, 2, 6, 8, 5, 3, 2, 4, 4], 52),
  )

  game = Game.new(u64(number))
  expect game.fossils().map(found => Int(found.layer)) == layers
    and game.target().points() == points
}

test "so do the first hundred, down to each trait and branch" {
  puzzles = List.filled_by(100, number => describe(number))
  expect digest(puzzles.join("\n")) == "62bc22b151177b5e"
}

test "puzzles 1 and 2 start with the scores that they had before" {
  expect Game.new(1).score().points() == 82
  expect Game.new(2).score() == Score { changes: 21, gaps: 21 }
}

// Returns every way to list these fossils from the oldest to the youngest.
fn orders_by_age(ids: [FossilId], fossils: Fossils) -> List<List<FossilId>> {
  if ids.is_empty() { return [[]] }
  oldest = ids.filter(id => ids.all(other => fossils[id].layer <= fossils[other].layer))
  oldest.flat_map(first => {
    orders_by_age(ids.filter(id => id != first), fossils).map(rest => [first] + rest)
  })
}

// Returns the tree on which the fossils branch off one at a time.
fn ladder_of(order: [FossilId]) -> Tree {
  if order is [id] { :tip(id) } else { :fork(:tip(order[0]), ladder_of(order[1..])) }
}

fn check_start_and_line_ups_lose(game: Game) {
  target = model.points(game.truth.tree, game.fossils())
  expect model.points(game.tree(), game.fossils()) > target
  for order in orders_by_age(tree.all_ids(), game.fossils()) {
    expect model.points(ladder_of(order), game.fossils()) > target
  }
}

test "neither the starting tree nor any line-up by age wins a new puzzle" (number: u64) {
  check_start_and_line_ups_lose(Game.new(number))
}

test "nor does a line-up that reorders the fossils of one layer" {
  check_start_and_line_ups_lose(Game.new(each(0, 2, 7, 11, 16, 21)))
}

fn check_one_move_loses(game: Game) {
  target = model.points(game.truth.tree, game.fossils())
  for moved in model.neighbors(game.tree()) { expect model.points(moved, game.fossils()) > target }
}

// Digs for each choice of fossils, in every order.
fn check_digs_alone_lose(game: Game) fails DigRefusal {
  expect model.points(game.tree(), game.fossils()) > model.points(game.truth.tree, game.fossils())
  if game.digs_left == 0 { return }
  for id in damaged_ids(game) {
    var next = copy game
    next.dig(id)
    check_digs_alone_lose(next)
  }
}

test "neither one move alone nor digs alone win a new puzzle" (number: u64) {
  game = Game.new(number)
  check_one_move_loses(game)
  check_digs_alone_lose(game)
}

test "numbers whose first deal is won by one move or by digs alone get a puzzle that isn't" {
  game = Game.new(each(278, 2377, 26_157, 211_324, 790_423, 871_286, 943_200))
  check_one_move_loses(game)
  check_digs_alone_lose(game)
  check_start_and_line_ups_lose(game)
}

test "numbers whose first deal is passed over keep the puzzle that they got instead" {
  (number, own, target) = each(
    (278, Score { changes: 21, gaps: 28 }, Score { changes: 13, gaps: 11 }),
    (26_157, Score { changes: 20, gaps: 22 }, Score { changes: 15, gaps: 13 }),
  )

  game = Game.new(u64(number))
  expect game.score() == own and game.target() == target
}

test "a puzzle is passed over if its starting tree wins" {
  game = Game.new(1)
  expect needs_thought(game.tree(), game.truth, game.fossils())
  expect not needs_thought(game.truth.tree, game.truth, game.fossils())
}
