// Deals a puzzle. A number seeds a run of deals, and gives the first that isn't passed over.
// A deal is passed over if:
// - its fossils lie in too few layers, two are alike or a trait never varies (`is_varied`)
// - one move improves on its history (`is_hard_to_beat`)
// - it's won by digs alone, by one move or by lining the fossils up by age (`needs_thought`)
//
// This is a part of game.stet, so that the hidden history never has to leave that module.
part of game

import random { Rng }
import ./fossil { Trait }
import ./score { is_as_good, points_of }
import ./tree { copies }

const min_layers_used = 6

// How many traits each of the damaged fossils has lost. There are too many to dig for them all.
const losses = [3, 3, 2, 2, 2, 2]

// The same number always gives the same puzzle.
pub fn Game.new(number: u64) -> Game {
  claim is_fresh(result, number)

  // Neither one move alone nor digs alone win it.
  claim every from: List<Side>, to: List<Side> {
    if not tree.is_within(to, from) and result.tree().moved(from, to) returns next {
      loses(next, result.truth, result.fossils())
    }
  }

  claim every later: Fossils {
    if can_uncover(later, result.fossils(), result.truth, 3) {
      loses(result.tree(), result.truth, later)
    }
  }

  start = balanced(tree.all_ids())
  var rng = random.new(number)
  loop {
    truth = history.invent(edit rng)

    // About one history in a thousand passes, and finding it takes a few milliseconds.
    if not (is_varied(truth.fossils) and is_hard_to_beat(truth)) { continue }

    fossils = damaged(truth.fossils, edit rng)
    if needs_thought(start, truth, fossils) {
      return Game { number, notebook: Notebook(start, fossils), truth }
    }
  }
}

fn balanced(ids: [FossilId]) -> Tree {
  require not ids.is_empty()
  claim every id: FossilId { copies(result, id) == ids.count_of(id) }

  if ids is [id] { return :tip(id) }
  :fork(balanced(ids[..ids.size / 2]), balanced(ids[ids.size / 2..]))
}

fn damaged(whole: Fossils, edit rng: Rng) -> Fossils {
  claim is_part_of(result, whole)

  var fossils = whole
  for rank, id in rng.sample(tree.all_ids(), losses.size) {
    invariant is_part_of(fossils, whole)

    for at in rng.sample(List.filled_by(trait_count, at => at), losses[rank]) {
      fossils[id].traits[at] = none
    }
  }

  fossils
}

fn is_varied(whole: Fossils) -> Bool {
  Set.of(whole.map(found => found.layer)).size >= min_layers_used
    and Set.of(whole.map(found => found.traits)).size == fossil_count
    and Trait.all.all(part => whole.any(found => found.form(part) != whole[0].form(part)))
}

// Whether no single move improves on a history. Most others can be beaten by a tree that looks
// nothing like them.
fn is_hard_to_beat(truth: History) -> Bool {
  points = score.of(truth.tree, truth.fossils).points()
  not score.one_move_reaches(points - 1, truth.tree, truth.fossils)
}

// Whether the player has to do better than only dig, make one move or line the fossils up by age.
fn needs_thought(start: Tree, truth: History, seen: Fossils) -> Bool {
  target = score.of(truth.tree, seen).points()
  loses_despite_digs(start, truth, seen, digs_allowed)
    and not score.one_move_reaches(target, start, seen)
    and ladders(tree.all_ids(), seen).all(ladder => score.of(ladder, seen).points() > target)
}

// Whether a tree loses on the fossils that have been `seen`, and after any choice of digs.
fn loses_despite_digs(whole: Tree, truth: History, seen: Fossils, digs: Size) -> Bool {
  claim if result {
    every later: Fossils {
      if can_uncover(later, seen, truth, digs) { loses(whole, truth, later) }
    }
  }

  if is_as_good(whole, truth.tree, seen) { return false }
  digs == 0 or tree.all_ids().all(id => {
    seen[id] == truth.fossils[id]
      or loses_despite_digs(whole, truth, dug_up(seen, id, truth), digs - 1)
  })
}

fn dug_up(take seen: Fossils, id: FossilId, truth: History) -> Fossils {
  claim every at: FossilId {
    result[at] == if at == id { truth.fossils[at] } else { (old seen)[at] }
  }

  seen[id] = truth.fossils[id]
  seen
}

// Returns every tree on which these fossils branch off one at a time, from the oldest to the
// youngest. There are several, as those that share a layer can come in any order.
fn ladders(ids: [FossilId], fossils: Fossils) -> List<Tree> {
  if ids is [id] { return [:tip(id)] }
  deepest = ids.map(id => fossils[id].layer).min()
  ids.filter(id => fossils[id].layer == deepest).flat_map(first => {
    ladders(ids.filter(id => id != first), fossils).map(rest => Tree.fork(:tip(first), rest))
  })
}

// Whether a game is at the start of this puzzle. All that it holds but the fossils and the history
// is fixed here, so none of that can hint at the history.
pub spec fn is_fresh(game: Game, number: u64) -> Bool {
  game.number == number
    and notebook.has_only(game.notebook, balanced(tree.all_ids()))
    and game.digs_left == 3
    and game.finds.is_empty()
    and not game.is_finished
}

// Whether a tree scores worse than the hidden history, on these fossils.
spec fn loses(whole: Tree, truth: History, seen: Fossils) -> Bool {
  points_of(whole, seen) > points_of(truth.tree, seen)
}

// Whether at most this many digs can turn the fossils that have been `seen` into `later`.
spec fn can_uncover(later: Fossils, seen: Fossils, truth: History, digs: Int) -> Bool {
  later == seen
    or (digs > 0 and any id: FossilId {
      seen[id] != truth.fossils[id] and can_uncover(later, dug_up(seen, id, truth), truth, digs - 1)
    })
}
