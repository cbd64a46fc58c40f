// One puzzle in play. The hidden history is private to this module until the game is finished.
part deal

import ./finds { Find, Letter }
import ./fossil { Fossils, trait_count }
import ./history { History }
import ./notebook { Notebook }
import ./score { Score }
import ./tree { FossilId, Side, Tree, fossil_count, is_same_family }

pub const digs_allowed = 3

pub type Game {
  pub readonly number: u64,
  pub readonly finds: List<Find> = [],
  pub readonly digs_left: Size = digs_allowed,
  pub readonly is_finished: Bool = false,
  notebook: Notebook,
  truth: History,
}
  claim is_part_of(@notebook.fossils, @truth.fossils)
  claim @finds.size + @digs_left <= 3
  claim every find in @finds { finds.lived_in(find, @truth.lineage) }
  claim every later in 0..@finds.size {
    every first in 0..later { @finds[first].family != @finds[later].family }
  }
  claim every method {
    @truth == (old self).truth
      and is_part_of((old self).fossils(), @fossils())
      and keeps_finds(old self, self)
      and notebook.keeps_trees((old self).notebook, @notebook)
      and @digs_left <= (old self).digs_left
  }
  claim every method {
    if (old self).is_finished { self == old self }
  }

  // A dig is spent just when the player learns something, and each find costs one.
  claim every method {
    (old self).digs_left - @digs_left
      == @finds.size
        - (old self).finds.size
        + if @fossils() == (old self).fossils() { 0 } else { 1 }
  }

// Whether `whole` says all that `part` does about each fossil.
pub spec fn is_part_of(part: Fossils, whole: Fossils) -> Bool {
  every id in 0..fossil_count {
    part[id].name == whole[id].name
      and part[id].layer == whole[id].layer
      and every at in 0..trait_count {
        part[id].traits[at] is none or part[id].traits[at] == whole[id].traits[at]
      }
  }
}

// Whether `later` has every find that `before` had, under the same letter.
pub spec fn keeps_finds(before: Game, later: Game) -> Bool {
  before.finds.size <= later.finds.size and later.finds[..before.finds.size] == before.finds
}

pub spec fn best_tree(game: Game) -> Tree { notebook.best_tree(game.notebook) }

// Whether `later` has the same history as `before`, with nothing taken back and no dig gained.
pub spec fn carries_on(before: Game, later: Game) -> Bool {
  later.number == before.number
    and later.truth == before.truth
    and is_part_of(before.notebook.fossils, later.notebook.fossils)
    and keeps_finds(before, later)
    and notebook.keeps_trees(before.notebook, later.notebook)
    and later.digs_left <= before.digs_left
}

// Whether a fossil has been seen just as it really was.
pub spec fn is_fully_known(game: Game, id: FossilId) -> Bool {
  game.notebook.fossils[id] == game.truth.fossils[id]
}

// Whether a find is the real last common ancestor of these fossils.
pub spec fn is_real_ancestor(game: Game, find: Find, ids: [FossilId]) -> Bool {
  finds.is_last_common_ancestor(find, game.truth.lineage, ids)
}

// Whether two games are still being played, and differ in nothing but their hidden histories.
pub spec fn differ_only_in_secret(a: Game, b: Game) -> Bool {
  not a.is_finished
    and not b.is_finished
    and a.number == b.number
    and a.notebook == b.notebook
    and a.finds == b.finds
    and a.digs_left == b.digs_left
}

pub fn Game.tree(self) -> read Tree { @notebook.tree }

// The fossils, as the player has seen them.
pub fn Game.fossils(self) -> read Fossils { @notebook.fossils }

// Whether the player has moved, swapped, dug or searched, and hasn't yet finished.
pub fn Game.is_under_way(self) -> Bool {
  not @is_finished and (@notebook.has_been_rearranged() or @digs_left < digs_allowed)
}

pub fn Game.score(self) -> Score { @notebook.score() }

// The hidden history's score, on the same evidence as the player's.
pub fn Game.target(self) -> Score { score.of(@truth.tree, @fossils()) }

// Returns the score of the player's best tree, or none if the one that they have is level with it.
pub fn Game.better_score(self) -> Score? { @notebook.better_score() }

pub fn Game.is_winning(self) -> Bool {
  claim result
    == (score.of(@tree(), @fossils()).points() <= score.of(@truth.tree, @fossils()).points())

  // Nobody who has found the real family loses, whichever way up they've drawn its branches.
  claim if is_same_family(@tree(), @truth.tree) { result }

  (own, target) = (@score(), @target())
  prove if is_same_family(@tree(), @truth.tree) { own == target } by {
    score.order_is_ignored(@tree(), @truth.tree, @fossils())
  }

  own.points() <= target.points()
}

pub type DigRefusal = nothing_missing | no_digs_left

// Finds a better specimen of a fossil, which shows all of its traits.
pub fn Game.dig(edit self, id: FossilId) {
  require not @is_finished
  claim fails == ((old self).digs_left == 0 or not (old self).fossils()[id].traits.has(none))
  claim if fails { self == old self }
  claim if succeeds {
    @fossils()[id] == @truth.fossils[id] and @digs_left == (old self).digs_left - 1
  }

  claim every other: FossilId {
    other == id or @fossils()[other] == (old self).fossils()[other]
  }

  // The reason is true, and the fossil is only blamed if a damaged one could have been dug up.
  claim if fails :no_digs_left { @digs_left == 0 }
  claim if fails :nothing_missing { @digs_left > 0 and not @fossils()[id].traits.has(none) }

  if @digs_left == 0 { fail DigRefusal.no_digs_left }
  if not @fossils()[id].traits.has(none) { fail DigRefusal.nothing_missing }

  @notebook.fill_in(id, @truth.fossils[id])
  @digs_left -= 1
}

pub type SearchRefusal = no_digs_left | one_fossil | already_found(Letter)

// Spends a dig on the last common ancestor of these fossils, and returns its letter.
pub fn Game.search(edit self, ids: [FossilId]) -> Letter {
  require not @is_finished
  claim @tree() == (old self).tree() and @fossils() == (old self).fossils()
  claim if fails { self == old self }
  claim if succeeds {
    Int(result) == (old self).finds.size
      and @finds.size == Int(result) + 1
      and is_real_ancestor(self, @finds[Int(result)], ids)
  }

  // It's refused for the first reason that applies.
  claim (fails :no_digs_left) == ((old self).digs_left == 0)
  claim (fails :one_fossil) == ((old self).digs_left > 0 and ids.size < 2)
  claim if fails :already_found(letter) {
    Int(letter) < @finds.size and is_real_ancestor(self, @finds[Int(letter)], ids)
  }

  if @digs_left == 0 { fail SearchRefusal.no_digs_left }
  if ids.size < 2 { fail SearchRefusal.one_fossil }

  find = finds.last_common_ancestor(@truth.lineage, ids)
  if finds.letter_of(@finds, find.family) is some(letter) {
    proof finds.family_tells_ancestor(@finds[Int(letter)], find, @truth.lineage)
    fail SearchRefusal.already_found(letter)
  }

  @finds.push(find)
  @digs_left -= 1
  Letter.all[@finds.size - 1]
}

pub fn Game.swap_sisters(edit self, route: [Side]) {
  require not @is_finished
  claim is_same_family((old self).tree(), @tree()) and @fossils() == (old self).fossils()

  @notebook.change_to(@tree().swapped(route))
}

pub fn Game.move_branch(edit self, from: [Side], to: [Side]) {
  require not @is_finished

  @notebook.change_to(@tree().moved(from, to))
}

// Returns false if the player's tree is level with their best.
pub fn Game.go_back(edit self) -> Bool {
  require not @is_finished

  @notebook.go_back()
}

// Returns false if there's no change to the tree to take back. Digs stay spent.
pub fn Game.undo(edit self) -> Bool {
  require not @is_finished

  @notebook.undo()
}

pub fn Game.finish(edit self) { @is_finished = true }

pub fn Game.revealed(self) -> History? {
  claim result == if @is_finished { some(@truth) } else { none }

  if @is_finished { @truth } else { none }
}
