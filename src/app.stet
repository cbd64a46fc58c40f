// The state of the interface, and what the player can do to it.
import ./cursor { Cursor }
import ./finds { Find, Letter }
import ./fossil { Trait }
import ./game { Game }
import ./history { History }
import ./score { Score }
import ./tree { FossilId, Side, Tree }

// The hidden history can be explored as it happened, or as the guess that explains its score.
pub type Version = real | guessed

// What the player is asked to confirm.
pub type Question = finish | quit

pub type Mode =
  | arranging
  | reading_help
  | holding(Cursor)       // a branch stays where it is, while the cursor chooses its new sister
  | confirming(Question)  // the game waits for a yes or a no
  | comparing             // the game is over, and both trees are shown
  | exploring(Version)    // the game is over, and the hidden history is on the board

// `showing` is the find that's in the panel, and `notice` answers the last key.
pub type App {
  pub readonly game: Game,
  pub readonly cursor: Cursor,
  pub readonly mode: Mode = :arranging,
  pub readonly traced: Trait? = none,
  pub readonly showing: Letter? = none,
  pub readonly notice: Text = "",
  pub readonly has_quit: Bool = false,
}

// Whether all that differs is the hidden history of a game that's still being played.
pub spec fn differ_only_in_secret(a: App, b: App) -> Bool {
  game.differ_only_in_secret(a.game, b.game)
    and a.cursor == b.cursor
    and a.mode == b.mode
    and a.traced == b.traced
    and a.showing == b.showing
    and a.notice == b.notice
    and a.has_quit == b.has_quit
}

pub fn App.new(number: u64) -> App {
  claim game.is_fresh(result.game, number)
  claim not result.game.is_under_way() and not result.has_quit and result.mode is :arranging

  start = Game.new(number)
  App { game: start, cursor: Cursor { fossil: start.tree().fossils()[0] } }
}

pub type Action =
  | up
  | down
  | widen
  | narrow
  | pick_up
  | drop
  | cancel
  | swap
  | dig
  | search
  | undo
  | go_back
  | trace(Trait)
  | show(Letter)
  | open_help
  | offer_finish
  | finish
  | explore
  | switch_to(Version)
  | compare
  | next_puzzle
  | offer_quit
  | quit

pub fn App.act(edit self, action: Action) {
  spec before = (old self).game
  spec pointed_at = (old self).cursor.fossil

  // Nothing but the next puzzle replaces the history, or changes a game that's over.
  claim action is :next_puzzle or game.carries_on(before, @game)
  claim action is :next_puzzle or not before.is_finished or @game == before
  claim action is :next_puzzle or @game.is_finished == (before.is_finished or action is :finish)
  claim action is :next_puzzle | :drop | :swap | :undo | :go_back or @game.tree() == before.tree()
  claim if action is :next_puzzle { game.is_fresh(@game, before.number +% 1) }

  // Only a dig fills in a fossil, only a search makes a find, and nothing else spends a dig.
  claim action is :next_puzzle | :dig or @game.fossils() == before.fossils()
  claim action is :next_puzzle | :search or @game.finds == before.finds
  claim action is :next_puzzle | :dig | :search or @game.digs_left == before.digs_left

  // A dig is for the fossil that ▸ points at.
  claim if action is :dig {
    (before.digs_left == 0 or game.is_fully_known(@game, pointed_at)) and every id: FossilId {
      id == pointed_at or @game.fossils()[id] == before.fossils()[id]
    }
  }

  // A search is for the selected fossils, and leaves the player with their ancestor if it's
  // allowed.
  claim if action is :search {
    if before.digs_left == 0 or (old self).selected_fossils().size < 2 {
      @game == before
    } else {
      any find in @game.finds {
        game.is_real_ancestor(@game, find, (old self).selected_fossils())
      }
    }
  }

  claim if action is :search and @game != before {
    @game.finds.size == before.finds.size + 1
      and game.is_real_ancestor(
        @game,
        @game.finds[before.finds.size],
        (old self).selected_fossils(),
      )
  }

  claim if action is :swap { tree.is_same_family(before.tree(), @game.tree()) }

  // Going back gives the best tree, with just the score that was on offer, and never a higher one.
  claim if action is :go_back { @game.tree() == game.best_tree(before) }
  claim if action is :go_back and (old self).score_after_going_back() is some(offered) {
    @game.score() == offered
  }

  claim if action is :go_back { @game.score().points() <= before.score().points() }

  // A game is under way from the first action that changes it until the finish.
  claim action is :next_puzzle
    or @game.is_under_way()
      == (not @game.is_finished and (before.is_under_way() or @game != before))

  // Asking to quit brings up the question if there's a game to lose, and nothing else does.
  spec was_asked = (old self).mode is :confirming(:quit)
  claim if action is :offer_quit and before.is_under_way() {
    @mode is :confirming(:quit)
  } else {
    was_asked or @mode is not :confirming(:quit)
  }

  // The program ends when the player confirms that, or asks with no game to lose, and only then.
  spec is_leaving =
    (action is :quit and was_asked) or (action is :offer_quit and not before.is_under_way())
  claim @has_quit == (is_leaving or ((old self).has_quit and action is not :next_puzzle))

  // Neither asking to quit nor playing on costs anything.
  claim if action is :offer_quit | :quit | :cancel {
    @game == before and @showing == (old self).showing
  }

  @notice = ""
  match action {
    :up => @cursor.step(@shown_tree(), -1, @held_fossils())
    :down => @cursor.step(@shown_tree(), 1, @held_fossils())
    :widen => @cursor.widen(@shown_tree())
    :narrow => @cursor.narrow()
    :pick_up => @pick_up()
    :drop => @drop()
    :cancel => @resume_arranging()
    :swap => @swap()
    :dig => @dig()
    :search => @search()
    :undo => @undo()
    :go_back => @go_back()
    :trace(part) => @traced = if @traced == part { none } else { some(part) }
    :show(letter) => @showing = if @showing == letter { none } else { some(letter) }
    :open_help => @mode = :reading_help
    :offer_finish => @mode = :confirming(:finish)
    :finish => @finish()
    :explore => @explore()
    :switch_to(version) => if @mode is :exploring(_) { @mode = :exploring(version) }
    :compare => @mode = :comparing
    :next_puzzle => self = App.new(@game.number +% 1)
    :offer_quit => @offer_quit()
    :quit => if @mode is :confirming(:quit) { @has_quit = true }
  }
}

// Before the finish, nothing that an action other than a search does depends on the hidden history,
// except for the traits that a dig finds.
pub fn action_keeps_secret(edit a: App, edit b: App, action: Action) -> ProofOnly<Bool> {
  proved require differ_only_in_secret(a, b) and action is not :search | :finish | :next_puzzle
  claim result

  id = a.cursor.fossil
  a.act(action)
  b.act(action)
  traits_differ = action is :dig and a.game.fossils()[id] != b.game.fossils()[id]
  proof_only(traits_differ or differ_only_in_secret(a, b))
}

// A search depends on the hidden history only through the find that it makes, or would repeat. With
// no digs left or one fossil selected, it doesn't depend on it at all.
pub fn search_keeps_secret(edit a: App, edit b: App, find: Find) -> ProofOnly<Bool> {
  proved require differ_only_in_secret(a, b)
  claim result

  selected = a.selected_fossils()
  spec is_alike = a.game.digs_left == 0
    or selected.size < 2
    or (game.is_real_ancestor(a.game, find, selected)
      and game.is_real_ancestor(b.game, find, selected))

  a.act(:search)
  b.act(:search)
  proof_only(not is_alike or differ_only_in_secret(a, b))
}

pub fn App.shown_tree(self) -> Tree {
  if @mode is :exploring(_) { @real_history().tree } else { @game.tree() }
}

pub fn App.selected_route(self) -> List<Side> { @cursor.route(@shown_tree()) }

fn App.selected_fossils(self) -> List<FossilId> {
  @shown_tree().branch(@selected_route()).fossils()
}

pub fn App.find(self, letter: Letter) -> Find { @game.finds[Int(letter)] }

pub fn App.held_route(self) -> List<Side>? {
  if @mode is :holding(held) { held.route(@game.tree()) } else { none }
}

fn App.held_fossils(self) -> List<FossilId> {
  route = @held_route() else return []
  @game.tree().branch(route).fossils()
}

// Returns the routes of the move that a drop would make. It's none if nothing is held, or if the
// branch would end up beside the sister that it already has.
fn App.pending_move(self) -> (List<Side>, List<Side>)? {
  from = try @held_route()
  to = @selected_route()
  parent = from[..from.size - 1]
  if tree.is_within(to, parent) and to.size <= from.size { none } else { (from, to) }
}

// Returns none if nothing is held.
pub fn App.tree_after_drop(self) -> Tree? {
  if @mode is not :holding(_) { return none }
  (from, to) = @pending_move() else return @game.tree()
  @game.tree().moved(from, to)
}

// Returns the score that going back would give, or none if that isn't on offer.
pub fn App.score_after_going_back(self) -> Score? {
  if @mode is :arranging { @game.better_score() } else { none }
}

fn App.pick_up(edit self) {
  sister = @cursor.sister(@game.tree()) else {
    @notice = "That's the whole tree. Press → to choose a smaller branch."
    return
  }

  @mode = :holding(replace(edit @cursor, sister))
}

fn App.drop(edit self) {
  if @pending_move() is some((from, to)) { @game.move_branch(from, to) }
  @resume_arranging()
}

fn App.resume_arranging(edit self) {
  if @mode is :holding(held) { @cursor = held }
  @mode = :arranging
}

// A fossil has no branches of its own, so it's swapped with its sister.
fn App.swap(edit self) {
  fork = Cursor { ..@cursor, climbed: max(@cursor.climbed, 1) }
  @game.swap_sisters(fork.route(@game.tree()))
  @notice = "Swapped. It's the same family either way up, so the score is the same."
}

fn App.dig(edit self) {
  name = @game.fossils()[@cursor.fossil].name
  @game.dig(@cursor.fossil) catch refusal {
    @notice = match refusal {
      :nothing_missing => "{name} is already complete. Dig for a fossil that has a ?."
      :no_digs_left => "There are no digs left."
    }

    return
  }

  @cursor.climbed = 0
  @notice = "You found a whole {name}! Both trees have been scored again."
}

fn App.search(edit self) {
  selected = @selected_fossils()
  letter = @game.search(selected) catch refusal {
    @notice = match refusal {
      :no_digs_left => "There are no digs left."
      :one_fossil => "Press ← to take in a family first."
      :already_found(earlier) => "That would only find {earlier.capital} again."
    }

    return
  }

  @showing = letter
  @notice = if @find(letter).family == finds.family_of(selected) {
    "A real family! You found its ancestor, {letter.capital}."
  } else {
    "Not a real family. You found their last common ancestor, {letter.capital}."
  }
}

fn App.undo(edit self) {
  if @game.undo() { @cursor.climbed = 0 } else { @notice = "There's no move to undo." }
}

fn App.go_back(edit self) {
  if @game.go_back() {
    @cursor.climbed = 0
    @notice = "Back to your best tree."
  } else {
    @notice = "This tree is already your best."
  }
}

fn App.finish(edit self) {
  @game.finish()
  @showing = none
  @mode = :comparing
}

// With no game to lose, there's nothing to ask.
fn App.offer_quit(edit self) {
  if @game.is_under_way() {
    @resume_arranging()
    @mode = :confirming(:quit)
  } else {
    @has_quit = true
  }
}

fn App.explore(edit self) {
  @mode = :exploring(:real)
  @cursor = Cursor { fossil: @real_history().tree.fossils()[0] }
}

// Returns the hidden history, turned to match the player's tree.
pub fn App.real_history(self) -> History {
  truth = @game.revealed() else panic("the game isn't over")
  truth.arranged(@game.tree().fossils())
}
