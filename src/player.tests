// A plain model of what each key does, from the table in README.md.
import extra/tui { Key }
import ./fossil { Fossils, Trait }
import ./game { Game }
import ./history { History }
import ./model { Ancestor, branches_of, tips }
import ./tree { FossilId, Tree }

// ▸ points at one fossil of the selected branch.
pub data Selection { branch: Tree, pointer: FossilId }

pub type Stage =
  | reading
  | arranging
  | holding(Selection)
  | confirming_finish
  | confirming_quit
  | comparing
  | exploring(is_guess: Bool)

// `seen` is what the player knows of the real fossils, `showing` is a position in `found`, and
// `reply` answers the last key that worked. `left_behind` has every tree before `own`, undone or
// not.
pub data Player {
  number: u64,
  real: History,
  own: Tree,
  seen: Fossils,
  selection: Selection,
  earlier: List<Tree> = [],
  left_behind: List<Tree> = [],
  is_under_way: Bool = false,
  digs: Int = 3,
  found: List<Ancestor> = [],
  stage: Stage = :arranging,
  traced: Trait? = none,
  showing: Int? = none,
  reply: Text? = none,
}

fn just(id: FossilId) -> Selection { Selection { branch: :tip(id), pointer: id } }

pub fn Player.new(number: u64) -> Player {
  start = Game.new(number)
  Player {
    number,
    real: game.secret_of(start),
    own: start.tree(),
    seen: start.fossils(),
    selection: just(tips(start.tree())[0]),
  }
}

pub fn Player.shown(self) -> Tree {
  if @stage is :exploring(_) { @real.tree } else { @own }
}

pub fn Player.held(self) -> List<FossilId> {
  if @stage is :holding(held) { tips(held.branch) } else { [] }
}

// Whether a key ends the program, in a window that the game fits or in one that's too small.
pub fn Player.quits_at(self, key: Key, fits: Bool) -> Bool {
  if fits and @stage is :confirming_quit { return key == :char('y') }
  key == :char('q') and not (fits and @is_under_way)
}

pub fn Player.press(edit self, key: Key) {
  if key is :char(letter) and letter is 'a'..='c' and Int(letter) - 'a' >= @found.size { return }

  // There's only ever a reply while arranging, when these keys do nothing.
  if key is not :escape | :tab | :char('y' | 'n' | 'r' | '7' | 'x') { @reply = none }
  if @stage is :arranging | :holding(_) | :exploring(_) { @look_around(key) }
  match (@stage, key) {
    (_, :char('q')) => {
      @press(:escape)
      @stage = :confirming_quit
    }
    (:arranging, :enter | :char(' ')) => @pick_up()
    (:arranging, :char('s')) => @swap()
    (:arranging, :char('d')) => @dig()
    (:arranging, :char('m')) => @search()
    (:arranging, :char('u')) => @undo()
    (:arranging, :char('g')) => @go_back()
    (:arranging, :char('f')) => @stage = :confirming_finish
    (:arranging, :char('?')) => @stage = :reading
    (:holding(held), :enter | :char(' ') | :escape) => {
      if key != :escape and @after_drop() is some(moved) and moved != @own { @change_to(moved) }
      (@stage, @selection) = (:arranging, held)
    }
    (:reading, :enter | :char(' ' | '?') | :escape) => @stage = :arranging
    (:confirming_finish | :confirming_quit, :char('n') | :escape) => @stage = :arranging
    (:confirming_finish, :char('y')) =>
      (@stage, @showing, @is_under_way) = (:comparing, none, false)
    (:exploring(_), :tab) => @stage = :comparing
    (:comparing, :tab) => {
      @real = @real.arranged(tips(@own))  // This is proved only to swap sisters.
      (@stage, @selection) = (:exploring(false), just(tips(@real.tree)[0]))
    }
    (:exploring(is_guess), :char('r')) => @stage = :exploring(not is_guess)
    (:comparing | :exploring(_), :char('n')) => self = Player.new(@number +% 1)
    else => {}
  }
}

fn Player.look_around(edit self, key: Key) {
  order = tips(@shown()).filter(id => not @held().has(id))
  row = order.find(@selection.pointer) else panic("▸ is on the held branch")
  match key {
    :up | :char('k') => @selection = just(order[(row + order.size - 1) % order.size])
    :down | :char('j') => @selection = just(order[(row + 1) % order.size])
    :left | :char('h') => @selection.branch = @parent(@selection.branch) else @shown()
    :right | :char('l') => if @selection.branch is :fork(upper, lower) {
      @selection.branch = if tips(upper).has(@selection.pointer) { upper } else { lower }
    }
    :char(digit) if digit is '1'..='6' => {
      part = Trait.all[Int(digit) - '1']
      @traced = if @traced == part { none } else { some(part) }
    }
    :char(letter) if letter is 'a'..='c' => {
      at = Int(letter) - 'a'
      @showing = if @showing == at { none } else { some(at) }
    }
    else => {}
  }
}

fn Player.parent(self, branch: Tree) -> Tree? {
  branches_of(@shown()).filter(fork => fork is :fork(a, b) and (a == branch or b == branch)).first()
}

// The selection moves to the sister, and ▸ to the nearest of its fossils.
fn Player.pick_up(edit self) {
  some(:fork(upper, lower)) = @parent(@selection.branch) else {
    @reply = "That's the whole tree. Press → to choose a smaller branch."
    return
  }

  @stage = :holding(@selection)
  @selection = if @selection.branch == upper {
    Selection { branch: lower, pointer: tips(lower)[0] }
  } else {
    Selection { branch: upper, pointer: tips(upper).reversed()[0] }
  }
}

// A drop that leaves every family as it was doesn't even turn a fork over.
pub fn Player.after_drop(self) -> Tree? {
  :holding(held) = @stage else return none
  moved = model.after_move(@own, held.branch, @selection.branch) else panic("it has no new sister")
  if model.family_list(moved) == model.family_list(@own) { @own } else { moved }
}

fn Player.change_to(edit self, whole: Tree) {
  @is_under_way = true
  @left_behind.push(@own)
  @earlier.push(replace(edit @own, whole))
}

fn Player.swap(edit self) {
  is_fork = @selection.branch is :fork(_, _)
  fork = if is_fork { @selection.branch } else { @parent(@selection.branch) else @own }
  @change_to(turned(@own, fork))
  if is_fork { @selection.branch = turned(fork, fork) }
  @reply = "Swapped. It's the same family either way up, so the score is the same."
}

fn turned(whole: Tree, fork: Tree) -> Tree {
  :fork(upper, lower) = whole else return whole
  if whole == fork { :fork(lower, upper) } else { :fork(turned(upper, fork), turned(lower, fork)) }
}

fn Player.dig(edit self) {
  id = @selection.pointer
  if @digs == 0 {
    @reply = "There are no digs left."
  } else if @seen[id] == @real.fossils[id] {
    @reply = "{@seen[id].name} is already complete. Dig for a fossil that has a ?."
  } else {
    (@seen[id], @digs, @selection) = (@real.fossils[id], @digs - 1, just(id))
    @is_under_way = true
    @reply = "You found a whole {@seen[id].name}! Both trees have been scored again."
  }
}

fn Player.search(edit self) {
  ids = tips(@selection.branch).sorted()
  ancestor = model.common_ancestor(@real.lineage, ids)
  if @digs == 0 {
    @reply = "There are no digs left."
  } else if ids.size == 1 {
    @reply = "Press ← to take in a family first."
  } else if @found.find(ancestor) is some(at) {
    @reply = "That would only find {model.letter(at)} again."
  } else {
    letter = model.letter(@found.size)
    @reply = if ancestor.heirs == ids {
      "A real family! You found its ancestor, {letter}."
    } else {
      "Not a real family. You found their last common ancestor, {letter}."
    }

    @showing = @found.size
    @found.push(ancestor)
    @digs -= 1
    @is_under_way = true
  }
}

fn Player.undo(edit self) {
  previous = @earlier.pop() else {
    @reply = "There's no move to undo."
    return
  }

  @left_behind.push(replace(edit @own, previous))
  @selection = just(@selection.pointer)
}

// Returns the tree that g would bring back.
pub fn Player.better_tree(self) -> Tree? {
  if @stage is not :arranging { return none }
  best = model.best_of(@left_behind + [@own], @seen)
  if model.points(@own, @seen) > model.points(best, @seen) { best } else { none }
}

fn Player.go_back(edit self) {
  best = @better_tree() else {
    @reply = "This tree is already your best."
    return
  }

  @change_to(best)
  @selection = just(@selection.pointer)
  @reply = "Back to your best tree."
}

// Returns how the message has to begin.
pub fn Player.message(self) -> Text {
  if @reply is some(reply) { return reply }

  wins = model.points(@own, @seen) <= model.points(@real.tree, @seen)
  match @stage {
    :holding(_) => "Choose a new sister"
    :confirming_finish if wins => "This tree wins. {@lack()}Finish, and see the hidden history?"
    :confirming_finish => "This tree would lose. {@lack()}Give up, and see the hidden history?"
    :confirming_quit => "Quit, and lose this game?"
    :comparing => "A family is"
    :exploring(true) => "Ancestors and changes are guesses. CAPITALS weren't dug up"
    :exploring(false) => "Ancestors and changes are real. CAPITALS weren't dug up"
    _ if @traced is some(part) => "Tracing {part.name}:"
    else => if wins { "Press f to finish" } else { "↑↓ choose a fossil" }
  }
}

fn Player.lack(self) -> Text {
  carried = branches_of(@own).map(branch => model.letter_for(branch, @found))
  match List
      .filled_by(@found.size, at => model.letter(at))
      .filter(letter => not carried.has(letter)) {
    [] => ""
    [only] => "It lacks {only}. "
    [first, second] => "It lacks {first} and {second}. "
    else => "It lacks A, B and C. "
  }
}

pub table legend(stage: Stage) -> Str {
  :reading           => "Enter play  q quit"
  :arranging         => "↑↓←→ select Enter pick up s swap d dig m search u undo f finish ? help q quit"
  :holding(_)        => "↑↓←→ select  Enter drop  Esc put back  q quit"
  :confirming_finish => "y finish  n keep playing  q quit"
  :confirming_quit   => "y quit  n keep playing"
  :comparing         => "Tab explore the history  n next puzzle  q quit"
  :exploring(true)   => "↑↓←→ select  r see the truth  Tab compare the trees  n next puzzle  q quit"
  :exploring(false)  => "↑↓←→ select  r see the guess  Tab compare the trees  n next puzzle  q quit"
}
