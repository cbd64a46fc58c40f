// Draws the ending: the player's tree beside the hidden history, and the verdict.
import extra/tui { Frame }
import ./branches { Look }
import ./finds
import ./game { Game }
import ./page
import ./tree { FossilId, Tree }

const history_column = 41

pub fn draw(edit frame: Frame, game: Game, real: Tree) {
  found = game.tree().families().filter(family => real.families().has(family))
  draw_tree(edit frame, 0, "Your tree", game.tree(), game, found)
  draw_tree(edit frame, history_column, "The hidden history", real, game, found)

  top = page.panel_top(frame)
  if game.is_winning() {
    frame.put(1, top, "You win!", page.good)
    frame.put(1, top + 1, "Your tree explains the fossils at least", page.plain)
    frame.put(1, top + 2, "as well as what really happened.", page.plain)
  } else {
    frame.put(1, top, "History wins.", page.bad)
    frame.put(1, top + 1, "What really happened explains the", page.plain)
    frame.put(1, top + 2, "fossils better than your tree does.", page.plain)
  }

  total = real.families().size
  tally = if found.size == total { "all" } else { "{found.size} of the" }
  frame.put(1, top + 4, "You found {tally} {total} real families.", page.strong)
}

fn draw_tree(
  edit frame: Frame,
  left: Int,
  title: Str,
  whole: Tree,
  game: Game,
  found: [List<FossilId>],
) {
  place = page.tree_place(frame, left)
  name_column = left + branches.width + 1
  frame.put(left + 1, place.top - 1, title, page.strong)
  frame.put(name_column + 6, place.top - 1, "layer", page.muted)
  branches.draw(edit frame, whole, place, route => {
    branch = whole.branch(route)
    look = Look { letter: finds.letter_on(game.finds, branch) }
    is_found = found.has(branch.fossils().sorted())
    if is_found { Look { ..look, style: page.good, mark: "✓" } } else { look }
  })

  for position, id in whole.fossils() {
    frame.put(name_column, place.row(position), game.fossils()[id].name, page.plain)
    frame.put(name_column + 8, place.row(position), "{game.fossils()[id].layer}", page.muted)
  }
}
