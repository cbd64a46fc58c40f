// Draws a tree beside its fossils' traits and rock layers, with what each column costs.
import extra/tui { Frame, Style }
import ./account { Account, Totals }
import ./branches { Look }
import ./cursor { Cursor }
import ./finds { Family, Find, Letter }
import ./fossil { Layer, Trait, layer_count }
import ./gaps
import ./page
import ./tree { FossilId, Side, fossil_count }

const name_column = branches.width + 1
const traits_column = name_column + 8
const rock_column = page.columns - (2 * layer_count - 1)

// If a trait is `traced`, the branches show just its forms and its changes. `marked` is the family
// of the find that's showing.
pub data Board {
  account: Account,
  cursor: Cursor,
  held: List<Side>? = none,
  traced: Trait? = none,
  finds: List<Find> = [],
  marked: Family? = none,
}

pub fn Board.letter_at(self, route: [Side]) -> Letter? {
  finds.letter_on(@finds, @account.tree.branch(route))
}

pub fn Board.draw(self, edit frame: Frame) {
  place = page.tree_place(frame, 0)
  @draw_headings(edit frame, place.top - 1)
  branches.draw(edit frame, @account.tree, place, route => @look(route))

  starts =
    gaps.lineage_starts(@account.tree, @account.seen, route => @account.ancestry.layer(route))
  for position, id in @account.tree.fossils() {
    row = place.row(position)
    @draw_name(edit frame, row, id)
    if @marked is some(family) and family[id] {
      frame.put(traits_column - 1, row, page.family_mark, page.good)
    }

    @draw_traits(edit frame, row, id)
    draw_rock(edit frame, row, starts[id], @account.seen[id].layer)
  }

  draw_totals(edit frame, place.row(fossil_count - 1) + 1, @account.totals)
}

fn Board.is_held(self, route: [Side]) -> Bool {
  @held is some(held) and tree.is_within(route, held)
}

fn Board.is_selected(self, route: [Side]) -> Bool {
  tree.is_within(route, @cursor.route(@account.tree)) and not @is_held(route)
}

fn Board.look(self, route: [Side]) -> Look {
  count = @account.ancestry.changed(route).count(part => @traced is none or @traced == part)
  style = match @traced {
    _ if @is_held(route) => page.held
    some(part) => page.form_style(@account.ancestry.form(route, part))
    none => page.plain
  }

  Look {
    style,
    is_heavy: @is_selected(route),
    mark: if count == 0 { "" } else { "{count}" },
    letter: @letter_at(route),
  }
}

fn Board.draw_name(self, edit frame: Frame, row: Int, id: FossilId) {
  route = Cursor { fossil: id }.route(@account.tree)
  if @is_held(route) {
    frame.put(name_column - 1, row, "»{@account.seen[id].name}", page.held)
    return
  }

  if id == @cursor.fossil { frame.put(name_column - 1, row, "▸", page.strong) }
  frame.put(name_column, row, @account.seen[id].name, Style { reverse: @is_selected(route) })
}

fn trait_column(part: Trait) -> Int {
  traits_column + Trait.all[..Int(part)].sum(before => before.name.size + 1)
}

fn layer_column(layer: Layer) -> Int { rock_column + 2 * (layer - 1) }

fn Board.draw_headings(self, edit frame: Frame, row: Int) {
  frame.put(1, row, @account.heading, page.strong)
  frame.put(name_column, row - 1, "trace:", page.muted)
  for part in Trait.all {
    frame.put(trait_column(part), row - 1, "{Int(part) + 1}", page.muted)
    frame.put(trait_column(part), row, part.name, Style { bold: true, reverse: @traced == part })
  }

  frame.put(rock_column, row - 1, "rock: old → new", page.muted)
  for layer in 1..=layer_count { frame.put(layer_column(layer), row, "{layer}", page.strong) }
}

fn Board.draw_traits(self, edit frame: Frame, row: Int, id: FossilId) {
  for part in Trait.all {
    column = trait_column(part)
    match @account.revealed[id].form(part) {
      none => frame.put(column, row, "?", page.strong)
      some(form) if @account.seen[id].form(part) is none => {
        frame.put(column, row, part.word(form).upper_ascii(), page.form_style(form))
      }
      some(form) => frame.put(column, row, part.word(form), page.form_style(form))
    }
  }
}

// Shades the layers in which a fossil's lineage lived unseen.
fn draw_rock(edit frame: Frame, row: Int, start: Layer, found_in: Layer) {
  for layer in 1..=layer_count { frame.put(layer_column(layer), row, "·", page.muted) }
  frame.put(layer_column(start), row, "░░".repeat(found_in - start), page.gap)
  frame.put(layer_column(found_in), row, "●", page.strong)
}

fn draw_totals(edit frame: Frame, row: Int, totals: Totals) {
  frame.put(name_column, row, "changes", page.muted)
  for part in Trait.all {
    frame.put(trait_column(part), row, "{totals.changes[Int(part)]}", page.strong)
  }

  frame.put(rock_column, row, "gaps", page.muted)
  frame.put(rock_column + 5, row, "{totals.gaps}", page.strong)
}
