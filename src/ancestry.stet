// What a tree's ancestors looked like and when they lived, either as a guess or as it really was.
import ./changes { Story }
import ./fossil { Form, Fossils, Layer, Trait, trait_count }
import ./gaps
import ./lineage { Creature, Lineage }
import ./tree { Side, Tree }

pub type Ancestry { family: Lineage }

// Returns one of the ancestries that need the fewest changes, with each fork as late as it can be.
pub fn Ancestry.guessed(whole: Tree, fossils: Fossils) -> Ancestry {
  stories = Trait.all.map(part => changes.simplest_story(whole, fossils, part))
  Ancestry { family: guessed_lineage(whole, [], fossils, stories) }
}

// Puts creatures on the branch at `route`. `stories` has one for each trait, on the whole tree.
fn guessed_lineage(branch: Tree, route: [Side], fossils: Fossils, stories: [Story]) -> Lineage {
  var forms = [Form.absent; trait_count]
  for at, story in stories { forms[at] = form_in(story, route) }
  creature = Creature { forms, layer: fossils[gaps.oldest(branch, fossils)].layer }
  match branch {
    :tip(id) => :tip(creature, id)
    :fork(upper, lower) => :fork(
      creature,
      guessed_lineage(upper, route + [Side.upper], fossils, stories),
      guessed_lineage(lower, route + [Side.lower], fossils, stories),
    )
  }
}

fn form_in(story: Story, route: [Side]) -> Form {
  [side, ..] = route else return story.root()
  :fork(_, upper, lower) = story else panic("the route goes past a tip")
  if side is :upper { form_in(upper, route[1..]) } else { form_in(lower, route[1..]) }
}

pub fn Ancestry.real(family: Lineage) -> Ancestry { Ancestry { family } }

// Returns the form at the young end of a branch.
pub fn Ancestry.form(self, route: [Side], part: Trait) -> Form {
  @family.creature(route).forms[Int(part)]
}

// Returns the layer at the young end of a branch.
pub fn Ancestry.layer(self, route: [Side]) -> Layer { @family.creature(route).layer }

// Returns the traits that change along a branch.
pub fn Ancestry.changed(self, route: [Side]) -> List<Trait> {
  if route.is_empty() { return [] }
  (parent, child) = (@family.creature(route[..route.size - 1]), @family.creature(route))
  Trait.all.filter(part => child.forms[Int(part)] != parent.forms[Int(part)])
}

// Returns the number of layers that pass along a branch.
pub fn Ancestry.gap(self, route: [Side]) -> Int {
  if route.is_empty() { 0 } else { @layer(route) - @layer(route[..route.size - 1]) }
}
