// What a tree's ancestors looked like and when they lived, either as a guess or as it really was.
import ./changes { Story }
import ./fossil { Form, Fossils, Layer, Trait, trait_count }
import ./gaps
import ./lineage { Creature, Lineage }
import ./tree { Side, Tree }

// The creature at the young end of each branch, by its route.
pub type Ancestry { creatures: Map<List<Side>, Creature> }

// Returns one of the ancestries that need the fewest changes, with each fork as late as it can be.
pub fn Ancestry.guessed(whole: Tree, fossils: Fossils) -> Ancestry {
  stories = Trait.all.map(part => changes.simplest_story(whole, fossils, part))
  creatures = Map.of(whole.routes(), route => {
    var forms = [Form.absent; trait_count]
    for at, story in stories { forms[at] = form_in(story, route) }
    (route, Creature { forms, layer: fossils[gaps.oldest(whole.branch(route), fossils)].layer })
  })

  Ancestry { creatures }
}

fn form_in(story: Story, route: [Side]) -> Form {
  [side, ..] = route else return story.root()
  :fork(_, upper, lower) = story else panic("the route goes past a tip")
  if side is :upper { form_in(upper, route[1..]) } else { form_in(lower, route[1..]) }
}

pub fn Ancestry.real(family: Lineage) -> Ancestry {
  Ancestry { creatures: Map.of(family.tree().routes(), route => (route, family.creature(route))) }
}

// Returns the form at the young end of a branch.
pub fn Ancestry.form(self, route: [Side], part: Trait) -> Form {
  @creatures[route].forms[Int(part)]
}

// Returns the layer at the young end of a branch.
pub fn Ancestry.layer(self, route: [Side]) -> Layer { @creatures[route].layer }

// Returns the traits that change along a branch.
pub fn Ancestry.changed(self, route: [Side]) -> List<Trait> {
  if route.is_empty() { return [] }
  (parent, child) = (@creatures[route[..route.size - 1]], @creatures[route])
  Trait.all.filter(part => child.forms[Int(part)] != parent.forms[Int(part)])
}

// Returns the number of layers that pass along a branch.
pub fn Ancestry.gap(self, route: [Side]) -> Int {
  if route.is_empty() { 0 } else { @layer(route) - @layer(route[..route.size - 1]) }
}
