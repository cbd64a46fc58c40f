// What a tree's ancestors looked like, either as a guess or as they really were.
import ./changes { Story }
import ./fossil { Form, Fossils, Trait }
import ./lineage { Lineage }
import ./tree { Side, Tree }

// A story for each trait, in the order of `Trait.all`.
pub type Ancestry { stories: List<Story> }

// Returns one of the accounts that need the fewest changes.
pub fn Ancestry.new(whole: Tree, fossils: Fossils) -> Ancestry {
  Ancestry { stories: Trait.all.map(part => changes.simplest_story(whole, fossils, part)) }
}

pub fn Ancestry.real(family: Lineage) -> Ancestry {
  Ancestry { stories: Trait.all.map(part => story_of(family, part)) }
}

fn story_of(family: Lineage, part: Trait) -> Story {
  form = family.root().forms[Int(part)]
  :fork(_, upper, lower) = family else return :tip(form)
  :fork(form, story_of(upper, part), story_of(lower, part))
}

// Returns the form at the young end of a branch.
pub fn Ancestry.form(self, route: [Side], part: Trait) -> Form {
  form_in(@stories[Int(part)], route)
}

// Returns the traits that change along a branch.
pub fn Ancestry.changed(self, route: [Side]) -> List<Trait> {
  if route.is_empty() { return [] }
  Trait.all.filter(part => @form(route, part) != @form(route[..route.size - 1], part))
}

fn form_in(story: Story, route: [Side]) -> Form {
  [side, ..] = route else return story.root()
  :fork(_, upper, lower) = story else panic("the route goes past a tip")
  if side is :upper { form_in(upper, route[1..]) } else { form_in(lower, route[1..]) }
}
