// The fewest times that a trait must have changed on a tree, found by Fitch's method.
import ./fossil { Form, Fossils, Trait }
import ./tree { Tree }

// One way that a trait might have evolved on a tree: a form for each fossil and each ancestor.
pub type Story = tip(Form) | fork(Form, Story, Story)

// Whether a story has the tree's shape, and agrees with every form that's known.
pub spec fn fits(story: Story, tree: Tree, fossils: Fossils, part: Trait) -> Bool {
  match tree {
    :tip(id) => {
      known = fossils[id].traits[Int(part)]
      story is :tip(form) and (known is none or known == form)
    }
    :fork(upper, lower) => story is :fork(_, upper_story, lower_story)
      and fits(upper_story, upper, fossils, part)
      and fits(lower_story, lower, fossils, part)
  }
}

// The number of branches whose two ends have different forms.
pub spec fn changes_in(story: Story) -> Int {
  match story {
    :tip(_) => 0
    :fork(form, upper, lower) => changes_in(upper)
      + changes_in(lower)
      + (if form_of(upper) == form { 0 } else { 1 })
      + (if form_of(lower) == form { 0 } else { 1 })
  }
}

spec fn form_of(story: Story) -> Form {
  match story {
    :tip(form) | :fork(form, _, _) => form
  }
}

pub fn Story.root(self) -> Form {
  match self {
    :tip(form) | :fork(form, _, _) => form
  }
}

// A set of forms.
pub data Forms { absent: Bool, plain: Bool, showy: Bool }

fn Forms.possible(known: Form?) -> Forms {
  form = known else return Forms { absent: true, plain: true, showy: true }
  Forms { absent: form is :absent, plain: form is :plain, showy: form is :showy }
}

fn Forms.has(self, form: Form) -> Bool {
  match form {
    :absent => @absent
    :plain => @plain
    :showy => @showy
  }
}

fn Forms.is_empty(self) -> Bool { not (@absent or @plain or @showy) }

fn Forms.first(self) -> Form {
  require not @is_empty()

  if @absent { :absent } else if @plain { :plain } else { :showy }
}

fn Forms.common(self, other: Forms) -> Forms {
  Forms {
    absent: @absent and other.absent,
    plain: @plain and other.plain,
    showy: @showy and other.showy,
  }
}

fn Forms.union(self, other: Forms) -> Forms {
  Forms {
    absent: @absent or other.absent,
    plain: @plain or other.plain,
    showy: @showy or other.showy,
  }
}

// The fewest changes that a branch needs, and the forms that its root can have with that few.
data Best { count: Int, forms: Forms }

// Returns the fewest changes that explain one trait. An unknown form may be whichever suits.
pub fn fewest(tree: Tree, fossils: Fossils, part: Trait) -> Int {
  // No story needs fewer, and `simplest_story` gives one that needs just this many.
  claim every story: Story {
    if fits(story, tree, fossils, part) { result <= changes_in(story) }
  }

  claim result == fitch(tree, fossils, part).count

  prove every story: Story {
    if fits(story, tree, fossils, part) { fitch(tree, fossils, part).count <= changes_in(story) }
  } by {
    no_story_is_simpler(story, tree, fossils, part)
  }

  best(tree, fossils, part).count
}

// Returns a story with the fewest changes. There may be others.
pub fn simplest_story(tree: Tree, fossils: Fossils, part: Trait) -> Story {
  claim fits(result, tree, fossils, part)
  claim changes_in(result) == fitch(tree, fossils, part).count

  story_below(:absent, tree, fossils, part)
}

// Keeps the form that's inherited from above if that costs no more.
fn story_below(inherited: Form, tree: Tree, fossils: Fossils, part: Trait) -> Story {
  claim fits(result, tree, fossils, part)
  claim changes_in(result) == fitch(tree, fossils, part).count
  claim (result.root() == inherited) == fitch(tree, fossils, part).forms.has(inherited)

  forms = best(tree, fossils, part).forms
  form = if forms.has(inherited) { inherited } else { forms.first() }
  :fork(upper, lower) = tree else return :tip(form)
  :fork(form, story_below(form, upper, fossils, part), story_below(form, lower, fossils, part))
}

fn best(tree: Tree, fossils: Fossils, part: Trait) -> Best {
  claim result.count == fitch(tree, fossils, part).count
  claim result.forms == fitch(tree, fossils, part).forms

  match tree {
    :tip(id) => Best { count: 0, forms: Forms.possible(fossils[id].form(part)) }
    :fork(upper, lower) => {
      (a, b) = (best(upper, fossils, part), best(lower, fossils, part))
      common = a.forms.common(b.forms)
      if common.is_empty() {
        Best { count: a.count + b.count + 1, forms: a.forms.union(b.forms) }
      } else {
        Best { count: a.count + b.count, forms: common }
      }
    }
  }
}

pub spec data ExactBest { count: Int, forms: Forms }

// `best`, in a form that lemmas can use.
pub spec fn fitch(tree: Tree, fossils: Fossils, part: Trait) -> ExactBest {
  claim not result.forms.is_empty()

  match tree {
    :tip(id) => ExactBest { count: 0, forms: Forms.possible(fossils[id].form(part)) }
    :fork(upper, lower) => {
      (a, b) = (fitch(upper, fossils, part), fitch(lower, fossils, part))
      common = a.forms.common(b.forms)
      if common.is_empty() {
        ExactBest { count: a.count + b.count + 1, forms: a.forms.union(b.forms) }
      } else {
        ExactBest { count: a.count + b.count, forms: common }
      }
    }
  }
}

proof fn no_story_is_simpler(story: Story, tree: Tree, fossils: Fossils, part: Trait) {
  require fits(story, tree, fossils, part)

  spec least = fitch(tree, fossils, part)
  claim changes_in(story) >= least.count + if least.forms.has(story.root()) { 0 } else { 1 }

  if tree is :fork(upper, lower) and story is :fork(_, upper_story, lower_story) {
    no_story_is_simpler(upper_story, upper, fossils, part)
    no_story_is_simpler(lower_story, lower, fossils, part)
  }
}
