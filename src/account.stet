// What the board says about a tree. There's a constructor for each of its three views, which has
// all that makes that view different, so the code that draws needn't ask which one it has.
import ./ancestry { Ancestry }
import ./changes
import ./fossil { Fossils, Trait }
import ./gaps
import ./history { History }
import ./tree { Tree }

// `changes` has a count for each trait.
pub data Totals { changes: List<Int>, gaps: Int }

// The forks whose captions say "(guess)", because their ancestors could otherwise be taken for the
// creatures that really lived.
pub type Warning = no_forks | lettered_forks | all_forks

pub data Account {
  heading: Text,
  tree: Tree,
  seen: Fossils,      // as the player has seen them
  revealed: Fossils,  // the same, with any traits that the finish has given away
  ancestry: Ancestry,
  totals: Totals,
  dating: Text,  // the words before an ancestor's layer
  warning: Warning,
}

// The player's tree, explained by the fewest changes and the shortest gaps, as in its score.
pub fn Account.own(whole: Tree, seen: Fossils) -> Account {
  Account {
    heading: "Your tree",
    tree: whole,
    seen,
    revealed: seen,
    ancestry: Ancestry.guessed(whole, seen),
    totals: Totals {
      changes: Trait.all.map(part => changes.fewest(whole, seen, part)),
      gaps: gaps.shortest(whole, seen),
    },
    dating: "lived by",
    warning: :lettered_forks,
  }
}

// The history's tree, explained in the same way, beside the whole fossils.
pub fn Account.guessed(whole: Tree, seen: Fossils, revealed: Fossils) -> Account {
  Account {
    ..Account.own(whole, seen),
    heading: "The hidden history",
    revealed,
    warning: :all_forks,
  }
}

// The history's tree, with the creatures that lived and all that happened to them.
pub fn Account.real(truth: History, seen: Fossils) -> Account {
  ancestry = Ancestry.real(truth.lineage)
  routes = truth.tree.routes()
  changed = routes.flat_map(route => ancestry.changed(route))
  totals = Totals {
    changes: Trait.all.map(part => changed.count(other => other == part)),
    gaps: routes.sum(route => ancestry.gap(route)),
  }

  Account {
    heading: "What really happened",
    tree: truth.tree,
    seen,
    revealed: truth.fossils,
    ancestry,
    totals,
    dating: "lived in",
    warning: :no_forks,
  }
}
