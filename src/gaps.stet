// How long lineages must have lived without leaving a fossil.
//
// Sister branches begin at the same moment, so the one whose oldest fossil is younger went unseen
// for the layers in between.
import ./fossil { Fossils, Layer }
import ./tree { FossilId, Side, Tree }

// One way to date a tree: a layer for each fossil and each fork. A fork may be older than the rock.
pub type Dating = tip(Int) | fork(Int, Dating, Dating)

pub spec fn date_of(dating: Dating) -> Int {
  match dating {
    :tip(layer) | :fork(layer, _, _) => layer
  }
}

// Whether each fossil is in its own layer, and no ancestor is younger than its descendants.
pub spec fn is_possible(dating: Dating, tree: Tree, fossils: Fossils) -> Bool {
  match tree {
    :tip(id) => dating is :tip(layer) and layer == fossils[id].layer
    :fork(upper, lower) => dating is :fork(layer, upper_dating, lower_dating)
      and layer <= date_of(upper_dating)
      and layer <= date_of(lower_dating)
      and is_possible(upper_dating, upper, fossils)
      and is_possible(lower_dating, lower, fossils)
  }
}

// The length of all of the branches, in layers. No fossil was left along any of them.
pub spec fn unseen_time(dating: Dating) -> Int {
  match dating {
    :tip(_) => 0
    :fork(layer, upper, lower) =>
      unseen_time(upper) + unseen_time(lower) + (date_of(upper) - layer) + (date_of(lower) - layer)
  }
}

// Dates each fork as late as it can be.
pub spec fn latest_dating(tree: Tree, fossils: Fossils) -> Dating {
  claim is_possible(result, tree, fossils)
  claim 1 <= date_of(result) <= fossil.layer_count

  match tree {
    :tip(id) => :tip(fossils[id].layer)
    :fork(upper, lower) => {
      (a, b) = (latest_dating(upper, fossils), latest_dating(lower, fossils))
      :fork(min(date_of(a), date_of(b)), a, b)
    }
  }
}

// Returns the fewest layers of gap that this tree allows.
pub fn shortest(tree: Tree, fossils: Fossils) -> Int {
  claim result == unseen_time(latest_dating(tree, fossils))
  claim every dating: Dating {
    if is_possible(dating, tree, fossils) { result <= unseen_time(dating) }
  }

  prove every dating: Dating {
    if is_possible(dating, tree, fossils) {
      unseen_time(latest_dating(tree, fossils)) <= unseen_time(dating)
    }
  } by {
    no_dating_is_shorter(dating, tree, fossils)
  }

  :fork(upper, lower) = tree else return 0
  wait = fossils[oldest(upper, fossils)].layer - fossils[oldest(lower, fossils)].layer
  shortest(upper, fossils) + shortest(lower, fossils) + wait.abs()
}

// A tie goes to the lower id, so that swapping sisters doesn't move a gap to another fossil.
pub fn oldest(tree: Tree, fossils: Fossils) -> FossilId {
  claim fossils[result].layer == date_of(latest_dating(tree, fossils))

  match tree {
    :tip(id) => id
    :fork(upper, lower) => {
      (a, b) = (oldest(upper, fossils), oldest(lower, fossils))
      if (fossils[a].layer, a) <= (fossils[b].layer, b) { a } else { b }
    }
  }
}

// Returns, by id, the layer where each fossil's lineage began, given the layer of each fork. A
// branch's gap belongs to its oldest fossil.
pub fn lineage_starts(tree: Tree, fossils: Fossils, layer_at: fn([Side]) -> Layer) -> List<Layer> {
  var starts = fossils.map(found => found.layer)
  for route in tree.routes() {
    :fork(upper, lower) = tree.branch(route) else continue
    start = layer_at(route)
    for id in [oldest(upper, fossils), oldest(lower, fossils)] {
      starts[id] = min(starts[id], start)
    }
  }

  starts
}

// Dating a fork earlier shortens the branch above it by no more than it lengthens those below.
proof fn no_dating_is_shorter(dating: Dating, tree: Tree, fossils: Fossils) {
  require is_possible(dating, tree, fossils)

  spec latest = latest_dating(tree, fossils)
  claim date_of(dating) <= date_of(latest)
  claim unseen_time(dating) >= unseen_time(latest) + (date_of(latest) - date_of(dating))

  if tree is :fork(upper, lower) and dating is :fork(_, upper_dating, lower_dating) {
    no_dating_is_shorter(upper_dating, upper, fossils)
    no_dating_is_shorter(lower_dating, lower, fossils)
  }
}
