// After the finish, Tab shows what really happened.
import ./app { App }
import ./fossil { Trait }
import ./game { Game }
import ./model { tips }
import ./reader { Listing, Portrait, Sheet }
import ./samples { random_tree }
import ./tree { FossilId, Tree }
import ./view

fn sheet_after(keys: Str, number: u64 = 1) -> Sheet {
  view.sheet_of(view.after(keys, App.new(number)), (80, each(24, 35)))
}

fn words_for(creature: Portrait) -> Text {
  Trait.all.map(part => part.word(creature.forms[Int(part)])).join(" ")
}

test "the first ancestor of puzzle 1 is the one that lived" {
  founder = sheet_after("fy\thhhh").portrait()
  expect words_for(founder) == "none none none fins none fang"
  expect founder.title == "Ancestor of 12" and founder.age == "lived in layer 1"
}

test "puzzle 1 shows all 18 of its changes, and all 25 layers of gap" {
  listing = sheet_after("fy\t").listing()
  expect listing.change_counts == [4, 3, 4, 1, 2, 4] and listing.gaps == 25
  expect listing.drawing.limbs.sum(limb => limb.count()) == 18
  expect listing.heading == "What really happened"
}

// Selects a branch with the keys, starting from the top row, and reads its portrait.
fn portrait_of(branch: Tree, revealed: App, whole: Tree) -> Portrait {
  id = tips(branch)[0]
  row = tips(whole).find(id) else panic("it isn't drawn")
  climbs = model.branches_of(branch).count(inner => tips(inner).has(id)) - 1
  view.sheet_of(view.after("j".repeat(row) + "h".repeat(climbs), revealed), (80, 24)).portrait()
}

fn layer_of(creature: Portrait) -> Int {
  creature.age.cut_last(' ').1?.to_int() else panic("it has no layer")
}

// Follows the changes and the gaps on screen from the first ancestor, as a player could. Each
// creature on the way has to be the one that lived, and each line has to end in its fossil.
fn check_replay(revealed: App) {
  truth = game.secret_of(revealed.game)
  listing = view.sheet_of(revealed, (80, 24)).listing()
  whole = listing.drawing.tree
  creatures =
    Map.of(model.branches_of(whole), branch => (tips(branch), portrait_of(branch, revealed, whole)))
  var counts = List.filled(6, 0), waits = List.filled(12, 0)
  for branch in model.branches_of(whole) {
    (parent, real) = (creatures[tips(branch)], model.creature_of(truth.lineage, branch))
    expect parent.forms == real.forms and layer_of(parent) == real.layer
    :fork(upper, lower) = branch else continue
    for heirs in [upper, lower] {
      child = creatures[tips(heirs)]
      changed = Trait.all.filter(part => child.forms[Int(part)] != parent.forms[Int(part)])
      expect child.changed == changed.map(part => Text(part.name))
      expect listing.limb(heirs).count() == changed.size
      for part in changed { counts[Int(part)] += 1 }
      waits[model.oldest_of(heirs, truth.fossils)] += layer_of(child) - layer_of(parent)
    }
  }

  expect creatures[tips(whole)].changed.is_empty() and listing.limb(whole).count() == 0
  expect listing.change_counts == counts and listing.gaps == waits.sum()
  for entry in listing.entries {
    (creature, found) = (creatures[[entry.id]], truth.fossils[entry.id])
    expect found.traits.map(form => form) == creature.forms.map(form => some(form))
    expect entry.words.join(" ").lower_ascii() == words_for(creature)
    expect found.layer == layer_of(creature) and entry.rock.count("░░") == waits[entry.id]
  }
}

test "in any puzzle, however it was played, what's shown is what made the fossils" (
  number: u64,
  seed: u64,
  digs: [FossilId; 5],
) {
  var played = game.with_tree(Game.new(number), random_tree(tree.fossil_count, seed))

  // A dig that's refused is part of play too.
  for id in digs {
    played.dig(id) catch _ {}
  }

  check_replay(view.after("fy\t", app.playing(played)))
}
