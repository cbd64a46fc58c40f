// After the finish, Tab shows what really happened.
import ./app { App }
import ./fossil { Trait }
import ./game { Game }
import ./keyboard { after, each_layout, sheet_of, start }
import ./model { tips }
import ./reader { Listing, Portrait, Sheet }
import ./samples { random_tree }
import ./tree { FossilId, Tree }

// Closes the help, presses the keys, and shows the result in each layout.
fn sheet_after(keys: Str, number: u64 = 1) -> Sheet {
  start(number).pressing(keys).sheet(each_layout())
}

// Digs up Corites, Fenopus and Galella in puzzle 1.
const three_digs = "jjdjjjdjd"

// Puzzle 1 reveals the same with digs as without.
fn revealed_after(keys: Str) -> Sheet { sheet_after("{each("", three_digs)}fy\t{keys}") }

test "the first ancestor of puzzle 1 is the one that lived" {
  founder = revealed_after("hhhh").portrait()
  expect founder.words() == "none none none fins none fang"
  expect founder.title == "Ancestor of 12" and founder.age == "lived in layer 1"
}

test "puzzle 1 shows all 18 of its changes, and all 25 layers of gap" {
  listing = revealed_after("").listing()
  expect listing.change_counts == [4, 3, 4, 1, 2, 4] and listing.gaps == 25
  expect listing.marked_changes() == 18
  expect listing.heading == "What really happened"
}

test "the scoreboard still has the fewest possible, in both views" {
  sheet = sheet_after(each("fy\t", "fy\tr"))
  expect sheet.scores().own == "19×3 +  25 =   82"
  expect sheet.scores().history == "14×3 +  16 =   58"
}

test "the rock shades the layers in which each lineage really lived unseen" {
  entries = revealed_after("").listing().entries.sorted_by(entry => entry.id)
  expect entries.map(entry => entry.rock.count("░░")) == [2, 2, 2, 1, 1, 3, 3, 1, 2, 1, 4, 3]
  expect entries.all(entry => entry.rock.contains("░░●"))
}

// The real founder of puzzle 1 had fangs and no eyes, but the fewest changes suggest the opposite.
test "r flips between the guess and the truth for one ancestor" {
  sheet = sheet_after("fy\thhhhr")
  (founder, listing) = (sheet.portrait(), sheet.listing())
  expect founder.title == "Ancestor of 12 (guess)" and founder.age == "lived by layer 2"
  expect founder.words() == "none none pair fins none none"
  expect listing.change_counts == [4, 2, 3, 1, 2, 2] and listing.gaps == 16
  expect after("fy\thhhhrr") == after("fy\thhhh")
}

// Returns the initials of the fossils on each branch that has a 1.
fn marked_families(sheet: Sheet) -> List<Text> {
  limbs = sheet.listing().drawing.limbs.filter(limb => limb.mark == "1")
  limbs.map(limb => limb.initials()).sorted()
}

test "jaws really changed four times, and are still traced in the guess, which needs two" {
  expect marked_families(revealed_after("6")) == ["CE", "CEGIJKL", "G", "H"]
  expect marked_families(sheet_after("fy\t6r")).size == 2
}

test "the ancestor of Abax and Fenopus had just coiled its shell" {
  ancestor = revealed_after("jh").portrait()
  expect ancestor.words() == "coil long many fins none fang"
  expect ancestor.age == "lived in layer 4" and ancestor.changed == ["shell"]
}

test "only the fossils that weren't dug up have capitals" {
  entries = sheet_after("{three_digs}fy\t").listing().entries
  unseen = entries.filter(entry => entry.words.any(word => word != word.lower_ascii()))
  expect unseen.map(entry => entry.name).sorted() == ["Huxax", "Iskites", "Jorites"]
}

test "gaps count from the first ancestor, even before the oldest fossil" {
  sheet = sheet_after("fy\t" + "h".repeat(11), 7)
  (founder, listing) = (sheet.portrait(), sheet.listing())
  expect App.new(7).game.fossils().map(found => Int(found.layer)).min() == 3
  expect founder.age == "lived in layer 1" and founder.words() == "none long none feet none fang"
  expect listing.change_counts == [2, 4, 2, 3, 3, 3] and listing.gaps == 32
  expect sheet.scores().history == "15×3 +  14 =   59"
}

test "r does nothing before the finish, or on the two trees" {
  keys = each("", "u", "?", "\r", "f", "fy", "fy\tr\t")
  expect after(keys + "r") == after(keys)
}

test "Tab always opens what really happened" {
  expect sheet_after("fy\tr\t\t").listing().heading == "What really happened"
}

// Selects a branch with the keys, starting from the top row, and reads its portrait.
fn portrait_of(branch: Tree, revealed: App, whole: Tree) -> Portrait {
  id = tips(branch)[0]
  row = tips(whole).find(id) else panic("it isn't drawn")
  climbs = model.branches_of(branch).count(inner => tips(inner).has(id)) - 1
  sheet_of(after("j".repeat(row) + "h".repeat(climbs), revealed)).portrait()
}

fn layer_of(creature: Portrait) -> Int {
  creature.age.cut_last(' ').1?.to_int() else panic("it has no layer")
}

// Follows the changes and the gaps on screen from the first ancestor, as a player could. Each
// creature on the way has to be the one that lived, and each line has to end in its fossil.
fn check_replay(revealed: App) {
  truth = game.secret_of(revealed.game)
  listing = sheet_of(revealed).listing()
  whole = listing.drawing.tree
  creatures =
    Map.of(model.branches_of(whole), branch => (tips(branch), portrait_of(branch, revealed, whole)))
  var counts = List.filled(6, 0), waits = List.filled(12, 0)
  for branch in model.branches_of(whole) {
    (parent, real) = (creatures[tips(branch)], model.creature_of(truth.lineage, branch))
    expect parent.forms == real.forms and layer_of(parent) == real.layer
    :fork(upper, lower) = branch else continue
    for heirs in [upper, lower] {
      child = creatures[tips(heirs)]
      changed = Trait.all.filter(part => child.forms[Int(part)] != parent.forms[Int(part)])
      expect child.changed == changed.map(part => Text(part.name))
      expect listing.limb(heirs).count() == changed.size
      for part in changed { counts[Int(part)] += 1 }
      waits[model.oldest_of(heirs, truth.fossils)] += layer_of(child) - layer_of(parent)
    }
  }

  expect creatures[tips(whole)].changed.is_empty() and listing.limb(whole).count() == 0
  expect listing.change_counts == counts and listing.gaps == waits.sum()
  for entry in listing.entries {
    (creature, found) = (creatures[[entry.id]], truth.fossils[entry.id])
    expect found.traits.map(form => form) == creature.forms.map(form => some(form))
    expect entry.words.join(" ").lower_ascii() == creature.words()
    expect found.layer == layer_of(creature) and entry.rock.count("░░") == waits[entry.id]
  }
}

test "in any puzzle, however it was played, what's shown is what made the fossils" (
  number: u64,
  seed: u64,
  digs: [FossilId; 5],
) {
  var played = game.with_tree(Game.new(number), random_tree(tree.fossil_count, seed))

  // A dig that's refused is part of play too.
  for id in digs {
    played.dig(id) catch _ {}
  }

  check_replay(after("fy\t", app.playing(played)))
}
