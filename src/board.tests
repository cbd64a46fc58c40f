import ./fossil { Form, Fossils }
import ./history { History }
import ./model
import ./reader { Listing, Sheet }
import ./samples { filled_in, random_fossils, random_tree }

// For each trait, the words for its three forms.
const words = [
  ["none", "dome", "coil"],
  ["none", "short", "long"],
  ["none", "pair", "many"],
  ["none", "feet", "fins"],
  ["none", "whip", "fork"],
  ["none", "beak", "fang"],
]

fn word_for(id: FossilId, at: Int, seen: Fossils, real: Fossils?) -> Text {
  if seen[id].traits[at] is some(form) { return words[at][Int(form)] }
  whole = real else return "?"
  words[at][Int(whole[id].traits[at] else panic("a real fossil has every trait"))].upper_ascii()
}

// Checks that each row tells the truth about its fossil, and shades the layers in `waits`.
fn check_rows(listing: Listing, seen: Fossils, real: Fossils?, waits: [Int]) {
  expect model.tips(listing.drawing.tree).sorted() == tree.all_ids()
  for entry in listing.entries {
    (layer, wait) = (seen[entry.id].layer, waits[entry.id])
    expect entry.name == seen[entry.id].name
    expect entry.words == List.filled_by(6, at => word_for(entry.id, at, seen, real))
    expect entry.rock
      == "{"· ".repeat(layer - wait - 1)}{"░░".repeat(wait)}●{" ·".repeat(8 - layer)}"
  }
}

// Checks that the counts are the fewest for the tree that's drawn. Only the `seen` traits count.
pub fn check_listing(listing: Listing, seen: Fossils, real: Fossils?, traced: Trait?) {
  whole = listing.drawing.tree
  expect listing.heading == if real is none { "Your tree" } else { "The hidden history" }

  waits = model.gap_lengths(whole, seen)
  check_rows(listing, seen, real, waits)

  counts = model.change_counts(whole, seen)
  marked = listing.marked_changes()
  expect listing.change_counts == counts and listing.gaps == waits.sum()
  expect marked == if traced is some(part) { counts[Int(part)] } else { counts.sum() }
}

// Checks that the rock, the digits, the colors and the totals are all what really happened.
pub fn check_real_listing(listing: Listing, seen: Fossils, truth: History, traced: Trait?) {
  expect listing.heading == "What really happened"

  var counts = List.filled(6, 0), waits = List.filled(12, 0)
  for limb in listing.drawing.limbs {
    creature = model.creature_of(truth.lineage, limb.branch)
    if traced is some(part) {
      expect limb.style.color == page.form_style(creature.forms[Int(part)]).color
    }

    :fork(upper, lower) = limb.branch else continue
    for heirs in [upper, lower] {
      child = model.creature_of(truth.lineage, heirs)
      changed = Trait.all.filter(part => child.forms[Int(part)] != creature.forms[Int(part)])
      expect listing.limb(heirs).count() == changed.count(part => traced is none or traced == part)
      for part in changed { counts[Int(part)] += 1 }
      waits[model.oldest_of(heirs, seen)] += child.layer - creature.layer
    }
  }

  check_rows(listing, seen, truth.fossils, waits)
  expect listing.change_counts == counts and listing.gaps == waits.sum()
}

fn drawn(shown: Board, rows: Int) -> Listing {
  var frame = Frame.new((80, rows))
  shown.draw(edit frame)
  Sheet(frame).listing()
}

fn random_board(seed: u64) -> Board {
  Board {
    account: Account.own(random_tree(fossil_count, seed), random_fossils(seed)),
    cursor: Cursor { fossil: 0 },
  }
}

test "any board reads back as its tree, its fossils and their counts" (seed: u64, traced: Trait?) {
  shown = Board { ..random_board(seed), traced }
  listing = drawn(shown, each(24, 35))
  expect listing.drawing.tree == shown.account.tree
  check_listing(listing, shown.account.seen, none, traced)
}

test "revealed traits are shown in capitals, and aren't counted" (seed: u64, unseen: Form) {
  shown = random_board(seed)
  (whole, seen) = (shown.account.tree, shown.account.seen)
  real = filled_in(seen, unseen)
  listing = drawn(Board { ..shown, account: Account.guessed(whole, seen, real) }, each(24, 35))
  check_listing(listing, seen, real, none)
}

test "a traced trait's colors agree with the fossils, and change just at its digits" (seed: u64) {
  shown = random_board(seed)
  traces = Trait.all.map(part => drawn(Board { ..shown, traced: part }, 24))
  for at, listing in traces {
    // A digit is bold, so the colors are all that's compared.
    for limb in listing.drawing.limbs {
      match limb.branch {
        :tip(id) => if shown.account.seen[id].traits[at] is some(form) {
          expect limb.style.color == page.form_style(form).color
        }
        :fork(upper, lower) => for child in [listing.limb(upper), listing.limb(lower)] {
          expect child.mark == if child.style.color == limb.style.color { "" } else { "1" }
        }
      }
    }
  }

  for limb in drawn(shown, 24).drawing.limbs {
    expect limb.count() == traces.sum(listing => listing.limb(limb.branch).count())
  }
}
