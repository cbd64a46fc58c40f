// Trees and fossils for tests.
import random
import ./fossil { Form, Fossil, Fossils, layer_count }
import ./lineage { Creature, Lineage }
import ./tree { Tree }

// Reads a tree in prefix form, where * is a fork and a to l are fossils. "**abc" is ((a, b), c).
pub fn tree_of(text: Str) -> Tree {
  var stack = List<Tree>()
  for _, letter in reverse text.bytes {
    if letter == '*' {
      upper = stack.pop() else panic("a fork has no branches")
      lower = stack.pop() else panic("a fork has one branch")
      stack.push(:fork(upper, lower))
    } else {
      stack.push(:tip(Int(letter) - 'a'))
    }
  }

  [whole] = stack else panic("that isn't one tree")
  whole
}

// Makes a tree of the first `size` fossils. Every shape comes from some seed.
pub fn random_tree(size: Int, seed: u64) -> Tree {
  var rng = random.new(seed), parts = List.filled_by(size, id => Tree.tip(id))
  while parts.size > 1 {
    upper = parts.swap_remove(rng.below(parts.size))
    lower = parts.swap_remove(rng.below(parts.size))
    parts.push(:fork(upper, lower))
  }

  parts[0]
}

// Makes fossils whose shells are spelled out, as - for none, p or s for a form and ? for unknown.
// Their layers are digits. Every other trait is absent, and the remaining fossils are in layer 1.
pub fn fossils_of(shells: Str = "", layers: Str = "") -> Fossils {
  var fossils: Fossils = [Fossil { name: "", layer: 1, traits: [some(Form.absent); 6] }; 12]
  for id, digit in layers.bytes { fossils[id].layer = Int(digit) - '0' }
  for id, letter in shells.bytes {
    fossils[id].traits[0] = match letter {
      '-' => some(Form.absent)
      'p' => some(Form.plain)
      's' => some(Form.showy)
      else => none
    }
  }

  fossils
}

// Makes fossils, named Aina to Lina, with any layers and traits. About a quarter are unknown.
pub fn random_fossils(seed: u64) -> Fossils {
  var rng = random.stream(seed, 1), fossils = fossils_of()
  for id, edit each_fossil in fossils {
    each_fossil.name = "{Char(u8('A' + id))}ina"
    each_fossil.layer = rng.between(1, layer_count)
    for edit form in each_fossil.traits { form = Form.all.get(rng.below(4)) }
  }

  fossils
}

// Gives every unknown trait the form `unseen`.
pub fn filled_in(take fossils: Fossils, unseen: Form) -> Fossils {
  for edit found in fossils {
    for edit form in found.traits { form = some(form else unseen) }
  }

  fossils
}

// Makes ancestors for complete fossils, with any traits and in any layers that are early enough.
pub fn random_lineage(whole: Tree, fossils: Fossils, seed: u64) -> Lineage {
  var rng = random.stream(seed, 2)
  lineage_by(1, whole, fossils, edit rng)
}

// A fork lives no later than `latest`.
fn lineage_by(latest: Int, whole: Tree, fossils: Fossils, edit rng: random.Rng) -> Lineage {
  var forms = [Form.absent; 6]
  match whole {
    :tip(id) => {
      for at, form in fossils[id].traits { forms[at] = form else panic("a trait is unknown") }
      :tip(Creature { forms, layer: fossils[id].layer }, id)
    }
    :fork(upper, lower) => {
      a = lineage_by(layer_count, upper, fossils, edit rng)
      b = lineage_by(layer_count, lower, fossils, edit rng)
      layer = rng.between(1, min(latest, min(a.root().layer, b.root().layer)))
      for edit form in forms { form = Form.all[rng.below(3)] }
      :fork(Creature { forms, layer }, a, b)
    }
  }
}
