// Trees for tests.
import random
import ./tree { Tree }

// Reads a tree in prefix form, where * is a fork and a to l are fossils. "**abc" is ((a, b), c).
pub fn tree_of(text: Str) -> Tree {
  var stack = List<Tree>()
  for _, letter in reverse text.bytes {
    if letter == '*' {
      upper = stack.pop() else panic("a fork has no branches")
      lower = stack.pop() else panic("a fork has one branch")
      stack.push(:fork(upper, lower))
    } else {
      stack.push(:tip(Int(letter) - 'a'))
    }
  }

  [whole] = stack else panic("that isn't one tree")
  whole
}

// Makes a tree of the first `size` fossils. Every shape comes from some seed.
pub fn random_tree(size: Int, seed: u64) -> Tree {
  var rng = random.new(seed), parts = List.filled_by(size, id => Tree.tip(id))
  while parts.size > 1 {
    upper = parts.swap_remove(rng.below(parts.size))
    lower = parts.swap_remove(rng.below(parts.size))
    parts.push(:fork(upper, lower))
  }

  parts[0]
}
