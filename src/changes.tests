import ./samples { fossils_of, random_fossils, random_tree, tree_of }

fn shell_changes(tree: Str, shells: Str) -> Int {
  fewest(tree_of(tree), fossils_of(shells), :shell)
}

test "a shell evolves once if its owners are sisters, and twice if they're apart" {
  expect shell_changes("**ab*cd", "pp--") == 1
  expect shell_changes("**ab*cd", "p-p-") == 2
  expect shell_changes("**ab*cd", "pppp") == 0
  expect shell_changes("**ab*cd", "ps-s") == 2
}

test "an unknown form costs nothing, and hides nothing" {
  expect shell_changes("**ab*cd", "????") == 0
  expect shell_changes("**ab*cd", "p?p?") == 0
  expect shell_changes("**ab*cd", "p??s") == 1
}

// Counts the changes when the ancestors take their forms from the digits of `choice`, in base 3.
fn changes_if(tree: Tree, fossils: Fossils, above: Form?, edit choice: Int) -> Int {
  match tree {
    :tip(id) => if fossils[id].traits[0] is some(form) and above != form { 1 } else { 0 }
    :fork(upper, lower) => {
      form = Form.all[choice % 3]
      choice /= 3
      below = changes_if(upper, fossils, form, edit choice)
      own = if above is none or above == form { 0 } else { 1 }
      own + below + changes_if(lower, fossils, form, edit choice)
    }
  }
}

test "the count matches a search of every form for every ancestor" (seed: u64) {
  (tree, fossils) = (random_tree(7, seed), random_fossils(seed))
  counts = List.filled_by(3.pow(6), number => {
    var choice = number
    changes_if(tree, fossils, none, edit choice)
  })

  expect counts.min() == fewest(tree, fossils, :shell)
}

test "the simplest story gives an unknown shell its sister's form" {
  story = simplest_story(tree_of("**abc"), fossils_of("s?-"), :shell)
  expect story == :fork(:absent, :fork(:showy, :tip(:showy), :tip(:showy)), :tip(:absent))
}
