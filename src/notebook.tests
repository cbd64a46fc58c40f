// Returns the notebook as it would be after having these trees too, each the best yet.
pub fn having_tried(notes: Notebook, trees: List<Tree>) -> Notebook {
  tried = notes.tried + trees.map(whole => Frozen.of(whole))
  Notebook { ..notes, tried, best_at: tried.size - 1 }
}

// Returns the tree that's kept as the best, even if it's only level with the one in hand.
pub fn kept_best(notes: Notebook) -> Tree { notes.tried[notes.best_at] }
