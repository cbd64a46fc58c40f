# Notes

## Rules that must always hold
1. The change count and the gap count are the true minimums for the tree on screen, in every score, and in the totals of every view but "What really happened".
2. Swapping two sister branches never changes a score.
3. A tree that scores as well as the hidden history wins, and no other does.
4. However I move the branches, every fossil is on my tree exactly once.
5. What I dig up agrees with the hidden history, and a find is the real last common ancestor of the fossils that I selected, with its true traits, layer and family. Nothing that I've seen or found is taken back.
6. I never gain a dig. Digs and searches together never number more than three, and each that's spent shows me something new.
7. Until I finish, the screen gives away nothing of an unknown trait, of the history's shape or of the real ancestors, beyond the history's score, my finds and what can be worked out from those and the fossils. A search gives away nothing but its find, or which find it would repeat.
8. What's shown as real is what made my fossils. Starting from the first ancestor and following its changes and gaps gives every fossil's traits and layer, however I played.
9. A number always gives the same puzzle, and the same play gives the same scores and verdict. It gets another puzzle only to keep a rule.
10. Neither one move alone nor digs alone win a new puzzle.
11. My best tree is the lowest-scoring of all that I've had, on what I've now seen, so a dig scores them all again. Going back to it gives exactly the score that the "Best so far" line showed, and never raises mine.
12. Of the keys, only Ctrl-C ends a game that's under way without asking, unless the window is too small. Being asked, and playing on, costs me no tree, undo, dig or find.

## Other rules
**A new puzzle**
- Every puzzle starts from the same tree, with nothing to undo, and the order of the names says nothing about who are sisters.
- It's with every trait known that no two fossils are alike, every trait varies and no single move improves on the hidden history. Another tree may still beat it.
- A line-up by age loses before any digs in whatever order the fossils of one layer come.
- The real first ancestor lived in layer 1, and the traits that it began with aren't changes.

**Scores**
- Any form of a trait can become any other in one change, and losing a part costs the same as gaining one. No form is assumed for the first ancestor.
- Fossils are always tips, never each other's ancestors. In a score, the time before the oldest fossil isn't a gap.
- A branch's gap is shaded on the row of its oldest fossil, and in a tie on that of the name that's first in the alphabet.
- Where several accounts need equally few changes, the digits and the guessed ancestors show one of them.
- Both trees are judged on the traits seen, so a dig can raise the history's score as well as mine.

**Digs and searches**
- With a fork selected, a dig is for the fossil that ▸ points at. With no digs left, d says so, even on a complete fossil.
- A refused search changes only the message. It gives the first reason that applies: no digs left, only one fossil selected, or an ancestor that I already have.
- A search keeps the selection. The whole tree counts as a real family, and no tree lacks it.
- The key of a find that I don't have does nothing, and doesn't even clear the message.
- A find that's showing stays through the help and the question before finishing, and finishing puts it away. After that it carries over r and Tab as the traced trait does, though the two trees side by side don't show it.
- A find's caption lists no changes, since those would give its parent away.
- On my tree, only a lettered fork's caption says "(guess)".

**Going back**
- A tree that undo or g brings back counts as the one that I had last, when there's a tie for my best.
- Going back selects just the fossil that ▸ points at, and keeps the traced trait and the find that's showing. If I'm level with my best, g changes only the message, and leaves nothing to undo.

**Finishing and quitting**
- A winning tree doesn't end the game until I finish. Finishing asks first, and is final.
- Tab from the two trees side by side always opens what really happened. Outside the history's two views, r does nothing.
- Playing on after the question before quitting keeps the selection, the traced trait and the find that's showing, but not the last message.
- A signal such as SIGTERM ends the program without asking, and leaves no line in the terminal.
- In a terminal that's too small, the game waits, and only quitting works. There q quits at once, even if the question before quitting was showing.
