# Notes

## Open questions about the spec
- Does Ctrl-C quit when it comes right behind an Esc? The ticket on stray keys says that Ctrl-C always quits, and also that an Esc with another key right behind it counts as Alt, so that neither acts. The game takes it for Alt-Ctrl-C and does nothing, since that can't lose a game, and another Ctrl-C quits.

## Rules that must always hold
1. The change count is the true minimum for the tree on screen, in every score, and in the totals of every view but "What really happened".
2. Swapping two sister branches never changes a score.
3. What I dig up always agrees with the hidden history, and nothing that I've seen is taken back.
4. A tree that scores as well as the hidden history wins, and no other does.
5. However I move the branches, every fossil is on my tree exactly once.
6. I never get more digs than I started with. Digs and searches together never number more than three, and each that's spent shows me something new.
7. The gap count is the shortest that the tree on screen allows, in the same places as rule 1.
8. Until I finish, the screen gives away nothing of an unknown trait, of the history's shape or of the real ancestors, beyond the history's score, my finds and what can be worked out from those and the fossils. A search gives away nothing but its find, or which find it would repeat.
9. What's shown as real is what made my fossils. Starting from the first ancestor and following its changes and gaps gives every fossil's traits and layer, however I played.
10. A number always gives the same puzzle, and the same play gives the same scores and verdict. It gets another puzzle only to keep a rule.
11. A find is the real last common ancestor of the fossils that I selected, with its true traits, layer and family, and is never taken back.
12. Going back to my best tree gives me exactly the score that the "Best so far" line showed.
13. Going back never raises my score.
14. Only Ctrl-C ends a game that's under way without asking, unless the window is too small.
15. Asking to quit, and then playing on, costs me no tree, undo, dig or find.
16. A dig scores every tree that I've had again, and my best is the lowest on what I've now seen.
17. Neither one move alone nor digs alone win a new puzzle.

## Other rules
- Any form of a trait can become any other in one change, and losing a part costs the same as gaining one. No form is assumed for the first ancestor.
- Fossils are always tips, never each other's ancestors. In a score, the time before the oldest fossil isn't a gap.
- A branch's gap is shaded on the row of its oldest fossil, and in a tie on that of the name that's first in the alphabet.
- Where several accounts need equally few changes, the digits and the guessed ancestors show one of them.
- The real first ancestor lived in layer 1, and the traits that it began with aren't changes.
- With every trait known, no two fossils are alike, every trait varies, and no single move improves on the hidden history. Another tree may still beat it.
- The fossils lined up by age don't win a new puzzle before any digs, in whatever order those of one layer come.
- A move and digs together may win, as may a line-up by age after digs.
- A column that looks all alike may hint at an unknown trait, since every trait varies. That's fair deduction.
- The puzzle's number stays on screen, even though it lets a player look the answer up.
- Both trees are judged on the traits seen, so a dig can raise the history's score as well as the player's. The history's score shows from the start.
- A change costs 3 points, and a layer of gap costs 1.
- A winning tree doesn't end the game until the player finishes. Finishing asks first, and is final.
- Playing on after the question before quitting keeps the selection, the traced trait and the find that's showing, but not the last message.
- With no digs left, d says so, even on a complete fossil.
- Neither undo nor g gives a dig back, or takes back a find.
- A tree that undo or g brings back counts as the one that I had last, when there's a tie for my best.
- Going back selects just the fossil that ▸ points at, and keeps the traced trait and the find that's showing. If I'm level with my best, g changes only the message, and leaves nothing to undo.
- Traits that were never dug up are shown with the revealed history, and count for neither tree.
- Tab from the two trees side by side always opens what really happened. Outside the history's two views, r does nothing.
- With a fork selected, a dig is for the fossil that ▸ points at.
- A refused search changes only the message. It gives the first reason that applies: no digs left, only one fossil selected, or an ancestor that I already have.
- A search keeps the selection. The whole tree counts as a real family, and no tree lacks it.
- The key of a find that I don't have does nothing, and doesn't even clear the message.
- A find that's showing stays through the help and the question before finishing, and finishing puts it away. After that it carries over r and Tab as the traced trait does, though the two trees side by side don't show it.
- A find's caption lists no changes, since those would give its parent away.
- On my tree, only a lettered fork's caption says "(guess)".
- The question before finishing names the letters that my tree lacks, whether it wins or loses.
- A signal such as SIGTERM ends the program without asking, and leaves no line in the terminal.
- In a terminal that's too small, the game waits, and only quitting works. There q quits at once, even if the question before quitting was showing.
