# Notes

## Open questions about the spec
- **Which traits count when the two trees are compared?** Those that the player has seen, for both trees, so the score on screen is the one that's judged. A dig can therefore raise the history's score as well as the player's.
- **May the player see the history's score before the end?** Yes, as the target. Its shape stays hidden.
- **How do changes weigh against gaps?** A change costs 3 points, and a layer of gap costs 1.

## Rules that must always hold
1. The change count is the true minimum for the tree on screen.
2. Swapping two sister branches never changes a score.
3. What I dig up always agrees with the hidden history, and nothing that I've seen is taken back.
4. A tree that scores as well as the hidden history wins, and no other does.
5. However I move the branches, every fossil is on my tree exactly once.
6. I never get more digs than I started with, and never lose one for nothing.
7. The gap count is the shortest that the tree on screen allows.
