# Reviews

## 2027-01-09, at dcc0fb6: no bug found

### What I tried
All of it was in the built program, on a pseudo-terminal, reading the screen back.

- **Random play.** 263 games, 73,000 keys, in both layouts and with the tallest trees. After every key I compared the screen with a model written apart from the project's: the tree, both scores, the digits, the gaps, the preview, the best so far, undo, digs, searches and letters. At the end I compared the verdict and the ticks. Nothing differed.
- **Puzzles 1 to 2,000.** The fossils agree with the reveal, and the real totals add up and are never below the minimum. No starting tree wins, with any choice of digs, and no line-up by age wins before a dig. The slowest puzzle came up in 0.16 s. The largest number goes on to puzzle 0.
- **Going back.** g twice, g after undo, after a dig and during the question before finishing, winning by g, and g in the next puzzle.
- **The terminal.** Pasted text, function keys, control keys, capitals and non-ASCII text do nothing. The game survives resizing from 0 by 0 to 1000 by 300, and keys typed in a window that's too small are dropped. A hangup ends it. Bad arguments and a missing terminal are refused with a message.
- **A long game.** Keys slow down as the game grows, but after 5,000 swaps one still takes about 2 ms.

### For the owner to decide
These aren't bugs, as NOTES.md allows each one, but a player could mind them.

1. **A dig can take your best tree out of g's reach.** In puzzle 1, move Abax beside Dovodon (80) and Lumax beside Bryura (85). The line offers 80. Dig Fenopus, and it offers 85, and g brings back the starting tree. The ticket says "with the changes, gaps and score that it had". This is the open question in NOTES.md. I'd keep it as it is, since the old score would no longer be the true minimum.
2. **Lining the fossils up by age can win after digs, in 118 of the first 2,000 puzzles,** given the right digs and the right order within each layer. In puzzle 42, let them branch off one at a time: Galopus, Eldina, Fenopus, Lumella, Bryax, Huxaris, Coropus, Abites, Kelina, Jorura, Dovella, Iskodon. That's 52 against 49. Dig Dovella, and it's 52 against 52, which wins with 2 of the 10 real families. Ruling that out would change the puzzles that those numbers give.
3. **One stray q loses the game in play.** It doesn't ask, nothing is saved, and q lies beside a, 1 and 2, which are all used in play. The puzzle's number goes with the screen, so a random puzzle can't be started again unless the player noted it.
4. **A refused search is a free clue.** In puzzle 1, press ← four times and m, to find A, the first ancestor. Then select Bryura, and press ← and m. "That would only find A again." costs nothing, and tells you that Bryura and Corites are on opposite sides of the first fork. You can go on asking until an answer is a new ancestor.
