# Reviews

## 2027-01-09, at dcc0fb6: no bug found

### What I tried
All of it was in the built program, on a pseudo-terminal, reading the screen back.

- **Random play.** 263 games, 73,000 keys, in both layouts and with the tallest trees. After every key I compared the screen with a model written apart from the project's: the tree, both scores, the digits, the gaps, the preview, the best so far, undo, digs, searches and letters. At the end I compared the verdict and the ticks. Nothing differed.
- **Puzzles 1 to 2,000.** The fossils agree with the reveal, and the real totals add up and are never below the minimum. No starting tree wins, with any choice of digs, and no line-up by age wins before a dig. The slowest puzzle came up in 0.16 s. The largest number goes on to puzzle 0.
- **Going back.** g twice, g after undo, after a dig and during the question before finishing, winning by g, and g in the next puzzle.
- **The terminal.** Pasted text, function keys, control keys, capitals and non-ASCII text do nothing. The game survives resizing from 0 by 0 to 1000 by 300, and keys typed in a window that's too small are dropped. A hangup ends it. Bad arguments and a missing terminal are refused with a message.
- **A long game.** Keys slow down as the game grows, but after 5,000 swaps one still takes about 2 ms.

### For the owner to decide
These aren't bugs, as NOTES.md allows each one, but a player could mind them.

1. **A dig can take your best tree out of g's reach.** In puzzle 1, move Abax beside Dovodon (80) and Lumax beside Bryura (85). The line offers 80. Dig Fenopus, and it offers 85, and g brings back the starting tree. The ticket says "with the changes, gaps and score that it had". This is the open question in NOTES.md. I'd keep it as it is, since the old score would no longer be the true minimum.
2. **Lining the fossils up by age can win after digs, in 118 of the first 2,000 puzzles,** given the right digs and the right order within each layer. In puzzle 42, let them branch off one at a time: Galopus, Eldina, Fenopus, Lumella, Bryax, Huxaris, Coropus, Abites, Kelina, Jorura, Dovella, Iskodon. That's 52 against 49. Dig Dovella, and it's 52 against 52, which wins with 2 of the 10 real families. Ruling that out would change the puzzles that those numbers give.
3. **One stray q loses the game in play.** It doesn't ask, nothing is saved, and q lies beside a, 1 and 2, which are all used in play. The puzzle's number goes with the screen, so a random puzzle can't be started again unless the player noted it.
4. **A refused search is a free clue.** In puzzle 1, press ← four times and m, to find A, the first ancestor. Then select Bryura, and press ← and m. "That would only find A again." costs nothing, and tells you that Bryura and Corites are on opposite sides of the first fork. You can go on asking until an answer is a new ancestor.

## 2027-01-09, at 8643970: no bug found

A second look at the same code, in places that the review above left out.

### What I tried
- **Every puzzle that can come up at random, 0 to 999,999.** I dealt them through a caller that isn't committed, and none crashed or hung. No two are alike. In each, six fossils are damaged, what's seen agrees with the history, no two fossils are alike, every trait varies and the starting tree loses. Both opening scores match a count of my own.
- **Colors and highlights,** in the built program: 123 random games and 12,600 screens, in both layouts, on my tree and in both views of the history. A traced trait's color changes just where there's a digit, and agrees with the known traits, the ancestor's portrait and its caption. The heavy lines follow the selection, and the held branch has its own color.
- **Leaving and coming back,** in tmux. A held branch survives Ctrl-Z, bg and fg, and play goes on after SIGTSTP and SIGSTOP. Ctrl-C and SIGTERM give the terminal back. Piped input or output is refused with a message.
- **Other terminals.** Keypad keys, the key codes of rxvt and the Linux console, mouse and focus reports, a terminal's own replies and a byte that isn't UTF-8 never set off a dig, a search or a quit. It plays with NO_COLOR, LANG=C and TERM=dumb.
- **Fast typing.** In 25 games, 200 keys sent at once left the same screen as when sent one by one, and as a redraw by Ctrl-L.

### For the owner to decide
These aren't bugs, as nothing in SPEC.md, README.md or NOTES.md rules them out, but a player could mind them.

1. **A few puzzles are won with almost no play.** In 5 of the million, digs alone make the starting tree win: 26157, 211324, 790423, 871286 and 943200. In 26157, dig Huxax, and 60 against 58 becomes 60 against 61, which wins with 1 of the 10 real families. Another 744 are won by one move and no dig. In 278, move Abura beside Lumax, for 57 against 57. Ruling these out would change the puzzles that those numbers give.
2. **In "The hidden history", a branch can contradict the fossil at its end.** In puzzle 1, press f, y, Tab, r and 2, and select Fenopus. Its row and its portrait have short spines, but its branch has the color of long ones, and shows no change. The guess uses only the traits that were dug up, as README.md says, though on screen it can look like a miscount.
3. **Alt with a letter acts as the letter.** Alt-d spends a dig, and Alt-q quits without asking. That's the price of reading Esc as a key of its own.
