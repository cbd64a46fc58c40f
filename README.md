# Branches and Missing Fossils

A terminal puzzle. You get a dozen invented fossils, each with six traits and a rock layer. Rearrange their family tree until it scores as low as the hidden history that left them, and then see that history beside your own.

```
 Branches and Missing Fossils                            Puzzle 1   3 digs left
                        trace:  1     2      3    4    5    6    rock: old → new
 Your tree                      shell spines eyes legs tail jaws 1 2 3 4 5 6 7 8
        ╭────┬────1──── Abax    dome  long   many fins none fang · · ░░● · · · ·
   ╭─3──┤    ╰────┬─1── Bryura  none  long   pair fins none fang · ░░● · · · · ·
   │    │         ╰──── Corites none  ?      many ?    ?    fang · · ░░░░░░● · ·
   │    ╰────┬────1──── Dovodon none  long   many fins fork fang · ● · · · · · ·
  ─┤         ╰─2──┬─1── Eldites none  none   pair feet none fang · ░░░░░░░░░░● ·
   │              ╰─1── Fenopus coil  ?      ?    fins none fang · · · · · · ● ·
   │    ╭────┬────1──── Galella none  ?      none ?    fork ?    · ░░░░░░░░░░░░●
   ╰─1──┤    ╰────┬─1── Huxax   ?     ?      pair fins none none · ● · · · · · ·
        │         ╰──── Iskites none  ?      ?    fins fork none · ░░░░░░░░● · ·
        ╰────┬────1──── Jorites none  none   pair feet ?    ?    · · · · ░░░░● ·
             ╰━1━━┳━2━━ Kelites coil  none   pair fins none none · ░░░░░░● · · ·
                  ┗━2━━▸Lumax   dome  short  none fins fork none · · · · ● · · ·
                        changes 4     3      5    2    4    1    gaps 25
────────────────────────────────────────────────────────────────────────────────
                 O O    Ancestor of 2                      changes  gaps  score
     ╭▄▆█████▆▄╮╭───╮   lived by layer 5     Your tree        19×3 +  25 =   82
  >══│ ) ) ) ) ╰╯   │   changes here:        Hidden history   14×3 +  16 =   58
     ╰──────────────╯   shell
       /_/    /_/                            24 points too many
 ↑↓ choose a fossil, and ← takes in its relatives. Enter picks the branch up.
 ↑↓←→ select Enter pick up s swap d dig m search u undo f finish ? help q quit
```

## Running it

    stet build
    tmp/main        # a random puzzle
    tmp/main 1      # the one above, since a number always gives the same puzzle

It needs a UTF-8 terminal of at least 80 by 24, and spreads out if there are 35 rows. It saves nothing.

## Playing

Each change in anatomy costs 3 points, and the digits on the branches show where they fall. Each layer in which a lineage must have lived unseen (`░░`) costs 1. A tie with the history wins.

| Key | What it does |
|-|-|
| ↑ ↓, or k j | Choose a fossil |
| ← →, or h l | Take in more of its relatives, or fewer |
| Enter or Space | Pick the branch up, and then drop it beside its new sister. Esc puts it back |
| s | Swap two sister branches |
| d | Dig up all of a fossil's unknown traits. You have 3 digs, and 6 fossils are damaged |
| m | Search for the ancestor of the selected fossils. It costs one of the same 3 digs |
| a, b, c | Show that find, or put it away |
| 1 to 6 | Trace one trait through the tree |
| g | Go back to your best tree so far |
| u | Undo a move, a swap or going back |
| f | Finish, and reveal the history. Then Tab explores it, and n starts the next puzzle |
| r | While you explore the history, switch between what really happened and the guess |
| ? | Help |
| q | Quit |

Alt with a letter or a digit does nothing. A terminal may send that just as it sends Esc and then the key, so an Esc with another key right behind it, within 50 ms, counts as Alt, and neither acts. That goes for Ctrl-C too: right behind an Esc it does nothing, and another Ctrl-C quits. Esc twice is still Esc.

A game is under way from your first move, swap, dig or search until you finish, even if you undo. In such a game q first does what Esc would, and then asks "Quit, and lose this game?". y quits, n or Esc goes back to arranging, and other keys do nothing. At other times q quits at once, as it does in a window that's too small. Ctrl-C never asks.

Quitting leaves one line in the terminal, such as "That was puzzle 1.", so that you can start that puzzle again. The exit code is 0, or 130 after Ctrl-C.

## Going back to your best tree

Your best tree is the one with the lowest score of all that you've had in this puzzle. The starting tree counts, and so do trees that you've undone, but a drop that you only previewed doesn't. In a tie, it's the one that you had last, the same way up.

While you're arranging with no branch held, and your score is above your best, the scoreboard has one more line:

    Best so far (g)  14×3 +  14 =   56

g then brings that tree back with just that score, and one undo takes g back. Finishing judges the tree on screen, so go back first if you want your best to count.

A dig scores every tree that you've had again, on the traits that you've now seen. So your best score can rise, and another of your trees can become the best.

## Searching for an ancestor

If you believe in a family, select it and press m. You find the real last common ancestor of those fossils: its six traits, its layer, and which of the twelve descend from it. If there are more of them than you selected, yours wasn't a real family. Here Fenopus was moved beside Abax, and then came ← and m:

```
 Branches and Missing Fossils                            Puzzle 1   2 digs left
                        trace:  1     2      3    4    5    6    rock: old → new
 Your tree                      shell spines eyes legs tail jaws 1 2 3 4 5 6 7 8
             ╭━1━━A━━━━ Abax   ◆dome  long   many fins none fang · · ░░● · · · ·
        ╭────┤    ┗━1━━▸Fenopus◆coil  ?      ?    fins none fang · · · ░░░░░░● ·
   ╭─3──┤    ╰────┬─1── Bryura  none  long   pair fins none fang · ░░● · · · · ·
   │    │         ╰──── Corites none  ?      many ?    ?    fang · · ░░░░░░● · ·
  ─┤    ╰─────────┬─1── Dovodon none  long   many fins fork fang · ● · · · · · ·
   │              ╰─3── Eldites none  none   pair feet none fang · ░░░░░░░░░░● ·
   │    ╭────┬────1──── Galella none  ?      none ?    fork ?    · ░░░░░░░░░░░░●
   ╰─1──┤    ╰────┬─1── Huxax   ?     ?      pair fins none none · ● · · · · · ·
        │         ╰──── Iskites none  ?      ?    fins fork none · ░░░░░░░░● · ·
        ╰────┬────1──── Jorites none  none   pair feet ?    ?    · · · · ░░░░● ·
             ╰─1──┬─2── Kelites coil  none   pair fins none none · ░░░░░░● · · ·
                  ╰─2── Lumax   dome  short  none fins fork none · · · · ● · · ·
                        changes 4     3      5    2    4    1    gaps 28
────────────────────────────────────────────────────────────────────────────────
      \ \ | / / o°o°o   Ancestor A of 2                    changes  gaps  score
     ╭(@@@@@@@)╮╭───╮   found in layer 4     Your tree        19×3 +  28 =   85
     │ ) ) ) ) ╰╯   ├VV ◆ marks its family   Hidden history   14×3 +  16 =   58
     ╰──────────────╯   Press a to put away  Best so far (g)  19×3 +  25 =   82
       /_/    /_/                            27 points too many
 A real family! You found its ancestor, A.
 ↑↓←→ select Enter pick up s swap d dig m search u undo f finish ? help q quit
```

Finds are lettered A, B and C. While one is showing, the panel has its portrait and `◆` marks its descendants, so that you can gather them. A fork whose fossils are exactly a found family carries its letter, on every tree that's drawn. With the find put away, that fork on your tree still gives the ancestor that explains your score, which is captioned as a guess.

A find is only a clue. It doesn't join your tree, fill in a ? or change a score. So a tree that lacks a found family can still win, though the question before finishing names the letters that it lacks. A search that would find the same ancestor again is refused, and costs nothing.

## Exploring the history

After the finish, Tab opens **What really happened**. Each ancestor is the creature that lived, in the layer where it lived. The digits, the colors of a traced trait and the totals are the real changes, including those in traits that you never dug up and those that a later change hid. The rock shades every layer in which a lineage lived unseen, counted from the first ancestor. These totals are usually above the history's score, which counts only the fewest possible, and they're never turned into points.

```
 Branches and Missing Fossils                            Puzzle 1   3 digs left
                        trace:  1     2      3    4    5    6    rock: old → new
 What really happened           shell spines eyes legs tail jaws 1 2 3 4 5 6 7 8
           ╭─────────── Bryura  none  long   pair fins none fang ░░░░● · · · · ·
       ╭─1─┤   ╭━1━┳━1━▸Abax    dome  long   many fins none fang · ░░░░● · · · ·
   ╭─1─┤   ╰─1─┤   ┗━1━ Fenopus coil  SHORT  MANY fins none fang · · · ░░░░░░● ·
   │   │       ╰───1─── Dovodon none  long   many fins fork fang ░░● · · · · · ·
   │   ╰───────1─────── Huxax   NONE  NONE   pair fins none none ░░● · · · · · ·
  ─┤           ╭─1─┬─1─ Corites none  NONE   many FEET NONE fang · · · ░░░░● · ·
   │       ╭─1─┤   ╰─── Eldites none  none   pair feet none fang · · · · · ░░● ·
   │   ╭─1─┤   ╰─────── Jorites none  none   pair feet NONE NONE · · · · · ░░● ·
   ╰─1─┤   ╰─────1───── Kelites coil  none   pair fins none none ░░░░░░░░● · · ·
       ╰───1───┬─────── Iskites none  NONE   NONE fins fork none · · · ░░░░● · ·
               ╰─1─┬─1─ Galella none  SHORT  none FINS fork BEAK · · · · ░░░░░░●
                   ╰─1─ Lumax   dome  short  none fins fork none · ░░░░░░● · · ·
                        changes 4     3      4    1    2    4    gaps 25
── These totals are what happened. A score counts only the fewest possible. ────
      \ \ | / / o°o°o   Ancestor of 2                      changes  gaps  score
     ╭(@@@@@@@)╮╭───╮   lived in layer 4     Your tree        19×3 +  25 =   82
     │ ) ) ) ) ╰╯   ├VV changes here:        Hidden history   14×3 +  16 =   58
     ╰──────────────╯   shell
       /_/    /_/                            24 points too many
 Ancestors and changes are real. CAPITALS weren't dug up, so aren't scored.
 ↑↓←→ select  r see the guess  Tab compare the trees  n next puzzle  q quit
```

r switches to **The hidden history**, which explains that score. It's the same tree, but its ancestors, changes and gaps are guesses, worked out from the traits that you saw, as they are on your own tree. The selection and the traced trait carry over, so you can flip between the guess and the truth for one ancestor.

Both views have the same scoreboard, and show the traits that you didn't dig up in capitals.

## What's proved

These rules hold in every puzzle, however you play. They're about what the game works out. Which key does what, which fossils are selected, the messages and whether the screen is drawn right are only tested. Nor do the proofs rule out a crash or a hang.

**Scores**

- A score's change count is the true minimum. No choice of forms for the ancestors and the unknown traits needs fewer changes, and one choice needs just that many.
- A score's gap count is the true minimum, over every way to date the forks.
- A score is 3 points for each change and 1 for each layer of gap.
- Swapping sister branches, any number of times, never changes a score.
- A tree wins exactly when it scores no more than the history does on the traits that you've seen. So the history's own tree always wins, whichever way up it's drawn.

**A new puzzle**

- No move of one branch wins it before any digs, and the starting tree doesn't win it after any choice of digs. Every deal is checked for that, and passed over if it fails.

**Your tree**

- Every puzzle starts from the same tree, with nothing to undo.
- Every fossil is on your tree exactly once, whatever you do. Where a moved branch lands, and which tree undo brings back, are only tested.
- Going back gives you the lowest-scoring tree of all that you've had in this puzzle, judged on the traits that you've now seen. In a tie, it's the one that you had last.
- Going back never raises your score, and gives exactly the score that was worked out for the "Best so far" line. When that line shows is only tested.

**Digs and searches**

- You start each puzzle with 3 digs and no finds, and never gain a dig. One is spent just when a fossil is filled in or a new ancestor is found.
- Every trait that you've been given or have dug up agrees with the hidden history, and is never taken back.
- A dig fills in the fossil that the cursor is on, and no other. It's refused only if you have no digs left or the fossil is complete.
- A find is the last common ancestor, in the hidden history, of the fossils that the search was for. It has that ancestor's traits, layer and family, and keeps its letter until the next puzzle.
- A search changes neither your tree nor the fossils. It's refused just when you have no digs left, have selected one fossil or already have that ancestor.
- A refused dig or search costs nothing, and is refused for the first of its reasons that applies.

**Quitting**

- A game is under way from the first time that you change it until you finish, and a new one isn't.
- Asking to quit a game that's under way brings up the question, and only confirming that ends the program. With no game under way, it ends at once. That q asks and only y confirms is only tested, as are Ctrl-C and a window that's too small.
- Asking to quit, and then playing on, leaves your tree, undos, best tree, digs and finds as they were.

**The hidden history**

- Only starting the next puzzle replaces the history, or changes a game that's over.
- The first ancestor lived in layer 1, and no creature is older than its parent. Each line of descent ends in just the traits and the layer of its fossil. That each creature got its traits from its parent is only tested, and so are the totals in "What really happened".
- Turning the history to match your tree leaves each family with the same ancestor.

**The secret**

Until you finish, nothing on screen depends on the hidden history except:

- the fossils that you're dealt
- the history's change and gap counts
- the traits that you dig up
- what your searches find, or would find again. With no digs left or one fossil selected, a search tells you nothing.

You may still work out more from those clues, or look the answer up by replaying the puzzle's number.

## What's only tested

- **The screen.** Tests read the tree back from its lines, in both layouts. They compare the traits, the rock, the digits, the counts and the scores with a plain model of the rules. They read the ending in the same way: both trees, the ticks, and the verdict on either side of a tie. The portraits and the help have lighter tests.
- **What really happened.** On many puzzles, with any tree and digs, a test follows the changes and gaps on screen from the first ancestor to every fossil. It compares each portrait and caption with the creature that lived.
- **Finds on screen.** In whole sessions, a model says what each search finds. Tests read back its portrait, the marks, the letters on every tree, the messages and the letters in the question before finishing. They also check that a find changes no score.
- **Going back.** In whole sessions, a model keeps every tree and says which is best. Tests read back the "Best so far" line after every key, and check the messages, the selection, that one undo takes g back, and that g works only while arranging.
- **The keys.** Sessions on many puzzles and window sizes are compared with a model after every key. That covers where a moved branch lands, undo, that ▸ is where the cursor is, the messages and the list of keys, that n works only after the finish and r only in the history, which keys end the program, and that only q works in a window that's too small. Other tests run the whole program on a fake terminal, for Alt, Ctrl-C, the exit codes and the line that's left behind.
- **Making a puzzle.** It's a random search with no proof that it ends, or that the fossils it deals don't hint at the history in unintended ways. Tests check that six fossils are damaged, whatever their traits were, that no two are alike, that no single move improves the history, that no line-up by age wins before any digs, and that the order of the names says nothing about who are sisters. A script checks that the numbers up to 2999 still give the same puzzles, apart from two whose first deal one move wins.
- **The terminal.** A script makes a search, goes back to its best tree and wins a game in the built program, and then quits the next one through the question.

Indexes, arithmetic and routes through a tree are checked at run time. So is the rule that nobody tries a move, a dig, a search, an undo or going back after the finish.
