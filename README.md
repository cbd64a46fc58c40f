# Branches and Missing Fossils

This is a puzzle for the terminal, about working out how creatures are related. You get a dozen invented fossils, each with six traits and the rock layer where it was found. You rearrange their family tree until it explains them as well as the hidden history that left them, and then you see that history beside your own.

## Your first move

You need a UTF-8 terminal of at least 80 columns by 24 rows. Build the game, and start puzzle 1:

    stet build
    tmp/main 1

It opens on the help. Press Enter to close that, and you see your starting tree:

```
 Branches and Missing Fossils                            Puzzle 1   3 digs left
                        trace:  1     2      3    4    5    6    rock: old → new
 Your tree                      shell spines eyes legs tail jaws 1 2 3 4 5 6 7 8
        ╭────┬━━━━1━━━━▸Abax    dome  long   many fins none fang · · ░░● · · · ·
   ╭─3──┤    ╰────┬─1── Bryura  none  long   pair fins none fang · ░░● · · · · ·
   │    │         ╰──── Corites none  ?      many ?    ?    fang · · ░░░░░░● · ·
   │    ╰────┬────1──── Dovodon none  long   many fins fork fang · ● · · · · · ·
  ─┤         ╰─2──┬─1── Eldites none  none   pair feet none fang · ░░░░░░░░░░● ·
   │              ╰─1── Fenopus coil  ?      ?    fins none fang · · · · · · ● ·
   │    ╭────┬────1──── Galella none  ?      none ?    fork ?    · ░░░░░░░░░░░░●
   ╰─1──┤    ╰────┬─1── Huxax   ?     ?      pair fins none none · ● · · · · · ·
        │         ╰──── Iskites none  ?      ?    fins fork none · ░░░░░░░░● · ·
        ╰────┬────1──── Jorites none  none   pair feet ?    ?    · · · · ░░░░● ·
             ╰─1──┬─2── Kelites coil  none   pair fins none none · ░░░░░░● · · ·
                  ╰─2── Lumax   dome  short  none fins fork none · · · · ● · · ·
                        changes 4     3      5    2    4    1    gaps 25
────────────────────────────────────────────────────────────────────────────────
      \ \ | / / o°o°o   Abax                               changes  gaps  score
     ╭▄▆█████▆▄╮╭───╮   found in layer 4     Your tree        19×3 +  25 =   82
     │ ) ) ) ) ╰╯   ├VV changes here:        Hidden history   14×3 +  16 =   58
     ╰──────────────╯   shell
       /_/    /_/                            24 points too many
 ↑↓ choose a fossil, and ← takes in its relatives. Enter picks the branch up.
 ↑↓←→ select Enter pick up s swap d dig m search u undo f finish ? help q quit
```

Your tree scores 82 and the hidden history scores 58. Lower is better, so you need to shed 24 points. Galella and Lumax both have a forked tail and no eyes, so try making them sisters:

1. Press ↓ six times, so that ▸ points at Galella.
2. Press Enter to pick it up.
3. Press ↓ four times, so that ▸ points at Lumax. The line "If dropped here" shows 73.
4. Press Enter to drop it. Your tree now scores 17×3 + 22 = 73.

A number always gives the same puzzle, and `tmp/main` without one picks a puzzle at random. The game saves nothing.

## How to play

Your score adds up two costs, and they often pull against each other.

- **Each change in anatomy costs 3 points.** The game counts the fewest changes that could explain the fossils on your tree, and the digits on the branches show where they fall. An unknown trait, shown as `?`, is free.
- **Each layer of gap costs 1 point.** Sister branches begin together, so a young fossil beside an old one must have had a lineage that lived unseen. The rock on the right shades those layers as `░░`.

To bring the score down, put look-alikes together, and look for a younger sister for any fossil with a long gap. The "changes" row shows which traits cost the most, and tracing one shows where it changes. You can try a branch in many places before you drop it. A dig can show where a damaged fossil belongs.

When your score is no higher than the history's, press f and then y to finish and win. You can also finish with a losing tree, to see the answer.

| Key | What it does |
|-|-|
| ↑ ↓, or k j | Choose a fossil. |
| ← →, or h l | Take in more of its relatives, or fewer. |
| Enter or Space | Pick the branch up, and then drop it beside its new sister. Esc puts it back. |
| s | Swap two sister branches, which never changes the score. |
| d | Dig up all of a fossil's unknown traits. You have 3 digs, and 6 fossils are damaged. |
| m | Search for the ancestor of the selected fossils. It costs one of the same 3 digs. |
| a, b, c | Show that find, or put it away. |
| 1 to 6 | Trace one trait through the tree. |
| g | Go back to your best tree so far. |
| u | Undo a move, a swap or going back. |
| f | Finish, and reveal the history. Then Tab explores it, and n starts the next puzzle. |
| r | While you explore the history, switch between what really happened and the guess. |
| ? | Show the help. |
| q | Quit. |

### Searching for an ancestor

If you believe in a family, select it and press m. You find the real last common ancestor of those fossils: its six traits, its layer, and which of the twelve descend from it. If there are more of them than you selected, yours wasn't a real family.

To try it from the starting tree of puzzle 1, move Fenopus beside Abax: press ↓ five times, Enter, ↑ four times and Enter. Then press ← to select the pair, and m:

```
 Branches and Missing Fossils                            Puzzle 1   2 digs left
                        trace:  1     2      3    4    5    6    rock: old → new
 Your tree                      shell spines eyes legs tail jaws 1 2 3 4 5 6 7 8
             ╭━1━━A━━━━ Abax   ◆dome  long   many fins none fang · · ░░● · · · ·
        ╭────┤    ┗━1━━▸Fenopus◆coil  ?      ?    fins none fang · · · ░░░░░░● ·
   ╭─3──┤    ╰────┬─1── Bryura  none  long   pair fins none fang · ░░● · · · · ·
   │    │         ╰──── Corites none  ?      many ?    ?    fang · · ░░░░░░● · ·
  ─┤    ╰─────────┬─1── Dovodon none  long   many fins fork fang · ● · · · · · ·
   │              ╰─3── Eldites none  none   pair feet none fang · ░░░░░░░░░░● ·
   │    ╭────┬────1──── Galella none  ?      none ?    fork ?    · ░░░░░░░░░░░░●
   ╰─1──┤    ╰────┬─1── Huxax   ?     ?      pair fins none none · ● · · · · · ·
        │         ╰──── Iskites none  ?      ?    fins fork none · ░░░░░░░░● · ·
        ╰────┬────1──── Jorites none  none   pair feet ?    ?    · · · · ░░░░● ·
             ╰─1──┬─2── Kelites coil  none   pair fins none none · ░░░░░░● · · ·
                  ╰─2── Lumax   dome  short  none fins fork none · · · · ● · · ·
                        changes 4     3      5    2    4    1    gaps 28
────────────────────────────────────────────────────────────────────────────────
      \ \ | / / o°o°o   Ancestor A of 2                    changes  gaps  score
     ╭(@@@@@@@)╮╭───╮   found in layer 4     Your tree        19×3 +  28 =   85
     │ ) ) ) ) ╰╯   ├VV ◆ marks its family   Hidden history   14×3 +  16 =   58
     ╰──────────────╯   Press a to put away  Best so far (g)  19×3 +  25 =   82
       /_/    /_/                            27 points too many
 A real family! You found its ancestor, A.
 ↑↓←→ select Enter pick up s swap d dig m search u undo f finish ? help q quit
```

Finds are lettered A, B and C. While one is showing, the panel has its portrait and `◆` marks its descendants, so that you can gather them. A fork whose fossils are exactly a found family carries its letter, on every tree that's drawn. With the find put away, that fork on your tree still gives the ancestor that explains your score, which is captioned as a guess.

A find is only a clue. It doesn't join your tree, fill in a `?` or change a score. So a tree that lacks a found family can still win, though the question before finishing names the letters that it lacks. A search that would find the same ancestor again is refused, and costs nothing.

### Going back to your best tree

Your best tree is the one with the lowest score of all that you've had in this puzzle. The starting tree counts, and so do trees that you've undone, but a drop that you only previewed doesn't. In a tie, it's the one that you had last, the same way up.

While you're arranging with no branch held, and your score is above your best, the scoreboard has a "Best so far" line, as it does in the picture above. Pressing g then brings that tree back with just that score, and one undo takes g back. Neither gives back a dig. Finishing judges the tree on screen, so go back first if you want your best to count.

A dig scores every tree that you've had again, on the traits that you've now seen. So your best score can rise, and another of your trees can become the best.

### Exploring the history

After the finish, Tab opens **What really happened**. To get this picture from the starting tree of puzzle 1, press f, y, Tab, ↓ and ←:

```
 Branches and Missing Fossils                            Puzzle 1   3 digs left
                        trace:  1     2      3    4    5    6    rock: old → new
 What really happened           shell spines eyes legs tail jaws 1 2 3 4 5 6 7 8
           ╭─────────── Bryura  none  long   pair fins none fang ░░░░● · · · · ·
       ╭─1─┤   ╭━1━┳━1━▸Abax    dome  long   many fins none fang · ░░░░● · · · ·
   ╭─1─┤   ╰─1─┤   ┗━1━ Fenopus coil  SHORT  MANY fins none fang · · · ░░░░░░● ·
   │   │       ╰───1─── Dovodon none  long   many fins fork fang ░░● · · · · · ·
   │   ╰───────1─────── Huxax   NONE  NONE   pair fins none none ░░● · · · · · ·
  ─┤           ╭─1─┬─1─ Corites none  NONE   many FEET NONE fang · · · ░░░░● · ·
   │       ╭─1─┤   ╰─── Eldites none  none   pair feet none fang · · · · · ░░● ·
   │   ╭─1─┤   ╰─────── Jorites none  none   pair feet NONE NONE · · · · · ░░● ·
   ╰─1─┤   ╰─────1───── Kelites coil  none   pair fins none none ░░░░░░░░● · · ·
       ╰───1───┬─────── Iskites none  NONE   NONE fins fork none · · · ░░░░● · ·
               ╰─1─┬─1─ Galella none  SHORT  none FINS fork BEAK · · · · ░░░░░░●
                   ╰─1─ Lumax   dome  short  none fins fork none · ░░░░░░● · · ·
                        changes 4     3      4    1    2    4    gaps 25
── These totals are what happened. A score counts only the fewest possible. ────
      \ \ | / / o°o°o   Ancestor of 2                      changes  gaps  score
     ╭(@@@@@@@)╮╭───╮   lived in layer 4     Your tree        19×3 +  25 =   82
     │ ) ) ) ) ╰╯   ├VV changes here:        Hidden history   14×3 +  16 =   58
     ╰──────────────╯   shell
       /_/    /_/                            24 points too many
 Ancestors and changes are real. CAPITALS weren't dug up, so aren't scored.
 ↑↓←→ select  r see the guess  Tab compare the trees  n next puzzle  q quit
```

Each ancestor is the creature that lived, in the layer where it lived. The digits, the colors of a traced trait and the totals are the real changes, including those in traits that you never dug up and those that a later change hid. The rock shades every layer in which a lineage lived unseen, counted from the first ancestor. These totals are usually above the history's score, which counts only the fewest possible, and they're never turned into points.

Pressing r switches to **The hidden history**, which explains that score. It's the same tree, but its ancestors, changes and gaps are guesses, worked out from the traits that you saw, as they are on your own tree. The selection and the traced trait carry over, so you can flip between the guess and the truth for one ancestor.

Both views have the same scoreboard. They show the traits that you didn't dig up in capitals, and those count for neither tree.

### Quitting

A game is under way from your first move, swap, dig or search until you finish, even if you undo. In such a game q first does what Esc would, and then asks "Quit, and lose this game?". Press y to quit, or n or Esc to go back to arranging. Other keys do nothing. At other times q quits at once, as it does in a window that's too small. Ctrl-C never asks.

Quitting leaves one line in the terminal, such as "That was puzzle 1.", so that you can start that puzzle again. The exit code is 0, or 130 after Ctrl-C.

### The terminal

The tree spreads out if the window has 35 rows or more.

Alt with a letter or a digit does nothing. A terminal may send that just as it sends Esc and then the key, so an Esc with another key right behind it, within 50 ms, counts as Alt, and neither acts. That goes for Ctrl-C too: right behind an Esc it does nothing, and another Ctrl-C quits. Esc twice is still Esc.

## What's proved

Stet's compiler proves these rules for every puzzle, however you play. They're about what the game works out once it has a command. They don't cover which key gives that command or whether the screen is drawn right, and they don't rule out a crash or a hang.

- **Scores are right.** A score is 3 points for each change and 1 for each layer of gap, and both counts are the true minimums for the tree. Swapping sisters never changes it.
- **The verdict is fair.** A tree wins exactly when it scores no more than the history does on the traits that you've seen, so the history's own tree always wins.
- **A new puzzle takes some play.** Every deal is checked, and passed over if one move alone or digs alone would win it.
- **No fossil is lost.** Each one is on your tree exactly once.
- **Going back gives your best tree,** with the score that was worked out for "Best so far", and never raises your score.
- **Digs and searches tell the truth.** What you dig up agrees with the history, a find is the real last common ancestor of the fossils searched for, and neither is taken back.
- **You have three digs.** One is spent just when a fossil is filled in or a new ancestor is found, so a refusal costs nothing.
- **Being asked about quitting costs nothing.** Asking to quit a game that's under way brings up the question, and playing on leaves your tree, undos, digs and finds as they were.
- **The history stays the same throughout a puzzle,** and each of its lines of descent runs forward in time to the traits and the layer of its fossil.
- **The history is secret.** Until you finish, the screen depends on it only through the fossils that you're dealt, its change and gap counts, what you dig up, and what your searches find or would find again. You may still work out more from those clues, or look the answer up by replaying the puzzle's number.

## What's only tested

Tests check the rest on examples and on random games, mostly by reading the screen back and comparing it with a plain model of the rules.

- **The keys** are tested for what each one does, including what's selected, where a moved branch lands, which tree undo brings back, and that q asks and only y confirms.
- **The screen** is tested for its trees, traits, rock, scores, finds and messages, and for when "Best so far" shows. The portraits and the help have lighter tests.
- **What really happened** is tested by following its changes and gaps from the first ancestor to every fossil, which checks its totals and that each creature got its traits from its parent.
- **Dealing** is tested for six damaged fossils, no two fossils alike, no single move that improves on the history, no win by lining the fossils up by age before any digs, and numbers that keep their puzzles. Nothing proves that a deal ends, or that its fossils don't hint at the history in unintended ways.
- **The terminal** is tested for Alt, Ctrl-C, a window that's too small, the exit codes and the line that's left behind. One script plays a whole game in the built program.

Indexes, arithmetic and routes through a tree are checked as the game runs. So is the rule that nobody tries to play on after the finish.

To check all of this yourself, run `stet prove --thorough` and then `stet test --thorough --scripts`.
