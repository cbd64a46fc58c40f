# Branches and Missing Fossils

A terminal puzzle. You get a dozen invented fossils, each with six traits and a rock layer. Rearrange their family tree until it scores as low as the hidden history that left them, and then see that history beside your own.

```
 Branches and Missing Fossils                            Puzzle 1   3 digs left
                        trace:  1     2      3    4    5    6    rock: old → new
 Your tree                      shell spines eyes legs tail jaws 1 2 3 4 5 6 7 8
        ╭────┬────1──── Abax    dome  long   many fins none fang · · ░░● · · · ·
   ╭─3──┤    ╰────┬─1── Bryura  none  long   pair fins none fang · ░░● · · · · ·
   │    │         ╰──── Corites none  ?      many ?    ?    fang · · ░░░░░░● · ·
   │    ╰────┬────1──── Dovodon none  long   many fins fork fang · ● · · · · · ·
  ─┤         ╰─2──┬─1── Eldites none  none   pair feet none fang · ░░░░░░░░░░● ·
   │              ╰─1── Fenopus coil  ?      ?    fins none fang · · · · · · ● ·
   │    ╭────┬────1──── Galella none  ?      none ?    fork ?    · ░░░░░░░░░░░░●
   ╰─1──┤    ╰────┬─1── Huxax   ?     ?      pair fins none none · ● · · · · · ·
        │         ╰──── Iskites none  ?      ?    fins fork none · ░░░░░░░░● · ·
        ╰────┬────1──── Jorites none  none   pair feet ?    ?    · · · · ░░░░● ·
             ╰━1━━┳━2━━ Kelites coil  none   pair fins none none · ░░░░░░● · · ·
                  ┗━2━━▸Lumax   dome  short  none fins fork none · · · · ● · · ·
                        changes 4     3      5    2    4    1    gaps 25
────────────────────────────────────────────────────────────────────────────────
                 O O    Ancestor of 2                      changes  gaps  score
     ╭▄▆█████▆▄╮╭───╮   lived by layer 5     Your tree        19×3 +  25 =   82
  >══│ ) ) ) ) ╰╯   │   changes here:        Hidden history   14×3 +  16 =   58
     ╰──────────────╯   shell
       /_/    /_/                            24 points too many
 ↑↓ choose a fossil, and ← takes in its relatives. Enter picks the branch up.
 ↑↓←→ select  Enter pick up  s swap  d dig  u undo  f finish  ? help  q quit
```

## Running it

    stet build
    tmp/main        # a random puzzle
    tmp/main 1      # the one above, since a number always gives the same puzzle

It needs a UTF-8 terminal of at least 80 by 24, and spreads out if there are 35 rows. It saves nothing.

## Playing

Each change in anatomy costs 3 points, and the digits on the branches show where they fall. Each layer in which a lineage must have lived unseen (`░░`) costs 1. A tie with the history wins.

| Key | What it does |
|-|-|
| ↑ ↓, or k j | Choose a fossil |
| ← →, or h l | Take in more of its relatives, or fewer |
| Enter or Space | Pick the branch up, and then drop it beside its new sister. Esc puts it back |
| s | Swap two sister branches |
| d | Dig up all of a fossil's unknown traits. You have 3 digs, and 6 fossils are damaged |
| 1 to 6 | Trace one trait through the tree |
| u | Undo a move or a swap |
| f | Finish, and reveal the history. Then Tab explores it, and n starts the next puzzle |
| ?, q | Help, quit |

## What's proved

These hold for every tree and every set of fossils, in any call that returns:

- The change count is the true minimum. No choice of forms for the ancestors and the unknown traits needs fewer changes, and one choice needs just that many.
- The gap count is the true minimum, over every way to date the forks.
- Swapping sister branches, any number of times, never changes a score.
- Every trait that you've been given or have dug up agrees with the hidden history, and is never taken back. The history doesn't change during a game.
- You start with 3 digs and never gain one. A dig is spent just when it shows something new, and is refused only if you have none left or the fossil is complete.
- A tree wins exactly when it scores no more than the history does on the traits that you've seen. So the history's own tree always wins, whichever way up it's drawn.
- Every fossil is on your tree exactly once, after any moves, swaps and undos.

## What's only tested

The keys and all that's drawn, including that the screen shows the proved numbers. Also the weighing of changes against gaps, that a moved branch lands where you dropped it, and the making of puzzles, which is a random search with no proof that it ends. Indexes and arithmetic are checked at run time.
