// Draws the rules, which are also the first thing that a player sees.
import extra/tui { Frame }
import ./game { digs_allowed }
import ./page
import ./score { points_per_change }

const goal = [
  "Twelve fossils, one lost family tree. Rearrange yours until it scores as low",
  "as the hidden history that left them in the rock. A tie wins.",
]

// Each row is a heading and its text.
const rows: List<(Text, Text)> = [
  ("Changes", "{points_per_change} points each time that a shell, a tail or another trait must"),
  ("", "have changed. Put look-alikes together. An unknown, ?, is free."),
  ("Gaps ░░●", "1 point for each rock layer in which a lineage lived unseen."),
  ("", "Sister branches begin together, so a young fossil beside an old"),
  ("", "one leaves a long gap."),
  ("", ""),
  ("↑ ↓", "Choose a fossil. So do k and j."),
  ("← →", "Take in more of its relatives, or fewer. So do h and l."),
  ("Enter", "Pick the branch up. Choose its new sister, and press it again."),
  ("s", "Swap two sister branches. That never changes the score."),
  ("d", "Dig up a fossil's missing traits, a clue to where it belongs."),
  ("", "You have {digs_allowed} digs. What you dig up counts for both trees."),
  ("m", "Spend a dig to search for the selected fossils' real ancestor."),
  ("", "A find changes no score. Its letter marks a fork of its family."),
  ("a b c", "Show a find and mark who descends from it, or put it away."),
  ("1 to 6", "Trace one trait. A digit on a branch counts its changes."),
  ("g", "Go back to your best tree so far, the one that scores lowest."),
  ("u", "Undo a move, a swap or going back."),
  ("f", "Finish, and see what really happened."),
]

const text_column = 12

pub fn draw(edit frame: Frame) {
  for row, line in goal { frame.put(1, 1 + row, line, page.plain) }

  top = 2 + goal.size
  for row, (heading, text) in rows {
    frame.put(1, top + row, heading, page.strong)
    frame.put(text_column, top + row, text, page.plain)
  }
}
