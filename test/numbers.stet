// Checks that the numbers from 0 to 2999 give the puzzles that they gave before, down to each trait
// and branch. It's a script because dealing that many is too slow in a test.
import cores
import ./fingerprint { describe, digest }

// One move won the puzzles that these gave, so they now get others.
const replaced = [278, 2377]

fn main() {
  numbers = List.filled_by(3000, number => number).filter(number => not replaced.has(number))
  puzzles = cores.map(numbers, number => digest(describe(number)))
  if digest(puzzles.join("\n")) != "24ad7e4f6a9fa4ee" { panic("a number gives another puzzle") }
}
