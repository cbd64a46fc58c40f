// Checks that the numbers from 0 to 2999 give the puzzles that they gave before, down to each trait
// and branch. It's a script because dealing that many is too slow in a test.
import codec
import cores
import sha256
import /src/fossil { Fossils }
import /src/game { Game }

// One move won the puzzles that these gave, so they now get others.
const replaced = [278, 2377]

fn digest(text: Str) -> Text { codec.hex(sha256.sha256(text)).first_bytes(16) }

fn spelled_out(fossils: Fossils) -> List<(Text, Int, List<Str>)> {
  fossils.map(found => (found.name, found.layer, found.traits.map(form => form?.name else "?")))
}

fn fingerprint(number: Int) -> Text {
  var game = Game.new(u64(number))
  game.finish()
  truth = game.revealed() else panic("the game isn't over")
  digest("{spelled_out(game.fossils)} {spelled_out(truth.fossils)} {truth.tree} {game.target()}")
}

fn main() {
  numbers = List.filled_by(3000, number => number).filter(number => not replaced.has(number))
  puzzles = cores.map(numbers, number => fingerprint(number))
  if digest(puzzles.join("\n")) != "24ad7e4f6a9fa4ee" { panic("a number gives another puzzle") }
}
