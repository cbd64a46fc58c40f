// Sums up puzzles, so that tests can check that a number still gives the one that it gave before.
// It isn't in a .tests file because numbers.stet, which is a script, needs it too.
import codec
import sha256
import /src/fossil { Fossils }
import /src/game { Game }

pub fn digest(text: Str) -> Text { codec.hex(sha256.sha256(text)).first_bytes(16) }

// Describes a puzzle down to each trait and branch.
pub fn describe(number: Int) -> Text {
  var game = Game.new(u64(number))
  game.finish()
  truth = game.revealed() else panic("the game isn't over")
  "{spelled_out(game.fossils())} {spelled_out(truth.fossils)} {truth.tree} {game.target()}"
}

fn spelled_out(fossils: Fossils) -> List<(Text, Int, List<Str>)> {
  fossils.map(found => (found.name, found.layer, found.traits.map(form => form?.name else "?")))
}
