// Returns an App for a game that a test has set up.
pub fn playing(game: Game) -> App {
  App { cursor: Cursor { fossil: game.tree().fossils()[0] }, game }
}
