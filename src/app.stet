// The state of the interface, and what the player can do to it.
import ./game { Game }

pub type App { pub readonly game: Game }

pub fn App.new(number: u64) -> App { App { game: Game.new(number) } }
