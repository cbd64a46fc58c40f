// The state of the interface, and what the player can do to it.

pub type App {}

pub fn App.new() -> App { App {} }
