// The state of the game, and what the player can do to it. There are no ports here.
import ./glass { Glass }

pub data App { glass: Glass }

pub fn App.new() -> App { App { glass: Glass.gather() } }
