// The page's state, and all that a person can do to it.
import ./rules/world { World }

pub var world = World()

pub fn advance(seconds: F64) { @world.advance(seconds) }
