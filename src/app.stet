// The state of the interface, and what the player can do to it.
import ./generate
import ./ground { Terrain }

pub data App { terrain: Terrain }

pub fn App.new(seed: u32) -> App { App { terrain: generate.terrain(seed) } }
