// The state of the interface, and what the player can do to it.
import ./generate
import ./ground { Terrain }
import ./veins { Veins }

pub data App { terrain: Terrain, veins: Veins }

pub fn App.new(seed: u32) -> App {
  (terrain, veins) = generate.mountain(seed)
  App { terrain, veins }
}
