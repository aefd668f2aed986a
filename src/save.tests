import ./grid
import ./ground

test "a saved game with the miner inside solid ground is refused" {
  var current = Game.new(1)
  _ = current.act(:enter(ground.ways_in(current.terrain)[0]))
  var contents = bytes.encode(current)
  expect bytes.try_decode<Game>(contents) == current

  // Whichever byte is damaged, what's read keeps the rules.
  for at in 0..contents.size {
    contents[at] ^= 1
    if bytes.try_decode<Game>(contents) is some(damaged) and damaged.trip is some(trip) {
      expect damaged.terrain.size == grid.spot_count and damaged.terrain[trip.at] is :open(_)
    }

    contents[at] ^= 1
  }
}
