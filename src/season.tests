import ./game { Game }
import ./generate

test "each mountain is its seed's own, with scar at all but the ways in that it keeps" (seed: u32) {
  var current = Game.new(seed)
  for nth, kept in ["123456789", "1345679", "13579", "2468", "258", "123456789", "1345679"] {
    (grown, veins) = generate.mountain(seed +% u32(nth))
    ways = ground.ways_in(grown)
    left = kept.bytes.map(digit => ways[Int(digit - '1')])
    expect current.stage == nth % 5 + 1 and current.veins == veins
    expect ground.ways_in(current.terrain) == left
    for spot, cell in current.terrain {
      expect cell == if ways.has(spot) and not left.has(spot) { :scar } else { grown[spot] }
    }

    current = current.next_mountain()
  }
}
