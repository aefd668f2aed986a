// Where a miner can get to.
import ./forecast { Countdowns }
import ./grid { Spot }
import ./ground { Terrain }

// Returns, for each spot, the fewest swings of a pick that reach it from outside, or none if it's
// walled off. Open tunnel costs nothing.
pub fn swings_to_reach(terrain: Terrain) -> List<Size?> {
  claim result.size == grid.spot_count

  var fewest = List<Size?>.filled(grid.spot_count, none), queue = Deque<(Spot, Size)>()
  for way in ground.ways_in(terrain) { queue.push_back((way, 0)) }
  while queue.pop_front() is some((spot, spent)) {
    if not terrain[spot].is_passable() { continue }
    swings = spent + if terrain[spot] is :open(_) { 0 } else { 1 }
    if fewest[spot] is some(known) and known <= swings { continue }

    fewest[spot] = swings
    for next in grid.neighbors(spot) { queue.push_back((next, swings)) }
  }

  fewest
}

// Whether a miner can walk out without digging, and how long they can wait before they start.
pub type Escape = cut_off | within(Size) | no_hurry

pub fn escape(terrain: Terrain, countdowns: Countdowns, from: Spot) -> Escape {
  // This works inward from the sky, and finds the last turn on which each spot is safe to be in.
  var last_turns = List.filled(grid.spot_count, Escape.cut_off), queue = Deque<(Spot, Escape)>()
  for way in ground.ways_in(terrain) { queue.push_back((way, :no_hurry)) }
  while queue.pop_front() is some((spot, onward)) {
    if terrain[spot] is not :open(_) { continue }
    here = if countdowns[spot] is some(turns) {
      Escape.within(turns).a_turn_sooner()
    } else {
      Escape.no_hurry
    }

    last_turn = if here.rank() < onward.rank() { here } else { onward }
    if last_turn.rank() <= last_turns[spot].rank() { continue }
    last_turns[spot] = last_turn
    for next in grid.neighbors(spot) { queue.push_back((next, last_turn.a_turn_sooner())) }
  }

  last_turns[from]
}

fn Escape.a_turn_sooner(self) -> Escape {
  :within(turns) = self else return self
  if turns == 0 { :cut_off } else { :within(turns - 1) }
}

fn Escape.rank(self) -> Int {
  match self {
    :cut_off => -1
    :within(turns) => turns
    :no_hurry => Int.max_value()
  }
}
