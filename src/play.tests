// These tests play random trips on real mountains, and compare what the player is told with what
// then happens.
import random
import ./forecast
import ./game { Action, Game }
import ./grid { Direction }
import ./ground
import ./routes

// Returns a game part way through a trip. Random steps would soon walk out, so these never do.
fn wander(seed: u32, turns: Int) -> Game {
  var current = Game.new(seed), rng = random.new(seed), played = 0
  while played < turns or current.trip is none {
    played += 1
    var next = copy current
    _ = next.act(random_action(current, edit rng)) catch _ { continue }

    if next.trip is none and ground.ways_in(next.terrain).is_empty() { return current }
    current = next
  }

  current
}

fn random_action(current: Game, edit rng: random.Rng) -> Action {
  trip = current.trip
    else return :enter(rng.choice(ground.ways_in(current.terrain)) else panic("no way in"))
  direction = Direction.all[rng.below(4)]
  is_out = grid.beside(trip.at, direction) is some(next) and current.terrain[next] is :sky
  match rng.below(20) {
    0 => :prop
    1 | 2 => :pinch
    else => if is_out { :wait } else { :step(direction) }
  }
}

// Tries every walk, by playing it.
fn can_walk_out(start: Game) -> Bool {
  var games: List<Game> = [start], visited = Set<grid.Spot>()
  while not games.is_empty() {
    for current in replace(edit games, []) {
      for direction in Direction.all {
        var next = copy current
        outcome = next.act(:step(direction)) catch _ { continue }
        if outcome is :came_home(_) { return true }
        trip = next.trip else continue
        if trip.swings == start.trip?.swings and visited.add(trip.at) { games.push(next) }
      }
    }
  }

  false
}

// Returns false if the miner is caught.
fn wait_for(edit current: Game, turns: Int) -> Bool {
  for _ in 0..turns {
    if current.act(:wait) is :caught(_) { return false }
  }

  true
}

test "the miner can wait for just as many turns as the way out has to spare" (
  seed: u32,
  turns: u8,
) {
  var current = wander(seed, Int(turns))
  trip = current.trip else panic("wander ended at camp")
  countdowns = forecast.countdowns(current.terrain, current.veins)
  match routes.escape(current.terrain, countdowns, trip.at) {
    :cut_off => expect not can_walk_out(current)
    :no_hurry => expect wait_for(edit current, 200) and can_walk_out(current)
    :within(spare) => {
      expect wait_for(edit current, spare) and can_walk_out(current)
      expect not (wait_for(edit current, 1) and can_walk_out(current))
    }
  }
}
