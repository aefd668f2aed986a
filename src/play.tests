// These tests play random trips on real mountains, and compare what the player is told with what
// then happens.
import random
import extra/tui { Frame }
import ./app { App }
import ./forecast
import ./game { Action, Game }
import ./gear { Tool }
import ./grid { Direction }
import ./ground
import ./helpers/screen { cells_at, count_in }
import ./helpers/sketch { game_on }
import ./map { Scene }
import ./routes

// Returns a game part way through a trip. Random steps would soon walk out, so these never do.
fn wander(take current: Game, turns: Int) -> Game {
  var rng = random.new(current.seed), played = 0
  while played < turns or current.trip is none {
    played += 1
    var next = copy current
    _ = next.act(random_action(current, edit rng)) catch _ { continue }

    if next.trip is none and ground.ways_in(next.terrain).is_empty() { return current }
    current = next
  }

  current
}

// Odd seeds start with a full pack, which the amber from a hand-drawn mountain pays for.
fn start(seed: u32) -> Game {
  if seed % 2 == 0 { return Game.new(seed) }
  picture = " *******\n\nH"
  var current = game_on(picture, seed - 1)
  _ = current.act(:enter(1))
  for _ in 0..6 { _ = current.act(:step(:right)) }
  for _ in 0..7 { _ = current.act(:step(:left)) }
  for tool in Tool.all {
    while current.pack.has_room_to_buy(tool) { current.buy(tool) }
  }

  current.next_mountain()
}

fn random_action(current: Game, edit rng: random.Rng) -> Action {
  trip = current.trip
    else return :enter(rng.choice(ground.ways_in(current.terrain)) else panic("no way in"))
  direction = Direction.all[rng.below(4)]
  is_out = grid.beside(trip.at, direction) is some(next) and current.terrain[next] is :sky
  match rng.below(20) {
    0 => :prop
    1 | 2 => if current.pack.irons > 0 { :clamp(:iron) } else { :clamp(:plain) }
    else => if is_out { :wait } else { :step(direction) }
  }
}

// Tries every walk, by playing it.
fn can_walk_out(from: Game) -> Bool {
  var games: List<Game> = [from], visited = Set<grid.Spot>()
  while not games.is_empty() {
    for current in replace(edit games, []) {
      for direction in Direction.all {
        var next = copy current
        outcome = next.act(:step(direction)) catch _ { continue }
        if outcome is :came_home(_) { return true }
        trip = next.trip else continue
        if next.tools_left(:swing) == from.tools_left(:swing) and visited.add(trip.at) {
          games.push(next)
        }
      }
    }
  }

  false
}

// Returns false if the miner is caught.
fn wait_for(edit current: Game, turns: Int) -> Bool {
  for _ in 0..turns {
    if current.act(:wait) is :caught(_) { return false }
  }

  true
}

fn check_way_out(take current: Game) {
  trip = current.trip else panic("the miner is at camp")
  countdowns = forecast.countdowns(current.terrain, current.veins)
  match routes.escape(current.terrain, countdowns, trip.at) {
    :cut_off => expect not can_walk_out(current)
    :no_hurry => expect wait_for(edit current, 200) and can_walk_out(current)
    :within(spare) => {
      expect wait_for(edit current, spare) and can_walk_out(current)
      expect not (wait_for(edit current, 1) and can_walk_out(current))
    }
  }
}

test "the miner can wait for just as many turns as the way out has to spare" (
  seed: u32,
  turns: u8,
) {
  check_way_out(wander(start(seed), Int(turns)))
}

// Random trips hardly ever find one of these.
test "there's no hurry to leave a dry tunnel" {
  var current = game_on(" ..#H")
  _ = current.act(:enter(1))
  _ = current.act(:step(:right))
  check_way_out(current)
}

// Reads the count of each open cell off the drawn map. It's none for one that shows ∞.
fn counts_on_screen(current: Game) -> Map<grid.Spot, Int?> {
  var frame = Frame.new((3 * grid.width, grid.height))
  Scene.new(App.new(current)).draw(edit frame)
  open = grid.spots_where(spot => current.terrain[spot] is :open(_))
  var counts = Map<grid.Spot, Int?>()
  for nth, cell in cells_at(frame.text(), open, corner: (0, 0)) {
    count = count_in(cell)
    expect count == "∞" or count.to_int() is not none
    counts[open[nth]] = count.to_int()
  }

  counts
}

test "each count on the screen falls by one a turn, and its cell closes after 1" (
  seed: u32,
  turns: u8,
) {
  var current = wander(start(seed), Int(turns))
  miner = current.trip?.at else panic("wander ended at camp")
  for _ in 0..40 {
    before = counts_on_screen(current)
    is_caught = current.act(:wait) is :caught(_)
    expect is_caught == (before[miner] == 1)
    if is_caught { return }

    after = counts_on_screen(current)
    for spot, count in before {
      if count == 1 {
        expect current.terrain[spot] is :scar
      } else {
        expect after[spot] == count.map(left => left - 1)
      }
    }
  }
}

// Compares all that a trip can change, except what the lamp has lit.
fn expect_same_but_for_lamp(one: Game, other: Game) {
  expect one.terrain == other.terrain and one.veins == other.veins and one.trip == other.trip
  expect (one.haul, one.lost, one.purse(), one.pack, one.trips_begun)
    == (other.haul, other.lost, other.purse(), other.pack, other.trips_begun)
}

fn count_scars(current: Game) -> Int { current.terrain.count(cell => cell is :scar) }

test "a miner who takes turns back plays the same game as one who never took them" (seed: u32) {
  var state = App.new(start(seed)), steady = start(seed), rng = random.new(seed)

  // The steady miner's game without its last turn, for as long as that can be taken back.
  var without_last: Game? = none
  for _ in 0..150 {
    if steady.trip is none and ground.ways_in(steady.terrain).is_empty() { return }
    if rng.below(3) == 0 {
      lit = state.game.seen
      state.take_back()
      expect state.game.seen == lit
      expect state.message.contains("was taken back") == (without_last is not none)
      if without_last.take() is some(earlier) { steady = earlier }
    } else {
      action = random_action(steady, edit rng)
      state.act(action)
      before = steady
      _ = steady.act(action) catch refusal {
        expect state.message == refusal.message
        continue
      }

      is_underground = action is not :enter(_) and steady.trip is not none
      has_new_scar = count_scars(steady) > count_scars(before)
      without_last = if is_underground and not has_new_scar { before } else { none }
    }

    expect_same_but_for_lamp(state.game, steady)
  }
}
