// How many turns each opening has left.
import ./grid { Spot, spot_count }
import ./ground { Terrain }
import ./healing { after_waiting }
import ./veins { Veins }

// For each open spot, the turn on which it closes. It's none for one that never will, and for a
// spot that isn't open.
pub type Countdowns = List<Size?> where it.size == spot_count

spec fn has_run_out(countdown: Size?, turns: Int) -> Bool {
  countdown is some(left) and left <= turns
}

// Whether this spot is an opening that the next turn will close.
pub spec fn is_last_turn(terrain: Terrain, veins: Veins, spot: Spot) -> Bool {
  terrain[spot] is :open(_) and healing.knit(terrain, veins)[spot] is :scar
}

// A wall that closes passes sap on to the next cell, so no formula for one cell would be right.
// This heals a copy of the terrain, and notes when each cell closes.
pub fn countdowns(terrain: Terrain, veins: Veins) -> Countdowns {
  // However long the miner waits, an opening has closed if, and only if, its count has run out.
  claim every spot in 0..spot_count {
    every turns: Size {
      if terrain[spot] is :open(_) {
        (after_waiting(terrain, veins, turns)[spot] is :scar) == has_run_out(result[spot], turns)
      }
    }
  }

  // Only an opening has a count, and it's 1 on the opening's last turn and on no other.
  claim every spot in 0..spot_count {
    if result[spot] is some(left) {
      terrain[spot] is :open(_) and 1 <= left <= healing.left_to_heal(terrain)
    }
  }

  claim every spot in 0..spot_count { (result[spot] == 1) == is_last_turn(terrain, veins, spot) }
  claim terminates

  var closings: Countdowns = List<Size?>.filled(spot_count, none)
  var now: Terrain = copy terrain, turn: Size = 0
  loop {
    invariant now == after_waiting(terrain, veins, turn) and healing.only_heals(terrain, now)
    invariant every spot in 0..spot_count {
      if closings[spot] is some(left) { left <= turn }
    }

    invariant every spot in 0..spot_count {
      every turns in 0..=turn {
        if terrain[spot] is :open(_) {
          (after_waiting(terrain, veins, turns)[spot] is :scar)
            == has_run_out(closings[spot], turns)
        }
      }
    }

    invariant every spot in 0..spot_count {
      (closings[spot] == 1) == (turn > 0 and is_last_turn(terrain, veins, spot))
    }

    invariant turn + healing.left_to_heal(now) <= healing.left_to_heal(terrain)
    decreases healing.left_to_heal(now)

    next = healing.knit(now, veins)
    if next == now {
      prove every turns: Size {
        if turns >= turn { after_waiting(terrain, veins, turns) == now }
      } by {
        stays_settled(terrain, veins, turn, turns)
      }

      return closings
    }

    proof healing.makes_progress(now, veins)
    turn += 1
    closings = List.filled_by(spot_count, spot => {
      if now[spot] is :open(_) and next[spot] is :scar { turn } else { closings[spot] }
    })

    now = next
  }
}

// Once a turn has changed nothing, no later one does.
proof fn stays_settled(terrain: Terrain, veins: Veins, settled: Size, turns: Int) {
  require after_waiting(terrain, veins, settled + 1) == after_waiting(terrain, veins, settled)
  claim if turns >= settled {
    after_waiting(terrain, veins, turns) == after_waiting(terrain, veins, settled)
  }

  if turns > settled { stays_settled(terrain, veins, settled, turns - 1) }
}
