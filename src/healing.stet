// How the mountain knits its tunnels shut.
import ./grid { Direction, Spot, spot_count }
import ./ground { Ground, Terrain, Wound }
import ./sap { Distance, dry }
import ./veins { Veins }

// How much of an opening's gap closes in a turn, by the distance from a vein of its best-fed wall.
// A fresh cut lasts 10, 15, 20, 30 or 40 turns.
pub table pace(wall: Distance) -> Size {
  0    => 12
  1    => 8
  2    => 6
  3    => 4
  4    => 3
  else => 0
}

// Ground that's nearer a vein always heals faster.
claim every near: Distance {
  every far: Distance {
    if near < far { pace(near) > pace(far) }
  }
}

// Whether this spot has a solid wall that's at most `steps` from a working vein.
pub spec fn has_fed_wall(terrain: Terrain, veins: Veins, spot: Spot, steps: Int) -> Bool {
  any direction: Direction {
    grid.beside(spot, direction) is some(wall) and sap.is_fed(terrain, veins, wall, steps)
  }
}

// Healing only ever changes an opening, which it leaves open or turns to scar.
pub spec fn only_heals(before: Terrain, after: Terrain) -> Bool {
  every spot in 0..spot_count {
    after[spot] == before[spot] or (before[spot] is :open(_) and after[spot] is :open(_) | :scar)
  }
}

// Returns the terrain after one turn of healing.
pub fn knit(terrain: Terrain, veins: Veins) -> Terrain {
  claim only_heals(terrain, result)

  // A cell heals if, and only if, it's open and one of its walls is connected to a working vein,
  // within four steps.
  claim every spot in 0..spot_count {
    (result[spot] != terrain[spot])
      == (terrain[spot] is :open(_) and has_fed_wall(terrain, veins, spot, 4))
  }

  // So the middle of a chamber is safe until its edges have closed. This stays because it's the
  // brief's own rule, and doesn't depend on `sap.is_fed` being right about what a wall is.
  claim every spot in 0..spot_count {
    if result[spot] != terrain[spot] {
      any direction: Direction {
        grid.beside(spot, direction) is some(wall) and terrain[wall] is not :open(_) | :sky | :stone
      }
    }
  }

  // It heals at the pace of the wall that's nearest a vein.
  claim every spot in 0..spot_count {
    every steps in 0..dry {
      if has_fed_wall(terrain, veins, spot, steps)
          and (steps == 0 or not has_fed_wall(terrain, veins, spot, steps - 1)) {
        result[spot] == narrowed(terrain[spot], pace(steps))
      }
    }
  }

  distances = sap.distances(terrain, veins)
  List.filled_by(spot_count, spot => {
    narrowed(terrain[spot], pace(sap.nearest_beside(distances, spot)))
  })
}

// A prop takes the strain first, and only wears while the walls press on it.
fn narrowed(cell: Ground, amount: Size) -> Ground {
  claim if cell is :open(wound) and wound.support == 0 {
    (if result is :open(rest) { rest.gap } else { 0 }) == max(wound.gap - amount, 0)
  }

  claim if cell is :open(wound) and wound.support > 0 and amount > 0 {
    result is :open(rest) and rest.gap == wound.gap and rest.support == wound.support - 1
  }

  :open(wound) = cell else return cell
  if amount == 0 { return cell }
  if wound.support > 0 { return :open(Wound { ..wound, support: wound.support - 1 }) }
  if amount >= wound.gap { :scar } else { :open(Wound { gap: wound.gap - amount }) }
}

// The terrain after this many turns in which nobody digs, and the supply doesn't change.
pub spec fn after_waiting(terrain: Terrain, veins: Veins, turns: Int) -> Terrain {
  decreases max(turns, 0)

  if turns <= 0 { terrain } else { knit(after_waiting(terrain, veins, turns - 1), veins) }
}

// However well it's fed, an opening outlasts its prop, and a fresh cut then takes ten turns to
// close.
pub proof fn never_closes_early(terrain: Terrain, veins: Veins, spot: Spot, turns: Size) {
  claim if terrain[spot] is :open(wound) and 12 * (turns - wound.support) < wound.gap {
    after_waiting(terrain, veins, turns)[spot] is :open(rest)
      and rest.gap + 12 * rest.support >= wound.gap + 12 * (wound.support - turns)
  }

  if turns > 0 { never_closes_early(terrain, veins, spot, turns - 1) }
}

// A working vein is no safe road. If the miner waits, a cut on one that has living ground beside it
// and no prop is scar within 15 turns.
pub proof fn closes_soon_on_a_vein(
  terrain: Terrain,
  veins: Veins,
  spot: Spot,
  wall: Spot,
  turns: Size,
) {
  require veins.works_at(spot) and grid.is_beside(spot, wall) and terrain[wall].is_living()
  require terrain[spot] is :open(wound) and wound.support == 0
  claim if turns >= 15 { after_waiting(terrain, veins, turns)[spot] is :scar }
  claim only_heals(terrain, after_waiting(terrain, veins, turns))
  claim if after_waiting(terrain, veins, turns)[spot] is :open(rest) {
    rest.support == 0 and rest.gap <= 120 - 8 * turns
  }

  if turns > 0 {
    closes_soon_on_a_vein(terrain, veins, spot, wall, turns - 1)
    now = after_waiting(terrain, veins, turns - 1)

    // For as long as it's open, the cut feeds its own wall.
    prove if now[spot] is :open(_) { sap.is_bleeding(now, veins, spot) }
    prove if now[spot] is :open(_) { has_fed_wall(now, veins, spot, 1) }
  }
}

spec fn left_in(cell: Ground) -> Int {
  if cell is :open(wound) { wound.gap + wound.support } else { 0 }
}

// All the gaps and props that healing has still to get through.
pub spec fn left_to_heal(terrain: Terrain) -> Int { terrain.sum(cell => left_in(cell)) }

// A turn that changes anything leaves less to heal, so healing can't go on for ever.
pub proof fn makes_progress(terrain: Terrain, veins: Veins) {
  claim if knit(terrain, veins) != terrain {
    0 <= left_to_heal(knit(terrain, veins)) < left_to_heal(terrain)
  }
}

pub spec data Night { turns: Int }

// Whether waiting leads from `before` to `after`, in which no opening has a wall that sap reaches.
pub spec fn has_settled(before: Terrain, veins: Veins, after: Terrain) -> Bool {
  (any night: Night { after == after_waiting(before, veins, night.turns) })
    and every spot in 0..spot_count {
      if after[spot] is :open(_) { not has_fed_wall(after, veins, spot, dry - 1) }
    }
}

// Returns the terrain once everything that can heal has healed.
pub fn settle(terrain: Terrain, veins: Veins) -> Terrain {
  claim only_heals(terrain, result)
  claim knit(result, veins) == result
  claim has_settled(terrain, veins, result)
  claim terminates

  var now: Terrain = copy terrain
  spec var waited = Night { turns: 0 }
  loop {
    invariant waited.turns >= 0 and now == after_waiting(terrain, veins, waited.turns)
    decreases left_to_heal(now)

    next = knit(now, veins)
    if next == now { return now }

    // This is why the night ends.
    proof makes_progress(now, veins)
    now = next
    spec waited = Night { turns: waited.turns + 1 }
  }
}
