// How sap seeps from the working veins into the ground around them.
import ./grid { Direction, Spot, spot_count }
import ./ground { Ground, Terrain }
import ./veins { Veins }

// Sap is used up before it has seeped this many steps from a vein.
pub const dry = 5

// How many steps the sap has seeped to get here.
pub type Distance = Int where 0 <= it <= dry
pub type Distances = List<Distance> where it.size == spot_count

// Whether this is a cell of a working vein that's been dug out. Sap seeps from it, but it's no
// wall.
pub spec fn is_bleeding(terrain: Terrain, veins: Veins, spot: Spot) -> Bool {
  terrain[spot] is :open(_) and veins.works_at(spot)
}

// Whether a chain of living ground leads from this spot to a working vein, solid or open, in at
// most `steps`.
pub spec fn is_fed(terrain: Terrain, veins: Veins, spot: Spot, steps: Int) -> Bool {
  decreases max(steps, 0)

  if terrain[spot] is :sky | :stone | :open(_) { return false }
  if veins.works_at(spot) { return true }
  steps > 0 and any direction: Direction {
    grid.beside(spot, direction) is some(next)
      and (is_bleeding(terrain, veins, next) or is_fed(terrain, veins, next, steps - 1))
  }
}

// Digging out a cell of a working vein leaves all other ground just as well fed as it was.
pub proof fn feeds_as_well_when_dug(
  before: Terrain,
  after: Terrain,
  veins: Veins,
  dug: Spot,
  steps: Size,
) {
  require veins.works_at(dug) and before[dug].is_living() and after[dug] is :open(_)
  require every spot in 0..spot_count { spot == dug or after[spot] == before[spot] }
  claim every spot in 0..spot_count {
    spot == dug or is_fed(after, veins, spot, steps) == is_fed(before, veins, spot, steps)
  }

  if steps > 0 { feeds_as_well_when_dug(before, after, veins, dug, steps - 1) }
}

// Returns each spot's distance from a working vein, through living ground. An open cell is dry.
pub fn distances(terrain: Terrain, veins: Veins) -> Distances {
  claim every spot in 0..spot_count {
    every steps in 0..dry {
      (result[spot] <= steps) == is_fed(terrain, veins, spot, steps)
    }
  }

  is_working = veins.working()
  var known: Distances = List.filled(spot_count, Distance(dry))
  for round in 0..dry {
    invariant every spot in 0..spot_count {
      every steps in 0..round {
        (known[spot] <= steps)
          == (is_bleeding(terrain, veins, spot) or is_fed(terrain, veins, spot, steps))
      }
    }

    known = List.filled_by(spot_count, spot => {
      seep(terrain[spot], is_working[spot], nearest_beside(known, spot))
    })
  }

  // A bleeding cell has fed the ground around it, but mustn't count as a wall itself.
  List.filled_by(spot_count, spot => if terrain[spot] is :open(_) { dry } else { known[spot] })
}

table seep(cell: Ground, is_on_vein: Bool, nearest: Distance) -> Distance {
  :sky or :stone | _     | _ => dry
  _              | true  | _ => 0
  :open(_)       | false | _ => dry
  _              | false | _ => min(nearest + 1, dry)
}

// Returns the distance of this spot's best-fed neighbor.
pub fn nearest_beside(known: Distances, spot: Spot) -> Distance {
  min(
    min(distance_toward(known, spot, :up), distance_toward(known, spot, :down)),
    min(distance_toward(known, spot, :left), distance_toward(known, spot, :right)),
  )
}

fn distance_toward(known: Distances, spot: Spot, direction: Direction) -> Distance {
  if grid.beside(spot, direction) is some(next) { known[next] } else { dry }
}
