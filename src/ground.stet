// What a cell can hold.
import ./grid { Direction, Spot, spot_count }

const fresh_gap = 120
pub const prop_turns = 12

// How much of an opening is still to close.
pub type Gap = Int where 1 <= it <= fresh_gap

// How many more turns of healing a prop will hold off.
pub type Support = Int where 0 <= it <= prop_turns
pub data Wound { gap: Gap = fresh_gap, support: Support = 0 }

pub table Amber | worth: Size | title: Str {
  chip          | 1           | "a chip of amber"
  nugget        | 3           | "a nugget of amber"
  lump          | 6           | "a great lump of amber"
  heartstone    | 15          | "a heartstone"
}

pub type Ground =
  | sky
  | stone         // dead, and too hard to dig
  | rock          // alive, and soft enough to dig
  | amber(Amber)  // rock with amber in it
  | heart         // where the veins begin
  | open(Wound)   // dug out
  | scar          // healed, and too tough to dig again

// The ground at every spot.
pub type Terrain = List<Ground> where it.size == spot_count

// Whether sap can seep through it.
pub fn Ground.is_living(self) -> Bool { self is :rock | :amber(_) | :heart | :scar }

// Whether a miner can walk or dig through it.
pub fn Ground.is_passable(self) -> Bool { self is :rock | :amber(_) | :open(_) }

pub fn Ground.worth(self) -> Size {
  if self is :amber(amber) { amber.worth } else { 0 }
}

pub spec fn buried_worth(terrain: Terrain) -> Int { terrain.sum(cell => cell.worth()) }

pub spec fn keeps_scars(before: Terrain, after: Terrain) -> Bool {
  every spot in 0..spot_count {
    if before[spot] is :scar { after[spot] is :scar }
  }
}

// Returns the terrain with a fresh prop in each opening that's at or next to `middle`.
pub fn propped_around(terrain: Terrain, middle: Spot) -> Terrain {
  claim every spot in 0..spot_count {
    if terrain[spot] is :open(wound) and (spot == middle or grid.is_beside(middle, spot)) {
      result[spot] is :open(propped) and propped.gap == wound.gap and propped.support == prop_turns
    } else {
      result[spot] == terrain[spot]
    }
  }

  List.filled_by(spot_count, spot => {
    if terrain[spot] is :open(wound) and grid.steps_between(spot, middle) <= 1 {
      :open(Wound { ..wound, support: prop_turns })
    } else {
      terrain[spot]
    }
  })
}

pub fn touches_sky(terrain: Terrain, spot: Spot) -> Bool {
  claim result == any direction: Direction {
    grid.beside(spot, direction) is some(outside) and terrain[outside] is :sky
  }

  grid.neighbors(spot).any(other => terrain[other] is :sky)
}

pub spec fn is_way_in(terrain: Terrain, spot: Spot) -> Bool {
  terrain[spot] is :rock | :amber(_) | :open(_) and touches_sky(terrain, spot)
}

// Returns the spots where a miner can enter the mountain, in order from its left foot, over the
// peak, to its right foot.
pub fn ways_in(terrain: Terrain) -> List<Spot> {
  claim every spot in 0..spot_count { result.has(spot) == is_way_in(terrain, spot) }

  surface(terrain).filter(spot => terrain[spot].is_passable())
}

// Returns the mountain's outermost spots, in the same order as `ways_in`.
pub fn surface(terrain: Terrain) -> List<Spot> {
  claim every spot in 0..spot_count {
    result.has(spot) == (terrain[spot] is not :sky and touches_sky(terrain, spot))
  }

  spots = grid.spots_where(spot => terrain[spot] is not :sky and touches_sky(terrain, spot))
  spots.sorted_by(spot => {
    (column, row) = (grid.column_of(spot), grid.row_of(spot))
    (column, if column < grid.width / 2 { -row } else { row })
  })
}
