// The grid that a mountain stands on, seen from the side. Row 0 is at the top.

// At three columns to a cell, the whole grid fits on a terminal of 80 by 24.
pub const width = 26
pub const height = 19
pub const spot_count = width * height

// A cell's position, counted row by row.
pub type Spot = Int where 0 <= it < spot_count

pub type Direction = up | down | left | right

pub fn column_of(spot: Spot) -> Int { spot % width }
pub fn row_of(spot: Spot) -> Int { spot / width }

pub fn spot_at(column: Int, row: Int) -> Spot {
  require 0 <= column < width and 0 <= row < height

  row * width + column
}

spec fn spot_on_grid(column: Int, row: Int) -> Spot? {
  if 0 <= column < width and 0 <= row < height { spot_at(column, row) } else { none }
}

// Returns the next spot in this direction, or none at the edge of the grid.
pub fn beside(spot: Spot, direction: Direction) -> Spot? {
  // A step never wraps round to the other side of the grid.
  claim result == match direction {
    :up => spot_on_grid(column_of(spot), row_of(spot) - 1)
    :down => spot_on_grid(column_of(spot), row_of(spot) + 1)
    :left => spot_on_grid(column_of(spot) - 1, row_of(spot))
    :right => spot_on_grid(column_of(spot) + 1, row_of(spot))
  }

  match direction {
    :up => if spot >= width { spot - width } else { none }
    :down => if spot < spot_count - width { spot + width } else { none }
    :left => if column_of(spot) > 0 { spot - 1 } else { none }
    :right => if column_of(spot) < width - 1 { spot + 1 } else { none }
  }
}

pub spec fn is_beside(spot: Spot, other: Spot) -> Bool {
  any direction: Direction { beside(spot, direction) == other }
}

pub fn neighbors(spot: Spot) -> List<Spot> {
  Direction.all.filter_map(direction => beside(spot, direction))
}

pub fn spots_where(is_wanted: fn(Spot) -> Bool) -> List<Spot> {
  claim every spot in 0..spot_count { result.has(spot) == is_wanted(spot) }

  var spots = List<Spot>()
  for spot in 0..spot_count {
    invariant every other in 0..spot_count {
      spots.has(other) == (other < spot and is_wanted(other))
    }

    if is_wanted(spot) { spots.push(spot) }
  }

  spots
}

// Counts the steps from one spot to another, with nothing in the way.
pub fn steps_between(from: Spot, to: Spot) -> Int {
  (column_of(from) - column_of(to)).abs() + (row_of(from) - row_of(to)).abs()
}

test "a spot's neighbors are the spots one step from it" {
  for spot in 0..spot_count {
    expect neighbors(spot).sorted() == spots_where(other => steps_between(spot, other) == 1)
  }
}
