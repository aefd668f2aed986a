// The size of the screen. The view measures it once, and everything that's drawn goes by that.
import ./grid
import ./map

// The blank column on each side of the screen.
pub const margin = 1

// A dialog hides whole rows of the map, since part of a count would read as a smaller one. The map
// is centered only to the nearest cell, so this has one to spare on each side.
pub const dialog_columns = (grid.width + 2) * map.cell_columns

pub data Screen { columns: Size, rows: Size }

pub fn Screen.is_narrow(self) -> Bool { @columns < 80 }
pub fn Screen.is_small(self) -> Bool { @is_narrow() or @rows < 24 }

pub fn Screen.columns_in_margins(self) -> Size { max(@columns - 2 * margin, 0) }

// The room inside a dialog's border and padding.
pub fn Screen.columns_in_dialog(self) -> Size { max(min(@columns, dialog_columns) - 4, 0) }
pub fn Screen.rows_in_dialog(self) -> Int { @rows - 2 }
