// The keys of some trips on the mountain of seed 14, which several tests start from.
import ../app { App }
import ../game { Game }
import ../grid { Spot }
import ./screen { esc, type_keys }

// This comes home with 15.
pub const first_trip = "\rsapassssssawwdwwwwddww"

pub fn after_shopping() -> App {
  var state = App.new(Game.new(14))
  _ = type_keys(edit state, first_trip + "b122234" + esc)
  state
}

// The pack, after shopping.
pub const bought = "Pack: 5 swings, 3 props, 1 clamp, 1 iron clamp"

// After shopping, these go in by the sixth way, and dig `tunnel` as far as a vein.
pub const go_in = "d\r"
pub const dig = "sasaas"

pub fn tunnel() -> List<Spot> {
  [(21, 8), (21, 9), (20, 9), (20, 10), (19, 10), (18, 10), (18, 11)].map(
    ((column, row)) => grid.spot_at(column, row)
  )
}
