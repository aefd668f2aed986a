// Gives every figure of a game its widest value, and fills its pack.
import bytes { Bytes }
import ../app { App }
import ../game { Game, Trip }
import ../gear { Pack }
import ../ground { Terrain }
import ../lamp { Seen }
import ../veins { Veins }

// A game can only get such figures by being played, or by being read from a save like this one.
data Veteran {
  seed: u32,
  terrain: Terrain,
  veins: Veins,
  seen: Seen,
  trip: Trip?,
  trips_begun: Size = 99,
  banked: Size = 200,  // the haul, as a save names it
  record: Size = 210,
  earlier_hauls: Size = 820,
  spent: Size = 21,
  pack: Pack = Pack { swings: 15, props: 3, clamps: 2, irons: 1 },
  best_season: Size? = 1000,
}

Veteran is Bytes { is_saved = true }

pub fn veteran_of(fresh: Game) -> App {
  trip = fresh.trip.map(begun => Trip { ..begun, sack: 100 })
  veteran = Veteran { seed: 0, terrain: fresh.terrain, veins: fresh.veins, seen: fresh.seen, trip }
  App.new(bytes.try_decode<Game>(bytes.encode(veteran)) else panic("it's a legal game"))
}
