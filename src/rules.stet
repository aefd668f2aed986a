// The terms that the claims on a `Game` are written in. They state the rules a second time, so
// they mustn't call the code in game.stet, which they judge. Nothing here is built into the
// program.
import ./forecast
import ./game { Action, Game, Trip }
import ./gear { Pack, Tool }
import ./grid { Spot }
import ./ground { Terrain, Wound }
import ./healing
import ./veins { Clamp, Segment, Veins }

// The cell that the miner means to be in when the turn ends.
pub spec fn destination(game: Game, action: Action) -> Spot? {
  match action {
    :enter(way) => way
    :step(direction) => grid.beside(try game.trip?.at, direction)
    :wait | :prop | :clamp(_) => game.trip?.at
    :give_up => none
  }
}

// Whether the count in the cell that the miner means to be in is down to 1.
pub spec fn is_too_late(game: Game, action: Action) -> Bool {
  destination(game, action) is some(to) and forecast.is_last_turn(game.terrain, game.veins, to)
}

// Whether the miner's cell would close this turn even with this clamp on it.
pub spec fn is_clamp_too_late(game: Game, clamp: Clamp) -> Bool {
  game.trip is some(trip) and any clamped: Veins {
    clamped.adds_clamp(game.veins, trip.at, clamp)
      and forecast.is_last_turn(game.terrain, clamped, trip.at)
  }
}

// The trip that the action belongs to. One that's about to begin has a whole free kit.
spec fn trip_of(game: Game, action: Action) -> Trip? {
  if action is :enter(way) { Trip { at: way } } else { game.trip }
}

// Whether the miner may do this.
pub spec fn is_allowed(game: Game, action: Action) -> Bool {
  trip = game.trip else return action is :enter(way) and ground.is_way_in(game.terrain, way)
  match action {
    :enter(_) => false
    :step(direction) => grid.beside(trip.at, direction) is some(to) and match game.terrain[to] {
      :sky | :open(_) => true
      :rock | :amber(_) => trip.swings > 0 or game.pack.swings > 0
      :stone | :heart | :scar => false
    }
    :prop => trip.props > 0 or game.pack.props > 0
    :clamp(:iron) => game.pack.irons > 0 and game.veins.works_at(trip.at)
    :clamp(_) => (trip.clamps > 0 or game.pack.clamps > 0) and game.veins.works_at(trip.at)
    :wait | :give_up => true
  }
}

// The terrain once the miner has acted, and before the mountain heals.
spec fn worked(terrain: Terrain, action: Action, at: Spot) -> Terrain {
  if action is :prop { return ground.propped_around(terrain, at) }
  if terrain[at] is :open(_) { terrain } else { terrain.with_item_at(at, :open(Wound {})) }
}

// Whether the action did its work and nothing else, and then the mountain healed for one turn.
pub spec fn is_one_turn(before: Game, action: Action, after: Game) -> Bool {
  after.trip is some(trip)
    and destination(before, action) == trip.at
    and after.terrain == healing.knit(worked(before.terrain, action, trip.at), after.veins)
    and if action is :clamp(clamp) {
      after.veins.adds_clamp(before.veins, trip.at, clamp)
    } else {
      after.veins == before.veins
    }
}

// Whether these are the veins for the night after a trip that this action has ended. An iron clamp
// from that trip holds and is worn, even if it was set on the last turn. Every other clamp has
// gone.
pub spec fn is_nightfall(before: Game, action: Action, night: Veins) -> Bool {
  night.segments.size == before.veins.segments.size
    and every index, segment in before.veins.segments {
      is_just_set =
        action is :clamp(:iron) and before.trip?.at == segment.spot and segment.clamp is none
      night.segments[index] == Segment {
        ..segment,
        clamp: if segment.clamp == :iron or is_just_set { :worn_iron } else { none },
      }
    }
}

// Whether one tool has gone if it was needed, and none otherwise. Each pair is what's in the free
// kit and in the pack, and the free kit is used first.
spec fn is_drawn(before: (Int, Int), is_needed: Bool, after: (Int, Int)) -> Bool {
  (free, packed) = before
  after
    == if not is_needed { before } else if free > 0 { (free - 1, packed) } else { (0, packed - 1) }
}

// Whether the action used up just the tool that it needs, and any amber that it dug is in the sack.
pub spec fn is_paid_for(before: Game, action: Action, after: Trip, pack: Pack) -> Bool {
  (cell, packed) = (before.terrain[after.at], before.pack)
  trip_of(before, action) is some(trip)
    and is_drawn((trip.swings, packed.swings), cell is not :open(_), (after.swings, pack.swings))
    and is_drawn((trip.props, packed.props), action is :prop, (after.props, pack.props))
    and is_drawn(
      (trip.clamps, packed.clamps),
      action is :clamp(:plain),
      (after.clamps, pack.clamps),
    )
    and pack.irons == packed.irons - (if action is :clamp(:iron) { 1 } else { 0 })
    and after.sack == trip.sack + cell.worth()
}

// Whether both games are on a trip, and differ only in what a turn underground can change.
pub spec fn is_same_trip(earlier: Game, later: Game) -> Bool {
  earlier.trip is some(was)
    and later.trip is some(trip)
    and ground.buried_worth(earlier.terrain) + was.sack
      == ground.buried_worth(later.terrain) + trip.sack
    and (earlier.seed, earlier.trips_begun, earlier.haul, earlier.lost, earlier.record)
      == (later.seed, later.trips_begun, later.haul, later.lost, later.record)
    and (earlier.stage, earlier.earlier_hauls, earlier.spent, earlier.best_season)
      == (later.stage, later.earlier_hauls, later.spent, later.best_season)
}

// Whether `after` is the game as it was, except that it keeps what `later` has lit.
pub spec fn is_taken_back(earlier: Game, later: Game, after: Game) -> Bool {
  is_same_trip(earlier, after)
    and (after.terrain, after.veins, after.trip, after.pack)
      == (earlier.terrain, earlier.veins, earlier.trip, earlier.pack)
    and after.seen == later.seen
}

// Whether the miner has no more amber or gear of any kind than they had.
pub spec fn is_no_richer(earlier: Game, after: Game) -> Bool {
  earlier.trip is some(was)
    and after.trip is some(trip)
    and trip.sack <= was.sack
    and after.haul <= earlier.haul
    and brought_home(after) - after.spent <= brought_home(earlier) - earlier.spent
    and trip.swings <= was.swings
    and trip.props <= was.props
    and trip.clamps <= was.clamps
    and every tool: Tool { after.pack.count(tool) <= earlier.pack.count(tool) }
}

// The worth of all the amber that has reached camp this season.
pub spec fn brought_home(game: Game) -> Int { game.earlier_hauls + game.haul }

spec fn price(tool: Tool) -> Int {
  match tool {
    :swing => 2
    :prop => 1
    :clamp => 3
    :iron => 6
  }
}

// Whether the miner is at camp, has room for all of the purchase, and can pay for it.
pub spec fn can_buy(game: Game, tool: Tool) -> Bool {
  game.trip is none and price(tool) <= brought_home(game) - game.spent and match tool {
    :swing => game.pack.swings + 5 <= 15
    :prop => game.pack.props < 3
    :clamp => game.pack.clamps < 2
    :iron => game.pack.irons < 1
  }
}

// Whether the price was paid, and the pack has gained that one item.
pub spec fn is_sale(before: Game, tool: Tool, after: Game) -> Bool {
  after.spent == before.spent + price(tool)
    and after.pack.swings == before.pack.swings + (if tool is :swing { 5 } else { 0 })
    and after.pack.props == before.pack.props + (if tool is :prop { 1 } else { 0 })
    and after.pack.clamps == before.pack.clamps + (if tool is :clamp { 1 } else { 0 })
    and after.pack.irons == before.pack.irons + (if tool is :iron { 1 } else { 0 })
}
