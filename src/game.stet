// The rules of play: a mountain, and the trips that a miner makes into it.
import ./generate
import ./grid { Direction, Spot, spot_count }
import ./ground { Terrain, Wound }
import ./healing
import ./veins { Veins }

pub const swings_per_trip = 20

pub type Swings = Int where 0 <= it <= swings_per_trip

// Where the miner is, and what they're carrying.
pub data Trip { at: Spot, swings: Swings = swings_per_trip }

pub type Game {
  pub readonly terrain: Terrain,
  pub readonly veins: Veins,
  pub readonly trip: Trip? = none,  // none while the miner is at camp
  pub readonly trips_begun: Size = 0,
}
  // The miner is never inside solid ground.
  claim if @trip is some(trip) { @terrain[trip.at] is :open(_) }
  // A scar is for ever.
  claim every method { keeps_scars(old @terrain, @terrain) }

spec fn keeps_scars(before: Terrain, after: Terrain) -> Bool {
  every spot in 0..spot_count {
    if before[spot] is :scar { after[spot] is :scar }
  }
}

pub type Action = enter(Spot) | step(Direction) | wait | give_up

pub type Outcome = carried_on | came_home | caught | gave_up

pub table Refusal | message: Str {
  at_camp         | "Choose a way in first."
  underground     | "You're already underground."
  no_way_in       | "That's not a way in."
  stone           | "Your pick rings on dead stone."
  scar            | "Scar. It's too tough to dig."
  heart           | "The heart is too tough to dig. You can feel it beating."
  blunt_pick      | "Your pick is blunt. Only open tunnel will get you out now."
}

pub fn Game.new(seed: u32) -> Game {
  (terrain, veins) = generate.mountain(seed)
  Game.on(terrain, veins)
}

pub fn Game.on(take terrain: Terrain, take veins: Veins) -> Game { Game { terrain, veins } }

// Plays one turn: the miner acts, and then the mountain heals.
pub fn Game.act(edit self, action: Action) -> Outcome {
  // An action that's refused costs nothing, not even a turn.
  claim if fails { identical(self, old self) }

  // Waiting is just what the countdowns forecast.
  claim if action is :wait and old @trip is some(trip) {
    succeeds
      and if healing.knit(old @terrain, old @veins)[trip.at] is :scar {
        result is :caught
      } else {
        @terrain == healing.knit(old @terrain, old @veins)
          and @veins == old @veins
          and @trip == trip
      }
  }

  match action {
    :enter(way) => @enter(way)
    :step(direction) => @step(@current_trip(), direction)
    :wait => @pass_turn(@current_trip())
    :give_up => {
      _ = @current_trip()
      @end_trip()
      :gave_up
    }
  }
}

fn Game.current_trip(self) -> Trip { @trip else fail Refusal.at_camp }

fn Game.enter(edit self, way: Spot) -> Outcome {
  if @trip is not none { fail Refusal.underground }
  if not ground.ways_in(@terrain).has(way) { fail Refusal.no_way_in }

  outcome = @advance(Trip { at: way }, way)
  @trips_begun += 1
  outcome
}

fn Game.step(edit self, trip: Trip, direction: Direction) -> Outcome {
  @advance(trip, grid.beside(trip.at, direction) else fail Refusal.stone)
}

// Moves the miner into this spot, and digs it out if need be.
fn Game.advance(edit self, trip: Trip, to: Spot) -> Outcome {
  match @terrain[to] {
    :stone => fail Refusal.stone
    :scar => fail Refusal.scar
    :heart => fail Refusal.heart
    :open(_) => @pass_turn(Trip { ..trip, at: to })
    :rock => @dig(trip, to)
    :sky => {
      @end_trip()
      :came_home
    }
  }
}

fn Game.dig(edit self, trip: Trip, to: Spot) -> Outcome {
  require @terrain[to].is_passable()

  if trip.swings == 0 { fail Refusal.blunt_pick }
  @terrain[to] = :open(Wound {})
  @pass_turn(Trip { ..trip, at: to, swings: trip.swings - 1 })
}

// Lets the mountain heal for a turn, around a miner who has just acted.
fn Game.pass_turn(edit self, trip: Trip) -> Outcome {
  require @terrain[trip.at] is :open(_)

  @terrain = healing.knit(@terrain, @veins)
  if @terrain[trip.at] is :scar {
    @trip = none  // The miner can't be left inside the scar, even while the trip is being ended.
    @end_trip()
    return :caught
  }

  @trip = trip
  :carried_on
}

// The mountain has all night to finish healing.
fn Game.end_trip(edit self) {
  @trip = none
  @terrain = healing.settle(@terrain, @veins)
}
