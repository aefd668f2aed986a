// The rules of play: a season's mountains, and the trips that a miner makes into them.
import bytes { Bytes }
import ./delay
import ./forecast
import ./gear { Pack, Tool }
import ./generate
import ./grid { Direction, Spot }
import ./ground { Amber, Terrain, Wound }
import ./healing
import ./lamp { Seen }
import ./routes
import ./rules
import ./season { Stage }
import ./veins { NewClamp, Veins }

pub const swings_per_trip = 20
pub const props_per_trip = 3
pub const clamps_per_trip = 2

pub type Swings = Int where 0 <= it <= swings_per_trip
pub type Props = Int where 0 <= it <= props_per_trip
pub type Clamps = Int where 0 <= it <= clamps_per_trip

// Where the miner is, what's left of their free kit, and what they've found.
pub data Trip {
  at: Spot,
  swings: Swings = swings_per_trip,
  props: Props = props_per_trip,
  clamps: Clamps = clamps_per_trip,
  sack: Size = 0,
}

pub type Game {
  pub readonly seed: u32,
  pub readonly terrain: Terrain,
  pub readonly veins: Veins,
  pub readonly seen: Seen,
  pub readonly trip: Trip? = none,  // none while the miner is at camp
  pub readonly trips_begun: Size = 0,
  pub readonly haul: Size = 0,    // the worth of this mountain's amber that reached camp
  pub readonly lost: Size = 0,    // and of the amber in sacks that never did
  pub readonly record: Size = 0,  // the best haul from any earlier mountain
  pub readonly stage: Stage = 1,
  pub readonly earlier_hauls: Size = 0,  // the hauls from this season's other mountains
  pub readonly spent: Size = 0,          // all that the store has been paid this season
  pub readonly pack: Pack = Pack {},
  pub readonly best_season: Size? = none,
}
  // The purse is never overdrawn.
  claim @spent <= @earlier_hauls + @haul
  // The pack is never worth more than the store has been paid. Five swings cost 2.
  claim 2 * @pack.swings + 5 * (@pack.props + 3 * @pack.clamps + 6 * @pack.irons) <= 5 * @spent
  // Only the store takes from the purse.
  claim every method except [buy] { @spent == old @spent }
  // Only the store adds to the pack, though taking back a turn returns the tool that it used.
  claim every method except [buy, take_back] {
    every tool: Tool { @pack.count(tool) <= (old @pack).count(tool) }
  }
  // Nothing that's done on a mountain changes the rest of the season.
  claim every method {
    (@stage, @earlier_hauls, @best_season) == (old @stage, old @earlier_hauls, old @best_season)
  }
  // The miner is never inside solid ground.
  claim if @trip is some(trip) { @terrain[trip.at] is :open(_) }
  // A scar is for ever.
  claim every method { ground.keeps_scars(old @terrain, @terrain) }
  // Amber is never made up or mislaid.
  claim every method { all_amber(self) == all_amber(old self) }
  // However a trip ends, the night follows, and everything that can heal does.
  claim every method {
    if old @trip is not none and @trip is none {
      healing.has_settled(old @terrain, @veins, @terrain)
    }
  }

pub Game is Bytes {
  is_saved = true
  haul as "banked"  // its name when it was first saved
}

spec fn all_amber(game: Game) -> Int {
  ground.buried_worth(game.terrain) + (game.trip?.sack else 0) + game.haul + game.lost
}

// For as long as the trip goes on, the mountain heals no sooner than if the miner had waited.
spec fn is_no_worse_than_waiting(before: Game, after: Game) -> Bool {
  after.trip is none
    or delay.lags(
      after.terrain,
      after.veins,
      healing.knit(before.terrain, before.veins),
      before.veins,
    )
}

pub type Action = enter(Spot) | step(Direction) | wait | prop | clamp(NewClamp) | give_up

// The three that end a trip say what its sack was worth.
pub type Outcome = carried_on | found(Amber) | came_home(Size) | caught(Size) | gave_up(Size)

pub table Refusal | message: Str {
  at_camp         | "Choose a way in first."
  underground     | "You're already underground."
  no_way_in       | "That's not a way in."
  stone           | "Your pick rings on dead stone."
  scar            | "Scar. It's too tough to dig."
  heart           | "The heart is too tough to dig. You can feel it beating."
  blunt_pick      | "Your pick is blunt. Only open tunnel will get you out now."
  no_props        | "You have no props left."
  no_clamps       | "You have no clamps left."
  no_iron         | "You have no iron clamp."
  no_vein         | "To pinch a vein, dig into it and stand on it."
  vein_is_dry     | "This vein is already dry."
  no_room         | "That wouldn't all fit in your pack."
  too_dear        | "You can't pay for that."
  left_a_scar     | "That turn can't be taken back: a cell closed, and a scar is for ever."
}

pub table Verdict | message: Str {
  slight          | "it barely felt you."
  honest          | "an honest living."
  masterly        | "a master's haul."
  legendary       | "the stuff of legend."
}

pub fn Game.new(seed: u32, stage: Stage = 1) -> Game {
  (grown, veins) = generate.mountain(seed)
  Game { ..Game.on(season.with_ways_scarred(grown, stage), veins, seed), stage }
}

pub fn Game.on(take terrain: Terrain, take veins: Veins, seed: u32 = 0) -> Game {
  Game { seed, seen: lamp.by_daylight(terrain), terrain, veins }
}

pub fn Game.purse(self) -> Size {
  claim result == rules.brought_home(self) - @spent

  @earlier_hauls + @haul - @spent
}

// This takes no turn.
pub fn Game.buy(edit self, tool: Tool) {
  claim succeeds == rules.can_buy(old self, tool)
  claim if fails { identical(self, old self) }
  claim if succeeds { rules.is_sale(old self, tool, self) }
  claim identical(self, Game { ..old self, spent: @spent, pack: @pack })

  if @trip is not none { fail Refusal.underground }
  if not @pack.has_room_to_buy(tool) { fail Refusal.no_room }
  if @purse() < tool.price { fail Refusal.too_dear }

  @spent += tool.price
  @pack.add(tool, tool.per_purchase)
}

pub fn Game.is_last_mountain(self) -> Bool { @stage == season.mountain_count }

// Returns a game on a mountain that has never been dug. After the last, it starts a new season.
pub fn Game.next_mountain(self) -> Game {
  claim result.trip is none and result.haul == 0 and result.record == max(@record, @haul)

  // The purse and the pack come along, until the fifth mountain's purse is scored.
  claim if @stage < 5 {
    result.stage == @stage + 1
      and rules.brought_home(result) == rules.brought_home(self)
      and (result.spent, result.pack, result.best_season) == (@spent, @pack, @best_season)
  } else {
    result.stage == 1
      and (rules.brought_home(result), result.spent, result.pack) == (0, 0, Pack {})
      and result.best_season is some(best)
      and best == max(@best_season else 0, rules.brought_home(self) - @spent)
  }

  (seed, record) = (@seed +% 1, max(@record, @haul))
  if @is_last_mountain() {
    return Game { ..Game.new(seed), record, best_season: max(@best_season else 0, @purse()) }
  }

  Game {
    ..Game.new(seed, @stage + 1),
    record,
    earlier_hauls: @earlier_hauls + @haul,
    spent: @spent,
    pack: @pack,
    best_season: @best_season,
  }
}

// How many of these the miner has on this trip, in the free kit and the pack together.
pub fn Game.tools_left(self, tool: Tool) -> Size { (@trip?.free(tool) else 0) + @pack.count(tool) }

fn Trip.free(self, tool: Tool) -> Size {
  match tool {
    :swing => @swings
    :prop => @props
    :clamp => @clamps
    :iron => 0
  }
}

// Returns the trip once it has used one of these, which comes from the pack only if the free kit
// has none.
fn Trip.after_using(self, tool: Tool, edit pack: Pack) -> Trip {
  require @free(tool) + pack.count(tool) > 0

  match tool {
    :swing if @swings > 0 => Trip { ..self, swings: @swings - 1 }
    :prop if @props > 0 => Trip { ..self, props: @props - 1 }
    :clamp if @clamps > 0 => Trip { ..self, clamps: @clamps - 1 }
    else => {
      pack.add(tool, -1)
      self
    }
  }
}

// The worth of the amber that a fresh pick, and the swings in the pack, could still get to.
pub fn Game.amber_in_reach(self) -> Int {
  costs = routes.swings_to_reach(@terrain)
  grid
    .spots_where(spot => costs[spot] is some(swings) and swings <= swings_per_trip + @pack.swings)
    .sum(spot => @terrain[spot].worth())
}

// Whether the mountain has nothing more to give.
pub fn Game.is_finished(self) -> Bool { @trip is none and @amber_in_reach() == 0 }

// Judges the haul by its share of all the amber that the mountain had.
pub fn Game.verdict(self) -> Verdict {
  missed = @lost + @terrain.sum(cell => cell.worth())
  match 100 * @haul / max(@haul + missed, 1) {
    0..=24 => :slight
    25..=49 => :honest
    50..=74 => :masterly
    else => :legendary
  }
}

// Plays one turn: the miner acts, and then the mountain heals.
pub fn Game.act(edit self, action: Action) -> Outcome {
  // --- What's allowed ---

  // An action succeeds if, and only if, the rules allow it.
  claim succeeds == rules.is_allowed(old self, action)

  // An action that's refused costs nothing, not even a turn.
  claim if fails { identical(self, old self) }

  // --- A turn underground ---

  // While the trip goes on, each action takes one turn and does only what it's for.
  claim if succeeds and @trip is some(trip) {
    rules.is_one_turn(old self, action, self) and rules.is_paid_for(old self, action, trip, @pack)
  }

  // A turn underground leaves the haul, the purse and the season alone.
  claim if old @trip is not none and @trip is not none { rules.is_same_trip(old self, self) }

  // Waiting is just what the countdowns forecast.
  claim if action is :wait and old @trip is some(trip) {
    succeeds
      and if healing.knit(old @terrain, old @veins)[trip.at] is :scar {
        result == :caught(trip.sack)
      } else {
        @terrain == healing.knit(old @terrain, old @veins)
          and @veins == old @veins
          and @trip == trip
      }
  }

  // No other action makes a tunnel close sooner than waiting would.
  claim if succeeds { is_no_worse_than_waiting(old self, self) }

  // So no count ever drops by more than one in a turn.
  claim if succeeds and @trip is not none {
    delay.drops_by_one_at_most(
      old @terrain,
      forecast.countdowns(old @terrain, old @veins),
      forecast.countdowns(@terrain, @veins),
    )
  } by {
    delay.counts_never_jump(old @terrain, old @veins, @terrain, @veins)
  }

  // --- When a trip ends ---

  // A trip ends only when the miner walks out, gives up or is caught.
  claim if succeeds {
    (result is :gave_up(_)) == (action is :give_up)
      and (result is :came_home(_))
        == (rules.destination(old self, action) is some(to) and old @terrain[to] is :sky)
      and (@trip is none) == (result is :came_home(_) | :caught(_) | :gave_up(_))
  }

  // The miner is only ever caught in a cell whose count has run out, and a prop always saves them.
  claim if succeeds and result is :caught(_) {
    rules.is_too_late(old self, action) and action is not :prop
  }

  // Without a prop or a clamp, nobody outstays a count.
  claim if succeeds and action is not :prop | :clamp(_) and rules.is_too_late(old self, action) {
    result is :caught(_)
  }

  // A clamp saves the miner if, and only if, it slows their walls enough.
  claim if succeeds and action is :clamp(clamp) {
    rules.is_clamp_too_late(old self, clamp) == (result is :caught(_))
  }

  // --- What the end of a trip does ---

  // Amber reaches camp when the miner walks out with it, and in no other way.
  claim if succeeds and result is :came_home(sack) {
    sack == old @trip?.sack and @haul == old @haul + sack
  } else {
    @haul == old @haul
  }

  // A sack is lost if the miner is caught or gives up, and in no other way.
  claim if succeeds and result is :caught(sack) | :gave_up(sack) {
    sack == (old @trip?.sack else 0) and @lost == old @lost + sack
  } else {
    @lost == old @lost
  }

  // Walking out keeps what's left of the pack. Being caught or giving up loses all of it.
  claim if succeeds and @trip is none {
    @pack == if result is :came_home(_) { old @pack } else { Pack {} }
  }

  // However a trip ends, the only clamp that holds through the night is an iron one from that trip.
  claim if succeeds and @trip is none { rules.is_nightfall(old self, action, @veins) }

  // No tunnel that's open in the morning is about to heal.
  claim if succeeds and @trip is none { healing.knit(@terrain, @veins) == @terrain }

  match action {
    :enter(way) => @enter(way)
    :step(direction) => @step(direction)
    :wait => @pass_turn()
    :prop => @prop()
    :clamp(clamp) => @clamp(clamp)
    :give_up => :gave_up(@end_trip(walks_out: false))
  }
}

// Goes back to `earlier`, which is the game just before this trip's last turn. What the lamp has
// lit stays lit.
pub fn Game.take_back(edit self, earlier: Game) {
  proved require rules.is_same_trip(earlier, self)
  claim succeeds == ground.keeps_scars(old @terrain, earlier.terrain)

  // A turn is taken back whole or not at all.
  claim identical(self, if succeeds { Game { ..earlier, seen: old @seen } } else { old self })

  for spot, cell in @terrain {
    if cell is :scar and earlier.terrain[spot] is not :scar { fail Refusal.left_a_scar }
  }

  self = Game { ..earlier, seen: @seen }
}

fn Game.current_trip(self) -> Trip { @trip else fail Refusal.at_camp }

fn Game.enter(edit self, way: Spot) -> Outcome {
  if @trip is not none { fail Refusal.underground }
  if not ground.ways_in(@terrain).has(way) { fail Refusal.no_way_in }

  outcome = @advance(Trip { at: way }, way)
  @trips_begun += 1
  outcome
}

fn Game.step(edit self, direction: Direction) -> Outcome {
  trip = @current_trip()
  to = grid.beside(trip.at, direction) else fail Refusal.stone
  if @terrain[to] is :sky { :came_home(@end_trip(walks_out: true)) } else { @advance(trip, to) }
}

// Moves the miner into this spot, and digs it out if need be.
fn Game.advance(edit self, trip: Trip, to: Spot) -> Outcome {
  require trip.sack == (@trip?.sack else 0)
  claim if succeeds { is_no_worse_than_waiting(old self, self) }
  claim if succeeds {
    (result is :caught(_)) == forecast.is_last_turn(old @terrain, old @veins, to)
  }

  cell = @terrain[to]
  match cell {
    :sky | :stone => fail Refusal.stone
    :scar => fail Refusal.scar
    :heart => fail Refusal.heart
    :open(_) => @trip = Trip { ..trip, at: to }
    :rock | :amber(_) => {
      if trip.swings + @pack.swings == 0 { fail Refusal.blunt_pick }
      @trip = Trip {
        ..trip.after_using(:swing, edit @pack),
        at: to,
        sack: trip.sack + cell.worth(),
      }

      @terrain[to] = :open(Wound {})
    }
  }

  @seen = lamp.shine(@seen, to)
  proof delay.lags_a_turn_later(@terrain, @veins, old @terrain, old @veins)
  outcome = @pass_turn()
  if outcome is :carried_on and cell is :amber(amber) { :found(amber) } else { outcome }
}

// A prop holds up the miner's cell, and the open ones next to it.
fn Game.prop(edit self) -> Outcome {
  claim if succeeds { is_no_worse_than_waiting(old self, self) }
  claim if succeeds { result is :carried_on }

  trip = @current_trip()
  if @tools_left(:prop) == 0 { fail Refusal.no_props }

  @trip = trip.after_using(:prop, edit @pack)
  @terrain = ground.propped_around(@terrain, trip.at)
  proof delay.lags_a_turn_later(@terrain, @veins, old @terrain, old @veins)
  @pass_turn()
}

// The tool that a clamp uses up, and what the miner is told if they have none.
table tool_for(clamp: NewClamp) -> (Tool, Refusal) {
  :iron => (:iron, :no_iron)
  else  => (:clamp, :no_clamps)
}

fn Game.clamp(edit self, clamp: NewClamp) -> Outcome {
  claim if succeeds { is_no_worse_than_waiting(old self, self) }
  claim if succeeds and result is :caught(_) { rules.is_too_late(old self, :clamp(clamp)) }
  claim if succeeds {
    rules.is_clamp_too_late(old self, clamp) == (result is :caught(_))
  }

  trip = @current_trip()
  if @veins.index_at(trip.at) is none { fail Refusal.no_vein }
  if not @veins.working()[trip.at] { fail Refusal.vein_is_dry }
  (tool, none_left) = tool_for(clamp)
  if @tools_left(tool) == 0 { fail none_left }

  @trip = trip.after_using(tool, edit @pack)
  @veins.set_clamp(trip.at, clamp)
  proof delay.lags_a_turn_later(@terrain, @veins, old @terrain, old @veins)
  @pass_turn()
}

// Lets the mountain heal for a turn, around a miner who has just acted.
fn Game.pass_turn(edit self) -> Outcome {
  trip = @current_trip()
  healed = healing.knit(@terrain, @veins)
  if healed[trip.at] is :scar { return :caught(@end_trip(walks_out: false)) }
  @terrain = healed
  :carried_on
}

// Returns the sack's worth. The clamps then slip, all but a new iron one, and the mountain has all
// night to finish healing.
fn Game.end_trip(edit self, walks_out: Bool) -> Size {
  sack = @current_trip().sack
  if walks_out {
    @haul += sack
  } else {
    @lost += sack
    @pack = Pack {}
  }

  @trip = none
  @veins.release()
  @terrain = healing.settle(@terrain, @veins)
  sack
}
