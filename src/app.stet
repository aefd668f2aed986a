// The state of the interface, and what the player can do to it.
import ./game { Action, Game, Outcome }
import ./gear { Tool }
import ./grid { Direction, Spot }
import ./ground { Terrain }
import ./healing
import ./rules

// What's on top of the map, and has the keyboard.
pub type Dialog = help | store | give_up | leave_mountain

pub type App {
  pub readonly game: Game,
  // The game just before the last turn, if there's one to take back. It's never saved.
  before_turn: Game? = none,
  choice: Size = 0,  // which of the ways in is chosen, while the miner is at camp
  pub readonly message: Text = "",
  pub readonly receipt: Text = "",  // how the last purchase went, on this visit to the store
  pub warning: Text? = none,        // takes the place of the message while the game can't be saved
  // After a trip, the map shows this in place of the game's terrain, until it has caught up.
  pub readonly replay: Terrain? = none,
  pub dialog: Dialog? = none,
}
  // During a trip, the map shows the mountain as it is.
  claim @game.trip is none or @replay is none
  // Only agreeing to leave the mountain gets rid of a scar.
  claim every method except [confirm] { ground.keeps_scars(old @game.terrain, @game.terrain) }
  // Taking back never reaches into another trip, or undoes a purchase.
  claim if @before_turn is some(earlier) { rules.is_same_trip(earlier, @game) }
  // Nothing changes the game and leaves an older turn to be taken back.
  claim every method except [take_back] {
    (@game == old @game and @before_turn == old @before_turn)
      or @before_turn == point_of_return(old @game, @game)
  }

// Where taking back leads, once the game has gone from `before` to `after`.
spec fn point_of_return(before: Game, after: Game) -> Game? {
  if before.trip is none or after.trip is none { none } else { before }
}

pub fn App.new(take game: Game) -> App {
  claim result.before_turn is none

  message = if game.trips_begun == 0 {
    "The mountain is asleep. Press ? to learn how to play."
  } else {
    ""
  }

  App { game, choice: ground.ways_in(game.terrain).size / 2, message }
}

// Returns none if the miner is underground, or there's no way in.
pub fn App.chosen_way(self) -> Spot? {
  if @game.trip is not none { return none }
  ground.ways_in(@game.terrain).get(@choice)
}

// Underground, this is a step. At camp, it moves on to another way in.
pub fn App.steer(edit self, direction: Direction) {
  if @game.trip is not none { return @act(:step(direction)) }

  count = ground.ways_in(@game.terrain).size
  if count > 0 {
    @choice = (@choice + if direction is :left | :up { -1 } else { 1 }).floor_mod(count)
  }
}

pub fn App.go_in(edit self) {
  if @chosen_way() is some(way) { @act(:enter(way)) }
}

pub fn App.act(edit self, action: Action) {
  // An action that's refused isn't a turn.
  claim if rules.is_allowed(old @game, action) {
    @before_turn == point_of_return(old @game, @game)
  } else {
    @game == old @game and @before_turn == old @before_turn
  }

  before = @game
  outcome = @game.act(action) catch refusal {
    @message = refusal.message
    return
  }

  @message = describe(outcome)
  @before_turn = if before.trip is not none and @game.trip is not none { before } else { none }
  @replay = if @game.trip is none { before.terrain } else { none }
  if @game.trip is none {
    @choice = min(@choice, max(ground.ways_in(@game.terrain).size - 1, 0))
  }
}

pub fn App.take_back(edit self) {
  // It goes back just one turn, and only if that removes no scar. Otherwise nothing changes.
  claim if old @before_turn is some(earlier)
      and ground.keeps_scars(old @game.terrain, earlier.terrain) {
    rules.is_taken_back(earlier, old @game, @game) and @before_turn is none
  } else {
    identical(self, App { ..old self, message: @message })
  }

  // The miner never ends up with more than they had before that turn.
  claim @game == old @game
    or (old @before_turn is some(earlier) and rules.is_no_richer(earlier, @game))

  earlier = @before_turn else {
    @message = "There's nothing to take back."
    return
  }

  @game.take_back(earlier) catch refusal {
    @message = refusal.message
    return
  }

  @before_turn = none
  @message = "Your last turn was taken back."
}

pub fn App.open_store(edit self) {
  if @game.trip is not none {
    @message = "The store is back at camp."
    return
  }

  @dialog = :store
  @receipt = ""
}

pub fn App.buy(edit self, tool: Tool) {
  @receipt = "You buy {tool.counted(tool.per_purchase)} for {tool.price}."
  @game.buy(tool) catch refusal { @receipt = refusal.message }
}

// Shows one more turn of the healing that followed the last trip.
pub fn App.advance_replay(edit self) {
  shown = @replay else return
  healed = healing.knit(shown, @game.veins)
  @replay = if healed == shown { none } else { healed }
}

// Does what the open dialog asks about.
pub fn App.confirm(edit self) {
  claim old @dialog == :leave_mountain or ground.keeps_scars(old @game.terrain, @game.terrain)

  match @dialog.take() else return {
    :help | :store => {}
    :give_up => @act(:give_up)
    :leave_mountain => {
      score: Size? = if @game.is_last_mountain() { @game.purse() } else { none }
      self = App.new(@game.next_mountain())
      if score is some(purse) {
        @message = "The season is over, and you scored {purse}. A new one begins."
      }
    }
  }
}

fn describe(outcome: Outcome) -> Text {
  match outcome {
    :carried_on => ""
    :found(amber) => "You pry out {amber.title}, worth {amber.worth}."
    :came_home(0) => "You're out, with an empty sack."
    :came_home(sack) => "You're out, with {sack} in amber!"
    :caught(sack) => "The walls close and squeeze you out like a splinter.{describe_loss(sack)}"
    :gave_up(sack) => "In time, the mountain spits you out.{describe_loss(sack)}"
  }
}

fn describe_loss(sack: Size) -> Text {
  if sack == 0 { "" } else { " You lose {sack} in amber." }
}
