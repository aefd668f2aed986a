// The terms that the claims on `Game.act` are written in. They state the rules a second time, so
// they mustn't call the code in game.stet, which they judge. Nothing here is built into the
// program.
import ./forecast
import ./game { Action, Game }
import ./grid { Spot }

// The cell that the miner means to be in when the turn ends.
pub spec fn destination(game: Game, action: Action) -> Spot? {
  match action {
    :enter(way) => way
    :step(direction) => grid.beside(try game.trip?.at, direction)
    :wait | :prop | :pinch => game.trip?.at
    :give_up => none
  }
}

// Whether the count in the cell that the miner means to be in is down to 1.
pub spec fn is_too_late(game: Game, action: Action) -> Bool {
  destination(game, action) is some(to) and forecast.is_last_turn(game.terrain, game.veins, to)
}
