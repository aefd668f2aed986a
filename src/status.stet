// The line above the map, and the lines under it. On a narrow screen, the title is left out and the
// figures take more lines.
import extra/term_ui as ui
import extra/tui { Style }
import ./app { App }
import ./forecast { Countdowns }
import ./game { Game, Trip }
import ./ground
import ./layout { Screen }
import ./map
import ./page { Page, alarm, heading, muted }
import ./routes { Escape }
import ./season
import ./store

pub fn show_title(screen: Screen, current: Game) {
  ui.row(height: :fixed(1), gap: figure_gap(screen), () => {
    if not screen.is_narrow() {
      ui.label("The Mountain That Heals", style: heading)
      ui.spacer()
    }

    ui.label("Purse {current.purse()}")
    ui.label("Haul {current.haul}")
    ui.label("In reach {current.amber_in_reach()}")
    ui.label("Ways in {ground.ways_in(current.terrain).size}")
  })
}

fn figure_gap(screen: Screen) -> Size {
  if screen.is_narrow() { 2 } else { 3 }
}

pub fn show_under_map(screen: Screen, state: App, countdowns: Countdowns) {
  current = state.game
  if current.trip is some(trip) {
    stage_label(current)
    escape = routes.escape(current.terrain, countdowns, trip.at)
    cut_first(() => trip_status(screen, current, trip, escape))
  } else {
    cut_first(() => camp_status(screen, current))
  }

  message_line(state)
  columns = screen.columns_in_margins()
  hints = if current.trip is none { camp_hints(current, columns) } else { trip_hints(columns) }
  cut_first(() => page.show(hints))
}

// If the screen has too few rows, these lines give theirs up before the message does. That's all
// that `ui.with_size` is for here, since a plain column would keep them.
fn cut_first(lines: fn()) { ui.with_size(height: :fit, (_, _) => lines()) }

fn camp_status(screen: Screen, current: Game) {
  ui.column(() => {
    if screen.is_narrow() {
      ui.row(gap: 2, () => {
        stage_label(current)
        record_label(current)
      })

      best_season_label(current)
      ui.text(store.describe(current.pack))
      return camp_prompt(current)
    }

    ui.row(gap: 2, () => {
      stage_label(current)
      ui.label(store.describe(current.pack), width: :fill)
      record_label(current)
    })

    ui.row(gap: 2, () => {
      camp_prompt(current, width: :fill)
      best_season_label(current)
    })
  })
}

fn stage_label(current: Game) {
  ui.label("Mountain {current.stage} of {season.mountain_count}", style: heading)
}

fn record_label(current: Game) {
  if current.record > 0 { ui.label("Record {current.record}", style: muted) }
}

fn best_season_label(current: Game) {
  if current.best_season is some(score) { ui.label("Best season {score}", style: muted) }
}

fn camp_prompt(current: Game, width: ui.Length = :fit) {
  if not current.is_finished() {
    return ui.label("At camp. Choose a way in for trip {current.trips_begun + 1}.", width: width)
  }

  trips = current.trips_begun.with_noun("trip", "trips")
  ui.text(
    "No amber is in reach. {current.haul} in {trips}: {current.verdict().message}",
    style: heading,
    width: width,
  )
}

fn trip_status(screen: Screen, current: Game, trip: Trip, escape: Escape) {
  gap = figure_gap(screen)
  if screen.is_narrow() {
    ui.column(() => trip_figures(current, trip, escape, gap))
  } else {
    ui.row(() => trip_figures(current, trip, escape, gap))
  }
}

fn trip_figures(current: Game, trip: Trip, escape: Escape, gap: Size) {
  ui.row(width: :fill, gap: gap, () => {
    ui.label("Pick {current.tools_left(:swing)}")
    ui.label("Props {current.tools_left(:prop)}")
    ui.label("Clamps {current.tools_left(:clamp)}")
    ui.label("Iron {current.tools_left(:iron)}")
    ui.label("Sack {trip.sack}")
  })

  (advice, spare_turns) = describe_escape(escape)
  ui.label("Way out: {advice}", style: Style { color: map.urgency(spare_turns), bold: true })
}

fn describe_escape(escape: Escape) -> (Text, Size?) {
  match escape {
    :cut_off => ("none on foot", 0)
    :within(0) => ("leave NOW", 0)
    :within(turns) => ("{turns.with_noun("turn", "turns")} to spare", turns)
    :no_hurry => ("no hurry", none)
  }
}

fn message_line(state: App) {
  if state.warning is some(warning) { return ui.text(warning, style: alarm) }
  ui.text(state.message)
}

fn camp_hints(current: Game, columns: Size) -> Page {
  hints = [
    ("←→", "choose"),
    ("Enter", "go in"),
    ("b", "store"),
    ("n", if current.is_last_mountain() { "end season" } else { "new mountain" }),
    ("?", "help"),
    ("q", "quit"),
  ]
  page.of_hints(hints, columns)
}

fn trip_hints(columns: Size) -> Page {
  hints = [
    ("←↑↓→", "dig"),
    ("p", "prop"),
    ("c", "clamp"),
    ("i", "iron"),
    (".", "wait"),
    ("u", "undo"),
    ("g", "give up"),
    ("?", "help"),
    ("q", "quit"),
  ]
  page.of_hints(hints, columns)
}
