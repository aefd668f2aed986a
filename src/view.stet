// What the screen shows.
import extra/term_ui as ui
import extra/tui { Run, Style }
import ./app { App, Dialog }
import ./game { Game, Trip }
import ./grid
import ./ground
import ./help
import ./keys
import ./map { Scene }
import ./page { Page }
import ./routes { Escape }
import ./season
import ./store

const replay_beat = 40ms

// On a narrower screen, the title is left out and the figures take more lines.
const roomy_columns = 78

// A dialog hides whole rows of the map, since part of a count would read as a smaller one. The map
// is centered only to the nearest cell, so this has one to spare on each side.
const dialog_columns = (grid.width + 2) * map.cell_columns
const dialog_width: ui.Length = :fixed(dialog_columns)

const heading = Style { color: :numbered(214), bold: true }
const alarm = Style { color: :red, bold: true }
const muted = Style { dim: true }

data Screen { columns: Size, rows: Size }

fn Screen.is_small(self) -> Bool { @columns < 80 or @rows < 24 }

// The room inside a dialog's border and padding.
fn Screen.inner_columns(self) -> Size { max(min(@columns, dialog_columns) - 4, 0) }
fn Screen.inner_rows(self) -> Int { @rows - 2 }

// Whether the dialog may reach the lines under the map. They then make way for it, so that no half
// of a sentence is left showing, and the dialog carries any warning itself.
table takes_the_screen(dialog: Dialog, is_small: Bool) -> Bool {
  :help                     | _    => true
  :store or :leave_mountain | true => true
  _                         | _    => false
}

// This runs again after every key, so it changes the state only inside a handler.
pub fn show(edit state: App) {
  ui.with_size((columns, rows) => show_on(Screen { columns, rows }, edit state))
}

fn show_on(screen: Screen, edit state: App) {
  scene = Scene.new(state)
  ui.column(height: :fill, padding: (1, 0), () => {
    title_bar(state.game)
    ui.canvas((edit frame) => scene.draw(edit frame))
    if not is_covered(screen, state) { status_lines(state, scene) }
  })

  keys.on_map(edit state)
  if state.replay is not none and ui.every("replay", replay_beat) { state.advance_replay() }
  if state.dialog is some(dialog) { show_dialog(screen, edit state, dialog) }
}

fn is_covered(screen: Screen, state: App) -> Bool {
  state.dialog is some(dialog) and takes_the_screen(dialog, screen.is_small())
}

fn status_lines(state: App, scene: Scene) {
  if state.game.trip is some(trip) {
    trip_status(state.game, trip, routes.escape(state.game.terrain, scene.countdowns, trip.at))
  } else {
    camp_status(state.game)
  }

  message_line(state)
  if state.game.trip is none { camp_hints(state.game) } else { trip_hints() }
}

fn title_bar(current: Game) {
  ui.with_size(height: :fixed(1), (columns, _) => ui.row(gap: figure_gap(columns), () => {
    if columns >= roomy_columns {
      ui.label("The Mountain That Heals", style: heading)
      ui.spacer()
    }

    ui.label("Purse {current.purse()}")
    ui.label("Haul {current.banked}")
    ui.label("In reach {current.amber_in_reach()}")
    ui.label("Ways in {ground.ways_in(current.terrain).size}")
  }))
}

fn figure_gap(columns: Int) -> Size {
  if columns >= roomy_columns { 3 } else { 2 }
}

fn stage_label(current: Game) {
  ui.label("Mountain {current.stage} of {season.mountain_count}", style: heading)
}

fn camp_status(current: Game) {
  ui.with_size(height: :fit, (columns, _) => ui.column(() => {
    if columns < roomy_columns {
      ui.row(gap: 2, () => {
        stage_label(current)
        record_label(current)
      })

      best_season_label(current)
      ui.text(store.describe(current.pack))
      return camp_prompt(current)
    }

    ui.row(gap: 2, () => {
      stage_label(current)
      ui.label(store.describe(current.pack), width: :fill)
      record_label(current)
    })

    ui.row(gap: 2, () => {
      camp_prompt(current, width: :fill)
      best_season_label(current)
    })
  }))
}

fn record_label(current: Game) {
  if current.record > 0 { ui.label("Record {current.record}", style: muted) }
}

fn best_season_label(current: Game) {
  if current.best_season is some(score) { ui.label("Best season {score}", style: muted) }
}

fn camp_prompt(current: Game, width: ui.Length = :fit) {
  if not current.is_spent() {
    return ui.label("At camp. Choose a way in for trip {current.trips_begun + 1}.", width: width)
  }

  trips = current.trips_begun.with_noun("trip", "trips")
  ui.text(
    "No amber is in reach. {current.banked} in {trips}: {current.verdict().message}",
    style: heading,
    width: width,
  )
}

fn trip_status(current: Game, trip: Trip, escape: Escape) {
  stage_label(current)
  ui.with_size(height: :fit, (columns, _) => {
    gap = figure_gap(columns)
    if columns < roomy_columns {
      return ui.column(() => trip_figures(current, trip, escape, gap))
    }

    ui.row(() => trip_figures(current, trip, escape, gap))
  })
}

fn trip_figures(current: Game, trip: Trip, escape: Escape, gap: Size) {
  ui.row(width: :fill, gap: gap, () => {
    ui.label("Pick {current.tools_left(:swing)}")
    ui.label("Props {current.tools_left(:prop)}")
    ui.label("Clamps {current.tools_left(:clamp)}")
    ui.label("Iron {current.tools_left(:iron)}")
    ui.label("Sack {trip.sack}")
  })

  (advice, spare_turns) = describe_escape(escape)
  ui.label("Way out: {advice}", style: Style { color: map.urgency(spare_turns), bold: true })
}

fn describe_escape(escape: Escape) -> (Text, Size?) {
  match escape {
    :cut_off => ("none on foot", 0)
    :within(0) => ("leave NOW", 0)
    :within(turns) => ("{turns.with_noun("turn", "turns")} to spare", turns)
    :no_hurry => ("no hurry", none)
  }
}

fn message_line(state: App) {
  if state.warning is some(warning) { return ui.text(warning, style: alarm) }
  ui.text(state.message)
}

fn camp_hints(current: Game) {
  key_line([
    ("←→", "choose"),
    ("Enter", "go in"),
    ("b", "store"),
    ("n", if current.is_last_mountain() { "end season" } else { "new mountain" }),
    ("?", "help"),
    ("q", "quit"),
  ])
}

fn trip_hints() {
  key_line([
    ("←↑↓→", "dig"),
    ("p", "prop"),
    ("c", "clamp"),
    ("i", "iron"),
    (".", "wait"),
    ("u", "undo"),
    ("g", "give up"),
    ("?", "help"),
    ("q", "quit"),
  ])
}

fn key_line(hints: [(Str, Str)]) {
  ui.with_size(height: :fit, (columns, _) => page.show(key_rows(hints, columns)))
}

// Takes as many rows as it needs, and keeps each key with its purpose. `ui.key_help` would list the
// four arrows one by one, which doesn't fit.
fn key_rows(hints: [(Str, Str)], columns: Size) -> Page {
  var rows: Page = []
  for (key, purpose) in hints {
    entry: page.Paragraph = [
      Run { text: key, style: Style { bold: true } },
      Run { text: " {purpose}  ", style: muted },
    ]
    if rows.last() is some(row) and page.height([row + entry], columns) == 1 {
      rows[rows.size - 1].extend(entry)
    } else {
      rows.push(entry)
    }
  }

  rows
}

// A dialog ends with its keys, under any warning that would otherwise be out of sight.
fn footer(screen: Screen, state: App, hints: [(Str, Str)]) -> Page {
  var rows = key_rows(hints, screen.inner_columns())
  if is_covered(screen, state) and state.warning is some(warning) {
    rows.insert(0, page.paragraph(warning, alarm))
  }

  rows
}

fn show_dialog(screen: Screen, edit state: App, dialog: Dialog) {
  match dialog {
    :help => show_help(screen, edit state)
    :store => show_store(screen, edit state)
    :leave_mountain if state.game.is_last_mountain() => ask(
      screen,
      edit state,
      "End the season?",
      "Your purse of {state.game.purse()} is your score. The next season starts with nothing.",
    )
    :leave_mountain =>
      ask(screen, edit state, "Leave for a new mountain?", "You can never come back to this one.")
    :give_up => ask(
      screen,
      edit state,
      "Give up this trip?",
      "The mountain will spit you out, and keep your sack and your pack.",
    )
  }
}

fn show_help(screen: Screen, edit state: App) {
  columns = screen.inner_columns()
  move = ("←↑↓→, wasd or hjkl", "move")
  close = ("Esc", "back to the game")
  (contents, hints) = (help.contents(columns), footer(screen, state, [move, close]))
  spare_rows = screen.inner_rows() - page.height(contents + hints, columns)
  height: ui.Length = if spare_rows < 0 { :fill } else { :fit }
  gap = if spare_rows > 0 { 1 } else { 0 }

  ui.dialog("help", "How to play", width: dialog_width, height: height, gap: gap, () => {
    if spare_rows < 0 {
      ui.scroll(
        "contents",
        () => ui.with_size(height: :fit, (width, _) => page.show(help.contents(width))),
      )
      page.show(footer(screen, state, [move, ("↑↓ PgUp PgDn", "scroll"), close]))
    } else {
      page.show(contents)
      page.show(hints)
    }

    keys.in_help(edit state)
  })
}

fn show_store(screen: Screen, edit state: App) {
  ui.dialog("store", "The store", width: dialog_width, () => {
    hints = footer(screen, state, [("1 to 4", "buy"), ("Esc", "back to camp")])
    store.show(state, screen.inner_columns(), screen.inner_rows(), hints)
    keys.in_store(edit state)
  })
}

fn ask(screen: Screen, edit state: App, question: Str, consequence: Str) {
  ui.dialog("question", question, width: dialog_width, gap: 1, () => {
    ui.text(consequence)
    page.show(footer(screen, state, [("y", "yes"), ("n", "no")]))
    keys.in_question(edit state)
  })
}
