// These tests look at what fits on the screen. From 46 by 15 up, nothing may be cut off, and below
// that the game still has to be playable.
import system { FsError }
import extra/term_ui as ui
import ./app { App }
import ./game { Game }
import ./grid
import ./ground
import ./helpers/mountain_14 { bought, first_trip }
import ./helpers/screen {
  check_entries, check_parts, check_sentences, enter, glyph_rows, page_down, render, type_in,
  type_keys, words_of,
}
import ./helpers/sketch { game_on }
import ./helpers/veteran { veteran_of }
import ./map
import ./store

const smallest = (46, 15)

const camp_keys = ["←→ choose", "Enter go in", "b store", "n new mountain", "? help", "q quit"]

const trip_keys = [
  "←↑↓→ dig", "p prop", "c clamp", "i iron", ". wait", "u undo", "g give up", "? help", "q quit",
]

const store_keys = ["1 to 4 buy", "Esc back to camp"]
const help_keys = ["←↑↓→, wasd or hjkl move", "Esc back to the game"]
const goods = ["1 5 swings 2", "2 1 prop 1", "3 1 clamp 3", "4 1 iron clamp 6"]

test "the smallest screen shows the camp's message and keys, and the store all at once" {
  var state = App.new(Game.new(14)), session = ui.Session.new(smallest)
  camp = render(edit session, edit state)
  check_sentences(camp, ["The mountain is asleep. Press ? to learn how to play."])
  check_entries(camp, camp_keys)

  shop = type_in(edit session, edit state, "b1")
  check_sentences(shop, ["Purse 0", "Pack: empty", "You can't pay for that."])
  check_sentences(shop, goods)
  check_entries(shop, store_keys)
}

test "on the smallest screen, the store puts each use under its item, until the pack needs the rows" {
  var state = App.new(Game.new(14)), session = ui.Session.new(smallest)
  roomy = type_in(edit session, edit state, first_trip + "b")
  rows = roomy.lines()
  item = rows.find_where(row => row.contains("5 swings")) else panic("there are no swings for sale")
  check_entries(rows[item + 1], ["Your pick digs further."])

  crowded = type_in(edit session, edit state, "122234")
  check_sentences(crowded, ["Purse 1", bought, "You buy 1 iron clamp for 6."])
  check_sentences(crowded, goods)
  expect not ["Your pick", "Holds cells", "Dries"].any(start => crowded.contains(start))
}

test "the title shows, and the pack shares a row, at 80 columns but not at 79" {
  var state = App.new(Game.new(14))
  wide = type_keys(edit state, "", (80, 24))
  expect wide.starts_with(" The Mountain That Heals")
  expect wide.lines().any(row => row.contains("Mountain 1 of 5") and row.contains("Pack: empty"))

  narrow = type_keys(edit state, "", (79, 24))
  expect narrow.starts_with(" Purse 0") and narrow.lines().any(row => row.trim() == "Pack: empty")
}

test "on the smallest screen, the help says how to scroll, and names g and q" {
  var state = App.new(Game.new(14)), session = ui.Session.new(smallest)
  var pages = type_in(edit session, edit state, "?")
  expect pages.contains("PgDn")
  for _ in 0..5 { pages.add(type_in(edit session, edit state, page_down)) }
  check_parts(pages, ["(g)", "(q)", "rock, to dig", "no sap: stays open", "heartstone: 15"])
}

test "the smallest screen shows a trip's keys, and all that a miner who's caught is told" {
  var state = App.new(Game.new(14)), session = ui.Session.new(smallest)
  trip = type_in(edit session, edit state, "\rsapassssssawwdwwwwddw")
  check_sentences(trip, ["Sack 15", "9 turns to spare"])
  check_entries(trip, trip_keys)
  expect trip.contains("@10")

  check_sentences(type_in(edit session, edit state, "s"), [
    "The walls close and squeeze you out like a splinter. You lose 15 in amber.",
  ])
  check_sentences(type_in(edit session, edit state, "u"), ["There's nothing to take back."])
}

fn keys_under_map(current: Game) -> List<Text> {
  if current.trip is not none { return trip_keys.map(key => "{key}") }
  camp_keys.map(key => {
    if current.is_last_mountain() { key.replace("new mountain", "end season") } else { "{key}" }
  })
}

fn question_for(current: Game) -> [Text; 2] {
  if current.trip is not none {
    ["Give up this trip?", "The mountain will spit you out, and keep your sack and your pack."]
  } else if current.is_last_mountain() {
    [
      "End the season?",
      "Your purse of {current.purse()} is your score. The next season starts with nothing.",
    ]
  } else {
    ["Leave for a new mountain?", "You can never come back to this one."]
  }
}

// Checks that the screen has all that the player should be told, and no part of anything.
fn check_screen(state: App, screen: Str) {
  current = state.game
  expect not screen.contains("…")
  if state.warning is some(warning) { check_sentences(screen, [warning]) }

  // A dialog may hide the lines under the map, but not just some of one.
  is_uncovered = state.dialog is none
  if is_uncovered or screen.contains("q quit") {
    for key in keys_under_map(current) { check_entries(screen, [key]) }
    if state.warning is none and not state.message.is_empty() {
      check_sentences(screen, [state.message])
    }
  }

  if current.is_finished() and (is_uncovered or screen.contains("legend.")) {
    check_sentences(screen, ["No amber is in reach. 200 in 99 trips: the stuff of legend."])
  }

  match state.dialog {
    none =>
      expect screen.contains("@") == (current.trip is not none or state.chosen_way() is not none)
    some(:help) => check_entries(screen, help_keys)
    some(:store) => {
      check_sentences(screen, ["Purse {current.purse()}", store.describe(current.pack)])
      if not state.receipt.is_empty() { check_sentences(screen, [state.receipt]) }
      check_sentences(screen, goods)
      check_entries(screen, store_keys)
    }
    some(:give_up | :leave_mountain) => {
      for sentence in question_for(current) { check_sentences(screen, [sentence]) }
      check_entries(screen, ["y yes", "n no"])
    }
  }
}

const longest_warning: Text =
  FsError.all.map(reason => "Not saved: {reason}").max_by(warning => warning.size) else ""

// Every figure is at its widest, and the pack is full.
fn crowded_game(is_underground: Bool) -> App {
  if not is_underground { return veteran_of(game_on(" .H")) }

  var current = Game.new(14)
  _ = current.act(:enter(ground.ways_in(current.terrain)[4]))
  veteran_of(current)
}

test "from 46 by 15 up, the most crowded screens cut nothing off" {
  set_time_limit(120s)
  var state = crowded_game(is_underground: each(false, true)), session = ui.Session.new(smallest)
  if each(false, true) { state.warning = longest_warning }
  _ = type_in(edit session, edit state, each("", "?", "b4", "ng"))
  rows = each(15, 16, 17, 18, 19, 20, 21, 22, 23, 24, 25, 33)
  for columns in 46..=90 {
    session.resize((columns, rows))
    screen = render(edit session, edit state)
    check_screen(state, screen)
  }
}

type Columns = Int where 46 <= it <= 130
type Rows = Int where 15 <= it <= 45

test "from 46 by 15 up, no keys lead to a screen that cuts anything off" (
  seed: u32,
  columns: Columns,
  rows: Rows,
  choices: List<u8>,
) {
  var state = App.new(Game.new(seed)), session = ui.Session.new((columns, rows))
  _ = render(edit session, edit state)
  for choice in choices.first_items(60) {
    events = session.active_events()
    session.send_event(events[choice % events.size])
    screen = render(edit session, edit state)
    if session.has_quit() { return }
    check_screen(state, screen)
  }
}

// Returns the words inside the dialog.
fn dialog_words(screen: Str) -> Set<Text> {
  inside = screen.lines().filter_map(line => line.cut_text("│ ").1)
  Set.of(inside.flat_map(line => words_of(line).words().map(word => "{word}")))
}

test "from 46 by 15 up, all of the help can be read, and it says how if that takes scrolling" {
  set_time_limit(120s)
  var state = App.new(Game.new(14)), session = ui.Session.new((80, 24))
  whole = dialog_words(type_in(edit session, edit state, "?"))
  if each(false, true) { state.warning = longest_warning }
  rows = each(15, 16, 20, 23, 24, 25, 30, 36, 50)
  for columns in 46..=86 {
    session = ui.Session.new((columns, rows))
    first = render(edit session, edit state)
    var pages: List<Text> = [first]
    loop {
      next = type_in(edit session, edit state, page_down)
      if pages.has(next) { break }
      pages.push(next)
    }

    expect first.contains("PgDn") == (pages.size > 1)
    if columns >= 80 and rows >= 24 { expect pages.size == 1 }
    for page in pages { check_screen(state, page) }

    text = pages.join("\n")
    expect dialog_words(text).has_all(whole)
    for (sample, meaning) in map.legend() { check_entries(text, ["{sample.text} {meaning}"]) }
  }
}

// From 80 columns up, nothing may end in an ellipsis either.
fn check_width(edit state: App, columns: Int, keys: Str, parts: [Str]) {
  screen = type_keys(edit state, keys, (columns, 24))
  check_parts(screen, parts)
  if columns >= 80 { expect not screen.contains("…") }
}

test "every figure shows whole, on a screen of 46 columns or more" {
  var state = veteran_of(Game.new(14))
  columns = each(46..=82)
  always_shown = ["Mountain 1 of 5", "Purse 999", "Haul 200", "In reach 133", "Ways in 9"]
  check_width(edit state, columns, "", always_shown)
  check_width(edit state, columns, "", ["Record 210", "Best season 1000", "for trip 100."])
  check_width(edit state, columns, "", ["Pack: 15 swings, 3 props, 2 clamps, 1 iron"])
  check_width(edit state, columns, "b", ["Purse 999", "1 iron clamp     6", "too."])

  state = crowded_game(is_underground: true)
  check_width(edit state, columns, "", always_shown)
  check_width(edit state, columns, "", [
    "Pick 34", "Props 6", "Clamps 4", "Iron 1", "Sack 100", "turns to spare",
  ])
}

test "the verdict fits beside the figures at camp" {
  var state = crowded_game(is_underground: false)
  check_width(edit state, 80, "", ["200 in 99 trips: the stuff of legend.", "Best season 1000"])
  check_width(edit state, 80, "", ["2 clamps, 1 iron clamp", "Record 210", "q quit"])
}

test "a trip's keys and the help both mention u, and show whole" {
  var state = App.new(Game.new(14))
  check_width(edit state, 80, "\r", ["←↑↓→ dig", "u undo", "q quit"])
  check_width(edit state, 80, "?", [
    "How to play",
    "Digging.",
    "take back your last turn (u)",
    "@  you",
    "back to the game",
    "╯",
  ])
}

test "a narrow screen still shows every figure" {
  var state = App.new(game_on(" .H"))
  screen = type_keys(edit state, enter, (46, 14))
  check_parts(screen, ["Ways in 1", "Sack 0", "8 turns to spare"])
}

test "the help fits on the screen, and no turn passes behind it" {
  var state = App.new(game_on(" ...H"))
  screen = type_keys(edit state, enter + "?")
  expect screen.contains("heartstone: 15") and screen.contains("back to the game")
  check_parts(screen, ["iron clamp (i)", "At camp (b)", "is your score.", "Ø  iron clamp"])
  before = state.game
  expect not type_keys(edit state, "d.p?").contains("How to play") and state.game == before
}

// Returns the column and the row of a dialog's corner.
fn find_corner(rows: [List<Char>], corner: Char) -> (Int, Int) {
  row = rows.find_where(glyphs => glyphs.has(corner)) else panic("there's no dialog")
  (rows[row].find(corner) else panic("that row has the corner"), row)
}

test "a dialog hides all of a count or none of it, on a screen of any width" {
  // Two rows in every three are tunnel, from one side of the map to the other.
  (vein, tunnel) = ("=".repeat(grid.width), "{"o".repeat(13)}={"o".repeat(12)}")
  picture = "H{vein[1..]}" + "\n{tunnel}\n{tunnel}\n{vein}".repeat(6)
  var state = App.new(game_on(picture))
  size = (each(20..130), 24)
  uncovered = glyph_rows(type_keys(edit state, "", size), size.0)

  state.dialog = each(app.Dialog.all)
  covered = glyph_rows(type_keys(edit state, "", size), size.0)
  (left, top) = find_corner(covered, '╭')
  (right, bottom) = find_corner(covered, '╯')
  for glyphs in uncovered[top..bottom + 1] {
    for edge in [left, right + 1] {
      expect not (0 < edge < size.0 and glyphs[edge - 1].is_digit() and glyphs[edge].is_digit())
    }
  }
}

test "the question about giving up doesn't cut a count of 14 down to 1" {
  var state = App.new(Game.new(1))
  expect type_keys(edit state, "aaa" + enter + "ddw").contains("@14")
  screen = type_keys(edit state, "g")
  expect screen.contains("@14") or not screen.contains("@1")
}

test "a small screen follows the miner" {
  var state = App.new(game_on(" ....................#H"))
  expect type_keys(edit state, enter + "d".repeat(18), (30, 10)).contains("@ ∞")
}

test "on a screen with too few rows, the message is the last to be cut" {
  var state = App.new(Game.new(14))
  check_sentences(type_keys(edit state, "", (46, 5)), [state.message])
}

test "a screen of any size can be drawn" (columns: u8, rows: u8) {
  var state = App.new(Game.new(1))
  _ = type_keys(edit state, enter + "g", (Int(columns), Int(rows)))
}

test "the keys still work on a screen that's too small to show them" {
  var state = App.new(Game.new(14)), session = ui.Session.new((each(0, 1, 5, 46), each(0, 1, 3)))
  _ = type_in(edit session, edit state, "b1\x1b?q\rq")
  expect state.game.trip is not none and session.has_quit()
}
