// These tests read what the player is told off screens of 46 by 15 and up.
import extra/term_ui as ui
import ./app { App }
import ./game { Game }
import ./view

const smallest = (46, 15)
const page_down = "\x1b[6~"

const camp_keys = ["←→ choose", "Enter go in", "b store", "n new mountain", "? help", "q quit"]

const trip_keys = [
  "←↑↓→ dig", "p prop", "c clamp", "i iron", ". wait", "u undo", "g give up", "? help", "q quit",
]

const store_keys = ["1 to 4 buy", "Esc back to camp"]
const goods = ["1 5 swings 2", "2 1 prop 1", "3 1 clamp 3", "4 1 iron clamp 6"]

// Returns the text on the screen after these keys are typed.
fn type_keys(edit session: ui.Session, edit state: App, keys: Str) -> Text {
  session.send_keys(keys, uses_alt: false)
  session.render((edit provider) => with ui.View = edit provider { view.show(edit state) }).text()
}

// Returns the screen's words in the order that they're read, without a dialog's sides.
fn words_of(screen: Str) -> Text {
  " {screen.replace("│", " ").replace("┃", " ").words().list().join(" ")} "
}

// Each of these has to show whole, though it may take more than one row.
fn check_sentences(screen: Str, sentences: [Str]) {
  for sentence in sentences { expect words_of(screen).contains(words_of(sentence)) }
}

// Each of these has to show whole on one row, and two columns from any other.
fn check_entries(screen: Str, entries: [Str]) {
  spaced = screen.replace("│", " ").replace("┃", " ").replace("\n", "   ") + "  "
  for entry in entries { expect spaced.contains("  {entry}  ") }
}

test "the smallest screen shows the camp's message and keys, and the store all at once" {
  var state = App.new(Game.new(14)), session = ui.Session.new(smallest)
  camp = type_keys(edit session, edit state, "")
  check_sentences(camp, ["The mountain is asleep. Press ? to learn how to play."])
  check_entries(camp, camp_keys)

  shop = type_keys(edit session, edit state, "b1")
  check_sentences(shop, ["Purse 0", "Pack: empty", "You can't pay for that."])
  check_sentences(shop, goods)
  check_entries(shop, store_keys)
}

test "on the smallest screen, the help says how to scroll, and names g and q" {
  var state = App.new(Game.new(14)), session = ui.Session.new(smallest)
  var pages = type_keys(edit session, edit state, "?")
  expect pages.contains("PgDn")
  for _ in 0..5 { pages.add(type_keys(edit session, edit state, page_down)) }
  for part in ["(g)", "(q)", "rock, to dig", "no sap: stays open", "heartstone: 15"] {
    expect pages.contains(part)
  }
}

test "the smallest screen shows a trip's keys, and all that a miner who's caught is told" {
  var state = App.new(Game.new(14)), session = ui.Session.new(smallest)
  trip = type_keys(edit session, edit state, "\rsapassssssawwdwwwwddw")
  check_sentences(trip, ["Sack 15", "9 turns to spare"])
  check_entries(trip, trip_keys)
  expect trip.contains("@10")

  check_sentences(type_keys(edit session, edit state, "s"), [
    "The walls close and squeeze you out like a splinter. You lose 15 in amber.",
  ])
  check_sentences(type_keys(edit session, edit state, "u"), ["There's nothing to take back."])
}
