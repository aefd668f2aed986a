// What each key does. Nothing here draws.
//
// While a dialog is open, only the keys that are handled inside it count. So each dialog calls its
// own function from here, and `on_map` needn't ask whether one is open.
import extra/term_ui as ui
import extra/tui { Key }
import ./app { App }
import ./gear { Tool }
import ./grid { Direction }

table keys_for(direction: Direction) -> [Key; 3] {
  :up    => [:up, :char('w'), :char('k')]
  :down  => [:down, :char('s'), :char('j')]
  :left  => [:left, :char('a'), :char('h')]
  :right => [:right, :char('d'), :char('l')]
}

pub table key_to_buy(tool: Tool) -> Char {
  :swing => '1'
  :prop  => '2'
  :clamp => '3'
  :iron  => '4'
}

pub fn on_map(edit state: App) {
  if state.game.trip is none { at_camp(edit state) } else { underground(edit state) }

  for direction in Direction.all {
    for key in keys_for(direction) {
      if ui.is_pressed(key) { state.steer(direction) }
    }
  }

  if ui.is_pressed(:char('u')) { state.take_back() }
  if ui.is_pressed(:char('b')) { state.open_store() }
  if ui.is_pressed(:char('?')) { state.dialog = :help }
  if ui.is_pressed(:char('q')) { ui.quit() }
}

fn at_camp(edit state: App) {
  if ui.is_pressed(:enter) { state.go_in() }
  if ui.is_pressed(:char('n')) { state.dialog = :leave_mountain }
}

fn underground(edit state: App) {
  if ui.is_pressed(:char('.')) { state.act(:wait) }
  if ui.is_pressed(:char('p')) { state.act(:prop) }
  if ui.is_pressed(:char('c')) { state.act(:clamp(:plain)) }
  if ui.is_pressed(:char('i')) { state.act(:clamp(:iron)) }
  if ui.is_pressed(:char('g')) { state.dialog = :give_up }
}

pub fn in_help(edit state: App) {
  for key in [Key.escape, :char('?'), :char('q')] {
    if ui.is_pressed(key) { state.dialog = none }
  }
}

pub fn in_store(edit state: App) {
  for tool in Tool.all {
    if ui.is_pressed(:char(key_to_buy(tool))) { state.buy(tool) }
  }

  if ui.is_pressed(:escape) { state.dialog = none }
}

pub fn in_question(edit state: App) {
  if ui.is_pressed(:char('y')) { state.confirm() }
  if ui.is_pressed(:char('n')) or ui.is_pressed(:escape) { state.dialog = none }
}
