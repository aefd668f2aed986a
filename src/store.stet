// The page that sells gear at camp.
import extra/term_ui as ui
import extra/tui { Style }
import ./app { App }
import ./gear { Pack, Tool }
import ./ground

table key_for(tool: Tool) -> Char {
  :swing => '1'
  :prop  => '2'
  :clamp => '3'
  :iron  => '4'
}

table use_of(tool: Tool) -> Text {
  :swing => "Your pick digs further."
  :prop  => "Holds cells for {ground.prop_turns} more turns."
  :clamp => "Dries a vein until the trip ends."
  :iron  => "Dries it through the night, too."
}

pub fn describe(pack: Pack) -> Text {
  held = Tool.all.filter(tool => pack.count(tool) > 0)
  if held.is_empty() { return "Pack: empty" }
  "Pack: {held.map(tool => tool.counted(pack.count(tool))).join(", ")}"
}

pub fn show(edit state: App) {
  ui.column(() => {
    ui.label("Purse {state.game.purse()}", style: Style { bold: true })
    ui.text(describe(state.game.pack))
  })

  ui.column(() => {
    ui.label(line("Key", "Item", "Price", "Pack holds", "Use"), style: Style { dim: true })
    for tool in Tool.all {
      item = tool.counted(tool.per_purchase)
      ui.text(line("{key_for(tool)}", item, "{tool.price}", "{tool.room}", use_of(tool)))
      if ui.is_pressed(:char(key_for(tool))) { state.buy(tool) }
    }
  })

  ui.label(state.receipt)
}

fn line(key: Str, item: Str, price: Str, room: Str, purpose: Str) -> Text {
  "{key.pad_end(5)}{item.pad_end(13)}{price.pad_start(5)}{room.pad_start(12)}   {purpose}"
}
