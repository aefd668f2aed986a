// The dialog that sells gear at camp.
import extra/term_ui as ui
import extra/tui { Style }
import ./app { App }
import ./dialog_box
import ./gear { Pack, Tool }
import ./ground
import ./keys { key_to_buy }
import ./layout { Screen }
import ./page { Page, paragraph }

table use_of(tool: Tool) -> Text {
  :swing => "Your pick digs further."
  :prop  => "Holds cells for {ground.prop_turns} more turns."
  :clamp => "Dries a vein until the trip ends."
  :iron  => "Dries it through the night, too."
}

pub fn describe(pack: Pack) -> Text {
  held = Tool.all.filter(tool => pack.count(tool) > 0)
  if held.is_empty() { return "Pack: empty" }
  "Pack: {held.map(tool => tool.counted(pack.count(tool))).join(", ")}"
}

pub fn show(screen: Screen, edit state: App) {
  ui.dialog("store", "The store", width: dialog_box.width, () => {
    show_contents(screen, state)
    keys.in_store(edit state)
  })
}

// If the rows are short, the gaps go, and then what each item is for.
fn show_contents(screen: Screen, state: App) {
  columns = screen.columns_in_dialog()
  holdings: Page = [
    paragraph("Purse {state.game.purse()}", Style { bold: true }),
    paragraph(describe(state.game.pack)),
  ]
  reply: Page = [paragraph(state.receipt)]
  footer = dialog_box.footer(screen, state, [("1 to 4", "buy"), ("Esc", "back to camp")])
  room = screen.rows_in_dialog() - page.height(holdings + reply + footer, columns)
  goods = best_listing(columns, room)

  sections = [holdings, goods, reply, footer]
  has_gaps = room - page.height(goods, columns) >= sections.size - 1
  ui.column(gap: if has_gaps { 1 } else { 0 }, () => {
    for section in sections { page.show(section) }
  })
}

// Where the list of goods says what each is for.
type Uses = beside | below | left_out

fn best_listing(columns: Size, rows: Int) -> Page {
  for place in [Uses.beside, :below] {
    goods = listing(place)
    if page.height(goods, columns) == goods.size <= rows { return goods }
  }

  listing(:left_out)
}

fn listing(place: Uses) -> Page {
  heading = line("Key", "Item", "Price", "Pack holds", if place is :beside { "Use" } else { "" })
  var goods: Page = [paragraph(heading, page.muted)]
  for tool in Tool.all {
    item = tool.counted(tool.per_purchase)
    purpose = if place is :beside { use_of(tool) } else { "" }
    goods.push(paragraph(line("{key_to_buy(tool)}", item, "{tool.price}", "{tool.room}", purpose)))
    if place is :below { goods.push(paragraph("     {use_of(tool)}")) }
  }

  goods
}

fn line(key: Str, item: Str, price: Str, room: Str, purpose: Str) -> Text {
  "{key.pad_end(5)}{item.pad_end(13)}{price.pad_start(5)}{room.pad_start(12)}   {purpose}"
}
