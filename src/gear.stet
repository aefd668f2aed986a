// What the store sells, and the pack that holds it.

// A purchase adds `per_purchase` of the tool to the pack, which has room for `room` of them.
pub table Tool | price: Size | per_purchase: Size | room: Size | noun: Str {
  swing        | 2           | 5                  | 15         | "swing"
  prop         | 1           | 1                  | 3          | "prop"
  clamp        | 3           | 1                  | 2          | "clamp"
  iron         | 6           | 1                  | 1          | "iron clamp"
}

pub data Pack {
  swings: Int where 0 <= it <= Tool.swing.room = 0,
  props: Int where 0 <= it <= Tool.prop.room = 0,
  clamps: Int where 0 <= it <= Tool.clamp.room = 0,
  irons: Int where 0 <= it <= Tool.iron.room = 0,
}

pub fn Pack.count(self, tool: Tool) -> Size {
  match tool {
    :swing => @swings
    :prop => @props
    :clamp => @clamps
    :iron => @irons
  }
}

pub fn Pack.has_room_to_buy(self, tool: Tool) -> Bool {
  @count(tool) + tool.per_purchase <= tool.room
}

// A negative amount takes tools out.
pub fn Pack.add(edit self, tool: Tool, amount: Int) {
  require 0 <= @count(tool) + amount <= tool.room

  match tool {
    :swing => @swings += amount
    :prop => @props += amount
    :clamp => @clamps += amount
    :iron => @irons += amount
  }
}

// Returns "1 prop" or "3 props", for example.
pub fn Tool.counted(self, count: Size) -> Text { count.with_noun(@noun, "{@noun}s") }
