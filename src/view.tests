// A Session runs the view with no terminal.

test "the screen shows the mountain and the keys" {
  var session = ui.Session.new((80, 24))
  frame = session.render((edit provider) => with ui.View = edit provider { show(App.new(1)) })
  expect frame.text().contains("███░░░") and frame.text().contains("quit")
}
