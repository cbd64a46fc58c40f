// A Session runs the view with no terminal.

test "the screen shows the title and the keys" {
  var app = App.new(), session = ui.Session.new((80, 24))
  frame = session.render((edit provider) => with ui.View = edit provider { show(edit app) })
  expect frame.text().contains("Missing Fossils") and frame.text().contains("quit")
}
