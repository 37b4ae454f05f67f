// A Session runs the view with no terminal.

test "the screen shows a face" {
  var app = App.new(), session = ui.Session.new((80, 24))
  frame = session.render((edit provider) => with ui.View = edit provider { show(edit app) })
  expect frame.text().contains("(|   .   .   |)")
}
