test "the screen lists the strips and their limits" {
  var session = ui.Session.new((80, 24))
  frame = session.render((edit provider) => with ui.View = edit provider { show() })
  expect frame.text().contains("Anvil Bay    900 lb")
}
