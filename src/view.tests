test "the screen shows a pinwheel and the keys" {
  var session = ui.Session.new((40, 10))
  screen = session.render((edit provider) => with ui.View = edit provider { show() }).text()
  expect screen.starts_with("▝▖    ▗▟\n  ▝▖▗▟\n  ▗▟▝▖\n▗▟    ▝▖\n") and screen.contains("quit")
}
