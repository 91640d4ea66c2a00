// A Session runs the view with no terminal.
import ./samples { small_election }

test "the screen names the election, its rules and its districts" {
  var app = App { election: small_election() }, session = ui.Session.new((80, 24))
  screen = session.render((edit provider) => with ui.View = edit provider { show(edit app) }).text()
  expect screen.contains(each("Test Assembly", "D'Hondt, 5% district threshold", "North", "Isles"))
}
