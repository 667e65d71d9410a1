// A Session runs the view with no terminal.
import ./fixtures

const down = "\x1b[B"

fn new_app() -> App { App(fixtures.small_bank(), fixtures.marked_replies()) }

fn render(edit session: ui.Session, edit app: App) -> Text {
  session.render((edit provider) => with ui.View = edit provider { show(edit app) }).text()
}

// Returns the screen after these keys are typed, with each run of spaces made into one.
fn screen_after(keys: Str, take app: App = new_app()) -> Text {
  var session = ui.Session.new((80, 24))
  session.send_keys(keys, uses_alt: false)
  render(edit session, edit app).lines().map(line => line.words().list().join(" ")).join("\n")
}

test "the overview counts each slip's replies, pupils and shared replies" {
  screen = screen_after("")
  expect screen.contains("10 replies, 5 explained by a slip")
  expect screen.contains("Takes the smaller digit from the larger 3 3 2 ■■■■■■■■■■")
  expect screen.contains("Forgets the carry 1 1 ■■■■ ")
  expect screen.contains("Unexplained 1 1") and screen.contains("Set aside 2 1")
}

test "the selected slip is described" {
  expect screen_after("").contains("another slip also fits 2 of these replies")
  expect screen_after(down + down).contains("Writes the ones of a column's total")
}

test "it says so when there are no replies" {
  expect screen_after("", App(fixtures.small_bank(), [])).contains("There are no replies here.")
}
