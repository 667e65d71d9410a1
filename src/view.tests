// A Session runs the view with no terminal.
import ./fixtures

const down = "\x1b[B"
const home = "\x1b[H"
const escape = "\x1b"

fn new_app() -> App { App(fixtures.small_bank(), fixtures.marked_replies()) }

fn render(edit session: ui.Session, edit app: App) -> Text {
  session.render((edit provider) => with ui.View = edit provider { show(edit app) }).text()
}

// Returns the screen after these keys are typed, with each run of spaces made into one.
fn screen_after(keys: Str, take app: App = new_app()) -> Text {
  var session = ui.Session.new((80, 24))
  session.send_keys(keys, uses_alt: false)
  render(edit session, edit app).lines().map(line => line.words().list().join(" ")).join("\n")
}

test "the overview counts each slip's replies, pupils and shared replies" {
  screen = screen_after("")
  expect screen.contains("10 replies, 5 explained by a slip")
  expect screen.contains("Takes the smaller digit from the larger 3 3 2 ■■■■■■■■■■")
  expect screen.contains("Forgets the carry 1 1 ■■■■ ")
  expect screen.contains("Unexplained 1 1") and screen.contains("Set aside 2 1")
}

test "the selected slip is described" {
  expect screen_after("").contains("another slip also fits 2 of these replies")
  expect screen_after(down + down).contains("Writes the ones of a column's total")
}

test "it says so when there are no replies" {
  expect screen_after("", App(fixtures.small_bank(), [])).contains("There are no replies here.")
}

test "the tutor narrows by topic and by class, and widens again" {
  subtraction = "t" + down.repeat(5) + "\r"
  expect screen_after(subtraction).contains("Subtraction · All classes")
  expect screen_after(subtraction).contains("4 replies, 3 explained")

  west = subtraction + "c" + down + down + "\r"
  expect screen_after(west).contains("Subtraction · 4 West")
  expect screen_after(west).contains("Takes the smaller digit from the larger 2 2 1")
  expect not screen_after(west).contains("Forgets the carry")
  expect screen_after(west + "t" + home + "\r").contains("All topics · 4 West")
}

test "Esc leaves the filter as it was" {
  expect screen_after("c" + down + escape) == screen_after("")
}

test "a reply to an unknown question has no topic" {
  expect screen_after("t" + down + "\r").contains("No topic · All classes")
  expect screen_after("t" + down + "\r").contains("Set aside 1 1")
}

test "narrowing keeps the selection on its slip" {
  expect screen_after(down + down + "t" + down + down + "\r").contains("Writes the ones of")
  expect screen_after(down + down + "t" + down + down + "\rt" + home + "\r")
    .contains("Writes the ones of")
}
