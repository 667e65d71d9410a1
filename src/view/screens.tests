// Helpers for the tests of every screen. A Session runs the view with no terminal.
import system { FakeDisk }
import extra/term_ui as ui
import /src/app { App }
import /src/fixtures
import /src/view

pub const down = "\x1b[B"
pub const up = "\x1b[A"
pub const right = "\x1b[C"
pub const left_key = "\x1b[D"
pub const home = "\x1b[H"
pub const escape = "\x1b"

with Fs, Disk, FileInfo, FileControl = FakeDisk.new()

fn new_app() -> App { App(fixtures.small_bank(), fixtures.marked_replies()) }

pub fn render(edit session: ui.Session, edit app: App) -> Text {
  session.render((edit provider) => with ui.View = edit provider { view.show(edit app) }).text()
}

// Returns the screen after these keys are typed, with each run of spaces made into one.
pub fn screen_after(keys: Str, take app: App = new_app(), size: (Size, Size) = (80, 24)) -> Text {
  var session = ui.Session.new(size)
  session.send_keys(keys, uses_alt: false)
  render(edit session, edit app).lines().map(line => line.words().list().join(" ")).join("\n")
}

// Nothing is wrapped or scrolled on a screen of this size.
pub fn whole_screen(keys: Str, app: App) -> Text { screen_after(keys, app, (200, 36)) }

// The keys that choose the first of these names.
pub fn choose(key: Str, names: [Str]) -> Text {
  key + down.repeat(1 + Set.of(names).count(name => name < names[0])) + "\r"
}

// Where a row is in the screen's table, which starts below the title bar, a border and a header.
pub fn row_of(screen: Str, start: Str) -> Int {
  at = screen.lines().find_where(line => line.contains(" {start}"))
  (at else panic("there's no row {start} in\n{screen}")) - 3
}

// The first line of a file that s saves.
pub const saved_header = "pupil,class,question,text\n"

pub fn saved_files() -> List<(Text, Text)> {
  Fs.files.map((name, contents) => (Text(name), Text(contents.utf8() else panic("it's UTF-8"))))
}
