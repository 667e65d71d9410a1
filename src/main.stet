// why-wrong QUESTIONS REPLIES
//
// Loads the two files, and shows the slips on the terminal until the tutor quits.
import cli
import io
import screen_io { ScreenIo }
import system
import terminal
import extra/term_ui as ui
import ./app { App }
import ./bank { Bank }
import ./intake { mark_all }
import ./reply { read_replies }
import ./saving
import ./sheet { BadSheet }
import ./view

claim never uses files except [io.read_text, saving.save]

// Groups pupils' arithmetic answers by the faulty method that would produce them.
data Options {
  questions: cli.File,  // a CSV file with the columns id, topic and question
  replies: cli.File,    // a CSV file with the columns pupil, class, question and answer
}

Options is cli.Cli { questions as "QUESTIONS", replies as "REPLIES" }

// How long the program has to finish after a signal such as SIGTERM.
const time_to_stop = 5s

type LoadFailure { message: LogLine }

fn load<T: Owned>(path: Path, parse: fn(Str) -> T fails BadSheet) -> T {
  text = io.read_text(path) catch e { fail LoadFailure { message: "{e}" } }
  parse(text) catch e {
    fail LoadFailure { message: "{path.display()}: {system.unquoted_line(e.message)}" }
  }
}

fn load_app(options: Options) -> App {
  bank = load(options.questions.path(), text => Bank.read(text))
  replies = load(options.replies.path(), text => read_replies(text))
  App(bank, mark_all(replies, bank))
}

// Takes over the terminal, runs the view until it ends, and then puts the terminal back.
fn run_on_screen(edit app: App) -> ui.Ending {
  // No key uses Alt, so Esc and a quick second key are two keys.
  options = ui.Options { uses_alt: false }
  (ending, received) = terminal.full_screen(time_to_stop, screen => with ScreenIo = screen.io() {
    ui.run(edit app, options, (edit draft, edit provider) => with ui.View = edit provider {
      view.show(edit draft)
    })
  })

  // If a signal stopped the program, it exits by that signal once main has returned.
  if received is some(signal) { Signals.exit_with_signal(signal) }
  ending
}

fn main() -> u8 {
  options = cli.read<Options>("why-wrong") catch e { return cli.report(e) }
  var app = load_app(options) catch e { return io.report(1, "why-wrong: {e.message}") }
  ending = run_on_screen(edit app) catch e {
    return io.report(1, "why-wrong: can't use the terminal: {e}")
  }

  match ending {
    :quit => 0
    :interrupted => 130  // as a shell reports Ctrl-C
  }
}
