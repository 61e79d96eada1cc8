// lightleft FOLDER
//
// Shows the exhibition requests in FOLDER, for a curator to decide.
import cli
import error
import io
import screen_io { ScreenIo }
import system
import terminal
import time
import zone
import extra/term_ui as ui
import ./app { Action, App, Notice, outcome_message }
import ./change { Change }
import ./days { Day }
import ./folder
import ./ledger
import ./view

// Whatever a key does, the decisions that are saved keep the rules against the files as last read.
claim before folder.commit(_, now, _) inside perform {
  last folder.load returned was
    and ledger.keeps_allowances(was, now)
    and ledger.keeps_days_apart(was, now)
}

claim never uses folder.commit except [folder.save]

claim never uses files except [
  files.read,
  io.lock,
  io.sync_parent,
  folder.commit,
  folder.write_documents,
]

// The curator is told of a change only once it has been saved.
claim before outcome_message(told, _) inside perform {
  last folder.save(_, saved, _) returned _ and saved == told
}

// Decides exhibition requests by the light that each object has left.
data Options {
  folder: cli.File,   // holds objects.csv, showings.csv and requests.csv
  today: time.Date?,  // work as if this were today's date
}

Options is cli.Cli { folder as "FOLDER", today as "--today DATE" }

// How long the program has to finish after a signal such as SIGTERM.
const time_to_stop = 5s

// Every command is one key, so Esc and a quick second key are two commands.
const screen_options = ui.Options { uses_alt: false }

fn today(options: Options) -> Day {
  date = options.today else zone.local(system.time_zone()).to_local(Clock.now()).date
  days.of_date(date) else fail error.other("today must be in the years 1800 to 2999")
}

fn open(options: Options) -> App {
  day = today(options)
  App(folder.open(options.folder.path(), day), day)
}

fn perform(options: Options, edit app: App, action: Action) {
  match action {
    :reload | :read_new_close(_) => {
      notice = Notice { text: "Reloaded the files.", is_problem: false }
      reload(options, edit app, notice) catch e { return app.warn("Couldn't reload. {e}") }
      if action is :read_new_close(request) { app.ask_to_change_close(request) }
    }
    :save(change) => save(options, edit app, change) catch e {
      // The files may have changed, so show them as they are. If that fails too, the first failure
      // is the one to report.
      text = "Couldn't save. {e}"
      reload(options, edit app, Notice { text, is_problem: true }) catch _ {
        app.warn(
          "{text}\nUntil a reload, the queue, the conditions or the calendar may be out of date."
        )
      }
    }
  }
}

fn reload(options: Options, edit app: App, take notice: Notice) {
  day = today(options)
  app.refresh(folder.open(options.folder.path(), day), day, notice)
}

// The date is read again, since the program may have been left open for days.
fn save(options: Options, edit app: App, change: Change) {
  day = today(options)
  contents = folder.save(options.folder.path(), change, day)
  text = outcome_message(change, contents.books)
  app.refresh(contents, day, Notice { text, is_problem: false })
}

// Takes over the terminal, runs the view until it ends, and then puts the terminal back.
fn run_on_screen(options: Options, edit app: App) -> ui.Ending {
  (ending, received) = terminal.full_screen(time_to_stop, screen => with ScreenIo = screen.io() {
    ui.run(edit app, screen_options, (edit draft, edit provider) => with ui.View = edit provider {
      if view.show(edit draft) is some(action) { perform(options, edit draft, action) }
    })
  })

  // If a signal stopped the program, it exits by that signal once main has returned.
  if received is some(signal) { Signals.exit_with_signal(signal) }
  ending
}

fn stop(message: Str) -> u8 { io.report(1, "lightleft: {system.unquoted_line(message)}") }

fn main() -> u8 {
  options = cli.read<Options>("lightleft") catch e { return cli.report(e) }
  var app = open(options) catch e { return stop("{e}") }
  ending = run_on_screen(options, edit app) catch e { return stop("can't use the terminal: {e}") }
  match ending {
    :quit => 0
    :interrupted => 130  // as a shell reports Ctrl-C
  }
}
