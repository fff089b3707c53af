// reception PLAN
//
// Plans the tables and the seating for a reception, and saves each change in the file PLAN.
import cli
import io
import screen_io { ScreenIo }
import system
import terminal
import extra/term_ui as ui
import ./app { App }
import ./plan_file
import ./storage { Storage }
import ./view

// Plans the tables and the seating for a reception. PLAN is made if it doesn't exist.
data Options { file: cli.File }

Options is cli.Cli { file as "PLAN" }

// How long the program has to finish after a signal such as SIGTERM.
const time_to_stop = 5s
const save_interval = 250ms

type Failure { message: LogLine }

type State { app: App, storage: Storage, saved_revision: Int = 0 }

fn State.has_changes(self) -> Bool { @app.revision != @saved_revision }

fn State.save(edit self) {
  @storage.save(@app.plan.value)
  @saved_revision = @app.revision
  @app.set_save_problem("")
}

// After a failure the couple can go on working, and the save is tried again.
fn autosave(edit state: State) {
  if state.has_changes() and ui.every("save", save_interval) {
    state.save() catch e { state.app.set_save_problem("{e}") }
  }
}

fn open(path: Path) -> State {
  (opened, party) = storage.open(path) catch e {
    fail Failure {
      message: match e {
        io.Error(problem) => "can't read the plan: {problem}"
        plan_file.Damaged(damaged) =>
          "that file isn't a valid plan: {system.unquoted_line(damaged.reason)}"
      },
    }
  }

  State { app: App(party), storage: opened }
}

// Takes over the terminal, runs the view until it ends, and then puts the terminal back.
fn run_on_screen(edit state: State) -> ui.Ending {
  (ending, received) = terminal.full_screen(time_to_stop, screen => with ScreenIo = screen.io() {
    options = ui.Options { uses_alt: false, uses_mouse: false }
    ui.run(edit state, options, (edit draft, edit provider) => with ui.View = edit provider {
      view.show(edit draft.app)
      autosave(edit draft)
    })
  }) catch e {
    fail Failure { message: "can't use the terminal: {e}" }
  }

  // If a signal stopped the program, it exits by that signal once main has returned.
  if received is some(signal) { Signals.exit_with_signal(signal) }
  ending
}

fn save_before_leaving(edit state: State) {
  if not state.has_changes() { return }
  state.save() catch e {
    Console.print(plan_file.encode(state.app.plan.value))
    fail Failure { message: "can't save the plan, so it's printed above: {e}" }
  }
}

fn run(options: Options) -> u8 {
  var state = open(options.file.path())
  ending = run_on_screen(edit state) catch e {
    save_before_leaving(edit state)
    fail e
  }

  save_before_leaving(edit state)
  match ending {
    :quit => 0
    :interrupted => 130  // as a shell reports Ctrl-C
  }
}

fn main() -> u8 {
  options = cli.read<Options>("reception") catch e { return cli.report(e) }
  run(options) catch failure { io.report(1, "reception: {failure.message}") }
}
