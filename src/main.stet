// reception PLAN
//
// Plans the tables and the seating for a reception, and saves each change in the file PLAN.
import cli
import io
import screen_io { ScreenIo }
import system
import terminal
import extra/term_ui as ui
import ./app { App }
import ./guest_csv
import ./plan { Plan }
import ./plan_file
import ./printouts { Printout }
import ./storage { Storage }
import ./view

// Plans the tables and the seating for a reception. PLAN is made if it doesn't exist.
data Options {
  file: cli.File,
  guests: cli.File?,  // add or update the guests in this CSV file
  out: cli.File?,     // the folder that the p key writes to (default: printouts)
  print: Printout?,   // print this on standard output, and don't open the screen
}

Options is cli.Cli {
  file as "PLAN", guests as "--guests FILE", out as "--out FOLDER", print as "--print"
}

// Nothing else writes a file, so every save of the plan is checked against what the file holds.
claim never uses files except [files.read, storage.Storage.save, write_printouts, rescue]

// How long the program has to finish after a signal such as SIGTERM.
const time_to_stop = 5s
const save_interval = 250ms

type Failure { message: LogLine }

// `inputs` are the plan's file and the guest list's.
type State { app: App, storage: Storage, inputs: List<Path>, out: Path, saved_revision: Int = 0 }

fn State.has_changes(self) -> Bool { @app.revision != @saved_revision }

fn State.save(edit self) {
  @storage.save(@app.plan.value)
  @saved_revision = @app.revision
  @app.set_save_problem("")
}

// After a failure the couple can go on working, and the save is tried again.
fn autosave(edit state: State) {
  if state.has_changes() and ui.every("save", save_interval) {
    state.save() catch e { state.app.set_save_problem("{e}") }
  }
}

data WouldReplace { input: Path }

WouldReplace is Shown {
  fn text(self) -> LogLine {
    "that would replace {@input.display()}. Choose another --out folder."
  }
}

fn write_printouts(folder: Path, inputs: [Path], plan: Plan) {
  // No printout replaces one of the couple's own files, whatever name or link leads to it.
  claim before io.save(target) {
    every input in inputs { io.is_same_file(target, input) returned false }
  }

  claim never uses files except [files.read, io.make_folders, io.save]

  sheets = Printout.all.map(printout => {
    path: Path = "{folder}/{printout.file_name}"
    (path, printout)
  })

  for (path, _) in sheets {
    for input in inputs {
      if io.is_same_file(path, input) { fail WouldReplace { input } }
    }
  }

  io.make_folders(folder)
  for (path, printout) in sheets { io.save(path, printouts.text(plan, printout)) }
}

fn print_if_asked(edit state: State) {
  if not replace(edit state.app.wants_printouts, false) { return }
  write_printouts(state.out, state.inputs, state.app.plan.value) catch e {
    return state.app.say("Not printed: {e}")
  }

  state.app.say("Wrote the cards, the guest list and the meal counts in {state.out.display()}.")
}

fn open(options: Options) -> State {
  (opened, plan) = storage.open(options.file.path()) catch e {
    fail Failure {
      message: match e {
        io.Error(problem) => "can't read the plan: {problem}"
        plan_file.Damaged(damaged) =>
          "that file isn't a valid plan: {system.unquoted_line(damaged.reason)}"
      },
    }
  }

  var inputs: List<Path> = [options.file.path()]
  if options.guests is some(list) { inputs.push(list.path()) }
  State { app: App(plan), storage: opened, inputs, out: options.out?.path() else "printouts" }
}

fn read_list(edit state: State, path: Path) {
  state.app.read_list(io.read_text(path)) catch e {
    reason: LogLine = match e {
      io.Error(problem) => "{problem}"
      guest_csv.Unreadable(problem) => "{system.unquoted_line(problem.reason)}"
    }

    fail Failure { message: "can't read the guest list: {reason}" }
  }
}

// For when there's no screen to show it on.
fn print_report(state: State) {
  if state.app.dialog is some(:report(_, lines)) { io.print_error(lines.value.join("\n")) }
}

// Takes over the terminal, runs the view until it ends, and then puts the terminal back.
fn run_on_screen(edit state: State) -> ui.Ending {
  (ending, received) = terminal.full_screen(time_to_stop, screen => with ScreenIo = screen.io() {
    options = ui.Options { uses_alt: false, uses_mouse: false }
    ui.run(edit state, options, (edit current, edit provider) => with ui.View = edit provider {
      view.show(edit current.app)
      autosave(edit current)
      print_if_asked(edit current)
    })
  }) catch e {
    fail Failure { message: "can't use the terminal: {e}" }
  }

  // If a signal stopped the program, it exits by that signal once main has returned.
  if received is some(signal) { Signals.exit_with_signal(signal) }
  ending
}

fn save_before_leaving(edit state: State) {
  if not state.has_changes() { return }
  state.save() catch e {
    fail Failure { message: "can't save the plan: {e}. {rescue(state)}" }
  }
}

// Leaves a plan that can't be saved somewhere else, and says where.
fn rescue(state: State) -> LogLine {
  text = plan_file.encode(state.app.plan.value)
  path: Path = "{state.out}/unsaved-{Clock.now().ms()}.json"
  {
    io.make_folders(state.out)
    io.save_new(path, text)
  } catch _ {
    Console.print(text)
    return "It's printed above."
  }

  "There's a copy in {path.display()}"
}

fn run(options: Options) -> u8 {
  var state = open(options)
  if options.guests is some(list) { read_list(edit state, list.path()) }
  if options.print is some(printout) {
    print_report(state)
    save_before_leaving(edit state)
    if not state.storage.has_file() { fail Failure { message: "there's no such plan to print" } }
    io.write_stdout(printouts.text(state.app.plan.value, printout)) catch e {
      fail Failure { message: "can't print: {e}" }
    }

    return 0
  }

  ending = run_on_screen(edit state) catch e {
    print_report(state)
    save_before_leaving(edit state)
    fail e
  }

  save_before_leaving(edit state)
  match ending {
    :quit => 0
    :interrupted => 130  // as a shell reports Ctrl-C
  }
}

fn main() -> u8 {
  options = cli.read<Options>("reception") catch e { return cli.report(e) }
  run(options) catch failure { io.report(1, "reception: {failure.message}") }
}
