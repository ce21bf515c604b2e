// pantry
//
// Runs The Living Pantry on the terminal until the player quits, or passes a nest on.
import cli
import io
import screen_io { ScreenIo }
import system
import tasks
import terminal
import extra/term_ui as ui
import ./app { App }
import ./autosave { Autosave }
import ./save_file { SaveFile }
import ./sharing
import ./view
import ./wording

// The Living Pantry, a pushing puzzle in a honeypot ant nest. Press ? in the game for its rules.
data Options {
  export_number: Int?,  // print nest N as text
  imports: Bool,        // add the nest that standard input has as text
} where export_number is none or not imports, "--export and --import can't be used together"

Options is cli.Cli { export_number as "--export N", imports as "--import" }

// How long the program has to finish after a signal such as SIGTERM.
const time_to_stop = 5s

// No key uses Alt, so Esc and a key right behind it are two keys.
const ui_options = ui.Options { uses_alt: false, redraw_on: autosave.warnings_changed }

// What the player has to be told about saving, on the screen or once the game has left it.
type Warnings { has_damage: Bool, problem: save_file.Problem? }

fn Warnings.current() -> Warnings {
  Warnings { has_damage: Autosave.shows_damage(), problem: Autosave.problem() }
}

fn Warnings.lines(self) -> List<Text> {
  var lines = List<Text>()
  if @has_damage { lines.push(wording.damage) }
  if @problem is some(problem) { lines.push(wording.for_problem(problem)) }
  lines
}

fn run_view(take app: App) -> ui.Ending {
  ui.run(edit app, ui_options, (edit draft, edit provider) => with ui.View = edit provider {
    // Any key ends the message about damage, and then does what it always does.
    ui.intercept_keys(_ => {
      Autosave.dismiss_damage()
      false
    })

    view.show(edit draft, Warnings.current().lines())
    autosave.keep(draft)
  })
}

// Carries on from the saved progress. Returns how the game ended, and the warnings that still
// stand.
fn play() -> (ui.Ending, Warnings) {
  var file = SaveFile()
  app = file.load()
  with Autosave = autosave.Handover(app.progress()) {
    // If saving doesn't work, the first screen says so.
    autosave.save_if_due(edit file)
    (_, ending) = tasks.race(() => autosave.run(edit file), () => run_view(app))
    autosave.save_before_quitting(edit file)
    (ending, Warnings.current())
  }
}

// Takes over the terminal, plays until the game ends, and then puts the terminal back.
fn run_on_screen() -> ui.Ending {
  ((ending, warnings), received) =
    terminal.full_screen(time_to_stop, screen => with ScreenIo = screen.io() { play() })
  for line in warnings.lines() { io.print_error("pantry: {line}") }

  // If a signal stopped the program, it exits by that signal once main has returned.
  if received is some(signal) { Signals.exit_with_signal(signal) }
  ending
}

fn refuse(refusal: sharing.Refusal) -> u8 {
  io.report(1, "pantry: {system.unquoted_line(wording.for_sharing(refusal))}")
}

fn run_export(number: Int) -> u8 {
  Console.print(sharing.export_nest(number) catch refusal { return refuse(refusal) })
  0
}

fn run_import() -> u8 {
  input = io.read_stdin() catch e { return io.report(1, "pantry: can't read the nest: {e}") }
  (number, puzzle) = sharing.import_nest(
    input.utf8_lossy(),
    () => io.print_error("pantry: {wording.damage}"),
  ) catch refusal {
    return refuse(refusal)
  }

  Console.print("Added nest {number}: {puzzle.title}, par {puzzle.par()}.")
  0
}

pub fn main() -> u8 {
  options = cli.read<Options>("pantry") catch e { return cli.report(e) }
  if options.export_number is some(number) { return run_export(number) }
  if options.imports { return run_import() }

  ending = run_on_screen() catch e { return io.report(1, "pantry: can't use the terminal: {e}") }

  match ending {
    :quit => 0
    :interrupted => 130  // as a shell reports Ctrl-C
  }
}
