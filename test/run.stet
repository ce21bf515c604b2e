// Types into the built program, PROGRAM, on a terminal of its own, and checks what it draws.
import exec
import net
import settings
import tasks
import unix
import extra/tui

// `screen` is a terminal emulator.
type Game { child: exec.Child, screen: tui.Pane }

// Each save has a folder of its own, which also keeps the test away from a player's progress.
fn state_home(folder: Setting) -> exec.EnvVar {
  exec.EnvVar { name: "XDG_STATE_HOME", value: folder }
}

fn Game.new(folder: Setting) -> Game {
  program = settings.program("PROGRAM") else panic("PROGRAM isn't set")
  options = exec.Start {
    input: :terminal,
    output: :terminal,
    rows: 24,
    columns: 80,
    settings: [state_home(folder)],
    input_permit: exec.any_input(),
  }

  :started(child) = exec.start(program, options) else panic("it didn't start")
  Game { child, screen: tui.Pane.new(80, 24, 0) }
}

fn Game.terminal(self) -> net.ConnId {
  Exec.stream(@child, :input) else panic("it has no terminal")
}

// Plays the program's output on the screen until that shows `text`.
fn Game.wait_for(edit self, text: Str) {
  while not @screen.frame(0).text().contains(text) {
    output = tasks.limit_waits(10s, () => @terminal().next()) catch _ { none }
    _ = @screen.push(output else panic("it didn't show {text}, but {@screen.frame(0).text()}"))
  }
}

fn Game.press(edit self, keys: Str, expected: Str) {
  @terminal().add(keys.bytes)
  @wait_for(expected)
}

fn Game.quit(take self, key: Str = "q", exit_code: Int = 0) {
  @terminal().add(key.bytes)

  // Read to the end, since it can't end while the terminal's buffer is full.
  while tasks.limit_waits(10s, () => @terminal().next()) is not none {}
  if not (exec.wait_for_end(@child) is :exited(code) and code == exit_code) {
    panic("it didn't end cleanly")
  }
}

fn Game.stop(take self, signal: unix.SignalKind) {
  if Exec.signal(@child, signal, false) is not :done { panic("it couldn't be signaled") }
  while (tasks.limit_waits(10s, () => @terminal().next()) catch _ { none }) is not none {}
  _ = exec.wait_for_end(@child)
}

// Imports a nest, and checks all that the program prints, which has to come within five seconds.
fn import_nest(text: Str, expected: Str, folder: Setting) {
  program = Env.get("PROGRAM") else panic("PROGRAM isn't set")
  options = exec.Start {
    error: :same_as_output,
    settings: [state_home(folder)],
    input_permit: exec.any_input(),
  }

  result = exec.run("{program} --import", options, timeout: 5s, input: text.bytes)
  printed = result.unchecked_output.utf8_lossy()
  if printed != "{expected}\n" { panic("it printed {printed}") }
}

// A nest as large as the limits allow, with these two rows at its top and stores at its bottom.
fn hall(top: Str, sisters: Str) -> Text {
  "The Great Wide Halls\n{top}\n{sisters}\n{". . . . . . . . . . .\n".repeat(3)}{"_ ".repeat(11)}"
}

// Starts a game, which has to show `expected` within a second.
fn start_quickly(folder: Setting, expected: Str) -> Game {
  started = Clock.monotonic()
  var game = Game(folder)
  game.wait_for(expected)
  waited = Clock.monotonic() - started
  if waited > 1s { panic("it took {waited} to start") }
  game
}

// Takes back 100 of the open nest's `moves`, at 50 ms a key or better. Returns how many are left.
fn Game.undo_quickly(edit self, moves: Int) -> Int {
  keys = 100
  started = Clock.monotonic()
  for undone in 1..=keys { @press("u", "Moves {moves - undone},") }
  per_key = (Clock.monotonic() - started) / keys
  if per_key > 50ms { panic("a key took {per_key}") }
  moves - keys
}

// A long history takes a while to type, so these steps carry on from one another in one save. Each
// is told how many moves the last one left in nest 14.
fn play_one_long_game(folder: Setting) {
  win_and_be_killed(folder)
  var moves = play_long_and_hang_up(folder)
  moves = carry_on_quickly(folder, moves)
  moves = start_quickly_with_fifty_nests(folder, moves)
  flip_quickly(folder, moves)
}

fn win_and_be_killed(folder: Setting) {
  var game = Game(folder)
  game.wait_for("The First Jar")
  game.press("\x1b[Bllkljjj", "a perfect 8 moves")
  game.stop(:kill)
}

fn play_long_and_hang_up(folder: Setting) -> Int {
  var game = Game(folder)
  game.wait_for("a perfect 8 moves")

  // The last nest has the longest solution to search for.
  game.press("n{"j".repeat(12)}\rt", "You can win in 55 moves")

  // Unlike the nest itself, a copy can be flipped later.
  game.press("ne\r", "Nest 14 of 14")
  moves = 20_000
  for made in 200..=moves by 200 { game.press("hl".repeat(100), "Moves {made},") }
  game.stop(:hup)
  moves
}

fn carry_on_quickly(folder: Setting, moves: Int) -> Int {
  var game = start_quickly(folder, "Moves {moves},")
  moves_left = game.undo_quickly(moves)

  var second = Game(folder)
  second.wait_for("another game is open")
  second.quit()
  game.quit()
  moves_left
}

fn start_quickly_with_fifty_nests(folder: Setting, moves: Int) -> Int {
  nest = hall(".@0 . . . . . . . . . .", ". .s1 .B2 .s1 . . _s0 _s0 _s0 _B4 _B4")
  for number in 15..=63 {
    import_nest(nest, "Added nest {number}: The Great Wide Halls, par 9.", folder)
  }

  var game = start_quickly(folder, "Nest 14 of 63")
  moves_left = game.undo_quickly(moves)
  game.quit()
  moves_left
}

fn flip_quickly(folder: Setting, moves: Int) {
  var game = Game(folder)
  game.wait_for("Moves {moves},")
  started = Clock.monotonic()
  for _ in 0..5 {
    game.press("ne", "f flip")
    game.press("f\r", "Moves {moves}, par 55")
  }

  per_flip = (Clock.monotonic() - started) / 5
  if per_flip > 500ms { panic("a flip took {per_flip}") }
  game.quit()

  var later = Game(folder)
  later.wait_for("Moves {moves}, par 55")
  later.quit()
}

fn give_up_in_time(folder: Setting) {
  import_nest(
    hall(".@0 . . . . . . . . . .", ". .s1 .B2 .s1 .B2 .s1 .B2 .s1 .B2 . ."),
    "pantry: This nest is too big to check.",
    folder,
  )
}

// Starts a game whose only own nest is this one, with that chosen in the list.
fn start_afresh_in(folder: Setting, name: Str, rows: Str, par: Size) -> Game {
  import_nest("{name}\n{rows}", "Added nest 14: {name}, par {par}.", folder)
  var game = Game(folder)
  game.wait_for("Nest 1 of 14")
  game.press("n{"j".repeat(13)}", "14 {name}")
  game
}

// Flipped, this has par 18, and the search for that takes a few tenths of a second.
const cellar = "= . .s2 .s2 . .B2 .\n# . # .B0 . . |\n. _ _ . # = _@0"

fn Game.shows(self, text: Str) -> Bool {
  @screen.frame(0).text().words().list().join(" ").contains(text)
}

fn signal_during_a_flip(folder: Setting, signal: unix.SignalKind, delay: Duration) {
  var game = start_afresh_in(folder, "Cellar", cellar, par: 19)
  game.press("\rkhshhsjhhkfksllsjjfh", "a perfect 19 moves")
  game.press("ne", "f flip")
  game.terminal().add("f".bytes)
  _ = tasks.sleep(delay)
  game.stop(signal)

  var later = Game(folder)
  later.wait_for("q quit")
  if later.shows("par 18") {
    later.press("rklslksfjsllsjjlhflkhh", "a perfect 18 moves")
  } else {
    // The moves that won it before only win it again if it isn't flipped.
    later.wait_for("a perfect 19 moves")
    later.press("r", "Moves 0,")
    later.press("khshhsjhhkfksllsjjfh", "a perfect 19 moves")
  }

  later.quit()
}

// Repeats a key as a keyboard does, 30 times a second.
fn Game.hold(edit self, key: Str, presses: Size) {
  for _ in 0..presses {
    @terminal().add(key.bytes)
    _ = tasks.sleep(33ms)
  }
}

fn Game.interrupt_quickly(take self) {
  started = Clock.monotonic()
  @quit("\x03", exit_code: 130)
  waited = Clock.monotonic() - started
  if waited > 2s { panic("it took {waited} to quit") }
}

fn hold_t(folder: Setting) {
  // A tip here takes about half a second.
  rows = ". . . . . . . .@0\n. . . .B3 . . . .\n. . . . .B2 . .s1 .\n_ _ _ . . . . ."
  var game = start_afresh_in(folder, "Hall", rows, par: 15)
  game.press("\r", "Moves 0, par 15")
  game.hold("t", presses: 90)
  game.wait_for("Tip: go down. You can win in 15 moves from here.")
  game.interrupt_quickly()

  var later = Game(folder)
  later.wait_for("Moves 0, par 15")
  later.press("{"t".repeat(90)}jt", "You can win in 14 moves from here.")
  later.wait_for("Moves 1,")
  later.quit()
}

fn hold_f(folder: Setting, presses: Size, par: Size) {
  var game = start_afresh_in(folder, "Cellar", cellar, par: 19)
  game.press("e", "f flip")
  game.hold("f", presses)
  game.interrupt_quickly()

  var later = Game(folder)
  later.wait_for("Nest 1 of 14")
  later.press("n{"j".repeat(13)}\r", "Moves 0, par {par}")
  later.quit()
}

fn main() {
  play_one_long_game("long")
  give_up_in_time("hall")
  signal_during_a_flip("early", :term, 20ms)
  signal_during_a_flip("midway", :hup, 100ms)
  signal_during_a_flip("late", :term, 500ms)
  hold_f("even", presses: 30, par: 19)
  hold_f("odd", presses: 31, par: 18)
  hold_t("tips")
}
