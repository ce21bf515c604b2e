// Runs the real main on a simulated machine, which keeps its disk from one sitting to the next.
import bytes
import io
import extra/tui
import server/scenarios {
  CommandResult, HostProcess, main_host, read_file_bytes, run_command, start_command, wait,
}
import ../main
import ../progress { Progress }
import ./screens { words_in }

pub const folder = "/state/living-pantry"
pub const saved_file = "{folder}/progress"
pub const not_saved = "Progress isn't being saved"
pub const set_aside = "Your saved progress couldn't be read, so it has been set aside."

pub fn on_machine(settings: [Str] = ["XDG_STATE_HOME=/state"], scene: fn()) {
  scenarios.run(main.main, autostart: false, settings: settings, scene)
}

// Returns what the screen says, with one space between words.
pub fn screen(game: HostProcess) -> Text {
  var pane = tui.Pane.new(80, 24, 0)
  _ = pane.push(game.terminal_output().bytes)
  words_in(pane.frame(0).text())
}

// Types the keys, and returns the screen a moment later.
pub fn press(game: HostProcess, keys: Str) -> Text {
  game.type_text(keys)
  wait(200ms)
  screen(game)
}

// Starts a game, and types the keys once it's showing.
pub fn start(keys: Str = "") -> HostProcess {
  game = start_command("", has_terminal: true)
  wait(200ms)
  _ = press(game, keys)
  game
}

// Types the keys and then q, and expects the game to end cleanly.
pub fn quit(game: HostProcess, keys: Str = "") {
  game.type_text("{keys}q")
  expect game.wait_for_exit(1s) == 0
}

pub fn kill(game: HostProcess) {
  game.signal(:kill)
  expect game.wait_for_exit(1s) is not none
}

pub fn kill_when_it_shows(game: HostProcess, text: Str) {
  for _ in 0..1000 {
    if screen(game).contains(text) { return kill(game) }
    wait(5ms)
  }

  panic("it never showed {text}")
}

// What the game wrote once it had left the full screen.
pub fn parting_words(game: HostProcess) -> Text {
  game.terminal_output().split_text("\x1b[?1049l").list().last() else panic("it wrote nothing")
}

// Digs nest 14 in a new game, wins it and quits.
pub fn dig_aqueduct() {
  game = start("ndl.s1l.l_nAqueduct\r\r")
  expect screen(game).contains("Nest 14 of 14: Aqueduct Stored ○ Moves 0, par 2")
  expect press(game, "ll").contains("in a perfect 2 moves!")
  expect press(game, "\r").contains("Nest 1 of 14")
  quit(game)
}

pub fn printed(text: Str) -> CommandResult { CommandResult { stdout: "{text}\n" } }

pub fn refused(reason: Str) -> CommandResult {
  CommandResult { exit_code: 1, stderr: "pantry: {reason}\n" }
}

// In `text`, " / " stands for a line's end.
pub fn run_import(text: Str) -> CommandResult {
  run_command("--import", input: text.replace(" / ", "\n").bytes)
}

pub fn add_nest(text: Str) { expect run_import(text).exit_code == 0 }

// What `--export` prints, with " / " for the end of each line but the last.
pub fn exported(number: Int) -> Text { run_command("--export {number}").stdout.lines().join(" / ") }

pub fn files_on_disk() -> List<Text> { main_host().edit_disk(disk => disk.files.keys()).sorted() }

pub fn remove_folder() {
  main_host().run_function(() => io.remove_tree("/state/living-pantry"))
}

pub fn saved_bytes() -> List<u8> { read_file_bytes(saved_file) else panic("nothing is saved") }

pub fn saved_progress() -> Progress {
  bytes.try_decode<Progress>(saved_bytes()) else panic("it can't be read")
}
