// These tests run the real main on a fake terminal. Time is simulated, so waiting takes no time.
import random
import sockets { FakeSignals }
import system { FakeDisk, FakeEnv, FakeLog, FakeStdin, FakeStdout }
import unix { FakeTerminal }
import extra/tui
import ./testing/screens { Game }

with Env = FakeEnv { vars: Map.of_pairs([("HOME", "/home/player")]) },
  Fs, Disk, FileInfo, FileControl = FakeDisk.new(),
  Log = FakeLog.new(),
  Signals = FakeSignals.new(),
  Stdin = FakeStdin { input: [], stays_open: true },
  Stdout, Console = FakeStdout.new(),
  Terminal = FakeTerminal.new()

// Runs the game until Ctrl-C, after the keys that are scheduled, and returns its last screen.
fn last_screen() -> Text {
  Stdin.after(1h, "\x03")
  expect main() == 130
  var screen = tui.Pane.new(80, 24, 0)
  leaving = Stdout.out.find_bytes("\x1b[?1049l") else panic("it didn't leave the full screen")
  _ = screen.push(Stdout.out[..leaving])
  screen.frame(0).text()
}

test "q quits, and the terminal is put back" {
  // If the q were lost, the program would rightly keep running.
  run_as_written()
  Stdin.after(1s, "\x1b[C")
  Stdin.after(2s, "q")
  expect main() == 0 and Terminal.mode is :normal
  expect Stdout.out.contains("The First Jar")
}

test "Esc cancels a question even if the next key comes right behind it" {
  run_as_written()
  Stdin.after(1s, "nj\rhsllf")
  Stdin.after(2s, each("\x1bh", "\x1b\x1b[D"))
  screen = last_screen()
  expect not screen.contains("which sister?") and screen.contains("Moves 5")
  expect screen.contains("2/3")
}

const keys = "\x1b \r \x7f \x1b[A \x1b[B \x1b[C \x1b[D h j k l s f u r t n ?"

test "keys do the same however quickly they come" (seed: u64) {
  run_as_written()
  var rng = random.new(seed), one_by_one = Game.in_nest(1), time = 1s
  choices = keys.split(' ').list()
  for _ in 0..30 {
    key = choices[rng.below(choices.size)]
    one_by_one.send(key)
    time += 1ms * rng.below(2) * rng.below(100)
    Stdin.after(time, key)
  }

  expect last_screen() == one_by_one.screen()
}

test "Ctrl-C isn't a success" {
  run_as_written()
  Stdin.after(1s, "\x03")
  expect main() == 130
}

test "the terminal is put back after SIGTERM" {
  run_as_written()  // If the signal were lost, the program would rightly keep running.
  Signals.after(1s, :term)
  _ = main()
  expect Terminal.mode is :normal and Signals.exit_signal == :term
}

test "it says so if there's no terminal" {
  Terminal.attached = false
  expect main() == 1 and Log.lines.any(line => line.contains("can't use the terminal"))
}

test "an option that it doesn't know is refused, before it takes over the terminal" {
  Env.arguments = ["--easy"]
  expect main() == 2 and Stdout.out.is_empty()
  expect Log.lines.any(line => line.contains("unknown option --easy"))
}
