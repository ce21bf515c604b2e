// A signal while keys are still waiting, through the real main on a simulated machine.
import bytes
import random
import unix
import server/scenarios { set_disk_fault, wait, write_file }
import ./app { App }
import ./progress { Progress }
import ./testing/keystrokes { choose, first_win }
import ./testing/machine {
  add_nest, exported, on_machine, saved_file, saved_progress, screen, start,
}
import ./testing/samples { app_with, aqueduct, checked, designed, lopsided, one_way, shortcut }
import ./testing/screens { Game }

// A search takes no simulated time. So these keys wait behind a win until the signal has come, and
// any search that they start is cut short.
fn signal_with_keys_waiting(keys: Str, signal: unix.SignalKind) {
  game = start()
  set_disk_fault(:slow(50ms), optional: true)
  game.type_text("{first_win}{keys}")
  wait(20ms)
  game.signal(signal)
  expect game.wait_for_exit(5s) is not none
  set_disk_fault(:ok)
}

test "a signal during a flip's search leaves the nest unflipped, with its par" with scenarios {
  on_machine(() => {
    add_nest("Odd / {shortcut}")
    before = exported(14)
    signal_with_keys_waiting("{choose(14)}ef", each(:term, :hup))
    expect exported(14) == before and screen(start("n")).contains("14 Odd 3 │")
  })
}

// The progress after each of these keys, in a game that no signal disturbs.
fn progress_after_each(opening: App, keys: [Text]) -> List<Progress> {
  var game = Game(opening)
  keys.map(key => {
    _ = game.press(key)
    game.app.progress()
  })
}

fn progress_after_signal(opening: App, keys: Str) -> Progress? {
  var saved: Progress? = none
  on_machine(() => {
    write_file(saved_file, bytes.encode(opening.progress()))
    signal_with_keys_waiting(keys, :term)
    saved = saved_progress()
  })

  saved
}

const choices = ["f", "f", "\r", "\r", "t", "u", "k", "l", "l", "s", "_", "1", "n", "\x1b"]

test "a signal leaves progress that the keys up to some point would have left without it" (
  seed: u64,
) with scenarios {
  var rng = random.new(seed)
  picture = [shortcut, lopsided, one_way, aqueduct][rng.below(4)]
  opening = app_with([if rng.below(2) == 0 { checked(picture) } else { :draft(designed(picture)) }])
  var keys: List<Text> = ["{choose(14)}e"]
  for _ in 0..8 { keys.push(choices[rng.below(choices.size)]) }
  saved = progress_after_signal(opening, keys.join("")) else panic("it didn't run")
  expect progress_after_each(opening, [first_win] + keys).has(saved)
}

test "the moves behind a tip that's cut short are still made" with scenarios {
  opening = app_with([])
  expect progress_after_signal(opening, "\rthh")
    == progress_after_each(opening, ["{first_win}\rthh"])[0]
}
