// A signal while keys are still waiting, through the real main on a simulated machine.
import bytes
import random
import extra/term_ui as ui
import server/scenarios { write_file }
import ./app { App }
import ./digging { choose }
import ./flipping { saved_progress, signal_with_keys_waiting }
import ./progress { Progress }
import ./samples { app_with, checked, designed, lopsided, one_way, shortcut }
import ./sittings { first_win, on_machine, saved_file }
import ./view

// The progress after each of these keys, in a game that no signal disturbs.
fn progress_after_each(start: App, keys: [Text]) -> List<Progress> {
  var app = copy start, session = ui.Session.new((80, 24))
  keys.map(key => {
    session.send_keys(key, uses_alt: false)
    _ = session.render((edit provider) => with ui.View = edit provider { view.show(edit app) })
    app.progress()
  })
}

fn progress_after_signal(start: App, keys: Str) -> Progress? {
  var saved: Progress? = none
  on_machine(() => {
    write_file(saved_file, bytes.encode(start.progress()))
    signal_with_keys_waiting(keys, :term)
    saved = saved_progress()
  })

  saved
}

const choices = ["f", "f", "\r", "\r", "t", "u", "k", "l", "l", "s", "_", "1", "n", "\x1b"]

test "a signal leaves progress that the keys up to some point would have left without it" (
  seed: u64,
) with scenarios {
  var rng = random.new(seed)
  picture = [shortcut, lopsided, one_way, ".@0 .s1 . _"][rng.below(4)]
  start = app_with([if rng.below(2) == 0 { checked(picture) } else { :draft(designed(picture)) }])
  var keys: List<Text> = ["{choose(14)}e"]
  for _ in 0..8 { keys.push(choices[rng.below(choices.size)]) }
  saved = progress_after_signal(start, keys.join("")) else panic("it didn't run")
  expect progress_after_each(start, [first_win] + keys).has(saved)
}

test "the moves behind a tip that's cut short are still made" with scenarios {
  start = app_with([])
  expect progress_after_signal(start, "\rthh")
    == progress_after_each(start, ["{first_win}\rthh"])[0]
}
