// These tests run the real main on a simulated machine, which keeps its disk from one sitting to
// the next.
import extra/term_ui as ui
import extra/tui
import server/scenarios { HostProcess, main_host, read_file, start_command, wait, write_file }
import ./app { App }
import ./main
import ./nests
import ./view

const folder = "/state/living-pantry"
const saved_file = "{folder}/progress"
const first_win = "jllkljjj"
const not_saved = "Progress isn't being saved"

fn on_machine(settings: [Str] = ["XDG_STATE_HOME=/state"], scene: fn()) {
  scenarios.run(main.main, autostart: false, settings: settings, scene)
}

// Types the keys, and returns what the screen says a moment later, with one space between words.
fn press(game: HostProcess, keys: Str = "") -> Text {
  game.type_text(keys)
  wait(200ms)
  var screen = tui.Pane.new(80, 24, 0)
  _ = screen.push(game.terminal_output().bytes)
  screen.frame(0).text().words().list().join(" ")
}

fn start(keys: Str = "") -> HostProcess {
  game = start_command("", has_terminal: true)
  wait(200ms)
  _ = press(game, keys)
  game
}

fn quit(game: HostProcess, keys: Str = "") {
  game.type_text("{keys}q")
  expect game.wait_for_exit(1s) == 0
}

// What the game wrote once it had left the full screen.
fn parting_words(game: HostProcess) -> Text {
  game.terminal_output().split_text("\x1b[?1049l").list().last() else panic("it wrote nothing")
}

fn files_on_disk() -> List<Text> { main_host().edit_disk(disk => disk.files.keys()).sorted() }

test "the open nest, its position, its undo history and the wins outlast q" with scenarios {
  on_machine(() => {
    first = start("{first_win}\rhs")
    quit(first, "l")
    expect not parting_words(first).contains(not_saved)

    game = start()
    var app = App(nests.all()), session = ui.Session.new((80, 24))
    session.send_keys("nj\rhsl")
    unbroken =
      session.render((edit provider) => with ui.View = edit provider { view.show(edit app) })
    expect press(game) == unbroken.text().words().list().join(" ")
    expect press(game, "n").contains("8 8, perfect") and press(game).contains("9 begun")
    expect press(game, "nuuu").contains("Moves 0") and not press(game).contains("nothing to undo")
    expect press(game, "u").contains("There's nothing to undo.")
  })
}

test "a restart can be undone after Ctrl-C" with scenarios {
  on_machine(() => {
    first = start()
    first.type_text("jllr\x03")
    expect first.wait_for_exit(1s) == 130

    game = start()
    expect press(game).contains("Moves 0") and press(game, "u").contains("Moves 3")
    expect press(game, "kljjj").contains("in a perfect 8 moves")
  })
}

test "SIGTERM or closing the terminal loses only the question" with scenarios {
  on_machine(() => {
    first = start("nj\rhsl")
    first.type_text("lf")
    wait(20ms)
    first.signal(each(:term, :hup))
    expect first.wait_for_exit(1s) is not none

    game = start()
    expect press(game).contains("Moves 4") and press(game).contains("press s to sip")
    expect press(game, "h").contains("Moves 5") and press(game).contains("2/3")
  })
}

test "a tip, the list or the rules page isn't brought back" with scenarios {
  on_machine(() => {
    first = start("jl")
    before = press(first)
    quit(first, each("t", "njj", "?"))
    expect press(start()) == before
  })
}

// Opens a nest from the list, and plays its solution.
fn keys_to_win(index: Size) -> Text {
  var app = App(nests.all()), keys = "n{"k".repeat(12)}{"j".repeat(index)}\r"
  app.open(index)
  for move in nests.all()[index].solution {
    (:step(direction) | :sip(direction) | :feed(direction)) = move
    if move is not :step(_) {
      app.begin_transfer(if move is :sip(_) { :sip } else { :feed })
      keys.add(if move is :sip(_) { "s" } else { "f" })
      if app.notice is none { continue }
    }

    app.point(direction)
    keys.add(["k", "j", "h", "l"][Int(direction)])
  }

  keys
}

test "wins from an earlier sitting count toward the ending" with scenarios {
  on_machine(() => {
    first = start()
    for index in 0..12 {
      expect press(first, keys_to_win(index)).contains("Press Enter")
    }

    quit(first)
    expect press(start(), keys_to_win(12)).contains("All the nests are stocked.")
  })
}

test "progress is under XDG_STATE_HOME, or else in the home folder" with scenarios {
  (state_home, file) = each(
    ("XDG_STATE_HOME=/state", saved_file),
    ("XDG_STATE_HOME=", "/player/.local/state/living-pantry/progress"),
    ("OTHER=", "/player/.local/state/living-pantry/progress"),
  )

  on_machine([state_home, "HOME=/player"], () => {
    quit(start("jll"))
    expect files_on_disk() == [file] and press(start()).contains("Moves 3")
  })
}

test "a last save that fails is reported, and the exit code stays" with scenarios {
  on_machine(each(["XDG_STATE_HOME=/plain"], ["HOME="]), () => {
    write_file("/plain", "mine")
    game = start()
    expect press(game, first_win).contains("in a perfect 8 moves! Press Enter for the next nest.")
    quit(game)
    expect parting_words(game).contains(not_saved)
    expect files_on_disk() == ["/plain"] and read_file("/plain") == "mine"
  })
}
