// Runs the view on a screen of its own, with no terminal and no disk.
import extra/term_ui as ui
import ../app { App }
import ../nests
import ../view
import ./keystrokes { arrow }

// Each of these is as long as a row can be at 80 columns.
pub const longest_warnings: List<Text> = [
  "{"first ".repeat(12)}warned",
  "{"other ".repeat(12)}warned",
]

pub data Game { app: App, session: ui.Session, warnings: List<Text> }

pub fn Game.new(take app: App, size: (Int, Int) = (80, 24), warnings: [Text] = []) -> Game {
  Game { app, session: ui.Session.new(size), warnings }
}

// A fresh game that's in the supplied nest with this number.
pub fn Game.in_nest(number: Size) -> Game {
  var app = App(nests.all())
  app.open(number - 1)
  Game(app)
}

// The keys wait until the screen is next looked at.
pub fn Game.send(edit self, keys: Str) { @session.send_keys(keys, uses_alt: false) }

// Handles any keys that are waiting, and returns the screen as it's drawn.
pub fn Game.screen(edit self) -> Text {
  @session
    .render((edit provider) => with ui.View = edit provider { view.show(edit @app, @warnings) })
    .text()
}

// Types the keys, and returns what the screen then says.
pub fn Game.press(edit self, keys: Str) -> Text {
  @send(keys)
  words_in(@screen())
}

// Puts one space between words, so that it doesn't matter how they were laid out.
pub fn words_in(screen: Str) -> Text { screen.words().list().join(" ") }

// Plays the open nest's solution as a player would, naming a sister only if the game asks which.
// Returns the keys that it took.
pub fn Game.type_solution(edit self) -> Text {
  var typed = ""
  for move in copy @app.attempt().puzzle.solution {
    (transfer, direction) = match move {
      :step(way) => ("", way)
      :sip(way) => ("s", way)
      :feed(way) => ("f", way)
    }

    typed.add(transfer)
    if transfer.is_empty() or @press(transfer).contains("which sister?") {
      typed.add(arrow(direction))
      _ = @press(arrow(direction))
    }
  }

  typed
}

// The screen as it's drawn after these keys are typed in a fresh game, in the nest with that
// number.
pub fn screen_after(keys: Str, nest: Size = 1) -> Text {
  var game = Game.in_nest(nest)
  game.send(keys)
  game.screen()
}
