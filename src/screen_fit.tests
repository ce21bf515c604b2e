// What fits on a nest's screen when that's small, or has warnings on it.
import extra/tui
import ./app { App }
import ./nests
import ./picture
import ./testing/keystrokes { first_win }
import ./testing/screens { Game, longest_warnings, words_in }
import ./wording

// What a screen of this size says.
fn words_on(size: (Int, Int), app: App, warnings: [Text] = []) -> Text {
  var game = Game(app, size, warnings)
  words_in(game.screen())
}

test "a narrow screen shows the end of a lesson, and how to go on after a win" {
  expect words_on((60, 16), Game.in_nest(2).app).contains("the receiver is full.")
  var game = Game(App(nests.all()), (40, 12))
  expect game.press(first_win).contains("Press Enter for the next nest.")
}

// You're in sight, and so is the whole message, at every width from 40 to 80.
fn expect_whole(message: Str, app: App) {
  for columns in 40..=80 {
    words = words_on((columns, 12), app)
    expect words.contains(message.replace("\n", " ")) and words.contains("@")
  }
}

test "every lesson and perfect win can be read in full, on a screen as small as 40 by 12" {
  puzzle = each(nests.all())

  // With no other nest, a win brings the ending.
  is_last = each(false, true)
  var game = Game(App(if is_last { [puzzle] } else { [puzzle, puzzle] }), (40, 12))
  expect_whole(puzzle.lesson, game.app)
  _ = game.type_solution()
  expect_whole(wording.for_win(game.app.attempt(), is_last), game.app)
}

test "warnings hide no lesson, tip, question or win, and aren't hidden by one" {
  (keys, message) = each(
    ("", "or the receiver is full."),
    ("t", "You can win in 9 moves from here."),
    ("hsllf", "Feed which sister? Press an arrow, or Esc to cancel."),
    ("hsllshjjfj", "in a perfect 9 moves! Press Enter for the next nest."),
  )

  var game = Game.in_nest(2)
  _ = game.press(keys)
  (size, warnings) = each(((80, 24), longest_warnings[..]), ((40, 12), longest_warnings[..1]))
  words = words_on(size, game.app, warnings)
  expect words.contains(message) and words.contains("@") and words.contains("q quit")
  for warning in warnings { expect words.contains(warning) }
}

test "all of each nest is on an 80 by 24 screen, even with two warnings" {
  index = each(0..nests.all().size)
  start = nests.all()[index].start
  (columns, rows) = start.burrow.size()
  var whole = tui.Frame.new((columns * 7, rows * 3))
  picture.draw(edit whole, start)
  var game = Game(Game.in_nest(index + 1).app, warnings: longest_warnings[..each(0..=2)])
  lines = game.screen().lines()
  var at = 0
  for line in whole.text().lines() {
    at += 1 + (lines[at..].find_where(shown => shown.contains(line)) else panic("cut off: {line}"))
  }

  expect at < lines.size
}
