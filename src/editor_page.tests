// The editor's screen and keys.
import ./layout
import ./testing/keystrokes { choose, escape }
import ./testing/samples { app_with, checked, lopsided, one_way }
import ./testing/screens { Game, longest_warnings }

// Returns the last nest as it's dug, and the screen, after these keys are typed in a new nest.
fn after_digging(keys: Str) -> (Text, Text) {
  var game = Game(app_with([]))
  screen = game.press("nd{keys}")
  (layout.format(game.app.entries[13].start()), screen)
}

test "each of the editor's keys does what it says" {
  expect after_digging("l-l=l.l|l_ll.#").0 == ".@0 - = . | _"
  expect after_digging("\x1b[B.\x1b[C.\x1b[A_\x1b[D|").0 == "|@0 _\n. ."
  expect after_digging("l.s1l.B4l.s2l.B3l.s20l.sx").0 == ".@0 .s1 .B4 .s2 .B3 .s0 ."
  expect after_digging("2jl=@kh#").0 == "# #\n# =@2"
  expect after_digging("l.s1uu").0 == ".@0 ."
}

test "u leaves the cursor where it is" {
  var game = Game(app_with([]))
  expect game.press("ndl.l_ju").contains("Column 3, row 2: earth")
  expect game.press("k").contains("Column 3, row 1: earth")
  expect game.press("h").contains("Column 2, row 1: chamber")
}

test "an edit that's refused says why, until the next key" {
  (key, reason) = each(
    ("3", "too small for her"),
    ("-", "too small for her"),
    ("#", "can't be in solid earth"),
    ("@", "Another ant is already there"),
    ("s", "Another ant is already there"),
    ("h4", "You can't hold more than 3 drops"),
    ("hx", "There's no sister there"),
    ("l1", "There's no ant there"),
  )

  (nest, screen) = after_digging("l=B2{key}")
  expect nest == ".@0 =B2" and screen.contains(reason)
  expect not after_digging("l=B2{key}j").1.contains(reason)
}

test "Enter says why a nest can't be played, and the editor stays open" {
  var game = Game(app_with([]))
  for (keys, reason) in [
    ("nd\r", "This nest is already won."),
    ("l|s1j_\r", "An ant would slide at once."),
    ("k2\r", "This nest can't be won."),
  ] {
    screen = game.press(keys)
    expect screen.contains(reason) and screen.contains("Editing nest 14: My nest")
  }
}

test "a flipped draft is checked as it's now dug" {
  var game = Game(app_with([]))
  expect game.press("ndl|s1j_f\r").contains("An ant would slide at once.")
  expect game.press("h").contains("Column 1, row 2: store")
  expect game.press("k0\r").contains("This nest is already won.")
}

test "the cursor can be seen without color, wherever it is" {
  (column, row) = (each(0, 5, 10), each(0, 5))
  var game = Game(app_with([]))
  game.send("nd{"l".repeat(column)}{"j".repeat(row)}")
  lines = game.screen().lines()
  expect lines[2 + row * 3].char_list()[2 + column * 7] == '╔'
  expect lines[4 + row * 3].char_list()[8 + column * 7] == '╝'
  var small = Game(game.app, (40, 12))
  expect small.screen().contains(each("╔", "╝", "q quit"))
}

test "at 80 by 24 the editor shows its whole grid, its keys, its message and two warnings" {
  var game = Game(app_with([]), warnings: longest_warnings)
  game.send("ndn{"W".repeat(20)}\r{"l".repeat(10)}jjjjj.B4-")
  screen = game.screen()
  expect screen.lines()[3].starts_with("░░ v  ") and screen.lines()[20].contains("╚▀████╝")
  expect not screen.contains("…")
    and screen.contains(
      each(longest_warnings + ["W".repeat(20), "too small for her.", "@ you", "q quit"])
    )
}

test "at 80 by 24 the editor's keys take two rows, and what a flip says takes one" {
  (picture, remark) = each(
    (lopsided, "Sisters follow differently now, so the par or progress changed. u undoes it."),
    (one_way, "Sisters follow differently now, so this nest is a draft. u undoes it."),
  )

  var game = Game(app_with([checked(picture)]), warnings: longest_warnings)
  game.send("{choose(14)}ef")
  lines = game.screen().lines().map(line => line.trim())
  expect lines[21..] == [
    remark,
    "# earth  - crack  = tunnel  . chamber  | shaft  _ store  f flip  n name  u undo",
    "←↑↓→ move  @ you  s B sister  x remove  0-4 drops  Enter check  Esc list  q quit",
  ]
}

test "Esc returns to the list with the nest chosen, and Enter there edits a draft" {
  var game = Game(app_with([]))
  expect game.press("ndl.{escape}").contains("14 My nest draft")
  expect game.press("\r").contains("Editing nest 14: My nest Column 1, row 1")
  expect game.press("u").contains("There's nothing to undo.")
}
