// The list of nests: what it shows, and opening and deleting from it.
import ./testing/keystrokes { choose, escape, first_win }
import ./testing/samples { app_with, checked, drop, with_a_draft_between }
import ./testing/screens { Game, screen_after, words_in }

test "n lists the nests with your best wins, and Enter opens one" {
  expect screen_after("{first_win}n").contains("8, perfect")
  expect screen_after(each("njj\r", "n\x1b[B\x1b[B\r", "nkjjjk\r")) == screen_after("", nest: 3)
  expect screen_after("n{"j".repeat(20)}\r") == screen_after("", nest: 13)
  expect screen_after(each("njj{escape}", "nn")) == screen_after("")
}

test "the list has each nest's number, name and par, and how far you've got" {
  lines = screen_after("lh{first_win}\rhn").lines().map(line => words_in(line))
  row = each("1 The First Jar 8 10 ", "2 Mouth to Mouth 9 begun ", "13 The Last Rain 55 │")
  expect lines.any(line => line.contains(" {row}"))
}

test "a nest is as you left it when you come back" {
  expect screen_after("llnj\rhnk\ru") == screen_after("l")
  expect screen_after("llnj\rhnk\r") == screen_after("ll")
}

test "a tip or a question is left behind when another nest is opened" {
  expect screen_after("t").contains("Tip") and screen_after("tnj\r") == screen_after("", nest: 2)
  expect screen_after("hsllfnj\r", nest: 2) == screen_after("", nest: 3)
  expect screen_after("hsllfnj\rl", nest: 2) == screen_after("l", nest: 3)
  expect screen_after("llllsjtnj\r", nest: 7) == screen_after("", nest: 8)
}

test "own nests are listed after the supplied ones, and play like them" {
  var game = Game(with_a_draft_between())
  expect game.press("n").contains("13 The Last Rain 55 │ │ 14 A 1 │ │ 15 B draft │ │ 16 C 1 │")
  expect game.press("{"j".repeat(13)}\r").contains("Nest 14 of 16: A Stored ○○ Moves 0, par 1")
  expect game.press("t").contains("Tip: go right. You can win in 1 move from here.")
  expect game.press("l").contains("in a perfect 1 move! Press Enter")
  expect game.press("n").contains("14 A 1 1, perfect")
}

test "with 50 own nests the list scrolls to the last, and says that there's no room for more" {
  var game = Game(app_with(List.filled(50, checked(drop))))
  expect game.press("n{each("d", "e")}").contains("You can't have more than 50 nests of your own.")
  screen = game.press("j".repeat(70))
  expect screen.contains("63 Name 1") and not screen.contains("more than 50")
  expect game.press("e").contains("Editing nest 63")
}

test "x asks before it deletes an own nest, and any key but y only cancels" {
  var game = Game(with_a_draft_between())
  expect game.press("{choose(14)}x").contains("Delete A? Press y")
  key = each("n", "Y", "x", "j", "d", "\r", escape, "\x1b[B", "\x1b[200~y\x1b[201~")
  expect not game.press("{key}y").contains("Delete A?")
  expect game.app.page == :menu(13, none) and game.app.entries == with_a_draft_between().entries
  expect game.press("xy").contains("14 B draft │ │ 15 C 1 │") and game.app.page == :menu(13, none)
}

test "q still quits while the list asks" {
  var game = Game(with_a_draft_between())
  _ = game.press("{choose(14)}xq")
  expect game.session.has_quit() and game.app.entries.size == 16
}

test "a supplied nest can't be deleted" {
  var game = Game(with_a_draft_between())
  expect game.press("{choose(each(1, 13))}xy").contains("Only your own nests can be deleted.")
  expect game.app.entries.size == 16
}

test "the open nest stays open if another is deleted, and nest 1 opens if it's deleted itself" {
  var game = Game(with_a_draft_between())
  game.app.open(15)
  expect game.press("tnkxy{escape}").contains(each("Nest 15 of 15: C", "Tip: go right."))
  screen = game.press("nxy{escape}")
  expect screen.contains("Nest 1 of 14") and not screen.contains("Tip")
}
