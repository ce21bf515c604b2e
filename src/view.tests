// Playing a nest from the keyboard. The list, the editor and small screens have files of their own.
import random
import ./layout
import ./nests
import ./puzzle { Puzzle }
import ./testing/keystrokes { assorted_keys, escape, first_win }
import ./testing/samples {
  aqueduct, checked, designed, drop, too_big_to_search, with_a_draft_between,
}
import ./testing/screens { Game, screen_after }

fn top_row(game: Game) -> Text { layout.format(game.app.attempt().now.nest).lines()[0] }

fn top_row_after(keys: Str, nest: Size) -> Text {
  var game = Game.in_nest(nest)
  _ = game.press(keys)
  top_row(game)
}

test "the game opens on the first nest, with its lesson and the keys" {
  screen = screen_after("")
  expect screen.contains(
    each("The First Jar", "Stored ○○ ", "Moves 0, par 8", "push her", "q quit")
  )
}

test "the arrows do what h, j, k and l do" {
  expect screen_after("\x1b[B\x1b[C\x1b[A\x1b[D") == screen_after("jlkh")
  expect screen_after("jlkh").contains("Moves 4")
}

test "a refusal says why, until the next move" {
  expect screen_after("k").contains("solid earth") and screen_after("k").contains("Moves 0")
  expect not screen_after("kl").contains("solid earth")
  expect screen_after("s").contains("no sister there")
  expect screen_after("jlf").contains("You have nothing to give")
  expect screen_after("jlss").contains("She has nothing to give")
  expect screen_after("ls", nest: 5).contains("You'd swell too big")
}

test "each refusal names the right ant and the right reason" {
  (nest, solution, keys, reason) = each(
    ("- .@1 _s0", "fR", "h", "Your belly is too big"),
    (". _s2 .@1 _s0", "fR", "h", "She's full, and won't budge"),
    ("_s1 .@1 _s0", "fR", "h", "no free space behind her"),
    ("- _s1 .@1 _s0", "fR", "h", "Her belly is too big"),
    ("| #\n.@1 _s0", "fR", "k", "too heavy to take up a shaft"),
    (".@3 _B1", "fR", "s", "You can't hold any more"),
    ("_s2 .@1 . _s0", "R fR", "f", "She can't hold any more"),
  )

  var game = Game(App([Puzzle("Title", "Lesson", nest, solution)]))
  expect game.press(keys).contains(reason)
}

test "an empty follower isn't blamed when it's your own belly that stops a sip" {
  // You hold 3 of 3, with an empty sister above you and one who holds 2 on the right.
  expect screen_after("sjss", nest: 11).contains("You can't hold any more")
}

test "s and f act at once if only one sister could be meant" {
  expect top_row_after("hs", nest: 2) == ".s0 .@2 . . .s1"
  expect top_row_after("hslls", nest: 2) == ". . .s0 .@3 .s0"
}

test "they ask if several could, and Esc cancels" {
  expect screen_after("hsllf", nest: 2).contains("Feed which sister?")
  expect top_row_after("hsllfl", nest: 2) == ". . .s0 .@1 .s2"
  expect top_row_after("hsllfh", nest: 2) == ". . .s2 .@0 .s1"
  expect top_row_after("hsllf{escape}h", nest: 2) == ". . .@2 .s0 .s1"
}

test "they ask even if a space is too small for one of the two transfers" {
  (puzzle, key, refusal, row) = each(
    (Puzzle("Title", "Lesson", "_B3 =@0 .s1 _", "R"), "s", "You'd swell too big", "_B3 =@1 .s0 _"),
    (Puzzle("Title", "Lesson", "-s0 .@1 _s0", "fR"), "f", "She'd swell too big", "-s0 .@0 _s1"),
  )

  var game = Game(App([puzzle]))
  question = game.press(key)
  expect question.contains(if key == "s" { "Sip from which sister?" } else { "Feed which sister?" })
  expect top_row(game) == layout.format(puzzle.start)
  expect game.press("h").contains(refusal)
  _ = game.press("{key}l")
  expect top_row(game) == row
}

test "u undoes a move or a restart" {
  expect screen_after(each("lu", "l\x7f", "llr")) == screen_after("")
  expect screen_after("llru") == screen_after("ll")
  expect screen_after(each("ltu", "ltr", "lku", "lkr")) == screen_after("")
  expect screen_after("u").contains("nothing to undo")
}

test "a win is announced and stays put, and only then does Enter go on" {
  expect screen_after(first_win).contains(each("Stored ●● ", "a perfect 8 moves"))
  expect screen_after("lh{first_win}").contains("in 10 moves. It can be done in 8.")
  expect screen_after("{first_win}kksf") == screen_after(first_win)
  expect screen_after("{first_win}\r").contains("Mouth to Mouth")
  expect screen_after("\r") == screen_after("")
}

test "t names the next move, or says that the nest is lost" {
  expect screen_after("t").contains("Tip: go down. You can win in 8 moves from here.")
  expect screen_after("hsllshjjt", nest: 2)
    .contains("feed the sister below you. You can win in 1 move ")
  expect screen_after("llllsjt", nest: 7).contains("can't be won from here")
  expect screen_after("{first_win}t") == screen_after(first_win)
}

test "a tip that gives up says so, and doesn't call the nest lost" {
  set_time_limit(120s)
  var game = Game(App([too_big_to_search()]))
  expect game.press("t").contains("There are too many ways to go for a tip.")
}

test "Enter only leaves a nest while it's won, and goes from the last to the first" {
  expect screen_after("{first_win}u\r") == screen_after("{first_win}u")
  expect screen_after("{first_win}\r").contains("Nest 2 of 13: Mouth to Mouth")

  var game = Game.in_nest(13)
  _ = game.type_solution()
  game.send("\r")
  expect game.screen() == screen_after("")
}

test "Enter after a win skips drafts, even at the end of the list" {
  var game = Game(with_a_draft_between())
  game.app.add(:draft(designed(drop)))
  game.app.open(13)
  expect game.press("l\r").contains("Nest 16 of 17: C")
    and game.press("l\r").contains("Nest 1 of 17")
}

test "? shows all of the rules, and no key moves an ant meanwhile" {
  for line in wording.rules.lines() { expect screen_after("?").contains(line) }
  expect screen_after(each("?ll?", "?ll{escape}")) == screen_after("")
}

test "the whole game can be won from the keyboard, with nothing cut off at 80 by 24" {
  var game = Game(App(nests.all()))
  for puzzle in nests.all() {
    opening = game.screen()
    expect opening.contains(puzzle.title) and not opening.contains("…")
    for ant in puzzle.start.ants { expect opening.contains("{ant.drops}/{ant.caste.capacity}") }

    _ = game.type_solution()
    ending = game.screen()
    expect ending.contains("a perfect {puzzle.par()} moves") and not ending.contains("…")
    expect ending.contains("All the nests are stocked") == (puzzle.title == "The Last Rain")
    game.send("\r")
  }
}

test "the nests are only all stocked once each has been won, whichever is left for last" {
  puzzles = nests.all()
  last = each(0..puzzles.size)
  var game = Game(App(puzzles))
  for turn in 1..=puzzles.size {
    index = (last + turn) % puzzles.size
    game.app.open(index)
    _ = game.type_solution()
    ending = game.screen()
    expect ending.contains("All the nests are stocked") == (turn == puzzles.size)
    expect ending.contains("Press Enter for the next nest") == (turn < puzzles.size)

    // The win still counts after this.
    game.app.restart()
  }
}

test "the ending needs only the supplied nests, and shows only there" {
  var game = Game(App(nests.all()[..1]))
  game.app.add(checked(drop))
  expect game.press(first_win).contains("All the nests are stocked.")
  expect game.press("\rl").contains("in a perfect 1 move! Press Enter for the next nest.")
}

// Each thing that a tip can say, with the keys that a player would press on reading it.
const tip_keys = [
  ("go up", "", "k"),
  ("go down", "", "j"),
  ("go left", "", "h"),
  ("go right", "", "l"),
  ("sip from the sister above you", "s", "k"),
  ("sip from the sister below you", "s", "j"),
  ("sip from the sister on the left", "s", "h"),
  ("sip from the sister on the right", "s", "l"),
  ("feed the sister above you", "f", "k"),
  ("feed the sister below you", "f", "j"),
  ("feed the sister on the left", "f", "h"),
  ("feed the sister on the right", "f", "l"),
]

test "doing just what each tip says wins a nest in the moves that were promised" {
  puzzle = each(nests.all())
  var game = Game(App([puzzle]))
  for moves_left in reverse 1..=puzzle.par() {
    game.send("t")
    screen = game.screen()
    (_, transfer, direction) = tip_keys.first_where(tip => {
      screen.contains("Tip: {tip.0}. You can win in {moves_left} move")
    }) else panic("there's no such tip in {screen}")

    game.send(transfer)
    if game.screen().contains("which sister?") or transfer.is_empty() { game.send(direction) }
  }

  expect game.screen().contains("a perfect {puzzle.par()} moves")
}

test "any keys on any screen leave the nectar as it was" (choices: List<u8>, size: (u8, u8)) {
  var game = Game(App(nests.all()), (size.0 % 100, size.1 % 30))
  _ = game.screen()
  for choice in choices.first_items(60) {
    events = game.session.active_events()
    game.session.send_event(events[choice % events.size])
    _ = game.screen()
    attempt = game.app.attempt()
    expect attempt.now.nest.total_drops() == attempt.puzzle.start.total_drops()
  }
}

test "after any keys on any screen, every nest can be restored as it is" (
  seed: u64,
  size: (u8, u8),
) {
  puzzles = [designed(drop).check()]
  var rng = random.new(seed), game = Game(App(puzzles), (size.0 % 100, size.1 % 30))
  game.app.add(checked(aqueduct))
  choices = assorted_keys()
  game.send("nj")
  for _ in 0..60 {
    _ = game.press(choices[rng.below(choices.size)])
    expect App.restore(puzzles, game.app.progress())?.entries == game.app.entries
  }
}
