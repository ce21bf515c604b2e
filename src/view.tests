import random
import ./layout
import ./nests
import ./puzzle { Puzzle }
import ./testing/keystrokes { arrow, choose, escape, first_win, home }
import ./testing/samples {
  app_with, checked, designed, drop, lopsided, one_way, shortcut, too_big_to_search,
}
import ./testing/screens { Game, longest_warnings, words_in }
import ./testing/searches { with_searches_cut_short }

// `nest` counts from 1.
fn screen_after(keys: Str, nest: Size = 1) -> Text {
  var game = Game.in_nest(nest)
  game.send(keys)
  game.screen()
}

fn top_row(game: Game) -> Text { layout.format(game.app.attempt().now.nest).lines()[0] }

fn top_row_after(keys: Str, nest: Size) -> Text {
  var game = Game.in_nest(nest)
  _ = game.press(keys)
  top_row(game)
}

test "the game opens on the first nest, with its lesson and the keys" {
  screen = screen_after("")
  expect screen.contains(
    each("The First Jar", "Stored ○○ ", "Moves 0, par 8", "push her", "q quit")
  )
}

test "the arrows do what h, j, k and l do" {
  expect screen_after("\x1b[B\x1b[C\x1b[A\x1b[D") == screen_after("jlkh")
  expect screen_after("jlkh").contains("Moves 4")
}

test "a refusal says why, until the next move" {
  expect screen_after("k").contains("solid earth") and screen_after("k").contains("Moves 0")
  expect not screen_after("kl").contains("solid earth")
  expect screen_after("s").contains("no sister there")
  expect screen_after("jlf").contains("You have nothing to give")
  expect screen_after("jlss").contains("She has nothing to give")
  expect screen_after("ls", nest: 5).contains("You'd swell too big")
}

test "each refusal names the right ant and the right reason" {
  (nest, solution, keys, reason) = each(
    ("- .@1 _s0", "fR", "h", "Your belly is too big"),
    (". _s2 .@1 _s0", "fR", "h", "She's full, and won't budge"),
    ("_s1 .@1 _s0", "fR", "h", "no free space behind her"),
    ("- _s1 .@1 _s0", "fR", "h", "Her belly is too big"),
    ("| #\n.@1 _s0", "fR", "k", "too heavy to take up a shaft"),
    (".@3 _B1", "fR", "s", "You can't hold any more"),
    ("_s2 .@1 . _s0", "R fR", "f", "She can't hold any more"),
  )

  var game = Game(App([Puzzle("Title", "Lesson", nest, solution)]))
  expect game.press(keys).contains(reason)
}

test "an empty follower isn't blamed when it's your own belly that stops a sip" {
  // You hold 3 of 3, with an empty sister above you and one who holds 2 on the right.
  expect screen_after("sjss", nest: 11).contains("You can't hold any more")
}

test "s and f act at once if only one sister could be meant" {
  expect top_row_after("hs", nest: 2) == ".s0 .@2 . . .s1"
  expect top_row_after("hslls", nest: 2) == ". . .s0 .@3 .s0"
}

test "they ask if several could, and Esc cancels" {
  expect screen_after("hsllf", nest: 2).contains("Feed which sister?")
  expect top_row_after("hsllfl", nest: 2) == ". . .s0 .@1 .s2"
  expect top_row_after("hsllfh", nest: 2) == ". . .s2 .@0 .s1"
  expect top_row_after("hsllf{escape}h", nest: 2) == ". . .@2 .s0 .s1"
}

test "they ask even if a space is too small for one of the two transfers" {
  (puzzle, key, refusal, row) = each(
    (Puzzle("Title", "Lesson", "_B3 =@0 .s1 _", "R"), "s", "You'd swell too big", "_B3 =@1 .s0 _"),
    (Puzzle("Title", "Lesson", "-s0 .@1 _s0", "fR"), "f", "She'd swell too big", "-s0 .@0 _s1"),
  )

  var game = Game(App([puzzle]))
  question = game.press(key)
  expect question.contains(if key == "s" { "Sip from which sister?" } else { "Feed which sister?" })
  expect top_row(game) == layout.format(puzzle.start)
  expect game.press("h").contains(refusal)
  _ = game.press("{key}l")
  expect top_row(game) == row
}

test "u undoes a move or a restart" {
  expect screen_after(each("lu", "l\x7f", "llr")) == screen_after("")
  expect screen_after("llru") == screen_after("ll")
  expect screen_after(each("ltu", "ltr", "lku", "lkr")) == screen_after("")
  expect screen_after("u").contains("nothing to undo")
}

test "a win is announced and stays put, and only then does Enter go on" {
  expect screen_after(first_win).contains(each("Stored ●● ", "a perfect 8 moves"))
  expect screen_after("lh{first_win}").contains("in 10 moves. It can be done in 8.")
  expect screen_after("{first_win}kksf") == screen_after(first_win)
  expect screen_after("{first_win}\r").contains("Mouth to Mouth")
  expect screen_after("\r") == screen_after("")
}

test "t names the next move, or says that the nest is lost" {
  expect screen_after("t").contains("Tip: go down. You can win in 8 moves from here.")
  expect screen_after("hsllshjjt", nest: 2)
    .contains("feed the sister below you. You can win in 1 move ")
  expect screen_after("llllsjt", nest: 7).contains("can't be won from here")
  expect screen_after("{first_win}t") == screen_after(first_win)
}

test "a tip that gives up says so, and doesn't call the nest lost" {
  set_time_limit(120s)
  var game = Game(App([too_big_to_search()]))
  expect game.press("t").contains("There are too many ways to go for a tip.")
}

test "n lists the nests with your best wins, and Enter opens one" {
  expect screen_after("{first_win}n").contains("8, perfect")
  expect screen_after(each("njj\r", "n\x1b[B\x1b[B\r", "nkjjjk\r")) == screen_after("", nest: 3)
  expect screen_after("n{"j".repeat(20)}\r") == screen_after("", nest: 13)
  expect screen_after(each("njj{escape}", "nn")) == screen_after("")
}

test "the list has each nest's number, name and par, and how far you've got" {
  lines = screen_after("lh{first_win}\rhn").lines().map(line => words_in(line))
  row = each("1 The First Jar 8 10 ", "2 Mouth to Mouth 9 begun ", "13 The Last Rain 55 │")
  expect lines.any(line => line.contains(" {row}"))
}

test "Enter only leaves a nest while it's won, and goes from the last to the first" {
  expect screen_after("{first_win}u\r") == screen_after("{first_win}u")
  expect screen_after("{first_win}\r").contains("Nest 2 of 13: Mouth to Mouth")

  var game = Game.in_nest(13)
  _ = game.type_solution()
  game.send("\r")
  expect game.screen() == screen_after("")
}

test "a nest is as you left it when you come back" {
  expect screen_after("llnj\rhnk\ru") == screen_after("l")
  expect screen_after("llnj\rhnk\r") == screen_after("ll")
}

test "a tip or a question is left behind when another nest is opened" {
  expect screen_after("t").contains("Tip") and screen_after("tnj\r") == screen_after("", nest: 2)
  expect screen_after("hsllfnj\r", nest: 2) == screen_after("", nest: 3)
  expect screen_after("hsllfnj\rl", nest: 2) == screen_after("l", nest: 3)
  expect screen_after("llllsjtnj\r", nest: 7) == screen_after("", nest: 8)
}

test "? shows all of the rules, and no key moves an ant meanwhile" {
  for line in wording.rules.lines() { expect screen_after("?").contains(line) }
  expect screen_after(each("?ll?", "?ll{escape}")) == screen_after("")
}

test "the whole game can be won from the keyboard, with nothing cut off at 80 by 24" {
  var game = Game(App(nests.all()))
  for puzzle in nests.all() {
    opening = game.screen()
    expect opening.contains(puzzle.title) and not opening.contains("…")
    for ant in puzzle.start.ants { expect opening.contains("{ant.drops}/{ant.caste.capacity}") }

    _ = game.type_solution()
    ending = game.screen()
    expect ending.contains("a perfect {puzzle.par()} moves") and not ending.contains("…")
    expect ending.contains("All the nests are stocked") == (puzzle.title == "The Last Rain")
    game.send("\r")
  }
}

// What a screen of this size says.
fn words_on(size: (Int, Int), app: App, warnings: [Text] = []) -> Text {
  var game = Game(app, size, warnings)
  words_in(game.screen())
}

test "a narrow screen shows the end of a lesson, and how to go on after a win" {
  expect words_on((60, 16), Game.in_nest(2).app).contains("the receiver is full.")
  var game = Game(App(nests.all()), (40, 12))
  expect game.press(first_win).contains("Press Enter for the next nest.")
}

// You're in sight, and so is the whole message, at every width from 40 to 80.
fn expect_whole(message: Str, app: App) {
  for columns in 40..=80 {
    words = words_on((columns, 12), app)
    expect words.contains(message.replace("\n", " ")) and words.contains("@")
  }
}

test "every lesson and win can be read in full, on a screen as small as 40 by 12" {
  puzzle = each(nests.all())

  // With no other nest, a win brings the ending.
  is_last = each(false, true)
  var game = Game(App(if is_last { [puzzle] } else { [puzzle, puzzle] }), (40, 12))
  expect_whole(puzzle.lesson, game.app)
  _ = game.type_solution()
  expect_whole(wording.for_win(game.app.attempt(), is_last), game.app)
}

test "warnings hide no lesson, tip, question or win, and aren't hidden by one" {
  (keys, message) = each(
    ("", "or the receiver is full."),
    ("t", "You can win in 9 moves from here."),
    ("hsllf", "Feed which sister? Press an arrow, or Esc to cancel."),
    ("hsllshjjfj", "in a perfect 9 moves! Press Enter for the next nest."),
  )

  var game = Game.in_nest(2)
  _ = game.press(keys)
  (size, warnings) = each(((80, 24), longest_warnings[..]), ((40, 12), longest_warnings[..1]))
  words = words_on(size, game.app, warnings)
  expect words.contains(message) and words.contains("@") and words.contains("q quit")
  for warning in warnings { expect words.contains(warning) }
}

test "all of each nest is on an 80 by 24 screen, even with two warnings" {
  index = each(0..nests.all().size)
  start = nests.all()[index].start
  (columns, rows) = start.burrow.size()
  var whole = tui.Frame.new((columns * 7, rows * 3))
  picture.draw(edit whole, start)
  var game = Game(Game.in_nest(index + 1).app, warnings: longest_warnings[..each(0..=2)])
  lines = game.screen().lines()
  var at = 0
  for line in whole.text().lines() {
    at += 1 + (lines[at..].find_where(shown => shown.contains(line)) else panic("cut off: {line}"))
  }

  expect at < lines.size
}

test "the nests are only all stocked once each has been won, whichever is left for last" {
  puzzles = nests.all()
  last = each(0..puzzles.size)
  var game = Game(App(puzzles))
  for turn in 1..=puzzles.size {
    index = (last + turn) % puzzles.size
    game.app.open(index)
    _ = game.type_solution()
    ending = game.screen()
    expect ending.contains("All the nests are stocked") == (turn == puzzles.size)
    expect ending.contains("Press Enter for the next nest") == (turn < puzzles.size)

    // The win still counts after this.
    game.app.restart()
  }
}

// Each thing that a tip can say, with the keys that a player would press on reading it.
const tip_keys = [
  ("go up", "", "k"),
  ("go down", "", "j"),
  ("go left", "", "h"),
  ("go right", "", "l"),
  ("sip from the sister above you", "s", "k"),
  ("sip from the sister below you", "s", "j"),
  ("sip from the sister on the left", "s", "h"),
  ("sip from the sister on the right", "s", "l"),
  ("feed the sister above you", "f", "k"),
  ("feed the sister below you", "f", "j"),
  ("feed the sister on the left", "f", "h"),
  ("feed the sister on the right", "f", "l"),
]

test "doing just what each tip says wins a nest in the moves that were promised" {
  puzzle = each(nests.all())
  var game = Game(App([puzzle]))
  for moves_left in reverse 1..=puzzle.par() {
    game.send("t")
    screen = game.screen()
    (_, transfer, direction) = tip_keys.first_where(tip => {
      screen.contains("Tip: {tip.0}. You can win in {moves_left} move")
    }) else panic("there's no such tip in {screen}")

    game.send(transfer)
    if game.screen().contains("which sister?") or transfer.is_empty() { game.send(direction) }
  }

  expect game.screen().contains("a perfect {puzzle.par()} moves")
}

test "any keys on any screen leave the nectar as it was" (choices: List<u8>, size: (u8, u8)) {
  var game = Game(App(nests.all()), (size.0 % 100, size.1 % 30))
  _ = game.screen()
  for choice in choices.first_items(60) {
    events = game.session.active_events()
    game.session.send_event(events[choice % events.size])
    _ = game.screen()
    attempt = game.app.attempt()
    expect attempt.now.nest.total_drops() == attempt.puzzle.start.total_drops()
  }
}

fn with_a_draft_between() -> App {
  app_with([checked(drop, "A"), :draft(designed(drop, "B")), checked(drop, "C")])
}

test "own nests are listed after the supplied ones, and play like them" {
  var game = Game(with_a_draft_between())
  expect game.press("n").contains("13 The Last Rain 55 │ │ 14 A 1 │ │ 15 B draft │ │ 16 C 1 │")
  expect game.press("{"j".repeat(13)}\r").contains("Nest 14 of 16: A Stored ○○ Moves 0, par 1")
  expect game.press("t").contains("Tip: go right. You can win in 1 move from here.")
  expect game.press("l").contains("in a perfect 1 move! Press Enter")
  expect game.press("n").contains("14 A 1 1, perfect")
}

test "Enter after a win skips drafts, even at the end of the list" {
  var game = Game(with_a_draft_between())
  game.app.add(:draft(designed(drop)))
  game.app.open(13)
  expect game.press("l\r").contains("Nest 16 of 17: C")
    and game.press("l\r").contains("Nest 1 of 17")
}

test "the ending needs only the supplied nests, and shows only there" {
  var game = Game(App(nests.all()[..1]))
  game.app.add(checked(drop))
  expect game.press(first_win).contains("All the nests are stocked.")
  expect game.press("\rl").contains("in a perfect 1 move! Press Enter for the next nest.")
}

// Returns the last nest as it's dug, and the screen, after these keys are typed in a new nest.
fn after_digging(keys: Str) -> (Text, Text) {
  var game = Game(app_with([]))
  screen = game.press("nd{keys}")
  (layout.format(game.app.entries[13].start()), screen)
}

test "each of the editor's keys does what it says" {
  expect after_digging("l-l=l.l|l_ll.#").0 == ".@0 - = . | _"
  expect after_digging("\x1b[B.\x1b[C.\x1b[A_\x1b[D|").0 == "|@0 _\n. ."
  expect after_digging("l.s1l.B4l.s2l.B3l.s20l.sx").0 == ".@0 .s1 .B4 .s2 .B3 .s0 ."
  expect after_digging("2jl=@kh#").0 == "# #\n# =@2"
  expect after_digging("l.s1uu").0 == ".@0 ."
}

test "an edit that's refused says why, until the next key" {
  (key, reason) = each(
    ("3", "too small for her"),
    ("-", "too small for her"),
    ("#", "can't be in solid earth"),
    ("@", "Another ant is already there"),
    ("s", "Another ant is already there"),
    ("h4", "You can't hold more than 3 drops"),
    ("hx", "There's no sister there"),
    ("l1", "There's no ant there"),
  )

  (nest, screen) = after_digging("l=B2{key}")
  expect nest == ".@0 =B2" and screen.contains(reason)
  expect not after_digging("l=B2{key}j").1.contains(reason)
}

test "Enter says why a nest can't be played, and the editor stays open" {
  var game = Game(app_with([]))
  for (keys, reason) in [
    ("nd\r", "This nest is already won."),
    ("l|s1j_\r", "An ant would slide at once."),
    ("k2\r", "This nest can't be won."),
  ] {
    screen = game.press(keys)
    expect screen.contains(reason) and screen.contains("Editing nest 14: My nest")
  }
}

test "n asks for a name, in which no key is a command" {
  (keys, name) = each(
    ("q#x hjkl u\r", "q#x hjkl u"),
    ("Cask\x7fe\r", "Case"),
    ("{"x".repeat(25)}\r", "x".repeat(20)),
    ("Caféa\r", "Cafa"),
    ("\x1b[200~Pasted\x1b[201~\r", "Pasted"),
    ("Cask{escape}", "My nest"),
    ("Cask{escape}nB\r", "B"),
    ("\rLater\r", "Later"),
    ("Cask\ru", "My nest"),
  )

  (nest, screen) = after_digging("n{keys}l.")
  expect nest == ".@0 ." and screen.contains("Editing nest 14: {name} Column 2")
  expect after_digging("nCask").1.contains("New name: Cask")
  expect after_digging("n\r").1.contains("1 to 20 printable ASCII characters. New name:")
}

test "a key that a name can't take leaves the cursor where it is" {
  var game = Game(app_with([]))
  keys = "The Great Wide Halls{arrow(:left).repeat(6)}r{"\x7f".repeat(4)}Deep"
  expect game.press("ndn{keys}\r").contains("Editing nest 14: The Great Deep Halls Column")
  expect game.press("nbc{home}éa\r").contains("Editing nest 14: abc Column")
}

fn pasted(text: Str) -> Text { "\x1b[200~{text}\x1b[201~" }

// Keys that add to a name, move in it, or cut from it. Ctrl-Y adds the last cut, and Ctrl-_ undoes.
fn naming_keys() -> List<Text> {
  letters: List<Text> = ["a", "B", " ", "~", "é", "🐜", "\x19", "\x19", "\x19", "\x1f"]
  pastes = ["", "two words", "in a long row", "é", "a\tb", "a\r\nb\n\n", "\rab\r", "\n"]
  controls = "\x01\x02\x04\x05\x06\x08\x0b\x14\x15\x17\x7f".char_list()
  sequences = "C D H F 3~ 1;5D 1;5C 3;3~ 3;5~ 127;3u 127;5u 100;3u 97;2u 233;2u".split(' ').list()
  letters
    + pastes.map(text => pasted(text))
    + controls.map(key => "{key}")
    + sequences.map(key => "\x1b[{key}")
}

// What an input with no rules holds after these keys.
fn typed_freely(keys: Str) -> Text {
  var typed = "", session = ui.Session.new((80, 24))
  session.send_keys(keys, uses_alt: false)
  _ = session.render((edit provider) => with ui.View = edit provider {
    _ = ui.text_input("any", edit typed)
  })

  typed
}

test "a name is typed as if the keys that it can't take had never been pressed" (seed: u64) {
  var rng = random.new(seed), game = Game(app_with([]))
  choices = naming_keys()
  var taken = "The Great Wide Hall"
  game.send("ndn{taken}")
  for _ in 0..60 {
    key = choices[rng.below(choices.size)]
    with_key = typed_freely(taken + key)
    if with_key.size <= 20 and with_key.bytes.all(byte => 32 <= byte <= 126) { taken += key }
    _ = game.press(key)
    expect game.app.page is :editor(editor)
      and (key, editor.new_name) == (key, some(typed_freely(taken)))
  }
}

test "the cursor can be seen without color, wherever it is" {
  (column, row) = (each(0, 5, 10), each(0, 5))
  var game = Game(app_with([]))
  game.send("nd{"l".repeat(column)}{"j".repeat(row)}")
  lines = game.screen().lines()
  expect lines[2 + row * 3].char_list()[2 + column * 7] == '╔'
  expect lines[4 + row * 3].char_list()[8 + column * 7] == '╝'
  var small = Game(game.app, (40, 12))
  expect small.screen().contains(each("╔", "╝", "q quit"))
}

test "at 80 by 24 the editor shows its whole grid, its keys, its message and two warnings" {
  var game = Game(app_with([]), warnings: longest_warnings)
  game.send("ndn{"W".repeat(20)}\r{"l".repeat(10)}jjjjj.B4-")
  screen = game.screen()
  expect screen.lines()[3].starts_with("░░ v  ") and screen.lines()[20].contains("╚▀████╝")
  expect not screen.contains("…")
    and screen.contains(
      each(longest_warnings + ["W".repeat(20), "too small for her.", "@ you", "q quit"])
    )
}

test "at 80 by 24 the editor's keys take two rows, and what a flip says takes one" {
  (picture, remark) = each(
    (lopsided, "Sisters follow differently now, so the par or progress changed. u undoes it."),
    (one_way, "Sisters follow differently now, so this nest is a draft. u undoes it."),
  )

  var game = Game(app_with([checked(picture)]), warnings: longest_warnings)
  game.send("{choose(14)}ef")
  lines = game.screen().lines().map(line => line.trim())
  expect lines[21..] == [
    remark,
    "# earth  - crack  = tunnel  . chamber  | shaft  _ store  f flip  n name  u undo",
    "←↑↓→ move  @ you  s B sister  x remove  0-4 drops  Enter check  Esc list  q quit",
  ]
}

test "Esc returns to the list with the nest chosen, and Enter there edits a draft" {
  var game = Game(app_with([]))
  expect game.press("ndl.{escape}").contains("14 My nest draft")
  expect game.press("\r").contains("Editing nest 14: My nest Column 1, row 1")
  expect game.press("u").contains("There's nothing to undo.")
}

test "with 50 own nests the list scrolls to the last, and says that there's no room for more" {
  var game = Game(app_with(List.filled(50, checked(drop))))
  expect game.press("n{each("d", "e")}").contains("You can't have more than 50 nests of your own.")
  screen = game.press("j".repeat(70))
  expect screen.contains("63 Name 1") and not screen.contains("more than 50")
  expect game.press("e").contains("Editing nest 63")
}

test "x asks before it deletes an own nest, and any key but y only cancels" {
  var game = Game(with_a_draft_between())
  expect game.press("{choose(14)}x").contains("Delete A? Press y")
  key = each("n", "Y", "x", "j", "d", "\r", escape, "\x1b[B", "\x1b[200~y\x1b[201~")
  expect not game.press("{key}y").contains("Delete A?")
  expect game.app.page == :menu(13, none) and game.app.entries == with_a_draft_between().entries
  expect game.press("xy").contains("14 B draft │ │ 15 C 1 │") and game.app.page == :menu(13, none)
}

test "q still quits while the list asks" {
  var game = Game(with_a_draft_between())
  _ = game.press("{choose(14)}xq")
  expect game.session.has_quit() and game.app.entries.size == 16
}

test "a supplied nest can't be deleted" {
  var game = Game(with_a_draft_between())
  expect game.press("{choose(each(1, 13))}xy").contains("Only your own nests can be deleted.")
  expect game.app.entries.size == 16
}

test "the open nest stays open if another is deleted, and nest 1 opens if it's deleted itself" {
  var game = Game(with_a_draft_between())
  game.app.open(15)
  expect game.press("tnkxy{escape}").contains(each("Nest 15 of 15: C", "Tip: go right."))
  screen = game.press("nxy{escape}")
  expect screen.contains("Nest 1 of 14") and not screen.contains("Tip")
}

const digging_keys = "\x1b \x1b \r \r d e e x xy n n u h j k l l # . _ | @ s B 1 2 r t f f"

test "after any keys on any screen, every nest can be restored as it is" (
  seed: u64,
  size: (u8, u8),
) {
  puzzles = [designed(drop).check()]
  var rng = random.new(seed), game = Game(App(puzzles), (size.0 % 100, size.1 % 30))
  game.app.add(checked(".@0 .s1 . _"))
  choices = digging_keys.split(' ').list()
  game.send("nj")
  for _ in 0..60 {
    _ = game.press(choices[rng.below(choices.size)])
    expect App.restore(puzzles, game.app.progress())?.entries == game.app.entries
  }
}

// How many presses of a held key need a search. Those are the ones that end differently if any
// search is cut short.
fn searches_while_holding(key: Str, start: App) -> Size {
  var game = Game(start), searches = 0
  for _ in 0..5 {
    var hurried = Game(game.app)
    with_searches_cut_short(() => { _ = hurried.press(key) })
    _ = game.press(key)
    if hurried.app != game.app { searches += 1 }
  }

  searches
}

test "wherever a key is held, it searches at most once" (seed: u64) {
  var rng = random.new(seed)
  picture = [drop, lopsided, one_way, shortcut][rng.below(4)]
  var game = Game(App([designed(picture).check()]))
  choices = digging_keys.split(' ').list()

  // It begins in the nest, or in the editor with a copy that's a draft or has been checked.
  _ = game.press(["", "ne", "ne\rne"][rng.below(3)])
  for _ in 0..rng.below(10) { _ = game.press(choices[rng.below(choices.size)]) }
  for key in Set.of(choices.filter(keys => keys.size == 1).map(keys => "{keys}")) {
    expect searches_while_holding(key, game.app) <= 1
  }
}

test "a held Enter that cancels a deletion, and then edits a draft, checks it just once" {
  var game = Game(with_a_draft_between())
  _ = game.press("{choose(15)}x")
  expect searches_while_holding("\r", game.app) == 1
}
