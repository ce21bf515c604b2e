// A Session runs the view with no terminal.
import random
import tasks
import ./layout
import ./nest { Move }
import ./nests
import ./puzzle { Puzzle }
import ./testing/keystrokes { escape, first_win, home }
import ./testing/samples {
  app_with, checked, designed, drop, lopsided, one_way, shortcut, too_big_to_search,
}

fn render(edit session: ui.Session, edit app: App, warnings: [Text] = []) -> Text {
  session
    .render((edit provider) => with ui.View = edit provider { show(edit app, warnings) })
    .text()
}

// Returns the state and the screen after these keys are typed in a nest, which counts from 1.
fn after_typing(keys: Str, nest: Int = 1) -> (App, Text) {
  var app = App(nests.all()), session = ui.Session.new((80, 24))
  app.open(nest - 1)
  session.send_keys(keys, uses_alt: false)
  screen = render(edit session, edit app)
  (app, screen)
}

fn screen_after(keys: Str, nest: Int = 1) -> Text { after_typing(keys, nest).1 }

// Returns the top row and the screen after keys are typed in a nest that's made for the test.
fn after_typing_in(puzzle: Puzzle, keys: Str) -> (Text, Text) {
  var app = App([puzzle]), session = ui.Session.new((80, 24))
  session.send_keys(keys, uses_alt: false)
  screen = render(edit session, edit app)
  (layout.format(app.attempt().now.nest).lines()[0], screen)
}

fn top_row_after(keys: Str, nest: Int) -> Text {
  layout.format(after_typing(keys, nest).0.attempt().now.nest).lines()[0]
}

test "the game opens on the first nest, with its lesson and the keys" {
  screen = screen_after("")
  expect screen.contains(
    each("The First Jar", "Stored ○○ ", "Moves 0, par 8", "push her", "q quit")
  )
}

test "the arrows do what h, j, k and l do" {
  expect screen_after("\x1b[B\x1b[C\x1b[A\x1b[D") == screen_after("jlkh")
  expect screen_after("jlkh").contains("Moves 4")
}

test "a refusal says why, until the next move" {
  expect screen_after("k").contains("solid earth") and screen_after("k").contains("Moves 0")
  expect not screen_after("kl").contains("solid earth")
  expect screen_after("s").contains("no sister there")
  expect screen_after("jlf").contains("You have nothing to give")
  expect screen_after("jlss").contains("She has nothing to give")
  expect screen_after("ls", nest: 5).contains("You'd swell too big")
}

test "each refusal names the right ant and the right reason" {
  (nest, solution, keys, reason) = each(
    ("- .@1 _s0", "fR", "h", "Your belly is too big"),
    (". _s2 .@1 _s0", "fR", "h", "She's full, and won't budge"),
    ("_s1 .@1 _s0", "fR", "h", "no free space behind her"),
    ("- _s1 .@1 _s0", "fR", "h", "Her belly is too big"),
    ("| #\n.@1 _s0", "fR", "k", "too heavy to take up a shaft"),
    (".@3 _B1", "fR", "s", "You can't hold any more"),
    ("_s2 .@1 . _s0", "R fR", "f", "She can't hold any more"),
  )

  expect after_typing_in(Puzzle("Title", "Lesson", nest, solution), keys).1.contains(reason)
}

test "an empty follower isn't blamed when it's your own belly that stops a sip" {
  // You hold 3 of 3, with an empty sister above you and one who holds 2 on the right.
  expect screen_after("sjss", nest: 11).contains("You can't hold any more")
}

test "s and f act at once if only one sister could be meant" {
  expect top_row_after("hs", nest: 2) == ".s0 .@2 . . .s1"
  expect top_row_after("hslls", nest: 2) == ". . .s0 .@3 .s0"
}

test "they ask if several could, and Esc cancels" {
  expect screen_after("hsllf", nest: 2).contains("Feed which sister?")
  expect top_row_after("hsllfl", nest: 2) == ". . .s0 .@1 .s2"
  expect top_row_after("hsllfh", nest: 2) == ". . .s2 .@0 .s1"
  expect top_row_after("hsllf{escape}h", nest: 2) == ". . .@2 .s0 .s1"
}

test "they ask even if a space is too small for one of the two transfers" {
  (puzzle, key, refusal, row) = each(
    (Puzzle("Title", "Lesson", "_B3 =@0 .s1 _", "R"), "s", "You'd swell too big", "_B3 =@1 .s0 _"),
    (Puzzle("Title", "Lesson", "-s0 .@1 _s0", "fR"), "f", "She'd swell too big", "-s0 .@0 _s1"),
  )

  (unchanged, question) = after_typing_in(puzzle, key)
  expect question.contains(if key == "s" { "Sip from which sister?" } else { "Feed which sister?" })
  expect unchanged == layout.format(puzzle.start)
  expect after_typing_in(puzzle, "{key}h").1.contains(refusal)
  expect after_typing_in(puzzle, "{key}l").0 == row
}

test "u undoes a move or a restart" {
  expect screen_after(each("lu", "l\x7f", "llr")) == screen_after("")
  expect screen_after("llru") == screen_after("ll")
  expect screen_after(each("ltu", "ltr", "lku", "lkr")) == screen_after("")
  expect screen_after("u").contains("nothing to undo")
}

test "a win is announced and stays put, and only then does Enter go on" {
  expect screen_after(first_win).contains(each("Stored ●● ", "a perfect 8 moves"))
  expect screen_after("lh{first_win}").contains("in 10 moves. It can be done in 8.")
  expect screen_after("{first_win}kksf") == screen_after(first_win)
  expect screen_after("{first_win}\r").contains("Mouth to Mouth")
  expect screen_after("\r") == screen_after("")
}

test "t names the next move, or says that the nest is lost" {
  expect screen_after("t").contains("Tip: go down. You can win in 8 moves from here.")
  expect screen_after("hsllshjjt", nest: 2)
    .contains("feed the sister below you. You can win in 1 move ")
  expect screen_after("llllsjt", nest: 7).contains("can't be won from here")
  expect screen_after("{first_win}t") == screen_after(first_win)
}

test "a tip that gives up says so, and doesn't call the nest lost" {
  set_time_limit(120s)
  puzzle = too_big_to_search()
  expect after_typing_in(puzzle, "t").1.contains("There are too many ways to go for a tip.")
}

test "n lists the nests with your best wins, and Enter opens one" {
  expect screen_after("{first_win}n").contains("8, perfect")
  expect screen_after(each("njj\r", "n\x1b[B\x1b[B\r", "nkjjjk\r")) == screen_after("", nest: 3)
  expect screen_after("n{"j".repeat(20)}\r") == screen_after("", nest: 13)
  expect screen_after(each("njj{escape}", "nn")) == screen_after("")
}

test "the list has each nest's number, name and par, and how far you've got" {
  lines = screen_after("lh{first_win}\rhn").lines().map(line => line.words().list().join(" "))
  row = each("1 The First Jar 8 10 ", "2 Mouth to Mouth 9 begun ", "13 The Last Rain 55 │")
  expect lines.any(line => line.contains(" {row}"))
}

test "Enter only leaves a nest while it's won, and goes from the last to the first" {
  expect screen_after("{first_win}u\r") == screen_after("{first_win}u")
  expect screen_after("{first_win}\r").contains("Nest 2 of 13: Mouth to Mouth")

  var app = App(nests.all()), session = ui.Session.new((80, 24))
  app.open(12)
  for move in nests.all()[12].solution { type_move(edit session, edit app, move) }
  session.send_keys("\r")
  expect render(edit session, edit app) == screen_after("")
}

test "a nest is as you left it when you come back" {
  expect screen_after("llnj\rhnk\ru") == screen_after("l")
  expect screen_after("llnj\rhnk\r") == screen_after("ll")
}

test "a tip or a question is left behind when another nest is opened" {
  expect screen_after("t").contains("Tip") and screen_after("tnj\r") == screen_after("", nest: 2)
  expect screen_after("hsllfnj\r", nest: 2) == screen_after("", nest: 3)
  expect screen_after("hsllfnj\rl", nest: 2) == screen_after("l", nest: 3)
  expect screen_after("llllsjtnj\r", nest: 7) == screen_after("", nest: 8)
}

test "? shows all of the rules, and no key moves an ant meanwhile" {
  for line in wording.rules.lines() { expect screen_after("?").contains(line) }
  expect screen_after(each("?ll?", "?ll{escape}")) == screen_after("")
}

// Makes a move as a player would, naming a sister only if the game asks which.
fn type_move(edit session: ui.Session, edit app: App, move: Move) {
  (key, direction) = match move {
    :step(way) => ("", way)
    :sip(way) => ("s", way)
    :feed(way) => ("f", way)
  }

  session.send_keys(key)
  if render(edit session, edit app).contains("which sister?") or key.is_empty() {
    session.send_event(:key(keys_for(direction)[0], :plain))
    _ = render(edit session, edit app)
  }
}

test "the whole game can be won from the keyboard, with nothing cut off at 80 by 24" {
  var app = App(nests.all()), session = ui.Session.new((80, 24))
  for puzzle in nests.all() {
    opening = render(edit session, edit app)
    expect opening.contains(puzzle.title) and not opening.contains("…")
    for ant in puzzle.start.ants { expect opening.contains("{ant.drops}/{ant.caste.capacity}") }

    for move in puzzle.solution { type_move(edit session, edit app, move) }
    ending = render(edit session, edit app)
    expect ending.contains("a perfect {puzzle.par()} moves") and not ending.contains("…")
    expect ending.contains("All the nests are stocked") == (puzzle.title == "The Last Rain")
    session.send_keys("\r")
  }
}

// Returns what a screen of this size says, with one space between words.
fn words_on(size: (Int, Int), edit app: App, warnings: [Text] = []) -> Text {
  var session = ui.Session.new(size)
  render(edit session, edit app, warnings).words().list().join(" ")
}

test "a narrow screen shows the end of a lesson, and how to go on after a win" {
  var won = after_typing(first_win).0, second = after_typing("", nest: 2).0
  expect words_on((60, 16), edit second).contains("the receiver is full.")
  expect words_on((40, 12), edit won).contains("Press Enter for the next nest.")
}

// You're in sight, and so is the whole message, at every width from 40 to 80.
fn expect_whole(message: Str, edit app: App) {
  for columns in 40..=80 {
    words = words_on((columns, 12), edit app)
    expect words.contains(message.replace("\n", " ")) and words.contains("@")
  }
}

test "every lesson and win can be read in full, on a screen as small as 40 by 12" {
  puzzle = each(nests.all())

  // With no other nest, a win brings the ending.
  is_last = each(false, true)
  var app = App(if is_last { [puzzle] } else { [puzzle, puzzle] })
  var session = ui.Session.new((40, 12))
  expect_whole(puzzle.lesson, edit app)
  for move in puzzle.solution { type_move(edit session, edit app, move) }
  expect_whole(wording.for_win(app.attempt(), is_last), edit app)
}

// Each of these is as long as a row can be at 80 columns.
const longest_warnings: List<Text> = ["{"first ".repeat(12)}warned", "{"other ".repeat(12)}warned"]

test "warnings hide no lesson, tip, question or win, and aren't hidden by one" {
  (keys, message) = each(
    ("", "or the receiver is full."),
    ("t", "You can win in 9 moves from here."),
    ("hsllf", "Feed which sister? Press an arrow, or Esc to cancel."),
    ("hsllshjjfj", "in a perfect 9 moves! Press Enter for the next nest."),
  )

  var app = after_typing(keys, nest: 2).0
  (size, warnings) = each(((80, 24), longest_warnings[..]), ((40, 12), longest_warnings[..1]))
  words = words_on(size, edit app, warnings)
  expect words.contains(message) and words.contains("@") and words.contains("q quit")
  for warning in warnings { expect words.contains(warning) }
}

test "all of each nest is on an 80 by 24 screen, even with two warnings" {
  index = each(0..nests.all().size)
  start = nests.all()[index].start
  (columns, rows) = start.burrow.size()
  var whole = tui.Frame.new((columns * 7, rows * 3))
  picture.draw(edit whole, start)
  var app = after_typing("", nest: index + 1).0, session = ui.Session.new((80, 24))
  lines = render(edit session, edit app, longest_warnings[..each(0..=2)]).lines()
  var at = 0
  for line in whole.text().lines() {
    at += 1 + (lines[at..].find_where(shown => shown.contains(line)) else panic("cut off: {line}"))
  }

  expect at < lines.size
}

test "the nests are only all stocked once each has been won, whichever is left for last" {
  puzzles = nests.all()
  last = each(0..puzzles.size)
  var app = App(puzzles), session = ui.Session.new((80, 24))
  for turn in 1..=puzzles.size {
    index = (last + turn) % puzzles.size
    app.open(index)
    for move in puzzles[index].solution { type_move(edit session, edit app, move) }
    ending = render(edit session, edit app)
    expect ending.contains("All the nests are stocked") == (turn == puzzles.size)
    expect ending.contains("Press Enter for the next nest") == (turn < puzzles.size)

    // The win still counts after this.
    app.restart()
  }
}

// Each thing that a tip can say, with the keys that a player would press on reading it.
const tip_keys = [
  ("go up", "", "k"),
  ("go down", "", "j"),
  ("go left", "", "h"),
  ("go right", "", "l"),
  ("sip from the sister above you", "s", "k"),
  ("sip from the sister below you", "s", "j"),
  ("sip from the sister on the left", "s", "h"),
  ("sip from the sister on the right", "s", "l"),
  ("feed the sister above you", "f", "k"),
  ("feed the sister below you", "f", "j"),
  ("feed the sister on the left", "f", "h"),
  ("feed the sister on the right", "f", "l"),
]

test "doing just what each tip says wins a nest in the moves that were promised" {
  puzzle = each(nests.all())
  var app = App([puzzle]), session = ui.Session.new((80, 24))
  for moves_left in reverse 1..=puzzle.par() {
    session.send_keys("t")
    screen = render(edit session, edit app)
    (_, transfer, direction) = tip_keys.first_where(tip => {
      screen.contains("Tip: {tip.0}. You can win in {moves_left} move")
    }) else panic("there's no such tip in {screen}")

    session.send_keys(transfer)
    if render(edit session, edit app).contains("which sister?") or transfer.is_empty() {
      session.send_keys(direction)
    }
  }

  expect render(edit session, edit app).contains("a perfect {puzzle.par()} moves")
}

test "any keys on any screen leave the nectar as it was" (choices: List<u8>, size: (u8, u8)) {
  var app = App(nests.all()), session = ui.Session.new((size.0 % 100, size.1 % 30))
  _ = render(edit session, edit app)
  for choice in choices.first_items(60) {
    events = session.active_events()
    session.send_event(events[choice % events.size])
    _ = render(edit session, edit app)
    expect app.attempt().now.nest.total_drops() == app.attempt().puzzle.start.total_drops()
  }
}

// Types the keys, and returns what the screen then says, with one space between words.
fn App.press(edit self, keys: Str) -> Text {
  var session = ui.Session.new((80, 24))
  session.send_keys(keys, uses_alt: false)
  render(edit session, edit self).words().list().join(" ")
}

fn with_a_draft_between() -> App {
  app_with([checked(drop, "A"), :draft(designed(drop, "B")), checked(drop, "C")])
}

test "own nests are listed after the supplied ones, and play like them" {
  var app = with_a_draft_between()
  expect app.press("n").contains("13 The Last Rain 55 │ │ 14 A 1 │ │ 15 B draft │ │ 16 C 1 │")
  expect app.press("{"j".repeat(13)}\r").contains("Nest 14 of 16: A Stored ○○ Moves 0, par 1")
  expect app.press("t").contains("Tip: go right. You can win in 1 move from here.")
  expect app.press("l").contains("in a perfect 1 move! Press Enter")
  expect app.press("n").contains("14 A 1 1, perfect")
}

test "Enter after a win skips drafts, even at the end of the list" {
  var app = with_a_draft_between()
  app.add(:draft(designed(drop)))
  app.open(13)
  expect app.press("l\r").contains("Nest 16 of 17: C") and app.press("l\r").contains("Nest 1 of 17")
}

test "the ending needs only the supplied nests, and shows only there" {
  var app = App(nests.all()[..1])
  app.add(checked(drop))
  expect app.press(first_win).contains("All the nests are stocked.")
  expect app.press("\rl").contains("in a perfect 1 move! Press Enter for the next nest.")
}

// Returns the last nest as it's dug, and the screen, after these keys are typed in a new nest.
fn after_digging(keys: Str) -> (Text, Text) {
  var app = app_with([])
  screen = app.press("nd{keys}")
  (layout.format(app.entries[13].start()), screen)
}

test "each of the editor's keys does what it says" {
  expect after_digging("l-l=l.l|l_ll.#").0 == ".@0 - = . | _"
  expect after_digging("\x1b[B.\x1b[C.\x1b[A_\x1b[D|").0 == "|@0 _\n. ."
  expect after_digging("l.s1l.B4l.s2l.B3l.s20l.sx").0 == ".@0 .s1 .B4 .s2 .B3 .s0 ."
  expect after_digging("2jl=@kh#").0 == "# #\n# =@2"
  expect after_digging("l.s1uu").0 == ".@0 ."
}

test "an edit that's refused says why, until the next key" {
  (key, reason) = each(
    ("3", "too small for her"),
    ("-", "too small for her"),
    ("#", "can't be in solid earth"),
    ("@", "Another ant is already there"),
    ("s", "Another ant is already there"),
    ("h4", "You can't hold more than 3 drops"),
    ("hx", "There's no sister there"),
    ("l1", "There's no ant there"),
  )

  (nest, screen) = after_digging("l=B2{key}")
  expect nest == ".@0 =B2" and screen.contains(reason)
  expect not after_digging("l=B2{key}j").1.contains(reason)
}

test "Enter says why a nest can't be played, and the editor stays open" {
  var app = app_with([])
  for (keys, reason) in [
    ("nd\r", "This nest is already won."),
    ("l|s1j_\r", "An ant would slide at once."),
    ("k2\r", "This nest can't be won."),
  ] {
    screen = app.press(keys)
    expect screen.contains(reason) and screen.contains("Editing nest 14: My nest")
  }
}

test "n asks for a name, in which no key is a command" {
  (keys, name) = each(
    ("q#x hjkl u\r", "q#x hjkl u"),
    ("Cask\x7fe\r", "Case"),
    ("{"x".repeat(25)}\r", "x".repeat(20)),
    ("Caféa\r", "Cafa"),
    ("\x1b[200~Pasted\x1b[201~\r", "Pasted"),
    ("Cask{escape}", "My nest"),
    ("Cask{escape}nB\r", "B"),
    ("\rLater\r", "Later"),
    ("Cask\ru", "My nest"),
  )

  (nest, screen) = after_digging("n{keys}l.")
  expect nest == ".@0 ." and screen.contains("Editing nest 14: {name} Column 2")
  expect after_digging("nCask").1.contains("New name: Cask")
  expect after_digging("n\r").1.contains("1 to 20 printable ASCII characters. New name:")
}

const left = "\x1b[D"

test "a key that a name can't take leaves the cursor where it is" {
  var app = app_with([])
  keys = "The Great Wide Halls{left.repeat(6)}r{"\x7f".repeat(4)}Deep"
  expect app.press("ndn{keys}\r").contains("Editing nest 14: The Great Deep Halls Column")
  expect app.press("nbc{home}éa\r").contains("Editing nest 14: abc Column")
}

fn pasted(text: Str) -> Text { "\x1b[200~{text}\x1b[201~" }

// Keys that add to a name, move in it, or cut from it. Ctrl-Y adds the last cut, and Ctrl-_ undoes.
fn naming_keys() -> List<Text> {
  letters: List<Text> = ["a", "B", " ", "~", "é", "🐜", "\x19", "\x19", "\x19", "\x1f"]
  pastes = ["", "two words", "in a long row", "é", "a\tb", "a\r\nb\n\n", "\rab\r", "\n"]
  controls = "\x01\x02\x04\x05\x06\x08\x0b\x14\x15\x17\x7f".char_list()
  sequences = "C D H F 3~ 1;5D 1;5C 3;3~ 3;5~ 127;3u 127;5u 100;3u 97;2u 233;2u".split(' ').list()
  letters
    + pastes.map(text => pasted(text))
    + controls.map(key => "{key}")
    + sequences.map(key => "\x1b[{key}")
}

// What an input with no rules holds after these keys.
fn typed_freely(keys: Str) -> Text {
  var typed = "", session = ui.Session.new((80, 24))
  session.send_keys(keys, uses_alt: false)
  _ = session.render((edit provider) => with ui.View = edit provider {
    _ = ui.text_input("any", edit typed)
  })

  typed
}

test "a name is typed as if the keys that it can't take had never been pressed" (seed: u64) {
  var rng = random.new(seed), app = app_with([]), session = ui.Session.new((80, 24))
  choices = naming_keys()
  var taken = "The Great Wide Hall"
  session.send_keys("ndn{taken}")
  for _ in 0..60 {
    key = choices[rng.below(choices.size)]
    with_key = typed_freely(taken + key)
    if with_key.size <= 20 and with_key.bytes.all(byte => 32 <= byte <= 126) { taken += key }
    session.send_keys(key, uses_alt: false)
    _ = render(edit session, edit app)
    expect app.page is :editor(editor)
      and (key, editor.new_name) == (key, some(typed_freely(taken)))
  }
}

test "the cursor can be seen without color, wherever it is" {
  (column, row) = (each(0, 5, 10), each(0, 5))
  var app = app_with([]), session = ui.Session.new((80, 24))
  session.send_keys("nd{"l".repeat(column)}{"j".repeat(row)}")
  lines = render(edit session, edit app).lines()
  expect lines[2 + row * 3].char_list()[2 + column * 7] == '╔'
  expect lines[4 + row * 3].char_list()[8 + column * 7] == '╝'
  expect words_on((40, 12), edit app).contains(each("╔", "╝", "q quit"))
}

test "at 80 by 24 the editor shows its whole grid, its keys, its message and two warnings" {
  var app = app_with([]), session = ui.Session.new((80, 24))
  session.send_keys("ndn{"W".repeat(20)}\r{"l".repeat(10)}jjjjj.B4-")
  screen = render(edit session, edit app, longest_warnings)
  expect screen.lines()[3].starts_with("░░ v  ") and screen.lines()[20].contains("╚▀████╝")
  expect not screen.contains("…")
    and screen.contains(
      each(longest_warnings + ["W".repeat(20), "too small for her.", "@ you", "q quit"])
    )
}

test "at 80 by 24 the editor's keys take two rows, and what a flip says takes one" {
  (picture, remark) = each(
    (lopsided, "Sisters follow differently now, so the par or progress changed. u undoes it."),
    (one_way, "Sisters follow differently now, so this nest is a draft. u undoes it."),
  )

  var app = app_with([checked(picture)]), session = ui.Session.new((80, 24))
  session.send_keys("n{"j".repeat(13)}ef")
  lines = render(edit session, edit app, longest_warnings).lines().map(line => line.trim())
  expect lines[21..] == [
    remark,
    "# earth  - crack  = tunnel  . chamber  | shaft  _ store  f flip  n name  u undo",
    "←↑↓→ move  @ you  s B sister  x remove  0-4 drops  Enter check  Esc list  q quit",
  ]
}

test "Esc returns to the list with the nest chosen, and Enter there edits a draft" {
  var app = app_with([])
  expect app.press("ndl.{escape}").contains("14 My nest draft")
  expect app.press("\r").contains("Editing nest 14: My nest Column 1, row 1")
  expect app.press("u").contains("There's nothing to undo.")
}

test "with 50 own nests the list scrolls to the last, and says that there's no room for more" {
  var app = app_with(List.filled(50, checked(drop)))
  expect app.press("n{each("d", "e")}").contains("You can't have more than 50 nests of your own.")
  screen = app.press("j".repeat(70))
  expect screen.contains("63 Name 1") and not screen.contains("more than 50")
  expect app.press("e").contains("Editing nest 63")
}

test "x asks before it deletes an own nest, and any key but y only cancels" {
  var app = with_a_draft_between()
  expect app.press("n{"j".repeat(13)}x").contains("Delete A? Press y")
  key = each("n", "Y", "x", "j", "d", "\r", escape, "\x1b[B", "\x1b[200~y\x1b[201~")
  expect not app.press("{key}y").contains("Delete A?")
  expect app.page == :menu(13, none) and app.entries == with_a_draft_between().entries
  expect app.press("xy").contains("14 B draft │ │ 15 C 1 │") and app.page == :menu(13, none)
}

test "q still quits while the list asks" {
  var app = with_a_draft_between(), session = ui.Session.new((80, 24))
  session.send_keys("n{"j".repeat(13)}xq")
  _ = render(edit session, edit app)
  expect session.has_quit() and app.entries.size == 16
}

test "a supplied nest can't be deleted" {
  var app = with_a_draft_between()
  expect app.press("n{"j".repeat(each(0, 12))}xy").contains("Only your own nests can be deleted.")
  expect app.entries.size == 16
}

test "the open nest stays open if another is deleted, and nest 1 opens if it's deleted itself" {
  var app = with_a_draft_between()
  app.open(15)
  expect app.press("tnkxy{escape}").contains(each("Nest 15 of 15: C", "Tip: go right."))
  screen = app.press("nxy{escape}")
  expect screen.contains("Nest 1 of 14") and not screen.contains("Tip")
}

const digging_keys = "\x1b \x1b \r \r d e e x xy n n u h j k l l # . _ | @ s B 1 2 r t f f"

test "after any keys on any screen, every nest can be restored as it is" (
  seed: u64,
  size: (u8, u8),
) {
  var rng = random.new(seed), app = App([checked(drop).attempt().puzzle.value])
  puzzles = [app.attempt().puzzle.value]
  app.add(checked(".@0 .s1 . _"))
  var session = ui.Session.new((size.0 % 100, size.1 % 30))
  choices = digging_keys.split(' ').list()
  session.send_keys("nj")
  for _ in 0..60 {
    session.send_keys(choices[rng.below(choices.size)], uses_alt: false)
    _ = render(edit session, edit app)
    expect App.restore(puzzles, app.progress())?.entries == app.entries
  }
}

// As `press`, but any search is cut short, so a key that needs one doesn't do what it would have.
fn App.press_without_searching(edit self, keys: Str) {
  _ = tasks.race(
    () => {
      _ = tasks.sleep(1h)
      _ = @press(keys)
    },
    () => {},
  )
}

// How many presses of a held key need a search.
fn searches_while_holding(key: Str, start: App) -> Size {
  var app = copy start, searches = 0
  for _ in 0..5 {
    var hurried = copy app
    hurried.press_without_searching(key)
    _ = app.press(key)
    if hurried != app { searches += 1 }
  }

  searches
}

test "wherever a key is held, it searches at most once" (seed: u64) {
  var rng = random.new(seed)
  picture = [drop, lopsided, one_way, shortcut][rng.below(4)]
  var app = App([checked(picture).attempt().puzzle.value])
  choices = digging_keys.split(' ').list()

  // It begins in the nest, or in the editor with a copy that's a draft or has been checked.
  _ = app.press(["", "ne", "ne\rne"][rng.below(3)])
  for _ in 0..rng.below(10) { _ = app.press(choices[rng.below(choices.size)]) }
  for key in Set.of(choices.filter(keys => keys.size == 1).map(keys => "{keys}")) {
    expect searches_while_holding(key, app) <= 1
  }
}

test "a held Enter that cancels a deletion, and then edits a draft, checks it just once" {
  var app = with_a_draft_between()
  _ = app.press("n{"j".repeat(14)}x")
  expect searches_while_holding("\r", app) == 1
}
