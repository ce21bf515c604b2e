// Typing a nest's name in the editor.
import random
import ./layout
import ./testing/keystrokes { arrow, escape, home }
import ./testing/samples { app_with }
import ./testing/screens { Game }

test "n asks for a name, in which no key is a command" {
  (keys, name) = each(
    ("q#x hjkl u\r", "q#x hjkl u"),
    ("Cask\x7fe\r", "Case"),
    ("{"x".repeat(25)}\r", "x".repeat(20)),
    ("Caféa\r", "Cafa"),
    ("\x1b[200~Pasted\x1b[201~\r", "Pasted"),
    ("Cask{escape}", "My nest"),
    ("Cask{escape}nB\r", "B"),
    ("\rLater\r", "Later"),
    ("Cask\ru", "My nest"),
  )

  var game = Game(app_with([]))
  expect game.press("ndn{keys}l.").contains("Editing nest 14: {name} Column 2")
  expect layout.format(game.app.entries[13].start()) == ".@0 ."
}

test "the prompt shows what has been typed, and gives the rule if that's nothing" {
  (keys, prompt) =
    each(("Cask", "New name: Cask"), ("\r", "1 to 20 printable ASCII characters. New name:"))

  var game = Game(app_with([]))
  expect game.press("ndn{keys}").contains(prompt)
}

test "a key that a name can't take leaves the cursor where it is" {
  var game = Game(app_with([]))
  keys = "The Great Wide Halls{arrow(:left).repeat(6)}r{"\x7f".repeat(4)}Deep"
  expect game.press("ndn{keys}\r").contains("Editing nest 14: The Great Deep Halls Column")
  expect game.press("nbc{home}éa\r").contains("Editing nest 14: abc Column")
}

test "Ctrl-Y adds the last cut again, as long as that fits" {
  var game = Game(app_with([]))
  (ctrl_u, ctrl_y) = ("\x15", "\x19")
  expect game.press("ndnDeep Hall{ctrl_u}{ctrl_y.repeat(3)}!\r")
    .contains("Editing nest 14: Deep HallDeep Hall! Column")
}

fn pasted(text: Str) -> Text { "\x1b[200~{text}\x1b[201~" }

// Keys that add to a name, move in it, or cut from it. Ctrl-Y adds the last cut, and Ctrl-_ undoes.
fn naming_keys() -> List<Text> {
  letters: List<Text> = ["a", "B", " ", "~", "é", "🐜", "\x19", "\x19", "\x19", "\x1f"]
  pastes = ["", "two words", "in a long row", "é", "a\tb", "a\r\nb\n\n", "\rab\r", "\n"]
  controls = "\x01\x02\x04\x05\x06\x08\x0b\x14\x15\x17\x7f".char_list()
  sequences = "C D H F 3~ 1;5D 1;5C 3;3~ 3;5~ 127;3u 127;5u 100;3u 97;2u 233;2u".split(' ').list()
  letters
    + pastes.map(text => pasted(text))
    + controls.map(key => "{key}")
    + sequences.map(key => "\x1b[{key}")
}

// What an input with no rules holds after these keys.
fn typed_freely(keys: Str) -> Text {
  var typed = "", session = ui.Session.new((80, 24))
  session.send_keys(keys, uses_alt: false)
  _ = session.render((edit provider) => with ui.View = edit provider {
    _ = ui.text_input("any", edit typed)
  })

  typed
}

test "a name is typed as if the keys that it can't take had never been pressed" (seed: u64) {
  var rng = random.new(seed), game = Game(app_with([]))
  choices = naming_keys()
  var taken = "The Great Wide Hall"
  game.send("ndn{taken}")
  for _ in 0..60 {
    key = choices[rng.below(choices.size)]
    with_key = typed_freely(taken + key)
    if with_key.size <= 20 and with_key.bytes.all(byte => 32 <= byte <= 126) { taken += key }
    _ = game.press(key)
    expect game.app.page is :editor(editor)
      and (key, editor.new_name) == (key, some(typed_freely(taken)))
  }
}
