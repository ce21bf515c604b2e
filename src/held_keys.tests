// A key that's held down repeats, and mustn't start a long search each time.
import random
import ./app { App }
import ./testing/keystrokes { assorted_keys, choose }
import ./testing/samples { designed, drop, lopsided, one_way, shortcut, with_a_draft_between }
import ./testing/screens { Game }
import ./testing/searches { with_searches_cut_short }

// How many presses of a held key need a search. Those are the ones that end differently if any
// search is cut short.
fn searches_while_holding(key: Str, start: App) -> Size {
  var game = Game(start), searches = 0
  for _ in 0..5 {
    var hurried = Game(game.app)
    with_searches_cut_short(() => { _ = hurried.press(key) })
    _ = game.press(key)
    if hurried.app != game.app { searches += 1 }
  }

  searches
}

test "wherever a key is held, it searches at most once" (seed: u64) {
  var rng = random.new(seed)
  picture = [drop, lopsided, one_way, shortcut][rng.below(4)]
  var game = Game(App([designed(picture).check()]))
  choices = assorted_keys()

  // It begins in the nest, or in the editor with a copy that's a draft or has been checked.
  _ = game.press(["", "ne", "ne\rne"][rng.below(3)])
  for _ in 0..rng.below(10) { _ = game.press(choices[rng.below(choices.size)]) }
  for key in Set.of(choices.filter(keys => keys.size == 1)) {
    expect searches_while_holding(key, game.app) <= 1
  }
}

test "a held Enter that cancels a deletion, and then edits a draft, checks it just once" {
  var game = Game(with_a_draft_between())
  _ = game.press("{choose(15)}x")
  expect searches_while_holding("\r", game.app) == 1
}
