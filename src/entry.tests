import random
import ./app { App }
import ./attempt { Action }
import ./layout
import ./nests
import ./testing/model { flipped_words, read_model }
import ./testing/samples {
  app_with, checked, designed, lopsided, lucky, one_way, random_entry, shortcut, too_big_to_search,
}

const up = Action.play(:step(:up))
const down = Action.play(:step(:down))
const left = Action.play(:step(:left))
const right = Action.play(:step(:right))

fn played(picture: Str, actions: [Action]) -> Entry {
  var entry = checked(picture)
  for action in actions {
    match action {
      :play(move) => entry.attempt().play(move)
      :restart => entry.attempt().restart()
    }
  }

  entry
}

test "a draft is flipped, and stays a draft" {
  expect Entry.draft(designed(".@0 .s1 . _")).flipped() == :draft(designed("_ . .s1 .@0"))
}

test "a flip keeps the par, the best win, the position and the history, mirrored" {
  before = played(".@0 .s1 . _", [right, right, :restart, right, left])
  expect before.flipped() == played("_ . .s1 .@0", [left, left, :restart, left, right])
}

test "each supplied nest keeps its par when it's flipped, and a best win that was undone" {
  puzzle = each(nests.all())
  var entry = checked(layout.format(puzzle.start))
  for move in puzzle.solution { entry.attempt().play(move) }
  while entry.attempt().undo() {}
  image = entry.flipped()
  expect image.attempt().puzzle.par() == puzzle.par() and image.attempt().history.is_empty()
  expect image.attempt().fewest_moves() == puzzle.par()
}

test "the par of a flipped nest is its own shortest win" {
  // In the last of these, the old solution still wins.
  (picture, pars) = each((lopsided, (2, 3)), ("_ .@3 #\n.s0 -B0 .B0", (3, 3)), (shortcut, (3, 2)))

  entry = checked(picture)
  expect (entry.attempt().puzzle.par(), entry.flipped().attempt().puzzle.par()) == pars
  expect entry.flipped().flipped() == entry
}

test "a flipped nest that can't be won is a draft" {
  expect played(one_way, [up]).flipped() == :draft(designed(one_way).flipped())
}

test "a move that can't be mirrored is dropped as far as the next restart, and so is its win" {
  feed = Action.play(:feed(:right))
  before = played(lopsided, [up, feed, :restart, up, feed])
  expect before.flipped().progress() == NestProgress { history: [up, :restart, up], best_win: none }
}

test "a slower win that can be mirrored becomes the best" {
  slow = [up, down, :play(:feed(:up))]
  before = played(lopsided, slow + [:restart, up, :play(:feed(:right))])
  expect before.attempt().fewest_moves() == 2 and before.flipped().attempt().fewest_moves() == 3
}

test "a flip doesn't win a nest for the player" {
  before = played(lucky, [up, :play(:feed(:down))])
  expect before.flipped().progress() == NestProgress { history: [up], best_win: none }
}

test "if the search gives up, a nest keeps its par as long as the mirrored solution wins" {
  set_time_limit(120s)
  puzzle = too_big_to_search()
  expect Entry.playable(Attempt(puzzle)).flipped().attempt().puzzle.par() == puzzle.par()
}

// Whether the model, in the flipped nest, shows the mirror image after each of these actions.
fn can_be_mirrored(picture: Str, actions: [Action]) -> Bool {
  start = (read_model(picture), read_model(flipped_words(picture)))
  var models = copy start
  for action in actions {
    models = match action {
      :play(move) => (
        models.0.after(move) else panic("the model refuses a move"),
        models.1.after(mirror.of_move(move)) else return false,
      )
      :restart => start
    }

    if models.1.picture() != flipped_words(models.0.picture()) { return false }
  }

  true
}

test "a flip of any nest can be restored, and keeps all that the model can mirror" (seed: u64) {
  var rng = random.new(seed)
  for _ in 0..10 {
    entry = random_entry(edit rng)
    app = app_with([entry.flipped()])
    expect App.restore(nests.all(), app.progress())?.entries == app.entries

    before = entry.attempt()
    picture = layout.format(entry.start())
    is_win_kept = before.best_win is some(moves)
      and can_be_mirrored(picture, moves.map(move => Action.play(move)))
    :playable(after) = app.entries[13] else {
      expect not is_win_kept
      continue
    }

    if is_win_kept { expect after.fewest_moves() == before.fewest_moves() }
    if can_be_mirrored(picture, before.history) {
      expect after.history.size == before.history.size and after.now.moves == before.now.moves
      expect layout.format(after.now.nest) == flipped_words(layout.format(before.now.nest))
    }
  }
}
