import random
import ./attempt { Action }
import ./model { all_moves }
import ./nests

// Wanders, follows solutions, undoes and restarts, mostly in the first few nests.
fn after_random_play(seed: u64) -> App {
  var rng = random.new(seed), app = App(nests.all())
  for _ in 0..rng.below(60) {
    match rng.below(8) {
      0 => app.open(rng.below(1 + rng.below(app.attempts.size)))
      1 => app.restart()
      2 => for _ in 0..rng.below(12) { app.undo() }
      3 => for move in copy app.attempt().puzzle.solution { app.play(move) }
      else => app.play(all_moves[rng.below(all_moves.size)])
    }
  }

  app
}

test "any play is restored as it was, with each nest's undo history and best win" (seed: u64) {
  app = after_random_play(seed)
  restored = App.restore(nests.all(), app.progress()) else panic("it was refused")
  expect restored.current == app.current and restored.attempts == app.attempts
}

fn first_nest_with(history: [Action], best_win: List<Move>?) -> App? {
  var progress = App(nests.all()).progress()
  progress.nests[0] = NestProgress { history, best_win }
  App.restore(nests.all(), progress)
}

fn played(moves: [Move]) -> List<Action> { moves.map(move => Action.play(move)) }

test "a history or a best win that play couldn't have left is refused" {
  win = nests.all()[0].solution
  detour: List<Move> = [:step(:right), :step(:left)]
  expect first_nest_with(played(detour + win), win) is not none

  // A step into the earth, a restart of the start, and a move after a win.
  expect first_nest_with([:play(:step(:up))], none) is none
  expect first_nest_with([:restart], none) is none
  expect first_nest_with(played(win + [:step(:up)]), win) is none

  // A best win that doesn't win, goes on after winning, or is slower than one in the history.
  expect first_nest_with([], copy win[..each(0..win.size)]) is none
  expect first_nest_with([], win + [:step(:up)]) is none
  expect first_nest_with(played(win), detour + win) is none
  expect first_nest_with(played(win) + [:restart], none) is none
}

test "progress for other nests is refused" {
  puzzles = nests.all()
  fresh = App(puzzles).progress()
  expect App.restore(puzzles, Progress { ..fresh, current: puzzles.size }) is none
  expect App.restore(puzzles[1..], fresh) is none
  expect App.restore(puzzles, App(puzzles[1..]).progress()) is none
}
