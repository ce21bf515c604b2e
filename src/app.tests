import random
import ./attempt { Action }
import ./burrow { Burrow, Spot }
import ./nests
import ./progress { OwnNest }
import ./testing/model { all_moves }
import ./testing/samples { app_with, checked, designed, drop }

// Wanders, follows solutions, undoes and restarts, mostly in the first few nests and the own ones.
fn after_random_play(seed: u64) -> App {
  var rng = random.new(seed)
  var app = app_with([checked(drop), :draft(designed(".@1")), checked(".s1 .@0 _B0\n. . .")])
  for _ in 0..rng.below(60) {
    match rng.below(9) {
      0 => app.open(rng.below(1 + rng.below(app.supplied)))
      8 => app.open(if rng.below(2) == 0 { 13 } else { 15 })
      1 => app.restart()
      2 => for _ in 0..rng.below(12) { app.undo() }
      3 => for move in copy app.attempt().puzzle.solution { app.play(move) }
      else => app.play(all_moves[rng.below(all_moves.size)])
    }
  }

  app
}

test "any play is restored as it was, with each nest's undo history and best win" (seed: u64) {
  app = after_random_play(seed)
  restored = App.restore(nests.all(), app.progress()) else panic("it was refused")
  expect restored.current == app.current and restored.entries == app.entries
}

fn first_nest_with(history: [Action], best_win: List<Move>?) -> App? {
  var progress = App(nests.all()).progress()
  progress.nests[0] = NestProgress { history, best_win }
  App.restore(nests.all(), progress)
}

fn played(moves: [Move]) -> List<Action> { moves.map(move => Action.play(move)) }

test "a history or a best win that play couldn't have left is refused" {
  win = nests.all()[0].solution
  detour: List<Move> = [:step(:right), :step(:left)]
  expect first_nest_with(played(detour + win), win) is not none

  // A step into the earth, a restart of the start, and a move after a win.
  expect first_nest_with([:play(:step(:up))], none) is none
  expect first_nest_with([:restart], none) is none
  expect first_nest_with(played(win + [:step(:up)]), win) is none

  // A best win that doesn't win, goes on after winning, or is slower than one in the history.
  expect first_nest_with([], copy win[..each(0..win.size)]) is none
  expect first_nest_with([], win + [:step(:up)]) is none
  expect first_nest_with(played(win), detour + win) is none
  expect first_nest_with(played(win) + [:restart], none) is none
}

test "progress for other nests is refused" {
  puzzles = nests.all()
  fresh = App(puzzles).progress()
  expect App.restore(puzzles, Progress { ..fresh, current: puzzles.size }) is none
  expect App.restore(puzzles[1..], fresh) is none
  expect App.restore(puzzles, App(puzzles[1..]).progress()) is none
}

test "an own nest that the editor or its check wouldn't allow is refused" {
  saved = app_with([checked(drop)]).progress()
  own = saved.own[0]
  var wide = copy own.burrow.value
  wide.spaces[Spot { column: each(-1, 11, Int.max_value()), row: 0 }] = :chamber
  forged = each(
    OwnNest { ..own, name: "\x1b[2J" },
    OwnNest { ..own, burrow: Frozen.of(wide) },
    OwnNest { ..own, ants: [] },
    OwnNest { ..own, ants: own.ants + [own.ants[1]] },
    OwnNest { ..own, solution: [] },
    OwnNest { ..own, solution: [:sip(:right)] },
    OwnNest { ..own, solution: [:step(:right), :step(:left)] },
  )

  expect App.restore(nests.all(), saved) is not none
  expect App.restore(nests.all(), Progress { ..saved, own: [forged] }) is none
}

test "a draft that's open or has been played is refused, and so is a 51st own nest" {
  fifty = app_with(List.filled(50, Entry.draft(designed(drop)))).progress()
  expect App.restore(nests.all(), fifty) is not none

  var forged = copy fifty
  match each(0..4) {
    0 => forged.current = 13
    1 => forged.nests[13].history = [:play(:step(:right))]
    2 => forged.nests[13].best_win = [:step(:right)]
    else => {
      forged.own.push(fifty.own[0])
      forged.nests.push(fifty.nests[13])
    }
  }

  expect App.restore(nests.all(), forged) is none
}
