import ./layout
import ./nest { Refusal }
import ./nests
import ./testing/model { all_moves }

fn new_attempt() -> Attempt { Attempt(Puzzle("Title", "Lesson", ".@0 .s1 _\n. . .", "R")) }

test "undo goes back through every move and restart, to the start" (actions: List<Action>) {
  var attempt = new_attempt(), seen = List<Position>()
  for action in actions {
    before = attempt.now
    match action {
      :play(move) => attempt.play(move) catch _ {}
      :restart => attempt.restart()
    }

    if attempt.now != before { seen.push(before) }
  }

  for position in reverse seen { expect attempt.undo() and attempt.now == position }
  expect not attempt.undo() and attempt.now == new_attempt().now
}

// What the player can see of the position.
fn Attempt.shown(self) -> (Text, Size) { (layout.format(@now.nest), @now.moves) }

// Between them, the solutions slide, plug and unplug shafts, and squeeze through narrow spaces.
test "any move can be taken back from anywhere along each solution, and then the solution too" {
  for puzzle in nests.all() {
    var attempt = Attempt(puzzle), seen = List<(Text, Size)>()
    for next in puzzle.solution {
      before = attempt.shown()
      for detour in all_moves {
        attempt.play(detour) catch _ { continue }
        expect attempt.undo() and attempt.shown() == before
      }

      seen.push(before)
      attempt.play(next)
    }

    for shown in reverse seen { expect attempt.undo() and attempt.shown() == shown }
    expect not attempt.undo() and attempt.fewest_moves() == puzzle.par()
  }
}

type Step = play(Move) | restart | undo

test "moves, restarts and undos in any order agree with a plain list, in a supplied nest" (
  choice: u8,
  head_start: u8,
  steps: List<Step>,
) {
  puzzles = nests.all()
  puzzle = puzzles[choice % puzzles.size]
  var attempt = Attempt(puzzle), seen: List<(Text, Size)> = [attempt.shown()]
  start = attempt.shown()
  opening = puzzle.solution.first_items(head_start % puzzle.par()).map(move => Step.play(move))
  for step in opening + steps + List.filled(opening.size + steps.size, Step.undo) {
    match step {
      :play(move) => {
        attempt.play(move) catch _ { continue }
        seen.push((attempt.shown().0, seen[seen.size - 1].1 + 1))
      }
      :restart => {
        attempt.restart()
        if seen.last() != start { seen.push(start) }
      }
      :undo => {
        expect attempt.undo() == (seen.size > 1)
        if seen.size > 1 { _ = seen.pop() }
      }
    }

    expect attempt.shown() == seen.last()
  }
}

test "a move that's refused isn't counted" {
  var attempt = new_attempt()
  expect attempt.play(:step(:up)) fails Refusal.solid_earth
  expect attempt.now.moves == 0 and not attempt.undo()
}

test "the best win outlasts a restart and a slower win" {
  var attempt = new_attempt()
  slow: List<Move> = [:step(:down), :step(:up), :step(:right)]
  expect attempt.fewest_moves() is none
  for (moves, best) in [(slow, 3), ([:step(:right)], 1), (slow, 1)] {
    for move in moves { attempt.play(move) }
    attempt.restart()
    expect attempt.fewest_moves() == best and attempt.now == new_attempt().now
  }
}

test "the history has what undo could take back, and the best win has only its own moves" {
  var attempt = new_attempt()
  attempt.restart()
  attempt.play(:step(:down))
  attempt.restart()
  expect attempt.play(:step(:up)) fails Refusal.solid_earth
  attempt.play(:step(:right))
  expect attempt.history == [:play(:step(:down)), :restart, :play(:step(:right))]
  expect attempt.undo() and attempt.history == [:play(:step(:down)), :restart]
  expect attempt.best_win is some([:step(:right)])
}
