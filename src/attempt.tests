import ./nest { Refusal }

type Action = play(Move) | restart

fn new_attempt() -> Attempt { Attempt(Puzzle("Title", "Lesson", ".@0 .s1 _\n. . .", "R")) }

test "undo goes back through every move and restart, to the start" (actions: List<Action>) {
  var attempt = new_attempt(), seen = List<Position>()
  for action in actions {
    before = attempt.now
    match action {
      :play(move) => attempt.play(move) catch _ {}
      :restart => attempt.restart()
    }

    if attempt.now != before { seen.push(before) }
  }

  for position in reverse seen { expect attempt.undo() and attempt.now == position }
  expect not attempt.undo() and attempt.now == new_attempt().now
}

test "a move that's refused isn't counted" {
  var attempt = new_attempt()
  expect attempt.play(:step(:up)) fails Refusal.solid_earth
  expect attempt.now.moves == 0 and not attempt.undo()
}

test "the best win outlasts a restart and a slower win" {
  var attempt = new_attempt()
  slow: List<Move> = [:step(:down), :step(:up), :step(:right)]
  expect attempt.fewest_moves is none
  for (moves, best) in [(slow, 3), ([:step(:right)], 1), (slow, 1)] {
    for move in moves { attempt.play(move) }
    attempt.restart()
    expect attempt.fewest_moves == best and attempt.now == new_attempt().now
  }
}
