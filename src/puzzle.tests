fn with_solution(moves: Str) -> Puzzle { Puzzle("Title", "Lesson", ".s1 .@0 _B0", moves) }

test "a puzzle's par is the length of its solution" { expect with_solution("sL fR").par() == 2 }

test "a solution that stops short, or has a move that's refused, is rejected" {
  expect with_solution(
    each("", "sL", "U sL fR", "sL fR U", "sL fR sR")
  ) fails InvalidPuzzle.not_a_solution
}

test "a solution that goes on after a win is rejected, and so is a nest that starts won" {
  expect with_solution("sL fR L") fails InvalidPuzzle.not_a_solution
  expect Puzzle("Title", "Lesson", ". .@0 _s1", each("", "L")) fails InvalidPuzzle.not_a_solution
}

test "a move that can't be read is rejected" {
  expect with_solution(each("X", "sX", "s", "sLL")) fails InvalidPuzzle.unreadable_move
}
