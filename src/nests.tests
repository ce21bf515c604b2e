import ./solver

test "every supplied nest starts unwon, and is won by the last move of its solution" {
  for puzzle in all() {
    var current = copy puzzle.start
    for move in puzzle.solution {
      expect not current.is_won()
      current = current.after(move)
    }

    expect current.is_won() and current.stored_drops() == puzzle.start.total_drops()
  }
}

test "no nest can be won in fewer moves than its par" {
  for puzzle in all() {
    expect solver.shortest_solution(puzzle.start)?.size == puzzle.par()
  }
}
