// The player's work on one nest: where it stands, how it got there, and the best win so far.
import ./nest { Move, Nest }
import ./puzzle { Puzzle }

pub data Position { nest: Nest, moves: Size }

pub type Attempt {
  pub readonly puzzle: Frozen<Puzzle>,
  pub readonly now: Position,
  pub readonly fewest_moves: Size? = none,
  past: List<Frozen<Position>> = [],
}
  // However the player moves, undoes and restarts, the nest holds the drops that it began with.
  claim drops_in(@now.nest) == drops_in(@puzzle.start)
  claim every position in @past { drops_in(position.nest) == drops_in(@puzzle.start) }
  // Nor does she ever see an ant in mid-slide.
  claim @now.nest.is_at_rest() and every position in @past { position.nest.is_at_rest() }

spec fn drops_in(nest: Nest) -> Int { nest.ants.sum(ant => ant.drops) }

pub fn Attempt.new(take puzzle: Puzzle) -> Attempt {
  Attempt { now: Position { nest: puzzle.start, moves: 0 }, puzzle: Frozen.of(puzzle) }
}

pub fn Attempt.play(edit self, move: Move) {
  claim if fails { identical(self, old self) }

  @go_to(Position { nest: @now.nest.after(move), moves: @now.moves + 1 })
  if @now.nest.is_won() {
    @fewest_moves = min(@now.moves, @fewest_moves else @now.moves)
  }
}

// A restart can be undone, like a move.
pub fn Attempt.restart(edit self) {
  if @now.moves > 0 { @go_to(Position { nest: @puzzle.start, moves: 0 }) }
}

// Returns false if there's nothing to take back.
pub fn Attempt.undo(edit self) -> Bool {
  previous = @past.pop() else return false
  @now = previous.value
  true
}

fn Attempt.go_to(edit self, take next: Position) {
  proved require drops_in(next.nest) == drops_in(@puzzle.start) and next.nest.is_at_rest()

  @past.push(Frozen.of(replace(edit @now, next)))
}
