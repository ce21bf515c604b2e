// A nest to play, together with a solution that has been checked against the rules.
import ./burrow { Direction }
import ./layout
import ./nest { InvalidNest, Move, Nest }

pub type Puzzle {
  pub readonly title: Text,
  pub readonly lesson: Text,
  pub readonly start: Nest,
  pub readonly solution: List<Move>,
}
  claim @solution.size > 0 and is_solution(@start, @solution)
  claim @start.is_at_rest()

pub type InvalidPuzzle = unreadable_move | not_a_solution

// `picture` is as layout.stet describes. `moves` has U, D, L or R for each step, and the same after
// s for a sip or f for a feed.
pub fn Puzzle.new(title: Str, lesson: Str, picture: Str, moves: Str) -> Puzzle {
  start = layout.parse(picture)
  solution = parse_moves(moves) else fail InvalidPuzzle.unreadable_move
  Puzzle.of(title, lesson, start, solution)
}

pub fn Puzzle.of(title: Str, lesson: Str, take start: Nest, take solution: List<Move>) -> Puzzle {
  if start.has_slider() { fail InvalidNest.ant_is_sliding }
  if solution.is_empty() or not is_solution(start, solution) { fail InvalidPuzzle.not_a_solution }
  Puzzle { title, lesson, start, solution }
}

pub fn Puzzle.rename(edit self, title: Str) { @title = title }

pub fn Puzzle.par(self) -> Size { @solution.size }

// Returns whether every move is allowed in its turn, and the nest is won by the last. It can't be
// won any sooner, since a nest that's won takes no more moves.
pub fn is_solution(start: Nest, moves: [Move]) -> Bool {
  claim result == wins(start, moves)

  var current = copy start
  for at, move in moves {
    invariant wins(start, moves) == wins(current, moves[at..])

    if current.is_won() { return false }
    current = current.after(move) catch _ { return false }
  }

  current.is_won()
}

spec fn wins(start: Nest, moves: [Move]) -> Bool {
  if moves.size == 0 { return start.is_stocked() }
  not start.is_stocked() and start.after(moves[0]) returns next and wins(next, moves[1..])
}

table direction_for(letter: u8) -> Direction? {
  'U'  => :up
  'D'  => :down
  'L'  => :left
  'R'  => :right
  else => none
}

fn parse_moves(text: Str) -> List<Move>? {
  var moves = List<Move>()
  for word in text.words() {
    moves.push(match word.bytes {
      [letter] => :step(try direction_for(letter))
      ['s', letter] => :sip(try direction_for(letter))
      ['f', letter] => :feed(try direction_for(letter))
      else => return none
    })
  }

  moves
}
