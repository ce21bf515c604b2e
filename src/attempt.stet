// The player's work on one nest: where it stands, how it got there, and the best win so far.
import ./mirror
import ./nest { Move, Nest }
import ./puzzle { Puzzle }

pub data Position { nest: Nest, moves: Size }

// Something that undo can take back.
pub type Action = play(Move) | restart

fn Action.mirrored(self) -> Action {
  match self {
    :play(move) => :play(mirror.of_move(move))
    :restart => :restart
  }
}

// `history` has the action that was taken from each position in `past`.
pub type Attempt {
  pub readonly puzzle: Frozen<Puzzle>,
  pub readonly now: Position,
  pub readonly best_win: List<Move>? = none,
  pub readonly history: List<Action> = [],
  past: List<Frozen<Position>> = [],
}
  claim @history.size == @past.size
  // Every position, with its count of moves, is where the history leads from the start.
  claim is_start(position_at(0, @past, @now), @puzzle.start)
  claim every at in 0..@history.size {
    follows(position_at(at + 1, @past, @now), @past[at].value, @history[at], @puzzle.start)
  }
  // A best win is one that the rules allow, move by move.
  claim if @best_win is some(moves) {
    any won: Nest { leads_to(won, @puzzle.start, moves) and won.is_stocked() }
  }
  // However the player moves, undoes and restarts, the nest holds the drops that it began with.
  claim drops_in(@now.nest) == drops_in(@puzzle.start)
  claim every position in @past { drops_in(position.nest) == drops_in(@puzzle.start) }
  // Nor does she ever see an ant in mid-slide.
  claim @now.nest.is_at_rest() and every position in @past { position.nest.is_at_rest() }
  // A position that counts no moves is the start, so a restart has nothing to do there.
  claim is_start_if_unmoved(@now, @puzzle.start)
  claim every position in @past { is_start_if_unmoved(position, @puzzle.start) }

spec fn position_at(at: Int, past: [Frozen<Position>], now: Position) -> Position {
  if 0 <= at < past.size { past[at].value } else { now }
}

spec fn is_start(position: Position, start: Nest) -> Bool {
  position.moves == 0 and identical(position.nest, start)
}

spec fn follows(next: Position, earlier: Position, action: Action, start: Nest) -> Bool {
  match action {
    :play(move) => earlier.nest.after(move) returns nest
      and identical(next.nest, nest)
      and next.moves == earlier.moves + 1
    :restart => earlier.moves > 0 and is_start(next, start)
  }
}

spec fn leads_to(end: Nest, start: Nest, moves: [Move]) -> Bool {
  last = moves.last() else return identical(end, start)
  any earlier: Nest {
    leads_to(earlier, start, moves[..moves.size - 1])
      and earlier.after(last) returns nest
      and identical(end, nest)
  }
}

spec fn is_start_if_unmoved(position: Position, start: Nest) -> Bool {
  position.moves > 0 or identical(position.nest, start)
}

// This attempt's past is the earlier one's, followed by the position that it had reached.
spec fn Attempt.has_remembered(self, earlier: Attempt) -> Bool {
  identical(@puzzle, earlier.puzzle)
    and identical(@past, earlier.past + [Frozen.of(earlier.now)])
    and @history[..@history.size - 1] == earlier.history
}

// One move has been counted and remembered. Only a win sets the best score, and a slower win never
// spoils it.
pub spec fn Attempt.has_counted_move(self, earlier: Attempt) -> Bool {
  is_best =
    @now.nest.is_stocked() and not (earlier.fewest_moves() is some(best) and best <= @now.moves)
  @now.moves == earlier.now.moves + 1
    and @has_remembered(earlier)
    and if is_best { @fewest_moves() == @now.moves } else { @best_win == earlier.best_win }
}

pub spec fn Attempt.has_restarted(self, earlier: Attempt) -> Bool {
  identical(@now.nest, @puzzle.start)
    and @now.moves == 0
    and @best_win == earlier.best_win
    and if earlier.now.moves > 0 { @has_remembered(earlier) } else { identical(self, earlier) }
}

pub spec fn Attempt.has_undone(self, later: Attempt) -> Bool {
  @best_win == later.best_win
    and if later.past.size > 0 { later.has_remembered(self) } else { identical(self, later) }
}

pub spec fn Attempt.has_stopped_at_wins(self) -> Bool {
  every at, action in @history { action is :restart or not @past[at].nest.is_stocked() }
}

pub spec fn Attempt.is_no_better_than(self, earned: Size?) -> Bool {
  if @best_win is some(moves) { earned is some(best) and best <= moves.size } else { true }
}

spec fn drops_in(nest: Nest) -> Int { nest.ants.sum(ant => ant.drops) }

pub fn Attempt.new(take puzzle: Puzzle) -> Attempt {
  claim result.now.moves == 0 and result.past.is_empty() and result.best_win is none

  Attempt { now: Position { nest: puzzle.start, moves: 0 }, puzzle: Frozen.of(puzzle) }
}

pub fn Attempt.rename(edit self, title: Str) { @puzzle.edit_value(puzzle => puzzle.rename(title)) }

pub fn Attempt.fewest_moves(self) -> Size? { @best_win?.size }

pub fn Attempt.play(edit self, move: Move) {
  claim if fails { identical(self, old self) }
  claim succeeds == ((old @now.nest).after(move) succeeds)
  claim if succeeds {
    identical(@now.nest, (old @now.nest).after(move)) and @has_counted_move(old self)
  }

  @go_to(Position { nest: @now.nest.after(move), moves: @now.moves + 1 }, :play(move))
  if @now.nest.is_won() { @note_win() }
}

// A restart can be undone, like a move.
pub fn Attempt.restart(edit self) {
  claim @has_restarted(old self)

  if @now.moves > 0 { @go_to(Position { nest: @puzzle.start, moves: 0 }, :restart) }
}

// Returns false if there's nothing to take back.
pub fn Attempt.undo(edit self) -> Bool {
  claim result == (old @past.size > 0)
  claim @has_undone(old self)

  previous = @past.pop() else return false
  _ = @history.pop()
  @now = previous.value
  true
}

// Plays a best win and a history again, in an attempt that hasn't been begun. Once a move is left
// out, so is the rest until a restart.
pub fn Attempt.replay(edit self, best_win: List<Move>?, history: [Action]) {
  claim identical(@puzzle, old @puzzle)
  claim if (old self).has_stopped_at_wins() { @has_stopped_at_wins() }
  claim if (old @best_win) is none { @is_no_better_than(best_win?.size) }

  // The best win is played and taken back first, since the history may no longer have it.
  earned = best_win?.size
  if best_win is some(moves) {
    for move in moves {
      invariant if (old @best_win) is none { @is_no_better_than(earned) }

      if not @retrace(move, earned) { break }
    }

    while @undo() {}
  }

  var is_on_track = true
  for action in history {
    match action {
      :play(move) => is_on_track = is_on_track and @retrace(move, earned)
      :restart => {
        @restart()
        is_on_track = true
      }
    }
  }
}

// Plays the same moves, mirrored, in the flipped puzzle. Another sister may follow there, so the
// positions can't just be mirrored.
pub fn Attempt.mirrored_in(self, take flipped: Puzzle) -> Attempt {
  claim identical(result.puzzle.value, flipped) and result.has_stopped_at_wins()

  // A flip never gives the player a better score than she had.
  claim result.is_no_better_than(@fewest_moves())

  var image = Attempt(flipped)
  image.replay(
    @best_win.map(moves => mirror.of_moves(moves)),
    @history.map(action => action.mirrored()),
  )
  image
}

// Whether a flip has kept the par, the best score, the position and the number of actions. The
// positions that undo goes back to aren't compared, so those can change unnoticed.
pub fn Attempt.has_kept_par_and_progress_of(self, unflipped: Attempt) -> Bool {
  @puzzle.par() == unflipped.puzzle.par()
    and @fewest_moves() == unflipped.fewest_moves()
    and @history.size == unflipped.history.size
    and mirror.looks_like_image(@now.nest, unflipped.now.nest)
}

// Returns false, and leaves the move out, if it can't be made or would be a better win than the
// player has earned.
fn Attempt.retrace(edit self, move: Move, earned: Size?) -> Bool {
  claim identical(@puzzle, old @puzzle)
  claim if (old self).has_stopped_at_wins() { @has_stopped_at_wins() }
  claim if (old self).is_no_better_than(earned) { @is_no_better_than(earned) }

  if @now.nest.is_won() { return false }
  next = Position { nest: @now.nest.after(move) catch _ { return false }, moves: @now.moves + 1 }
  is_win = next.nest.is_won()
  if is_win and is_better_score(next.moves, earned) { return false }
  @go_to(next, :play(move))
  if is_win { @note_win() }
  true
}

fn Attempt.note_win(edit self) {
  proved require @now.nest.is_stocked()

  if is_better_score(@now.moves, @fewest_moves()) { @best_win = @moves_since_restart() }
}

// Any win is better than none, but a tie isn't better.
fn is_better_score(moves: Size, best: Size?) -> Bool {
  if best is some(fewest) { moves < fewest } else { true }
}

fn Attempt.go_to(edit self, take next: Position, action: Action) {
  proved require drops_in(next.nest) == drops_in(@puzzle.start) and next.nest.is_at_rest()
  proved require is_start_if_unmoved(next, @puzzle.start)
  proved require follows(next, @now, action, @puzzle.start)

  @past.push(Frozen.of(replace(edit @now, next)))
  @history.push(action)
}

fn Attempt.moves_since_restart(self) -> List<Move> {
  claim result.size == @now.moves and leads_to(@now.nest, @puzzle.start, result)

  var moves = List<Move>()
  for at, action in @history {
    invariant moves.size == position_at(at, @past, @now).moves
    invariant leads_to(position_at(at, @past, @now).nest, @puzzle.start, moves)

    match action {
      :play(move) => moves.push(move)
      :restart => moves.clear()
    }
  }

  moves
}

// Only the prover uses this. Undo takes back any move, and restores the past too, so the next undo
// takes back the move before, and so on to the start.
pub fn undo_takes_back(attempt: Attempt, move: Move) -> ProofOnly<Bool> {
  claim if succeeds { result }

  var later = copy attempt
  later.play(move)
  was_undone = later.undo()
  proof_only(
    was_undone and identical(later.now, attempt.now) and identical(later.past, attempt.past)
  )
}

// What's saved leaves nothing out: it settles the position, the count of moves and all that undo
// can go back to.
pub proof fn history_settles_all(a: Attempt, b: Attempt) {
  require identical(a.puzzle, b.puzzle), a.history == b.history, a.best_win == b.best_win
  claim identical(a, b)

  same_positions_until(a.history.size, a, b)
}

proof fn same_positions_until(end: Int, a: Attempt, b: Attempt) {
  require identical(a.puzzle, b.puzzle), a.history == b.history, 0 <= end <= a.history.size
  claim every at in 0..=end {
    identical(position_at(at, a.past, a.now), position_at(at, b.past, b.now))
  }

  if end > 0 { same_positions_until(end - 1, a, b) }
}
