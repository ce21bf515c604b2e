// What the player is doing, and what she can do next. This module knows nothing about the screen.
import ./attempt { Attempt }
import ./burrow { Direction }
import ./nest { Move, Nest, Refusal }
import ./progress { NestProgress, Progress }
import ./puzzle { Puzzle, is_solution }
import ./solver

pub type Transfer = sip | feed

// What the game has to say about the last key.
pub type Notice =
  | refused(Move, Refusal)
  | which_sister(Transfer)  // The next direction chooses her.
  | nothing_to_undo
  | tip(Move, moves_left: Size)
  | no_way_to_win
  | too_many_ways

pub type Page = nest | menu(selected: Size) | rules

// Each nest keeps its own attempt, so that looking at another loses nothing.
pub type App {
  pub readonly attempts: List<Attempt>,
  pub readonly current: Size = 0,
  pub readonly notice: Notice? = none,
  pub page: Page = :nest,
}
  claim @current < @attempts.size
  // A tip is never stale. It begins a win, in the moves that it promises, from the nest as it is.
  claim if @notice is some(:tip(move, moves_left)) {
    begins_a_win(move, moves_left, @attempts[@current].now.nest)
  }
  // No history has a move that was made after a win, even one that came from a file.
  claim every attempt in @attempts { attempt.has_stopped_at_wins() }
  // Nothing that's done in one nest touches another.
  claim every method {
    @attempts.size == old @attempts.size and every i in 0..@attempts.size {
      if i != old @current { identical(@attempts[i], (old @attempts)[i]) }
    }
  }

spec fn begins_a_win(move: Move, moves_left: Size, nest: Nest) -> Bool {
  any moves: List<Move> {
    moves.size == moves_left and moves.first() == move and is_solution(nest, moves)
  }
}

// The move has been made, or the rules refuse it and the notice says so.
spec fn App.has_tried(self, move: Move, earlier: App) -> Bool {
  if earlier.attempt().now.nest.after(move) returns next {
    @current == earlier.current
      and identical(@attempt().now.nest, next)
      and @attempt().has_counted_move(earlier.attempt())
      and @notice is none
  } else {
    identical(@attempts, earlier.attempts)
      and @notice is some(:refused(refused, _))
      and refused == move
  }
}

spec fn App.is_saved_as(self, saved: Progress) -> Bool {
  saved.current == @current
    and saved.nests.size == @attempts.size
    and every i in 0..@attempts.size {
      saved.nests[i].history == @attempts[i].history
        and saved.nests[i].best_win == @attempts[i].best_win
    }
}

spec fn App.has_puzzles(self, puzzles: [Puzzle]) -> Bool {
  @attempts.size == puzzles.size
    and every i in 0..puzzles.size { identical(@attempts[i].puzzle.value, puzzles[i]) }
}

pub fn App.new(puzzles: [Puzzle]) -> App {
  require puzzles.size > 0

  App { attempts: puzzles.map(puzzle => Attempt(puzzle)) }
}

// Plays the saved moves again, just as the keys would. Returns none unless that leaves the same
// progress, so a move that can't be made or a score that wasn't earned is never believed.
pub fn App.restore(puzzles: [Puzzle], saved: Progress) -> App? {
  claim if result is some(app) {
    app.is_saved_as(saved) and app.has_puzzles(puzzles) and app.notice is none and app.page == :nest
  }

  if saved.nests.size != puzzles.size or saved.current >= puzzles.size { return none }
  var app = App(puzzles)
  for index, nest in saved.nests {
    app.open(index)
    app.replay(nest)
  }

  app.open(saved.current)
  if app.progress() == saved { app } else { none }
}

pub fn App.progress(self) -> Progress {
  claim @is_saved_as(result)

  Progress {
    current: @current,
    nests: @attempts.map(attempt => {
      NestProgress { history: attempt.history, best_win: attempt.best_win }
    }),
  }
}

pub fn App.attempt(self) -> read Attempt { @attempts[@current] }

pub fn App.is_won(self) -> Bool { @attempt().now.nest.is_won() }

// Takes a step, or answers the question of which sister.
pub fn App.point(edit self, direction: Direction) {
  claim if (old self).attempt().now.nest.is_stocked() {
    identical(self, old self)
  } else {
    match old @notice {
      some(:which_sister(:sip)) => @has_tried(:sip(direction), old self)
      some(:which_sister(:feed)) => @has_tried(:feed(direction), old self)
      else => @has_tried(:step(direction), old self)
    }
  }

  @play(
    if @notice is some(:which_sister(transfer)) {
      transfer.toward(direction)
    } else {
      :step(direction)
    }
  )
}

// Sips or feeds at once if it's clear which sister is meant, and otherwise asks.
pub fn App.begin_transfer(edit self, transfer: Transfer) {
  spec nest = (old self).attempt().now.nest
  claim if nest.is_stocked() { identical(self, old self) }

  // A sister whose transfer would outgrow a space still counts, so she's never passed over.
  claim every side: Direction {
    if not nest.is_stocked() and nest.would_flow(transfer.toward(side)) {
      if any other: Direction { other != side and nest.would_flow(transfer.toward(other)) } {
        @notice == :which_sister(transfer) and identical(@attempts, old @attempts)
      } else {
        @has_tried(transfer.toward(side), old self)
      }
    }
  }

  // If nothing could flow, nothing changes. The player hasn't said which sister she means, so the
  // reason that she's given is true of them all.
  claim if not nest.is_stocked()
      and every side: Direction { not nest.would_flow(transfer.toward(side)) } {
    identical(@attempts, old @attempts)
      and @notice is some(:refused(_, reason))
      and every side: Direction { nest.is_true_of(reason, transfer.toward(side)) }
  }

  if @is_won() { return }
  moves = Direction.all.map(direction => transfer.toward(direction))
  meant = moves.filter(move => @refusal(move) is none or @refusal(move) == :no_room_to_swell)
  match meant {
    [] => @notice = @why_nothing_flows(transfer)
    [move] => @play(move)
    else => @notice = :which_sister(transfer)
  }
}

// Names the next move on a shortest way to win from here.
pub fn App.ask_for_tip(edit self) {
  claim @current == old @current and identical(@attempts, old @attempts)

  // A key that's held down doesn't repeat a search that has just given up.
  if @is_won() or @notice is some(:too_many_ways) { return }
  solution = solver.shortest_solution(@attempt().now.nest) catch _ {
    @notice = :too_many_ways
    return
  }

  @notice = match solution {
    some(moves) => :tip(moves[0], moves.size)
    none => :no_way_to_win
  }
}

pub fn App.dismiss_notice(edit self) {
  claim @current == old @current and identical(@attempts, old @attempts)

  @notice = none
}

pub fn App.undo(edit self) {
  claim @current == old @current and @attempt().has_undone((old self).attempt())

  @notice = if @attempts[@current].undo() { none } else { :nothing_to_undo }
}

pub fn App.restart(edit self) {
  claim @current == old @current and @attempt().has_restarted((old self).attempt())

  @attempts[@current].restart()
  @notice = none
}

// After the last nest comes the first.
pub fn App.open_next(edit self) {
  claim @notice is none and identical(@attempts, old @attempts)

  @open((@current + 1) % @attempts.size)
}

pub fn App.open(edit self, index: Size) {
  require index < @attempts.size

  // No tip or question is carried into another nest, and no nest loses its position or score.
  claim @current == index and @notice is none and identical(@attempts, old @attempts)

  @current = index
  @page = :nest
  @notice = none
}

// The best win is played and taken back first, since the history may no longer have it.
fn App.replay(edit self, saved: NestProgress) {
  if saved.best_win is some(moves) {
    for move in moves { @play(move) }
    for _ in moves { @undo() }
  }

  for action in saved.history {
    match action {
      :play(move) => @play(move)
      :restart => @restart()
    }
  }
}

// A nest that's won stays as it is, so that a key held too long can't spoil it.
fn App.play(edit self, move: Move) {
  claim if (old self).attempt().now.nest.is_stocked() {
    identical(self, old self)
  } else {
    @has_tried(move, old self)
  }

  if @is_won() { return }
  @notice = none
  @attempts[@current].play(move) catch refusal { @notice = :refused(move, refusal) }
}

// A receiver who is full comes first, or an empty follower would hide that you can't sip from any
// sister.
fn App.why_nothing_flows(self, transfer: Transfer) -> Notice {
  spec nest = @attempt().now.nest
  proved require every side: Direction { not nest.would_flow(transfer.toward(side)) }
  claim result is :refused(_, reason)
    and every side: Direction { nest.is_true_of(reason, transfer.toward(side)) }

  moves = Direction.all.map(direction => transfer.toward(direction))
  prove every side: Direction { moves.has(transfer.toward(side)) }
  if moves.first_where(move => @refusal(move) == :receiver_is_full) is some(move) {
    return :refused(move, :receiver_is_full)
  }

  if moves.first_where(move => @refusal(move) == :giver_is_empty) is some(move) {
    return :refused(move, :giver_is_empty)
  }

  :refused(moves[0], :nobody_there)
}

fn App.refusal(self, move: Move) -> Refusal? {
  spec nest = @attempt().now.nest
  claim if move is not :step(_) {
    nest.would_flow(move) == (result is none or result == :no_room_to_swell)
  }

  claim if move is not :step(_) and not nest.would_flow(move) {
    result is some(reason)
      and reason is :nobody_there | :giver_is_empty | :receiver_is_full
      and nest.is_true_of(reason, move)
  }

  claim if result == :receiver_is_full and move is not :step(_) {
    not nest.is_true_of(:giver_is_empty, move)
  }

  _ = @attempt().now.nest.after(move) catch refusal { return refusal }
  none
}

fn Transfer.toward(self, direction: Direction) -> Move {
  match self {
    :sip => :sip(direction)
    :feed => :feed(direction)
  }
}

// A game that's restored has the same nest open as the one that was saved, and each nest is as it
// was.
pub proof fn restoring_loses_nothing(earlier: App, puzzles: [Puzzle]) {
  require earlier.has_puzzles(puzzles)
  claim if App.restore(puzzles, earlier.progress()) is some(app) {
    app.current == earlier.current and identical(app.attempts, earlier.attempts)
  }

  if App.restore(puzzles, earlier.progress()) is some(app) {
    prove every i in 0..puzzles.size { identical(app.attempts[i], earlier.attempts[i]) } by {
      attempt.history_settles_all(app.attempts[i], earlier.attempts[i])
    }
  }
}
