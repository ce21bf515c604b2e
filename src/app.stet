// What the player is doing, and what she can do next. This module knows nothing about the screen.
part own_nests, restoring

import ./attempt { Attempt }
import ./burrow { Direction }
import ./design { Design }
import ./editor { Command, Editor }
import ./entry { Entry }
import ./nest { Move, Nest, Refusal }
import ./progress { NestProgress, OwnNest, Progress }
import ./puzzle { Puzzle, is_solution }
import ./solver

pub type Transfer = sip | feed

// What the game has to say about the last key.
pub type Notice =
  | refused(Move, Refusal)
  | which_sister(Transfer)  // The next direction chooses her.
  | nothing_to_undo
  | tip(Move, moves_left: Size)
  | no_way_to_win
  | too_many_ways

// What the list has to say about the last key.
pub type MenuNotice = no_room | not_your_own | confirm_deletion

pub type Page = nest | menu(selected: Size, MenuNotice?) | editor(Editor) | rules

// Each nest keeps its own attempt, so that looking at another loses nothing. The first `supplied`
// entries came with the game, and the rest are the player's own.
pub type App {
  pub readonly entries: List<Entry>,
  pub readonly supplied: Size,
  pub readonly current: Size = 0,
  pub readonly notice: Notice? = none,
  pub readonly page: Page = :nest,
}
  claim 0 < @supplied <= @entries.size <= @supplied + 50
  // A draft is never the open nest, and no supplied nest is ever a draft.
  claim @current < @entries.size and @entries[@current] is :playable(_)
  claim every i in 0..@supplied { @entries[i] is :playable(_) }
  claim if @page is :editor(editor) {
    @supplied <= editor.index < @entries.size
      and (editor.was_open or editor.index != @current)
      and editor.is_editing(@entries[editor.index])
  }
  // A tip is never stale. It begins a win, in the moves that it promises, from the nest as it is.
  claim if @notice is some(:tip(move, moves_left)) {
    @entries[@current] is :playable(attempt) and begins_a_win(move, moves_left, attempt.now.nest)
  }
  // Nor does any other answer outlast the position that it's about, so asking again needn't search.
  claim every method except [ask_for_tip] {
    if @shows_answer() {
      @notice == old @notice and identical(@attempt().now.nest, (old self).attempt().now.nest)
    }
  }
  // No history has a move that was made after a win, even one that came from a file.
  claim every entry in @entries { entry.has_stopped_at_wins() }
  claim every i in @supplied..@entries.size { @entries[i].is_fit_to_be_own() }
  // Nothing that's done in one nest touches another. The exceptions each claim that for themselves.
  claim every method except [add, dig, open_editor, begin_draft, obey, delete] {
    @supplied == old @supplied and are_same_except(old @current, @entries, old @entries)
  }

spec fn are_same_except(index: Size, now: [Entry], before: [Entry]) -> Bool {
  now.size == before.size and every i in 0..now.size { i == index or identical(now[i], before[i]) }
}

spec fn begins_a_win(move: Move, moves_left: Size, nest: Nest) -> Bool {
  any moves: List<Move> {
    moves.size == moves_left and moves.first() == move and is_solution(nest, moves)
  }
}

// The move has been made, or the rules refuse it and the notice says so.
spec fn App.has_tried(self, move: Move, earlier: App) -> Bool {
  if earlier.attempt().now.nest.after(move) returns next {
    @current == earlier.current
      and identical(@attempt().now.nest, next)
      and @attempt().has_counted_move(earlier.attempt())
      and @notice is none
  } else {
    identical(@entries, earlier.entries)
      and @notice is some(:refused(refused, _))
      and refused == move
  }
}

pub fn App.new(puzzles: [Puzzle]) -> App {
  require puzzles.size > 0

  App { entries: puzzles.map(puzzle => Entry.playable(Attempt(puzzle))), supplied: puzzles.size }
}

pub fn App.attempt(self) -> read Attempt { @entries[@current].attempt() }

pub fn App.can_open(self, index: Size) -> Bool {
  index < @entries.size and @entries[index] is :playable(_)
}

// The ending needs only the supplied nests, and shows only there.
pub fn App.shows_ending(self) -> Bool {
  @current < @supplied and @entries[..@supplied].all(entry => entry.attempt().best_win is not none)
}

pub fn App.is_won(self) -> Bool { @attempt().now.nest.is_won() }

// Takes a step, or answers the question of which sister.
pub fn App.point(edit self, direction: Direction) {
  claim if (old self).attempt().now.nest.is_stocked() {
    identical(self, old self)
  } else {
    match old @notice {
      some(:which_sister(:sip)) => @has_tried(:sip(direction), old self)
      some(:which_sister(:feed)) => @has_tried(:feed(direction), old self)
      else => @has_tried(:step(direction), old self)
    }
  }

  @play(
    if @notice is some(:which_sister(transfer)) {
      transfer.toward(direction)
    } else {
      :step(direction)
    }
  )
}

// Sips or feeds at once if it's clear which sister is meant, and otherwise asks.
pub fn App.begin_transfer(edit self, transfer: Transfer) {
  spec nest = (old self).attempt().now.nest
  claim if nest.is_stocked() { identical(self, old self) }

  // A sister whose transfer would outgrow a space still counts, so she's never passed over.
  claim every side: Direction {
    if not nest.is_stocked() and nest.would_flow(transfer.toward(side)) {
      if any other: Direction { other != side and nest.would_flow(transfer.toward(other)) } {
        @notice == :which_sister(transfer) and identical(@entries, old @entries)
      } else {
        @has_tried(transfer.toward(side), old self)
      }
    }
  }

  // If nothing could flow, nothing changes. The player hasn't said which sister she means, so the
  // reason that she's given is true of them all.
  claim if not nest.is_stocked()
      and every side: Direction { not nest.would_flow(transfer.toward(side)) } {
    identical(@entries, old @entries)
      and @notice is some(:refused(_, reason))
      and every side: Direction { nest.is_true_of(reason, transfer.toward(side)) }
  }

  if @is_won() { return }
  moves = Direction.all.map(direction => transfer.toward(direction))
  meant = moves.filter(move => @refusal(move) is none or @refusal(move) == :no_room_to_swell)
  match meant {
    [] => @notice = @why_nothing_flows(transfer)
    [move] => @play(move)
    else => @notice = :which_sister(transfer)
  }
}

// Names the next move on a shortest way to win from here.
pub fn App.ask_for_tip(edit self) {
  claim @current == old @current and identical(@entries, old @entries)

  // A key that's held down doesn't repeat the search.
  if @is_won() or @shows_answer() { return }
  solution = solver.shortest_solution(@attempt().now.nest) catch failure {
    @notice = match failure {
      solver.GaveUp(_) => :too_many_ways
      solver.CutShort(_) => none
    }

    return
  }

  @notice = match solution {
    some(moves) => :tip(moves[0], moves.size)
    none => :no_way_to_win
  }
}

// Whether the notice answers a request for a tip.
fn App.shows_answer(self) -> Bool {
  @notice is some(:tip(_, _) | :no_way_to_win | :too_many_ways)
}

pub fn App.dismiss_notice(edit self) {
  claim @current == old @current and identical(@entries, old @entries)

  @notice = none
}

pub fn App.undo(edit self) {
  claim @current == old @current and @attempt().has_undone((old self).attempt())

  @notice = if @entries[@current].attempt().undo() { none } else { :nothing_to_undo }
}

pub fn App.restart(edit self) {
  claim @current == old @current and @attempt().has_restarted((old self).attempt())

  @entries[@current].attempt().restart()
  @notice = none
}

pub fn App.turn_to(edit self, page: Page) {
  proved require page is not :editor(_)
  claim identical(self, App { ..old self, page })

  @page = page
}

// Skips drafts. After the last nest comes the first.
pub fn App.open_next(edit self) {
  claim @notice is none and identical(@entries, old @entries)

  drafts = @entries[@current + 1..].find_where(entry => entry is :playable(_)) else return @open(0)
  @open(@current + 1 + drafts)
}

pub fn App.open(edit self, index: Size) {
  require @can_open(index)

  // No tip or question is carried into another nest, and no nest loses its position or score.
  claim @current == index and @notice is none and identical(@entries, old @entries)

  @current = index
  @page = :nest
  @notice = none
}

// A nest that's won stays as it is, so that a key held too long can't spoil it.
fn App.play(edit self, move: Move) {
  claim if (old self).attempt().now.nest.is_stocked() {
    identical(self, old self)
  } else {
    @has_tried(move, old self)
  }

  if @is_won() { return }
  @notice = none
  @entries[@current].attempt().play(move) catch refusal { @notice = :refused(move, refusal) }
}

// A receiver who is full comes first, or an empty follower would hide that you can't sip from any
// sister.
fn App.why_nothing_flows(self, transfer: Transfer) -> Notice {
  spec nest = @attempt().now.nest
  proved require every side: Direction { not nest.would_flow(transfer.toward(side)) }
  claim result is :refused(_, reason)
    and every side: Direction { nest.is_true_of(reason, transfer.toward(side)) }

  moves = Direction.all.map(direction => transfer.toward(direction))
  prove every side: Direction { moves.has(transfer.toward(side)) }
  if moves.first_where(move => @refusal(move) == :receiver_is_full) is some(move) {
    return :refused(move, :receiver_is_full)
  }

  if moves.first_where(move => @refusal(move) == :giver_is_empty) is some(move) {
    return :refused(move, :giver_is_empty)
  }

  :refused(moves[0], :nobody_there)
}

fn App.refusal(self, move: Move) -> Refusal? {
  spec nest = @attempt().now.nest
  claim if move is not :step(_) {
    nest.would_flow(move) == (result is none or result == :no_room_to_swell)
  }

  claim if move is not :step(_) and not nest.would_flow(move) {
    result is some(reason)
      and reason is :nobody_there | :giver_is_empty | :receiver_is_full
      and nest.is_true_of(reason, move)
  }

  claim if result == :receiver_is_full and move is not :step(_) {
    not nest.is_true_of(:giver_is_empty, move)
  }

  _ = @attempt().now.nest.after(move) catch refusal { return refusal }
  none
}

fn Transfer.toward(self, direction: Direction) -> Move {
  match self {
    :sip => :sip(direction)
    :feed => :feed(direction)
  }
}
