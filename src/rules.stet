// The rules as the claims in nest.stet state them. None of this is built into the game. Of the
// game's functions it only calls `has_room` and `toward`, which have claims of their own, so that
// one slip can't change both a rule and its claim.
part of nest

spec fn are_apart(ants: [Ant]) -> Bool {
  every i in 0..ants.size {
    every j in 0..i { ants[i].spot != ants[j].spot }
  }
}

spec fn Nest.is_vacant(self, spot: Spot) -> Bool {
  @burrow.has_room(spot, 0) and every ant in @ants { ant.spot != spot }
}

spec fn are_same_ants(now: [Ant], before: [Ant]) -> Bool {
  now.size == before.size and every i in 0..now.size { now[i].caste == before[i].caste }
}

spec fn hold_same_drops(now: [Ant], before: [Ant]) -> Bool {
  now.size == before.size and every i in 0..now.size { now[i].drops == before[i].drops }
}

spec fn have_stuck_stayed(now: [Ant], before: [Ant]) -> Bool {
  now.size == before.size and every i in 0..now.size {
    if now[i].caste != :forager and now[i].drops == now[i].caste.capacity {
      now[i].spot == before[i].spot
    }
  }
}

spec fn Nest.can_transfer(self, giver: Size, receiver: Size) -> Bool {
  taker = @ants[receiver]
  swollen = min(taker.drops + @ants[giver].drops, taker.caste.capacity)
  swollen > taker.drops and @burrow.has_room(taker.spot, swollen)
}

// The move is a sip or a feed, and nectar would flow if the receiver's space were large enough.
pub spec fn Nest.would_flow(self, move: Move) -> Bool {
  player = @ants[you]
  any sister in @ants {
    match move {
      :step(_) => false
      :sip(side) => is_beside(sister.spot, player.spot, side)
        and sister.drops > 0
        and player.drops < player.caste.capacity
      :feed(side) => is_beside(sister.spot, player.spot, side)
        and player.drops > 0
        and sister.drops < sister.caste.capacity
    }
  }
}

// The refusal tells the truth about the sister, if any, whom this sip or feed is aimed at.
pub spec fn Nest.is_true_of(self, refusal: Refusal, move: Move) -> Bool {
  player = @ants[you]
  every sister in @ants {
    match move {
      :step(_) => true
      :sip(side) => if is_beside(sister.spot, player.spot, side) {
        is_obstacle(refusal, giver: sister, receiver: player)
      } else {
        true
      }
      :feed(side) => if is_beside(sister.spot, player.spot, side) {
        is_obstacle(refusal, giver: player, receiver: sister)
      } else {
        true
      }
    }
  }
}

spec fn is_obstacle(refusal: Refusal, giver: Ant, receiver: Ant) -> Bool {
  match refusal {
    :giver_is_empty => giver.drops == 0
    :receiver_is_full => receiver.drops == receiver.caste.capacity
    else => false
  }
}

spec fn is_whole_transfer(now: [Ant], before: [Ant], giver: Size, receiver: Size) -> Bool {
  (now[giver].drops == 0 or now[receiver].drops == now[receiver].caste.capacity)
    and now[receiver].drops > before[receiver].drops
    and every i in 0..now.size {
      if i != giver and i != receiver { now[i].drops == before[i].drops }
    }
}

spec fn Nest.is_space(self, spot: Spot, space: Space) -> Bool {
  @burrow.spaces.has(spot) and @burrow.spaces[spot] == space
}

spec fn is_jar(ant: Ant) -> Bool { ant.caste != :forager and ant.drops == ant.caste.capacity }

// She fits the next space, and wouldn't be taking nectar up into a shaft.
spec fn Nest.can_enter(self, ant: Ant, direction: Direction) -> Bool {
  ahead = ant.spot.toward(direction)
  @burrow.has_room(ahead, ant.drops)
    and not (direction == :up and ant.drops > 0 and @is_space(ahead, :shaft))
}

spec fn Nest.can_be_pushed(self, sister: Ant, direction: Direction) -> Bool {
  not is_jar(sister) and @can_enter(sister, direction) and @is_vacant(sister.spot.toward(direction))
}

spec fn Nest.can_step(self, direction: Direction) -> Bool {
  @can_enter(@ants[you], direction) and every sister in @ants {
    if sister.spot == @ants[you].spot.toward(direction) {
      sister.drops == 0 or @can_be_pushed(sister, direction)
    }
  }
}

// Where a move that's allowed puts each ant, before any of them slides.
spec fn is_move(now: [Ant], before: [Ant], move: Move) -> Bool {
  match move {
    :step(direction) => is_step(now, before, direction)
    :sip(_) | :feed(_) => now.size == before.size
      and every i in 0..now.size { now[i].spot == before[i].spot }
  }
}

// You go one cell. An empty sister who is there trades places with you, and nobody else moves.
// Otherwise any sister who is there goes on a cell, the other laden ones stay, and empty ones
// follow.
spec fn is_step(now: [Ant], before: [Ant], direction: Direction) -> Bool {
  if now.size != before.size or now.size == 0 { return false }
  start = before[you].spot
  ahead = now[you].spot
  if not is_beside(ahead, start, direction) { return false }
  if any sister in before { sister.spot == ahead and sister.drops == 0 } {
    return every i in 1..now.size {
      now[i].spot == if before[i].spot == ahead { start } else { before[i].spot }
    }
  }

  have_followed(now, before, start) and every i in 1..now.size {
    if before[i].drops > 0 {
      if before[i].spot == ahead {
        is_beside(now[i].spot, ahead, direction)
      } else {
        now[i].spot == before[i].spot
      }
    }
  }
}

spec fn have_only_empty_moved(now: [Ant], before: [Ant]) -> Bool {
  now.size == before.size and every i in 0..now.size {
    if i == you or before[i].drops > 0 { now[i].spot == before[i].spot }
  }
}

// The empty sisters have formed a line behind you, who left `start`.
spec fn have_followed(now: [Ant], before: [Ant], start: Spot) -> Bool {
  any line: List<Size> { is_whole_line(line, now, before, start) }
}

// The line only ends where no other empty sister is beside the last gap.
spec fn is_whole_line(line: [Size], now: [Ant], before: [Ant], start: Spot) -> Bool {
  is_line(line, now, before, start) and every other in 1..before.size {
    last = line.size - 1
    if before[other].drops == 0 and not line.has(other) {
      turn(before[other].spot, gap_behind(line, last, before, start), now[line[last]].spot)
        == no_turn
    }
  }
}

// `line` lists you and then your followers. The other empty sisters have stayed where they were.
spec fn is_line(line: [Size], now: [Ant], before: [Ant], start: Spot) -> Bool {
  now.size == before.size
    and line.size > 0
    and line[0] == you
    and (every member in line { member < now.size })
    and (every place in 1..line.size { has_filled_gap(line, place, now, before, start) })
    and every i in 1..now.size {
      if before[i].drops == 0 and not line.has(i) { now[i].spot == before[i].spot }
    }
}

// The one at this place in the line is an empty sister who has stepped into the gap ahead of her.
// Of those who weren't in the line yet, she had the first turn.
spec fn has_filled_gap(line: [Size], place: Int, now: [Ant], before: [Ant], start: Spot) -> Bool {
  if not (0 < place < line.size and now.size == before.size) { return false }
  if line[place - 1] >= now.size or line[place] >= now.size { return false }
  sister = line[place]
  leader = now[line[place - 1]].spot
  gap = gap_behind(line, place - 1, before, start)
  her_turn = turn(before[sister].spot, gap, leader)
  before[sister].drops == 0
    and not line[..place].has(sister)
    and now[sister].spot == gap
    and her_turn != no_turn
    and every other in 1..before.size {
      if before[other].drops == 0 and not line[..place].has(other) {
        her_turn <= turn(before[other].spot, gap, leader)
      }
    }
}

spec fn gap_behind(line: [Size], place: Int, before: [Ant], start: Spot) -> Spot {
  if 0 < place < line.size and line[place] < before.size { before[line[place]].spot } else { start }
}

const no_turn = 6

// The turn of a sister at `spot` to fill the gap that an ant left on her way to `leader`.
spec fn turn(spot: Spot, gap: Spot, leader: Spot) -> Int {
  is_straight_behind = spot.column - gap.column == gap.column - leader.column
    and spot.row - gap.row == gap.row - leader.row
  if is_straight_behind { return 1 }
  if is_beside(spot, gap, :up) { return 2 }
  if is_beside(spot, gap, :down) { return 3 }
  if is_beside(spot, gap, :left) { return 4 }
  if is_beside(spot, gap, :right) { return 5 }
  no_turn
}

spec fn is_beside(spot: Spot, other: Spot, side: Direction) -> Bool {
  spot.column == other.column + side.columns and spot.row == other.row + side.rows
}

// Every ant with nectar who is in a shaft is a plug, or is on a laden ant, earth or a space that's
// too small for her.
pub spec fn Nest.is_at_rest(self) -> Bool {
  every ant in @ants {
    if ant.drops > 0 and not is_jar(ant) and @is_space(ant.spot, :shaft) {
      below = ant.spot.toward(:down)
      not @burrow.has_room(below, ant.drops)
        or any other in @ants { other.spot == below and other.drops > 0 }
    }
  }
}

// No ant who has nectar and is in a shaft is higher than she was.
spec fn Nest.has_nothing_climbed(self, before: [Ant]) -> Bool {
  @ants.size == before.size and every i, ant in @ants {
    if ant.drops > 0 and @is_space(ant.spot, :shaft) { ant.spot.row >= before[i].spot.row }
  }
}

spec fn is_above(upper: Spot, lower: Spot) -> Bool {
  upper.column == lower.column and upper.row < lower.row
}

// Only sliding has happened since `before`. Once all are at rest, this leaves each ant one place.
spec fn Nest.has_slid_from(self, before: [Ant]) -> Bool {
  hold_same_drops(@ants, before)
    and have_stuck_stayed(@ants, before)
    and @have_laden_fallen(before)
    and have_laden_kept_order(@ants, before)
    and have_empty_made_way(@ants, before)
}

// An ant with nectar has only gone straight down, and every space that she left is a shaft.
spec fn Nest.have_laden_fallen(self, before: [Ant]) -> Bool {
  @ants.size == before.size and every i in 0..before.size {
    from = before[i].spot
    to = @ants[i].spot
    if before[i].drops > 0 {
      to.column == from.column and to.row >= from.row and every left: Spot {
        if left.column == from.column and from.row <= left.row < to.row { @is_space(left, :shaft) }
      }
    }
  }
}

// No ant with nectar has gone past another, so a plug holds up all who are on her.
spec fn have_laden_kept_order(now: [Ant], before: [Ant]) -> Bool {
  now.size == before.size and every i in 0..now.size {
    every j in 0..now.size {
      if before[i].drops > 0 and before[j].drops > 0 and is_above(before[i].spot, before[j].spot) {
        is_above(now[i].spot, now[j].spot)
      }
    }
  }
}

// An empty ant has moved up one cell for each laden ant who went past her.
spec fn have_empty_made_way(now: [Ant], before: [Ant]) -> Bool {
  now.size == before.size and every i in 0..now.size {
    from = before[i].spot
    to = now[i].spot
    if before[i].drops == 0 {
      to.column == from.column
        and from.row - to.row == laden_below(now, to) - laden_below(before, from)
    }
  }
}

spec fn laden_below(ants: [Ant], spot: Spot) -> Int {
  ants.count(ant => ant.drops > 0 and is_above(spot, ant.spot))
}

// You carry nothing, and every sister who holds a drop is in a deep store.
pub spec fn Nest.is_stocked(self) -> Bool {
  @ants[you].drops == 0 and every sister in 1..@ants.size {
    if @ants[sister].drops > 0 { @is_space(@ants[sister].spot, :store) }
  }
}

spec fn Nest.drops_in_stores(self) -> Int {
  @ants[1..].sum(sister => if @is_space(sister.spot, :store) { sister.drops } else { 0 })
}
