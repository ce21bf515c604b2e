// The rules of the game: a burrow, the ants in it, and what each move does to them.
part rules, lemmas

import ./ant { Ant }
import ./burrow { Burrow, Direction, Space, Spot, opposite }

pub type Move = step(Direction) | sip(Direction) | feed(Direction)

// Why a move can't be made.
pub type Refusal =
  | solid_earth
  | you_dont_fit
  | sister_is_stuck
  | sister_is_blocked
  | sister_doesnt_fit
  | too_heavy_to_climb
  | nobody_there
  | giver_is_empty
  | receiver_is_full
  | no_room_to_swell

pub type InvalidNest =
  | no_forager_first
  | second_forager(Spot)
  | ant_in_earth
  | ant_doesnt_fit(Spot)
  | ants_overlap
  | ant_is_sliding

// The player's position in `ants`.
pub const you = 0

pub type Nest { pub readonly burrow: Frozen<Burrow>, pub readonly ants: List<Ant> }
  claim @ants.size > 0 and @ants[you].caste == :forager
  claim every sister in 1..@ants.size { @ants[sister].caste != :forager }
  // No ant is in the earth, or in a space that's too small for her.
  claim every ant in @ants { @burrow.has_room(ant.spot, ant.drops) }
  claim are_apart(@ants)

pub fn Nest.new(take burrow: Burrow, take ants: List<Ant>) -> Nest {
  claim if succeeds { result.is_at_rest() }

  nest = Nest.arrange(burrow, ants)
  if nest.has_slider() { fail InvalidNest.ant_is_sliding }
  nest
}

// Like `new`, but for a nest that's still being dug, where an ant may be about to slide.
pub fn Nest.arrange(take burrow: Burrow, take ants: List<Ant>) -> Nest {
  claim if succeeds {
    identical(result.burrow.value, burrow) and result.ants == ants
  }

  if ants.first()?.caste != :forager { fail InvalidNest.no_forager_first }
  for i, ant in ants {
    if i != you and ant.caste == :forager { fail InvalidNest.second_forager(ant.spot) }
    if burrow.space_at(ant.spot) is none { fail InvalidNest.ant_in_earth }
    if not burrow.has_room(ant.spot, ant.drops) { fail InvalidNest.ant_doesnt_fit(ant.spot) }
    if ants[..i].any(other => other.spot == ant.spot) { fail InvalidNest.ants_overlap }
  }

  Nest { burrow: Frozen.of(burrow), ants }
}

pub fn Nest.has_slider(self) -> Bool {
  claim result == not @is_at_rest()

  @find_slider() is not none
}

// Returns the position in `ants` of the ant who is there.
pub fn Nest.find_ant(self, spot: Spot) -> Size? { @ants.find_where(ant => ant.spot == spot) }

pub fn Nest.total_drops(self) -> Int { @ants.sum(ant => ant.drops) }

// Returns the drops that are safe, in sisters who are in a store.
pub fn Nest.stored_drops(self) -> Int {
  claim result == @drops_in_stores()

  @ants.sum(ant => if @is_stored(ant) { ant.drops } else { 0 })
}

pub fn Nest.is_won(self) -> Bool {
  claim result == @is_stocked()

  // A win is never called while a drop is outside the stores, or withheld once they're all in.
  claim result == (@drops_in_stores() == @ants.sum(ant => ant.drops))

  @ants.all(ant => ant.is_empty() or @is_stored(ant))
}

fn Nest.is_stored(self, ant: Ant) -> Bool {
  ant.caste != :forager and @burrow.space_at(ant.spot) == :store
}

// Returns the nest as it would be after the move, so a refusal can't change anything.
pub fn Nest.after(self, move: Move) -> Nest {
  // No drop is made or lost, no ant comes or goes, and nobody digs.
  claim if succeeds {
    result.ants.sum(ant => ant.drops) == @ants.sum(ant => ant.drops)
  }

  claim if succeeds {
    are_same_ants(result.ants, @ants) and identical(result.burrow, @burrow)
  }

  // A sister who is full at the end of a move hasn't budged, even in a shaft.
  claim if succeeds { have_stuck_stayed(result.ants, @ants) }

  // A step is refused only when the rules forbid it.
  claim if move is :step(direction) { succeeds == @can_step(direction) }

  // Whatever you carry, you can walk into a free space that you fit, unless it's up a shaft.
  claim if move is :step(direction) and direction != :up {
    ahead = @ants[you].spot.toward(direction)
    if @is_vacant(ahead) and @burrow.has_room(ahead, @ants[you].drops) { succeeds }
  }

  // Nectar only passes to or from a sister right beside you.
  claim if move is :sip(side) | :feed(side) and succeeds {
    any ant in @ants { ant.spot == @ants[you].spot.toward(side) }
  }

  // First the ants do as the move says. Then they slide, and nothing else happens.
  claim if succeeds {
    any moved: Nest {
      is_move(moved.ants, @ants, move) and result.has_slid_from(moved.ants)
    }
  }

  // Nectar that you've left outside a shaft stays put, unless you walk into the sister who has it.
  claim if succeeds {
    every i in 1..@ants.size {
      is_pushed = move is :step(direction) and is_beside(@ants[i].spot, @ants[you].spot, direction)
      if result.ants[i].drops > 0 and not is_pushed and not @is_space(@ants[i].spot, :shaft) {
        result.ants[i].spot == @ants[i].spot
      }
    }
  }

  // No ant carries nectar up into a shaft. It can still be passed up one, from mouth to mouth.
  claim if succeeds { result.has_nothing_climbed(@ants) }

  // Nobody is left in mid-slide.
  claim if succeeds { result.is_at_rest() }

  // Walking, pushing and sliding leave every belly as it was.
  claim if succeeds and move is :step(_) { hold_same_drops(result.ants, @ants) }

  // A transfer happens exactly when it can, goes to the end, and involves nobody else.
  claim every sister in 0..@ants.size {
    if move is :sip(side) and @ants[sister].spot == @ants[you].spot.toward(side) {
      succeeds == @can_transfer(sister, you)
        and if succeeds { is_whole_transfer(result.ants, @ants, sister, you) }
    }
  }

  claim every sister in 0..@ants.size {
    if move is :feed(side) and @ants[sister].spot == @ants[you].spot.toward(side) {
      succeeds == @can_transfer(you, sister)
        and if succeeds { is_whole_transfer(result.ants, @ants, you, sister) }
    }
  }

  // The keys s and f rely on this refusal to tell which sisters could be meant.
  claim if move is not :step(_) {
    @would_flow(move) == (succeeds or fails Refusal.no_room_to_swell)
  }

  // If nothing would flow, the refusal names what's in the way.
  claim if move is :sip(side) | :feed(side) {
    (fails Refusal.nobody_there)
      == not (any ant in @ants { is_beside(ant.spot, @ants[you].spot, side) })
  }

  claim if move is not :step(_) and not @would_flow(move) {
    (fails Refusal.nobody_there)
      or ((fails Refusal.giver_is_empty) and @is_true_of(:giver_is_empty, move))
      or ((fails Refusal.receiver_is_full)
        and @is_true_of(:receiver_is_full, move)
        and not @is_true_of(:giver_is_empty, move))
  }

  // No line of followers or slide goes on forever, and only a spot at an Int's limit can panic.
  claim terminates
  claim never panics except [Spot.toward]

  var next = copy self
  match move {
    :step(direction) => next.step(direction)
    :sip(direction) => next.transfer(@neighbor(direction), you)
    :feed(direction) => next.transfer(you, @neighbor(direction))
  }

  spec moved = next
  prove is_move(moved.ants, @ants, move)

  // This step makes the proof much quicker and steadier.
  prove are_same_ants(moved.ants, @ants) and have_stuck_stayed(moved.ants, @ants)
  next.settle()
  next
}

fn Nest.neighbor(self, direction: Direction) -> Size {
  @find_ant(@ants[you].spot.toward(direction)) else fail Refusal.nobody_there
}

// A transfer can't stop early, so one that the receiver has no room for is refused altogether.
fn Nest.transfer(edit self, giver: Size, receiver: Size) {
  if @ants[giver].is_empty() { fail Refusal.giver_is_empty }
  if @ants[receiver].is_full() { fail Refusal.receiver_is_full }
  amount = min(@ants[giver].drops, @ants[receiver].caste.capacity - @ants[receiver].drops)
  if not @burrow.has_room(@ants[receiver].spot, @ants[receiver].drops + amount) {
    fail Refusal.no_room_to_swell
  }

  @ants[giver].drops -= amount
  @ants[receiver].drops += amount
}

fn Nest.step(edit self, direction: Direction) {
  claim if succeeds { is_step(@ants, old @ants, direction) }
  claim succeeds == (old self).can_step(direction)
  claim are_same_ants(@ants, old @ants) and have_stuck_stayed(@ants, old @ants)
  claim @has_nothing_climbed(old @ants)

  start = @ants[you].spot
  target = start.toward(direction)
  if @burrow.space_at(target) is none { fail Refusal.solid_earth }
  if not @burrow.has_room(target, @ants[you].drops) { fail Refusal.you_dont_fit }
  if @is_too_steep(@ants[you], direction) { fail Refusal.too_heavy_to_climb }

  if @find_ant(target) is some(sister) {
    // An empty sister climbs over you, or your own followers could wall you in.
    if @ants[sister].is_empty() { return @trade_places(you, sister) }
    @push(sister, direction)
  }

  @ants[you].spot = target
  @lead_followers(start, direction)
}

fn Nest.push(edit self, sister: Size, direction: Direction) {
  if @ants[sister].is_stuck() { fail Refusal.sister_is_stuck }
  target = @ants[sister].spot.toward(direction)
  if @burrow.space_at(target) is none or @find_ant(target) is not none {
    fail Refusal.sister_is_blocked
  }

  if not @burrow.has_room(target, @ants[sister].drops) { fail Refusal.sister_doesnt_fit }
  if @is_too_steep(@ants[sister], direction) { fail Refusal.too_heavy_to_climb }
  @ants[sister].spot = target
}

fn Nest.is_too_steep(self, ant: Ant, direction: Direction) -> Bool {
  direction == :up and ant.is_heavy() and @burrow.space_at(ant.spot.toward(:up)) == :shaft
}

fn Nest.trade_places(edit self, first: Size, second: Size) {
  proved require first < @ants.size and second < @ants.size
  proved require @burrow.has_room(@ants[second].spot, @ants[first].drops)
  proved require @burrow.has_room(@ants[first].spot, @ants[second].drops)

  (@ants[first].spot, @ants[second].spot) = (@ants[second].spot, @ants[first].spot)
}

// An empty sister steps into the gap that you left, another steps into hers, and so on.
fn Nest.lead_followers(edit self, start: Spot, direction: Direction) {
  proved require @is_vacant(start) and is_beside(@ants[you].spot, start, direction)
  claim are_same_ants(@ants, old @ants) and hold_same_drops(@ants, old @ants)
  claim have_stuck_stayed(@ants, old @ants)
  claim have_followed(@ants, old @ants, start) and have_only_empty_moved(@ants, old @ants)

  var gap = start, heading = direction, line: List<Size> = [you]
  while @next_follower(gap, heading, line) is some((follower, side)) {
    decreases count_outside(line, @ants.size)
    invariant @is_vacant(gap)
    invariant hold_same_drops(@ants, old @ants) and are_same_ants(@ants, old @ants)
    invariant is_line(line, @ants, old @ants, start) and have_only_empty_moved(@ants, old @ants)
    invariant gap == gap_behind(line, line.size - 1, old @ants, start)
    invariant is_beside(@ants[line[line.size - 1]].spot, gap, heading)

    gap = replace(edit @ants[follower].spot, gap)
    heading = opposite(side)
    proof one_fewer_outside(line, follower, @ants.size)
    line.push(follower)
  }

  prove is_whole_line(line, @ants, old @ants, start)
}

// Returns an empty sister beside the gap who isn't in the line yet, and the side that she's on. The
// one straight behind has the first turn.
fn Nest.next_follower(self, gap: Spot, heading: Direction, line: [Size]) -> (Size, Direction)? {
  proved require line.size > 0 and line[line.size - 1] < @ants.size
  spec leader = @ants[line[line.size - 1]].spot
  proved require is_beside(leader, gap, heading)
  claim if result is some((sister, side)) {
    sister < @ants.size
      and @ants[sister].drops == 0
      and not line.has(sister)
      and is_beside(@ants[sister].spot, gap, side)
  }

  claim every other in 0..@ants.size {
    if @ants[other].drops == 0 and not line.has(other) {
      her_turn = turn(@ants[other].spot, gap, leader)
      match result {
        some((sister, _)) => turn(@ants[sister].spot, gap, leader) <= her_turn
        none => her_turn == no_turn
      }
    }
  }

  sides = [opposite(heading), :up, :down, :left, :right]
  for tried, side in sides {
    invariant every other in 0..@ants.size {
      if @ants[other].drops == 0 and not line.has(other) {
        turn(@ants[other].spot, gap, leader) > tried
      }
    }

    sister = @find_ant(gap.toward(side)) else continue
    if @ants[sister].is_empty() and not line.has(sister) { return (sister, side) }
  }

  none
}

// Lets heavy ants slide down their shafts, a cell at a time, until all are at rest.
fn Nest.settle(edit self) {
  claim are_same_ants(@ants, old @ants) and hold_same_drops(@ants, old @ants)
  claim have_stuck_stayed(@ants, old @ants)
  claim @is_at_rest() and @has_slid_from(old @ants)

  while @find_slider() is some(slider) {
    decreases @ants.sum(ant => if ant.drops > 0 { Int.max_value() - ant.spot.row } else { 0 })
    invariant hold_same_drops(@ants, old @ants) and have_stuck_stayed(@ants, old @ants)
    invariant @have_laden_fallen(old @ants)
    invariant have_laden_kept_order(@ants, old @ants)
    invariant have_empty_made_way(@ants, old @ants)

    spec before = @ants
    below = @ants[slider].spot.toward(:down)
    if @find_ant(below) is some(other) {
      @trade_places(slider, other)
    } else {
      @ants[slider].spot = below
    }

    proof empty_make_way(@ants, before, slider)
  }
}

fn Nest.find_slider(self) -> Size? { @ants.find_where(ant => @is_sliding(ant)) }

// An empty ant is too slim to hold another up, so only one with nectar stops a slide.
fn Nest.is_sliding(self, ant: Ant) -> Bool {
  below = ant.spot.toward(:down)
  ant.is_heavy()
    and @burrow.space_at(ant.spot) == :shaft
    and @burrow.has_room(below, ant.drops)
    and @ants.all(other => other.spot != below or other.is_empty())
}
