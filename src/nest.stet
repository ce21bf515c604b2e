// The rules of the game: a burrow, the ants in it, and what each move does to them.
import ./ant { Ant }
import ./burrow { Burrow, Direction, Spot }

pub type Move = step(Direction)

// Why a move can't be made.
pub type Refusal = solid_earth | you_dont_fit | sister_is_blocked

pub type InvalidNest = no_forager_first | ant_doesnt_fit | ants_overlap

// The player's position in `ants`.
pub const you = 0

pub type Nest { pub readonly burrow: Frozen<Burrow>, pub readonly ants: List<Ant> }
  claim @ants.size > 0 and @ants[you].caste == :forager
  // No ant is in the earth, or in a space that's too small for her.
  claim every ant in @ants { @burrow.has_room(ant.spot, ant.drops) }
  claim are_apart(@ants)

spec fn are_apart(ants: [Ant]) -> Bool {
  every i in 0..ants.size {
    every j in 0..i { ants[i].spot != ants[j].spot }
  }
}

pub fn Nest.new(take burrow: Burrow, take ants: List<Ant>) -> Nest {
  if ants.first()?.caste != :forager { fail InvalidNest.no_forager_first }
  if not ants.all(ant => burrow.has_room(ant.spot, ant.drops)) { fail InvalidNest.ant_doesnt_fit }
  for i, ant in ants {
    invariant are_apart(ants[..i])

    if ants[..i].any(other => other.spot == ant.spot) { fail InvalidNest.ants_overlap }
  }

  Nest { burrow: Frozen.of(burrow), ants }
}

// Returns the position in `ants` of the ant who is there.
pub fn Nest.find_ant(self, spot: Spot) -> Size? { @ants.find_where(ant => ant.spot == spot) }

// Returns the nest as it would be after the move, so a refusal can't change anything.
pub fn Nest.after(self, move: Move) -> Nest {
  var next = copy self
  match move {
    :step(direction) => next.step(direction)
  }

  next
}

fn Nest.step(edit self, direction: Direction) {
  target = @ants[you].spot.toward(direction)
  if @burrow.space_at(target) is none { fail Refusal.solid_earth }
  if not @burrow.has_room(target, @ants[you].drops) { fail Refusal.you_dont_fit }
  if @find_ant(target) is not none { fail Refusal.sister_is_blocked }
  @ants[you].spot = target
}
