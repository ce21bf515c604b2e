// A nest as a player has dug it, and the edits that she can make. It keeps to the editor's limits,
// but may not be fit to play.
import ./ant { Ant, Caste, Drops }
import ./burrow { Burrow, Space, Spot }
import ./mirror
import ./nest { InvalidNest, Move, Nest, you }
import ./puzzle { Puzzle }
import ./solver

pub const columns = 11
pub const rows = 6
pub const most_sisters = 8
pub const most_drops = 12
pub const longest_name = 20

pub const top_left = Spot { column: 0, row: 0 }

// A change to one cell.
pub type Edit =
  | dig(Space)
  | fill_in
  | move_you
  | add_sister(Caste)
  | remove_sister
  | set_drops(Drops)

// Why a design or an edit is refused.
pub type Flaw =
  | bad_name
  | off_the_grid(Spot)
  | too_many_sisters
  | too_many_drops
  | invalid(InvalidNest)
  | overfull(Caste)
  | no_sister_there
  | no_ant_there

// Why a design can't be played. The first that applies is given.
pub type Unfit = would_slide | already_won | cant_be_won | too_big

pub type Design { pub readonly name: Text, pub readonly nest: Nest }
  claim 1 <= @name.size <= 20 and every byte in @name.bytes { 32 <= byte <= 126 }
  claim every spot, _ in @nest.burrow.spaces { 0 <= spot.column < 11 and 0 <= spot.row < 6 }
  // Besides you, there are at most 8 sisters.
  claim @nest.ants.size <= 9 and @nest.ants.sum(ant => ant.drops) <= 12

pub fn Design.new(name: Str, take burrow: Burrow, take ants: List<Ant>) -> Design fails Flaw {
  claim if succeeds {
    result.name == name and identical(result.nest.burrow.value, burrow) and result.nest.ants == ants
  }

  if not is_name(name) { fail Flaw.bad_name }
  for spot, _ in burrow.spaces {
    if not is_on_grid(spot) { fail Flaw.off_the_grid(spot) }
  }

  nest = Nest.arrange(burrow, ants) catch reason { fail Flaw.invalid(reason) }
  if nest.ants.size - 1 > most_sisters { fail Flaw.too_many_sisters }
  if nest.total_drops() > most_drops { fail Flaw.too_many_drops }
  Design { name, nest }
}

pub fn Design.blank() -> Design {
  burrow = Burrow { spaces: Map.of_pairs([(top_left, Space.chamber)]) }
  Design("My nest", burrow, [Ant { caste: :forager, drops: 0, spot: top_left }]) catch _ {
    panic("the blank nest is invalid")
  }
}

pub fn is_name(name: Str) -> Bool {
  1 <= name.size <= longest_name and name.bytes.all(byte => byte is ' '..='~')
}

pub fn is_start_of_name(text: Str) -> Bool { text.is_empty() or is_name(text) }

pub fn is_on_grid(spot: Spot) -> Bool { 0 <= spot.column < columns and 0 <= spot.row < rows }

pub fn Design.rename(edit self, name: Str) {
  require is_name(name)

  @name = name
}

// Returns the design as it would be after the edit, so a refusal can't change anything.
pub fn Design.after(self, change: Edit, spot: Spot) -> Design fails Flaw {
  var burrow = copy @nest.burrow.value, ants = copy @nest.ants
  match change {
    :dig(space) => burrow.spaces[spot] = space
    :fill_in => _ = burrow.spaces.swap_remove(spot)
    :move_you => ants[you].spot = spot
    :add_sister(caste) => ants.push(Ant { caste, drops: 0, spot })
    :remove_sister => {
      index = @nest.find_ant(spot) else fail Flaw.no_sister_there
      if index == you { fail Flaw.no_sister_there }
      _ = ants.remove(index)
    }
    :set_drops(drops) => {
      index = @nest.find_ant(spot) else fail Flaw.no_ant_there
      if drops > ants[index].caste.capacity { fail Flaw.overfull(ants[index].caste) }
      ants[index].drops = drops
    }
  }

  Design(@name, burrow, ants)
}

pub fn Design.flipped(self) -> Design {
  claim result.name == @name and mirror.is_exact_image(result.nest, @nest)

  Design { name: @name, nest: mirror.of_nest(@nest) }
}

// Makes a puzzle whose par is a shortest win.
pub fn Design.check(self) -> Puzzle fails Unfit | solver.CutShort {
  claim if succeeds {
    result.title == @name and result.lesson == "" and identical(result.start, @nest)
  }

  claim (fails Unfit.would_slide) == not @nest.is_at_rest()
  claim (fails Unfit.already_won) == (@nest.is_at_rest() and @nest.is_stocked())

  if @nest.has_slider() { fail Unfit.would_slide }
  if @nest.is_won() { fail Unfit.already_won }
  solution = solver.shortest_solution(@nest) catch solver.GaveUp(_) { fail Unfit.too_big }
  @solved_by(solution else fail Unfit.cant_be_won) else panic("the search's win was refused")
}

// Returns none unless the moves win.
pub fn Design.solved_by(self, take solution: List<Move>) -> Puzzle? {
  Puzzle.of(@name, lesson: "", @nest, solution) catch _ { none }
}
