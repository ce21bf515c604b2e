// Nests and moves as they look in a mirror. The rules aren't quite the same there, since a sister
// on the left follows before one on the right.
import ./ant { Ant }
import ./burrow { Burrow, Direction, Space, Spot }
import ./nest { Move, Nest }

// Each space and ant is in the same row, as far from one end of the nest as it was from the other.
// The ants are also listed in the same order. This is what the claims mean by a mirror image.
pub spec fn is_exact_image(image: Nest, nest: Nest) -> Bool {
  any ends: Int {
    has_ends(nest.burrow, ends) and is_image_about(ends, image, nest)
  }
}

// `ends` is the sum of the leftmost and rightmost columns that are dug.
spec fn has_ends(burrow: Burrow, ends: Int) -> Bool {
  any left, _ in burrow.spaces {
    any right, _ in burrow.spaces {
      ends == left.column + right.column
        and every spot, _ in burrow.spaces { left.column <= spot.column <= right.column }
    }
  }
}

spec fn is_image_about(ends: Int, image: Nest, nest: Nest) -> Bool {
  has_all_across(image.burrow, nest.burrow, ends)
    and has_all_across(nest.burrow, image.burrow, ends)
    and image.ants.size == nest.ants.size
    and every i, ant in nest.ants {
      image.ants[i].caste == ant.caste
        and image.ants[i].drops == ant.drops
        and is_across(image.ants[i].spot, ant.spot, ends)
    }
}

spec fn has_all_across(image: Burrow, burrow: Burrow, ends: Int) -> Bool {
  every spot, space in burrow.spaces {
    any other, same in image.spaces { is_across(other, spot, ends) and same == space }
  }
}

spec fn is_across(a: Spot, b: Spot, ends: Int) -> Bool {
  a.row == b.row and a.column + b.column == ends
}

// The leftmost and rightmost columns that are dug trade places, and so on inward.
pub fn of_nest(nest: Nest) -> Nest {
  claim is_exact_image(result, nest)

  ends = sum_of_ends(nest.burrow)
  var spaces = Map<Spot, Space>()
  for spot, space in nest.burrow.spaces {
    invariant every done, kind in nest.burrow.spaces {
      if not _rest.has(done) {
        any other, same in spaces { is_across(other, done, ends) and same == kind }
      }
    }

    invariant has_all_across(nest.burrow, Burrow { spaces }, ends)

    spaces[across(spot, ends)] = space
  }

  ants = nest.ants.map(ant => Ant { ..ant, spot: across(ant.spot, ends) })
  image = Nest.arrange(Burrow { spaces }, ants) catch _ { panic("an ant has lost her space") }
  prove is_image_about(ends, image, nest)
  image
}

// Whether a player would see a mirror image. She can't tell apart sisters who look alike, so their
// order doesn't count here.
pub fn looks_like_image(image: Nest, nest: Nest) -> Bool {
  flipped = of_nest(nest)
  image.burrow == flipped.burrow and Set.of(image.ants) == Set.of(flipped.ants)
}

// Whether the nest is its own mirror image.
pub fn is_symmetric(nest: Nest) -> Bool { looks_like_image(nest, nest) }

pub fn of_moves(moves: [Move]) -> List<Move> { moves.map(move => of_move(move)) }

pub table of_move(move: Move) -> Move {
  :step(direction) => :step(of_direction(direction))
  :sip(direction)  => :sip(of_direction(direction))
  :feed(direction) => :feed(of_direction(direction))
}

table of_direction(direction: Direction) -> Direction {
  :up    => :up
  :down  => :down
  :left  => :right
  :right => :left
}

fn sum_of_ends(burrow: Burrow) -> Int {
  claim has_ends(burrow, result)

  columns = burrow.spaces.keys().map(spot => spot.column)
  (some(leftmost), some(rightmost)) = (columns.min(), columns.max()) else panic("nothing is dug")
  leftmost + rightmost
}

fn across(spot: Spot, ends: Int) -> Spot { Spot { ..spot, column: ends - spot.column } }

pub proof fn flipping_twice_changes_nothing(nest: Nest, once: Nest, twice: Nest) {
  require is_exact_image(once, nest), is_exact_image(twice, once)
  claim twice.burrow.spaces == nest.burrow.spaces and twice.ants == nest.ants
}

pub proof fn flipping_goes_both_ways(image: Nest, nest: Nest) {
  require is_exact_image(image, nest)
  claim is_exact_image(nest, image)
}
