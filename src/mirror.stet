// Nests and moves as they look in a mirror. The rules aren't quite the same there, since a sister
// on the left follows before one on the right.
import ./ant { Ant }
import ./burrow { Burrow, Direction, Space, Spot }
import ./nest { Move, Nest }

// The leftmost and rightmost columns that are dug trade places, and so on inward.
pub fn of_nest(nest: Nest) -> Nest {
  ends = sum_of_ends(nest.burrow)
  var spaces = Map<Spot, Space>()
  for spot, space in nest.burrow.spaces { spaces[across(spot, ends)] = space }
  ants = nest.ants.map(ant => Ant { ..ant, spot: across(ant.spot, ends) })
  Nest.arrange(Burrow { spaces }, ants) catch _ { panic("an ant has lost her space") }
}

// Sisters who look alike can't be told apart, so their order doesn't count.
pub fn is_image(image: Nest, nest: Nest) -> Bool {
  flipped = of_nest(nest)
  image.burrow == flipped.burrow and Set.of(image.ants) == Set.of(flipped.ants)
}

pub table of_move(move: Move) -> Move {
  :step(direction) => :step(of_direction(direction))
  :sip(direction)  => :sip(of_direction(direction))
  :feed(direction) => :feed(of_direction(direction))
}

table of_direction(direction: Direction) -> Direction {
  :up    => :up
  :down  => :down
  :left  => :right
  :right => :left
}

fn sum_of_ends(burrow: Burrow) -> Int {
  columns = burrow.spaces.keys().map(spot => spot.column)
  (some(leftmost), some(rightmost)) = (columns.min(), columns.max()) else panic("nothing is dug")
  leftmost + rightmost
}

fn across(spot: Spot, ends: Int) -> Spot { Spot { ..spot, column: ends - spot.column } }
