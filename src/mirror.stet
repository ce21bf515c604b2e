// Nests and moves as they look in a mirror.
import ./ant { Ant }
import ./burrow { Burrow, Space, Spot }
import ./nest { Nest }

// The leftmost and rightmost columns that are dug trade places, and so on inward.
pub fn of_nest(nest: Nest) -> Nest {
  ends = sum_of_ends(nest.burrow)
  var spaces = Map<Spot, Space>()
  for spot, space in nest.burrow.spaces { spaces[across(spot, ends)] = space }
  ants = nest.ants.map(ant => Ant { ..ant, spot: across(ant.spot, ends) })
  Nest.arrange(Burrow { spaces }, ants) catch _ { panic("an ant has lost her space") }
}

// Sisters who look alike can't be told apart, so their order doesn't count.
pub fn is_image(image: Nest, nest: Nest) -> Bool {
  flipped = of_nest(nest)
  image.burrow == flipped.burrow and Set.of(image.ants) == Set.of(flipped.ants)
}

fn sum_of_ends(burrow: Burrow) -> Int {
  columns = burrow.spaces.keys().map(spot => spot.column)
  (some(leftmost), some(rightmost)) = (columns.min(), columns.max()) else panic("nothing is dug")
  leftmost + rightmost
}

fn across(spot: Spot, ends: Int) -> Spot { Spot { ..spot, column: ends - spot.column } }
