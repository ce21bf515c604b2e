import ./layout

// Returns the layout after a step in each direction.
fn after_steps(text: Str, directions: [Direction]) -> Text {
  var current = layout.parse(text)
  for direction in directions { current = current.after(:step(direction)) }
  layout.format(current)
}

test "you walk through open spaces, but not through earth" {
  expect after_steps(".@0 .\n# .", [:right, :down]) == ". .\n# .@0"
  expect after_steps(".@0 .\n# .", [each(:up, :down, :left)]) fails Refusal.solid_earth
}

test "your belly decides where you fit" {
  expect after_steps(".@0 -", [:right]) == ". -@0"
  expect after_steps(".@1 -", [:right]) fails Refusal.you_dont_fit
  expect after_steps(".@2 =", [:right]) == ". =@2"
  expect after_steps(".@3 =", [:right]) fails Refusal.you_dont_fit
}

test "two ants can't start in one place" {
  spot = Spot { column: 0, row: 0 }
  burrow = Burrow { spaces: Map.of_pairs([(spot, :chamber)]) }
  ants: List<Ant> = [Ant { caste: :forager, drops: 0, spot }, Ant { caste: :minor, drops: 0, spot }]
  expect Nest.new(burrow, ants) fails InvalidNest.ants_overlap
}
