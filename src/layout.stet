// Nests written as text, with a word for each cell.
//
// A word starts with its space: # earth, - crack, = tunnel, . chamber, | shaft or _ store. If an
// ant is there, her caste and her drops follow: @ is the player, s a small sister and B a big one.
// So =B2 is a big sister in a tunnel, holding two drops.
import ./ant { Ant, Caste, Drops }
import ./burrow { Burrow, Space, Spot }
import ./nest { Nest }

pub data InvalidCell { word: Text, spot: Spot }

const earth = "#"

table space_symbol(space: Space) -> Str {
  :crack   => "-"
  :tunnel  => "="
  :chamber => "."
  :shaft   => "|"
  :store   => "_"
}

table caste_symbol(caste: Caste) -> Str {
  :forager => "@"
  :minor   => "s"
  :major   => "B"
}

pub fn parse(text: Str) -> Nest {
  (burrow, ants) = parse_cells(text)
  Nest.new(burrow, ants)
}

// Puts the player first, but doesn't check that the ants make a nest.
pub fn parse_cells(text: Str) -> (Burrow, List<Ant>) {
  var spaces = Map<Spot, Space>(), ants = List<Ant>()
  for row, line in text.lines() {
    for column, word in line.words().list() {
      if word == earth { continue }
      spot = Spot { column, row }
      space = Space.all.first_where(space => word.starts_with(space_symbol(space)))
        else fail InvalidCell { word, spot }
      spaces[spot] = space
      if word.size > 1 {
        ants.push(parse_ant(word[1..], spot) else fail InvalidCell { word, spot })
      }
    }
  }

  ants.sort_by(ant => ant.caste != :forager)
  (Burrow { spaces }, ants)
}

fn parse_ant(word: Str, spot: Spot) -> Ant? {
  caste = try Caste.all.first_where(caste => word.starts_with(caste_symbol(caste)))
  [_, digit] = word.bytes else return none
  drops = try Drops.of(try digit.to_digit(10))
  if drops > caste.capacity { return none }
  Ant { caste, drops, spot }
}

// Writes the nest as `parse` reads it, with one space between words.
pub fn format(nest: Nest) -> Text {
  (columns, rows) = nest.burrow.size()
  lines = List.filled_by(rows, row => {
    List.filled_by(columns, column => format_cell(nest, Spot { column, row })).join(" ")
  })

  lines.join("\n")
}

fn format_cell(nest: Nest, spot: Spot) -> Text {
  space = nest.burrow.space_at(spot) else return earth
  index = nest.find_ant(spot) else return space_symbol(space)
  ant = nest.ants[index]
  "{space_symbol(space)}{caste_symbol(ant.caste)}{ant.drops}"
}
