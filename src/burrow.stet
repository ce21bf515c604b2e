// The spaces that the colony has dug, seen from the side. Everything else is solid earth.

// Row 0 is nearest the surface.
pub data Spot { column: Int, row: Int }

pub table Direction | columns: Int | rows: Int {
  up                | 0            | -1
  down              | 0            | 1
  left              | -1           | 0
  right             | 1            | 0
}

pub table opposite(direction: Direction) -> Direction {
  :up    => :down
  :down  => :up
  :left  => :right
  :right => :left
}

pub fn Spot.toward(self, direction: Direction) -> Spot {
  // The claims on a move use this too, so it has to be right by itself.
  claim match direction {
    :up => result.column == @column and result.row == @row - 1
    :down => result.column == @column and result.row == @row + 1
    :left => result.column == @column - 1 and result.row == @row
    :right => result.column == @column + 1 and result.row == @row
  }

  Spot { column: @column + direction.columns, row: @row + direction.rows }
}

// `room` is the most drops that an ant may hold while she's in the space.
pub table Space | room: Int {
  crack         | 0
  tunnel        | 2
  chamber       | 4
  shaft         | 4
  store         | 4
}

pub data Burrow { spaces: Map<Spot, Space> }

// Returns none for solid earth.
pub fn Burrow.space_at(self, spot: Spot) -> Space? { @spaces.get(spot) }

pub fn Burrow.has_room(self, spot: Spot, drops: Int) -> Bool {
  claim result == (@spaces.has(spot) and drops <= @spaces[spot].room)

  @space_at(spot) is some(space) and drops <= space.room
}

// Returns the columns and rows that it takes to draw every space.
pub fn Burrow.size(self) -> (Int, Int) {
  var columns = 0, rows = 0
  for spot, _ in @spaces {
    columns = max(columns, spot.column + 1)
    rows = max(rows, spot.row + 1)
  }

  (columns, rows)
}
