// Draws a nest in cross-section. Every space and ant has a shape or a mark of its own, so the
// picture can be read without color, except that a full big sister hides the space that she's in.
import extra/tui { Color, Frame, Style }
import ./ant { Ant, Drops }
import ./burrow { Burrow, Direction, Space, Spot }
import ./design
import ./nest { Nest, you }

// Each spot is a tile of characters. A character is two pixels tall, by way of half blocks.
const tile_columns = 7
const tile_rows = 3

// The screen row of the grass, counting from the nest's top.
const surface_row = -3

const sky: Color = :rgb(236, 176, 110)
const dry_grass: Color = :rgb(122, 98, 34)
const earth: Color = :rgb(104, 68, 42)
const grit: Color = :rgb(124, 84, 52)
const dark: Color = :rgb(26, 18, 14)
const nectar: Color = :rgb(255, 206, 92)
const packed_nectar: Color = :rgb(244, 132, 24)
const sister_body: Color = :rgb(240, 214, 184)
const your_body: Color = :rgb(110, 230, 255)

const cursor_style = Style { color: :rgb(255, 255, 255), background: dark, bold: true }

// How many pixels of earth line a space, at each side and at the top and bottom.
table wall_thickness(space: Space) -> (Int, Int) {
  :crack                       => (3, 2)
  :tunnel                      => (1, 1)
  :chamber or :shaft or :store => (0, 0)
}

// A space's marks, their color, and the color behind them. Marks of the same hue as their
// background have to be bright, or a terminal with 16 colors rounds both to one.
table decoration(space: Space) -> ([Str; 3], Color, Color) {
  :crack   => (["       ", "   0   ", "       "], :rgb(190, 120, 100), dark)
  :tunnel  => (["       ", "  ≤2   ", "       "], :rgb(150, 124, 100), dark)
  :chamber => (["       ", "   ·   ", "       "], :rgb(84, 66, 54), dark)
  :shaft   => (["┊     ┊", "┊  ↓  ┊", "┊     ┊"], :rgb(132, 160, 224), :rgb(20, 26, 44))
  :store   => (["┌     ┐", " store ", "└     ┘"], :rgb(120, 220, 130), :rgb(20, 58, 36))
}

// H is her head, and n/c her drops and capacity. A belly of two drops just fills a tunnel.
table sprite(drops: Drops) -> [Str; 3] {
  0 => [" v     ", " H•n/c ", " ╯╯╰   "]
  1 => ["v      ", "H•▐n/c▌", "╯╯╰    "]
  2 => ["v  ▄▄▄ ", "H•▐n/c▌", "╯╯ ▀▀▀ "]
  3 => ["v ▄███▄", "H•█n/c█", "╯╯▀███▀"]
  4 => ["v▄████▄", "H██n/c█", "╯▀████▀"]
}

// Fills the frame. The nest is in the middle, or scrolls with the player if it doesn't fit.
pub fn draw(edit frame: Frame, nest: Nest) {
  _ = draw_tiles(edit frame, nest, nest.burrow.size(), nest.ants[you].spot)
}

// Draws the editor's whole grid, which scrolls with the cursor. The cursor only takes the corners
// of its tile, so it hides no ant's label.
pub fn draw_with_cursor(edit frame: Frame, nest: Nest, cursor: Spot) {
  (left, top) = draw_tiles(edit frame, nest, (design.columns, design.rows), cursor)
  x = left + cursor.column * tile_columns
  y = top + cursor.row * tile_rows
  frame.put(x, y, "╔", cursor_style)
  frame.put(x + tile_columns - 1, y, "╗", cursor_style)
  frame.put(x, y + tile_rows - 1, "╚", cursor_style)
  frame.put(x + tile_columns - 1, y + tile_rows - 1, "╝", cursor_style)
}

// Keeps `focus` in sight, and returns where the first tile starts.
fn draw_tiles(edit frame: Frame, nest: Nest, tiles: (Int, Int), focus: Spot) -> (Int, Int) {
  left = origin(frame.columns, tiles.0, tile_columns, focus.column)
  top = origin(frame.rows, tiles.1, tile_rows, focus.row)
  for row in 0..frame.rows {
    for column in 0..frame.columns {
      (symbol, style) = character_at(nest, column - left, row - top)
      frame.put(column, row, "{symbol}", style)
    }
  }

  (left, top)
}

// Returns where the first tile starts along one side of the frame.
fn origin(frame_size: Int, tiles: Int, tile_size: Int, focus_tile: Int) -> Int {
  spare = frame_size - tiles * tile_size
  if spare >= 0 { return spare.ceil_div(2) }
  ((frame_size - tile_size) / 2 - focus_tile * tile_size).clamp(spare, 0)
}

fn character_at(nest: Nest, column: Int, row: Int) -> (Char, Style) {
  spot = Spot { column: column.floor_div(tile_columns), row: row.floor_div(tile_rows) }
  space = nest.burrow.space_at(spot) else return scenery(column, row)
  x = column.floor_mod(tile_columns)
  y = row.floor_mod(tile_rows)
  (marks, mark_color, air) = decoration(space)
  upper = if is_dug(nest.burrow, spot, space, x, 2 * y) { air } else { earth }
  lower = if is_dug(nest.burrow, spot, space, x, 2 * y + 1) { air } else { earth }

  occupant = nest.find_ant(spot)
  if occupant is some(index) and ant_part(nest.ants[index], x, y, upper, lower) is some(part) {
    return part
  }

  if upper != lower {
    return (if upper == earth { '▀' } else { '▄' }, Style { color: earth, background: air })
  }

  if upper == earth { return scenery(column, row) }
  is_covered = occupant is not none and y == 1
  (
    if is_covered { ' ' } else { marks[y].char_list()[x] },
    Style { color: mark_color, background: air },
  )
}

// A narrow space is a hollow in the middle of its tile, with an arm to each space beside it.
fn is_dug(burrow: Burrow, spot: Spot, space: Space, x: Int, y: Int) -> Bool {
  (side, roof) = wall_thickness(space)
  across: Direction? = if x < side {
    :left
  } else if x >= tile_columns - side {
    :right
  } else {
    none
  }

  along: Direction? = if y < roof { :up } else if y >= 2 * tile_rows - roof { :down } else { none }
  match (across, along) {
    (none, none) => true
    (some(arm), none) | (none, some(arm)) => burrow.space_at(spot.toward(arm)) is not none
    (some(_), some(_)) => false
  }
}

// Returns none where the sprite lets the space show through.
fn ant_part(ant: Ant, x: Int, y: Int, upper: Color, lower: Color) -> (Char, Style)? {
  is_you = ant.caste == :forager
  body = Style {
    color: if is_you { your_body } else { sister_body },
    background: upper,
    bold: true,
  }

  belly = if is_you { your_body } else if ant.is_stuck() { packed_nectar } else { nectar }
  label = if ant.is_empty() {
    body
  } else {
    Style { color: belly, background: dark, reverse: true }
  }

  part = sprite(ant.drops)[y].char_list()[x]
  match part {
    ' ' => none
    'H' => (if is_you { '@' } else { 'ö' }, body)
    'n' => (digit(ant.drops), label)
    '/' => (part, label)
    'c' => (digit(ant.caste.capacity), label)
    '▀' => (part, Style { color: belly, background: lower })
    '▄' | '█' | '▐' | '▌' => (part, Style { color: belly, background: upper })
    else => (part, body)
  }
}

fn digit(drops: Drops) -> Char { "01234".char_list()[drops] }

// The sky, the grass and the solid earth.
fn scenery(column: Int, row: Int) -> (Char, Style) {
  if row > surface_row { return ('░', Style { color: grit, background: earth }) }
  tufts = `  ,  \|/    .   \/  ,     |/ .   `.char_list()
  symbol: Char = if row == surface_row { tufts[column.floor_mod(tufts.size)] } else { ' ' }
  (symbol, Style { color: dry_grass, background: sky })
}
