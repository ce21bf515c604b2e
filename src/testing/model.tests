// A plain model of the rules, for tests to compare the game with. It moves words around a grid, in
// the notation of layout.stet, and calls nothing of the game's.
import random
import ../burrow { Direction }
import ../nest { Move }

type Cell = (Int, Int)

// `ground` has each cell's symbol, and `ants` each ant's letter and drops.
pub type Model {
  columns: Size,
  rows: Size,
  ground: Frozen<Map<Cell, Char>>,
  ants: Map<Cell, (Char, Int)>,
}

pub const all_moves = Direction.all.flat_map(way => [Move.step(way), Move.sip(way), Move.feed(way)])

table room(ground: Char) -> Int {
  '#'  => -1
  '-'  => 0
  '='  => 2
  else => 4
}

table capacity(letter: Char) -> Int {
  '@'  => 3
  's'  => 2
  else => 4
}

table offset(direction: Direction) -> Cell {
  :up    => (0, -1)
  :down  => (0, 1)
  :left  => (-1, 0)
  :right => (1, 0)
}

fn plus(cell: Cell, way: Cell) -> Cell { (cell.0 + way.0, cell.1 + way.1) }

fn Model.ground_at(self, cell: Cell) -> Char { @ground.get(cell) else '#' }

fn Model.has_empty(self, cell: Cell) -> Bool { @ants.get(cell) is some((_, 0)) }

fn Model.has_jar(self, cell: Cell) -> Bool { @ants.get(cell) is some(('s', 2) | ('B', 4)) }

fn Model.exchange(edit self, a: Cell, b: Cell) {
  at_a = @ants.swap_remove(a)
  at_b = @ants.swap_remove(b)
  if at_a is some(ant) { @ants[b] = ant }
  if at_b is some(ant) { @ants[a] = ant }
}

fn Model.can_go(self, from: Cell, way: Cell) -> Bool {
  drops = @ants[from].1
  ground = @ground_at(plus(from, way))
  drops <= room(ground) and not (drops > 0 and ground == '|' and way == (0, -1))
}

fn Model.walk(edit self, you: Cell, way: Cell) -> Bool {
  ahead = plus(you, way)
  if not @can_go(you, way) or @has_jar(ahead) { return false }
  if @has_empty(ahead) {
    @exchange(you, ahead)
    return true
  }

  if @ants.has(ahead) {
    if not @can_go(ahead, way) or @ants.has(plus(ahead, way)) { return false }
    @exchange(ahead, plus(ahead, way))
  }

  @exchange(you, ahead)
  @follow(you, (-way.0, -way.1), [ahead])
  true
}

fn Model.follow(edit self, gap: Cell, behind: Cell, arrived: [Cell]) {
  for way in [behind, (0, -1), (0, 1), (-1, 0), (1, 0)] {
    from = plus(gap, way)
    if @has_empty(from) and not arrived.has(from) {
      @exchange(from, gap)
      return @follow(from, way, arrived + [gap])
    }
  }
}

// Pours a drop at a time, and only then looks at whether the receiver fits.
fn Model.pour(edit self, from: Cell, to: Cell) -> Bool {
  if not @ants.has(from) or not @ants.has(to) { return false }
  var poured = 0
  while @ants[from].1 > 0 and @ants[to].1 < capacity(@ants[to].0) {
    @ants[from].1 -= 1
    @ants[to].1 += 1
    poured += 1
  }

  poured > 0 and @ants[to].1 <= room(@ground_at(to))
}

// The lowest ant who can fall goes first.
fn Model.fall(edit self) {
  while @ants.keys().filter(cell => @can_fall(cell)).max_by(cell => cell.1) is some(cell) {
    @exchange(cell, plus(cell, (0, 1)))
  }
}

fn Model.can_fall(self, cell: Cell) -> Bool {
  if @ground_at(cell) != '|' { return false }
  below = plus(cell, (0, 1))
  is_loose = not @has_empty(cell) and not @has_jar(cell)
  is_clear = not @ants.has(below) or @has_empty(below)
  is_loose and is_clear and @can_go(cell, (0, 1))
}

// Returns none if the move is refused.
pub fn Model.after(self, move: Move) -> Model? {
  you = @ants.keys().first_where(cell => @ants[cell].0 == '@') else panic("the player is gone")
  var next = copy self
  is_allowed = match move {
    :step(direction) => next.walk(you, offset(direction))
    :sip(direction) => next.pour(plus(you, offset(direction)), you)
    :feed(direction) => next.pour(you, plus(you, offset(direction)))
  }

  if not is_allowed { return none }
  next.fall()
  next
}

pub fn Model.is_won(self) -> Bool {
  not @ants.any((cell, ant) => ant.1 > 0 and (ant.0 == '@' or @ground_at(cell) != '_'))
}

pub fn Model.picture(self) -> Text {
  lines = List.filled_by(@rows, row => {
    words = List.filled_by(@columns, column => {
      ant = if @ants.get((column, row)) is some((letter, drops)) { "{letter}{drops}" } else { "" }
      "{@ground_at((column, row))}{ant}"
    })

    words.join(" ")
  })

  lines.join("\n")
}

// Two positions in one nest have the same key if they look the same.
pub fn Model.key(self) -> List<(Cell, Char, Int)> {
  @ants.map((cell, ant) => (cell, ant.0, ant.1)).sorted()
}

pub fn read_model(picture: Str) -> Model {
  lines = picture.lines()
  var ground = Map<Cell, Char>(), ants = Map<Cell, (Char, Int)>()
  for row, line in lines {
    for column, word in line.words().list() {
      ground[(column, row)] = word.char_list()[0]
      if word.size > 1 {
        ants[(column, row)] = (word.char_list()[1], word[2..].to_int() else panic("no drops"))
      }
    }
  }

  Model { columns: lines[0].words().count(), rows: lines.size, ground: Frozen.of(ground), ants }
}

pub fn random_model(edit rng: random.Rng, columns: Size, rows: Size, most_sisters: Size) -> Model {
  symbols = "#-==..._|||".char_list()
  var ground = Map<Cell, Char>()
  for row in 0..rows {
    for column in 0..columns { ground[(column, row)] = symbols[rng.below(symbols.size)] }
  }

  // With this corner open, the game's picture is always as large as the model's.
  ground[(columns - 1, rows - 1)] = '_'
  var model = Model { columns, rows, ground: Frozen.of(ground), ants: Map() }
  var open = model.ground.keys().filter(cell => model.ground_at(cell) != '#')
  rng.shuffle(edit open)
  for i, cell in open.first_items(2 + rng.below(most_sisters)) {
    letter: Char = if i == 0 { '@' } else if rng.below(2) == 0 { 's' } else { 'B' }
    most = min(capacity(letter), room(model.ground_at(cell)))
    model.ants[cell] = (letter, rng.below(most + 1))
  }

  model.fall()
  model
}

// A plain model of a flip, which turns round the words of each row.
pub fn flipped_words(picture: Str) -> Text {
  rows = picture.lines().map(line => line.words().list())
  margin = rows.filter_map(row => row.find_where(word => word != "#")).min() else panic("no space")
  rows.map(row => (row[..margin] + row[margin..].reversed()).join(" ")).join("\n")
}
