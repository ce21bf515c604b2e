import colors { ColorSupport }
import ./layout
import ./nests

fn drawn(nest: Nest, size: (Int, Int)) -> Text {
  var frame = Frame.new(size)
  draw(edit frame, nest)
  frame.text()
}

// Returns the picture as a terminal with this palette shows it.
fn shown_with(palette: ColorSupport, nest: Nest) -> List<tui.Run> {
  (columns, rows) = nest.burrow.size()
  var frame = Frame.new((columns * 7, rows * 3)), display = tui.Display.new(tui.Modes { palette })
  draw(edit frame, nest)
  var screen = tui.Pane.new(frame.columns, frame.rows, 0)
  _ = screen.push(display.draw(frame).bytes)
  screen.frame(0).runs().flat_map(row => row)
}

test "a shaft's arrow and a store's name can be read on a terminal with 16 colors" {
  mark = each("↓", "store")
  run = shown_with(:ansi16, layout.parse(".@0 | . _")).first_where(run => run.text.contains(mark))
    else panic("it isn't drawn")
  expect run.style.color != run.style.background
}

test "no part of a space or an ant is lost in its background, however few the colors" {
  palette = each(ColorSupport.ansi16, ColorSupport.ansi256, ColorSupport.true_color)
  space = each("-", "=", ".", "|", "_")
  ant = each("", "@0", "@1", "@2", "@3", "s0", "s1", "s2", "B0", "B1", "B2", "B3", "B4")
  room = if space == "-" { 0 } else if space == "=" { 2 } else { 4 }
  if (ant.last_bytes(1).to_int() else 0) > room { return }

  // A narrow space has earth or an opening behind the ant, according to what's beside it.
  side = each("#", ".s1")
  player = if ant.starts_with("@") { "." } else { ".@0" }
  nest = layout.parse("{player} {side} #\n{side} {space}{ant} {side}\n# {side} #")
  for run in shown_with(palette, nest) {
    is_plain_earth_or_air = run.text.replace("░", "").is_blank()
    expect is_plain_earth_or_air or run.style.color != run.style.background
  }
}

test "you, a sister who can be pushed and one who is stuck have bellies of different colors" {
  palette = each(ColorSupport.ansi16, ColorSupport.ansi256, ColorSupport.true_color)
  runs = shown_with(palette, layout.parse(".@3 . .s1 . .B3 . .s2 . .B4"))
  [yours, small_half, big_half, small_full, big_full] = runs
      .filter(run => run.text.contains("/"))
      .map(run => run.style.color)
    else panic("there aren't five labels")
  expect small_half == big_half and small_full == big_full
  expect yours != small_half and yours != small_full and small_half != small_full
}

test "each space has its own shape and mark" {
  expect drawn(layout.parse("-@0 - = | _"), (35, 3)).lines() == [
    "░v░░░░░░░░░░░░▀▀▀▀▀▀▀┊     ┊┌     ┐",
    "░@•0/3    0     ≤2   ┊  ↓  ┊ store",
    "░╯╯╰░░░░░░░░░░▄▄▄▄▄▄▄┊     ┊└     ┘",
  ]
}

test "a narrow space opens toward each space beside it, and not toward the earth" {
  expect drawn(layout.parse(".@0 = #\n# = -\n# # |s2"), (21, 9)).lines() == [
    " v     ▀▀▀▀▀▀░░░░░░░░",
    " @•0/3   ≤2  ░░░░░░░░",
    " ╯╯╰   ▄     ░░░░░░░░",
    "░░░░░░░░     ▀░░░░░░░",
    "░░░░░░░░ ≤2      0░░░",
    "░░░░░░░░▄▄▄▄▄▄░░░ ░░░",
    "░░░░░░░░░░░░░░v  ▄▄▄┊",
    "░░░░░░░░░░░░░░ö•▐2/2▌",
    "░░░░░░░░░░░░░░╯╯ ▀▀▀┊",
  ]
}

test "every ant is drawn once, where she is and with what she holds, all through each solution" {
  puzzle = each(nests.all())
  (columns, rows) = puzzle.start.burrow.size()
  var current = copy puzzle.start
  for move in puzzle.solution {
    current = current.after(move)
    text = drawn(current, (columns * 7, rows * 3))
    expect text.count("/") == current.ants.size
    for ant in current.ants {
      middle = text.lines()[ant.spot.row * 3 + 1].char_list()[ant.spot.column * 7..].first_items(7)
      tile = middle.map(symbol => "{symbol}").join("")
      expect tile.contains("{ant.drops}/{ant.caste.capacity}")
      expect tile.contains(if ant.caste == :forager { "@" } else { "ö" })
    }
  }
}

test "a belly grows with each drop" {
  expect drawn(layout.parse(".@0 .B1 .s2 .B3 .B4"), (35, 3)).lines() == [
    " v     v      v  ▄▄▄ v ▄███▄v▄████▄",
    " @•0/3 ö•▐1/4▌ö•▐2/2▌ö•█3/4█ö██4/4█",
    " ╯╯╰   ╯╯╰    ╯╯ ▀▀▀ ╯╯▀███▀╯▀████▀",
  ]
}

test "the player stays in sight on a screen that's smaller than the nest" {
  for puzzle in nests.all() {
    var current = copy puzzle.start
    for move in puzzle.solution {
      current = current.after(move)
      expect drawn(current, (tile_columns, tile_rows)).contains("@")
      expect drawn(current, (20, 8)).contains("@")
    }
  }
}
