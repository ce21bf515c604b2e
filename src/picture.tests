import ./layout
import ./nests

fn drawn(nest: Nest, size: (Int, Int)) -> Text {
  var frame = Frame.new(size)
  draw(edit frame, nest)
  frame.text()
}

test "each space has its own shape and mark" {
  expect drawn(layout.parse("-@0 - = | _"), (35, 3)).lines() == [
    "░v░░░░░░░░░░░░▀▀▀▀▀▀▀┊     ┊┌     ┐",
    "░@•0/3    0     ≤2   ┊  ↓  ┊ store",
    "░╯╯╰░░░░░░░░░░▄▄▄▄▄▄▄┊     ┊└     ┘",
  ]
}

test "a belly grows with each drop" {
  expect drawn(layout.parse(".@0 .B1 .s2 .B3 .B4"), (35, 3)).lines() == [
    " v     v      v  ▄▄▄ v ▄███▄v▄████▄",
    " @•0/3 ö•▐1/4▌ö•▐2/2▌ö•█3/4█ö██4/4█",
    " ╯╯╰   ╯╯╰    ╯╯ ▀▀▀ ╯╯▀███▀╯▀████▀",
  ]
}

test "the player stays in sight on a screen that's smaller than the nest" {
  for puzzle in nests.all() {
    var current = copy puzzle.start
    for move in puzzle.solution {
      current = current.after(move)
      expect drawn(current, (tile_columns, tile_rows)).contains("@")
      expect drawn(current, (20, 8)).contains("@")
    }
  }
}
