fn saved_win() -> List<u8> {
  var app = App(nests.all())
  for move in nests.all()[0].solution {
    if move is :step(direction) { app.point(direction) }
  }

  app.restart()
  app.point(:right)
  bytes.encode(app.progress())
}

test "a file is refused wherever it's cut short" {
  whole = saved_win()
  expect restore(whole) is not none
  for size in 0..whole.size { expect restore(whole[..size]) is none }
}

test "no change to a byte makes a best win that's better than par" (at: u16, byte: u8) {
  var contents = saved_win()
  contents[at % contents.size] = byte
  app = restore(contents) else return
  for entry in app.entries {
    :playable(attempt) = entry else continue
    if attempt.fewest_moves() is some(moves) { expect moves >= attempt.puzzle.par() }
  }
}
