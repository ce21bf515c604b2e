import ./nest { InvalidNest }

test "a nest is written as it was read, and the player comes first" {
  text = ".s1 =@2 -B0\n# _B4 #"
  expect format(parse(text)) == text
  expect parse(text).ants[0] == Ant { caste: :forager, drops: 2, spot: Spot { column: 1, row: 0 } }
}

test "a word that isn't a cell is refused" {
  word = each("x", "é", ".é", ".x1", ".s", ".s3", ".B5", ".B-1", ".B+1", ".B01", "#s0")
  expect parse(".@0 {word}") fails InvalidCell { word, spot: Spot { column: 1, row: 0 } }
}

test "a nest needs one player, and room for every ant" {
  expect parse(". .s1") fails InvalidNest.no_forager_first
  expect parse(".@0 .s1 .@0") fails InvalidNest.second_forager(Spot { column: 2, row: 0 })
  expect parse(each(". -@1", ".@0 =B3")) fails InvalidNest.ant_doesnt_fit(Spot {
    column: 1,
    row: 0,
  })
}
