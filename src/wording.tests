import system { FsError }

test for_move {
  :step(:up)    => "go up"
  :step(:down)  => "go down"
  :step(:left)  => "go left"
  :step(:right) => "go right"
  :sip(:up)     => "sip from the sister above you"
  :sip(:left)   => "sip from the sister on the left"
  :feed(:down)  => "feed the sister below you"
  :feed(:right) => "feed the sister on the right"
}

test "the warning about saving fits on one row, whatever the disk says" {
  problem = each(
    [Problem.no_folder, :another_game, :other_progress]
      + FsError.all.map(error => Problem.disk(error))
  )
  expect for_problem(problem).char_count() <= 78
}
