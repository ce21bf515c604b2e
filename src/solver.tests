import ./layout

test "it finds the shortest solution" {
  expect shortest_solution(layout.parse(".s1 .@0 _B0")) == [:sip(:left), :feed(:right)]
  expect shortest_solution(layout.parse(".@0 .s1 . _")) == [:step(:right), :step(:right)]
}

test "a nest that's won needs no moves" { expect shortest_solution(layout.parse(".@0 _s1")) == [] }

test "it says so if there's no way to win" {
  expect shortest_solution(layout.parse(each(".@0 .s1 - _", ".@1 .s2 _"))) is none
}
