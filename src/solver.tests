import random
import ./layout
import ./nests
import ./testing/model { Model, all_moves, random_model, read_model }

test "it finds the shortest solution" {
  expect shortest_solution(layout.parse(".s1 .@0 _B0")) == [:sip(:left), :feed(:right)]
  expect shortest_solution(layout.parse(".@0 .s1 . _")) == [:step(:right), :step(:right)]
}

test "a nest that's won needs no moves" { expect shortest_solution(layout.parse(".@0 _s1")) == [] }

test "it says so if there's no way to win" {
  expect shortest_solution(layout.parse(each(".@0 .s1 - _", ".@1 .s2 _"))) is none
}

test "at its limit it gives up, and doesn't call the nest lost" {
  // Nectar can't be sipped in a crack, so each position is one step on from the last.
  (picture, positions, moves) = each(("-@0 - - .s1 _", 3, some(3)), (".@1 . . . .", 5, none))
  expect search(layout.parse(picture), positions)?.size == moves
  expect search(layout.parse(picture), positions - 1) fails GaveUp {}
}

// Every position that the model can reach, and how far each is from a win. It shares nothing with
// the search, which works forward and stops at its first win. This works back from all the wins.
type Atlas { positions: List<Model>, moves_to_win: List<Size?> }

fn Atlas.new(start: Model) -> Atlas {
  var positions: List<Model> = [start], came_from: List<List<Size>> = [[]]
  var numbers = Map.of_pairs([(start.key(), 0)]), from = 0
  while from < positions.size {
    for move in all_moves {
      next = positions[from].after(move) else continue
      to = copy numbers.get_or_insert(next.key(), positions.size)
      if to == positions.size {
        positions.push(next)
        came_from.push([])
      }

      came_from[to].push(from)
    }

    from += 1
  }

  var moves_to_win = List<Size?>(), ring = List<Size>(), distance = 0
  for number, position in positions {
    moves_to_win.push(none)
    if position.is_won() { ring.push(number) }
  }

  while not ring.is_empty() {
    for number in ring { moves_to_win[number] = distance }
    earlier = ring.flat_map(number => came_from[number])
    ring = Set.of(earlier.filter(number => moves_to_win[number] is none)).keys()
    distance += 1
  }

  Atlas { positions, moves_to_win }
}

// Tries the search from positions spread evenly over the atlas, beginning with its start.
fn Atlas.check_search(self, most_tries: Size) {
  for number in 0..@positions.size by @positions.size.ceil_div(most_tries) {
    picture = @positions[number].picture()
    solution = shortest_solution(layout.parse(picture))
    expect (picture, solution?.size) == (picture, @moves_to_win[number])

    moves = solution else continue
    var position = copy @positions[number]
    for move in moves {
      position = position.after(move) else panic("the model refuses a move")
    }

    expect position.is_won()
  }
}

test "from the middle of each supplied nest, the search finds a shortest win, or there is none" {
  set_time_limit(120s)
  puzzle = each(nests.all())
  atlas = Atlas(read_model(layout.format(puzzle.start)))
  expect atlas.moves_to_win[0] == puzzle.par()
  atlas.check_search(most_tries: 80)
}

test "the same holds in small random nests" (seed: u64) {
  var rng = random.new(seed)
  Atlas(random_model(edit rng, columns: 3, rows: 3, most_sisters: 2)).check_search(most_tries: 20)
}

test "whatever its limit, the search gives the model's answer, or has too many positions" (
  seed: u64,
) {
  var rng = random.new(seed)
  model = random_model(edit rng, columns: 3, rows: 3, most_sisters: 2)
  atlas = Atlas(model)
  limit = 1 + rng.below(atlas.positions.size)
  solution = search(layout.parse(model.picture()), limit) catch _ {
    expect atlas.positions.size > limit
    return
  }

  expect solution?.size == atlas.moves_to_win[0]
}
