// Finds the shortest way to win, by trying every position in order of its distance.
import cores
import ./ant { Caste }
import ./burrow { Direction }
import ./nest { Move, Nest }
import ./puzzle { is_solution }

const most_positions = 500_000

// The nest has too many positions for the search to tell whether it can be won.
pub data GaveUp {}

// A signal has stopped the search, which says nothing about the nest. The game is about to end.
pub data CutShort {}

// Sisters of one caste are alike, so a position is known by its ants in sorted order.
type PositionKey = List<(Int, Int, Caste, Int)>

// How a position was first reached: by this move, from that earlier entry in the list of links.
type Link { move: Move, previous: Size? }

// Returns none if the nest can't be won from here.
pub fn shortest_solution(start: Nest) -> List<Move>? {
  claim if succeeds and result is some(moves) { is_solution(start, moves) }

  // On a thread of its own, a long search holds up neither saving nor a signal.
  found = cores.compute(() => search(start, most_positions)) else fail CutShort {}
  moves = try found
  if not is_solution(start, moves) { panic("the search found moves that don't win") }
  moves
}

// Gives up only once it has seen `limit` positions, none of them won, and there are more.
fn search(start: Nest, limit: Size) -> List<Move>? {
  if start.is_won() { return List<Move>() }
  moves = Direction.all.flat_map(way => [Move.step(way), Move.sip(way), Move.feed(way)])
  var seen = Set<PositionKey>(), links = List<Link>(), queue = Deque<(Nest, Size?)>()
  seen.add(key_of(start))
  queue.push_back((start, none))
  while queue.pop_front() is some((position, link)) {
    for move in moves {
      next = position.after(move) catch _ { continue }
      key = key_of(next)
      if seen.has(key) { continue }
      if next.is_won() { return moves_to(links, link) + [move] }
      if seen.size >= limit { fail GaveUp {} }
      seen.add(key)
      queue.push_back((next, links.size))
      links.push(Link { move, previous: link })
    }
  }

  none
}

fn key_of(position: Nest) -> PositionKey {
  // The key leaves nothing out, or the search could skip a position that it hasn't seen.
  claim result.size == position.ants.size and every ant in position.ants {
    result.has((ant.spot.column, ant.spot.row, ant.caste, Int(ant.drops)))
  }

  var key: PositionKey =
    position.ants.map(ant => (ant.spot.column, ant.spot.row, ant.caste, Int(ant.drops)))
  key.sort_by(entry => (entry.0, entry.1))
  key
}

fn moves_to(links: [Link], last: Size?) -> List<Move> {
  var moves = List<Move>(), link = last
  while link is some(index) {
    moves.push(links[index].move)
    link = links[index].previous
  }

  moves.reversed()
}
