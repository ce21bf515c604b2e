// Nests for the tests of several modules.
import random
import ../app { App }
import ../attempt { Attempt }
import ../design { Design }
import ../entry { Entry }
import ../layout
import ../nest { Move }
import ../nests
import ../puzzle { Puzzle }
import ./model { all_moves, random_model }

// One step to the right wins this.
pub const drop = ".@0 .B2 |\n# # _"

// Two steps to the right win this.
pub const aqueduct = ".@0 .s1 . _"

// A step up and a feed to the right win this. Flipped, that sister follows, and it takes 3 moves.
pub const lopsided = "# _ _s0\n-B0 .@1 -B0"

// A step up, a step down and a feed win this. Flipped, the small sister follows, and nothing does.
pub const one_way = "# _ #\n-B0 .@3 -s0"

// This takes 3 moves. Flipped, the same moves still win, but so do 2.
pub const shortcut = "_ .@1 #\n_s0 -s0 .s0"

// A step up and a feed below don't win this. Flipped, the big sister follows, and takes every drop.
pub const lucky = "# . #\n_s0 _@3 .B0"

// A search gives up on this hall, though pushing each sister down in turn wins it.
pub fn too_big_to_search() -> Puzzle {
  hall = """
    .@0 .   .   .   .   .   .   .   .   .   .
    .   .s1 .B2 .s1 .B2 .s1 .B2 .s1 .B2 .   .
    .   .   .   .   .   .   .   .   .   .   .
    _   _   _   _   _   _   _   _   _   _   _
    """
  Puzzle("Hall", "", hall, "{"R D D U U ".repeat(7)}R D D")
}

pub fn designed(picture: Str, name: Str = "Name") -> Design {
  nest = layout.parse(picture)
  Design(name, nest.burrow.value, nest.ants)
}

pub fn checked(picture: Str, name: Str = "Name") -> Entry {
  :playable(Attempt(designed(picture, name).check()))
}

pub fn app_with(own: [Entry]) -> App {
  var app = App(nests.all())
  for entry in own { app.add(entry) }
  app
}

// Nests 14 and 16 can be played, and nest 15 is a draft.
pub fn with_a_draft_between() -> App {
  app_with([checked(drop, "A"), :draft(designed(drop, "B")), checked(drop, "C")])
}

// These play differently once they're flipped, which a random nest seldom does.
const uneven = [lopsided, one_way, lucky, shortcut]

// A small nest, after some wandering, winning and restarting.
pub fn random_entry(edit rng: random.Rng) -> Entry {
  loop {
    picture: Text = if rng.below(8) == 0 {
      uneven[rng.below(uneven.size)]
    } else {
      random_model(edit rng, columns: 3, rows: 2, most_sisters: 3).picture()
    }

    var attempt = Attempt(designed(picture).check() catch _ { continue })
    for _ in 0..rng.below(60) {
      moves: List<Move> = match rng.below(20) {
        0 | 1 => {
          attempt.restart()
          if rng.below(2) == 0 { attempt.puzzle.solution } else { [] }
        }
        else => [all_moves[rng.below(all_moves.size)]]
      }

      for move in moves {
        if not attempt.now.nest.is_won() {
          attempt.play(move) catch _ {}
        }
      }
    }

    return :playable(attempt)
  }
}
