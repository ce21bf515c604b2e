// Nests and wins for the tests of several modules.
import ../app { App }
import ../attempt { Attempt }
import ../design { Design }
import ../entry { Entry }
import ../layout
import ../nests

// One step to the right wins this.
pub const drop = ".@0 .B2 |\n# # _"

// A step up and a feed to the right win this. Flipped, that sister follows, and it takes 3 moves.
pub const lopsided = "# _ _s0\n-B0 .@1 -B0"

// A step up, a step down and a feed win this. Flipped, the small sister follows, and nothing does.
pub const one_way = "# _ #\n-B0 .@3 -s0"

// This takes 3 moves. Flipped, the same moves still win, but so do 2.
pub const shortcut = "_ .@1 #\n_s0 -s0 .s0"

pub fn designed(picture: Str, name: Str = "Name") -> Design {
  nest = layout.parse(picture)
  Design(name, nest.burrow.value, nest.ants)
}

pub fn checked(picture: Str, name: Str = "Name") -> Entry {
  :playable(Attempt(designed(picture, name).check()))
}

pub fn app_with(own: [Entry]) -> App {
  var app = App(nests.all())
  for entry in own { app.add(entry) }
  app
}

// The keys that win the first nest in its par.
pub const first_win = "jllkljjj"
