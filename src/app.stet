// What the player is doing. This module knows nothing about the screen.
import ./burrow { Direction }
import ./layout
import ./nest { Nest }

pub type App { pub readonly nest: Nest }

pub fn App.new() -> App {
  App { nest: layout.parse(".@0 . .\n# = #\n_ _ _") catch _ { panic("the first nest is invalid") } }
}

pub fn App.step(edit self, direction: Direction) {
  @nest = @nest.after(:step(direction)) catch _ { return }
}
