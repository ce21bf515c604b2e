// What the player is doing. This module knows nothing about the screen.
import ./burrow { Direction }
import ./nest { Nest }
import ./nests

pub type App { pub readonly nest: Nest }

pub fn App.new() -> App { App { nest: nests.all()[0].start } }

pub fn App.step(edit self, direction: Direction) {
  @nest = @nest.after(:step(direction)) catch _ { return }
}
