// One ant. Her size is the number of drops that she holds.
import ./burrow { Spot }

pub type Drops = Int where 0 <= it <= 4

// The player is the forager. Minors and majors are her small and big sisters.
pub table Caste | capacity: Drops {
  forager       | 3
  minor         | 2
  major         | 4
}

pub data Ant { caste: Caste, drops: Drops, spot: Spot } where drops <= caste.capacity

pub fn Ant.is_empty(self) -> Bool { @drops == 0 }

pub fn Ant.is_full(self) -> Bool { @drops == @caste.capacity }

// The player can walk however much she carries.
pub fn Ant.is_stuck(self) -> Bool { @caste != :forager and @is_full() }

// In a shaft, an empty ant clings to the wall and a stuck one is wedged. Any other is too heavy.
pub fn Ant.is_heavy(self) -> Bool { not @is_empty() and not @is_stuck() }
