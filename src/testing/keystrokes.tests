// Keys for tests to type, as a terminal sends them.
import ../burrow { Direction }

pub const escape = "\x1b"
pub const home = "\x1b[H"

pub table arrow(direction: Direction) -> Str {
  :up    => "\x1b[A"
  :down  => "\x1b[B"
  :right => "\x1b[C"
  :left  => "\x1b[D"
}

// The keys that win the first nest in its par.
pub const first_win = "jllkljjj"

// The keys that open the list and choose the nest with this number, whichever one is open.
pub fn choose(number: Size) -> Text { "n{home}{"j".repeat(number - 1)}" }
