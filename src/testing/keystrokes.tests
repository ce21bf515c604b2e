// Keys for tests to type, as a terminal sends them.
import ../burrow { Direction }

pub const escape = "\x1b"
pub const home = "\x1b[H"

pub table arrow(direction: Direction) -> Str {
  :up    => "\x1b[A"
  :down  => "\x1b[B"
  :right => "\x1b[C"
  :left  => "\x1b[D"
}

// The keys that win the first nest in its par.
pub const first_win = "jllkljjj"

// The keys that open the list and choose the nest with this number, whichever one is open.
pub fn choose(number: Size) -> Text { "n{home}{"j".repeat(number - 1)}" }

// Keys for a random test to draw from, which between them play, dig and delete nests. Those that
// come twice are twice as likely.
pub fn assorted_keys() -> List<Text> {
  keys = "\x1b \x1b \r \r d e e x xy n n u h j k l l # . _ | @ s B 1 2 r t f f"
  keys.split(' ').map(key => "{key}")
}
