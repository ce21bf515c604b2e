// The supplied nests, in the order that they're played. Making one replays its solution, so a nest
// that can't be won is never offered.
import ./puzzle { Puzzle }

pub fn all() -> List<Puzzle> {
  [
    supplied(
      "The First Jar",
      "Walk into a half-full sister to push her. Move her down to the green store.",
      """
        .@0 .   .   .   .
        .   .   .B2 .   .
        #   #   #   .   .
        #   #   #   .   #
        #   #   _   _   _
        """,
      "D R R U R D D D",
    ),
    supplied(
      "Mouth to Mouth",
      "Stand beside a sister, and press s to sip or f to feed. The nectar flows until the "
        + "giver is empty or the receiver is full.",
      """
        .s2 .   .@0 .   .s1
        #   #   .   #   #
        #   #   .   #   #
        #   #   _B0 #   #
        """,
      "L sL R R sR L D D fD",
    ),
    supplied(
      "Follow the Leader",
      "A full sister is stuck, but an empty one follows you. Walk into her to trade places.",
      """
        .   .   .@0 .   .   .s2
        .   #   #   #   #   #
        .   .   .   .   #   #
        #   #   #   _   _   #
        """,
      "R R sR L L L L D D R R R D U fD",
    ),
    supplied(
      "Too Round to Fit",
      "A tunnel only fits an ant with 2 drops or fewer, and that goes for you too.",
      """
        .@0 .   .B3 .   #   #
        .   .   .   .   =   =
        #   #   #   .s0 #   =
        #   #   #   #   #   =
        #   #   #   #   _   _
        """,
      "D R R sU R fD R R D U fD L L sD R R D D fD",
    ),
    supplied(
      "Breathe In",
      "Only an empty ant fits a crack, and nobody can drink while she's in one.",
      """
        .s1 .   .@0 -   .B3 .   .
        #   #   =   #   #   .   .
        #   #   =   #   #   .   #
        #   #   =   =   =   _   #
        """,
      "L sL R D D D R R R U U U R L fR sL D U fD sR D D fD",
    ),
    supplied(
      "The Long Drop",
      "Empty ants climb shafts. Anyone with nectar slides down, unless she's stuck.",
      """
        .@0 -   .B3 .   |   .   .s1
        #   #   #   #   |   #   #
        #   #   #   #   |   #   #
        #   #   #   _   _   _   #
        """,
      "R R R R R sR L fD",
    ),
    supplied(
      "A Living Cork",
      "A full sister plugs a shaft, so others can cross on her back. Fetch her last.",
      """
        .@0 -   .B2 .   |   .   |
        #   #   #   #   |s2 #   |
        #   #   #   #   |   #   |
        #   #   #   #   _   _   _
        """,
      "R R R R R L sD R fR",
    ),
  ]
}

fn supplied(title: Str, lesson: Str, picture: Str, moves: Str) -> Puzzle {
  Puzzle(title, lesson, picture, moves) catch _ { panic("the nest {title} is invalid") }
}
