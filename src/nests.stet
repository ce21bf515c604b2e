// The supplied nests, in the order that they're played. Making one replays its solution, so a nest
// that can't be won is never offered. Saved progress is replayed in these nests, so a change to
// them or their order makes it count as damaged.
import ./puzzle { Puzzle }

pub fn all() -> List<Puzzle> {
  [
    supplied(
      "The First Jar",
      "Walk into a half-full sister to push her. Move her down to the green store.",
      """
        .@0 .   .   .   .
        .   .   .B2 .   .
        #   #   #   .   .
        #   #   #   .   #
        #   #   _   _   _
        """,
      "D R R U R D D D",
    ),
    supplied(
      "Mouth to Mouth",
      "Stand beside a sister, and press s to sip or f to feed. The nectar flows until the "
        + "giver is empty or the receiver is full.",
      """
        .s2 .   .@0 .   .s1
        #   #   .   #   #
        #   #   .   #   #
        #   #   _B0 #   #
        """,
      "L sL R R sR L D D fD",
    ),
    supplied(
      "Follow the Leader",
      "A full sister is stuck, but an empty one follows you. Walk into her to trade places.",
      """
        .   .   .@0 .   .   .s2
        .   #   #   #   #   #
        .   .   .   .   #   #
        #   #   #   _   _   #
        """,
      "R R sR L L L L D D R R R D U fD",
    ),
    supplied(
      "Too Round to Fit",
      "A tunnel only fits an ant with 2 drops or fewer, and that goes for you too.",
      """
        .@0 .   .B3 .   #   #
        .   .   .   .   =   =
        #   #   #   .s0 #   =
        #   #   #   #   #   =
        #   #   #   #   _   _
        """,
      "D R R sU R fD R R D U fD L L sD R R D D fD",
    ),
    supplied(
      "Breathe In",
      "Only an empty ant fits a crack, and nobody can drink while she's in one.",
      """
        .s1 .   .@0 -   .B3 .   .
        #   #   =   #   #   .   .
        #   #   =   #   #   .   #
        #   #   =   =   =   _   #
        """,
      "L sL R D D D R R R U U U R L fR sL D U fD sR D D fD",
    ),
    supplied(
      "The Long Drop",
      "Empty ants climb shafts. Anyone with nectar slides down, unless she's stuck.",
      """
        .@0 -   .B3 .   |   .   .s1
        #   #   #   #   |   #   #
        #   #   #   #   |   #   #
        #   #   #   _   _   _   #
        """,
      "R R R R R sR L fD",
    ),
    supplied(
      "A Living Cork",
      "A full sister plugs a shaft, so others can cross on her back. Fetch her last.",
      """
        .@0 -   .B2 .   |   .   |
        #   #   #   #   |s2 #   |
        #   #   #   #   |   #   |
        #   #   #   #   _   _   _
        """,
      "R R R R R L sD R fR",
    ),
    supplied(
      "Two Cellars",
      "The near store has room for just one sister. Think before you let anyone fall.",
      """
        .   .   .   #   #   #   #   #
        .B3 .@0 .   .   |   .   .   |
        #   #   #   #   |s2 .   #   |
        #   #   #   #   |   #   #   |
        #   #   #   #   |   #   #   |
        #   #   #   #   _   #   _   _
        """,
      "sL L fR R R R R R D sL U fR fD sR R R fD U U U L L sD R fL L",
    ),
    supplied(
      "Small Sips",
      "You can't choose how much to pour, but you can choose whom to pour it into.",
      """
        .   .   .   .B4 .   .   .
        .   .   .@0 =   .   .s1 .
        #   #   #   .   #   -   #
        #   #   #   .   #   .   #
        #   #   #   .   =   .   #
        #   #   #   _   _   #   #
        """,
      "U sR R R D R fR sU L R fL sR sL L U fD L D fD sR D D D R D U fD",
    ),
    supplied(
      "The Side Gallery",
      "One sister is too round for the only way out of her room.",
      """
        .@0 .   .   #   #   #   #   #
        .   .   .   =   |   =   .s1 .
        #   #   #   #   |   #   .   .B2
        #   .   .B3 =   |   #   =   #
        #   .   .   #   |   #   =   #
        #   #   #   _   _   #   _   _
        """,
      "D R R R R R R D sR U fD sR D D D fD U U U L L D D L L D U sL fD L fR R sD R R fD",
    ),
    supplied(
      "Cork It Yourself",
      "Nobody has plugged this shaft. An empty sister could cling there while you fill her.",
      """
        .   .s1 .   #   .s1 #   #   #
        .   .@0 .   .   |   .   .   |
        #   .   .B4 .   |   .   #   |
        #   #   .   #   |   #   #   |
        #   #   #   #   |   #   #   |
        #   #   #   #   _   #   _   _
        """,
      "sU L fR R R R R sU fD U U U D L sL fR sL U L fR R R R D sL U R R fD",
    ),
    supplied(
      "The Dry Well",
      "This well leads nowhere, and it lies between the nectar and the store.",
      """
        .   .   .   #   #   #   #   #
        .B4 .   .   .   |   .@0 .   |
        #   =   #   #   |   =   #   |
        #   .   .   .   |   #   #   |
        #   #   #   .   |s0 #   #   |
        #   #   #   #   #   #   _   _
        """,
      "D L D L L L U U sL fD sL L fR R sD R R R fD U U D D sD fU sD L U L L U U L fR R R R R "
        + "R D sL U R R fD",
    ),
    supplied(
      "The Last Rain",
      "The dry season is here, and this is the last of the nectar. Use all that you know.",
      """
        #   #   #   =   .B4 .   #   #   #
        .   .@0 .   .   #   -   |   .s1 |
        .   .   #   .B1 .   .   |   #   |
        #   #   #   #   .   #   |   =   |
        #   #   #   #   #   #   |   #   |
        #   #   #   #   #   #   _   #   _
        """,
      "R R sD D R L fR R R U R sR fD U U U L U sL L fR sL L D U fD R sR L D fD U R R D D L sL "
        + "fR sL sR R L fR R R sD fD R L fR R L sD fD",
    ),
  ]
}

fn supplied(title: Str, lesson: Str, picture: Str, moves: Str) -> Puzzle {
  Puzzle(title, lesson, picture, moves) catch _ { panic("the nest {title} is invalid") }
}
