// What the game says to the player.
import ./app { Notice }
import ./attempt { Attempt }
import ./burrow { Direction }
import ./nest { Move, Refusal }
import ./save_file { Problem }

pub const rules = """
  The dry season is coming, and your sisters are the colony's only jars.
  To win, get every drop of nectar into sisters who are in a deep store.

  ANTS     You are @. 1/3 means that an ant holds 1 drop, and has room for 3.
  Empty    She follows you. Walk into her to trade places.
  Half     Walk into any sister who is part full, and you push her.
  Full     She's stuck until you sip from her. You never get stuck.

  SPACES   No ant may enter a space that's too small, or swell too big in it.
  0        A crack only fits an empty ant.
  ≤2       A tunnel fits an ant with up to 2 drops.
  ↓        A shaft. Empty ants climb it, and a full sister plugs it. Others
           slide down, past any empty ant, until they land on something.

  NECTAR   Press s to sip from a sister beside you, or f to feed her. It
           flows until the giver is empty or the receiver is full.

  Move with the arrows, or h, j, k and l. If you're lost, t names a good
  move, and u takes back as many as you like.
  """

pub const damage = "Your saved progress couldn't be read, so it has been set aside."

pub fn for_notice(notice: Notice) -> Text {
  match notice {
    :refused(move, refusal) => for_refusal(move, refusal)
    :which_sister(:sip) => "Sip from which sister? Press an arrow, or Esc to cancel."
    :which_sister(:feed) => "Feed which sister? Press an arrow, or Esc to cancel."
    :nothing_to_undo => "There's nothing to undo."
    :tip(move, moves_left) =>
      "Tip: {for_move(move)}. You can win in {moves_left.with_noun("move", "moves")} from here."
    :no_way_to_win => "This nest can't be won from here. Press u to undo, or r to restart."
    :too_many_ways => "There are too many ways to go for a tip."
  }
}

fn for_move(move: Move) -> Text {
  match move {
    :step(direction) => "go {direction.name}"
    :sip(direction) => "sip from the sister {side(direction)}"
    :feed(direction) => "feed the sister {side(direction)}"
  }
}

table side(direction: Direction) -> Str {
  :up    => "above you"
  :down  => "below you"
  :left  => "on the left"
  :right => "on the right"
}

table for_refusal(move: Move, refusal: Refusal) -> Str {
  _       | :solid_earth        => "That's solid earth."
  _       | :you_dont_fit       => "Your belly is too big to fit in there."
  _       | :sister_is_stuck    => "She's full, and won't budge until you sip from her."
  _       | :sister_is_blocked  => "There's no free space behind her."
  _       | :sister_doesnt_fit  => "Her belly is too big to fit in there."
  _       | :too_heavy_to_climb => "Nectar is too heavy to take up a shaft."
  _       | :nobody_there       => "There's no sister there. You have to be right beside her."
  :sip(_) | :giver_is_empty     => "She has nothing to give."
  _       | :giver_is_empty     => "You have nothing to give."
  :sip(_) | :receiver_is_full   => "You can't hold any more."
  _       | :receiver_is_full   => "She can't hold any more."
  :sip(_) | :no_room_to_swell   => "You'd swell too big for this space, and a sip can't stop halfway."
  _       | :no_room_to_swell   => "She'd swell too big for her space, and a feed can't stop halfway."
}

pub fn for_win(attempt: Attempt, are_all_won: Bool) -> Text {
  moves = attempt.now.moves
  score = if moves == attempt.puzzle.par() {
    "Every drop is safe, in a perfect {moves.with_noun("move", "moves")}!"
  } else {
    "Every drop is safe, in {moves} moves. It can be done in {attempt.puzzle.par()}."
  }

  if are_all_won {
    "{score}\nAll the nests are stocked. The colony will live to see the rains again."
  } else {
    "{score}\nPress Enter for the next nest."
  }
}

// This has to fit on one row of an 80-column screen.
pub fn for_problem(problem: Problem) -> Text {
  reason = match problem {
    :no_folder => "there's no home folder to save it in"
    :another_game => "another game is open"
    :other_progress => "it would replace other saved progress"
    :disk(:not_folder) => "a file is in the way of its folder"
    :disk(:not_file) => "a pipe or a device is in its place"
    :disk(error) => "{error}"
  }

  "Progress isn't being saved: {reason}."
}
