// What the game says to the player.
import ./ant { Caste }
import ./app { MenuNotice, Notice }
import ./attempt { Attempt }
import ./burrow { Direction }
import ./design { Flaw, Unfit }
import ./editor { Remark }
import ./nest { InvalidNest, Move, Refusal }
import ./save_file { Problem }
import ./sharing

pub const rules = """
  The dry season is coming, and your sisters are the colony's only jars.
  To win, get every drop of nectar into sisters who are in a deep store.

  ANTS     You are @. 1/3 means that an ant holds 1 drop, and has room for 3.
  Empty    She follows you. Walk into her to trade places.
  Half     Walk into any sister who is part full, and you push her.
  Full     She's stuck until you sip from her. You never get stuck.

  SPACES   No ant may enter a space that's too small, or swell too big in it.
  0        A crack only fits an empty ant.
  ≤2       A tunnel fits an ant with up to 2 drops.
  ↓        A shaft. Empty ants climb it, and a full sister plugs it. Others
           slide down, past any empty ant, until they land on something.

  NECTAR   Press s to sip from a sister beside you, or f to feed her. It
           flows until the giver is empty or the receiver is full.

  Move with the arrows, or h, j, k and l. If you're lost, t names a good
  move, and u takes back as many as you like.
  """

pub const damage = "Your saved progress couldn't be read, so it has been set aside."

pub fn for_notice(notice: Notice) -> Text {
  match notice {
    :refused(move, refusal) => for_refusal(move, refusal)
    :which_sister(:sip) => "Sip from which sister? Press an arrow, or Esc to cancel."
    :which_sister(:feed) => "Feed which sister? Press an arrow, or Esc to cancel."
    :nothing_to_undo => "There's nothing to undo."
    :tip(move, moves_left) =>
      "Tip: {for_move(move)}. You can win in {moves_left.with_noun("move", "moves")} from here."
    :no_way_to_win => "This nest can't be won from here. Press u to undo, or r to restart."
    :too_many_ways => "There are too many ways to go for a tip."
  }
}

fn for_move(move: Move) -> Text {
  match move {
    :step(direction) => "go {direction.name}"
    :sip(direction) => "sip from the sister {side(direction)}"
    :feed(direction) => "feed the sister {side(direction)}"
  }
}

table side(direction: Direction) -> Str {
  :up    => "above you"
  :down  => "below you"
  :left  => "on the left"
  :right => "on the right"
}

table for_refusal(move: Move, refusal: Refusal) -> Str {
  _       | :solid_earth        => "That's solid earth."
  _       | :you_dont_fit       => "Your belly is too big to fit in there."
  _       | :sister_is_stuck    => "She's full, and won't budge until you sip from her."
  _       | :sister_is_blocked  => "There's no free space behind her."
  _       | :sister_doesnt_fit  => "Her belly is too big to fit in there."
  _       | :too_heavy_to_climb => "Nectar is too heavy to take up a shaft."
  _       | :nobody_there       => "There's no sister there. You have to be right beside her."
  :sip(_) | :giver_is_empty     => "She has nothing to give."
  _       | :giver_is_empty     => "You have nothing to give."
  :sip(_) | :receiver_is_full   => "You can't hold any more."
  _       | :receiver_is_full   => "She can't hold any more."
  :sip(_) | :no_room_to_swell   => "You'd swell too big for this space, and a sip can't stop halfway."
  _       | :no_room_to_swell   => "She'd swell too big for her space, and a feed can't stop halfway."
}

pub fn for_win(attempt: Attempt, are_all_won: Bool) -> Text {
  moves = attempt.now.moves
  score = if moves == attempt.puzzle.par() {
    "Every drop is safe, in a perfect {moves.with_noun("move", "moves")}!"
  } else {
    "Every drop is safe, in {moves} moves. It can be done in {attempt.puzzle.par()}."
  }

  if are_all_won {
    "{score}\nAll the nests are stocked. The colony will live to see the rains again."
  } else {
    "{score}\nPress Enter for the next nest."
  }
}

// `name` is that of the nest that's chosen.
pub fn for_menu_notice(notice: MenuNotice, name: Str) -> Text {
  match notice {
    :no_room => no_room
    :not_your_own => "Only your own nests can be deleted."
    :confirm_deletion => "Delete {name}? Press y if so, or any other key to keep it."
  }
}

const no_room = "You can't have more than {app.most_own_nests} nests of your own."

pub const name_rule = "A name has 1 to {design.longest_name} printable ASCII characters."

// Each of these has to fit on one row of an 80-column screen.
pub fn for_remark(remark: Remark) -> Text {
  match remark {
    :refused(flaw) => for_flaw(flaw)
    :unfit(reason) => for_unfit(reason)
    :nothing_to_undo => for_notice(:nothing_to_undo)
    :flip_changed_progress =>
      "Sisters follow differently now, so the par or progress changed. u undoes it."
    :flip_made_draft => "Sisters follow differently now, so this nest is a draft. u undoes it."
  }
}

fn for_flaw(flaw: Flaw) -> Text {
  match flaw {
    :bad_name => name_rule
    :off_the_grid(_) => "A nest has to fit in {design.columns} columns by {design.rows} rows."
    :too_many_sisters => "A nest can't have more than {design.most_sisters} sisters."
    :too_many_drops => "A nest can't have more than {design.most_drops} drops."
    :invalid(reason) => for_invalid(reason)
    :overfull(:forager) => "You can't hold more than {Caste.forager.capacity} drops."
    :overfull(caste) => "She can't hold more than {caste.capacity} drops."
    :no_sister_there => "There's no sister there."
    :no_ant_there => "There's no ant there to hold drops."
  }
}

table for_invalid(reason: InvalidNest) -> Str {
  :no_forager_first  => "A nest needs an @, for you."
  :second_forager(_) => "A nest can't have more than one @."
  :ant_in_earth      => "An ant can't be in solid earth."
  :ant_doesnt_fit(_) => "An ant would be in a space that's too small for her."
  :ants_overlap      => "Another ant is already there."
  :ant_is_sliding    => for_unfit(:would_slide)
}

table for_unfit(reason: Unfit) -> Str {
  :would_slide => "An ant would slide at once."
  :already_won => "This nest is already won."
  :cant_be_won => "This nest can't be won."
  :too_big     => "This nest is too big to check."
}

// This has to fit on one row of an 80-column screen.
pub fn for_problem(problem: Problem) -> Text {
  "Progress isn't being saved: {why_not_saved(problem)}."
}

fn why_not_saved(problem: Problem) -> Text {
  match problem {
    :no_folder => "there's no home folder to save it in"
    :another_game => "another game is open"
    :other_progress => "it would replace other saved progress"
    :disk(:not_folder) => "a file is in the way of its folder"
    :disk(:not_file) => "a pipe or a device is in its place"
    :disk(error) => "{error}"
  }
}

pub fn for_sharing(refusal: sharing.Refusal) -> Text {
  reason = match refusal {
    :no_such_nest => "No nest has that number."
    :draft => "That nest is a draft. Check it in the editor first."
    :unreadable_progress => "Your saved progress couldn't be read."
    :not_a_cell(spot) => "Word {spot.column + 1} isn't a cell. {cell_rule}"
    :flawed(flaw) => for_flaw(flaw)
    :unfit(unfit) => for_unfit(unfit)
    :no_room => no_room
    :not_saved(problem) => "The nest can't be saved: {why_not_saved(problem)}."
  }

  if refusal.line_number() is some(number) { "line {number}: {reason}" } else { reason }
}

const cell_rule =
  "Write #, or one of - = . | _ and then any ant, from @0 to @3, s0 to s2 or B0 to B4."
