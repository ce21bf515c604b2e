import random
import ./layout
import ./testing/model { all_moves, random_model }

// Returns the layout after a step in each direction.
fn after_steps(text: Str, directions: [Direction]) -> Text {
  var current = layout.parse(text)
  for direction in directions { current = current.after(:step(direction)) }
  layout.format(current)
}

fn after_move(text: Str, move: Move) -> Text { layout.format(layout.parse(text).after(move)) }

test "you walk through open spaces, but not through earth" {
  expect after_steps(".@0 .\n# .", [:right, :down]) == ". .\n# .@0"
  expect after_steps(".@0 .\n# .", [each(:up, :down, :left)]) fails Refusal.solid_earth
}

test "your belly decides where you fit" {
  expect after_steps(".@0 -", [:right]) == ". -@0"
  expect after_steps(".@1 -", [:right]) fails Refusal.you_dont_fit
  expect after_steps(".@2 =", [:right]) == ". =@2"
  expect after_steps(".@3 =", [:right]) fails Refusal.you_dont_fit
}

test "two ants can't start in one place" {
  spot = Spot { column: 0, row: 0 }
  burrow = Burrow { spaces: Map.of_pairs([(spot, :chamber)]) }
  ants: List<Ant> = [Ant { caste: :forager, drops: 0, spot }, Ant { caste: :minor, drops: 0, spot }]
  expect Nest.new(burrow, ants) fails InvalidNest.ants_overlap
}

test "a half-full sister is pushed, whatever you carry" {
  expect after_steps(".@0 .s1 .", [:right]) == ". .@0 .s1"
  expect after_steps("=\n.B2\n.@3", [:up]) == "=B2\n.@3\n."
}

test "a full sister doesn't budge" {
  expect after_steps(each(".@0 .s2 .", ".@0 .B4 ."), [:right]) fails Refusal.sister_is_stuck
}

test "a push needs a free space that she fits" {
  expect after_steps(each(".@0 .s1", ".@0 .s1 .s1 .", ".@0 .s1 .s0 ."), [
    :right,
  ]) fails Refusal.sister_is_blocked
  expect after_steps(each(".@0 .s1 -", ".@0 .B3 ="), [:right]) fails Refusal.sister_doesnt_fit
  expect after_steps(".@3 =s1 .", [:right]) fails Refusal.you_dont_fit
}

test "empty sisters follow in a line, round corners and through cracks" {
  expect after_steps(".B0 .s0 -@0\n# # .\n# # .", [:down, :down]) == ". . -B0\n# # .s0\n# # .@0"
  expect after_steps(".s0 .@0 .s1 .", [:right]) == ". .s0 .@0 .s1"
}

test "a sister stays if she holds anything, or isn't beside you" {
  expect after_steps(".s0 .s1 .@0 .", [:right]) == ".s0 .s1 . .@0"
  expect after_steps(".s0 . .@0 .", [:right]) == ".s0 . . .@0"
}

test "of two who could follow, the one straight behind does" {
  expect after_steps("# .s0 #\n.B0 .@0 .", [:right]) == "# .s0 #\n. .B0 .@0"
}

test "you trade places with an empty sister, if you fit where she is" {
  expect after_steps(".B0 .@2 =s0", [:right]) == ".B0 .s0 =@2"
  expect after_steps(".@1 -s0", [:right]) fails Refusal.you_dont_fit
}

test "a transfer goes on until the giver is empty" {
  expect after_move(".@1 .s2", :sip(:right)) == ".@3 .s0"
  expect after_move(".B0 .@3", :feed(:left)) == ".B3 .@0"
}

test "a transfer stops when the receiver is full" {
  expect after_move(".@0 .B4", :sip(:right)) == ".@3 .B1"
  expect after_move(".@3 =s1", :feed(:right)) == ".@2 =s2"
}

test "a transfer that would overfill a space is refused, not cut short" {
  expect after_move(each("=@0 .B3", "-@0 .s1"), :sip(:right)) fails Refusal.no_room_to_swell
  expect after_move(each(".@2 =B1", ".@1 -s0"), :feed(:right)) fails Refusal.no_room_to_swell
}

test "a transfer needs a sister, something to give and somewhere to put it" {
  expect after_move(".@1 . .s1", each(:sip(:right), :feed(:up))) fails Refusal.nobody_there
  expect after_move(".@1 .s0", :sip(:right)) fails Refusal.giver_is_empty
  expect after_move(".@0 .s1", :feed(:right)) fails Refusal.giver_is_empty
  expect after_move(".@3 .s1", :sip(:right)) fails Refusal.receiver_is_full
  expect after_move(".@1 .s2", :feed(:right)) fails Refusal.receiver_is_full
}

test "an empty ant climbs a shaft, and a laden one can't" {
  expect after_steps("|\n|@0\n.s0", [:up]) == "|@0\n|s0\n."
  expect after_steps(each("|\n.@1", "|\n.s1\n.@0"), [:up]) fails Refusal.too_heavy_to_climb
}

test "a laden ant slides to the foot of a shaft, and leaves her followers behind" {
  expect after_steps(".@0 .s1 |\n# # |\n# # .\n# # .", [:right]) == ". .@0 |\n# # |\n# # .s1\n# # ."
  expect after_steps(".s0 .@3 |\n# # |\n# # _", [:right]) == ". .s0 |\n# # |\n# # _@3"
}

test "a slide stops above a space that's too small, or a laden ant" {
  expect after_steps(".@3 |\n# |\n# =", [:right]) == ". |\n# |@3\n# ="
  expect after_steps(".@3 |\n# |\n# .s1", [:right]) == ". |\n# |@3\n# .s1"
}

test "a full sister plugs a shaft, and an empty one doesn't" {
  expect after_steps(".@0 .B3 | .\n# # |s2 #\n# # . #", [:right, :right])
    == ". . |@0 .B3\n# # |s2 #\n# # . #"
  expect after_steps(".@0 .B3 |\n# # |s0\n# # .", [:right]) == ". .@0 |s0\n# # |\n# # .B3"
}

test "filling a sister in a shaft makes a plug, but half-filling her drops her" {
  expect after_move(".@2 |s0\n# .", :feed(:right)) == ".@0 |s2\n# ."
  expect after_move(".@2 |B0\n# .", :feed(:right)) == ".@0 |\n# .B2"
}

test "sipping from a plug lets go of all that she held up" {
  expect after_move("# |s1\n.@0 |B4\n# |\n# .", :sip(:right)) == "# |\n.@3 |\n# |s1\n# .B1"
}

test "a nest can't start with an ant in mid-slide" {
  expect layout.parse("|@1\n.") fails InvalidNest.ant_is_sliding
}

test "a nest is won when sisters in the store hold every drop" {
  expect layout.parse(".@0 _B3 _s2 .s0").is_won()
  for text in ["_@1 _B3", ".@0 _B3 .s1", ".@0 _B3 |s1"] {
    short = layout.parse(text)
    expect not short.is_won() and short.stored_drops() == 3 and short.total_drops() == 4
  }
}

test "the game agrees with the model, on every move from every position of a random walk" (
  seed: u64,
) {
  var rng = random.new(seed)
  var model = random_model(edit rng, columns: 4, rows: 4, most_sisters: 6)
  var game = layout.parse(model.picture())
  for _ in 0..30 {
    expect game.is_won() == model.is_won()
    for move in all_moves {
      actual: Text? = layout.format(game.after(move)) catch _ { none }
      expect actual == model.after(move)?.picture()
    }

    move = all_moves[rng.below(all_moves.size)]
    model = model.after(move) else continue
    game = game.after(move)
  }
}
