import random
import ./layout
import ./testing/samples { designed }

test "a new nest is all earth, but for you" {
  expect Design.blank().name == "My nest" and layout.format(Design.blank().nest) == ".@0"
}

test "a name has 1 to 20 printable ASCII characters" {
  name = each("A", " ", " ~ q ", "x".repeat(20))
  expect designed(".@0", name).name == name
  expect designed(".@0", each("", "x".repeat(21), "Café", "a\tb", "\x7f")) fails Flaw.bad_name
}

test "a nest has to fit in 11 columns by 6 rows" {
  expect designed(".@0{" .".repeat(10)}{"\n.".repeat(5)}").nest.burrow.size() == (11, 6)
  expect designed(".@0{" .".repeat(11)}") fails Flaw.off_the_grid(Spot { column: 11, row: 0 })
  expect designed(".@0{"\n.".repeat(6)}") fails Flaw.off_the_grid(Spot { column: 0, row: 6 })
}

test "each refusal has its own reason" {
  spot = top_left
  (picture, change, flaw) = each(
    (".@0", Edit.fill_in, Flaw.invalid(:ant_in_earth)),
    ("# .@0", Edit.move_you, Flaw.invalid(:ant_in_earth)),
    ("# .@0", Edit.add_sister(:minor), Flaw.invalid(:ant_in_earth)),
    (".@1", Edit.dig(:crack), Flaw.invalid(:ant_doesnt_fit(spot))),
    ("= .@3", Edit.move_you, Flaw.invalid(:ant_doesnt_fit(spot))),
    ("=B0 .@0", Edit.set_drops(3), Flaw.invalid(:ant_doesnt_fit(spot))),
    (".s0 .@0", Edit.move_you, Flaw.invalid(:ants_overlap)),
    (".s0 .@0", Edit.add_sister(:major), Flaw.invalid(:ants_overlap)),
    (".s0 .@0", Edit.set_drops(3), Flaw.overfull(:minor)),
    (".@0", Edit.set_drops(4), Flaw.overfull(:forager)),
    (". .@0{" .s0".repeat(8)}", Edit.add_sister(:minor), Flaw.too_many_sisters),
    (".@0 .B4 .B4 .B4", Edit.set_drops(1), Flaw.too_many_drops),
    (".@0", Edit.remove_sister, Flaw.no_sister_there),
    (". .@0", Edit.remove_sister, Flaw.no_sister_there),
    (". .@0", Edit.set_drops(0), Flaw.no_ant_there),
  )

  refusal: Flaw? = {
    _ = designed(picture).after(change, spot)
    none
  } catch Flaw(reason) {
    reason
  }

  expect refusal == flaw
}

test "a check sets the par to a shortest win" {
  (picture, par) = each((".@0 .s1 . _", 2), (".@0 .s1 _ _", 1), (".@0 .B2 |\n# # _", 1))
  puzzle = designed(picture).check()
  expect puzzle.title == "Name" and layout.format(puzzle.start) == picture and puzzle.par() == par
}

test "a check says why a nest can't be played, and a slide comes first" {
  expect designed(each(".@0", ".@0 _s1")).check() fails Unfit.already_won
  expect designed(each(".@0 =B2", ".@0 .B3 = _", "_@1")).check() fails Unfit.cant_be_won

  // The first of these could be won after its slide, and the second couldn't.
  in_shaft = designed(each(".@0 |s0\n# _", ".@0 |s0\n# ."))
  expect in_shaft.after(:set_drops(1), Spot { column: 1, row: 0 }).check() fails Unfit.would_slide
}

// A plain model of the edits. It has a word for each cell of a nest that's one row high, and
// returns none if the key is refused.
fn words_after(before: [Text], key: Str, at: Size) -> List<Text>? {
  var words: List<Text> = copy before
  (ground, ant) = (before[at][..1], before[at][1..])
  if "#-=.|_".contains(key) {
    words[at] = "{key}{ant}"
  } else if key == "@" {
    from = before.find_where(word => word.contains("@")) else panic("the player is gone")
    if from != at and ant != "" { return none }
    words[from] = before[from][..1]
    words[at] = "{ground}{before[from][1..]}"
  } else if key == "s" or key == "B" {
    if ant != "" { return none }
    words[at] = "{ground}{key}0"
  } else if key == "x" {
    if ant == "" or ant.starts_with("@") { return none }
    words[at] = ground
  } else {
    if ant == "" { return none }
    words[at] = "{ground}{ant[..1]}{key}"
  }

  if keeps_to_limits(words) { words } else { none }
}

fn keeps_to_limits(words: [Text]) -> Bool {
  var ants = 0, total = 0
  for word in words.filter(word => word.size > 1) {
    drops = word[2..].to_int() else panic("no drops")
    room = match word[..1] {
      "#" => -1
      "-" => 0
      "=" => 2
      else => 4
    }

    capacity = match word[1..2] {
      "@" => 3
      "s" => 2
      else => 4
    }

    if drops > room or drops > capacity { return false }
    ants += 1
    total += drops
  }

  ants <= 9 and total <= 12
}

const keys: List<(Text, Edit)> = [
  ("#", :fill_in),
  ("-", :dig(:crack)),
  ("=", :dig(:tunnel)),
  (".", :dig(:chamber)),
  ("|", :dig(:shaft)),
  ("_", :dig(:store)),
  ("@", :move_you),
  ("s", :add_sister(:minor)),
  ("B", :add_sister(:major)),
  ("x", :remove_sister),
  ("0", :set_drops(0)),
  ("1", :set_drops(1)),
  ("2", :set_drops(2)),
  ("3", :set_drops(3)),
  ("4", :set_drops(4)),
]

test "random edits agree with the model, near the limits too" (seed: u64) {
  var rng = random.new(seed), dug = designed(".@1 .s1 .B2 .s1 .B2 .s1 .B2 .s1 . . #")
  var words: List<Text> = "{layout.format(dug.nest)} #".words().map(word => "{word}")
  for _ in 0..100 {
    (key, change) = keys[rng.below(keys.size)]
    column = rng.below(11)
    next: Design? = dug.after(change, Spot { column, row: 0 }) catch _ { none }
    expected = words_after(words, key, column)
    expect (next is none) == (expected is none)

    dug = next else continue
    words = expected else continue
    last_dug = words.find_last_where(word => word != "#") else panic("it's all earth")
    expect layout.format(dug.nest) == words[..last_dug + 1].join(" ")
  }
}
