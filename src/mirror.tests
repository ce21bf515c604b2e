import random
import ./layout
import ./testing/model { flipped_words, random_model }

test "the dug columns trade places, and earth outside them stays where it is" {
  (picture, image) = each(
    (".@0 .s1 . _", "_ . .s1 .@0"),
    ("# # .@0 .B2 |\n# # # # _", "# # | .B2 .@0\n# # _ # #"),
    ("# # # #\n# =@2 # -s0", "# # # #\n# -s0 # =@2"),
    ("# .@0\n# _", "# .@0\n# _"),
  )

  expect layout.format(of_nest(layout.parse(picture))) == image
}

test "a nest is its own image only if its spaces, castes and drops all match" {
  (picture, expected) = each(
    ("_ .s1 .@0 .s1 _", true),
    ("# # .s0 .@0 .s0", true),
    (". .s1 .@0 .s1 _", false),
    ("_ .B1 .@0 .s1 _", false),
    ("_ .s2 .@0 .s1 _", false),
    (".@0 .s0", false),
  )

  expect is_symmetric(layout.parse(picture)) == expected
}

test "random nests flip as the model says, and flip back" (seed: u64) {
  var rng = random.new(seed)
  model = random_model(edit rng, 1 + rng.below(6), 1 + rng.below(4), most_sisters: 6)
  margin = "# ".repeat(rng.below(4))
  picture = model.picture().lines().map(line => margin + line).join("\n")
  nest = layout.parse(picture)
  expect layout.format(of_nest(nest)) == flipped_words(picture)
  expect is_symmetric(nest) == (flipped_words(picture) == picture)
  expect of_nest(of_nest(nest)) == nest
}
