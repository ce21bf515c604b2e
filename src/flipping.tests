// Flipping own nests, through the real main on a simulated machine.
import server/scenarios { HostProcess, becomes_true, run_command, set_disk_fault, wait }
import ./testing/keystrokes { choose }
import ./testing/machine {
  add_nest, exported, kill_when_it_shows, not_saved, on_machine, press, quit, run_import,
  saved_progress, screen, set_aside, start,
}
import ./testing/old_saves
import ./testing/samples { designed, lopsided, one_way }

test "a flipped nest keeps its par, and is played and exported as flipped" with scenarios {
  on_machine(() => {
    add_nest("Aqueduct / .@0 .s1 . _")
    game = start("{choose(14)}ef\x1b")
    expect screen(game).contains("14 Aqueduct 2 │")
    expect press(game, "\r").contains("Moves 0, par 2")
    expect press(game, "hh").contains("in a perfect 2 moves!")
    quit(game)
    expect exported(14) == "Aqueduct / _ . .s1 .@0"
  })
}

test "play goes on from where it was in an earlier save, and outlasts quitting" with scenarios {
  on_machine(() => {
    cork = exported(7)
    old_saves.install(old_saves.before_flips)
    first = start("nef\x1b")
    expect screen(first).contains("14 A Living Cork 9 9, perfect")
    expect screen(first).contains("7 A Living Cork 9 │")
    expect press(first, "\x1b").contains("Nest 14 of 14")
      and screen(first).contains("Moves 7, par 9")
    expect press(first, "hf").contains("in a perfect 9 moves!")
    quit(first)
    expect exported(7) == cork

    game = start()
    expect screen(game).contains("Nest 14 of 14") and screen(game).contains("in a perfect 9 moves!")
    expect not screen(game).contains(set_aside) and not screen(game).contains(not_saved)
    expect press(game, "u".repeat(9)).contains("Moves 0")
    expect exported(14).starts_with("A Living Cork / | . | . .B2 - .@0 / ")
    expect press(game, "hhhhhlshf").contains("in a perfect 9 moves!")
  })
}

test "a restart can be taken back after a flip" with scenarios {
  on_machine(() => {
    add_nest(exported(1))
    game = start("{choose(14)}\rjllrnef\r")
    expect screen(game).contains("Moves 0, par 8") and press(game, "u").contains("Moves 3")
    expect press(game, "khjjj").contains("in a perfect 8 moves!")
  })
}

test "earth outside the nest stays where it is, and each flip is one edit" with scenarios {
  on_machine(() => {
    add_nest("Ledge / # # .@0 .B2 | / # # # # _")
    quit(start("{choose(14)}\rl"), "nef")
    expect exported(14) == "Ledge / # # | .B2 .@0 / # # _ # #"
    quit(start(), "neffu")
    expect exported(14) == "Ledge / # # .@0 .B2 | / # # # # _"

    game = start()
    expect screen(game).contains("Nest 14 of 14") and screen(game).contains("in a perfect 1 move!")
    expect press(game, "n").contains("14 Ledge 1 1, perfect")
  })
}

test "a draft is flipped under the cursor, and stays a draft" with scenarios {
  on_machine(() => {
    game = start("ndl=B2f")
    expect screen(game).contains("Column 2, row 1: chamber")
    expect press(game, "\x1b").contains("14 My nest draft")
    expect press(game, "ell_\r").contains("Moves 0, par 4")
    quit(game)
    expect exported(14) == "My nest / =B2 .@0 _"
  })
}

test "f does nothing to a nest that's its own mirror image" with scenarios {
  on_machine(() => {
    add_nest("Twins / _ .s1 .@0 .s1 _")
    game = start("{choose(14)}\rlnefu")
    expect screen(game).contains("There's nothing to undo.")
    expect press(game, "\r").contains("Moves 1, par 3")
    expect press(game, "hh").contains("in a perfect 3 moves!")
  })
}

test "f is a letter in a name, and a flipped nest imports with the same par" with scenarios {
  on_machine(() => {
    add_nest(exported(13))
    game = start("{choose(14)}efnfar off\r\x1b")
    expect screen(game).contains("14 far off 55")
    wait(1s)  // An export reads what has been saved.
    flipped = run_command("--export 14").stdout
    expect flipped.lines()[2] == "| .s1 | - # . . .@0 ."
    quit(game)
    expect run_import(flipped).stdout == "Added nest 15: far off, par 55.\n"
  })
}

test "a nest that plays differently once it's flipped doesn't damage the save" with scenarios {
  (picture, win, listed, heading) = each(
    (lopsided, "kfl", "14 Odd 3 begun", "Nest 14 of 14"),
    (one_way, "kjfk", "14 Odd draft", "Nest 1 of 14"),
  )

  on_machine(() => {
    add_nest("Odd / {picture}")
    first = start("{choose(14)}\r{win}")
    expect screen(first).contains("perfect")
    quit(first, "nef")

    game = start()
    expect screen(game).contains(heading) and not screen(game).contains(set_aside)
    expect press(game, "n").contains(listed)
  })
}

test "a better win that u or f brings back outlasts a kill once the list has shown it"
    with scenarios {
  on_machine(() => {
    add_nest("Odd / {lopsided}")

    // Of these two wins, only the slower can be mirrored.
    game = start("{choose(14)}\rkjfkrkflnef")
    wait(1s)
    set_disk_fault(:slow(100ms), optional: true)
    game.type_text("{each("u", "f")}\x1b")
    kill_when_it_shows(game, "2, perfect")
    set_disk_fault(:ok)
    expect screen(start("n")).contains("14 Odd 2 2, perfect")
  })
}

test "a save whose par is too long still opens, even once that par is beaten" with scenarios {
  on_machine(() => {
    old_saves.install(old_saves.with_wrong_par)
    first = start()
    expect screen(first).contains("Nest 14 of 14: Cellar") and not screen(first).contains(set_aside)
    quit(first, "rklslksfjsllsjjlhflkhh")
    expect screen(start("n")).contains("14 Cellar 19 18 │")
  })
}

const made_draft = "Sisters follow differently now, so this nest is a draft. u undoes it."

// Returns a game that has won a nest which can't be won once it's flipped, and is editing it.
fn editing_one_way() -> HostProcess {
  add_nest("One way / {one_way}")
  start("{choose(14)}\rkjfkne")
}

test "flipping back brings back a win that the first flip dropped" with scenarios {
  (between, message, name) = each(
    ("", made_draft, "One way"),
    ("\r", "This nest can't be won.", "One way"),
    ("nBack\r", "Editing nest 14: Back", "Back"),
  )

  on_machine(() => {
    game = editing_one_way()
    expect press(game, "f{between}").contains(message)
    expect not press(game, "f").contains("Sisters follow")
    expect press(game, "\x1b").contains("14 {name} 3 3, perfect")
    expect press(game, "\x1b").contains("Nest 14 of 14: {name}")
    expect screen(game).contains("in a perfect 3 moves!") and press(game, "uuu").contains("Moves 0")
  })
}

test "each flip back is an edit, which warns if it drops progress, and only within a visit"
    with scenarios {
  (keys, is_warned, listed, row) = each(
    ("fff", true, "draft", "-s0 .@3 -B0"),
    ("fffu", false, "3 3, perfect", "-B0 .@3 -s0"),
    ("ffu", false, "draft", "-s0 .@3 -B0"),
    ("ffuf", false, "3 3, perfect", "-B0 .@3 -s0"),
    ("f\x1bef", false, "draft", "-B0 .@3 -s0"),
  )

  on_machine(() => {
    game = editing_one_way()
    expect press(game, keys).contains(made_draft) == is_warned
    expect press(game, "\x1b").contains("14 One way {listed}")
    quit(game)
    expect Set.of(saved_progress().own[0].ants) == Set.of(designed("# _ #\n{row}").nest.ants)
  })
}

test "f flips back past a change that was undone, but not one that was dug back by hand"
    with scenarios {
  on_machine(() => {
    game = editing_one_way()
    expect press(game, "f.uf\x1b").contains("14 One way 3 3, perfect")
    expect press(game, "ef.#f\x1b").contains("14 One way draft")
    expect press(game, "\r\r").contains("Nest 14 of 14: One way")
    expect screen(game).contains("Moves 0, par 3") and press(game, "n").contains("14 One way 3 │")
    quit(game)
    expect exported(14) == "One way / # _ # / -B0 .@3 -s0"
  })
}

test "a held f keeps up on a slow disk, though every other press brings back a win" with scenarios {
  on_machine(() => {
    game = editing_one_way()
    set_disk_fault(:slow(20ms), optional: true)
    for _ in 0..300 {
      game.type_text("f")
      wait(33ms)
    }

    game.type_text("\x1b")
    expect becomes_true(1s, () => screen(game).contains("14 One way 3 3, perfect"))
  })
}
