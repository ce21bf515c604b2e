// Own nests from one sitting to the next, through the real main on a simulated machine.
import server/scenarios { run_command, set_disk_fault, wait }
import ./testing/keystrokes { choose, first_win }
import ./testing/machine {
  add_nest, dig_aqueduct, exported, kill_when_it_shows, not_saved, on_machine, press, quit, screen,
  start,
}
import ./testing/old_saves
import ./testing/samples { aqueduct, drop }

test "a new name or an undone change keeps a win, and any other change loses it" with scenarios {
  on_machine(() => {
    dig_aqueduct()
    game = start("{choose(14)}ell_unCistern\r\x1b")
    expect screen(game).contains("14 Cistern 2 2, perfect")
    expect press(game, "ell_\x1b").contains("14 Cistern draft │")
    expect press(game, "\r\r").contains("Moves 0, par 1")
    expect press(game, "u").contains("There's nothing to undo.")
    expect press(game, "l").contains("in a perfect 1 move!")
  })
}

test "a copy of a supplied nest is changed without touching any other" with scenarios {
  on_machine(() => {
    old_saves.install(old_saves.before_own_nests)
    game = start("nkejjjlll_\r")
    expect screen(game).contains("Nest 14 of 14: The First Jar Stored ○○ Moves 0, par 7")
    expect press(game, "jllkljj").contains("in a perfect 7 moves!")
    expect press(game, "{choose(1)}xy").contains("1 The First Jar 8 8, perfect")
    expect press(game, "j\r").contains("Nest 2 of 14") and screen(game).contains("Moves 3")
  })
}

test "deleting a nest moves the later ones up, with their progress" with scenarios {
  on_machine(() => {
    for name in ["A", "B", "C"] { add_nest("{name} / {drop}") }
    first = start("{choose(15)}e_\x1bk\rl\r")
    expect screen(first).contains("Nest 16 of 16: C") and press(first, "l").contains("perfect")
    expect press(first, "nkkxn").contains("14 A 1 1, perfect")
    expect press(first, "xy").contains("14 B draft │ │ 15 C 1 1, perfect")
    before = press(first, "\x1b")
    expect before.contains("Nest 15 of 15: C") and before.contains("in a perfect 1 move!")
    quit(first)

    game = start()
    expect screen(game) == before and press(game, "n").contains("14 B draft │ │ 15 C 1 1, perfect")
    expect press(game, "xy\x1b").contains("Nest 1 of 14")
  })
}

test "quitting in the editor keeps the edits, and nest 1 opens in a draft's place" with scenarios {
  on_machine(() => {
    (keys, heading) = each(("", "Nest 14 of 14"), ("_", "Nest 1 of 14"), ("_u", "Nest 14 of 14"))
    quit(start("ndl.s1l_\rlne"), keys)
    game = start()
    expect screen(game).contains(heading) and press(game, "n").contains("draft") == (keys == "_")
  })
}

test "Ctrl-C neither accepts a name that's half typed, nor confirms a deletion" with scenarios {
  on_machine(() => {
    add_nest("Aq / {aqueduct}")
    first = start("{choose(14)}enHalf")
    expect screen(first).contains("New name: Half")
    first.type_text("\x03")
    expect first.wait_for_exit(1s) == 130

    second = start("{choose(14)}x")
    expect screen(second).contains("Delete Aq?")
    second.type_text("\x03")
    expect second.wait_for_exit(1s) == 130 and exported(14) == "Aq / {aqueduct}"
  })
}

test "a win that undo brings back outlasts a kill once the list has shown it" with scenarios {
  on_machine(() => {
    dig_aqueduct()
    game = start("{choose(14)}e_")
    wait(1s)
    set_disk_fault(:slow(100ms), optional: true)
    game.type_text("u\x1b")
    kill_when_it_shows(game, "2, perfect")
    set_disk_fault(:ok)
    expect screen(start("n")).contains("14 Aqueduct 2 2, perfect")
  })
}

test "an edit doesn't wait for the disk, even if the open nest is won" with scenarios {
  on_machine(() => {
    game = start(first_win)
    set_disk_fault(:slow(1s), optional: true)
    expect press(game, "ndl.s1").contains("1/2")
  })
}

test "a second game's editor says that it isn't saving, and its nests aren't kept" with scenarios {
  on_machine(() => {
    first = start()
    second = start("ndl.s1l_")
    expect screen(second).contains("Editing nest 14") and screen(second).contains(not_saved)
    quit(second, "\r")
    quit(first)
    expect run_command("--export 14").exit_code == 1
  })
}
