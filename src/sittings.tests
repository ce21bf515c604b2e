// Progress from one sitting to the next, through the real main on a simulated machine.
import bytes
import file_details
import io
import server/scenarios {
  main_host, power_loss, read_file, read_file_bytes, remove_file, run_command, set_disk_fault,
  start_command, wait, write_file,
}
import ./app { App }
import ./nests
import ./progress { NestProgress }
import ./testing/keystrokes { choose, first_win }
import ./testing/machine {
  add_nest, files_on_disk, folder, kill, kill_when_it_shows, not_saved, on_machine, parting_words,
  press, quit, refused, remove_folder, saved_bytes, saved_file, screen, set_aside, start,
}
import ./testing/old_saves
import ./testing/samples { aqueduct }
import ./testing/screens { Game }

test "the open nest, its position, its undo history and the wins outlast q" with scenarios {
  on_machine(() => {
    first = start("{first_win}\rhs")
    quit(first, "l")
    expect not parting_words(first).contains(not_saved)

    game = start()
    var unbroken = Game.in_nest(1)
    expect screen(game) == unbroken.press("nj\rhsl")
    expect press(game, "n").contains("8 8, perfect") and screen(game).contains("9 begun")
    expect press(game, "nuuu").contains("Moves 0") and not screen(game).contains("nothing to undo")
    expect press(game, "u").contains("There's nothing to undo.")
  })
}

test "a restart can be undone after Ctrl-C" with scenarios {
  on_machine(() => {
    first = start()
    first.type_text("jllr\x03")
    expect first.wait_for_exit(1s) == 130

    game = start()
    expect screen(game).contains("Moves 0") and press(game, "u").contains("Moves 3")
    expect press(game, "kljjj").contains("in a perfect 8 moves")
  })
}

test "SIGTERM or closing the terminal loses only the question" with scenarios {
  on_machine(() => {
    first = start("nj\rhsl")
    first.type_text("lf")
    wait(20ms)
    first.signal(each(:term, :hup))
    expect first.wait_for_exit(1s) is not none

    game = start()
    expect screen(game).contains("Moves 4") and screen(game).contains("press s to sip")
    expect press(game, "h").contains("Moves 5") and screen(game).contains("2/3")
  })
}

test "a tip, the list or the rules page isn't brought back" with scenarios {
  on_machine(() => {
    first = start("jl")
    before = screen(first)
    quit(first, each("t", "njj", "?"))
    expect screen(start()) == before
  })
}

// Opens a nest from the list, and plays its solution.
fn keys_to_win(number: Size) -> Text {
  var rehearsal = Game.in_nest(number)
  "{choose(number)}\r{rehearsal.type_solution()}"
}

test "wins from an earlier sitting count toward the ending" with scenarios {
  on_machine(() => {
    first = start()
    for number in 1..=12 {
      expect press(first, keys_to_win(number)).contains("Press Enter")
    }

    quit(first)
    expect press(start(), keys_to_win(13)).contains("All the nests are stocked.")
  })
}

test "progress is under XDG_STATE_HOME, or else in the home folder" with scenarios {
  (state_home, file) = each(
    ("XDG_STATE_HOME=/state", saved_file),
    ("XDG_STATE_HOME=", "/player/.local/state/living-pantry/progress"),
    ("OTHER=", "/player/.local/state/living-pantry/progress"),
  )

  on_machine([state_home, "HOME=/player"], () => {
    quit(start("jll"))
    expect files_on_disk() == [file] and screen(start()).contains("Moves 3")
  })
}

test "with no folder to save in, the game says so as it goes on and as it ends" with scenarios {
  on_machine(each(["XDG_STATE_HOME=/plain"], ["HOME="]), () => {
    write_file("/plain", "mine")
    game = start()
    expect screen(game).contains(not_saved)
    expect press(game, first_win).contains("in a perfect 8 moves! Press Enter for the next nest.")
    expect screen(game).contains(not_saved)
    quit(game)
    expect parting_words(game).contains(not_saved)
    expect files_on_disk() == ["/plain"] and read_file("/plain") == "mine"
  })
}

test "a win that has been shown outlasts a kill, even on a slow disk" with scenarios {
  on_machine(() => {
    first = start()
    set_disk_fault(each(:ok, :slow(100ms)), optional: true)
    first.type_text(first_win)
    kill_when_it_shows(first, "perfect")
    set_disk_fault(:ok)

    second = start()
    expect screen(second).contains("a perfect 8 moves") and not screen(second).contains(not_saved)
    second.type_text("rlh{first_win}")
    if each(true, false) { quit(second) } else { kill_when_it_shows(second, "It can be done") }

    third = start()
    expect screen(third).contains("in 10 moves") and press(third, "n").contains("8, perfect")
  })
}

test "a kill or a power cut loses at most a second, though the keys never pause" with scenarios {
  on_machine(() => {
    game = start()
    for move in 0..each(10..=14) * 2 {
      game.type_text(if move % 2 == 0 { "l" } else { "h" })
      wait(50ms)
    }

    // The last second is spent on keys that the rules refuse.
    before = screen(game)
    for _ in 0..20 {
      game.type_text("k")
      wait(50ms)
    }

    if each(true, false) { kill(game) } else { power_loss() }
    expect screen(start()) == before
  })
}

test "a save that fails leaves the last one whole, and is tried until it works" with scenarios {
  on_machine(() => {
    game = start("jl")
    wait(1s)
    before = read_file_bytes(saved_file)
    set_disk_fault(each(:full, :error))
    expect press(game, "l").contains("Moves 3") and screen(game).contains("{not_saved}: the ")
    expect press(game, "t").contains(not_saved) and read_file_bytes(saved_file) == before

    set_disk_fault(:ok)
    wait(1s)
    expect not screen(game).contains(not_saved)
    kill(game)
    expect screen(start()).contains("Moves 3")
  })
}

test "saving begins once there's a folder to save in" with scenarios {
  on_machine(() => {
    write_file("/state", "in the way")
    game = start("jll")
    expect screen(game).contains("{not_saved}: a file is in the way of its folder.")
    remove_file("/state")
    quit(game)
    expect not parting_words(game).contains(not_saved) and screen(start()).contains("Moves 3")
  })
}

test "progress that was out of reach at the start isn't replaced" with scenarios {
  on_machine(() => {
    quit(start(first_win))
    main_host().edit_disk(disk => disk.denied.push(saved_file))
    game = start("l")
    expect screen(game).contains("Moves 1") and screen(game).contains("access is denied")

    main_host().edit_disk(disk => disk.denied.clear())
    wait(1s)
    expect screen(game).contains("{not_saved}: it would replace other saved progress.")
    quit(game)
    expect screen(start()).contains("in a perfect 8 moves")
  })
}

test "whatever fails during a sitting, what was saved before it is still there" with scenarios {
  on_machine(() => {
    quit(start("{first_win}\rh"))
    simulate(() => {
      game = start("s")
      game.type_text("lq")
      _ = game.wait_for_exit(1m)
    })

    game = start()
    expect screen(game).contains("Nest 2") and not screen(game).contains(not_saved)
    expect any moves in 1..=3 { screen(game).contains("Moves {moves},") }
    expect press(game, "n").contains("8, perfect")
  })
}

const another_game = "{not_saved}: another game is open."

test "a second game opens the saved progress, and never saves" with scenarios {
  on_machine(() => {
    first = start("jll")
    wait(2s)
    second = start()
    expect screen(second).contains("Moves 3") and screen(second).contains(another_game)
    expect not screen(first).contains(not_saved)

    quit(first, "kljjj")
    expect press(second, "r").contains("Moves 0") and screen(second).contains(another_game)
    quit(second)
    expect parting_words(second).contains(another_game)

    game = start()
    expect screen(game).contains("a perfect 8 moves") and not screen(game).contains(not_saved)
  })
}

test "a game that's started beside one that doesn't save is a second game too" with scenarios {
  on_machine(() => {
    first = start()
    _second = start()
    kill(first)
    expect screen(start()).contains(another_game)
  })
}

test "of games that start at once, just one saves" with scenarios {
  on_machine(() => {
    games = simulate(only: [], () => {
      started = List.filled_by(3, _ => start_command("", has_terminal: true))
      wait(1m)
      started
    })

    saving = games.filter(game => not screen(game).contains(another_game))
    expect saving.size == 1
    for game in games {
      game.type_text(if game == saving[0] { first_win } else { "l" })
    }

    for game in games { quit(game) }
    expect screen(start()).contains("a perfect 8 moves")
  })
}

test "removing the folder starts afresh, unless a running game saves there again" with scenarios {
  on_machine(() => {
    quit(start(first_win))
    remove_folder()
    game = start("jl")
    expect screen(game).contains("Moves 2")

    wait(1s)
    remove_folder()
    expect not press(game, "l").contains(not_saved)
    second = start()
    expect screen(second).contains("Moves 3") and screen(second).contains(another_game)
  })
}

test "damaged progress is set aside, and never over an earlier one" with scenarios {
  on_machine(() => {
    quit(start(first_win))
    write_file(saved_file, "hello")
    game = start()
    expect screen(game).contains("Nest 1 of 13") and screen(game).contains("Moves 0")
    expect screen(game).contains(set_aside) and screen(game).contains("Walk into a half-full")
    expect not press(game, "n").contains("perfect") and not press(game, "n").contains(set_aside)
    quit(game, "j")

    write_file(saved_file, "bye")
    quit(start())
    expect read_file("{folder}/damaged-1") == "hello" and read_file("{folder}/damaged-2") == "bye"
    expect not screen(start()).contains(set_aside)
  })
}

test "the message about damage stays until the first key, whatever that does" with scenarios {
  on_machine(() => {
    write_file(saved_file, "hello")
    game = start()
    wait(1m)
    expect screen(game).contains(set_aside)
    (key, moves) = each(("j", 1), ("k", 0), ("x", 0), ("\r", 0), ("\x1b", 0))
    expect not press(game, key).contains(set_aside) and screen(game).contains("Moves {moves}")
  })
}

test "progress that's cut short, or has a score that wasn't earned, is damaged" with scenarios {
  on_machine(() => {
    quit(start(first_win))
    whole = read_file_bytes(saved_file) else panic("nothing was saved")
    var forged = App(nests.all()).progress()
    forged.nests[0] = NestProgress { history: [], best_win: [:step(:down)] }
    damaged: List<u8> = each([], copy whole[..whole.size - 1], whole + [0], bytes.encode(forged))
    write_file(saved_file, damaged)

    game = start()
    expect screen(game).contains(set_aside) and screen(game).contains("Moves 0")
    expect read_file_bytes("{folder}/damaged-1") == damaged
  })
}

test "a folder in the file's place is set aside" with scenarios {
  on_machine(() => {
    write_file("{saved_file}/inside", "hello")
    expect screen(start()).contains(set_aside) and read_file("{folder}/damaged-1/inside") == "hello"
  })
}

fn names_in_folder() -> List<Text> {
  main_host().run_function(() => io.list_names("/state/living-pantry"))
}

// Where the link with this name in the folder leads.
fn link_named(name: Str) -> Text {
  main_host()
    .run_function(() => file_details.link_target("/state/living-pantry/{name}"))
    .utf8_lossy()
}

test "a link in the file's place is damage, and what it leads to is left alone" with scenarios {
  on_machine(() => {
    add_nest("Aq / {aqueduct}")
    good = saved_bytes()
    main_host().run_function(() => {
      io.rename("/state/living-pantry/progress", "/state/moved")
      file_details.make_symlink("/state/moved", "/state/living-pantry/progress")
    })

    expect run_command("--export 14") == refused("Your saved progress couldn't be read.")
    expect names_in_folder() == ["progress"] and link_named("progress") == "/state/moved"

    game = start()
    expect screen(game).contains("Nest 1 of 13") and screen(game).contains(set_aside)
    expect link_named("damaged-1") == "/state/moved" and read_file_bytes("/state/moved") == good
  })
}

test "a second game leaves damage to the first, which finds it at its next save" with scenarios {
  on_machine(() => {
    first = start("jl")
    wait(1s)
    write_file(saved_file, "hello")
    second = start()
    expect screen(second).contains("Moves 0") and not screen(second).contains(set_aside)
    quit(second, "l")
    expect files_on_disk() == [saved_file] and read_file(saved_file) == "hello"

    expect press(first, "l").contains(set_aside)
    quit(first)
    expect read_file("{folder}/damaged-1") == "hello" and screen(start()).contains("Moves 3")
  })
}

test "whatever fails while damaged progress is set aside, it's kept" with scenarios {
  on_machine(() => {
    write_file(saved_file, "hello")
    simulate(() => {
      game = start()
      game.type_text("q")
      _ = game.wait_for_exit(1m)
    })

    quit(start())
    expect files_on_disk() == ["{folder}/damaged-1", saved_file]
    expect read_file("{folder}/damaged-1") == "hello"
  })
}

test "progress from before own nests still opens" with scenarios {
  on_machine(() => {
    old_saves.install(old_saves.before_own_nests)
    game = start()
    expect screen(game).contains("Nest 2 of 13") and screen(game).contains("Moves 3")
    expect not screen(game).contains(not_saved) and not screen(game).contains(set_aside)
    expect press(game, "n").contains("1 The First Jar 8 8, perfect")
  })
}
