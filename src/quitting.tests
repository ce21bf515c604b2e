// Quitting after the save has been meddled with, through the real main on a simulated machine.
import io
import server/scenarios {
  HostProcess, main_host, read_file_bytes, remove_file, set_disk_fault, wait, write_file,
}
import ./testing/keystrokes { choose }
import ./testing/machine {
  add_nest, files_on_disk, folder, not_saved, on_machine, parting_words, press, remove_folder,
  saved_bytes, saved_file, screen, set_aside, start,
}
import ./testing/old_saves
import ./testing/samples { aqueduct }

type Exit = q | ctrl_c | sigterm | hang_up

// Returns what the game says as it ends.
fn end(game: HostProcess, exit: Exit) -> Text {
  match exit {
    :q => game.type_text("q")
    :ctrl_c => game.type_text("\x03")
    :sigterm => game.signal(:term)
    :hang_up => game.signal(:hup)
  }

  expect game.wait_for_exit(1s) == [0, 130, 143, 129][Int(exit)]
  parting_words(game)
}

// Returns a game that has won nest 14, and has had time to save that.
fn after_winning() -> HostProcess {
  game = start("{choose(14)}\rll")
  wait(2s)
  game
}

fn expect_win_at_next_start() {
  game = start()
  expect screen(game).contains("Nest 14 of 14") and screen(game).contains("a perfect 2 moves")
  expect not screen(game).contains(set_aside) and not screen(game).contains(not_saved)
  expect press(game, "n").contains("14 Aq 2 2, perfect")
}

test "quitting sets a damaged save aside, says so, and saves everything again" with scenarios {
  on_machine(() => {
    add_nest("Aq / {aqueduct}")
    game = after_winning()
    cut_short = copy saved_bytes()[..20]
    write_file(saved_file, cut_short)
    words = end(game, each(Exit.all))
    expect words.contains(set_aside) and not words.contains(not_saved)
    expect read_file_bytes("{folder}/damaged-1") == cut_short
    expect_win_at_next_start()
  })
}

test "quitting saves again, without a word, if the save or its folder has gone" with scenarios {
  on_machine(() => {
    add_nest("Aq / {aqueduct}")
    game = after_winning()
    if each(true, false) { remove_file(saved_file) } else { remove_folder() }
    expect not end(game, each(Exit.all)).contains("pantry") and files_on_disk() == [saved_file]
    expect_win_at_next_start()
  })
}

test "quitting leaves other good progress alone, and says that it couldn't save" with scenarios {
  on_machine(() => {
    add_nest("Aq / {aqueduct}")
    other = saved_bytes()
    game = after_winning()
    write_file(saved_file, other)
    expect end(game, each(Exit.all)).contains("{not_saved}: it would replace other saved progress.")
    expect saved_bytes() == other and files_on_disk() == [saved_file]
  })
}

test "quitting needn't write if all is saved, and doesn't repeat what a key has dismissed"
    with scenarios {
  on_machine(() => {
    write_file(saved_file, "hello")
    game = start()
    expect screen(game).contains(set_aside)
    set_disk_fault(:full, optional: true)
    expect not end(game, each(Exit.q, Exit.ctrl_c)).contains("pantry")
  })
}

test "a second game changes nothing as it quits, whatever has befallen the save" with scenarios {
  on_machine(() => {
    _first = start("l")
    wait(1s)
    second = start()
    suffer(each(Mishap.damage, Mishap.lose_file, Mishap.lose_folder, Mishap.replace))
    before = (files_on_disk(), read_file_bytes(saved_file))
    words = end(second, each(Exit.all))
    expect words.contains("{not_saved}: another game is open.") and not words.contains(set_aside)
    expect (files_on_disk(), read_file_bytes(saved_file)) == before
  })
}

type Mishap = damage | lose_file | lose_folder | replace | deny_access | fill_disk
type Step = move | pause | mishap(Mishap)
type Steps = List<Step> where it.size <= 6

fn suffer(mishap: Mishap) {
  match mishap {
    :damage => write_file(saved_file, "hello")
    :lose_file => if read_file_bytes(saved_file) is not none { remove_file(saved_file) }
    :lose_folder => main_host().run_function(() => {
      io.remove_tree("/state/living-pantry") catch _ {}  // An earlier mishap may prevent this.
    })
    :replace => old_saves.install(old_saves.before_own_nests)
    :deny_access => main_host().edit_disk(disk => disk.denied.push(saved_file))
    :fill_disk => set_disk_fault(:full, optional: true)
  }
}

test "whatever befalls the save, quitting leaves my progress in it, or says that it hasn't" (
  steps: Steps,
  exit: Exit,
) with scenarios {
  on_machine(() => {
    game = start("l")
    wait(1s)
    var moves = 1
    for step in steps {
      match step {
        :move => {
          game.type_text(if moves % 2 == 0 { "l" } else { "h" })
          moves += 1
          wait(10ms)
        }
        :pause => wait(1s)
        :mishap(mishap) => suffer(mishap)
      }
    }

    is_warned = end(game, exit).contains(not_saved)
    if steps.all(step => step is not :mishap(:replace | :deny_access | :fill_disk)) {
      expect not is_warned
    }

    set_disk_fault(:ok)
    main_host().edit_disk(disk => disk.denied.clear())
    next = screen(start())
    expect is_warned or (next.contains("Nest 1 of 13") and next.contains("Moves {moves},"))
  })
}
