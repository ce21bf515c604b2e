// Export and import, through the real main on a simulated machine.
import tasks
import server/scenarios {
  CommandResult, main_host, read_file, read_file_bytes, run_command, set_disk_fault, wait,
  write_file,
}
import ./testing/machine {
  dig_aqueduct, files_on_disk, folder, kill, on_machine, press, printed, quit, refused, run_import,
  saved_file, screen, set_aside, start,
}
import ./testing/old_saves
import ./testing/samples { drop }

test "a nest that's dug and won is exported as it was dug, even while a game runs" with scenarios {
  on_machine(() => {
    dig_aqueduct()
    expect run_command("--export 14") == printed("Aqueduct\n.@0 .s1 . _")
    _game = start()
    expect run_command("--export 14") == printed("Aqueduct\n.@0 .s1 . _")
  })
}

test "an export goes as far as the last row and column dug, and makes no file" with scenarios {
  on_machine(() => {
    expect run_command("--export 2")
      == printed("Mouth to Mouth\n.s2 . .@0 . .s1\n# # . # #\n# # . # #\n# # _B0 # #")
    number = each(0, 14, -1, Int.min_value())
    expect run_command("--export {number}") == refused("No nest has that number.")
    expect files_on_disk().is_empty()
  })
}

test "a draft outlasts a kill, but can't be exported" with scenarios {
  on_machine(() => {
    first = start("ndl=B32-#@sh4\r")
    expect screen(first).contains("This nest can't be won.")
    wait(2s)
    kill(first)
    expect run_command("--export 14")
      == refused("That nest is a draft. Check it in the editor first.")

    game = start()
    expect screen(game).contains("Nest 1 of 14") and press(game, "n").contains("14 My nest draft")
    expect press(game, "{"j".repeat(13)}\rl").contains("Column 2, row 1: tunnel")
    expect screen(game).contains("2/4")
  })
}

test "an export leaves damaged progress alone, and still has the supplied nests" with scenarios {
  on_machine(() => {
    write_file(saved_file, "hello")
    expect run_command("--export 13").stdout.starts_with("The Last Rain\n")
    expect run_command("--export 14") == refused("Your saved progress couldn't be read.")
    expect files_on_disk() == [saved_file] and read_file(saved_file) == "hello"
  })
}

test "an import adds a nest, and leaves the same one open as it was" with scenarios {
  on_machine(() => {
    old_saves.install(old_saves.before_own_nests)
    expect run_import("Drop / {drop}") == printed("Added nest 14: Drop, par 1.")
    last_rain = run_command("--export 13")
    expect run_import(last_rain.stdout) == printed("Added nest 15: The Last Rain, par 55.")
    expect run_command("--export 15") == last_rain

    game = start()
    expect screen(game).contains("Nest 2 of 15") and screen(game).contains("Moves 3")
    expect press(game, "n").contains("8, perfect") and screen(game).contains("14 Drop 1")
  })
}

test "an import takes any spacing, either line end, short rows and blank ones" with scenarios {
  on_machine(() => {
    expect run_import(" A  b \r\n\r\n\t.@0\t .B2 | # #\r\n# # _ \r\n.\n\n\n\n").exit_code == 0
    expect run_command("--export 14") == printed(" A  b \n# # #\n.@0 .B2 |\n# # _\n. # #")
  })
}

test "an import ignores earth that's beyond the grid" with scenarios {
  on_machine(() => {
    text = "Wide / .@0 .s1 _{" #".repeat(10)}{" / #".repeat(7)}"
    expect run_import(text) == printed("Added nest 14: Wide, par 1.")
    expect run_command("--export 14") == printed("Wide\n.@0 .s1 _")
  })
}

const off_the_grid = "A nest has to fit in 11 columns by 6 rows."
const bad_name = "line 1: A name has 1 to 20 printable ASCII characters."

test "an import that's refused says why, names any bad line, and changes nothing" with scenarios {
  on_machine(() => {
    old_saves.install(old_saves.before_own_nests)
    before = read_file_bytes(saved_file)
    cases: List<(Text, Text)> = [
      ("Tight / .@0 .B3 = _", "This nest can't be won."),
      ("Won / .@0 _s1", "This nest is already won."),
      ("Slide / .@0 |s1 / # _", "An ant would slide at once."),
      ("Bad / .@0 . / . =B3", "line 3: An ant would be in a space that's too small for her."),
      ("Wide / .@0{" .".repeat(11)}", "line 2: {off_the_grid}"),
      ("Deep / .@0{" / .".repeat(6)}", "line 8: {off_the_grid}"),
      ("Two / .@0 .s1 _ / .@0", "line 3: A nest can't have more than one @."),
      ("Nobody / . .s1 _", "A nest needs an @, for you."),
      ("Only a name", "A nest needs an @, for you."),
      ("Crowd / .@0{" .s0".repeat(9)}", "A nest can't have more than 8 sisters."),
      ("Flood / .@1 .B4 .B4 .B4", "A nest can't have more than 12 drops."),
      ("", bad_name),
      ("{"x".repeat(21)} / {drop}", bad_name),
      ("Café / {drop}", bad_name),
    ]

    for (text, reason) in cases { expect run_import(text) == refused(reason) }
    for word in [".s3", "#s0", "x", "\x1b[2J"] {
      result = run_import("Odd / .@0 / . {word}")
      expect result.exit_code == 1
        and result.stderr.starts_with("pantry: line 3: Word 2 isn't a cell.")
    }

    expect run_command("--import", input: [0xff, '\n']) == refused(bad_name)
    expect files_on_disk() == [saved_file] and read_file_bytes(saved_file) == before
  })
}

test "any text is read as a design or refused" (rows: Text) {
  _ = read_design("Name\n.@0 {rows}") catch _ { return }
}

test "an import is refused while a game is running, or if it can't save" with scenarios {
  on_machine(() => {
    game = start("jll")
    expect run_import("Drop / {drop}") == refused("The nest can't be saved: another game is open.")
    quit(game)

    before = read_file_bytes(saved_file)
    match each(0..3) {
      0 => set_disk_fault(:full)
      1 => set_disk_fault(:error)
      else => main_host().edit_disk(disk => disk.denied.push(saved_file))
    }

    result = run_import("Drop / {drop}")
    expect result.exit_code == 1 and result.stderr.starts_with("pantry: The nest can't be saved: ")
    expect result.stdout == "" and read_file_bytes(saved_file) == before
  })
}

test "a 51st own nest is refused" with scenarios {
  on_machine(() => {
    quit(start("n{"d\x1b".repeat(49)}"))
    expect run_import("Drop / {drop}") == printed("Added nest 63: Drop, par 1.")
    expect run_import("Drop / {drop}") == refused("You can't have more than 50 nests of your own.")
  })
}

test "only an import that's accepted sets damaged progress aside, and it says so" with scenarios {
  on_machine(() => {
    write_file(saved_file, "hello")
    expect run_import("Won / .@0").exit_code == 1 and files_on_disk() == [saved_file]
    expect run_import("Drop / {drop}")
      == CommandResult { stdout: "Added nest 14: Drop, par 1.\n", stderr: "pantry: {set_aside}\n" }
    expect read_file("{folder}/damaged-1") == "hello"
  })
}

test "of imports that run at once, just those that say so are added" with scenarios {
  on_machine(() => {
    names = ["A", "B", "C"]
    results = simulate(only: [], () => tasks.map(names, name => run_import("{name} / {drop}")))
    added = results.filter(result => result.exit_code == 0).map(result => result.stdout).sorted()
    expect added.size > 0 and run_command("--export {14 + added.size}").exit_code == 1
    for i, line in added {
      name = run_command("--export {14 + i}").stdout.lines()[0]
      expect line == "Added nest {14 + i}: {name}, par 1.\n"
    }
  })
}

test "whatever fails during an import, the progress that was there is kept" with scenarios {
  on_machine(() => {
    old_saves.install(old_saves.before_own_nests)
    result = simulate(() => run_import("Drop / {drop}"))
    game = start()
    expect screen(game).contains("Moves 3") and not screen(game).contains(set_aside)
    if result.exit_code == 0 { expect screen(game).contains("Nest 2 of 14") }
    if result.exit_code == 1 { expect screen(game).contains("Nest 2 of 13") }
  })
}

test "--export and --import can't be used together" with scenarios {
  on_machine(() => { expect run_command("--export 1 --import").exit_code == 2 })
}
