// These tests run the real main on a simulated machine, as those in sittings.tests do.
import server/scenarios { CommandResult, read_file, run_command, wait, write_file }
import ./sittings { files_on_disk, kill, on_machine, press, quit, saved_file, screen, start }

fn printed(text: Str) -> CommandResult { CommandResult { stdout: "{text}\n" } }

fn refused(reason: Str) -> CommandResult {
  CommandResult { exit_code: 1, stderr: "pantry: {reason}\n" }
}

// Digs nest 14 in a new game, wins it and quits.
fn dig_aqueduct() {
  game = start("ndl.s1l.l_nAqueduct\r\r")
  expect screen(game).contains("Nest 14 of 14: Aqueduct Stored ○ Moves 0, par 2")
  expect press(game, "ll").contains("in a perfect 2 moves!")
  expect press(game, "\r").contains("Nest 1 of 14")
  quit(game)
}

test "a nest that's dug and won is exported as it was dug, even while a game runs" with scenarios {
  on_machine(() => {
    dig_aqueduct()
    expect run_command("--export 14") == printed("Aqueduct\n.@0 .s1 . _")
    _game = start()
    expect run_command("--export 14") == printed("Aqueduct\n.@0 .s1 . _")
  })
}

test "an export goes as far as the last row and column dug, and makes no file" with scenarios {
  on_machine(() => {
    expect run_command("--export 2")
      == printed("Mouth to Mouth\n.s2 . .@0 . .s1\n# # . # #\n# # . # #\n# # _B0 # #")
    number = each(0, 14, -1, Int.min_value())
    expect run_command("--export {number}") == refused("No nest has that number.")
    expect files_on_disk().is_empty()
  })
}

test "a draft outlasts a kill, but can't be exported" with scenarios {
  on_machine(() => {
    first = start("ndl=B32-#@sh4\r")
    expect screen(first).contains("This nest can't be won.")
    wait(2s)
    kill(first)
    expect run_command("--export 14")
      == refused("That nest is a draft. Check it in the editor first.")

    game = start()
    expect screen(game).contains("Nest 1 of 14") and press(game, "n").contains("14 My nest draft")
    expect press(game, "{"j".repeat(13)}\rl").contains("Column 2, row 1: tunnel")
    expect screen(game).contains("2/4")
  })
}

test "an export leaves damaged progress alone, and still has the supplied nests" with scenarios {
  on_machine(() => {
    write_file(saved_file, "hello")
    expect run_command("--export 13").stdout.starts_with("The Last Rain\n")
    expect run_command("--export 14") == refused("Your saved progress couldn't be read.")
    expect files_on_disk() == [saved_file] and read_file(saved_file) == "hello"
  })
}
