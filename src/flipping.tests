// Flipping own nests, through the real main on a simulated machine.
import bytes
import codec
import unix
import server/scenarios {
  HostProcess, becomes_true, read_file_bytes, run_command, set_disk_fault, wait, write_file,
}
import ./digging { choose }
import ./progress { Progress }
import ./samples { designed, lopsided, one_way, shortcut }
import ./sharing { run_import }
import ./sittings {
  first_win, kill_when_it_shows, not_saved, on_machine, press, quit, saved_file, screen, set_aside,
  start,
}

// With " / " for the end of each line but the last.
fn exported(number: Int) -> Text { run_command("--export {number}").stdout.lines().join(" / ") }

pub fn add_nest(text: Str) { expect run_import(text).exit_code == 0 }

test "a flipped nest keeps its par, and is played and exported as flipped" with scenarios {
  on_machine(() => {
    add_nest("Aqueduct / .@0 .s1 . _")
    game = start("{choose(14)}ef\x1b")
    expect screen(game).contains("14 Aqueduct 2 │")
    expect press(game, "\r").contains("Moves 0, par 2")
    expect press(game, "hh").contains("in a perfect 2 moves!")
    quit(game)
    expect exported(14) == "Aqueduct / _ . .s1 .@0"
  })
}

// What the game saved before it could flip, with a copy of nest 7 open, after `lllllhslfuuq`.
const earlier_save =
  "83aa0abf62d778a104df30684e5b77b1e94d41204c6976696e6720436f726b69c14bddc00655c14bddc00655c1"
    + "4bddc00655c14bddc00655c14bddc00655c14bddc03afec13c39c0ac84c14bddc00655c110cdc00655a3030c30"
    + "f38678d5c0e6320082df2775590000c0dc810282df2775590200c09e9d0282df2775590401814ca0781c82df27"
    + "75590000c0165982df2775590100c015a182df2775590200c0165982df2775590300c0165982df2775590400c0"
    + "67ca82df2775590500c0165982df2775590600c067ca82df2775590401c067ca82df2775590601c067ca82df27"
    + "75590402c067ca82df2775590602c067ca82df2775590403c0c97b82df2775590503c0c97b82df2775590603c0"
    + "c97b0dae02f51faecbe060e060e060e060e060e060e060e060e060e060e060e060e06069c14bddc00655c14bdd"
    + "c00655c14bddc00655c14bddc00655c14bddc00655c14bddc03afec13c39c0ac84c14bddc00655c110cdc00655"
    + "67c1a81ac14bddc00655c1a81ac14bddc00655c1a81ac14bddc00655c1a81ac14bddc00655c1a81ac14bddc006"
    + "55c1a81ac14bddc03afec1a81ac13c39c0ac84"

test "play goes on from where it was in an earlier save, and outlasts quitting" with scenarios {
  on_machine(() => {
    cork = exported(7)
    write_file(saved_file, codec.from_hex(earlier_save) else panic("it isn't hex"))
    first = start("nef\x1b")
    expect screen(first).contains("14 A Living Cork 9 9, perfect")
    expect screen(first).contains("7 A Living Cork 9 │")
    expect press(first, "\x1b").contains("Nest 14 of 14")
      and screen(first).contains("Moves 7, par 9")
    expect press(first, "hf").contains("in a perfect 9 moves!")
    quit(first)
    expect exported(7) == cork

    game = start()
    expect screen(game).contains("Nest 14 of 14") and screen(game).contains("in a perfect 9 moves!")
    expect not screen(game).contains(set_aside) and not screen(game).contains(not_saved)
    expect press(game, "u".repeat(9)).contains("Moves 0")
    expect exported(14).starts_with("A Living Cork / | . | . .B2 - .@0 / ")
    expect press(game, "hhhhhlshf").contains("in a perfect 9 moves!")
  })
}

test "a restart can be taken back after a flip" with scenarios {
  on_machine(() => {
    add_nest(exported(1))
    game = start("{choose(14)}\rjllrnef\r")
    expect screen(game).contains("Moves 0, par 8") and press(game, "u").contains("Moves 3")
    expect press(game, "khjjj").contains("in a perfect 8 moves!")
  })
}

test "earth outside the nest stays where it is, and each flip is one edit" with scenarios {
  on_machine(() => {
    add_nest("Ledge / # # .@0 .B2 | / # # # # _")
    quit(start("{choose(14)}\rl"), "nef")
    expect exported(14) == "Ledge / # # | .B2 .@0 / # # _ # #"
    quit(start(), "neffu")
    expect exported(14) == "Ledge / # # .@0 .B2 | / # # # # _"

    game = start()
    expect screen(game).contains("Nest 14 of 14") and screen(game).contains("in a perfect 1 move!")
    expect press(game, "n").contains("14 Ledge 1 1, perfect")
  })
}

test "a draft is flipped under the cursor, and stays a draft" with scenarios {
  on_machine(() => {
    game = start("ndl=B2f")
    expect screen(game).contains("Column 2, row 1: chamber")
    expect press(game, "\x1b").contains("14 My nest draft")
    expect press(game, "ell_\r").contains("Moves 0, par 4")
    quit(game)
    expect exported(14) == "My nest / =B2 .@0 _"
  })
}

test "f does nothing to a nest that's its own mirror image" with scenarios {
  on_machine(() => {
    add_nest("Twins / _ .s1 .@0 .s1 _")
    game = start("{choose(14)}\rlnefu")
    expect screen(game).contains("There's nothing to undo.")
    expect press(game, "\r").contains("Moves 1, par 3")
    expect press(game, "hh").contains("in a perfect 3 moves!")
  })
}

test "f is a letter in a name, and a flipped nest imports with the same par" with scenarios {
  on_machine(() => {
    add_nest(exported(13))
    game = start("{choose(14)}efnfar off\r\x1b")
    expect screen(game).contains("14 far off 55")
    wait(1s)  // An export reads what has been saved.
    flipped = run_command("--export 14").stdout
    expect flipped.lines()[2] == "| .s1 | - # . . .@0 ."
    quit(game)
    expect run_import(flipped).stdout == "Added nest 15: far off, par 55.\n"
  })
}

test "a nest that plays differently once it's flipped doesn't damage the save" with scenarios {
  (picture, win, listed, heading) = each(
    (lopsided, "kfl", "14 Odd 3 begun", "Nest 14 of 14"),
    (one_way, "kjfk", "14 Odd draft", "Nest 1 of 14"),
  )

  on_machine(() => {
    add_nest("Odd / {picture}")
    first = start("{choose(14)}\r{win}")
    expect screen(first).contains("perfect")
    quit(first, "nef")

    game = start()
    expect screen(game).contains(heading) and not screen(game).contains(set_aside)
    expect press(game, "n").contains(listed)
  })
}

test "a better win that u or f brings back outlasts a kill once the list has shown it"
    with scenarios {
  on_machine(() => {
    add_nest("Odd / {lopsided}")

    // Of these two wins, only the slower can be mirrored.
    game = start("{choose(14)}\rkjfkrkflnef")
    wait(1s)
    set_disk_fault(:slow(100ms), optional: true)
    game.type_text("{each("u", "f")}\x1b")
    kill_when_it_shows(game, "2, perfect")
    set_disk_fault(:ok)
    expect screen(start("n")).contains("14 Odd 2 2, perfect")
  })
}

// A search takes no simulated time. So these keys wait behind a win until the signal has come, and
// any search that they start is cut short.
pub fn signal_with_keys_waiting(keys: Str, signal: unix.SignalKind) {
  game = start()
  set_disk_fault(:slow(50ms), optional: true)
  game.type_text("{first_win}{keys}")
  wait(20ms)
  game.signal(signal)
  expect game.wait_for_exit(5s) is not none
  set_disk_fault(:ok)
}

test "a signal during a flip's search leaves the nest unflipped, with its par" with scenarios {
  on_machine(() => {
    add_nest("Odd / {shortcut}")
    before = exported(14)
    signal_with_keys_waiting("{choose(14)}ef", each(:term, :hup))
    expect exported(14) == before and screen(start("n")).contains("14 Odd 3 │")
  })
}

// What an earlier game saved when a signal cut short its flip of a won nest, whose par is now 18.
const save_with_wrong_par =
  "83aa0abf62d778a104df30684e5b77b1e94643656c6c617273c14bddc06348c14bddc00655c13c39c06348c14b"
    + "ddc00655c14bddc00655c13c39c06348c14bddc0ac84c14bddc00655c14bddc00655c14bddc06348c110cdc0ac"
    + "84c14bddc06348c13c39c03afec14bddc03afec14bddc03afec13c39c03afec14bddc0ac84c14bddc0ac84c110"
    + "cdc00655a5030c30f38678d5c0e6320082df2775590002c09e9d0282df2775590400c09e9d0282df2775590300"
    + "c0dc810282df2775590100c0dc810082df2775590301814ca0782482df2775590600c035f082df2775590500c0"
    + "165982df2775590400c0165982df2775590300c0165982df2775590200c0165982df2775590100c0165982df27"
    + "75590000c0165982df2775590501c0165982df2775590301c0165982df2775590201c0165982df2775590101c0"
    + "165982df2775590001c067ca82df2775590602c0165982df2775590502c0c97b82df2775590402c0c97b82df27"
    + "75590302c0165982df2775590102c035f082df2775590002c0c97b0dae02f51faecbe060e060e060e060e060e0"
    + "60e060e060e060e060e060e060e06073c14bddc06348c14bddc00655c13c39c06348c14bddc00655c14bddc006"
    + "55c13c39c06348c14bddc0ac84c14bddc00655c14bddc00655c14bddc06348c110cdc0ac84c14bddc06348c13c"
    + "39c03afec14bddc03afec14bddc03afec13c39c03afec14bddc0ac84c14bddc0ac84c110cdc0065573c1a81ac1"
    + "4bddc06348c1a81ac14bddc00655c1a81ac13c39c06348c1a81ac14bddc00655c1a81ac14bddc00655c1a81ac1"
    + "3c39c06348c1a81ac14bddc0ac84c1a81ac14bddc00655c1a81ac14bddc00655c1a81ac14bddc06348c1a81ac1"
    + "10cdc0ac84c1a81ac14bddc06348c1a81ac13c39c03afec1a81ac14bddc03afec1a81ac14bddc03afec1a81ac1"
    + "3c39c03afec1a81ac14bddc0ac84c1a81ac14bddc0ac84c1a81ac110cdc00655"

test "a save whose par is too long still opens, even once that par is beaten" with scenarios {
  on_machine(() => {
    write_file(saved_file, codec.from_hex(save_with_wrong_par) else panic("it isn't hex"))
    first = start()
    expect screen(first).contains("Nest 14 of 14: Cellar") and not screen(first).contains(set_aside)
    quit(first, "rklslksfjsllsjjlhflkhh")
    expect screen(start("n")).contains("14 Cellar 19 18 │")
  })
}

pub fn saved_progress() -> Progress {
  contents = read_file_bytes(saved_file) else panic("nothing is saved")
  bytes.try_decode<Progress>(contents) else panic("it can't be read")
}

const made_draft = "Sisters follow differently now, so this nest is a draft. u undoes it."

// Returns a game that has won a nest which can't be won once it's flipped, and is editing it.
fn editing_one_way() -> HostProcess {
  add_nest("One way / {one_way}")
  start("{choose(14)}\rkjfkne")
}

test "flipping back brings back a win that the first flip dropped" with scenarios {
  (between, message, name) = each(
    ("", made_draft, "One way"),
    ("\r", "This nest can't be won.", "One way"),
    ("nBack\r", "Editing nest 14: Back", "Back"),
  )

  on_machine(() => {
    game = editing_one_way()
    expect press(game, "f{between}").contains(message)
    expect not press(game, "f").contains("Sisters follow")
    expect press(game, "\x1b").contains("14 {name} 3 3, perfect")
    expect press(game, "\x1b").contains("Nest 14 of 14: {name}")
    expect screen(game).contains("in a perfect 3 moves!") and press(game, "uuu").contains("Moves 0")
  })
}

test "each flip back is an edit, which warns if it drops progress, and only within a visit"
    with scenarios {
  (keys, is_warned, listed, row) = each(
    ("fff", true, "draft", "-s0 .@3 -B0"),
    ("fffu", false, "3 3, perfect", "-B0 .@3 -s0"),
    ("ffu", false, "draft", "-s0 .@3 -B0"),
    ("ffuf", false, "3 3, perfect", "-B0 .@3 -s0"),
    ("f\x1bef", false, "draft", "-B0 .@3 -s0"),
  )

  on_machine(() => {
    game = editing_one_way()
    expect press(game, keys).contains(made_draft) == is_warned
    expect press(game, "\x1b").contains("14 One way {listed}")
    quit(game)
    expect Set.of(saved_progress().own[0].ants) == Set.of(designed("# _ #\n{row}").nest.ants)
  })
}

test "a held f keeps up on a slow disk, though every other press brings back a win" with scenarios {
  on_machine(() => {
    game = editing_one_way()
    set_disk_fault(:slow(20ms), optional: true)
    for _ in 0..300 {
      game.type_text("f")
      wait(33ms)
    }

    game.type_text("\x1b")
    expect becomes_true(1s, () => screen(game).contains("14 One way 3 3, perfect"))
  })
}
