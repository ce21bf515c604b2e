// Passes nests on as text: a line for the name, and then the rows as layout.stet describes.
import ./attempt { Attempt }
import ./burrow { Spot }
import ./design { Design, Flaw, Unfit }
import ./layout
import ./puzzle { Puzzle }
import ./save_file { Problem, SaveFile }
import ./solver

pub type Refusal =
  | no_such_nest
  | draft
  | unreadable_progress
  | not_a_cell(Spot)
  | flawed(Flaw)
  | unfit(Unfit)
  | no_room
  | not_saved(Problem)

// Lines count from 1, and the rows that follow the name count from 0.
const name_line = 1
const first_row_line = name_line + 1

// The line of the input that's at fault, if any one is.
pub fn Refusal.line_number(self) -> Int? {
  match self {
    :flawed(:bad_name) => name_line
    :not_a_cell(spot)
      | :flawed(:off_the_grid(spot))
      | :flawed(:invalid(:second_forager(spot) | :ant_doesnt_fit(spot))) =>
        first_row_line + spot.row
    else => none
  }
}

// `number` counts from 1, as in the list. This reads the save, so it misses any edit that a running
// or suspended game hasn't saved yet.
pub fn export_nest(number: Int) -> Text fails Refusal {
  saved = save_file.peek()
  is_unreadable = saved is :unreadable
  app = saved.into_game()
  if number > app.entries.size and is_unreadable { fail Refusal.unreadable_progress }
  if not (1 <= number <= app.entries.size) { fail Refusal.no_such_nest }
  :playable(attempt) = app.entries[number - 1] else fail Refusal.draft
  "{attempt.puzzle.title}\n{layout.format(attempt.puzzle.start)}"
}

// Returns the new nest's number, and the nest. The folder isn't touched until it has been checked,
// so a long search doesn't keep a game that starts meanwhile from saving.
pub fn import_nest(text: Str, on_set_aside: fn()) -> (Size, Puzzle) fails Refusal {
  dug = read_design(text)
  puzzle = dug.check() catch failure {
    match failure {
      Unfit(reason) => fail Refusal.unfit(reason)
      solver.CutShort(_) => panic("a signal ends an import at once")
    }
  }

  var file = SaveFile(), app = file.load()
  if not app.has_room() { fail Refusal.no_room }
  earlier = app.progress()
  app.add(:playable(Attempt(puzzle)))
  file.save(app.progress(), on_set_aside) catch problem {
    // A disk can fail after the file has been replaced. If it then fails again, nothing more can be
    // done.
    if problem is :disk(_)
        and save_file.peek() is :progress(found, _)
        and found.progress() == app.progress() {
      file.save(earlier, on_set_aside) catch _ {}
    }

    fail Refusal.not_saved(problem)
  }

  (app.entries.size, puzzle)
}

fn read_design(text: Str) -> Design fails Refusal {
  (first_line, rows) = text.cut('\n')
  name = first_line.trim_suffix("\r")
  if not design.is_name(name) { fail Refusal.flawed(:bad_name) }
  (burrow, ants) = layout.parse_cells(rows else "") catch invalid {
    fail Refusal.not_a_cell(invalid.spot)
  }

  Design(name, burrow, ants) catch flaw { fail Refusal.flawed(flaw) }
}
