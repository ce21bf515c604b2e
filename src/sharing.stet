// Passes nests on as text: a line for the name, and then the rows as layout.stet describes.
import ./app { App }
import ./layout
import ./nests
import ./save_file

pub type Refusal = no_such_nest | draft | unreadable_progress

// `number` counts from 1, as in the list.
pub fn export_nest(number: Int) -> Text fails Refusal {
  saved = save_file.peek()
  is_readable = saved is not none
  app = saved else App(nests.all())
  if number > app.entries.size and not is_readable { fail Refusal.unreadable_progress }
  if not (1 <= number <= app.entries.size) { fail Refusal.no_such_nest }
  :playable(attempt) = app.entries[number - 1] else fail Refusal.draft
  "{attempt.puzzle.title}\n{layout.format(attempt.puzzle.start)}"
}
