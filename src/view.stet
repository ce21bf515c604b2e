// What the screen shows, and what each key does.
import extra/term_ui as ui
import extra/tui { Key, Run, Style }
import ./app { App }
import ./burrow { Direction }
import ./picture
import ./wording

const key_style = Style { color: :yellow, bold: true }

table keys_for(direction: Direction) -> [Key; 2] {
  :up    => [:up, :char('k')]
  :down  => [:down, :char('j')]
  :left  => [:left, :char('h')]
  :right => [:right, :char('l')]
}

// This runs again after every key, so the state may only change inside a handler.
pub fn show(edit app: App) {
  heading(app)
  ui.canvas((edit frame) => picture.draw(edit frame, app.attempt().now.nest))
  ui.column(height: :fixed(2), padding: (1, 0), () => message(app))
  key_line([
    ("←↑↓→", "move"),
    ("s", "sip"),
    ("f", "feed"),
    ("u", "undo"),
    ("r", "restart"),
    ("t", "tip"),
    ("q", "quit"),
  ])
  handle_play_keys(edit app)
  if ui.is_pressed(:char('q')) { ui.quit() }
}

fn handle_play_keys(edit app: App) {
  for direction in Direction.all {
    for key in keys_for(direction) {
      if ui.is_pressed(key) { app.point(direction) }
    }
  }

  if ui.is_pressed(:char('s')) { app.begin_transfer(:sip) }
  if ui.is_pressed(:char('f')) { app.begin_transfer(:feed) }
  if ui.is_pressed(:escape) { app.dismiss_notice() }
  if ui.is_pressed(:char('u')) or ui.is_pressed(:backspace) { app.undo() }
  if ui.is_pressed(:char('r')) { app.restart() }
  if ui.is_pressed(:char('t')) { app.ask_for_tip() }
  if app.is_won() and ui.is_pressed(:enter) { app.open_next() }
}

fn heading(app: App) {
  attempt = app.attempt()
  stored = attempt.now.nest.stored_drops()
  unstored = attempt.now.nest.total_drops() - stored
  ui.row(gap: 3, padding: (1, 0), () => {
    title = "Nest {app.current + 1} of {app.attempts.size}: {attempt.puzzle.title}"
    ui.label(title, style: Style { bold: true }, width: :fill)
    ui.label("Stored {"●".repeat(stored)}{"○".repeat(unstored)}", style: Style { color: :yellow })
    ui.label("Moves {attempt.now.moves}, par {attempt.puzzle.par()}")
  })
}

fn message(app: App) {
  if app.is_won() {
    are_all_won = app.attempts.all(attempt => attempt.fewest_moves is not none)
    ui.text(wording.for_win(app.attempt(), are_all_won), style: Style { color: :green, bold: true })
  } else if app.notice is some(notice) {
    color: tui.Color = if notice is :refused(_, _) { :red } else { :cyan }
    ui.text(wording.for_notice(notice), style: Style { color, bold: true })
  } else {
    ui.text(app.attempt().puzzle.lesson)
  }
}

// Shows each key beside what it does.
fn key_line(keys: [(Str, Str)]) {
  var runs = List<Run>()
  for (key, action) in keys {
    runs.push(Run { text: " {key}", style: key_style })
    runs.push(Run { text: " {action} " })
  }

  ui.styled_text(runs)
}
