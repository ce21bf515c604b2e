// What the screen shows, and what each key does.
part editor_page

import extra/term_ui as ui
import extra/tui { Key, Run, Style }
import ./app { App, MenuNotice }
import ./burrow { Direction }
import ./design { Edit }
import ./editor { Command, Editor }
import ./entry { Entry }
import ./name_field
import ./picture
import ./solver
import ./wording

const key_style = Style { color: :yellow, bold: true }

const warning_style = Style { color: :red, bold: true }

const menu_columns = [
  ui.TableColumn { title: "Nest", width: :fixed(4), align: :right },
  ui.TableColumn { title: "Name", width: :fixed(24) },
  ui.TableColumn { title: "Par", width: :fixed(6) },
  ui.TableColumn { title: "Your best" },
]

table keys_for(direction: Direction) -> [Key; 2] {
  :up    => [:up, :char('k')]
  :down  => [:down, :char('j')]
  :left  => [:left, :char('h')]
  :right => [:right, :char('l')]
}

// This runs again after every key, so the state may only change inside a handler.
pub fn show(edit app: App, warnings: [Text] = []) {
  match app.page {
    :nest => nest_page(edit app, warnings)
    :menu(selected, notice) => menu_page(edit app, selected, notice)
    :editor(editor) => editor_page(edit app, editor, warnings)
    :rules => rules_page(edit app)
  }

  if ui.is_pressed(:char('q')) { ui.quit() }
}

// Warnings take their rows from the picture, which has two to spare at 80 by 24.
fn nest_page(edit app: App, warnings: [Text]) {
  ui.with_size((columns, rows) => {
    heading(app)
    warning_lines(warnings)
    ui.canvas((edit frame) => picture.draw(edit frame, app.attempt().now.nest))
    ui.column(height: :fixed(message_rows(columns, rows)), padding: (1, 0), () => message(app))
    key_line([
      ("←↑↓→", "move"),
      ("s", "sip"),
      ("f", "feed"),
      ("u", "undo"),
      ("r", "restart"),
      ("t", "tip"),
      ("n", "nests"),
      ("?", "rules"),
      ("q", "quit"),
    ])
  })

  handle_play_keys(edit app)
}

fn warning_lines(warnings: [Text]) {
  ui.column(
    padding: (1, 0),
    () => for warning in warnings { ui.text(warning, style: warning_style) },
  )
}

// A narrow screen wraps a message onto more rows, but on a short one the nest needs them more. This
// doesn't depend on the message, so that the nest stays still when that changes. At 54 or 55
// columns, the ending needs a fourth row after a win that isn't perfect, and is cut short.
fn message_rows(columns: Size, rows: Size) -> Size {
  needed = if columns >= 80 { 2 } else if columns >= 54 { 3 } else { 4 }
  (rows / 3).clamp(2, needed)
}

fn handle_play_keys(edit app: App) {
  for direction in Direction.all {
    for key in keys_for(direction) {
      if ui.is_pressed(key) { app.point(direction) }
    }
  }

  if ui.is_pressed(:char('s')) { app.begin_transfer(:sip) }
  if ui.is_pressed(:char('f')) { app.begin_transfer(:feed) }
  if ui.is_pressed(:escape) { app.dismiss_notice() }
  if ui.is_pressed(:char('u')) or ui.is_pressed(:backspace) { app.undo() }
  if ui.is_pressed(:char('r')) { app.restart() }
  if ui.is_pressed(:char('t')) { app.ask_for_tip() }
  if app.is_won() and ui.is_pressed(:enter) { app.open_next() }
  if ui.is_pressed(:char('n')) { app.turn_to(:menu(app.current, none)) }
  if ui.is_pressed(:char('?')) { app.turn_to(:rules) }
}

fn heading(app: App) {
  attempt = app.attempt()
  stored = attempt.now.nest.stored_drops()
  unstored = attempt.now.nest.total_drops() - stored
  ui.row(gap: 3, padding: (1, 0), () => {
    title = "Nest {app.current + 1} of {app.entries.size}: {attempt.puzzle.title}"
    ui.label(title, style: Style { bold: true }, width: :fill)
    ui.label("Stored {"●".repeat(stored)}{"○".repeat(unstored)}", style: Style { color: :yellow })
    ui.label("Moves {attempt.now.moves}, par {attempt.puzzle.par()}")
  })
}

fn message(app: App) {
  if app.is_won() {
    win = wording.for_win(app.attempt(), app.shows_ending())
    ui.text(win, style: Style { color: :green, bold: true })
  } else if app.notice is some(notice) {
    color: tui.Color = if notice is :refused(_, _) { :red } else { :cyan }
    ui.text(wording.for_notice(notice), style: Style { color, bold: true })
  } else {
    ui.text(app.attempt().puzzle.lesson)
  }
}

fn menu_page(edit app: App, selected: Size, notice: MenuNotice?) {
  count = app.entries.size
  ui.panel("The Living Pantry", height: :fill, padding: (2, 1), () => {
    var chosen = ui.table_list("nests", menu_columns, count, selected, (row, column) => {
      ui.label(menu_cell(app.entries[row], row, column), align: menu_columns[column].align)
    })

    if ui.is_pressed(:char('j')) { chosen = min(chosen + 1, count - 1) }
    if ui.is_pressed(:char('k')) { chosen = max(chosen - 1, 0) }
    if chosen != selected { app.turn_to(:menu(chosen, none)) }
    if ui.is_pressed(:enter) {
      if app.can_open(chosen) { app.open(chosen) } else { app.open_editor(chosen) }
    }

    if ui.is_pressed(:char('d')) { app.dig(chosen) }
    if ui.is_pressed(:char('e')) { app.open_editor(chosen) }
    if ui.is_pressed(:char('x')) { app.ask_to_delete(chosen) }
    if notice is some(news) {
      ui.text(wording.for_menu_notice(news, app.entries[selected].name()), style: warning_style)
    }
  })

  key_line([
    ("↑↓", "choose"),
    ("Enter", if app.can_open(selected) { "play" } else { "edit" }),
    ("d", "dig"),
    ("e", "edit"),
    ("x", "delete"),
    ("Esc", "back"),
    ("q", "quit"),
  ])

  if ui.is_pressed(:escape) or ui.is_pressed(:char('n')) { app.turn_to(:nest) }
  if notice == :confirm_deletion { answer_deletion(edit app, selected) }
}

// Any key answers the question, and only q or one with Ctrl goes on to do what it always does.
fn answer_deletion(edit app: App, selected: Size) {
  ui.intercept_keys(event => {
    if event is :key(:char('y'), :plain) {
      app.delete(selected)
    } else {
      app.turn_to(:menu(selected, none))
    }

    event is not :key(:char('q'), :plain) | :key(_, :ctrl)
  })
}

fn menu_cell(entry: Entry, row: Size, column: Size) -> Text {
  match (column, entry) {
    (0, _) => "{row + 1}"
    (1, _) => entry.name()
    (2, :playable(attempt)) => "{attempt.puzzle.par()}"
    (2, :draft(_)) => "draft"
    (_, :playable(attempt)) => match attempt.fewest_moves() {
      some(moves) => if moves == attempt.puzzle.par() { "{moves}, perfect" } else { "{moves}" }
      none => if attempt.now.moves > 0 { "begun" } else { "" }
    }
    (_, :draft(_)) => ""
  }
}

fn rules_page(edit app: App) {
  ui.panel("The Living Pantry", height: :fill, padding: (1, 0), () => {
    ui.scroll("rules", () => ui.text(wording.rules))
  })

  key_line([("Esc", "back"), ("q", "quit")])
  if ui.is_pressed(:escape) or ui.is_pressed(:char('?')) { app.turn_to(:nest) }
}

// Shows each key beside what it does.
fn key_line(keys: [(Str, Str)], margin: Str = " ") {
  var runs = List<Run>()
  for at, (key, action) in keys {
    runs.push(Run { text: if at == 0 { margin } else { "  " } })
    runs.push(Run { text: key, style: key_style })
    runs.push(Run { text: " {action}" })
  }

  ui.styled_text(runs)
}
