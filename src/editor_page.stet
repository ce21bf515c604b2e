// The editor's screen and keys.
part of view

table edit_for(key: Char) -> Edit? {
  '#'  => :fill_in
  '-'  => :dig(:crack)
  '='  => :dig(:tunnel)
  '.'  => :dig(:chamber)
  '|'  => :dig(:shaft)
  '_'  => :dig(:store)
  '@'  => :move_you
  's'  => :add_sister(:minor)
  'B'  => :add_sister(:major)
  'x'  => :remove_sister
  '0'  => :set_drops(0)
  '1'  => :set_drops(1)
  '2'  => :set_drops(2)
  '3'  => :set_drops(3)
  '4'  => :set_drops(4)
  else => none
}

// At 80 by 24, the grid leaves a row each for the heading and the message, and two each for the
// keys and the warnings.
fn editor_page(edit app: App, editor: Editor, warnings: [Text]) {
  ui.with_size((columns, rows) => {
    editor_heading(app.entries[editor.index], editor)
    warning_lines(warnings)
    nest = app.entries[editor.index].start()
    ui.canvas((edit frame) => picture.draw_with_cursor(edit frame, nest, editor.cursor))
    ui.column(height: :fixed(message_rows(columns, rows) - 1), padding: (1, 0), () => {
      if editor.remark is some(remark) {
        ui.text(wording.for_remark(remark), style: warning_style)
      } else if editor.new_name is not none {
        ui.text(wording.name_rule)
      }
    })
  })

  match editor.new_name {
    some(name) => name_prompt(edit app, name)
    none => editing_keys(edit app, editor.index)
  }
}

// It names the cursor's space, since an ant and the cursor together can hide its marks.
fn editor_heading(entry: Entry, editor: Editor) {
  cursor = editor.cursor
  space = entry.start().burrow.space_at(cursor)?.name else "earth"
  ui.row(gap: 3, padding: (1, 0), () => {
    title = "Editing nest {editor.index + 1}: {entry.name()}"
    ui.label(title, style: Style { bold: true }, width: :fill)
    ui.label("Column {cursor.column + 1}, row {cursor.row + 1}: {space}")
  })
}

fn name_prompt(edit app: App, name: Str) {
  ui.row(gap: 1, padding: (1, 0), () => {
    ui.label("New name:", style: Style { color: :cyan, bold: true })
    var typed: Text = name
    is_entered = name_field.show(edit typed)
    if typed != name { obey(edit app, :type_name(typed)) }
    if is_entered { obey(edit app, :accept_name) }
  })

  key_line([("Enter", "accept"), ("Esc", "cancel")])
  if ui.is_pressed(:escape) { obey(edit app, :cancel_name) }
}

// The keys only fit on two rows of 80 columns if they have no margin.
fn editing_keys(edit app: App, index: Size) {
  key_line(
    [
      ("#", "earth"),
      ("-", "crack"),
      ("=", "tunnel"),
      (".", "chamber"),
      ("|", "shaft"),
      ("_", "store"),
      ("f", "flip"),
      ("n", "name"),
      ("u", "undo"),
    ],
    margin: "",
  )

  key_line(
    [
      ("←↑↓→", "move"),
      ("@", "you"),
      ("s B", "sister"),
      ("x", "remove"),
      ("0-4", "drops"),
      ("Enter", "check"),
      ("Esc", "list"),
      ("q", "quit"),
    ],
    margin: "",
  )

  for direction in Direction.all {
    for key in keys_for(direction) {
      if ui.is_pressed(key) { obey(edit app, :point(direction)) }
    }
  }

  ui.on_event(event => {
    :key(:char(key), :plain) = event else return false
    obey(edit app, :change(edit_for(key) else return false))
    true
  })

  if ui.is_pressed(:char('f')) { obey(edit app, :flip) }
  if ui.is_pressed(:char('n')) { obey(edit app, :ask_for_name) }
  if ui.is_pressed(:char('u')) { obey(edit app, :undo) }
  if ui.is_pressed(:enter) { obey(edit app, :check) }
  if ui.is_pressed(:escape) { app.turn_to(:menu(index, none)) }
}

// If a signal cuts a flip or a check short, the keys behind it are dropped too, since they were
// meant for the nest that it would have left.
fn obey(edit app: App, command: Command) {
  app.obey(command) catch solver.CutShort(_) { ui.quit() }
}
