// Making and changing the player's own nests.
part of app

pub const most_own_nests = 50

pub fn App.has_room(self) -> Bool { @entries.size - @supplied < most_own_nests }

// Puts a nest of the player's own at the end of the list.
pub fn App.add(edit self, take entry: Entry) {
  require @has_room()
  proved require entry.is_fit_to_be_own()
  claim identical(self, App { ..old self, entries: old @entries + [entry] })

  @entries.push(entry)
}

pub fn App.dig(edit self, selected: Size) {
  claim @has_only_added(old self)

  @begin_draft(Design.blank(), selected)
}

// Edits an own nest, or a new copy of a supplied one.
pub fn App.open_editor(edit self, index: Size) {
  require index < @entries.size
  claim @has_only_added(old self)

  if index < @supplied {
    @begin_draft(@entries[index].design(), index)
  } else {
    @page = :editor(Editor(index, was_open: index == @current))
  }
}

// Adds a draft and edits it. If there's no room, the list says so, with `selected` still chosen.
fn App.begin_draft(edit self, take dug: Design, selected: Size) {
  claim @has_only_added(old self)

  if @has_room() {
    @add(:draft(dug))
    @page = :editor(Editor(@entries.size - 1, was_open: false))
  } else {
    @page = :menu(selected, :no_room)
  }
}

// Does nothing unless the editor is open.
pub fn App.obey(edit self, command: Command) {
  claim @supplied == old @supplied and match old @page {
    :editor(editor) => are_same_except(editor.index, @entries, old @entries)
    else => identical(self, old self)
  }

  :editor(editor) = edit @page else return
  index = editor.index
  editor.obey(command, edit @entries[index])
  is_playable = @entries[index] is :playable(_)
  if editor.was_open {
    @current = if is_playable { index } else { 0 }
    @notice = none
  }

  if command is :check and is_playable { @open(index) }
}

pub fn App.ask_to_delete(edit self, index: Size) {
  @turn_to(:menu(index, if index < @supplied { :not_your_own } else { :confirm_deletion }))
}

pub fn App.delete(edit self, index: Size) {
  require @supplied <= index < @entries.size

  // The nests after it move up, and are otherwise as they were.
  claim @supplied == old @supplied and @entries.size == old @entries.size - 1
  claim every i in 0..@entries.size {
    identical(@entries[i], (old @entries)[if i < index { i } else { i + 1 }])
  }

  claim if old @current == index {
    @current == 0
  } else {
    identical(@attempt(), (old self).attempt())
  }

  _ = @entries.remove(index)
  @page = :menu(min(index, @entries.size - 1), none)
  if @current == index {
    @current = 0
    @notice = none
  } else if @current > index {
    @current -= 1
  }
}

// The same nest is open, and every nest that was in the list is as it was.
spec fn App.has_only_added(self, earlier: App) -> Bool {
  @supplied == earlier.supplied
    and @current == earlier.current
    and @entries.size >= earlier.entries.size
    and every i in 0..earlier.entries.size { identical(@entries[i], earlier.entries[i]) }
}
