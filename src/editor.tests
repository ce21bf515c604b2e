import random
import ./app { App }
import ./layout
import ./nests
import ./solver
import ./testing/samples { app_with, checked, designed, drop, lopsided, one_way, random_entry }
import ./testing/searches { with_searches_cut_short }

// Nest 14 is open and won, and nest 15 has been begun.
fn played() -> App {
  var app = app_with([checked(drop, "A"), checked(".@0 .s1 . _", "B")])
  for index in [14, 13] {
    app.open(index)
    app.point(:right)
  }

  app
}

fn App.obey_all(edit self, commands: [Command]) {
  for command in commands { @obey(command) }
}

fn App.editor(self) -> Editor {
  :editor(editor) = @page else panic("the editor isn't open")
  editor
}

test "a change makes a draft and opens nest 1, and undoing it brings everything back" {
  var app = played()
  app.open_editor(13)
  app.obey(:change(:dig(:store)))
  expect app.entries[13] == :draft(designed("_@0 .B2 |\n# # _", "A")) and app.current == 0

  app.obey(:undo)
  expect app.entries == played().entries and app.current == 13
  app.obey(:undo)
  expect app.editor().remark == :nothing_to_undo and app.entries == played().entries
}

test "an edit that's refused or changes nothing leaves no draft, and nothing to undo" {
  var app = played()
  app.open_editor(13)
  app.obey(:change(each(Edit.fill_in, Edit.dig(:chamber), Edit.move_you, Edit.set_drops(0))))
  expect app.progress() == played().progress() and app.editor().past.is_empty()
}

test "a new name keeps the progress, and can be undone" {
  var app = played()
  app.open_editor(13)
  app.obey_all([:ask_for_name, :type_name("Cistern"), :accept_name])
  expect app.entries[13].name() == "Cistern" and app.editor().new_name is none
  expect app.progress().nests == played().progress().nests and app.current == 13

  app.obey(:undo)
  expect app.entries == played().entries
}

test "a flip leaves the cursor, the open nest and the others alone, and is one edit" {
  index = each(13, 14)
  var app = played()
  app.open_editor(index)
  app.obey_all([:point(:right), :flip])
  var expected = copy played().entries
  expected[index] = expected[index].flipped()
  expect app.entries == expected and app.current == 13
  expect app.editor().cursor == Spot { column: 1, row: 0 } and app.editor().remark is none

  app.obey(:undo)
  expect app.entries == played().entries and app.editor().past.is_empty()
}

// Nest 14 is open and in the editor, after these steps.
fn editing(picture: Str, steps: [Direction]) -> App {
  var app = app_with([checked(picture)])
  app.open(13)
  for direction in steps { app.point(direction) }
  app.open_editor(13)
  app
}

test "a flip says if it couldn't keep the par or the position, and undo brings it all back" {
  // In the last of these, only the position differs, as the other sister follows.
  (picture, remark, current) = each(
    (one_way, Remark.flip_made_draft, 0),
    (lopsided, Remark.flip_changed_progress, 13),
    ("# . #\n_s0 .@1 .s0", Remark.flip_changed_progress, 13),
  )

  before = editing(picture, [:up])
  var app = copy before
  app.obey(:flip)
  expect app.editor().remark == remark and app.current == current

  app.obey(:undo)
  expect app.entries == before.entries and app.current == 13
}

test "a flip whose search is cut short doesn't make a draft" {
  before = editing(lopsided, [:up])
  var app = copy before
  with_searches_cut_short(() => { expect app.obey(:flip) fails solver.CutShort {} })
  expect app.entries == before.entries and app.editor().past.is_empty()
}

test "checking a draft opens it afresh, and checking any other opens it as it was" {
  var app = played()
  app.open_editor(14)
  app.obey(:check)
  expect app.page == :nest and app.current == 14 and app.entries == played().entries

  app.open_editor(14)
  app.obey_all([:point(:right), :point(:right), :change(:dig(:store)), :check])
  expect app.page == :nest and app.current == 14 and app.entries[14] == checked(".@0 .s1 _ _", "B")
}

test "the cursor stays on the grid" {
  var app = played()
  app.dig(0)
  app.obey_all([:point(:up), :point(:left)])
  expect app.editor().cursor == Spot { column: 0, row: 0 }
  for _ in 0..20 { app.obey_all([:point(:down), :point(:right)]) }
  expect app.editor().cursor == Spot { column: 10, row: 5 }
}

test "a supplied nest is edited as a new draft, which checks to the same par" {
  index = each(0..13)
  puzzle = nests.all()[index]
  var app = app_with([])
  app.open_editor(index)
  expect app.entries[13] == :draft(designed(layout.format(puzzle.start), puzzle.title))

  app.obey(:check)
  expect app.current == 13 and app.attempt().puzzle.par() == puzzle.par()
}

test "there's room for 50 own nests, and no more" {
  var app = app_with([])
  for _ in 0..50 { app.dig(0) }
  if each(true, false) { app.dig(3) } else { app.open_editor(3) }
  expect app.entries.size == 63 and app.page == :menu(3, :no_room)
}

test "whatever is edited, it can be restored, and undo goes back to the opening" (
  commands: List<Command>,
) {
  var app = played()
  app.open_editor(13)
  for command in commands.filter(command => command != :check) {
    app.obey(command)
    expect App.restore(nests.all(), app.progress())?.entries == app.entries
  }

  for _ in commands { app.obey(:undo) }
  expect app.entries == played().entries and app.current == 13
}

// What has been done to a nest, as the player would list it.
data Done { command: Command, before: Entry, remark: Remark? }

// The last edit that stands, not counting new names, if that's a flip.
fn last_flip(edits: [Done]) -> Size? {
  at = try edits.find_last_where(done => done.command != :accept_name)
  if edits[at].command == :flip { at } else { none }
}

test "f brings back what was there before the last flip, and otherwise flips afresh" (seed: u64) {
  var rng = random.new(seed)
  for _ in 0..5 {
    var app = app_with([random_entry(edit rng)]), edits = List<Done>()
    was_open = rng.below(2) == 0
    if was_open { app.open(13) }
    app.open_editor(13)
    for _ in 0..20 {
      before = copy app.entries[13]
      commands: List<Command> = match rng.below(10) {
        0 => [:change(:dig(if rng.below(2) == 0 { :store } else { :chamber }))]
        1 => [:point(Direction.all[rng.below(4)])]
        2 => [:ask_for_name, :type_name("Name {rng.below(2)}"), :accept_name]
        3 | 4 => [:undo]
        else => [:flip]
      }

      app.obey_all(commands)
      command = commands[commands.size - 1]
      now = app.entries[13]
      remark = app.editor().remark
      if command == :undo {
        expect now == (edits.pop()?.before else before)
      } else if now != before {
        if command == :flip {
          flip = last_flip(edits)
          var expected = if flip is some(at) { copy edits[at].before } else { before.flipped() }
          expected.rename(before.name())
          expect now == expected

          // Going back to the first of a run of flips is quiet, and leaving it warns as before.
          if flip is some(at) {
            expect remark
              == if last_flip(edits[..at]) is some(other) { edits[other].remark } else { none }
          }
        }

        edits.push(Done { command, before, remark })
      }

      expect app.current == if was_open and now is :playable(_) { 13 } else { 0 }
    }
  }
}
