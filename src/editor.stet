// A visit to the editor. It changes its nest in the list itself, so each edit is saved as it's
// made.
import ./attempt { Attempt }
import ./burrow { Direction, Spot }
import ./design { Edit, Flaw, Unfit }
import ./entry { Entry }
import ./mirror

pub type Command =
  | point(Direction)
  | change(Edit)
  | flip
  | undo
  | ask_for_name
  | type_name(Text)  // All that has been typed so far.
  | accept_name
  | cancel_name
  | check

// What the editor has to say about the last key.
pub type Remark =
  | refused(Flaw)
  | unfit(Unfit)
  | nothing_to_undo
  | flip_changed_progress
  | flip_made_draft

// `index` is the nest's position in the list, and `was_open` says whether it was the one in play.
// `past` has the nest as it was before each edit, with its progress.
pub type Editor {
  pub readonly index: Size,
  pub readonly was_open: Bool,
  pub readonly cursor: Spot = design.top_left,
  pub readonly remark: Remark? = none,
  pub readonly new_name: Text? = none,
  past: List<Frozen<Entry>> = [],
}
  claim every entry in @past { entry.is_own() }

// The command has turned the nest `before` into `entry`.
spec fn Editor.has_obeyed(
  self,
  command: Command,
  entry: Entry,
  earlier: Editor,
  before: Entry,
) -> Bool {
  is_unchanged = identical(entry, before) and identical(@past, earlier.past)
  is_remembered = identical(@past, earlier.past + [Frozen.of(before)])
  match command {
    // No position or best win outlasts a change, except where undo can find it.
    :change(_) => is_unchanged or (entry is :draft(_) and is_remembered and @remark is none)
    :flip => is_unchanged or (entry.is_flipped(before) and is_remembered)
    :accept_name => is_unchanged or (entry.is_renamed(before) and is_remembered)
    :undo => if earlier.past.size == 0 {
      is_unchanged
    } else {
      identical(earlier.past, @past + [Frozen.of(entry)])
    }
    :check => is_unchanged or (before is :draft(dug) and entry.is_unplayed(dug.nest))
    :point(_) | :ask_for_name | :type_name(_) | :cancel_name => is_unchanged
  }
}

pub fn Editor.new(index: Size, was_open: Bool) -> Editor { Editor { index, was_open } }

pub fn Editor.obey(edit self, command: Command, edit entry: Entry) {
  proved require entry.is_own()
  claim entry.is_own() and @index == old @index and @was_open == old @was_open
  claim @has_obeyed(command, entry, earlier: old self, before: old entry)

  // Only a search that's cut short fails, and the nest keeps its par and all its progress.
  claim if fails { identical(entry, old entry) }

  // A key that's held down doesn't repeat a check that has just failed.
  if command is :check and @remark is some(:unfit(_)) { return }
  @remark = none
  match command {
    :point(direction) => {
      next = @cursor.toward(direction)
      if design.is_on_grid(next) { @cursor = next }
    }
    :change(change) => @change(change, edit entry)
    :flip => @flip(edit entry)
    :undo => @undo(edit entry)
    :ask_for_name => @new_name = ""
    :type_name(text) => if text.is_empty() or design.is_name(text) { @new_name = text }
    :accept_name => @accept_name(edit entry)
    :cancel_name => @new_name = none
    :check => @check(edit entry)
  }
}

fn Editor.change(edit self, change: Edit, edit entry: Entry) {
  proved require entry.is_own()

  dug = entry.design().after(change, @cursor) catch flaw {
    @remark = :refused(flaw)
    return
  }

  if dug.nest != entry.start() { @past.push(Frozen.of(replace(edit entry, :draft(dug)))) }
}

fn Editor.flip(edit self, edit entry: Entry) {
  proved require entry.is_own()

  if mirror.is_image(entry.start(), entry.start()) { return }
  flipped = entry.flipped()
  match (entry, flipped) {
    (:playable(before), :playable(after)) => {
      if not after.is_mirror_of(before) { @remark = :flip_changed_progress }
    }
    (:playable(_), :draft(_)) => @remark = :flip_made_draft
    (:draft(_), _) => {}
  }

  @past.push(Frozen.of(replace(edit entry, flipped)))
}

fn Editor.undo(edit self, edit entry: Entry) {
  match @past.pop() {
    some(earlier) => entry = earlier.value
    none => @remark = :nothing_to_undo
  }
}

fn Editor.accept_name(edit self, edit entry: Entry) {
  proved require entry.is_own()

  name = @new_name else return
  if not design.is_name(name) {
    @remark = :refused(:bad_name)
    return
  }

  @new_name = none
  if name == entry.name() { return }
  @past.push(Frozen.of(entry))
  entry.rename(name)
}

// A nest that isn't a draft has been checked already, and keeps its progress.
fn Editor.check(edit self, edit entry: Entry) {
  :draft(dug) = entry else return
  puzzle = dug.check() catch Unfit(reason) {
    @remark = :unfit(reason)
    return
  }

  entry = :playable(Attempt(puzzle))
}

// Only the prover uses this. Whatever has been done in a visit, two flips in a row leave the nest
// and all its progress exactly as they were.
pub fn two_flips_lose_nothing(editor: Editor, entry: Entry) -> ProofOnly<Bool> {
  proved require entry.is_own()
  claim if succeeds { result }

  var visit = copy editor, later = copy entry
  visit.obey(:flip, edit later)
  visit.obey(:flip, edit later)
  proof_only(identical(later, entry))
}
