// A visit to the editor. It changes its nest in the list itself, so each edit is saved as it's
// made.
import ./attempt { Attempt }
import ./burrow { Direction, Spot }
import ./design { Edit, Flaw, Unfit }
import ./entry { Entry }
import ./mirror

pub type Command =
  | point(Direction)
  | change(Edit)
  | flip
  | undo
  | ask_for_name
  | type_name(Text)  // All that has been typed so far.
  | accept_name
  | cancel_name
  | check

// What the editor has to say about the last key.
pub type Remark =
  | refused(Flaw)
  | unfit(Unfit)
  | nothing_to_undo
  | flip_changed_progress
  | flip_made_draft

// The nest as it was before a flip, with its progress. It's the original if flipping began there,
// so that going back to it drops nothing.
data OtherSide { entry: Frozen<Entry>, is_original: Bool }

// What undo puts back.
data Version { entry: Frozen<Entry>, other_side: OtherSide? }

// `index` is the nest's position in the list, and `was_open` says whether it was the one in play.
// `past` has the nest as it was before each edit, with its progress. There's an `other_side` just
// when the last edit that stands is a flip, not counting new names.
pub type Editor {
  pub readonly index: Size,
  pub readonly was_open: Bool,
  pub readonly cursor: Spot = design.top_left,
  pub readonly remark: Remark? = none,
  pub readonly new_name: Text? = none,
  other_side: OtherSide? = none,
  past: List<Version> = [],
}
  claim every version in @past { are_sides(version.entry.value, version.other_side) }

// The nest is an own one, and any other side that the editor has is its mirror image.
pub spec fn Editor.is_editing(self, entry: Entry) -> Bool { are_sides(entry, @other_side) }

spec fn are_sides(entry: Entry, other_side: OtherSide?) -> Bool {
  entry.is_fit_to_be_own()
    and if other_side is some(other) {
      other.entry.is_fit_to_be_own() and mirror.is_exact_image(other.entry.start(), entry.start())
    } else {
      true
    }
}

// The command has turned the nest `before` into `entry`.
spec fn Editor.has_obeyed(
  self,
  command: Command,
  entry: Entry,
  earlier: Editor,
  before: Entry,
) -> Bool {
  is_side_kept = identical(@other_side, earlier.other_side)
  is_unchanged = identical(entry, before) and identical(@past, earlier.past) and is_side_kept
  is_remembered = @has_remembered(earlier, before)
  match command {
    // No position or best win outlasts a change, except where undo can find it.
    :change(_) => is_unchanged
      or (entry is :draft(_) and is_remembered and @remark is none and @other_side is none)
    :flip => {
      is_kept_behind =
        is_remembered and @other_side is some(kept) and identical(kept.entry.value, before)
      if earlier.other_side is some(other) {
        entry.is_dug_as_image_of(before) and entry.is_renamed(other.entry.value) and is_kept_behind
      } else {
        is_unchanged
          or (entry.is_dug_as_image_of(before)
            and entry.has_gained_nothing_on(before)
            and is_kept_behind)
      }
    }
    :accept_name => is_unchanged or (entry.is_renamed(before) and is_remembered and is_side_kept)
    :undo => if earlier.past.size == 0 { is_unchanged } else { earlier.has_remembered(self, entry) }
    :check => is_unchanged or (before is :draft(dug) and entry.is_unplayed(dug.nest))
    :point(_) | :ask_for_name | :type_name(_) | :cancel_name => is_unchanged
  }
}

spec fn Editor.has_remembered(self, earlier: Editor, before: Entry) -> Bool {
  version = Version { entry: Frozen.of(before), other_side: earlier.other_side }
  identical(@past, earlier.past + [version])
}

pub fn Editor.new(index: Size, was_open: Bool) -> Editor { Editor { index, was_open } }

pub fn Editor.obey(edit self, command: Command, edit entry: Entry) {
  proved require @is_editing(entry)
  claim @is_editing(entry) and @index == old @index and @was_open == old @was_open
  claim @has_obeyed(command, entry, earlier: old self, before: old entry)

  // Only a search that's cut short fails, and the nest keeps its par and all its progress.
  claim if fails { identical(entry, old entry) }

  // A key that's held down doesn't repeat a check that has just failed.
  if command is :check and @remark is some(:unfit(_)) { return }
  @remark = none
  match command {
    :point(direction) => {
      next = @cursor.toward(direction)
      if design.is_on_grid(next) { @cursor = next }
    }
    :change(change) => @change(change, edit entry)
    :flip => @flip(edit entry)
    :undo => @undo(edit entry)
    :ask_for_name => @new_name = ""
    :type_name(text) => if design.is_start_of_name(text) { @new_name = text }
    :accept_name => @accept_name(edit entry)
    :cancel_name => @new_name = none
    :check => @check(edit entry)
  }
}

fn Editor.change(edit self, change: Edit, edit entry: Entry) {
  proved require @is_editing(entry)

  dug = entry.design().after(change, @cursor) catch flaw {
    @remark = :refused(flaw)
    return
  }

  if dug.nest == entry.start() { return }
  @remember(Frozen.of(replace(edit entry, :draft(dug))))
  @other_side = none
}

// Only the first of a run of flips searches. The rest trade the two sides.
fn Editor.flip(edit self, edit entry: Entry) {
  proved require @is_editing(entry)
  claim @is_editing(entry) and @index == old @index and @was_open == old @was_open
  claim @has_obeyed(:flip, entry, earlier: old self, before: old entry)
  claim if fails { identical(entry, old entry) }

  if @other_side is none and mirror.is_symmetric(entry.start()) { return }
  var flipped = if @other_side is some(other) { copy other.entry.value } else { entry.flipped() }

  // allow(slow-guard): A name has at most 20 bytes.
  flipped.rename(entry.name())
  proof mirror.flipping_goes_both_ways(flipped.start(), entry.start())
  is_going_back = @other_side is some(other) and other.is_original
  if not is_going_back { @remark = remark_on_flip(entry, flipped) }
  before = Frozen.of(replace(edit entry, flipped))
  @remember(before)
  @other_side = OtherSide { entry: before, is_original: not is_going_back }
}

fn remark_on_flip(entry: Entry, flipped: Entry) -> Remark? {
  :playable(before) = entry else return none
  :playable(after) = flipped else return :flip_made_draft
  if after.has_kept_par_and_progress_of(before) { none } else { :flip_changed_progress }
}

fn Editor.remember(edit self, take before: Frozen<Entry>) {
  proved require @is_editing(before.value)

  @past.push(Version { entry: before, other_side: @other_side })
}

fn Editor.undo(edit self, edit entry: Entry) {
  match @past.pop() {
    some(earlier) => (entry, @other_side) = (earlier.entry.value, earlier.other_side)
    none => @remark = :nothing_to_undo
  }
}

fn Editor.accept_name(edit self, edit entry: Entry) {
  proved require @is_editing(entry)

  name = @new_name else return
  if not design.is_name(name) {
    @remark = :refused(:bad_name)
    return
  }

  @new_name = none
  if name == entry.name() { return }
  @remember(Frozen.of(entry))
  entry.rename(name)
}

// A nest that isn't a draft has been checked already, and keeps its progress.
fn Editor.check(edit self, edit entry: Entry) {
  :draft(dug) = entry else return
  puzzle = dug.check() catch Unfit(reason) {
    @remark = :unfit(reason)
    return
  }

  entry = :playable(Attempt(puzzle))
}

// Only the prover uses this. Whatever has been done in a visit, two flips in a row leave the nest
// and all its progress exactly as they were.
pub fn two_flips_lose_nothing(editor: Editor, entry: Entry) -> ProofOnly<Bool> {
  proved require editor.is_editing(entry)
  claim if succeeds { result }

  var visit = copy editor, later = copy entry
  visit.obey(:flip, edit later)
  visit.obey(:flip, edit later)
  proof_only(identical(later, entry))
}
