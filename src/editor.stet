// A visit to the editor. It changes its nest in the list itself, so each edit is saved as it's
// made.
import ./attempt { Attempt }
import ./burrow { Direction, Spot }
import ./design { Edit, Flaw, Unfit }
import ./entry { Entry }
import ./mirror

pub type Command =
  | point(Direction)
  | change(Edit)
  | flip
  | undo
  | ask_for_name
  | type_name(Text)  // All that has been typed so far.
  | accept_name
  | cancel_name
  | check

// What the editor has to say about the last key.
pub type Remark =
  | refused(Flaw)
  | unfit(Unfit)
  | nothing_to_undo
  | flip_changed_progress
  | flip_made_draft

// What f will do. Only the first of a run of flips searches. The rest trade the two sides that it
// leaves, each with its progress. A change to a cell ends the run, but a new name doesn't.
type NextFlip = afresh | back(original: Frozen<Entry>) | again(image: Frozen<Entry>)

// What undo puts back.
data Version { entry: Frozen<Entry>, next_flip: NextFlip }

// `index` is the nest's position in the list, and `was_open` says whether it was the one in play.
// `past` has the nest as it was before each edit, with its progress.
pub type Editor {
  pub readonly index: Size,
  pub readonly was_open: Bool,
  pub readonly cursor: Spot = design.top_left,
  pub readonly remark: Remark? = none,
  pub readonly new_name: Text? = none,
  next_flip: NextFlip = :afresh,
  past: List<Version> = [],
}
  claim every version in @past { are_sides(version.entry.value, version.next_flip) }

// The nest is fit to be an own one, and so is any side that f would bring back, which is its mirror
// image.
pub spec fn Editor.is_editing(self, entry: Entry) -> Bool { are_sides(entry, @next_flip) }

spec fn are_sides(entry: Entry, next_flip: NextFlip) -> Bool {
  entry.is_fit_to_be_own()
    and if next_flip is :back(other) | :again(other) {
      other.is_fit_to_be_own() and mirror.is_exact_image(other.start(), entry.start())
    } else {
      true
    }
}

// The command has turned the nest `before` into `entry`.
spec fn Editor.has_obeyed(
  self,
  command: Command,
  entry: Entry,
  earlier: Editor,
  before: Entry,
) -> Bool {
  is_flip_kept = identical(@next_flip, earlier.next_flip)
  is_unchanged = identical(entry, before) and identical(@past, earlier.past) and is_flip_kept
  is_remembered = @has_remembered(earlier, before)
  match command {
    // No position or best win outlasts a change, except where undo can find it.
    :change(_) => is_unchanged
      or (entry is :draft(_) and is_remembered and @remark is none and @next_flip is :afresh)
    :flip => {
      is_turned_over = entry.is_dug_as_image_of(before)
        and is_remembered
        and @next_flip is :back(kept) | :again(kept)
        and identical(kept.value, before)
      match earlier.next_flip {
        :afresh => is_unchanged or (is_turned_over and entry.has_gained_nothing_on(before))
        :back(other) | :again(other) => is_turned_over and entry.is_renamed(other.value)
      }
    }
    :accept_name => is_unchanged or (entry.is_renamed(before) and is_remembered and is_flip_kept)
    :undo => if earlier.past.size == 0 { is_unchanged } else { earlier.has_remembered(self, entry) }
    :check => is_unchanged or (before is :draft(dug) and entry.is_unplayed(dug.nest))
    :point(_) | :ask_for_name | :type_name(_) | :cancel_name => is_unchanged
  }
}

spec fn Editor.has_remembered(self, earlier: Editor, before: Entry) -> Bool {
  version = Version { entry: Frozen.of(before), next_flip: earlier.next_flip }
  identical(@past, earlier.past + [version])
}

pub fn Editor.new(index: Size, was_open: Bool) -> Editor { Editor { index, was_open } }

pub fn Editor.obey(edit self, command: Command, edit entry: Entry) {
  proved require @is_editing(entry)
  claim @is_editing(entry) and @index == old @index and @was_open == old @was_open
  claim @has_obeyed(command, entry, earlier: old self, before: old entry)

  // Only a search that's cut short fails, and the nest keeps its par and all its progress.
  claim if fails { identical(entry, old entry) }

  // A key that's held down doesn't repeat a check that has just failed.
  if command is :check and @remark is some(:unfit(_)) { return }
  @remark = none
  match command {
    :point(direction) => {
      next = @cursor.toward(direction)
      if design.is_on_grid(next) { @cursor = next }
    }
    :change(change) => @change(change, edit entry)
    :flip => @flip(edit entry)
    :undo => @undo(edit entry)
    :ask_for_name => @new_name = ""
    // name_field stops a bad key first, to keep its cursor still, but only by predicting what the
    // key would do. This is what keeps the rule if it's wrong, or if the text comes from elsewhere.
    :type_name(text) => if design.is_start_of_name(text) { @new_name = text }
    :accept_name => @accept_name(edit entry)
    :cancel_name => @new_name = none
    :check => @check(edit entry)
  }
}

fn Editor.change(edit self, change: Edit, edit entry: Entry) {
  proved require @is_editing(entry)

  dug = entry.design().after(change, @cursor) catch flaw {
    @remark = :refused(flaw)
    return
  }

  if dug.nest == entry.start() { return }
  @remember(Frozen.of(replace(edit entry, :draft(dug))))
  @next_flip = :afresh
}

fn Editor.flip(edit self, edit entry: Entry) {
  proved require @is_editing(entry)
  claim @is_editing(entry) and @index == old @index and @was_open == old @was_open
  claim @has_obeyed(:flip, entry, earlier: old self, before: old entry)
  claim if fails { identical(entry, old entry) }

  match @next_flip {
    :afresh => if not mirror.is_symmetric(entry.start()) {
      @flip_forward(entry.flipped(), edit entry)
    }
    :back(original) => @flip_back(original.value, edit entry)
    :again(image) => @flip_forward(image.value, edit entry)
  }
}

// Leaves the side where flipping began, which is the only kind of flip that can warn.
fn Editor.flip_forward(edit self, take image: Entry, edit entry: Entry) {
  proved require @is_editing(entry) and mirror.is_exact_image(image.start(), entry.start())

  @remark = remark_on_flip(entry, image)
  original = @turn_over_to(image, edit entry)
  @next_flip = :back(original)
}

// Going back to where flipping began loses nothing.
fn Editor.flip_back(edit self, take original: Entry, edit entry: Entry) {
  proved require @is_editing(entry) and mirror.is_exact_image(original.start(), entry.start())

  image = @turn_over_to(original, edit entry)
  @next_flip = :again(image)
}

// Puts `side` in the nest's place, under the nest's latest name. Returns the side that was there.
fn Editor.turn_over_to(edit self, take side: Entry, edit entry: Entry) -> Frozen<Entry> {
  proved require @is_editing(entry) and mirror.is_exact_image(side.start(), entry.start())

  // allow(slow-guard): A name has at most 20 bytes.
  side.rename(entry.name())
  proof mirror.flipping_goes_both_ways(side.start(), entry.start())
  before = Frozen.of(replace(edit entry, side))
  @remember(before)
  before
}

fn remark_on_flip(entry: Entry, flipped: Entry) -> Remark? {
  :playable(before) = entry else return none
  :playable(after) = flipped else return :flip_made_draft
  if after.has_kept_par_and_progress_of(before) { none } else { :flip_changed_progress }
}

fn Editor.remember(edit self, take before: Frozen<Entry>) {
  proved require @is_editing(before.value)

  @past.push(Version { entry: before, next_flip: @next_flip })
}

fn Editor.undo(edit self, edit entry: Entry) {
  match @past.pop() {
    some(earlier) => (entry, @next_flip) = (earlier.entry.value, earlier.next_flip)
    none => @remark = :nothing_to_undo
  }
}

fn Editor.accept_name(edit self, edit entry: Entry) {
  proved require @is_editing(entry)

  name = @new_name else return
  if not design.is_name(name) {
    @remark = :refused(:bad_name)
    return
  }

  @new_name = none
  if name == entry.name() { return }
  @remember(Frozen.of(entry))
  entry.rename(name)
}

// A nest that isn't a draft has been checked already, and keeps its progress.
fn Editor.check(edit self, edit entry: Entry) {
  :draft(dug) = entry else return
  puzzle = dug.check() catch Unfit(reason) {
    @remark = :unfit(reason)
    return
  }

  entry = :playable(Attempt(puzzle))
}

// Only the prover uses this. Whatever has been done in a visit, two flips in a row leave the nest
// and all its progress exactly as they were.
pub fn two_flips_lose_nothing(editor: Editor, entry: Entry) -> ProofOnly<Bool> {
  proved require editor.is_editing(entry)
  claim if succeeds { result }

  var visit = copy editor, later = copy entry
  visit.obey(:flip, edit later)
  visit.obey(:flip, edit later)
  proof_only(identical(later, entry))
}
