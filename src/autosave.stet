// Saves progress as play goes on, in a task of its own, so that keys don't wait for the disk.
import tasks
import ./app { App }
import ./progress { Progress }
import ./save_file { Problem, SaveFile }

// The pause between saves. With two saves, it has to fit in the second that a kill may lose.
const rest = 250ms

const handover_changed = tasks.Notify.new()
pub const warnings_changed = tasks.Notify.new()

pub shared port Autosave = Handover {
  offer,
  begin_save,
  report,
  is_due,
  is_win_waiting,
  problem,
  note_damage,
  dismiss_damage,
  shows_damage,
}

// What the view and the saving task tell each other.
pub type Handover {
  offered: Frozen<Progress>,
  // The next screen could show a win that's in `offered`, so it has to wait for that to be saved.
  has_win_to_save: Bool = false,
  last_tried: Frozen<Progress>? = none,
  last_problem: Problem? = none,
  has_news_of_damage: Bool = false,
}

pub fn Handover.new(take progress: Progress) -> Handover {
  Handover { offered: Frozen.of(progress) }
}

fn Handover.offer(edit self, take progress: Progress, shows_win: Bool) {
  if progress == @offered.value { return }

  // Undoing an edit can bring back a best win, which the list may show next.
  @has_win_to_save = shows_win or score(progress) > score(@offered.value)
  @offered = Frozen.of(progress)
  handover_changed.wake_all()
}

// More wins score higher, and so do as many wins in fewer moves.
fn score(progress: Progress) -> (Int, Int) {
  wins = progress.nests.filter_map(nest => nest.best_win?.size)
  (wins.size, -wins.sum())
}

// Until the report, the file could hold either the last progress or this one.
fn Handover.begin_save(edit self) -> Frozen<Progress> {
  @last_tried = none
  @offered
}

fn Handover.report(edit self, take tried: Frozen<Progress>, problem: Problem?) {
  if problem != @last_problem { warnings_changed.wake_all() }
  @last_tried = tried
  @last_problem = problem
  handover_changed.wake_all()
}

fn Handover.is_due(self) -> Bool { @last_tried != @offered or @last_problem is not none }

fn Handover.is_win_waiting(self) -> Bool { @has_win_to_save and @last_tried != @offered }

fn Handover.problem(self) -> Problem? { @last_problem }

fn Handover.note_damage(edit self) {
  @has_news_of_damage = true
  warnings_changed.wake_all()
}

fn Handover.dismiss_damage(edit self) { @has_news_of_damage = false }

fn Handover.shows_damage(self) -> Bool { @has_news_of_damage }

// The view calls this after each key. A win is only drawn once it's saved, or that has failed.
pub fn keep(app: App) {
  Autosave.offer(app.progress(), app.page is :nest and app.is_won())
  _ = handover_changed.wait_until(() => not Autosave.is_win_waiting())
}

// Saves what the view offers, and tries again after a failure, until it's canceled.
pub fn run(edit file: SaveFile) {
  while not tasks.is_canceled() and handover_changed.wait_until(() => Autosave.is_due()) {
    save_if_due(edit file)
    _ = handover_changed.wait_until(rest, () => Autosave.is_win_waiting())
  }
}

pub fn save_if_due(edit file: SaveFile) {
  if Autosave.is_due() { save(edit file) }
}

// Even if play hasn't changed since the last save, the file may have.
pub fn save_before_quitting(edit file: SaveFile) {
  if Autosave.is_due() or not as_cleanup(() => file.is_as_left()) { save(edit file) }
}

// Neither quitting nor a signal cuts this short.
fn save(edit file: SaveFile) {
  progress = Autosave.begin_save()
  as_cleanup(() => file.save(progress.value, () => Autosave.note_damage())) catch problem {
    return Autosave.report(progress, problem)
  }

  Autosave.report(progress, none)
}
