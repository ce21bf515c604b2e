// The file that holds the player's progress. No other module touches the disk.
import bytes
import io
import settings
import system
import unix { FileControl }
import ./app { App }
import ./nests
import ./progress { Progress }

// Why progress isn't being saved.
pub type Problem = no_folder | another_game | other_progress | disk(system.FsError)

// A starting game only keeps others out of the folder's lock for an instant.
const lock_wait = 100ms

// What's in the file's place.
type Found = nothing | file(List<u8>) | not_a_file

// What that comes to. It's unreadable if it's damaged, or if the disk refuses to read it.
pub type Saved = nothing | progress(App, contents: List<u8>) | unreadable

// The game to carry on with, which is a fresh one unless there's progress.
pub fn Saved.into_game(take self) -> App {
  match take self {
    :progress(app, _) => app
    :nothing | :unreadable => App(nests.all())
  }
}

// Reads the progress without locking or changing anything.
pub fn peek() -> Saved {
  folder = find_folder() catch _ { return :nothing }
  match look_at(file_in(folder)) catch _ { return :unreadable } {
    :nothing => :nothing
    :file(contents) => :progress(restore(contents) else return :unreadable, contents)
    :not_a_file => :unreadable
  }
}

pub type SaveFile {
  // Every running game shares a lock on the folder. One that finds it taken never saves.
  lock: io.Lock? = none,
  locked_folder: io.Stat? = none,
  is_second_game: Bool = false,
  // What the file may hold as far as this game knows. It replaces nothing else.
  known: List<List<u8>> = [],
}

pub fn SaveFile.new() -> SaveFile { SaveFile {} }

// Locks the folder, and returns the game to carry on with. If something is wrong, `save` will say
// what.
pub fn SaveFile.load(edit self) -> App {
  @lock_folder(find_folder()) catch _ {}
  saved = peek()
  if saved is :progress(_, contents) { @known = [contents] }
  saved.into_game()
}

pub fn SaveFile.save(edit self, progress: Progress, on_set_aside: fn()) fails Problem {
  folder = find_folder()
  {
    @lock_folder(folder)
    if @is_second_game { fail Problem.another_game }
    if @is_damaged(file_in(folder)) {
      set_aside(folder)
      on_set_aside()
    }

    @write(file_in(folder), bytes.encode(progress))
  } catch io.Error(error) {
    fail Problem.disk(error.reason)
  }
}

// Whether the file can still be read, and holds what this game last loaded or saved.
pub fn SaveFile.is_as_left(self) -> Bool {
  found = look_at(file_in(find_folder())) catch _ { return false }
  found is :file(contents) and @known == [contents]
}

// Makes the folder and locks it, and does that again if it has been removed or replaced.
fn SaveFile.lock_folder(edit self, folder: Path) {
  if @is_second_game { return }
  if @locked_folder is some(locked) and io.stat(folder) is some(now) and now.is_same_file(locked) {
    return
  }

  io.make_folders(folder)
  lock = io.lock("{folder}/", 0s) catch io.Error { reason: :busy, .. } {
    @is_second_game = true
    @lock = io.lock("{folder}/", lock_wait, shared: true)
    return
  }

  // Unlocking and locking again would let in another game that took itself for the first.
  if FileControl.flock(lock.file, :shared) is :failed(reason) { fail io.error(folder, reason) }
  @locked_folder = io.stat(folder)
  @lock = lock
}

// This fails if the disk refuses to read the file, which may well be whole.
fn SaveFile.is_damaged(self, file: Path) -> Bool {
  match look_at(file) {
    :nothing => false
    :file(contents) => not @known.has(contents) and restore(contents) is none
    :not_a_file => true
  }
}

fn SaveFile.write(edit self, file: Path, contents: [u8]) {
  io.update(file, found => {
    if found is some(earlier) and not @known.has(earlier) { fail Problem.other_progress }

    // A save that fails may still have replaced the file.
    @known = if found is some(earlier) { [earlier, contents] } else { [contents] }
    contents
  })

  @known = [contents]
}

// A pipe would keep the game waiting, and a link could lead out of the folder. So both count as
// damage, even a link to a good save.
fn look_at(file: Path) -> Found {
  stat = io.stat_no_follow(file) else return :nothing
  if stat.kind is :file { :file(io.read(file)) } else { :not_a_file }
}

fn set_aside(folder: Path) {
  var number = 1
  while io.stat_no_follow("{folder}/damaged-{number}") is not none { number += 1 }
  io.rename_new(file_in(folder), "{folder}/damaged-{number}")
}

fn restore(contents: [u8]) -> App? {
  App.restore(nests.all(), try bytes.try_decode<Progress>(contents))
}

// A relative XDG_STATE_HOME is used as it is.
fn find_folder() -> Path fails Problem {
  {
    settings.path("XDG_STATE_HOME/living-pantry")
      else settings.path("HOME/.local/state/living-pantry")
      else fail Problem.no_folder
  } catch settings.Invalid(_) {
    fail Problem.no_folder
  }
}

fn file_in(folder: Path) -> Path { "{folder}/progress" }
