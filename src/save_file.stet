// The file that holds the player's progress. No other module touches the disk.
import bytes
import io
import settings
import system
import ./app { App }
import ./nests
import ./progress { Progress }

// Why progress isn't being saved.
pub type Problem = no_folder | other_progress | disk(system.FsError)

pub type SaveFile {
  // What the file may hold as far as this game knows. It replaces nothing else.
  known: List<List<u8>> = [],
}

pub fn SaveFile.new() -> SaveFile { SaveFile {} }

// Returns none if there's nothing to carry on from. If something is wrong, `save` will say what.
pub fn SaveFile.load(edit self) -> App? {
  contents = io.read(file_in(find_folder())) catch _ { return none }
  app = try restore(contents)
  @known = [contents]
  app
}

pub fn SaveFile.save(edit self, progress: Progress) fails Problem {
  folder = find_folder()
  {
    io.make_folders(folder)
    @write(file_in(folder), bytes.encode(progress))
  } catch io.Error(error) {
    fail Problem.disk(error.reason)
  }
}

fn SaveFile.write(edit self, file: Path, contents: [u8]) {
  io.update(file, found => {
    if found is some(earlier) and not @known.has(earlier) { fail Problem.other_progress }

    // A save that fails may still have replaced the file.
    @known = if found is some(earlier) { [earlier, contents] } else { [contents] }
    contents
  })

  @known = [contents]
}

fn restore(contents: [u8]) -> App? {
  App.restore(nests.all(), try bytes.try_decode<Progress>(contents))
}

fn find_folder() -> Path fails Problem {
  folder = (settings.path("XDG_STATE_HOME/living-pantry")
      else settings.path("HOME/.local/state/living-pantry")) catch _ {
    none
  }

  folder else fail Problem.no_folder
}

fn file_in(folder: Path) -> Path { "{folder}/progress" }
