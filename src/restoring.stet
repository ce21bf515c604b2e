// Turning a game into the progress that's saved, and that progress back into a game.
part of app

pub fn App.progress(self) -> Progress {
  claim @is_saved_as(result)

  Progress {
    current: @current,
    nests: @entries.map(entry => entry.progress()),
    own: @entries[@supplied..].map(entry => entry.as_own_nest()),
  }
}

// Plays the saved moves again, by the rules. Returns none unless that leaves the same progress, so
// a move that can't be made or a score that wasn't earned is never believed.
pub fn App.restore(puzzles: [Puzzle], saved: Progress) -> App? {
  claim if result is some(app) {
    app.is_saved_as(saved) and app.has_puzzles(puzzles) and app.notice is none and app.page == :nest
  }

  if puzzles.is_empty() or saved.own.size > most_own_nests { return none }
  var app = App(puzzles)
  for at, own in saved.own {
    invariant app.has_puzzles(puzzles) and app.has_own_nests(saved.own[..at])

    app.add(try Entry.restore(own))
  }

  if saved.nests.size != app.entries.size or not app.can_open(saved.current) { return none }
  for index, nest in saved.nests {
    invariant app.has_puzzles(puzzles) and app.has_own_nests(saved.own)

    if edit app.entries[index] is :playable(attempt) { attempt.replay(nest.best_win, nest.history) }
  }

  app.open(saved.current)
  if app.progress() == saved { app } else { none }
}

spec fn App.is_saved_as(self, saved: Progress) -> Bool {
  saved.current == @current
    and saved.nests.size == @entries.size
    and @has_own_nests(saved.own)
    and every i in 0..@entries.size { @entries[i].was_played_as(saved.nests[i]) }
}

spec fn App.has_own_nests(self, own: [OwnNest]) -> Bool {
  own.size == @entries.size - @supplied
    and every i in @supplied..@entries.size { @entries[i].was_dug_as(own[i - @supplied]) }
}

spec fn App.has_puzzles(self, puzzles: [Puzzle]) -> Bool {
  @supplied == puzzles.size and every i in 0..puzzles.size {
    @entries[i] is :playable(attempt) and identical(attempt.puzzle.value, puzzles[i])
  }
}

// A game that's restored has the same nest open as the one that was saved, and each nest is as it
// was.
pub proof fn restoring_loses_nothing(earlier: App, puzzles: [Puzzle]) {
  require earlier.has_puzzles(puzzles)
  claim if App.restore(puzzles, earlier.progress()) is some(app) {
    app.current == earlier.current and identical(app.entries, earlier.entries)
  }

  if App.restore(puzzles, earlier.progress()) is some(app) {
    prove every i in 0..app.entries.size { identical(app.entries[i], earlier.entries[i]) } by {
      if app.entries[i] is :playable(now) and earlier.entries[i] is :playable(before) {
        attempt.history_settles_all(now, before)
      }
    }
  }
}
