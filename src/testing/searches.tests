// Stops searches as a signal does, for tests that have no machine to signal.
import tasks

// A signal cancels the game's task. A canceled task goes on running, but any search that it starts
// is cut short at once. Here it's the race that cancels the task, since its other side ends first.
// The sleep only waits for that to happen, so the hour never passes.
pub fn with_searches_cut_short(action: fn()) {
  _ = tasks.race(
    () => {
      _ = tasks.sleep(1h)
      action()
    },
    () => {},
  )
}
