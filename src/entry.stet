// One nest in the list. An attempt holds the nest that it was made on, so a nest that's dug
// differently can only be a draft, or a new attempt.
import ./attempt { Attempt }
import ./design { Design, Unfit }
import ./mirror
import ./nest { Nest }
import ./progress { NestProgress, OwnNest }

pub type Entry = playable(Attempt) | draft(Design)

pub spec fn Entry.has_stopped_at_wins(self) -> Bool {
  if self is :playable(attempt) { attempt.has_stopped_at_wins() } else { true }
}

// It's a nest's place in the list that makes it the player's own. This is what has to hold of any
// nest there, or that undo could put back there, for it to be restored from a save as it was.
pub spec fn Entry.is_fit_to_be_own(self) -> Bool {
  if self is :playable(attempt) {
    attempt.has_stopped_at_wins() and attempt.puzzle.lesson == ""
  } else {
    true
  }
}

pub spec fn Entry.was_dug_as(self, saved: OwnNest) -> Bool {
  match self {
    :playable(attempt) => is_dug_as(attempt.puzzle.title, attempt.puzzle.start, saved)
      and saved.solution == attempt.puzzle.solution
    :draft(dug) => is_dug_as(dug.name, dug.nest, saved) and saved.solution is none
  }
}

spec fn is_dug_as(name: Str, nest: Nest, saved: OwnNest) -> Bool {
  name == saved.name and identical(nest.burrow, saved.burrow) and nest.ants == saved.ants
}

pub spec fn Entry.is_unplayed(self, start: Nest) -> Bool {
  self is :playable(attempt)
    and identical(attempt.puzzle.start, start)
    and attempt.history.is_empty()
    and attempt.best_win is none
}

// Nothing but the name is different.
pub spec fn Entry.is_renamed(self, earlier: Entry) -> Bool {
  match (self, earlier) {
    (:playable(now), :playable(before)) => identical(now.puzzle.start, before.puzzle.start)
      and now.puzzle.solution == before.puzzle.solution
      and identical(now.now, before.now)
      and now.history == before.history
      and now.best_win == before.best_win
    (:draft(now), :draft(before)) => identical(now.nest, before.nest)
    else => false
  }
}

// It's the earlier nest in a mirror, with the same name. This says nothing about par or progress.
pub spec fn Entry.is_dug_as_image_of(self, earlier: Entry) -> Bool {
  @name() == earlier.name() and mirror.is_exact_image(@start(), earlier.start())
}

// A draft is still one, and no score is better than it was.
pub spec fn Entry.has_gained_nothing_on(self, earlier: Entry) -> Bool {
  if self is :playable(now) {
    earlier is :playable(before) and now.is_no_better_than(before.fewest_moves())
  } else {
    true
  }
}

pub spec fn Entry.was_played_as(self, saved: NestProgress) -> Bool {
  match self {
    :playable(attempt) => saved.history == attempt.history and saved.best_win == attempt.best_win
    :draft(_) => saved.history.is_empty() and saved.best_win is none
  }
}

// Nothing has been played in the result. Returns none if the editor or its check wouldn't allow it.
pub fn Entry.restore(saved: OwnNest) -> Entry? {
  claim if result is some(entry) { entry.was_dug_as(saved) and entry.is_fit_to_be_own() }

  dug = Design(saved.name, saved.burrow.value, saved.ants) catch _ { return none }
  solution = saved.solution else return :draft(dug)
  :playable(Attempt(try dug.solved_by(solution)))
}

pub fn Entry.as_own_nest(self) -> OwnNest {
  claim @was_dug_as(result)

  OwnNest {
    name: @name(),
    burrow: @start().burrow,
    ants: @start().ants,
    solution: if self is :playable(attempt) { attempt.puzzle.solution } else { none },
  }
}

pub fn Entry.progress(self) -> NestProgress {
  match self {
    :playable(attempt) => NestProgress { history: attempt.history, best_win: attempt.best_win }
    :draft(_) => NestProgress { history: [], best_win: none }
  }
}

pub fn Entry.attempt(self) -> edit Attempt {
  require self is :playable(_)

  if edit self is :playable(attempt) { attempt } else { panic("a draft has no attempt") }
}

pub fn Entry.name(self) -> Str {
  match self {
    :playable(attempt) => attempt.puzzle.title
    :draft(dug) => dug.name
  }
}

// The nest as it's dug, before any move.
pub fn Entry.start(self) -> read Nest {
  match self {
    :playable(attempt) => attempt.puzzle.start
    :draft(dug) => dug.nest
  }
}

// Every supplied nest keeps to the editor's limits too, so that it can be copied.
pub fn Entry.design(self) -> Design {
  Design(@name(), @start().burrow.value, @start().ants) catch _ {
    panic("a listed nest breaks the editor's limits")
  }
}

pub fn Entry.rename(edit self, name: Str) {
  require design.is_name(name)

  match edit self {
    :playable(attempt) => attempt.rename(name)
    :draft(dug) => dug.rename(name)
  }
}

// A flipped nest may have another par, or no win at all, so it's checked again. If the search gives
// up, the old solution may still serve.
pub fn Entry.flipped(self) -> Entry {
  claim if succeeds {
    result.is_dug_as_image_of(self)
      and result.has_gained_nothing_on(self)
      and result.is_fit_to_be_own()
  }

  dug = @design().flipped()
  :playable(attempt) = self else return :draft(dug)
  puzzle = dug.check() catch Unfit(_) {
    dug.solved_by(mirror.of_moves(attempt.puzzle.solution)) else return :draft(dug)
  }

  :playable(attempt.mirrored_in(puzzle))
}
