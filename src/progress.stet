// What's kept from one sitting to the next. It has what the player did, and no position or score,
// so the only way to get those back is to play it again.
import bytes { Bytes }
import ./attempt { Action }
import ./nest { Move }

pub data NestProgress { history: List<Action>, best_win: List<Move>? }

// `current` is the position in `nests` of the one that's open.
pub data Progress { current: Size, nests: List<NestProgress> }

pub Progress is Bytes { is_saved = true }

claim every progress: Progress {
  bytes.try_decode<Progress>(bytes.encode(progress)) == progress
}
