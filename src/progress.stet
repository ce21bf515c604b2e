// What's kept from one sitting to the next. It has what the player did, and no position or score,
// so the only way to get those back is to play it again.
import bytes { Bytes }
import ./ant { Ant }
import ./attempt { Action }
import ./burrow { Burrow }
import ./nest { Move }

pub data NestProgress { history: List<Action>, best_win: List<Move>? }

// A draft has no solution. Any other keeps the one that its check found, since replaying that is
// far quicker than another search.
pub data OwnNest { name: Text, burrow: Frozen<Burrow>, ants: List<Ant>, solution: List<Move>? }

// `nests` has the supplied nests and then those in `own`. `current` is the position there of the
// one that's open.
pub data Progress { current: Size, nests: List<NestProgress>, own: List<OwnNest> = [] }

pub Progress is Bytes { is_saved = true }

claim every progress: Progress {
  bytes.try_decode<Progress>(bytes.encode(progress)) == progress
}
