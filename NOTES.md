# Notes

## Open questions about the spec
- **What if saved progress only turns up after the game has started,** as when its disk was out of reach? Saving would destroy it, so here the game leaves it alone, and says that progress isn't being saved. The two could be merged instead.

## Rules that must always hold
1. No drop is ever made or lost.
2. A transfer goes on until the giver is empty or the receiver is full.
3. No ant is ever in a space too small for her, or in the same place as another.
4. Empty sisters follow me, half-full ones can be pushed, and full ones never budge, so they plug a shaft.
5. A move that's refused changes nothing, and I can take back any other.
6. Every nest can be won, in the number of moves that it shows as par.
7. While saving works, quitting and starting again is the same as never having left, apart from a tip, a question or an open page.
8. Whatever is in the folder, the game never shows a position or a best win that play couldn't have reached.
9. No crash, failed save or second game destroys progress that was already saved.

## Other rules
- The nest is seen from the side. An ant who carries nectar slides down a shaft, but a full sister wedges in it, and others can then cross on top of her.
- A transfer that would swell the receiver past her space is refused whole.
- A small sister holds 2 drops, a big one 4, and you 3. "Half-full" is anything between empty and full. You can still walk when you're full.
- A nest is won when every drop is in a sister who is in a deep store. What you carry doesn't count.
- If several empty sisters could follow, the one straight behind does, and otherwise the one above, below, left or right, in that order. Nobody follows when you trade places.
- Only one sister is pushed at a time, and any ant behind her blocks the push, even an empty one.
- A slide ends on a laden ant, above earth or a space that's too small, or in the first space below the shaft. It goes past an empty ant, who moves up a cell.
- A laden ant can't step up into a shaft, or be pushed up into one. She can step up out of its top, and nectar can be passed up one from mouth to mouth.
- Each step, sip and feed counts as one move. A restart can be undone. A nest that's won takes no more moves until it's undone or restarted.
- Every nest is open from the start.
- s and f ask which sister if nectar could pass on several sides. A side counts even if that transfer would be refused for outgrowing a space.
- If nectar can't pass on any side, the reason that s or f gives is true of every sister beside you.
- Esc and a key right behind it are two keys. A terminal sends Alt and a letter in the same way, so that counts as Esc and the letter.
- A tip or a question goes when a nest is opened.
- The ending is shown once every nest has been won, in any order and in any sitting. A win still counts after an undo or a restart.
- The game starts in the nest that was last open, and every nest has the position, count of moves, undo history and best win that it had. A tip, a question, the reason for a refusal, the list or the rules page isn't brought back. q quits at once, without asking.
- Nothing is lost by q, Ctrl-C, SIGTERM or closing the terminal. A game that's killed outright keeps every win that it has shown, and loses at most the last second of other play.
- Keys still feel instant after 20,000 moves, and the game then starts within a second.
- Progress lives in `living-pantry`, under XDG_STATE_HOME or else `~/.local/state`. The game touches no other folder's files, and the tests never touch a player's progress.
- If what's saved is cut short, is something else, or couldn't have been reached by play, the game starts afresh. It says "Your saved progress couldn't be read, so it has been set aside." until the first key. The file stays in the folder, unchanged, under a name that nothing else has. One that the disk refuses to read may be whole, so it stays where it is, and that counts as a failed save.
- Damage that's found during play is set aside in the same way, and play goes on from where it is. A second game leaves damage alone, and starts afresh without that message.
- If saving fails, or there's no folder, play goes on. A nest's screen says "Progress isn't being saved", with the reason, until a later try works. If that's still so on quitting, it's also printed on standard error, and the exit code is the same.
- A game that's started while any other is running opens the saved progress, but never changes the folder, even once the other has quit. It says "Progress isn't being saved: another game is open."
- At 80 by 24, those messages hide none of a nest, a lesson, a tip, a question or a win.
