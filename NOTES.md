# Notes

## Open questions about the spec
None.

## Rules that must always hold
1. No drop is ever made or lost.
2. A transfer goes on until the giver is empty or the receiver is full.
3. No ant is ever in a space too small for her, or in the same place as another.
4. Empty sisters follow me, half-full ones can be pushed, and full ones never budge, so they plug a shaft.
5. A move that's refused changes nothing, and I can take back any other.
6. Every nest that can be played can be won in its par, and the game never says that a nest can't be won when it can.
7. While saving works, quitting and starting again is the same as never having left, apart from a tip, a question or an open page.
8. Whatever is in the folder, the game never shows a position or a best win that play couldn't have reached.
9. No crash, failed save or second game destroys progress that was already saved.
10. A position or best win always belongs to the nest as it's now dug.
11. Editing, flipping, deleting or importing one nest never changes another, or its progress.
12. Flipping twice leaves every cell and ant dug as it was. Two flips in a row, in one visit to the editor, leave the nest and all its progress exactly as they were.
13. u after a flip brings back the nest and all its progress, exactly.
14. When a game that can save quits, my progress is saved, or it tells me that it isn't.
15. A signal never leaves a par that the finished flip wouldn't have.

## Other rules
- The nest is seen from the side. An ant who carries nectar slides down a shaft, but a full sister wedges in it, and others can then cross on top of her.
- A transfer that would swell the receiver past her space is refused whole.
- A small sister holds 2 drops, a big one 4, and you 3. "Half-full" is anything between empty and full. You can still walk when you're full.
- A nest is won when every drop is in a sister who is in a deep store. What you carry doesn't count.
- If several empty sisters could follow, the one straight behind does, and otherwise the one above, below, left or right, in that order. Nobody follows when you trade places.
- Only one sister is pushed at a time, and any ant behind her blocks the push, even an empty one.
- A slide ends on a laden ant, above earth or a space that's too small, or in the first space below the shaft. It goes past an empty ant, who moves up a cell.
- A laden ant can't step up into a shaft, or be pushed up into one. She can step up out of its top, and nectar can be passed up one from mouth to mouth.
- Each step, sip and feed counts as one move. A restart can be undone. A nest that's won takes no more moves until it's undone or restarted.
- Every nest but a draft is open from the start.
- s and f ask which sister if nectar could pass on several sides. A side counts even if that transfer would be refused for outgrowing a space.
- If nectar can't pass on any side, the reason that s or f gives is true of every sister beside you.
- Esc and a key right behind it are two keys. A terminal sends Alt and a letter in the same way, so that counts as Esc and the letter.
- A tip or a question goes when a nest is opened.
- The ending is shown once every supplied nest has been won, in any order and in any sitting, and only in a supplied nest. A win still counts after an undo or a restart.
- The game starts in the nest that was last open, and every nest has the position, count of moves, undo history and best win that it had. A tip, a question, the reason for a refusal, the list, the editor or the rules page isn't brought back. q quits at once, without asking, unless it's typed in a name.
- Nothing is lost by q, Ctrl-C, SIGTERM or closing the terminal. A game that's killed outright keeps every win that it has shown, and loses at most the last second of other play.
- Keys still feel instant after 20,000 moves, or with 50 own nests, and the game then starts within a second.
- Progress lives in `living-pantry`, under XDG_STATE_HOME or else `~/.local/state`. The game touches no other folder's files, and the tests never touch a player's progress.
- If what's saved is cut short, is something else, or couldn't have been reached by play, the game starts afresh. It says "Your saved progress couldn't be read, so it has been set aside." until the first key. The file stays in the folder, unchanged, under a name that nothing else has. One that the disk refuses to read may be whole, so it stays where it is, and that counts as a failed save.
- Progress that only turns up after the game has started is left alone, never merged, and that counts as a failed save.
- Damage that's found during play is set aside in the same way, and play goes on from where it is. A second game leaves damage alone, and starts afresh without that message.
- However the game quits, it treats a damaged, missing or replaced save as it does after a move. It writes nothing if the file already holds its progress. If damage has been set aside since the last key, it says so on standard error, and the exit code is the same.
- If saving fails, or there's no folder, play goes on. A nest's screen or the editor says "Progress isn't being saved", with the reason, until a later try works. If that's still so on quitting, it's also printed on standard error, and the exit code is the same.
- A game that's started while any other is running opens the saved progress, but never changes the folder, even once the other has quit. It says "Progress isn't being saved: another game is open."
- At 80 by 24, those messages hide none of a nest, a lesson, a tip, a question or a win.
- Up to 50 own nests follow the supplied ones. Each has a name of 1 to 20 printable ASCII characters, fits in 11 columns by 6 rows, and has at most 8 sisters and 12 drops, yours included. They and their drafts are progress, under all its rules. They have no lesson.
- An edit is refused, with its reason, if it would break those limits, or leave an ant in earth, in too small a space, on another or overfull. One that would change nothing isn't an edit, so it makes no draft and u passes over it.
- u in the editor takes back new names too, and leaves the cursor where it is. A name keeps its spaces, and a key or a paste that would make it invalid changes neither the name nor the cursor in it.
- A check says the first that applies: "An ant would slide at once.", "This nest is already won.", "This nest can't be won." or "This nest is too big to check." Otherwise a shortest win sets the par. Checking a nest that isn't a draft just opens it, as it was left.
- Holding t, or f in the editor, keeps the next key waiting about as long as one press does, whatever the answer is. No key is dropped.
- A search may give up only after 500,000 positions, and ends within five seconds. A tip that gives up says "There are too many ways to go for a tip."
- A new copy of a supplied nest is a draft until it's checked.
- Any change but a new name or a flip makes a nest a draft, with no position, history or best win. Only u brings those back, and not digging the change back by hand. The nest is then still the open one if it was. If the open nest is deleted or left a draft, nest 1 opens instead. Enter after a win skips drafts.
- f in the editor trades the leftmost and rightmost columns that are dug, and so on inward. Each ant goes with her space. The name and the cursor stay. It's one edit, unless the nest as dug is its own mirror image, when nothing changes. Unless f is flipping back, a draft stays a draft, and any other nest keeps its par, best win, position, count of moves and undo history, mirrored, and is still the open one if it was.
- If a flipped nest plays differently, its par is its own shortest win, and your moves are played again in it, mirrored. From a move that can't be made, or that would be a better win than you had, they're dropped as far as the next restart. The best win is kept if its moves still win, and otherwise it's the best that's left in the history, if any. The editor says if the par, the best win, the position or the length of the history has changed.
- A flipped nest that can't be won is a draft, and the editor says so. If the search gives up, the nest keeps its par if the mirrored solution wins, and is otherwise a draft.
- Within one visit to the editor, if the last edit that stands is a flip, not counting new names, f brings back the nest as it was before that flip, under its latest name. That means its par, best win, position, count of moves and history, whether it was a draft, and whether it was the open nest. This is the only flip that may end a draft or better a best win. It's one edit, and a win that it brings back is saved as one that u brings back is. The editor says nothing when f goes back to where the flipping began, and repeats the first flip's warning when f leaves it again.
- A signal that cuts short the search of a flip or a check leaves the nest and its progress as they were, and the keys typed behind it are dropped. A save that already has too long a par from such a flip still opens.
- Only y confirms a deletion. Any other key cancels it and does nothing else, except that q and Ctrl keys still work. The list stays open.
- `--export` never changes the folder, and works while a game is running. It refuses a draft, or a number that no nest has.
- `--import` applies the editor's limits and check, and leaves the same nest open. A blank line is a row of earth, and earth beyond the 11 by 6 is ignored. It's refused while a game or another import has the folder, or if it can't save. It sets damaged progress aside, as the game would, says so on standard error, and adds the nest. If the disk then refuses the save, the damaged file stays set aside.
- A refused `--export` or `--import` exits with 1, gives its reason and any bad line's number on standard error, and changes nothing.
