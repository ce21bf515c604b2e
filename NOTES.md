# Notes

## Rules that must always hold
1. No drop is ever made or lost.
2. A transfer goes on until the giver is empty or the receiver is full.
3. No ant is ever in a space too small for her, or in the same place as another.
4. Empty sisters follow me, half-full ones can be pushed, and full ones never budge, so they plug a shaft.
5. A move that's refused changes nothing, and I can take back any other.
6. Every nest that can be played can be won in its par, and the game never says that a nest can't be won when it can.
7. When a game that can save quits, my progress is saved, or it tells me that it isn't. While saving works, quitting and starting again is the same as never having left, apart from a tip, a question, the reason for a refusal or an open page, which aren't brought back.
8. Whatever is in the folder, the game never shows a position or a best win that play couldn't have reached.
9. No crash, failed save or second game destroys progress that was already saved.
10. A position or best win always belongs to the nest as it's now dug.
11. Editing, flipping, deleting or importing one nest never changes another, or its progress.
12. Flipping twice leaves every cell and ant dug as it was. u after a flip brings back the nest and all its progress exactly, and so does a second flip in a row, in one visit to the editor.
13. A signal never leaves a par that the finished flip wouldn't have.

## Other rules
These are the ones that neither SPEC.md nor README.md gives.

### Playing
- If several empty sisters could follow, the one straight behind does, and otherwise the one above, below, left or right, in that order. Nobody follows when you trade places.
- A slide ends on a laden ant, above earth or a space that's too small, or in the first space below the shaft.
- A laden ant can step up out of a shaft's top, and nectar can be passed up a shaft from mouth to mouth.
- The ending shows only in a supplied nest. A win in any sitting counts toward it, even after an undo or a restart.
- Esc and a key right behind it are two keys. A terminal sends Alt and a letter in the same way, so that counts as Esc and the letter.

### Speed
- Keys still feel instant after 20,000 moves, or with 50 own nests, and the game then starts within a second.
- Any search may give up only after 500,000 positions, and ends within five seconds. A tip that gives up says "There are too many ways to go for a tip."
- Holding t, or f in the editor, keeps the next key waiting about as long as one press does, whatever the answer is. No key is dropped.

### Own nests
- Own nests and drafts are progress, under all its rules. They have no lesson.
- An edit is refused, with its reason, if it would break a nest's limits, or leave an ant in earth, in too small a space, on another or overfull. One that would change nothing isn't an edit, so it makes no draft and u passes over it.
- u and f leave the editor's cursor where it is.
- A name keeps its spaces. A paste that would make it invalid is ignored whole, as such a key is.
- A check says the first that applies: "An ant would slide at once.", "This nest is already won.", "This nest can't be won." or "This nest is too big to check." Checking a nest that isn't a draft just opens it, as it was left.
- If the open nest is left a draft, nest 1 opens instead. It's still the open one if u or f brings it back, or if a flip leaves it playable.
- Only y confirms a deletion. Any other key cancels it and does nothing else, except that q and Ctrl keys still work. The list stays open.

### Flips
- A flip, or a flip back, is one edit. A fresh flip of a nest that's dug as its own mirror image changes nothing, and isn't one.
- If a flipped nest plays differently, your moves are played again in it, mirrored. From a move that can't be made, or that would be a better win than you had, they're dropped as far as the next restart. The best win is kept if its moves still win, and otherwise it's the best that's left in the history, if any.
- A change to a cell that has been undone doesn't stop f from flipping back, but one that was dug back by hand does.
- A save that has too long a par, from a flip that a signal once cut short, still opens.

### Saving
- The game touches no files outside its folder, and the tests never touch a player's progress.
- A win that u or f brings back in the editor is saved before it's shown, like any other.
- A save is damaged if it's cut short, is something else, or couldn't have been reached by play. Whether that's found at the start, during play, on quitting or by an import, the file stays in the folder, unchanged, under a name that nothing else has. The game says "Your saved progress couldn't be read, so it has been set aside." until the next key, and an import says so on standard error.
- A file that the disk refuses to read may be whole, so it stays where it is. Progress that only turns up after the game has started is never merged or replaced. Both count as a failed save.
- If saving fails, or there's no folder, play goes on. A nest's screen or the editor says "Progress isn't being saved", with the reason, until a later try works.
- However the game quits, it writes nothing if the file already holds its progress. A message about damage or saving that still stands is printed on standard error, and the exit code is the same.
- A game that's started while any other game or an import has the folder opens the saved progress, but never changes the folder, even once the other has ended. It says "Progress isn't being saved: another game is open." It leaves damage alone, and starts afresh without the message about it.
- At 80 by 24, those messages hide none of a nest, a lesson, a tip, a question or a win.

### Export and import
- `--export` never changes the folder, and prints what has been saved, even while a game is running. It refuses a number that no nest has.
- `--import` leaves the same nest open. A blank line is a row of earth, and earth beyond the 11 by 6 is ignored. It's refused while a game or another import has the folder, or if it can't save.
- An import that sets damage aside goes on to add its nest. If the disk then refuses the save, the damaged file stays set aside.
