# The Living Pantry

A pushing puzzle for the terminal, in which the crates are your sisters. The dry season is coming to a honeypot ant nest, and every drop of nectar has to end up in a sister who is in a deep store. There are 13 nests, and the first seven teach a rule each. You can dig more, and pass them on.

    stet build
    tmp/main

It looks best in color at 80 by 24 or larger. On a smaller screen the nest scrolls with you, and the heading and the list of nests may be cut short. Lessons and wins can be read in full down to 40 by 12.

## How to play
You are `@`. The label `1/4` means that an ant holds 1 drop and has room for 4.

- **Empty sisters follow you,** half-full ones can be pushed, and full ones are stuck.
- **Nectar flows** until the giver is empty or the receiver is full.
- **Bellies need room,** yours included. A crack (`0`) fits only an empty ant, and a tunnel (`≤2`) one with up to 2 drops.
- **In a shaft** (`↓`), an empty ant climbs and a laden one slides down. A full sister plugs it, so that others can cross on her back.

| Key | What it does |
|-|-|
| Arrows, or h j k l | Walk, push, or trade places with an empty sister |
| s, f | Sip from or feed the sister beside you. If several could be meant, an arrow chooses |
| u or Backspace, r | Undo, restart |
| t | Name the next move of a shortest win, or say that the nest is lost, or that there are too many ways to go |
| Enter | Go on to the next nest that isn't a draft, after a win |
| n, ?, q | List the nests, show the rules, quit |

## Your own nests
The list has up to 50 of your own nests, after the supplied ones. There `d` digs a new one, `e` edits one of yours or a new copy of a supplied one, and `x` and then `y` deletes one of yours.

A nest has up to 11 columns, 6 rows, 8 sisters and 12 drops.

| Key in the editor | What it does |
|-|-|
| Arrows, or h j k l | Move the cursor |
| `#` `-` `=` `.` `\|` `_` | Make earth, a crack, a tunnel, a chamber, a shaft or a store |
| `@` | Move yourself there |
| s, B, x | Add an empty small or big sister, or remove her |
| 0 to 4 | Set an ant's drops |
| f | Flip the nest left to right |
| n, u | Rename the nest, undo |
| Enter | Check the nest, and play it |
| Esc, q | Return to the list, quit |

The check searches for a shortest win, which sets the par. It gives up after 500,000 positions, which takes about a second and 300 MB. Until it passes, the nest is a draft, which is saved but can't be played.

**Any change but a new name or a flip makes a nest a draft again, and drops its position, history and best win.** u brings them back, until you leave the editor.

A flip keeps the par, and mirrors the position, history and best win. But a sister on the left follows before one on the right, so a few nests play differently the other way round. Such a nest gets its own par and keeps only the moves that can still be made, or becomes a draft if it can't be won. The editor says if your par or progress has changed, and u takes the flip back. To find out, a flip searches as a check does, which takes about 25 ms for the last supplied nest. If that gives up, the old par stands as long as the mirrored solution wins, though it may not be the shortest, and otherwise the nest is a draft.

Until you change a cell or leave the editor, another f brings the nest back just as it was before the flip, with all its progress and its latest name. That needs no search, and only warns if it drops progress again.

### Passing them on
    $ tmp/main --export 14 > aqueduct.txt
    $ cat aqueduct.txt
    Aqueduct
    .@0 .s1 . _
    $ tmp/main --import < aqueduct.txt
    Added nest 15: Aqueduct, par 2.

The first line is the name, and each of the others is a row. A cell is its space's key, and then any ant's key and drops. Any spacing will do, and a short row ends in earth.

A draft can't be exported, and an import has to pass the editor's limits and check. Quit the game before you import. A refusal exits with 1, gives its reason on standard error, and changes nothing, unless a failing disk also stops the import from putting things back.

## Your progress
The game saves as you play, and starts in the nest that you last had open. Every nest keeps its position, count of moves, undo history and best win. Your own nests and drafts are saved with the rest.

Progress is in the folder `$XDG_STATE_HOME/living-pantry`, or `~/.local/state/living-pantry` if that variable isn't set. **To start afresh, quit and remove that folder.** That removes your own nests too.

- Quitting loses nothing, whether by q, Ctrl-C, SIGTERM or closing the terminal. If the game is killed outright, it keeps every win that it has shown, and loses at most the last second of other play. A very slow disk can stretch that second, and delay a win's screen.
- SIGTERM or closing the terminal doesn't wait for a flip or a check that's still searching. The nest is saved as it was before that key, and any keys behind it are dropped.
- If the file `progress` is damaged, it's renamed to `damaged-1`, `damaged-2` and so on, and the game starts afresh.
- If it's damaged or removed while the game is running, the game saves everything again at the next move, or as it quits. Other good progress in its place is left alone, and counts as a failed save.
- If saving fails, the game says why, and keeps trying as you play.
- A game that's started while another is running can be played, but never saves.

## What's proved
These hold in any nest, and not just the supplied ones.

**Nectar**
- No move, undo or restart changes the total number of drops.
- A sip or feed needs a sister beside you. It goes on until the giver is empty or the receiver is full, and changes nobody else's drops. It's refused exactly when nothing would flow, or the receiver would outgrow her space. Walking changes nobody's drops.
- A nest is won exactly when every drop is in a sister who is in a deep store.

**Moving**
- No ant is ever in the earth, in a space too small for her, or in the same place as another.
- A step is allowed exactly when you fit the next space, aren't taking nectar up into a shaft, and any sister there is empty or can be pushed. She can be pushed if she isn't full, and the space behind her is free, fits her and isn't up a shaft.
- A step takes you one cell. An empty sister who is there trades places with you. Otherwise any sister there is pushed one cell, and empty sisters follow in a line, in the order that NOTES.md gives. Nobody else moves, except by a slide.
- After any move, an ant with nectar slides straight down her shaft, and never past another who has nectar, so a plug holds up all who are on her. An empty ant moves up a cell for each one who passes her. Nobody is left in mid-slide.
- A sister who is full at the end of a move hasn't budged, even in a shaft.
- Every move comes to an end.

**Playing**
- A move that's refused leaves the position, the count of moves and the undo history as they were.
- Undo takes back any other move, or a restart, and restores the position and the count of moves, all the way to the start.
- A move sets your best score only by winning, and a slower win, an undo or a restart leaves it alone. A nest that's won takes no more moves, and nothing done in one nest changes another.
- If nectar could pass on two sides, a sip or feed asks which, even if a space is too small for one of them. If it could pass on just one, that's the one that's tried. If it can't pass on any, nothing changes, and the reason given is true of every sister beside you.
- Each tip is checked by replaying its win. After that it can't go stale: while it shows, its move begins a win in the number of moves that it promises. Nor does word that a nest is lost, or has too many ways to go, outlast the position that it's about.
- Asking for a tip, canceling a question or opening a nest changes no position, undo history or score. Opening a nest drops any tip or question.

**Own nests**
- No nest can be played until a win in its par has been checked by replaying it, even if the nest came from a file.
- A position, undo history or best win comes from play in the nest as it's now dug.
- An edit that changes a cell makes the nest a draft. A new name changes no cell, par or progress.
- Undo in the editor puts back the nest and its progress exactly as they were before the last edit, new name or flip.
- A flip that changes anything mirrors every space and ant between the leftmost and rightmost columns that are dug. It keeps the name and each ant's drops.
- If the last edit that stands is a flip, not counting new names, flipping brings back the nest, its par and its progress as they were before that. Any other flip leaves a draft a draft, and never improves your best win.
- Flipping twice puts every space and ant back. Two flips in a row, in one visit to the editor, leave the nest and all its progress exactly as they were.
- The editor changes only the nest that it has open. Digging, copying, adding or deleting a nest leaves every other nest and its progress as they were.
- Deleting a nest leaves the same one open, or nest 1 if you deleted the open one.
- There are at most 50 own nests, and the open nest is never a draft. A supplied nest is never a draft, or in the editor.
- A draft has a valid name, fits the grid, and has at most 8 sisters and 12 drops. No ant in it is in earth, in too small a space or on another.
- The editor's check says that an ant would slide exactly when one would. If none would, it says that the nest is already won exactly when it is.

**Saved progress**
- Whatever progress is loaded, each nest's position, count of moves and undo history come from its start by moves that the rules allow and by restarts, with no move after a win. Each best win is that many allowed moves from the start to a win.
- Progress reads back from its bytes as it was written. If the game accepts it, the same nest is open, with no tip or question, and every nest and draft is exactly as it was. That the game always accepts its own progress is only tested.

It isn't proved that a par or a tip is the shortest win, that the editor opens the nest that you chose and does what you ask, or that a flipped nest stays playable and keeps its par and progress. Those are only tested.

The proofs also stop short of the keys, the screen and the disk. They take the sizes of bellies and spaces from the game's own tables, and don't cover a nest so wide or deep that a 64-bit number overflows.

## What's checked at run time
Each nest's solution is replayed when the game starts, and the solution behind a tip or a new par is replayed before it's shown. It's proved that this check passes exactly the moves that are allowed in turn, and win with the last and no sooner.

Saved progress holds only moves and restarts, and each own nest with its solution. They're played again at each start, and count as damaged unless that leaves the same progress. A saved solution isn't searched for again, so one in a forged file could be longer than the shortest.

## What's only tested
- That each par and tip is a shortest win, and that a tip or a check is right to say that a nest can't be won. A separate model of the rules maps every position of each supplied nest, and of small random ones. The search is compared with that map from up to 80 positions in each. With smaller limits, it's tested to give up only if there are more positions than that.
- What each edit does to a cell, and that it's only refused when it has to be. A separate model is compared with the editor on random edits.
- That a flip of a small nest keeps the best win, the position and the history wherever the model of the rules can mirror them, and what it keeps elsewhere. A nest that's too big to check once it's flipped can lose them all. That a flipped supplied nest has the same par. That f does nothing to a nest that's its own mirror image. When a flip warns, and that flipping back reopens a nest that was open.
- Export and import, from the text to the disk, with a failing disk and imports that run at once.
- The sizes of bellies and spaces. The same model has its own, and is compared with the game move by move on random nests.
- Which reason a refusal gives, beyond what's proved above, and that a nest is read as it's written.
- That a key that a name can't take changes neither the name nor the cursor, and that no key goes on searching while it's held. Both are tried after random keys.
- That quitting saves your progress or says that it hasn't, after random mishaps to the save. That a signal during a search leaves only progress that your keys would have left without it.
- The keys, the wording, the picture and when the ending appears. One test wins every nest from the keyboard, and another does so by obeying the words of each tip. Keys are tried at any speed through the whole program.
- When and where progress is saved, setting damage aside, second games and the warnings. The whole program runs on a simulated machine, with kills, power cuts, a failing disk and games that start at once. A script times the built game after 20,000 moves and with 50 own nests, a flip, a held t or f, and a check that gives up. It also signals the game during a flip.
- That no mark or ant is the color of its background, with 16 colors or more, and that a stuck sister's belly has a color of its own. How well the colors contrast isn't tested.

## The code
| In src/ | What it has |
|-|-|
| burrow, ant, nest | The spaces, the ants and the rules |
| rules, lemmas | The rules again, as the claims state them, and help for their proofs |
| layout, puzzle, nests | The notation for a nest, the check of its solution, and the supplied nests |
| mirror | A nest or a move as it looks in a mirror |
| solver | The search behind tips and checks |
| attempt, entry, app, own_nests | Undo, scores, the list of nests and what the player is doing |
| design, editor | A nest that's being dug, with its limits and check, and the editor's commands |
| sharing | Export and import |
| progress, save_file, autosave | What's saved, the file that holds it, and when it's written |
| view, editor_page, picture, wording, main | The keys, the screen and the terminal |
