# The Living Pantry

The Living Pantry is a pushing puzzle for the terminal, in which the crates are your sisters. Honeypot ants store their food in workers who swell into living jars. The dry season is coming, and you have to get every drop of nectar into a sister who is in a deep store.

There are 13 nests to win, and the first seven teach a rule each. You can also dig your own nests, and pass them on.

To build the game and start it, run these commands in this folder.

    stet build
    tmp/main

## Win the first nest
You are the ant whose head is `@`, and you see the nest from the side. The sister near you is labeled `2/4`, because she holds 2 drops and could hold 4. She has to end up in the green store at the bottom.

1. Press Down and then Right, to stand beside her.
2. Press Right again, to push her over the passage.
3. Press Up and then Right, to get above her.
4. Press Down three times, to push her into the store.

Typing `jllkljjj` makes the same moves. The game says "Every drop is safe, in a perfect 8 moves!", and Enter takes you to the next nest.

## How to play
- **Empty sisters follow you,** and you trade places with one by walking into her. Full ones are stuck. Any sister in between is half-full, and you can push her if the space behind her is free.
- **You can sip from a sister beside you, or feed her.** The nectar flows until the giver is empty or the receiver is full. A small sister holds 2 drops, a big one holds 4, and you hold 3. You can still walk when you're full.
- **Bellies need room,** yours included. A crack (`0`) fits only an empty ant, and a tunnel (`≤2`) fits one with up to 2 drops. A sip or a feed that would swell the receiver past her space is refused whole.
- **In a shaft** (`↓`), an empty ant climbs and a laden one slides down. A full sister plugs it, so that others can cross on her back.

You win a nest when every drop is in a sister who is in a store, so you can't be carrying any yourself. Each step, sip and feed counts as one move, and a nest's par is the fewest moves that win it. You can play the nests in any order, and the ending comes once you've won all 13.

| Key | What it does |
|-|-|
| Arrows, or h j k l | You walk, push a sister or trade places with an empty one. |
| s, f | You sip from or feed the sister beside you. If several could be meant, an arrow chooses one, and Esc cancels. |
| u or Backspace | This undoes a move or a restart, even after a win. |
| r | This restarts the nest. |
| t | A tip names the next move of a shortest win. It may say instead that the nest is lost, or that there are too many ways to go. |
| Enter | After a win, this goes on to the next nest that can be played. |
| n | This lists the nests, with your best wins. |
| ? | This shows the rules. |
| q | This quits at once. |

The game looks best in color, at 80 by 24 or larger. On a smaller screen the nest scrolls with you, and the heading and the list of nests may be cut short. Lessons and wins can be read in full down to 40 by 12, apart from the ending at the two widths under [Known limits](#known-limits).

## Your progress
The game saves as you play, and starts in the nest that you last had open. Every nest keeps its position, count of moves, undo history and best win. Your own nests are saved with the rest, even if they're unfinished.

Progress is in the folder `$XDG_STATE_HOME/living-pantry`, or `~/.local/state/living-pantry` if that variable isn't set. **To start afresh, quit and remove that folder.** That removes your own nests too.

## Your own nests
The list has up to 50 of your own nests, after the supplied ones. There `d` digs a new one, `e` edits one of yours or a new copy of a supplied one, and `x` and then `y` deletes one of yours.

A nest has up to 11 columns, 6 rows, 8 sisters and 12 drops, counting yours. Its name has 1 to 20 printable ASCII characters.

| Key in the editor | What it does |
|-|-|
| Arrows, or h j k l | These move the cursor. |
| `#` `-` `=` `.` `\|` `_` | These make earth, a crack, a tunnel, a chamber, a shaft or a store. |
| `@` | This moves you to the cursor. |
| s, B | These add an empty small or big sister. |
| x | This removes a sister. |
| 0 to 4 | These set an ant's drops. |
| f | This flips the nest left to right. |
| n | This asks for a new name. |
| u | This undoes an edit, a flip or a new name. |
| Enter | This checks the nest, and opens it for play. |
| Esc | This returns to the list. |
| q | This quits, unless you're typing a name. |

A new nest or a new copy is a draft, which is saved but can't be played until it passes the check. The check searches for a shortest win, which sets the par. It gives up after 500,000 positions, which takes about a second and 300 MB.

**Any change but a new name or a flip makes a nest a draft again, and drops its position, history and best win.** u brings them back, until you leave the editor. Digging the change back by hand doesn't.

### Passing them on
`--import` adds a nest from its text, and `--export` prints the nest that has a number in the list. Quit the game before you import. In this example you have no nests of your own yet, so the new one is number 14.

    $ printf 'Aqueduct\n.@0 .s1 . _\n' | tmp/main --import
    Added nest 14: Aqueduct, par 2.
    $ tmp/main --export 14
    Aqueduct
    .@0 .s1 . _

The first line is the name, and each of the others is a row. A cell is its space's key in the editor, and then any ant's key and drops, so `.s1` is a chamber with a small sister who holds 1 drop. Any spacing will do, and a short row ends in earth.

A draft can't be exported, and an import has to pass the editor's limits and check.

## The fine print
### Flips
A flip keeps the par, and mirrors the position, history and best win. But a sister on the left follows before one on the right, so a few nests play differently the other way round. Such a nest gets its own par and keeps only the moves that can still be made, or becomes a draft if it can't be won. The editor warns you if the nest has become a draft, or if the par, your best win, the position or the length of the history has changed. u takes the flip back.

To find the par, a flip searches as a check does, which takes about 25 ms for the last supplied nest. If that gives up, the old par stands as long as the mirrored solution wins, though it may not be the shortest. Otherwise the nest becomes a draft.

Until you change a cell or leave the editor, another f flips back. It brings the nest back just as it was before the flip, with all its progress and its latest name, and needs no search. Going back to where the flipping began gives no warning, and leaving it again repeats the first flip's.

### Saves
- While saving works, quitting loses nothing, whether by q, Ctrl-C, SIGTERM or closing the terminal.
- If the game is killed outright, it keeps every win that it has shown, and loses at most the last second of other play. A very slow disk can stretch that second, and delay a win's screen.
- SIGTERM or closing the terminal doesn't wait for a flip or a check that's still searching. The nest is saved as it was before that key, and any keys behind it are dropped.
- If the file `progress` is damaged when the game starts, it's renamed to `damaged-1`, `damaged-2` and so on, and the game starts afresh.
- If it's damaged or removed while the game is running, the game saves everything again at the next move, or as it quits. Other good progress in its place is left alone, and counts as a failed save.
- If saving fails, the game says why, and keeps trying as you play.
- A game that's started while another is running can be played, but never saves.
- A refused import or export exits with 1, and gives its reason and any bad line's number on standard error. It changes nothing, unless a failing disk also stops an import from putting things back.

### Known limits
- At 54 or 55 columns, the ending can be cut short.
- A game that's suspended by Ctrl-Z may not have saved its last edit, so `--export` can miss it.
- A flip can change the positions that undo goes back to, without a warning.
- Without color, a full big sister hides the space that she's in.
- A link in the place of `progress` counts as damage, even if it leads to a good save.
- A relative XDG_STATE_HOME is used as it is, so your progress then depends on where you start the game.

## What's proved
Stet's prover has shown that these statements hold in any nest, and not just the supplied ones.

**Nectar**
- No move, undo or restart changes the total number of drops.
- A sip or feed needs a sister beside you. It goes on until the giver is empty or the receiver is full, and changes nobody else's drops. It's refused exactly when nothing would flow, or the receiver would outgrow her space. Walking changes nobody's drops.
- A nest is won exactly when every drop is in a sister who is in a deep store.

**Moving**
- No ant is ever in the earth, in a space too small for her, or in the same place as another.
- A step is allowed exactly when you fit the next space, aren't taking nectar up into a shaft, and any sister there is empty or can be pushed. She can be pushed if she isn't full, and the space behind her is free, fits her and isn't up a shaft.
- A step takes you one cell. An empty sister who is there trades places with you. Otherwise any sister there is pushed one cell, and empty sisters follow in a line, in the order that NOTES.md gives. Nobody else moves, except by a slide.
- After any move, an ant with nectar slides straight down her shaft, and never past another who has nectar, so a plug holds up all who are on her. An empty ant moves up a cell for each one who passes her. Nobody is left in mid-slide.
- A sister who is full at the end of a move hasn't budged, even in a shaft.
- Every move comes to an end.

**Playing**
- A move that's refused leaves the position, the count of moves and the undo history as they were.
- Undo takes back any other move, or a restart, and restores the position and the count of moves, all the way to the start.
- A move sets your best score only by winning, and a slower win, an undo or a restart leaves it alone. A nest that's won takes no more moves, and nothing done in one nest changes another.
- If nectar could pass on two sides, a sip or feed asks which, even if a space is too small for one of them. If it could pass on just one, that's the one that's tried. If it can't pass on any, nothing changes, and the reason given is true of every sister beside you.
- Each tip is checked by replaying its win. After that it can't go stale: while it shows, its move begins a win in the number of moves that it promises. Nor does word that a nest is lost, or has too many ways to go, outlast the position that it's about.
- Asking for a tip, canceling a question or opening a nest changes no position, undo history or score. Opening a nest drops any tip or question.

**Own nests**
- No nest can be played until a win in its par has been checked by replaying it, even if the nest came from a file.
- A position, undo history or best win comes from play in the nest as it's now dug.
- An edit that changes a cell makes the nest a draft. A new name changes no cell, par or progress.
- Undo in the editor puts back the nest and its progress exactly as they were before the last edit, new name or flip.
- A flip that changes anything mirrors every space and ant between the leftmost and rightmost columns that are dug. It keeps the name and each ant's drops.
- If the last edit that stands is a flip, not counting new names, flipping brings back the nest, its par and its progress as they were before that. Any other flip leaves a draft a draft, and never improves your best win.
- Flipping twice puts every space and ant back. Two flips in a row, in one visit to the editor, leave the nest and all its progress exactly as they were.
- The editor changes only the nest that it has open. Digging, copying, adding or deleting a nest leaves every other nest and its progress as they were.
- Deleting a nest leaves the same one open, or nest 1 if you deleted the open one.
- There are at most 50 own nests, and the open nest is never a draft. A supplied nest is never a draft, or in the editor.
- A draft has a valid name, fits the grid, and has at most 8 sisters and 12 drops. No ant in it is in earth, in too small a space or on another.
- The editor's check says that an ant would slide exactly when one would. If none would, it says that the nest is already won exactly when it is.

**Saved progress**
- Whatever progress is loaded, each nest's position, count of moves and undo history come from its start by moves that the rules allow and by restarts, with no move after a win. Each best win is that many allowed moves from the start to a win.
- Progress reads back from its bytes as it was written. If the game accepts it, the same nest is open, with no tip or question, and every nest and draft is exactly as it was. That the game always accepts its own progress is only tested.

It isn't proved that a par or a tip is the shortest win, that the editor opens the nest that you chose and does what you ask, or that a flipped nest stays playable and keeps its par and progress. Those are only tested.

The proofs also stop short of the keys, the screen and the disk. They take the sizes of bellies and spaces from the game's own tables, and don't cover a nest so wide or deep that a 64-bit number overflows.

## What's checked at run time
Each nest's solution is replayed when the game starts, and the solution behind a tip or a new par is replayed before it's shown. It's proved that this check passes exactly the moves that are allowed in turn, and win with the last and no sooner.

Saved progress holds only moves and restarts, and each own nest with its solution. They're played again at each start, and count as damaged unless that leaves the same progress. A saved solution isn't searched for again, so one in a forged file could be longer than the shortest.

## What's only tested
Tests try these on chosen and random cases, so a fault could still hide in another case.

- Each par and tip is a shortest win, and a tip or a check is right to say that a nest can't be won. A separate model of the rules maps every position of each supplied nest, and of small random ones. The search is compared with that map from up to 80 positions in each. With smaller limits, it's tested to give up only if there are more positions than that.
- Bellies and spaces have the right sizes. The same model has its own, and is compared with the game move by move on random nests.
- Each refusal gives the right reason, beyond what's proved above, and a nest is read as it's written.
- Each edit does the right thing to a cell, and is only refused when it has to be. A separate model is compared with the editor on random edits.
- A flip of a small nest keeps the best win, the position and the history wherever the model of the rules can mirror them. Chosen cases show what it keeps elsewhere, when it warns, and that flipping back reopens a nest that was open. A nest that's too big to check once it's flipped can lose all its progress.
- A flipped supplied nest has the same par, and f does nothing to a nest that's its own mirror image.
- A key that a name can't take changes neither the name nor the cursor, and no key goes on searching while it's held. Both are tried after random keys.
- The keys, the wording, the picture and the ending are as this page describes. One test wins every nest from the keyboard, and another does so by obeying the words of each tip. Keys are tried at any speed through the whole program.
- No mark or ant is the color of its background, with 16 colors or more, and a stuck sister's belly has a color of its own. How well the colors contrast isn't tested.
- Progress is saved when and where it should be, damage is set aside, a second game doesn't save, and the warnings show. The whole program runs on a simulated machine, with kills, power cuts, a failing disk and games that start at once.
- Quitting saves your progress or says that it hasn't, after random mishaps to the save. A signal during a search leaves only progress that your keys would have left without it.
- Export and import work from the text to the disk, even with a failing disk or imports that run at once.
- The game is quick enough. A script times the built game after 20,000 moves and with 50 own nests, and times a flip, a held t or f, and a check that gives up. It also signals the game during a flip.

## The code
`stet prove --thorough` checks the proofs, and `stet test --thorough --scripts` runs all the tests. NOTES.md has the rules that any change must keep.

| In src/ | What it has |
|-|-|
| burrow, ant, nest | The spaces, the ants and the rules |
| rules, lemmas | The rules again, as the claims state them, and help for their proofs |
| layout, puzzle, nests | The notation for a nest, the check of its solution, and the supplied nests |
| mirror | A nest or a move as it looks in a mirror |
| solver | The search behind tips and checks |
| attempt | The moves made in one nest, with undo, the best win and replaying |
| entry, app | One nest in the list, and what the player is doing |
| own_nests | Adding, editing and deleting the player's own nests |
| design, editor | A nest that's being dug, with its limits and check, and the editor's commands |
| progress, restoring | What's saved, and how a game is rebuilt from it |
| save_file, autosave | The file that holds it, and when that's written |
| sharing | Export and import |
| view, editor_page, name_field | The pages and their keys, and the input for a name |
| picture, wording | The drawing of a nest, and what the game says |
| main | The command line and the terminal |

The tests are in the .tests files, each of which is named for a module or a subject. They don't import one another. What they share is in src/testing/.

| In src/testing/ | What it has |
|-|-|
| samples, keystrokes, old_saves | Nests, keys and saves from earlier versions |
| model | A plain model of the rules and of a flip |
| screens | A game on a screen with no terminal |
| searches | A way to cut a search short, as a signal does |
| machine | The whole program on a simulated machine |

The script test/run.stet types into the built game on a real terminal. The folders saved/ and proofs/ are written by `stet accept` and `stet prove`.
