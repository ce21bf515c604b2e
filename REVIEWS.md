# Reviews

## 2027-01-09, at 69d9010
Three small bugs, none of which loses progress. In a nest's text here, " / " stands for a line's end.

### What I tried
I typed into the built game on a terminal, and ran its `--export` and `--import`.
- About 1,000 random small nests, against a model written for this review. Every par and every "can't be won" agreed. In the 500 that could be won, I played at random, quit, flipped, undid and exported. The game accepted every save, and `fu` left the file the same, byte for byte.
- About 500 open halls near the search's limit, each imported both ways round, and 100,000 moves in one nest.
- Odd, doubled and empty imports, odd names, an export piped into an import, and imports that run at once.
- A save that's cut short, replaced, removed or linked, a disk that refuses it, a second game, signals, a closed terminal and Ctrl-Z.
- The mouse, pastes, screens from 0 by 0 to 1,000 by 500, and the ending at every width from 40 to 81.

### Bugs, worst first
**1. Holding t freezes the game, and Ctrl-C waits with it.**
- Input: import `Hall / . . . . . . . .@0 / . . . .B3 . . . . / . . . . .B2 . .s1 . / _ _ _ . . . . .` and open it. Hold t for 3 seconds, which is 90 presses, and then press Ctrl-C.
- Right: the tip shows and the game quits within a second or so. One tip takes half a second, and neither the position nor the answer changes. README.md offers Ctrl-C as a way to quit.
- Seen: the game quit 37 seconds after Ctrl-C. In a nest with just two sisters, 60 presses held up the next key for 17 seconds.

**2. A key that a name can't take moves the cursor to the name's end.**
- Input: in the editor, press n and type `The Great Wide Halls`, which has all 20 characters. Press Left six times, type `r`, press Backspace four times, type `Deep` and press Enter.
- Right: "The Great Deep Halls", as it is without the `r`. NOTES.md says that a key that would make a name invalid is ignored.
- Seen: "The Great Wide HDeep". Likewise `bc`, Home, `é`, `a` gives "bca" and not "abc".

**3. The ending is cut short on a screen of 54 or 55 columns.**
- Input: win nests 1 to 12. In nest 13, type `hl` and then its solution, for 57 moves. Look at it at 54 or 55 columns, by 12 or 24 rows.
- Right: all of the message. README.md says that wins can be read in full down to 40 by 12.
- Seen: "Every drop is safe, in 57 moves. It can be done in", with no number, and then "All the nests are stocked. The colony will live to …".

### For the owner to decide
README.md or NOTES.md allows each of these, but they could hurt a player.

**A. Should a flip turn a large nest into a draft, even though the player's own win still works in it?** The ticket says that a flip makes no draft. Import `Hall / . . . . . . .@0 / . . . . . .s1 . / . . . .B2 . . . / . . . . .B3 . . / _ _ _ . . . .`, which has par 14. Win it in 15 by `jjhsjhhkshjhkfj`, edit it and type `f`. It becomes a draft with no best win, and Enter says "This nest is too big to check.", so it can't be played or exported that way round. Yet those 15 moves, mirrored, win the flipped nest, and nothing shorter does. Two of the 500 halls passed the check only one way round, and a flip made drafts of both.

**B. Should a second f bring back what the first one dropped?** Import `One way / # _ # / -B0 .@3 -s0`, win it by `kjfk`, edit it and type `ff`. The nest looks as it did, and the second f clears the first one's warning. But it's a draft, and after Esc its win is gone for good. This bears on the first open question in NOTES.md.

**C. Should quitting save again if the file has been damaged or removed meanwhile?** Start a game that has wins and own nests, cut `progress` short or remove it, and press q. The game still has everything, but exits with 0, says nothing and writes nothing. After the cut, the next start is afresh. One move before q would have saved it all.

**D. Should a link in the place of `progress` count as damage?** Move a good save elsewhere and link to it. The game renames the link to `damaged-1`, says that the progress couldn't be read, and starts afresh. The save itself is untouched. A link in the place of the folder works.

**E. Should the editor say when a flip changes only the positions that undo goes back to?** Import `Pair / # _ # # / .B0 .@2 .s0 .`, open it and type `kr`. Edit it and type `f`, which says nothing. Press Enter and `u`. Now the small sister has followed you, where it was the big one. NOTES.md allows this, but README.md says that the editor tells you if your progress has changed.

## 2027-01-09, at 150a455
A second review of the same code. Two more bugs, which both need close timing, and neither loses progress. The code hasn't changed, so all of the above is still open.

### What I tried
I used the built game on a terminal, and looked where the first review didn't.
- SIGTERM, Ctrl-C and a closed terminal during a flip's search, in nests that have a shorter win once they're flipped. A solver written for this review found those among about 3,000 random nests that can be won.
- Ctrl-Z just after a key, and then `fg`, `kill`, `exit`, a closed terminal or an export.
- 120 sittings of 1,500 random keys, Ctrl and function keys included, with resizes. None crashed, and each came back with the same open nest and list.
- 5,000 saves with a byte or two changed, read by `--export`, with no crash. Saves from builds of 931624a and 191525e still open.
- An import that's killed in mid-save, or whose lock or sync fails, and a game that starts during an import.
- Odd values of XDG_STATE_HOME and HOME, odd options, and closed or full streams.
- Esc with an editing key right behind it, the editor on small screens, NO_COLOR, and scrolling and deleting in a full list.
- Checks with 8 sisters, which gave up within 1.3 seconds and 280 MB, and memory over 20 tips.

### Bugs, worst first
**4. Closing the terminal during a flip saves the wrong par.**
- Input: import `Cellar / = . .s2 .s2 . .B2 . / # . # .B0 . . | / . _ _ . # = _@0`, which has par 19, and win it by `khshhsjhhkfksllsjjfh`. Edit it, type `f`, and close the terminal or send SIGTERM while it searches, which takes 0.3 seconds here. Start again. Then press r and type `klslksfjsllsjjlhflkhh`, which wins in 18.
- Right: the nest is either not flipped, or flipped with par 18, as it is after Ctrl-C or if the search is left to finish. NOTES.md says that a flipped nest's par is its own shortest win, and that a search may give up only after 500,000 positions. This one needs about 230,000.
- Seen: the nest is flipped with par 19, and no warning. The old win is "a perfect 19 moves", while t at the start says "You can win in 18 moves from here." The new win gets "Every drop is safe, in 18 moves. It can be done in 19.", and the list doesn't call it perfect. Enter in the editor leaves the par at 19, but an import of the nest's export has par 18.

**5. After a quick Ctrl-Z, `--export` prints the nest without its last edit.**
- Input: import `Aq / .@0 .s1 . _`, start the game from a shell, and edit the nest. Type `n`, `Bee` and Enter, and then `f` and Ctrl-Z, each a tenth of a second after the last. Wait, and run `--export 14`.
- Right: `Bee / _ . .s1 .@0`. The ticket says that `--export` prints the nest as flipped, and NOTES.md that it works while a game is running.
- Seen: `Bee / .@0 .s1 . _`, with exit code 0 and no warning, a second and a half after Ctrl-Z. That happened in 4 tries of 4.

### For the owner to decide
**F. Should a game that starts during an import be able to save once the import is done?** It says "another game is open" and doesn't save, though no other game is open and the import has ended. NOTES.md has that rule only for a second game. With 45 own nests, it happened in 1 of 40 starts that came within 10 ms of an import.

**G. Should the picture show what a big sister is standing in, without color?** Import `Plug / .@0 |B4 .s1 / . . . / # _ _`, and the same with `.B4` and with `_B4`. With NO_COLOR set, the three pictures are the same, though the pars are 9, 14 and 7. So a player who is given the nest can't see that she plugs a shaft. README.md only says that the game looks best in color.

**H. Should a relative XDG_STATE_HOME be ignored, as the XDG standard asks?** Set it to `~/s`, with the tilde not expanded. The game makes a folder named `~` in the current folder, and saves there. So progress depends on where the game is started. README.md's words allow this.
