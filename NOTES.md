# Notes

## Open questions about the spec
- **What does plugging a shaft do?** Here the nest is seen from the side. An ant who carries nectar slides down a shaft, but a full sister wedges in it, and others can then cross on top of her.
- **What if a transfer would swell the receiver past her space?** It can't stop early, and she can't outgrow the space, so the whole transfer is refused.
- **How much does an ant hold?** A small sister holds 2 drops, a big one 4, and you 3. "Half-full" is anything between empty and full. You can still walk when you're full.
- **When is a nest won?** When every drop is in a sister who is in a deep store. What you carry doesn't count.
- **Should wins outlast the program?** Here nothing is saved to disk, and q quits at once, so one stray key loses every position and best win. The game could save them, or ask first.
- **Should a small screen let you look around?** Here the nest only scrolls with you, so a store can be out of sight until you walk toward it. All of every nest fits at 80 by 24.

## Rules that must always hold
1. No drop is ever made or lost.
2. A transfer goes on until the giver is empty or the receiver is full.
3. No ant is ever in a space too small for her, or in the same place as another.
4. Empty sisters follow me, half-full ones can be pushed, and full ones never budge, so they plug a shaft.
5. A move that's refused changes nothing, and I can take back any other.
6. Every nest can be won, in the number of moves that it shows as par.

## Other rules
- If several empty sisters could follow, the one straight behind does, and otherwise the one above, below, left or right, in that order. Nobody follows when you trade places.
- Only one sister is pushed at a time, and any ant behind her blocks the push, even an empty one.
- A slide ends on a laden ant, above earth or a space that's too small, or in the first space below the shaft. It goes past an empty ant, who moves up a cell.
- A laden ant can't step up into a shaft, or be pushed up into one. She can step up out of its top, and nectar can be passed up one from mouth to mouth.
- Each step, sip and feed counts as one move. A restart can be undone. A nest that's won takes no more moves until it's undone or restarted.
- Every nest is open from the start, and keeps its position and best win until you quit.
- s and f ask which sister if nectar could pass on several sides. A side counts even if that transfer would be refused for outgrowing a space.
- If nectar can't pass on any side, the reason that s or f gives is true of every sister beside you.
- Esc and a key right behind it are two keys. A terminal sends Alt and a letter in the same way, so that counts as Esc and the letter.
- A tip or a question goes when a nest is opened.
- The ending is shown once every nest has been won, in any order. A win still counts after an undo or a restart.
