# The Living Pantry

A pushing puzzle for the terminal, in which the crates are your sisters. The dry season is coming to a honeypot ant nest, and every drop of nectar has to end up in a sister who is in a deep store. There are 13 nests, and the first seven teach a rule each.

    stet build
    tmp/main

It looks best in color at 80 by 24 or larger. On a smaller screen the nest scrolls.

## How to play
You are `@`. The label `1/4` means that an ant holds 1 drop and has room for 4.

- **Empty sisters follow you,** half-full ones can be pushed, and full ones are stuck.
- **Nectar flows** until the giver is empty or the receiver is full.
- **Bellies need room,** yours included. A crack (`0`) fits only an empty ant, and a tunnel (`≤2`) one with up to 2 drops.
- **In a shaft** (`↓`), an empty ant climbs and a laden one slides down. A full sister plugs it, so that others can cross on her back.

| Key | What it does |
|-|-|
| Arrows, or h j k l | Walk, push, or trade places with an empty sister |
| s, f | Sip from or feed the sister beside you. If several could be meant, an arrow chooses |
| u or Backspace, r | Undo, restart |
| t | Name the next move of a shortest win, or say that the nest is lost |
| Enter | Go on to the next nest, after a win |
| n, ?, q | List the nests, show the rules, quit |

## What's proved
- No move, undo or restart changes the total number of drops.
- A sip or feed with a sister beside you goes on until the giver is empty or the receiver is full, and changes nobody else's drops. It's refused only if nothing would flow, or the receiver would outgrow her space. Walking changes nobody's drops.
- No ant is ever in the earth, in a space too small for her, or in the same place as another.
- A sister who is full at the end of a move hasn't budged, even in a shaft.
- A move that's refused leaves the position, the count of moves and the undo history as they were.

## What's checked at run time
Each nest's solution is replayed when the game starts, and the solution behind a tip is replayed before it's shown.

## What's only tested
- Which steps are allowed, pushing, following, sliding and what a plug holds up. These are also compared with a separate model, on random nests.
- What counts as a win, that each par is the shortest win, and that a tip is right to call a nest lost.
- That undo restores the earlier position, and the keys and the screen. A test wins every nest from the keyboard.

## The code
| In src/ | What it has |
|-|-|
| burrow, ant, nest | The spaces, the ants and the rules |
| rules, lemmas | The rules again, as the claims state them, and help for their proofs |
| layout, puzzle, nests | The notation for a nest, the check of its solution, and the supplied nests |
| solver | The search behind tips |
| attempt, app | Undo, scores and what the player is doing |
| view, picture, wording, main | The keys, the screen and the terminal |
