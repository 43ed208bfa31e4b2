# Carts Bound for the River

This is a capture game that you play against the computer in a terminal. You're both attendants on a parking lot that slopes down to a river. You push stray shopping carts together into trains, and bring them to the bay for their deposits before they roll into the water or your rival takes them from behind. Whoever collects more money wins.

## Running it
Build the game with `stet release`, and then start it in one of these ways:

```
out/main                          # a random lot, on the easy level
out/main --seed 3 --level hard    # the same lot each time, and a computer that looks further ahead
```

## A first turn
Run `out/main --seed 3`. The game prints its rules, and then the lot and a prompt. Here the player answers with `n grab w`, which walks north to cart P, grabs it and pushes it west into the back of J.

```
Round 1 of 16.  You $0, computer $0.  Carts: 16 loose, 0 returned, 0 lost.
+------------------------------------------------------+
|   .     .     .     .     .     .     .     O^    .  | @ you    & computer
|   .     .     .     .     .     .     C<    .     Gv |
|   .     J<    P<    .     .     .     .     .     .  |  A>   a stray cart
|   .     Fv   @Ev    .     .     .     &     .     Dv | (A>)  yours
|   .     .     .     .     B^    .     .     A^    M^ | [A>]  the computer's
|   .     L<    H^    .     .     N>    .     .     .  |
|   .     .     .     .     Kv    I<    .     .     .  | An arrow marks the
|   .     .     .     .     .     .     .     .     .  | rear cart. = and |
|   .     .     .     .     .     .     .     .     .  | are nested ahead.
|   .     .     .     .     .     .     .     .     .  |
|   .     .     .     .     .     .     .     .     .  |
|   .     .     .     .     .     .     .     .     .  |
~~~~~~~~~~~~~~~~~~~~~~~~~~\BAY/~~~~~~~~~~~~~~~~~~~~~~~~~
You're on foot. 5 moves left (n e s w g r uN p, or help):
n grab w

  P nests into J. The train is yours.
Round 1 of 16.  You $0, computer $0.  Carts: 16 loose, 0 returned, 0 lost.
+------------------------------------------------------+
|   .     .     .     .     .     .     .     O^    .  | @ you    & computer
|   .     .     .     .     .     .     C<    .     Gv |
|   .    (J=) @(P<)   .     .     .     .     .     .  |  A>   a stray cart
|   .     Fv    Ev    .     .     .     &     .     Dv | (A>)  yours
|   .     .     .     .     B^    .     .     A^    M^ | [A>]  the computer's
|   .     L<    H^    .     .     N>    .     .     .  |
|   .     .     .     .     Kv    I<    .     .     .  | An arrow marks the
|   .     .     .     .     .     .     .     .     .  | rear cart. = and |
|   .     .     .     .     .     .     .     .     .  | are nested ahead.
|   .     .     .     .     .     .     .     .     .  |
|   .     .     .     .     .     .     .     .     .  |
|   .     .     .     .     .     .     .     .     .  |
~~~~~~~~~~~~~~~~~~~~~~~~~~\BAY/~~~~~~~~~~~~~~~~~~~~~~~~~
You hold P-J, facing west, worth $3. 2 moves left (n e s w g r uN p, or help):
```

North is at the top, and the river and the bay are at the bottom. `@` is you, `&` is the computer and a dot is an empty square. Each cart has a letter. A train's rear cart has an arrow (`^`, `>`, `v` or `<`) for the way that it faces, and the carts ahead of it have `=` or `|`. Your trains are in round brackets, the computer's are in square ones, and strays have none. A train is named from its rear to its nose, as in P-J.

## How to play
Each round, you have five moves and then the computer has five. You can type one move on a line or several, as words or letters, so `n grab w` and `ngw` are the same.

| Type | What it does |
|-|-|
| `n`, `e`, `s`, `w` | On foot, you walk one square. With a train in hand, you push it the way it faces, pull it straight back or turn it to that side. |
| `grab`, `g` | You take hold of the rear cart on your square, if it's a stray or yours. |
| `release`, `r` | You let go, and the train stays yours. |
| `unhook 2`, `u2` | You take that many carts off the front of your train. You keep hold of the rest, and both parts are yours. |
| `pass`, `p` | Your turn ends early. |
| `hint`, `look`, `help`, `quit` | These suggest a turn, show the lot, print the rules and leave the game. They cost no move. |

- **Joining.** Push a train into the back of another that faces the same way, and they join. Whoever owns the rear cart owns the whole train, so this is also how you capture one.
- **Money.** A train pays its owner when it enters the bay nose first. Trains of 1, 2, 3, 4 and 5 carts pay $1, $3, $6, $10 and $15, and so on.
- **Turning.** A train swings around its rear cart. One of three carts needs 3 by 3 clear squares, and one of four needs 4 by 4.
- **Long trains.** A train of six or more has no room to turn in the bay's column. Unless it's built there, facing south, it's *too long*, and you have to unhook some carts to save it.
- **The slope.** After each round, every train that nobody holds rolls one square toward the river. So you can aim a train at the bay, release it and go for another, if you dare leave its back open.
- **Closing time.** After the computer's turn in round 16, the store closes. An attendant who still holds a train wheels it in from wherever it stands, for its usual worth, unless it's too long. Everything else rolls to the bottom.
- **The end.** The game is over when every cart is returned or afloat, which often happens before closing time.

## What's proved
Stet proves these for every position.
- Every cart is counted exactly once, as loose, returned or lost. Loose carts stay in the lot, and no two share a square.
- Carts join only nose to back and facing the same way, and the rear cart's owner gets the whole train. They keep their order, and part only where their attendant unhooks them.
- A move is accepted just when the rules allow it, and one that's refused changes nothing. Moves, the slope and closing time do just what the rules say, and never hang or crash.
- Only a returned train changes a score, and it pays its worth once, to its owner. A train that's too long is never returned unless it's first unhooked.
- After each line that you type, either the game is over or it's your turn and you have a move left. The game is over just when no cart is loose, which takes 16 rounds at most.
- In round 16, each side plays for the biggest *lead*, which is its own money less its rival's once the store has closed. The turn that's chosen for the computer is allowed, and no other would give it a bigger lead, on either level. The turn that's chosen for a hint is allowed too, and no other could make sure of a bigger lead, whatever the computer then does.

The exact rules are in src/rules.stet, and `stet prove --list-claims` lists the claims. The proofs trust what Stet's library says of its own functions.

## What's only tested
The proofs are about the game's state and the choice of moves in round 16. It isn't proved that the whole program never hangs or crashes, and these things are only tested:
- The options and your lines are read correctly, and a line with a refused move is taken back whole.
- All that's printed is right, and the moves that were chosen are the ones that the hint prints and the computer makes. The slope reports no join twice, and none that didn't happen.
- Before round 16, the computer attacks from the rear, releases trains that will roll home, splits those that are too long and doesn't go in circles. It plays these rounds by rules of thumb, so it can misjudge a position.
- Hard earns more than easy, whether they play each other or you only pass. If you only pass on lots 1000 to 1199, easy earns at least $3,800 in all.
- No reply takes over a second. The slowest position that's known takes about a quarter of a second.
- A train that isn't too long could be returned whole, if it had the lot to itself.
- A seed always deals the same sixteen strays.

As a check on the claims themselves, a hundred whole games are compared with a separate plain version of the rules, and hundreds of last turns with a plain search.

Two things are checked as the game runs. One is that it starts on your turn, with distinct carts on squares of their own and everything in the lot. The other is that each join that's announced is of one train right behind another.

## Working on it
`stet prove --thorough` proves the claims, and `stet test --thorough --scripts` runs the tests. slow/passing.py compares the levels on two hundred lots, and is run by hand. SPEC.md is the owner's brief, and NOTES.md has the rules that must always hold and the finer points of play.

| In src/ | What's there |
|-|-|
| grid, trains, lots, games | These carry out the moves, the slope and the rounds. |
| computer, endgame, choices | These choose the computer's moves and the hints. |
| main, sessions, commands, view | These read your lines and print the replies. |
| rules, proofs/ | The first states the rules for the claims, and the second has the proofs' longer steps. Neither is built into the game. |

A module's tests are beside it. Closing time, unhooking and long trains cut across the modules, so each has a test file of its own.
