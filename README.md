# Carts Bound for the River

A capture game on a sloping parking lot, played against the computer in a terminal. Nest stray shopping carts into trains and bring them to the bay for their deposits, before they roll into the river or your rival takes them from behind.

## Running it
Build it with `stet release`, and then:

    out/main                          # a random lot
    out/main --seed 3 --level hard    # the same lot each time, and a computer that looks further ahead

The game begins by printing its rules. On lot 3, typing `n grab w` walks north to cart P, grabs it and pushes it into the back of J:

    |   .     J<    P<    .           |   .    (J=) @(P<)   .
    |   .     Fv   @Ev    .    -->    |   .     Fv    Ev    .

## The rules
- A turn has five moves, typed as words or letters: `n`, `e`, `s`, `w`, `grab`, `release` and `unhook N`. `pass` ends it early. There are also `hint`, `look`, `help` and `quit`.
- On foot, a direction walks one square. With a train in hand, it pushes, pulls back or turns the train.
- Push a train into the back of another that faces the same way, and they join. Whoever owns the rear cart owns them all.
- `unhook 2`, or `u2`, takes the front two carts off the train in your hand. Nothing moves: you keep hold of the rear part, and the front part is yours as if you had released it.
- Trains of 1, 2, 3, 4 and 5 carts pay $1, $3, $6, $10 and $15, and so on, when they enter the bay nose first. A train of three needs 3 by 3 clear squares to turn, and one of four needs 4 by 4. One of six or more has no room to turn in the bay's column, so it can only be returned if it's built there, facing south. Built any other way, it's *too long*, and the game says so after each join or unhooking, and in your prompt. Unhooking is the way to save it.
- After each round, every train that nobody holds rolls one square toward the river. A train that you've released is still yours, so you can aim it at the bay and go for another, if you dare leave its back open.
- The game ends when every cart is returned or afloat, and the most money wins. After round 16 the store closes.
- At closing time, an attendant who still holds a train wheels it in, and collects its usual worth. It doesn't matter where it stands, which way it faces or what's in its way, but one that's too long still has to be unhooked first. What counts is who holds it after the computer's last turn, so guard its back. Whatever is left, including a train that you've released, rolls to the bottom.
- In round 16, the computer and the hint weigh every turn that the rules allow, on either level. Each side plays for the biggest *lead*, which is its own money less its rival's once the store has closed.

## What's proved
These hold in every position. src/rules.stet states the rules of a move, of the slope and of closing time, apart from the code that carries them out.
- **The carts.** Every cart is counted exactly once, as loose, returned or lost. Loose carts stay inside the lot, and no two share a square. Nested carts part only when the attendant who holds them unhooks, and only at that place.
- **Joins.** Trains join only nose to back and facing the same way, and the whole train goes to the rear cart's owner.
- **Unhooking.** It's accepted just when you hold a train and each part would have a cart. It moves no cart and changes no score. The rear part followed by the front part is the old train, in order, and both belong to whoever unhooked, who still holds the rear one.
- **The attendants.** They stay in the lot. Each holds one train at most, and stands on its rear cart.
- **Moves.** A move is accepted just when the rules allow it, which includes the room to turn, and does just what they say. It's made for whoever has the turn, and uses up one of their five. One that's refused changes nothing. A move never shifts the rival, and leaves a train alone unless the mover owns its rear cart, grabs it as a stray or joins it from behind.
- **The slope.** The carts roll after the computer's turn, and at no other time. In rounds 1 to 15, a held train stays put, and stays held unless another rolls into its back. Every other train rolls one square or over the bank, unless it's blocked by a cart right below it that doesn't roll. A blocked train joins the train ahead if both face south. Nothing else moves or changes hands.
- **Money.** A train of n carts pays 1 + 2 + … + n dollars when it enters the bay nose first or is wheeled in, and only to its rear cart's owner. Nothing else changes a score, and the leader is whoever has more.
- **Long trains.** A train is too long just when it has six carts or more, and isn't both facing south and in the bay's column. Only unhooking can save it. Whatever else happens, it stays too long until it's lost in the river, even if it's held at closing time.
- **Closing time.** The store closes after the computer's turn in round 16, and no sooner. Each held train that isn't too long is then returned, yours first, and pays the attendant who held it, once. One rule pays both attendants, and neither moves. After that, every other train goes into the bay if it faces south in the bay's column, and otherwise into the river. None joins another.
- **The last round.** The computer's turn in round 16 is one that the rules allow, and no other would give it a bigger lead, on either level. The moves chosen for a hint in round 16 are allowed too, and fit in the moves that you have left. No others could make sure of a bigger lead, whatever the computer then does. src/endgame.stet states both.
- **The end.** The game is over just when every cart is returned or lost, and that takes 16 rounds at most. A new round begins only if a cart is still loose, so a finished game keeps the number of the round in which it ended.
- **No crash in the rules.** Carrying out a move, a roll or closing time never hangs or crashes.
- **Your turn.** After each line that you type, either the game is over, or it's your turn and you have a move left.

The proofs cover the game's state, its list of what happened and the choice of moves in round 16. Reading your line, choosing the computer's moves and hints before then, and printing the result are only tested, so it isn't proved that the program as a whole never hangs or crashes. The proofs trust what Stet's library says of its own functions.

## What's only tested
- The computer's choices before round 16: that it attacks from the rear, releases trains that will roll home, splits a train that's too long and brings some of it home, and doesn't unhook the same carts twice. Hard earns more than easy, whether they play each other or you only pass, and easy then earns at least $3,800 on lots 1000 to 1199. slow/passing.py compares the levels on all of those lots. Until round 16 it plays by rules of thumb, so it can still misjudge a position. It changes the game only by the proved moves, but its search isn't proved to finish.
- That no reply takes over a second. The search in round 16 is never cut short, and no position is known that needs it to be. The slowest that a hunt through made-up lots could find takes about a quarter of a second, and test/last_round.stet times it.
- That the moves chosen in round 16 are the ones that the hint prints and the computer makes.
- The options, reading commands, hints, and taking back a whole line. Ten whole sessions are replayed line by line, to check that your moves and the computer's are made as they're given, and that all that happens is announced.
- All that's printed, including the scores, the counts, the round's number, the warnings, and who gains or loses a train. A script plays twenty-two games against the built program, and gives each reply a second.
- That a train which isn't too long could be returned whole, if it had the lot to itself. Every train that fits in the lot is tried, and its prompt is compared with a search of the game's own moves.
- That the slope never reports a join twice, or one that didn't happen.
- That a seed always deals the same sixteen strays.

As a check on the claims themselves, a hundred whole games are compared, move by move, with a separate plain version of the rules. The hint and the computer's last turn are compared with a plain search of every turn, in hundreds of positions.

## What's checked as it runs
At the start of each game: that the carts have distinct letters and squares of their own, that they and the attendants are in the lot, and that it's your turn. As a join is announced: that one of its trains was right behind the other.
