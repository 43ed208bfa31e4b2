# Carts Bound for the River

A capture game on a sloping parking lot, played against the computer in a terminal. Nest stray shopping carts into trains and bring them to the bay for their deposits, before they roll into the river or your rival takes them from behind.

## Running it
Build it with `stet release`, and then:

    out/main                          # a random lot
    out/main --seed 3 --level hard    # the same lot each time, and a computer that weighs your replies

The game begins by printing its rules. On lot 3, typing `n grab w` walks north to cart P, grabs it and pushes it into the back of J:

    |   .     J<    P<    .           |   .    (J=) @(P<)   .
    |   .     Fv   @Ev    .    -->    |   .     Fv    Ev    .

## The rules
- A turn has five moves, typed as words or letters: `n`, `e`, `s`, `w`, `grab` and `release`. `pass` ends it early. There are also `hint`, `look`, `help` and `quit`.
- On foot, a direction walks one square. With a train in hand, it pushes, pulls back or turns the train.
- Push a train into the back of another that faces the same way, and they join. Whoever owns the rear cart owns them all.
- Trains of 1, 2, 3, 4 and 5 carts pay $1, $3, $6, $10 and $15, and so on, when they enter the bay nose first. A train of three needs 3 by 3 clear squares to turn, and one of four needs 4 by 4.
- After each round, every train that nobody holds rolls one square toward the river. A train that you've released is still yours, so you can aim it at the bay and go for another, if you dare leave its back open.
- The game ends when every cart is returned or afloat, and the most money wins. After round 16 the store closes, and whatever is left rolls to the bottom.

## Where the computer plays badly
A train of six or more has no room to turn in the bay's column, so it can only be returned if it's built there, facing south. The computer doesn't know that, on either level. It sometimes builds one elsewhere, stands holding it until closing time, and earns nothing for it. Against a player who only passes, it ends with $0 that way on 3 of the first 100 lots: 59, 81 and 87. It can also get stuck with a train of five that's too near the bank to swing south, as it does on easy on lot 163.

## What's proved
- Every cart is counted exactly once, as loose, returned or lost.
- Trains join only nose to back and facing the same way. A join keeps the carts in order, and gives the train to the rear cart's owner.
- A move leaves a train alone unless the mover owns its rear cart, grabs it as a stray or joins it from behind. No move changes the rival's money.
- Loose carts stay inside the lot, and no two trains share a square.
- A move that's refused changes nothing, and one that's made uses up a move. Each turn that ends either finishes the game or brings closing time nearer, and the game is over just when every cart is returned or lost.

## What's only tested
- Which moves are allowed, the room to turn, rolling, and who is paid how much. A hundred whole games are compared, move by move, with a separate plain version of the rules.
- That the computer attacks from the rear, releases trains that will roll home, and earns more on hard than on easy.
- Reading commands, taking back a whole line, and all that's printed. A script plays twenty games against the built program.

That the carts are dealt with distinct letters on squares of their own is checked at the start of each game.
