# Notes

## Rules that must always hold
1. Every cart is counted exactly once, as loose, returned or lost.
2. Carts join only when one goes nose first into the back of another that faces the same way, and they keep their order. They part only where the attendant who holds them unhooks. That moves no cart and changes no score, and both parts belong to whoever unhooked.
3. Only the owner of a train's rear cart can move it. Only that owner is paid for it, and only once, even if it's wheeled in. Closing time treats both attendants alike.
4. No two carts share a square, and a train turns only where it has room.
5. An attendant holds one train at most, and stands on its rear cart.
6. A move is made for whoever has the turn, and uses up just one of their moves. One that's refused changes nothing, and the computer plays by the same rules as you do.
7. After each round, every unattended train rolls downhill unless something is in its way. A held train stays put, until closing time.
8. The game calls a train too long just when no moves could return it without unhooking, even with the lot to itself. Such a train is never returned unless it's first unhooked, even at closing time.
9. The game always ends, and it ends just when every cart is returned or afloat. Its last picture has the round in which it ended, counting a roll as part of the round that it follows. No picture shows a round that's never begun.
10. In round 16, no other turn would give the computer a bigger lead, on either level, and none could make sure of a bigger lead than the hint.
11. No reply takes over a second.

## Other rules that a player would notice
- The lot is 9 squares wide and 12 deep, with the bay below its middle column. Sixteen carts start in the top seven rows, facing any way.
- Attendants block nothing, and may share a square with a cart or each other. One whose train is captured or wheeled in stays where they stood, empty-handed.
- A stray at the rear makes the train nobody's, and either attendant may grab it. If it rolls into the bay, it counts as returned and pays nobody.
- A join takes one move, and neither train changes its place.
- A train that faces south and rolls into the back of another joins it. Pulling a train backward joins nothing, and nor does a train that rolls backward or sideways. It just stops.
- A train that rests on a held one doesn't roll, and nor does anything that rests on it.
- A train goes over the bank all in one piece. It's lost unless it faces south in the bay's column. Nobody can push or pull one into the river.
- While you hold a train that's too long, the prompt says `too long to turn into the bay` in place of its worth. Any other train has its worth there, even one that's hemmed in.
- Each join or unhooking is followed at once by a warning for each train that it leaves too long, the rear one first. The warning names the whole train as it then stands, whoever owns it, and even if it was too long already. The slope's joins get one too.
- Unhooking takes one move, and is refused on foot or if either part would have no cart. The two parts rejoin only by a push or the slope.
- The count for unhooking is one or two digits. It's typed as `unhook 2`, `u 2` or `u2`, and printed as `unhook 2`. The word `unhook` or `u` with no such number after it is asked for one, and nothing on its line is played.
- A word made only of move letters, such as `new`, is read as moves. Only the form `u2` runs together with other letters, so `up`, `eu`, `u123` and `unhook2` are unknown commands.
- If any move on a line is refused, the whole line is taken back, and prints no joins or warnings. Moves after the one that ends the game are ignored.
- A turn ends by itself after its fifth move. An empty line shows the lot again.
- Before round 16, the computer and the hints split a train only if it's too long, or hemmed in near the bank, and at most once in a turn. They bring home what they can, may make such a join on purpose, and don't waste turns unhooking and rejoining the same carts.
- At closing time, your train is announced right after the closing line and then the computer's, each like any other return. Then all that's left rolls into the bay or the river, and nothing joins.
- The hint in round 16 goes by the lead that you can be sure of, whatever the computer then does, with the moves that you have left. Where several turns are equally good, any will do.
- Equal money is a tie. Quitting, or the end of the input, leaves the game unfinished and exits with 0.
