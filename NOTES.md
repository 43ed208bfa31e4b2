# Notes

## Open questions about the spec
None.

## Rules that must always hold
1. Every cart is counted exactly once, as loose, returned or lost.
2. Carts join only when one goes nose first into the back of another that faces the same way, and they keep their order.
3. Only the owner of a train's rear cart can move it, and only that owner is paid for it.
4. No two carts share a square, and a train turns only where it has room.
5. After each round, every unattended train rolls downhill unless something is in its way. A held train stays put, until closing time.
6. A move that's refused changes nothing, and the computer plays by the same rules as I do.
7. The game always ends, and it ends just when every cart is returned or afloat.
8. An attendant holds one train at most, and stands on its rear cart.
9. A move is made for whoever has the turn, and uses up just one of their moves.
10. The game calls a train too long just when no moves could return it without unhooking, even with the lot to itself.
11. No picture shows a round that's never begun.
12. Unhooking moves no cart and changes no score. The rear part followed by the front part is the old train, in order, and both belong to whoever unhooked.
13. Nested carts part only when the attendant who holds them unhooks, and only at that place.
14. A train that's too long is never returned unless it's first unhooked.
15. Closing time treats both attendants alike.
16. A train that's wheeled in is counted once and paid once, to the attendant who held it.
17. No other last turn would have given the computer a bigger lead, on either level.
18. If I follow the hint in round 16, no other turn could have made sure of a bigger lead.
19. No reply takes over a second.

## Other rules that a player would notice
- The lot is 9 squares wide and 12 deep, with the bay below its middle column. Sixteen carts start in the top seven rows, facing any way.
- You always move first, and the carts roll after the computer's turn.
- Attendants block nothing, and may share a square with a cart or each other. One whose train is captured stays where they stood, empty-handed.
- A train that you release stays yours. It pays you if it rolls home, and your rival can only take it from behind.
- A stray at the rear makes the train nobody's, and either attendant may grab it.
- A join takes one move, and neither train changes its place.
- A train is *too long* if it has six carts or more, and isn't both facing south and in the bay's column. It's legal to build one. While you hold one, the prompt says `too long to turn into the bay` in place of its worth. Any other train has its worth there, even one that's hemmed in.
- Each join that leaves a train too long is followed at once by a warning, which names the whole train as that join left it. That goes for your joins, the computer's and the slope's, whoever owns the train, and even if it was too long already.
- `unhook N` takes one move. You keep hold of the rear part, and the front N carts are yours as if you had released them, whoever had them before. The two are then ordinary trains, which rejoin only by a push or the slope.
- Unhooking is refused on foot, and if either part would have no cart. It's announced like a join, and then each part that's too long gets the warning, the rear part first.
- N is one or two digits. It's typed as `unhook 2`, `u 2` or `u2`, and printed as `unhook 2`. The word `unhook` or `u` with no such number after it is asked for one, and nothing on its line is played.
- Only the form `u2` runs together with other letters. Any other word with a `u` is an unknown command, such as `up`, `eu`, `u123` or `unhook2`.
- Before round 16, the computer and the hints split a train only if it's too long, or hemmed in near the bank, and at most once in a turn. They bring home what they can, may make such a join on purpose, and don't waste turns unhooking and rejoining the same carts.
- Hard earns more than easy, both when they play each other and when you only pass. If you only pass on lots 1000 to 1199, easy earns at least $3,800 in all.
- Pulling a train backward joins nothing, and nor does a train that rolls backward or sideways. It just stops.
- A train that rests on a held one doesn't roll, and nor does anything that rests on it.
- A train goes over the bank all in one piece. It's lost unless it faces south in the bay's column. Nobody can push or pull one into the river.
- A stray that rolls into the bay counts as returned, and pays nobody.
- A word made only of move letters, such as `new`, is read as moves.
- If any move on a line is refused, the whole line is taken back, and prints no joins or warnings. Moves after the one that ends the game are ignored.
- A turn ends by itself after its fifth move. An empty line shows the lot again.
- The store closes once the computer's turn in round 16 is over. A train that an attendant then holds is *wheeled in*, unless it's too long: it's returned for its usual worth, wherever it stands, whichever way it faces and whatever is in its way. The attendant stays on the same square. A released train gets no such help.
- Right after the closing line, your train is announced and then the computer's, each like any other return. Then all that's left rolls into the bay or the river, including a held train that's too long. Nothing joins at closing time.
- In round 16, each side plays for the biggest *lead*, which is its own money less its rival's once the store has closed. The hint goes by the lead that you can be sure of, whatever the computer then does, with the moves that you have left. Every turn that the rules allow counts, however it unhooks. Where several are equally good, any will do.
- However a game ends, its last picture has the number of the round in which it ended. A roll belongs to the round that it follows.
- Equal money is a tie. Quitting, or the end of the input, leaves the game unfinished and exits with 0.
