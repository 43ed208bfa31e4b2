# Notes

## Open questions about the spec
SPEC.md is a short brief, so the size of the lot, the moves and the prices are decided here. These are the readings that the owner might want otherwise.
- **Does a train stay yours after you release it?** Yes. The rear cart is still yours, so the train pays you if it rolls home, and your rival can only take it from behind.
- **Who controls a train when a stray cart rolls into its back?** Nobody, since nobody owns the rear cart. Either attendant may grab it.
- **What if an attendant holds a train forever?** The brief's ending would never come. So the store closes after a fixed round, both attendants let go, and what's left rolls into the bay or the river.
- **Should a train of six or more be able to reach the bay?** The brief says that a longer train is worth more. Here one can't turn in the bay's column, so it pays only if it's built there, facing south. The game lets you build one elsewhere, and the prompt still gives its worth. The alternatives are a wider lot, or a warning in the game.
- **Should an ordinary word be read as moves?** It is, if all its letters are moves, so `new` and `see` each spend three. The alternative is to need spaces between moves.

## Rules that must always hold
1. Every cart is counted exactly once, as loose, returned or lost.
2. Carts join only when one goes nose first into the back of another that faces the same way, and they keep their order.
3. Only the owner of a train's rear cart can move it, and only that owner is paid for it.
4. No two carts share a square, and a train turns only where it has room.
5. After each round, every unattended train rolls downhill unless something is in its way. A held train stays put.
6. A move that's refused changes nothing, and the computer plays by the same rules as I do.
7. The game always ends, and it ends just when every cart is returned or afloat.
8. An attendant holds one train at most, and stands on its rear cart.
9. A move is made for whoever has the turn, and uses up just one of their moves.

## Other rules that a player would notice
- The lot is 9 squares wide and 12 deep, with the bay below its middle column. Sixteen carts start in the top seven rows, facing any way.
- You always move first, and the carts roll after the computer's turn.
- Attendants block nothing, and may share a square with a cart or each other. One whose train is captured stays where they stood, empty-handed.
- A join takes one move, and neither train changes its place.
- Pulling a train backward joins nothing, and nor does a train that rolls backward or sideways. It just stops.
- A train that rests on a held one doesn't roll, and nor does anything that rests on it.
- A train goes over the bank all in one piece. It's lost unless it faces south in the bay's column. Nobody can push or pull one into the river.
- A stray that rolls into the bay counts as returned, and pays nobody.
- If any move on a line is refused, the whole line is taken back. Moves after the one that ends the game are ignored.
- A turn ends by itself after its fifth move. An empty line shows the lot again.
- If a roll ends the game early, the last picture has the number of the round that would have come next.
- Equal money is a tie. Quitting, or the end of the input, leaves the game unfinished and exits with 0.
