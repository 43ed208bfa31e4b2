# Notes

## Open questions about the spec
SPEC.md is a short brief, so the size of the lot, the moves and the prices are decided here. These are the readings that the owner might want otherwise.
- **Does a train stay yours after you release it?** Yes. The rear cart is still yours, so the train pays you if it rolls home, and your rival can only take it from behind.
- **Who controls a train when a stray cart rolls into its back?** Nobody, since nobody owns the rear cart. Either attendant may grab it.
- **What if an attendant holds a train forever?** The brief's ending would never come. So the store closes after a fixed round, both attendants let go, and what's left rolls into the bay or the river.

## Rules that must always hold
1. Every cart is counted exactly once, as loose, returned or lost.
2. Carts join only when one goes nose first into the back of another that faces the same way, and they keep their order.
3. Only the owner of a train's rear cart can move it, and only that owner is paid for it.
4. No two carts share a square, and a train turns only where it has room.
5. After each round, every unattended train rolls downhill unless something is in its way. A held train stays put.
6. A move that's refused changes nothing, and the computer plays by the same rules as I do.
7. The game always ends, and it ends just when every cart is returned or afloat.
