# Carts Bound for the River

A capture game on a sloping parking lot, for the terminal. SPEC.md has the brief, and NOTES.md the rules that must always hold.
