# Notes

## Open questions about the spec
- **Who takes a direct order?** A porter acts only on their habit, so an order can't go to one. Orders go to the housekeeper, who isn't a porter.
- **May a porter carry something out of their area?** Yes, by one flight of stairs. The habit has to be set off inside the area, and the thing is put down wherever the stairs end.
- **Does the game end?** The spec gives no ending, and porters stay forever. So play goes on until the player quits, with a review each week to aim at. Nothing is saved.

## Rules that must always hold
1. Every ring of the bell brings one new porter. No porter ever leaves or changes habit.
2. A porter acts only on their own shift, when their habit is set off inside their area, and does only what the habit says.
3. A habit is unbreakable: a shift doesn't end while a porter on it has both an action left and something to use it on.
4. No porter takes more than four actions in a shift, so every night ends, even with circular chores.
5. Every thing is in exactly one place, and its trace leads there with no gaps, naming who did each step.
6. A guest pays for the needs that were met, however that came about, and for no others.
7. I get three direct orders a day, and a command that's refused costs me nothing.
