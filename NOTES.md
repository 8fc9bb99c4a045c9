# Notes

## Open questions about the spec
- **Who takes a direct order?** A porter acts only on their habit, so an order can't go to one. Orders go to the housekeeper, who isn't a porter.
- **May a porter carry something out of their area?** Yes, by one flight of stairs. The habit has to be set off inside the area, and the thing is put down wherever the stairs end.
- **Does every strike of the bell by a porter bring another?** No: one porter arrives in the morning, however often it was struck. The spec speaks only of the player's rings. The alternatives are one for each strike, which lets the staff grow exponentially, or none, so that nobody joins the payroll unasked.
- **Can a porter have floors that aren't next to each other?** No, an area is one unbroken range. So `assign hoist 1 3` means `1-3`, as its reply shows, and includes the second floor. The alternatives are to allow any set of floors, or to refuse that line.
- **Does the game end?** The spec gives no ending, and porters stay forever. So play goes on until the player quits, with a review each week to aim at. Nothing is saved.

## Rules that must always hold
1. Each time I ring the bell, one new porter comes. No porter ever leaves or changes habit.
2. A porter acts only on their own shift, when their habit is set off inside their area, and does only what the habit says.
3. A habit is unbreakable: a shift doesn't end while a porter on it has both an action left and something to use it on.
4. No porter takes more than four actions in a shift, so every night ends, even with circular chores.
5. Every thing is in exactly one place, and its trace leads there with no gaps, naming who did each step.
6. A guest pays for the needs that were met, however that came about, and for no others.
7. I get three direct orders a day, and a command that's refused costs me nothing.

## Other rules that a player would notice
The game's `rules` page gives the rest.
- Hoist, Buffle and Drizzle always come first, and the other ten habits in an order set by the seed. After that come cousins, such as Hoist-2, without limit.
- A new porter starts on all floors in the evening. Every porter always has one shift and one unbroken range of floors, so nobody can be sent off duty.
- Nothing is carried up from the attic or down from the cellar, and such a thing doesn't set a carrier off.
- The player can ring the desk bell wherever it is.
- Locking, unlocking and the weather count as changes that draw a porter. Among things that have never been touched, a porter starts from the lowest floor.
- The night log has a paragraph for each thing, in the order of their first chores. "That sets off" means that the thing was no work for that porter until the step before.
- Four guests call each day, and all twenty call once in days 1 to 5, once in days 6 to 10, and so on. Turning one away is free. A booking can't be changed.
- A guest who returns for lost property finds it where and as it is. Otherwise a belonging always arrives in the same condition.
- A locked thing is out of every porter's reach until the morning, or until it's carried, and still counts for the guests on its floor. Carrying it to the floor that it's on just lets it out.
- The housekeeper's orders aren't chores, so they count toward no guest's need for bustle, quiet or handling.
- An order that would change nothing is refused. Unused orders aren't carried over.
- The till starts at 30 crowns and may go below zero, with no penalty. A week earns one star for breaking even, and another for each 50 crowns of profit, up to five.
- A line starts with its command. Beside the command's operands, small words such as "the" and the rest of a full name are skipped. Any other extra word gets the line refused, except after `help`.
- The game ends at `quit` or the end of its input. The same seed and lines always give the same game.
