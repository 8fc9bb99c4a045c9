# Notes

## Open questions about the spec
None.

## Rules that must always hold
1. Each time I ring the bell, one new porter comes. No porter ever leaves or changes habit.
2. A porter acts only on their own shift, when their habit is set off inside their area, and does only what the habit says.
3. A habit is unbreakable: a shift doesn't end while a porter on it has both an action left and something to use it on.
4. No porter takes more than four actions in a shift, so every night ends, even with circular chores.
5. Every thing is in exactly one place, and its trace leads there with no gaps, naming who did each step.
6. A guest pays for the needs that were met, however that came about, and for no others.
7. I get three direct orders a day, and no more than three of a day's orders ever stand. A command that's refused costs me nothing.
8. After `undo`, the game goes on exactly as if I had never typed the line that it took back. No past night or morning changes.
9. A foretelling changes nothing, and comes true in every part if I go straight to bed.
10. However I book, move, cancel and undo, a guest has one room at most, and a floor has two guests at most.
11. A cancelled guest has no room, bill or breakfast, unless I book them again or undo.
12. A cancellation changes no other guest's room, no porter's post and no other thing.
13. Undoing a cancellation leaves the game exactly as it was before it.
14. A line that speaks of a shift and doesn't name one changes nothing.
15. Whatever leaves the hotel in the morning either belongs to one of that night's guests or is named once in the news. Nothing that stays is said to be sent on.
16. Whenever a command changes how many orders I have left, its reply gives the new number.

## Other rules that a player would notice
The game's `rules` page gives the rest.
- Hoist, Buffle and Drizzle always come first, and the other ten habits in an order set by the seed. After that come cousins, such as Hoist-2, without limit.
- A new porter starts on all floors in the evening. Every porter always has one shift and one unbroken range of floors, so nobody can be sent off duty. `assign hoist 1 3` means floors 1 to 3.
- A porter may carry a thing out of their area, by one flight of stairs.
- Nothing is carried up from the attic or down from the cellar, and such a thing doesn't set a carrier off.
- The player can ring the desk bell wherever it is. If porters strike it, one porter arrives in the morning, however often it was struck.
- Locking, unlocking and the weather count as changes that draw a porter. Among things that have never been touched, a porter starts from the lowest floor.
- The night log has a paragraph for each thing, in the order of their first chores. "That sets off" means that the thing was no work for that porter until the step before.
- Four guests call each day, and all twenty call once in days 1 to 5, once in days 6 to 10, and so on. Turning one away is free.
- `move` gives one of tonight's guests another room, for free. They keep their place in lists and bills, and their belonging stays where it is. It's refused if they have no room, then if they're on that floor already, and then if it has no free room.
- `cancel` is free, even with no orders left, and is refused if the guest has no room. They wait at the desk again, in their old place among the day's callers. The other guests keep their order, and the other things draw the porters in the same order as before.
- A belonging that a cancelled guest brought today goes back out. Its trace loses that arrival and any orders for it since, and those orders are returned. The reply then says how many, and how many are left. If none comes back, it's one line. Lost property from an earlier stay remains where it is, and today's orders for it stand.
- Accepting a cancelled guest is a new booking. They come last in lists and bills, and a belonging that went out is newly brought in.
- A guest who returns for lost property finds it where and as it is. Otherwise a belonging always arrives in the same condition.
- The morning's news has a "sent on" line for each belonging that goes home when its owner had no room that night, even if it was locked up or the booking was cancelled. These come after the "leaves without" lines and before the leaks, warmth and dust, in the order that the map lists things on a floor.
- A locked thing is out of every porter's reach until the morning, or until it's carried, and still counts for the guests on its floor. Carrying it to the floor that it's on just lets it out.
- Direct orders go to the housekeeper, who isn't a porter. They aren't chores, so they count toward no guest's need for bustle, quiet or handling.
- An order that would change nothing is refused. Unused orders aren't carried over.
- Foretelling is free, even with no orders left. `foretell` ends with breakfast's "Takings" line.
- `foretell THING` is refused if the thing is out of the hotel. Otherwise it gives the thing's paragraph of tonight's log, and its state after the dawn shift, before the morning changes it.
- It then lists, in hiring order, each porter whom that state would set off, floors and shift aside, with the first reason that applies: they don't cover the floor, the thing's last chore is in a later shift, or they run out of actions. The things that those are spent on are named once each, in the order that the porter first handles them.
- `undo` takes back today's latest assignment, booking, move, cancellation or order that still stands, even an assignment that changed nothing. It passes over rings, pages, foretellings and refused lines. A line that was refused stays refused, even once what stood in its way is taken back.
- The till starts at 30 crowns and may go below zero, with no penalty. A week earns one star for breaking even, and another for each 50 crowns of profit, up to five.
- A line starts with its command. Beside the command's operands, small words such as "the" and the rest of a full name are skipped. Any other extra word gets the line refused, except after `help`.
- An assignment that has the word "shift" and none of evening, midnight and dawn is refused with "Which shift?", whatever else is wrong with it. If it names one, "shift" is skipped. After any other command, it's an extra word.
- A "Write it like this" refusal describes its command in the same words as `help`.
- The game ends at `quit` or the end of its input, and not at five stars. Nothing is saved. The same seed and lines always give the same game.
