# Notes

## Rules that must always hold
1. Each time I ring the bell, one new porter comes. No porter ever leaves or changes habit.
2. A porter acts only on their own shift, when their habit is set off inside their area, and does only what the habit says.
3. A porter has four actions in a shift, so every night ends, even with circular chores. A habit is unbreakable: a shift doesn't end while a porter on it has both an action left and something to use it on.
4. Every thing is in exactly one place, and its trace leads there with no gaps, naming who did each step. No past night or morning changes.
5. A guest pays for the needs that were met, however that came about, and for no others.
6. I get three direct orders a day, and no more than three of a day's orders ever stand. Whenever a command changes how many I have left, its reply gives the new number.
7. A command that's refused costs me nothing. A line that speaks of a shift and doesn't name one changes nothing.
8. After `undo`, the game goes on exactly as if I had never typed the line that it took back, even a cancellation.
9. A foretelling changes nothing, and comes true in every part if I go straight to bed.
10. However I book, move, cancel and undo, a guest has one room at most, and a floor has two guests at most.
11. A cancelled guest has no room, bill or breakfast, unless I book them again or undo. Cancelling changes no other guest's room and no porter's post. Every thing but that guest's belonging stays as it is, and draws the porters in the same order.
12. Whatever leaves the hotel in the morning either belongs to one of that night's guests or is named once in the news. Nothing that stays is said to be sent on.

## Other rules that a player would notice
README.md and the game's `rules` page give the rest.

### Porters
- Hoist, Buffle and Drizzle always come first, and the other ten habits in an order set by the seed. Their cousins come without limit.
- A new porter starts on all floors in the evening. Every porter always has one shift and one unbroken range of floors, so nobody can be sent off duty. `assign hoist 1 3` means floors 1 to 3.
- A porter may carry a thing out of their area, by one flight of stairs. Nothing is carried up from the attic or down from the cellar, and such a thing doesn't set a carrier off.
- The player can ring the desk bell wherever it is. However often porters strike it in a night, just one porter comes.
- Locking, unlocking and the weather count as changes that draw a porter. Among things that have never been touched, a porter starts from the lowest floor.
- The night log has a paragraph for each thing, in the order of their first chores. "That sets off" means that the thing was no work for that porter until the step before.

### Guests
- Four guests call each day, and all twenty call once in days 1 to 5, once in days 6 to 10, and so on. Turning one away is free.
- A guest who returns for lost property finds it where and as it is. Otherwise a belonging always arrives in the same condition.
- Lists and bills go in the order of booking, and a move keeps a guest's place. A move is refused if they have no room, then if they're on that floor already, and then if it has no free room.
- `cancel` needs a booking and no order. The guest waits in their old place among the day's callers, and accepting them is a new booking. A belonging that goes back out loses today's arrival and orders from its trace, and the reply says how many orders come back, if any do. Today's orders for lost property stand.
- The morning's news has a "sent on" line for lost property that goes home, even if it was locked up or its owner's booking was cancelled. These come after the "leaves without" lines and before the leaks, warmth and dust, in the order that the map lists things on a floor.

### Orders
- Carrying a locked thing lets it out, even if it's carried to the floor that it's on.
- Orders aren't chores, so they count toward no guest's need for bustle, quiet or handling.
- An order is refused if the thing is out of the hotel, or if it would change nothing. Unused orders aren't carried over.

### Foretelling and undoing
- Foretelling needs no order. `foretell` ends with breakfast's "Takings" line.
- `foretell THING` is refused if the thing is out of the hotel. Otherwise it gives the thing's paragraph of tonight's log, and its state after the dawn shift, before the morning changes it. It then lists, in hiring order, each porter whom that state would set off, floors and shift aside, with the first reason that applies: they don't cover the floor, the thing's last chore is in a later shift, or they run out of actions. The things that those are spent on are named once each, in the order that the porter first handles them.
- `undo` takes back even an assignment that changed nothing. It passes over pages, foretellings and refused lines. A line that was refused stays refused, even once what stood in its way is taken back.

### Money
- The till starts at 30 crowns and may go below zero, with no penalty. A week earns one star for breaking even, and another for each 50 crowns of profit, up to five. Five stars don't end the game.

### Typed lines
- A line starts with its command. Beside the command's operands, small words such as "the" and the rest of a full name are skipped. Any other extra word gets the line refused, except after `help`.
- An assignment that has the word "shift" and none of evening, midnight and dawn is refused with "Which shift?", whatever else is wrong with it. If it names one, "shift" is skipped.
- A "Write it like this" refusal describes its command in the same words as `help`.
