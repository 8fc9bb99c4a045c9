# Reviews

## 2027-01-08, at fa493c0 (after `cancel`)
**No bug found.**

### What I tried
- **4,000 random games, of 1.4 million lines,** against a throwaway model of the rules. They mixed rings, assignments, bookings, moves, cancellations, orders and `undo` for up to 25 days, with lost property, cousins and a struck bell. The model undid a line by replaying the day without it. Every acceptance and refusal, map, guest order, bill, foretelling and star rating agreed, as did who did each step of a log or a trace, and when.
- **The game's balance,** which README.md says nothing checks. I searched for good first weeks on seeds 1 to 8, and played them in the built program. With 13 porters, all eight won five stars (274 to 307 crowns). With the first three porters they made 170 to 205, and with none 97 to 117. Each of the twenty guests had every need met at least once.
- **Odd input:** capitals, full names, tabs, CRLF, invalid UTF-8, control characters, half-written ranges, extra words, a 70 MB line, extreme and invalid seeds, and the game piped into itself. It also answers at once on a terminal and through a pipe.
- **Size:** 10,000 nights, 50,000 porters, and 50,000 cancellations that were then undone. Each took under a second.

### For the owner to decide
These are all deliberate, and NOTES.md has their rules.
1. **A game can be lost with one key.** Nothing is saved, and `quit` or Ctrl-D ends it without asking. The only way back is to retype every line with the same seed.
2. **`cancel` strikes out orders without saying so.** After `accept vole 1`, `carry carpetbag attic`, `cancel vole`, the order is gone and three are left again, but the reply is only "Miss Vole's booking is cancelled." Booking her again doesn't bring the order back, though `undo` does. The ticket says "Everything else that I've done today stands." This is the open question in NOTES.md.
3. **A cousin's name without its hyphen posts another porter.** With Hoist-2 on the staff, `assign hoist 2 dawn` puts the first Hoist on the second floor at dawn. The reply does name him, and `undo` takes it back.
