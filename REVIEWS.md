# Reviews

## 2027-01-08, at e4648f1 (a second look)
**One small bug,** in reading a line. I found none in the hotel's rules.

### Bug: "the third shift" is obeyed as "the third floor"
With `--seed 7`:

    ring
    ring
    ring
    accept bluster 2
    assign buffle to the third shift
    night

- **The right answer** is to refuse the assignment, as `assign buffle to the last shift` is refused, or to put Buffle on the dawn shift. The line names a shift and no floor, so her floors shouldn't change. README.md says that a line is read "with no word dropped that matters".
- **The program** leaves her in the evening, and confines her to the third floor. Its reply, "Buffle has the evening shift: third.", doesn't say "floor". The Colonel's helmet stays wet and he pays nothing, where he pays 9 after `assign buffle to the dawn shift`. `undo` mends it, but only before the night.
- **Likewise,** `assign hoist first shift` gives the first floor, `assign hoist floor 1 shift 2` gives floors 1 to 2, and `assign hoist lobby second shift` gives the lobby to floor 2. None changes the shift.

### What I tried
The last review modelled the rules, so I looked at the wording, everyday phrasing and the terminal.
- **3,000 random games, of 28,000 nights, read back from the printed words alone.** Each night's log and morning news had to lead from one map to the next, and each trace to the last map. I also checked every "That sets off", "Round it goes again", roll call, remark on a bill, till and weekly review, and each thing's foretelling with its reasons. All agreed.
- **The owner's thirteen example games,** in the built program. All match exactly.
- **Everyday ways to write a command.** That found the bug. The other lines were read rightly or refused.
- **The terminal and streams:** stopping and resuming, a resize signal, Ctrl-D in mid-line, 300 pasted lines, a non-blocking terminal, a byte order mark, no final newline, closed input and output, and a full disk. A random game replays from its printed seed.
- **Size:** ten years with 30 porters, and then 1,000 foretellings, took about a second and 13 MB.

### For the owner to decide
The last review's three points still stand. There's one more:
- **Lost property leaves without a word.** After `accept vole 1`, `carry carpetbag 3`, `night`, `carry carpetbag lobby`, `night`, the bag is gone from the map, and the morning's news doesn't mention it. Porters can send it off in the same way. `rules` allows this, and `trace carpetbag` says where it went.

## 2027-01-08, at fa493c0 (after `cancel`)
**No bug found.**

### What I tried
- **4,000 random games, of 1.4 million lines,** against a throwaway model of the rules. They mixed rings, assignments, bookings, moves, cancellations, orders and `undo` for up to 25 days, with lost property, cousins and a struck bell. The model undid a line by replaying the day without it. Every acceptance and refusal, map, guest order, bill, foretelling and star rating agreed, as did who did each step of a log or a trace, and when.
- **The game's balance,** which README.md says nothing checks. I searched for good first weeks on seeds 1 to 8, and played them in the built program. With 13 porters, all eight won five stars (274 to 307 crowns). With the first three porters they made 170 to 205, and with none 97 to 117. Each of the twenty guests had every need met at least once.
- **Odd input:** capitals, full names, tabs, CRLF, invalid UTF-8, control characters, half-written ranges, extra words, a 70 MB line, extreme and invalid seeds, and the game piped into itself. It also answers at once on a terminal and through a pipe.
- **Size:** 10,000 nights, 50,000 porters, and 50,000 cancellations that were then undone. Each took under a second.

### For the owner to decide
These are all deliberate, and NOTES.md has their rules.
1. **A game can be lost with one key.** Nothing is saved, and `quit` or Ctrl-D ends it without asking. The only way back is to retype every line with the same seed.
2. **`cancel` strikes out orders without saying so.** After `accept vole 1`, `carry carpetbag attic`, `cancel vole`, the order is gone and three are left again, but the reply is only "Miss Vole's booking is cancelled." Booking her again doesn't bring the order back, though `undo` does. The ticket says "Everything else that I've done today stands." This is the open question in NOTES.md.
3. **A cousin's name without its hyphen posts another porter.** With Hoist-2 on the staff, `assign hoist 2 dawn` puts the first Hoist on the second floor at dawn. The reply does name him, and `undo` takes it back.
