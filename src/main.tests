// These tests run the real main on a simulated machine.
import server/scenarios { becomes_true, run_command, start_command }

fn with_game(scene: fn()) { scenarios.run(main, autostart: false, scene) }

test "each line is answered before the next is read, until the player quits" with scenarios {
  with_game(() => {
    game = start_command("--seed 1")
    expect becomes_true(1s, () => game.stdout().contains("  lobby   dusty desk bell, wet fern\n"))
    game.type_text("ring\n")
    expect becomes_true(1s, () => game.stdout().contains("Hoist carries any unattended bag"))
    game.type_text("quit\nring\n")
    expect game.wait_for_exit(1s) == 0
    expect not game.stdout().contains("Buffle")
  })
}

test "a line that makes no sense is answered safely, and play goes on" with scenarios {
  with_game(() => {
    played = run_command("", input: concat(["\u{1b}[2J", [u8(0xff)], "\n\nring"]))
    expect played.exit_code == 0 and played.stderr == ""
    expect played.stdout.contains("Nobody here knows how to") and played.stdout.contains("Ding.")
    expect not played.stdout.contains("\u{1b}")
  })
}

test "a game opens with the first day, passes over a blank line and ends at quit" with scenarios {
  with_game(() => {
    played = run_command("--seed 7", input: "staff\nrules\n\nquit\nring\n")
    expect played.exit_code == 0 and played.stderr == ""
    expect played.stdout == """
      (seed 7)
      RING FOR ANOTHER PORTER
      Your aunt has left you a hotel, a housekeeper named Mrs Plumb and a desk bell.
      The note on the bell says: "They are all very good. They do not stop."

      Make 200 crowns in one week, and the Hotel Guide will give you five stars.

      DAY 1
      This week's profit: 0 of the 200 for five stars, with 7 nights to go.
      Till: 30 crowns. Porters: 0. Orders left: 3.
        attic   wet stuffed moose
        third   shiny suit of armour
        second  dusty piano
        first   shiny cat
        lobby   dusty desk bell, wet fern
        cellar  warm kettle

      WAITING AT THE DESK
        Miss Vole, a governess on the run, with a dusty carpetbag (a bag)
          4 for my carpetbag on my floor
          2 for no chores on my floor in the midnight shift
        Colonel Bluster, on parade tomorrow, with a wet helmet
          9 for my helmet shiny
          7 for at least 2 chores on my floor
        Dr Frond, a botanist, with a shiny orchid
          5 for my orchid wet
          4 for the fern on my floor
        Aunt Pekoe, who would kill for a cup, with a ringing teapot
          4 for the kettle on my floor
          5 for something warm on my floor
          5 for my teapot wet

      To begin, try "ring", then "accept vole 1", then "night". There's also "help"
      and "rules".

      You have no porters. There is, however, a bell.

      PORTERS
        - A porter has one habit and one shift, never leaves, and costs 1 crown a
          night.
        - Those on a shift take turns in the order they were hired, with 4 actions
          each. Put two on different shifts, and the later one has the last word.
        - A porter sees only their own floors, and goes for whatever was brought in,
          moved or changed last. Carrying is one flight of stairs for each action.
        - A bag is attended once it's on its owner's floor. Anything bagged is a bag.

      GUESTS
        - Floors 1, 2 and 3 have two rooms each. A guest stays one night, leaves one
          belonging in the lobby, and eats 4 crowns' worth of breakfast.
        - After the dawn shift, they pay for each need that's met, and tip 4 if all
          are. Carrying counts as a chore on both floors.
        - A belonging goes home from the lobby or its owner's floor. Anywhere else it
          stays, and distracts the porters.
        - Moving a guest to another room is free. Their belonging stays where it is.
        - Cancelling a booking is free, and the guest waits at the desk again. A
          belonging that they brought today goes back out, and any orders spent on it
          are returned. Lost property stays where it is.

      THE HOUSE
        - A thing is dusty, wet, shiny, warm, ringing or bagged, one at a time.
        - Mrs Plumb takes 3 orders a day: carry, splash or lock.
        - She foretells for free: tonight's bills, or where a thing would end up and
          why no porter would take it further. It all comes true if you go straight
          to bed.
        - You can undo today's assignments, bookings, moves, cancellations and
          orders, latest first. An order that's taken back is returned. A ring can't
          be undone.
        - After breakfast the roof leaks on the attic and the boiler warms the
          cellar. Elsewhere, whatever is warm or ringing turns dusty.
        - Keep an eye on the desk bell.

      You slip out by the kitchen. Behind you, the work goes on.


      """
  })
}

test "a seed has to be a number" with scenarios {
  with_game(() => {
    played = run_command("--seed soon")
    expect played.exit_code == 2 and played.stdout == "" and played.stderr.contains("integer")
  })
}
