// Whole games about how the desk reads a line, and what it tells. A typed line follows "> ".
import ./transcript { check_game }

test "an assignment has to name the shift that it speaks of" {
  check_game("""
    > ring
    Ding.
    Hoist unfolds himself from the dumbwaiter.
      Hoist carries any unattended bag upstairs. Always.
      Hoist has the evening shift: all floors.

    > ring
    Ding.
    Buffle backs in through the door, wiping out her own footprints.
      Buffle polishes whatever is wet. Always.
      Buffle has the evening shift: all floors.

    > ring
    Ding.
    Drizzle has apparently been behind the curtain all along, with a can.
      Drizzle waters anything that shines. Always.
      Drizzle has the evening shift: all floors.

    > accept bluster 2
    Colonel Bluster takes a room on the second floor. The helmet is in the lobby.

    > assign buffle to the third shift
    Which shift? The shifts are evening, midnight and dawn.

    > assign hoist first shift
    Which shift? The shifts are evening, midnight and dawn.

    > assign hoist floor 1 shift 2
    Which shift? The shifts are evening, midnight and dawn.

    > assign hoist lobby second SHIFT
    Which shift? The shifts are evening, midnight and dawn.

    > assign buffle to the last shift
    Which shift? The shifts are evening, midnight and dawn.

    > assign nobody all shift
    Which shift? The shifts are evening, midnight and dawn.

    > staff
    EVENING SHIFT
      Hoist     all floors    carries any unattended bag upstairs
      Buffle    all floors    polishes whatever is wet
      Drizzle   all floors    waters anything that shines

    > assign buffle to the dawn shift
    Buffle has the dawn shift: all floors.

    > assign hoist floor 2 shift midnight
    Hoist has the midnight shift: second.

    > assign drizzle to the third floor
    Drizzle has the evening shift: third.

    > staff
    EVENING SHIFT
      Drizzle   third         waters anything that shines

    MIDNIGHT SHIFT
      Hoist     second        carries any unattended bag upstairs

    DAWN SHIFT
      Buffle    all floors    polishes whatever is wet

    > foretell
    Mrs Plumb peers into her teacup.
    Colonel Bluster would pay 9.
      +9  my helmet shiny
      no  at least 2 chores on my floor (I counted 0)
    Takings 9, breakfasts 4, wages 3: a profit of 2 crowns.
    """)
}

test "no other command takes a shift for a floor" {
  check_game("""
    > carry cat to the third shift
    Write it like this: carry THING FLOOR (order: take a thing to any floor)

    > accept frond first shift
    Write it like this: accept GUEST FLOOR (give a guest a room for tonight)
    """)
}
