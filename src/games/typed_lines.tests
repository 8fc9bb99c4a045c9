// Whole games about how a typed line is read, or refused.
import ./transcript { check_game }

test "an assignment has to name the shift that it speaks of" {
  check_game("""
    > ring
    Ding.
    Hoist unfolds himself from the dumbwaiter.
      Hoist carries any unattended bag upstairs. Always.
      Hoist has the evening shift: all floors.

    > ring
    Ding.
    Buffle backs in through the door, wiping out her own footprints.
      Buffle polishes whatever is wet. Always.
      Buffle has the evening shift: all floors.

    > ring
    Ding.
    Drizzle has apparently been behind the curtain all along, with a can.
      Drizzle waters anything that shines. Always.
      Drizzle has the evening shift: all floors.

    > accept bluster 2
    Colonel Bluster takes a room on the second floor. The helmet is in the lobby.

    > assign buffle to the third shift
    Which shift? The shifts are evening, midnight and dawn.

    > assign hoist first shift
    Which shift? The shifts are evening, midnight and dawn.

    > assign hoist floor 1 shift 2
    Which shift? The shifts are evening, midnight and dawn.

    > assign hoist lobby second SHIFT
    Which shift? The shifts are evening, midnight and dawn.

    > assign buffle to the last shift
    Which shift? The shifts are evening, midnight and dawn.

    > assign nobody all shift
    Which shift? The shifts are evening, midnight and dawn.

    > staff
    EVENING SHIFT
      Hoist     all floors    carries any unattended bag upstairs
      Buffle    all floors    polishes whatever is wet
      Drizzle   all floors    waters anything that shines

    > assign buffle to the dawn shift
    Buffle has the dawn shift: all floors.

    > assign hoist floor 2 shift midnight
    Hoist has the midnight shift: second.

    > assign drizzle to the third floor
    Drizzle has the evening shift: third.

    > staff
    EVENING SHIFT
      Drizzle   third         waters anything that shines

    MIDNIGHT SHIFT
      Hoist     second        carries any unattended bag upstairs

    DAWN SHIFT
      Buffle    all floors    polishes whatever is wet

    > foretell
    Mrs Plumb peers into her teacup.
    Colonel Bluster would pay 9.
      +9  my helmet shiny
      no  at least 2 chores on my floor (I counted 0)
    Takings 9, breakfasts 4, wages 3: a profit of 2 crowns.
    """)
}

test "no other command takes a shift for a floor, and a refusal has help's words" {
  check_game("""
    > carry cat to the third shift
    Write it like this: carry THING FLOOR (order: take a thing to any floor)

    > accept frond first shift
    Write it like this: accept GUEST FLOOR (give a guest a room for tonight)

    > night shift
    Write it like this: night (go to bed, and let the porters work)

    > undo 2
    Write it like this: undo (take back an assignment, booking, move, cancellation
    or order)

    > undo
    There's nothing to take back today.

    > help shift
    COMMANDS
      look                        see the hotel
      ring                        ring for another porter, who stays forever
      staff                       list the porters and their habits
      assign PORTER FLOORS SHIFT  set a porter's floors, shift or both
      guests                      list today's guests and their needs
      accept GUEST FLOOR          give a guest a room for tonight
      move GUEST FLOOR            give a guest another room
      cancel GUEST                send a guest back to the desk
      carry THING FLOOR           order: take a thing to any floor
      splash THING                order: make a thing wet
      lock THING                  order: keep a thing from the porters tonight
      undo                        take back an assignment, booking, move,
                                  cancellation or order
      foretell [THING]            learn tonight's bills, or one thing's fate
      night                       go to bed, and let the porters work
      trace THING                 follow a thing, porter by porter
      rules                       learn how the hotel works
      help                        show this page
      quit                        leave the hotel

    For example: assign hoist lobby-2 dawn, accept vole 1, carry cat attic.
    The floors are cellar, lobby, 1, 2, 3 and attic. A porter can have one, a range
    such as lobby-2, or all. The shifts are evening, midnight and dawn.

    > look
    DAY 1
    This week's profit: 0 of the 200 for five stars, with 7 nights to go.
    Till: 30 crowns. Porters: 0. Orders left: 3.
      attic   wet stuffed moose
      third   shiny suit of armour
      second  dusty piano
      first   shiny cat
      lobby   dusty desk bell, wet fern
      cellar  warm kettle

    WAITING AT THE DESK
      Miss Vole, a governess on the run, with a dusty carpetbag (a bag)
        4 for my carpetbag on my floor
        2 for no chores on my floor in the midnight shift
      Colonel Bluster, on parade tomorrow, with a wet helmet
        9 for my helmet shiny
        7 for at least 2 chores on my floor
      Dr Frond, a botanist, with a shiny orchid
        5 for my orchid wet
        4 for the fern on my floor
      Aunt Pekoe, who would kill for a cup, with a ringing teapot
        4 for the kettle on my floor
        5 for something warm on my floor
        5 for my teapot wet
    """)
}

test "a porter's name is one word, and a number that stands alone is a floor" {
  check_game("""
    > ring
    Ding.
    Hoist unfolds himself from the dumbwaiter.
      Hoist carries any unattended bag upstairs. Always.
      Hoist has the evening shift: all floors.

    > ring
    Ding.
    Buffle backs in through the door, wiping out her own footprints.
      Buffle polishes whatever is wet. Always.
      Buffle has the evening shift: all floors.

    > ring
    Ding.
    Drizzle has apparently been behind the curtain all along, with a can.
      Drizzle waters anything that shines. Always.
      Drizzle has the evening shift: all floors.

    > ring
    Ding.
    Clang marches in with a very small hammer.
      Clang strikes anything that shines, to hear it ring. Always.
      Clang has the evening shift: all floors.

    > ring
    Ding.
    Rummage lets herself out of a parcel that came on Tuesday.
      Rummage unwraps anything bagged, and it comes out shiny. Always.
      Rummage has the evening shift: all floors.

    > ring
    Ding.
    Sump climbs out of a drain and bows.
      Sump carries whatever is wet downstairs. Always.
      Sump has the evening shift: all floors.

    > ring
    Ding.
    Suds rises from the laundry chute, pink to the elbows.
      Suds washes anything dusty. Always.
      Suds has the evening shift: all floors.

    > ring
    Ding.
    Crumpet steps out of the fireplace, gently steaming.
      Crumpet warms whatever is wet. Always.
      Crumpet has the evening shift: all floors.

    > ring
    Ding.
    Hush is suddenly beside you, one finger on the bell.
      Hush puts anything that rings in a bag. Always.
      Hush has the evening shift: all floors.

    > ring
    Ding.
    Wince tiptoes in to ask who made that dreadful noise.
      Wince carries anything that rings downstairs. Always.
      Wince has the evening shift: all floors.

    > ring
    Ding.
    Salver glides in beneath an empty tray.
      Salver carries anything warm upstairs. Always.
      Salver has the evening shift: all floors.

    > ring
    Ding.
    Magpie drops from the chandelier, jingling.
      Magpie carries anything that shines upstairs. Always.
      Magpie has the evening shift: all floors.

    > ring
    Ding.
    Ashby condenses out of a cough.
      Ashby knocks out his pipe on anything warm, leaving it dusty. Always.
      Ashby has the evening shift: all floors.

    > ring
    Ding.
    Hoist-2 unfolds himself from the dumbwaiter.
      Hoist-2 carries any unattended bag upstairs. Always.
      Hoist-2 has the evening shift: all floors.

    > assign hoist 2 dawn
    Hoist has the dawn shift: second.

    > assign hoist-2 midnight
    Hoist-2 has the midnight shift: all floors.

    > assign hoist-2 2
    Hoist-2 has the midnight shift: second.

    > staff
    EVENING SHIFT
      Buffle    all floors    polishes whatever is wet
      Drizzle   all floors    waters anything that shines
      Clang     all floors    strikes anything that shines, to hear it ring
      Rummage   all floors    unwraps anything bagged, and it comes out shiny
      Sump      all floors    carries whatever is wet downstairs
      Suds      all floors    washes anything dusty
      Crumpet   all floors    warms whatever is wet
      Hush      all floors    puts anything that rings in a bag
      Wince     all floors    carries anything that rings downstairs
      Salver    all floors    carries anything warm upstairs
      Magpie    all floors    carries anything that shines upstairs
      Ashby     all floors    knocks out his pipe on anything warm, leaving it
                              dusty

    MIDNIGHT SHIFT
      Hoist-2   second        carries any unattended bag upstairs

    DAWN SHIFT
      Hoist     second        carries any unattended bag upstairs
    """)
}

test "each kind of mistake has its own refusal, and costs nothing" {
  check_game("""
    > dance
    Nobody here knows how to "dance". Try: help

    > assign hoist dawn
    No porter called "hoist" works here. Try: staff

    > ring
    Ding.
    Hoist unfolds himself from the dumbwaiter.
      Hoist carries any unattended bag upstairs. Always.
      Hoist has the evening shift: all floors.

    > assign hoist noon
    "noon" isn't a floor or a shift. The floors are cellar, lobby, 1, 2, 3 and
    attic. A porter can have one, a range such as lobby-2, or all. The shifts are
    evening, midnight and dawn.

    > assign hoist dawn evening
    Write it like this: assign PORTER FLOORS SHIFT (set a porter's floors, shift or
    both)

    > carry cat roof
    "roof" isn't a floor. The floors are cellar, lobby, 1, 2, 3 and attic.

    > trace dog
    You can't see any "dog". Try: look

    > accept trill 1
    Madame Trill isn't waiting at the desk. Try: guests

    > splash fern
    Mrs Plumb looks at the fern, and then at you. It already is.

    > ring in
    Write it like this: ring (ring for another porter, who stays forever)

    > look
    DAY 1
    This week's profit: 0 of the 200 for five stars, with 7 nights to go.
    Till: 30 crowns. Porters: 1. Orders left: 3.
      attic   wet stuffed moose
      third   shiny suit of armour
      second  dusty piano
      first   shiny cat
      lobby   dusty desk bell, wet fern
      cellar  warm kettle

    WAITING AT THE DESK
      Miss Vole, a governess on the run, with a dusty carpetbag (a bag)
        4 for my carpetbag on my floor
        2 for no chores on my floor in the midnight shift
      Colonel Bluster, on parade tomorrow, with a wet helmet
        9 for my helmet shiny
        7 for at least 2 chores on my floor
      Dr Frond, a botanist, with a shiny orchid
        5 for my orchid wet
        4 for the fern on my floor
      Aunt Pekoe, who would kill for a cup, with a ringing teapot
        4 for the kettle on my floor
        5 for something warm on my floor
        5 for my teapot wet
    """)
}
