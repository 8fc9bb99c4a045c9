// Whole games about taking back the day's decisions.
import ./transcript { check_game }

test "undo goes back to the morning, and passes over rings" {
  check_game("""
    > undo
    There's nothing to take back today.

    > accept vole 1
    Miss Vole takes a room on the first floor. The carpetbag is in the lobby.

    > ring
    Ding.
    Hoist unfolds himself from the dumbwaiter.
      Hoist carries any unattended bag upstairs. Always.
      Hoist has the evening shift: all floors.

    > assign hoist evening
    Hoist has the evening shift: all floors.

    > move vole 3
    Miss Vole moves to the third floor.

    > carry bell attic
    Mrs Plumb carries the desk bell to the attic.
    Orders left: 2.

    > splash carpetbag
    Mrs Plumb empties a jug over the carpetbag.
    Orders left: 1.

    > lock cat
    Mrs Plumb locks the cat in the glass cabinet on the first floor.
    Orders left: 0.

    > splash piano
    Mrs Plumb has had her orders for today, and has put her feet up.

    > ring
    Ding.
    Buffle backs in through the door, wiping out her own footprints.
      Buffle polishes whatever is wet. Always.
      Buffle has the evening shift: all floors.

    > undo
    Taken back: the order for the cat.
    Orders left: 1.

    > splash piano
    Mrs Plumb empties a jug over the piano.
    Orders left: 0.

    > undo
    Taken back: the order for the piano.
    Orders left: 1.

    > undo
    Taken back: the order for the carpetbag.
    Orders left: 2.

    > undo
    Taken back: the order for the desk bell.
    Orders left: 3.

    > undo
    Taken back: Miss Vole's move.
    Orders left: 3.

    > undo
    Taken back: Hoist's assignment.
    Orders left: 3.

    > undo
    Taken back: Miss Vole's booking.
    Orders left: 3.

    > undo
    There's nothing to take back today.

    > look
    DAY 1
    This week's profit: 0 of the 200 for five stars, with 7 nights to go.
    Till: 30 crowns. Porters: 2. Orders left: 3.
      attic   wet stuffed moose
      third   shiny suit of armour
      second  dusty piano
      first   shiny cat
      lobby   dusty desk bell, wet fern
      cellar  warm kettle

    WAITING AT THE DESK
      Miss Vole, a governess on the run, with a dusty carpetbag (a bag)
        4 for my carpetbag on my floor
        2 for no chores on my floor in the midnight shift
      Colonel Bluster, on parade tomorrow, with a wet helmet
        9 for my helmet shiny
        7 for at least 2 chores on my floor
      Dr Frond, a botanist, with a shiny orchid
        5 for my orchid wet
        4 for the fern on my floor
      Aunt Pekoe, who would kill for a cup, with a ringing teapot
        4 for the kettle on my floor
        5 for something warm on my floor
        5 for my teapot wet

    > trace carpetbag
    The carpetbag has never been in the hotel.

    > trace bell
    TRACE OF THE DESK BELL
    It came with the hotel, dusty in the lobby.
    It's now in the lobby, and dusty.
    """)
}

test "after an undo, things draw the porters as they did before" {
  check_game("""
    > ring
    Ding.
    Hoist unfolds himself from the dumbwaiter.
      Hoist carries any unattended bag upstairs. Always.
      Hoist has the evening shift: all floors.

    > ring
    Ding.
    Buffle backs in through the door, wiping out her own footprints.
      Buffle polishes whatever is wet. Always.
      Buffle has the evening shift: all floors.

    > ring
    Ding.
    Drizzle has apparently been behind the curtain all along, with a can.
      Drizzle waters anything that shines. Always.
      Drizzle has the evening shift: all floors.

    > accept bluster 2
    Colonel Bluster takes a room on the second floor. The helmet is in the lobby.

    > foretell fern
    Mrs Plumb peers into her teacup.
    It would end up wet, in the lobby.
      Buffle runs out of actions, spent on the helmet.

    > carry fern 1
    Mrs Plumb carries the fern to the first floor.
    Orders left: 2.

    > foretell helmet
    Mrs Plumb peers into her teacup.
    It would end up wet, in the lobby.
      Buffle runs out of actions, spent on the fern.

    > undo
    Taken back: the order for the fern.
    Orders left: 3.

    > foretell fern
    Mrs Plumb peers into her teacup.
    It would end up wet, in the lobby.
      Buffle runs out of actions, spent on the helmet.

    > night
    NIGHT LOG, NIGHT 1
    The helmet, wet in the lobby:
      evening   Buffle polishes it until it shines.
                That sets off Drizzle, who waters it.
                Round it goes again: the last 2 steps, 3 times more.

    Out of actions: Buffle and Drizzle.
    Did nothing: Hoist.

    BREAKFAST
    Colonel Bluster eats, glares and pays nothing.
      no  my helmet shiny (it's wet)
      no  at least 2 chores on my floor (I counted 0)

    Takings 0, breakfasts 4, wages 3: a loss of 7 crowns.

    DAY 2
    This week's profit: -7 of the 200 for five stars, with 6 nights to go.
    Till: 23 crowns. Porters: 3. Orders left: 3.
      attic   wet stuffed moose
      third   shiny suit of armour
      second  dusty piano
      first   shiny cat
      lobby   dusty desk bell, wet fern
      cellar  warm kettle

    WAITING AT THE DESK
      Madame Trill, a soprano, with a shiny hatbox (a bag)
        4 for my hatbox on my floor
        4 for the piano on my floor
        5 for something ringing on my floor
      Count Pall, homesick for his crypt, with a shiny coffin
        9 for my coffin dusty
        4 for my coffin on my floor
        2 for nothing shiny on my floor
      Professor Slow, travelling with a friend, with a dusty tortoise
        9 for my tortoise warm
        4 for my tortoise on my floor
      Mr Tally, a student of inefficiency, with a bagged parcel
        9 for my parcel handled by 4 different porters
        7 for at least 5 chores on my floor

    > undo
    There's nothing to take back today.
    """)
}
