// Whole games about cancelling a booking. Those with lost property are in lost_property.tests.
import ./transcript { check_game }

test "a cancelled guest waits at the desk again, and has no bill or breakfast" {
  check_game("""
    > ring
    Ding.
    Hoist unfolds himself from the dumbwaiter.
      Hoist carries any unattended bag upstairs. Always.
      Hoist has the evening shift: all floors.

    > ring
    Ding.
    Buffle backs in through the door, wiping out her own footprints.
      Buffle polishes whatever is wet. Always.
      Buffle has the evening shift: all floors.

    > ring
    Ding.
    Drizzle has apparently been behind the curtain all along, with a can.
      Drizzle waters anything that shines. Always.
      Drizzle has the evening shift: all floors.

    > accept bluster 2
    Colonel Bluster takes a room on the second floor. The helmet is in the lobby.

    > accept vole 1
    Miss Vole takes a room on the first floor. The carpetbag is in the lobby.

    > assign hoist lobby-1
    Hoist has the evening shift: lobby-first.

    > foretell
    Mrs Plumb peers into her teacup.
    Colonel Bluster would pay 0.
      no  my helmet shiny (it's wet)
      no  at least 2 chores on my floor (I counted 0)
    Miss Vole would pay 10.
      +4  my carpetbag on my floor
      +2  no chores on my floor in the midnight shift
    Takings 10, breakfasts 8, wages 3: a loss of 1 crown.

    > cancel bluster
    Colonel Bluster's booking is cancelled.

    > foretell
    Mrs Plumb peers into her teacup.
    Miss Vole would pay 10.
      +4  my carpetbag on my floor
      +2  no chores on my floor in the midnight shift
    Takings 10, breakfasts 4, wages 3: a profit of 3 crowns.

    > look
    DAY 1
    This week's profit: 0 of the 200 for five stars, with 7 nights to go.
    Till: 30 crowns. Porters: 3. Orders left: 3.
      attic   wet stuffed moose
      third   shiny suit of armour
      second  dusty piano
      first   [Miss Vole], shiny cat
      lobby   dusty desk bell, wet fern, dusty carpetbag (a bag)
      cellar  warm kettle

    STAYING TONIGHT
      Miss Vole, on the first floor
        4 for my carpetbag on my floor
        2 for no chores on my floor in the midnight shift

    WAITING AT THE DESK
      Colonel Bluster, on parade tomorrow, with a wet helmet
        9 for my helmet shiny
        7 for at least 2 chores on my floor
      Dr Frond, a botanist, with a shiny orchid
        5 for my orchid wet
        4 for the fern on my floor
      Aunt Pekoe, who would kill for a cup, with a ringing teapot
        4 for the kettle on my floor
        5 for something warm on my floor
        5 for my teapot wet

    > staff
    EVENING SHIFT
      Hoist     lobby-first   carries any unattended bag upstairs
      Buffle    all floors    polishes whatever is wet
      Drizzle   all floors    waters anything that shines

    > trace helmet
    The helmet has never been in the hotel.

    > trace carpetbag
    TRACE OF THE CARPETBAG
      day 1              Its owner leaves it in the lobby, dusty.
    It's now in the lobby, and dusty.

    > night
    NIGHT LOG, NIGHT 1
    The carpetbag, dusty in the lobby:
      evening   Hoist carries it up to the first floor.

    The fern, wet in the lobby:
      evening   Buffle polishes it until it shines.
                That sets off Drizzle, who waters it.
                Round it goes again: the last 2 steps, 3 times more.

    Out of actions: Buffle and Drizzle.

    BREAKFAST
    Miss Vole is enchanted, and pays 10, including a tip of 4.
      +4  my carpetbag on my floor
      +2  no chores on my floor in the midnight shift

    Takings 10, breakfasts 4, wages 3: a profit of 3 crowns.

    DAY 2
    This week's profit: 3 of the 200 for five stars, with 6 nights to go.
    Till: 33 crowns. Porters: 3. Orders left: 3.
      attic   wet stuffed moose
      third   shiny suit of armour
      second  dusty piano
      first   shiny cat
      lobby   dusty desk bell, wet fern
      cellar  warm kettle

    WAITING AT THE DESK
      Madame Trill, a soprano, with a shiny hatbox (a bag)
        4 for my hatbox on my floor
        4 for the piano on my floor
        5 for something ringing on my floor
      Count Pall, homesick for his crypt, with a shiny coffin
        9 for my coffin dusty
        4 for my coffin on my floor
        2 for nothing shiny on my floor
      Professor Slow, travelling with a friend, with a dusty tortoise
        9 for my tortoise warm
        4 for my tortoise on my floor
      Mr Tally, a student of inefficiency, with a bagged parcel
        9 for my parcel handled by 4 different porters
        7 for at least 5 chores on my floor
    """)
}

test "cancelling needs a booking and no order, and other orders stand" {
  check_game("""
    > cancel vole
    Miss Vole has no room tonight. Try: guests

    > cancel
    Write it like this: cancel GUEST (send a guest back to the desk)

    > cancel cat
    You don't know anyone called "cat". Try: guests

    > accept vole 1
    Miss Vole takes a room on the first floor. The carpetbag is in the lobby.

    > cancel vole 1
    Write it like this: cancel GUEST (send a guest back to the desk)

    > lock cat
    Mrs Plumb locks the cat in the glass cabinet on the first floor.
    Orders left: 2.

    > splash piano
    Mrs Plumb empties a jug over the piano.
    Orders left: 1.

    > carry kettle 1
    Mrs Plumb carries the kettle to the first floor.
    Orders left: 0.

    > cancel Miss Vole
    Miss Vole's booking is cancelled.

    > cancel vole
    Miss Vole has no room tonight. Try: guests

    > move vole 2
    Miss Vole has no room tonight. Try: guests

    > foretell carpetbag
    The carpetbag isn't in the hotel.

    > look
    DAY 1
    This week's profit: 0 of the 200 for five stars, with 7 nights to go.
    Till: 30 crowns. Porters: 0. Orders left: 0.
      attic   wet stuffed moose
      third   shiny suit of armour
      second  wet piano
      first   warm kettle, shiny cat (locked up)
      lobby   dusty desk bell, wet fern
      cellar  -

    WAITING AT THE DESK
      Miss Vole, a governess on the run, with a dusty carpetbag (a bag)
        4 for my carpetbag on my floor
        2 for no chores on my floor in the midnight shift
      Colonel Bluster, on parade tomorrow, with a wet helmet
        9 for my helmet shiny
        7 for at least 2 chores on my floor
      Dr Frond, a botanist, with a shiny orchid
        5 for my orchid wet
        4 for the fern on my floor
      Aunt Pekoe, who would kill for a cup, with a ringing teapot
        4 for the kettle on my floor
        5 for something warm on my floor
        5 for my teapot wet

    > trace piano
    TRACE OF THE PIANO
    It came with the hotel, dusty on the second floor.
      day 1              Mrs Plumb empties a jug over it.
    It's now on the second floor, and wet.

    > night
    NIGHT LOG, NIGHT 1
    Nothing stirs.

    BREAKFAST
    Takings 0, breakfasts 0, wages 0: a profit of 0 crowns.

    Dust settles on the kettle, no longer warm.

    DAY 2
    This week's profit: 0 of the 200 for five stars, with 6 nights to go.
    Till: 30 crowns. Porters: 0. Orders left: 3.
      attic   wet stuffed moose
      third   shiny suit of armour
      second  wet piano
      first   dusty kettle, shiny cat
      lobby   dusty desk bell, wet fern
      cellar  -

    WAITING AT THE DESK
      Madame Trill, a soprano, with a shiny hatbox (a bag)
        4 for my hatbox on my floor
        4 for the piano on my floor
        5 for something ringing on my floor
      Count Pall, homesick for his crypt, with a shiny coffin
        9 for my coffin dusty
        4 for my coffin on my floor
        2 for nothing shiny on my floor
      Professor Slow, travelling with a friend, with a dusty tortoise
        9 for my tortoise warm
        4 for my tortoise on my floor
      Mr Tally, a student of inefficiency, with a bagged parcel
        9 for my parcel handled by 4 different porters
        7 for at least 5 chores on my floor

    > undo
    There's nothing to take back today.
    """)
}

test "a cancellation frees the room, and booking again comes last" {
  check_game("""
    > ring
    Ding.
    Hoist unfolds himself from the dumbwaiter.
      Hoist carries any unattended bag upstairs. Always.
      Hoist has the evening shift: all floors.

    > accept vole 1
    Miss Vole takes a room on the first floor. The carpetbag is in the lobby.

    > accept bluster 1
    Colonel Bluster takes a room on the first floor. The helmet is in the lobby.

    > accept frond 1
    There's no free room on the first floor. Floors 1, 2 and 3 have two rooms each.

    > cancel vole
    Miss Vole's booking is cancelled.

    > accept frond 1
    Dr Frond takes a room on the first floor. The orchid is in the lobby.

    > accept vole 1
    There's no free room on the first floor. Floors 1, 2 and 3 have two rooms each.

    > accept vole 2
    Miss Vole takes a room on the second floor. The carpetbag is in the lobby.

    > guests
    STAYING TONIGHT
      Colonel Bluster, on the first floor
        9 for my helmet shiny
        7 for at least 2 chores on my floor
      Dr Frond, on the first floor
        5 for my orchid wet
        4 for the fern on my floor
      Miss Vole, on the second floor
        4 for my carpetbag on my floor
        2 for no chores on my floor in the midnight shift

    WAITING AT THE DESK
      Aunt Pekoe, who would kill for a cup, with a ringing teapot
        4 for the kettle on my floor
        5 for something warm on my floor
        5 for my teapot wet

    > night
    NIGHT LOG, NIGHT 1
    The carpetbag, dusty in the lobby:
      evening   Hoist carries it up to the first floor.
                Hoist carries it up to the second floor.

    BREAKFAST
    Colonel Bluster sighs and pays 7.
      no  my helmet shiny (it's wet)
      +7  at least 2 chores on my floor
    Dr Frond eats, glares and pays nothing.
      no  my orchid wet (it's shiny)
      no  the fern on my floor (it's in the lobby)
    Miss Vole is enchanted, and pays 10, including a tip of 4.
      +4  my carpetbag on my floor
      +2  no chores on my floor in the midnight shift

    Takings 17, breakfasts 12, wages 1: a profit of 4 crowns.

    DAY 2
    This week's profit: 4 of the 200 for five stars, with 6 nights to go.
    Till: 34 crowns. Porters: 1. Orders left: 3.
      attic   wet stuffed moose
      third   shiny suit of armour
      second  dusty piano
      first   shiny cat
      lobby   dusty desk bell, wet fern
      cellar  warm kettle

    WAITING AT THE DESK
      Madame Trill, a soprano, with a shiny hatbox (a bag)
        4 for my hatbox on my floor
        4 for the piano on my floor
        5 for something ringing on my floor
      Count Pall, homesick for his crypt, with a shiny coffin
        9 for my coffin dusty
        4 for my coffin on my floor
        2 for nothing shiny on my floor
      Professor Slow, travelling with a friend, with a dusty tortoise
        9 for my tortoise warm
        4 for my tortoise on my floor
      Mr Tally, a student of inefficiency, with a bagged parcel
        9 for my parcel handled by 4 different porters
        7 for at least 5 chores on my floor

    > cancel vole
    Miss Vole has no room tonight. Try: guests

    > trace carpetbag
    TRACE OF THE CARPETBAG
      day 1              Its owner leaves it in the lobby, dusty.
      night 1, evening   Hoist carries it up to the first floor.
      night 1, evening   Hoist carries it up to the second floor.
      day 2              It goes home from the second floor.
    It's now out of the hotel, and dusty.
    """)
}

test "a cancellation tells of the orders that it returns, if there are any" {
  check_game("""
    > accept vole 1
    Miss Vole takes a room on the first floor. The carpetbag is in the lobby.

    > carry carpetbag attic
    Mrs Plumb carries the carpetbag to the attic.
    Orders left: 2.

    > cancel vole
    Miss Vole's booking is cancelled.
    Taken back: 1 order for the carpetbag.
    Orders left: 3.

    > undo
    Taken back: Miss Vole's cancellation.
    Orders left: 2.

    > splash carpetbag
    Mrs Plumb empties a jug over the carpetbag.
    Orders left: 1.

    > lock cat
    Mrs Plumb locks the cat in the glass cabinet on the first floor.
    Orders left: 0.

    > cancel vole
    Miss Vole's booking is cancelled.
    Taken back: 2 orders for the carpetbag.
    Orders left: 2.

    > accept bluster 1
    Colonel Bluster takes a room on the first floor. The helmet is in the lobby.

    > cancel bluster
    Colonel Bluster's booking is cancelled.

    > look
    DAY 1
    This week's profit: 0 of the 200 for five stars, with 7 nights to go.
    Till: 30 crowns. Porters: 0. Orders left: 2.
      attic   wet stuffed moose
      third   shiny suit of armour
      second  dusty piano
      first   shiny cat (locked up)
      lobby   dusty desk bell, wet fern
      cellar  warm kettle

    WAITING AT THE DESK
      Miss Vole, a governess on the run, with a dusty carpetbag (a bag)
        4 for my carpetbag on my floor
        2 for no chores on my floor in the midnight shift
      Colonel Bluster, on parade tomorrow, with a wet helmet
        9 for my helmet shiny
        7 for at least 2 chores on my floor
      Dr Frond, a botanist, with a shiny orchid
        5 for my orchid wet
        4 for the fern on my floor
      Aunt Pekoe, who would kill for a cup, with a ringing teapot
        4 for the kettle on my floor
        5 for something warm on my floor
        5 for my teapot wet
    """)
}

test "undo counts a cancellation as one more decision" {
  check_game("""
    > ring
    Ding.
    Hoist unfolds himself from the dumbwaiter.
      Hoist carries any unattended bag upstairs. Always.
      Hoist has the evening shift: all floors.

    > ring
    Ding.
    Buffle backs in through the door, wiping out her own footprints.
      Buffle polishes whatever is wet. Always.
      Buffle has the evening shift: all floors.

    > accept bluster 2
    Colonel Bluster takes a room on the second floor. The helmet is in the lobby.

    > accept frond 1
    Dr Frond takes a room on the first floor. The orchid is in the lobby.

    > move bluster 3
    Colonel Bluster moves to the third floor.

    > carry fern 1
    Mrs Plumb carries the fern to the first floor.
    Orders left: 2.

    > cancel bluster
    Colonel Bluster's booking is cancelled.

    > assign buffle dawn
    Buffle has the dawn shift: all floors.

    > ring
    Ding.
    Drizzle has apparently been behind the curtain all along, with a can.
      Drizzle waters anything that shines. Always.
      Drizzle has the evening shift: all floors.

    > undo
    Taken back: Buffle's assignment.
    Orders left: 2.

    > undo
    Taken back: Colonel Bluster's cancellation.
    Orders left: 2.

    > guests
    STAYING TONIGHT
      Colonel Bluster, on the third floor
        9 for my helmet shiny
        7 for at least 2 chores on my floor
      Dr Frond, on the first floor
        5 for my orchid wet
        4 for the fern on my floor

    WAITING AT THE DESK
      Miss Vole, a governess on the run, with a dusty carpetbag (a bag)
        4 for my carpetbag on my floor
        2 for no chores on my floor in the midnight shift
      Aunt Pekoe, who would kill for a cup, with a ringing teapot
        4 for the kettle on my floor
        5 for something warm on my floor
        5 for my teapot wet

    > foretell helmet
    Mrs Plumb peers into her teacup.
    It would end up wet, in the lobby.
      Buffle runs out of actions, spent on the fern.

    > trace helmet
    TRACE OF THE HELMET
      day 1              Its owner leaves it in the lobby, wet.
    It's now in the lobby, and wet.

    > undo
    Taken back: the order for the fern.
    Orders left: 3.

    > undo
    Taken back: Colonel Bluster's move.
    Orders left: 3.

    > undo
    Taken back: Dr Frond's booking.
    Orders left: 3.

    > undo
    Taken back: Colonel Bluster's booking.
    Orders left: 3.

    > undo
    There's nothing to take back today.

    > trace helmet
    The helmet has never been in the hotel.
    """)
}

test "a belonging that's brought in again is the freshest, until that's undone" {
  check_game("""
    > ring
    Ding.
    Hoist unfolds himself from the dumbwaiter.
      Hoist carries any unattended bag upstairs. Always.
      Hoist has the evening shift: all floors.

    > ring
    Ding.
    Buffle backs in through the door, wiping out her own footprints.
      Buffle polishes whatever is wet. Always.
      Buffle has the evening shift: all floors.

    > ring
    Ding.
    Drizzle has apparently been behind the curtain all along, with a can.
      Drizzle waters anything that shines. Always.
      Drizzle has the evening shift: all floors.

    > accept bluster 2
    Colonel Bluster takes a room on the second floor. The helmet is in the lobby.

    > splash piano
    Mrs Plumb empties a jug over the piano.
    Orders left: 2.

    > foretell helmet
    Mrs Plumb peers into her teacup.
    It would end up wet, in the lobby.
      Buffle runs out of actions, spent on the piano.

    > cancel bluster
    Colonel Bluster's booking is cancelled.

    > accept bluster 3
    Colonel Bluster takes a room on the third floor. The helmet is in the lobby.

    > foretell helmet
    Mrs Plumb peers into her teacup.
    The helmet, wet in the lobby:
      evening   Buffle polishes it until it shines.
                That sets off Drizzle, who waters it.
                Round it goes again: the last 2 steps, 3 times more.
    It would end up wet, in the lobby.
      Buffle runs out of actions, spent on the helmet.

    > undo
    Taken back: Colonel Bluster's booking.
    Orders left: 2.

    > foretell helmet
    The helmet isn't in the hotel.

    > undo
    Taken back: Colonel Bluster's cancellation.
    Orders left: 2.

    > foretell helmet
    Mrs Plumb peers into her teacup.
    It would end up wet, in the lobby.
      Buffle runs out of actions, spent on the piano.

    > night
    NIGHT LOG, NIGHT 1
    The piano, wet on the second floor:
      evening   Buffle polishes it until it shines.
                That sets off Drizzle, who waters it.
                Round it goes again: the last 2 steps, 3 times more.

    Out of actions: Buffle and Drizzle.
    Did nothing: Hoist.

    BREAKFAST
    Colonel Bluster sighs and pays 7.
      no  my helmet shiny (it's wet)
      +7  at least 2 chores on my floor

    Takings 7, breakfasts 4, wages 3: a profit of 0 crowns.

    DAY 2
    This week's profit: 0 of the 200 for five stars, with 6 nights to go.
    Till: 30 crowns. Porters: 3. Orders left: 3.
      attic   wet stuffed moose
      third   shiny suit of armour
      second  wet piano
      first   shiny cat
      lobby   dusty desk bell, wet fern
      cellar  warm kettle

    WAITING AT THE DESK
      Madame Trill, a soprano, with a shiny hatbox (a bag)
        4 for my hatbox on my floor
        4 for the piano on my floor
        5 for something ringing on my floor
      Count Pall, homesick for his crypt, with a shiny coffin
        9 for my coffin dusty
        4 for my coffin on my floor
        2 for nothing shiny on my floor
      Professor Slow, travelling with a friend, with a dusty tortoise
        9 for my tortoise warm
        4 for my tortoise on my floor
      Mr Tally, a student of inefficiency, with a bagged parcel
        9 for my parcel handled by 4 different porters
        7 for at least 5 chores on my floor
    """)
}
