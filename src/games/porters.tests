// Whole games about the porters and their habits.
import ./transcript { check_game }

test "all thirteen habits set one another off in one night" {
  check_game("""
    > ring
    Ding.
    Hoist unfolds himself from the dumbwaiter.
      Hoist carries any unattended bag upstairs. Always.
      Hoist has the evening shift: all floors.

    > ring
    Ding.
    Buffle backs in through the door, wiping out her own footprints.
      Buffle polishes whatever is wet. Always.
      Buffle has the evening shift: all floors.

    > ring
    Ding.
    Drizzle has apparently been behind the curtain all along, with a can.
      Drizzle waters anything that shines. Always.
      Drizzle has the evening shift: all floors.

    > ring
    Ding.
    Clang marches in with a very small hammer.
      Clang strikes anything that shines, to hear it ring. Always.
      Clang has the evening shift: all floors.

    > ring
    Ding.
    Rummage lets herself out of a parcel that came on Tuesday.
      Rummage unwraps anything bagged, and it comes out shiny. Always.
      Rummage has the evening shift: all floors.

    > ring
    Ding.
    Sump climbs out of a drain and bows.
      Sump carries whatever is wet downstairs. Always.
      Sump has the evening shift: all floors.

    > ring
    Ding.
    Suds rises from the laundry chute, pink to the elbows.
      Suds washes anything dusty. Always.
      Suds has the evening shift: all floors.

    > ring
    Ding.
    Crumpet steps out of the fireplace, gently steaming.
      Crumpet warms whatever is wet. Always.
      Crumpet has the evening shift: all floors.

    > ring
    Ding.
    Hush is suddenly beside you, one finger on the bell.
      Hush puts anything that rings in a bag. Always.
      Hush has the evening shift: all floors.

    > ring
    Ding.
    Wince tiptoes in to ask who made that dreadful noise.
      Wince carries anything that rings downstairs. Always.
      Wince has the evening shift: all floors.

    > ring
    Ding.
    Salver glides in beneath an empty tray.
      Salver carries anything warm upstairs. Always.
      Salver has the evening shift: all floors.

    > ring
    Ding.
    Magpie drops from the chandelier, jingling.
      Magpie carries anything that shines upstairs. Always.
      Magpie has the evening shift: all floors.

    > ring
    Ding.
    Ashby condenses out of a cough.
      Ashby knocks out his pipe on anything warm, leaving it dusty. Always.
      Ashby has the evening shift: all floors.

    > accept vole 1
    Miss Vole takes a room on the first floor. The carpetbag is in the lobby.

    > accept bluster 2
    Colonel Bluster takes a room on the second floor. The helmet is in the lobby.

    > accept frond 3
    Dr Frond takes a room on the third floor. The orchid is in the lobby.

    > accept pekoe 1
    Aunt Pekoe takes a room on the first floor. The teapot is in the lobby.

    > night
    NIGHT LOG, NIGHT 1
    The carpetbag, dusty in the lobby:
      evening   Hoist carries it up to the first floor.
                Suds washes it and leaves it wet.
                That sets off Crumpet, who hugs it until it's warm.
                That sets off Salver, who serves it up to the second floor.
                Ashby dusts it with pipe ash.
                Hoist carries it up to the third floor.
                Suds washes it and leaves it wet.
                That sets off Crumpet, who hugs it until it's warm.
                That sets off Salver, who serves it up to the attic.
                Ashby dusts it with pipe ash.
                That sets off Suds, who washes it and leaves it wet.
                That sets off Crumpet, who hugs it until it's warm.

    The helmet, wet in the lobby:
      evening   Buffle polishes it until it shines.
                That sets off Drizzle, who waters it.
                That sets off Sump, who hauls it, dripping, down to the cellar.
                Buffle polishes it until it shines.
                That sets off Drizzle, who waters it.

    The orchid, shiny in the lobby:
      evening   Clang strikes it and leaves it ringing.
                That sets off Hush, who shushes it into a bag.
                That sets off Rummage, who unwraps it, shiny as new.
                That sets off Magpie, who spirits it up to the first floor.
                Clang strikes it and leaves it ringing.
                That sets off Hush, who shushes it into a bag.
                That sets off Hoist, who carries it up to the second floor.
                Rummage unwraps it, shiny as new.
                That sets off Magpie, who spirits it up to the third floor.

    The teapot, ringing in the lobby:
      evening   Wince rushes it down to the cellar.

    The cat, shiny on the first floor:
      evening   Magpie spirits it up to the second floor.
                Clang strikes it and leaves it ringing.
                That sets off Hush, who shushes it into a bag.
                That sets off Hoist, who carries it up to the third floor.
                Rummage unwraps it, shiny as new.
                That sets off Magpie, who spirits it up to the attic.
                Clang strikes it and leaves it ringing.
                That sets off Hush, who shushes it into a bag.
                That sets off Rummage, who unwraps it, shiny as new.

    The fern, wet in the lobby:
      evening   Sump hauls it, dripping, down to the cellar.
                Buffle polishes it until it shines.
                That sets off Drizzle, who waters it.

    The stuffed moose, wet in the attic:
      evening   Sump hauls it, dripping, down to the third floor.
                Buffle polishes it until it shines.
                That sets off Drizzle, who waters it.
                That sets off Sump, who hauls it, dripping, down to the second
                floor.

    The kettle, warm in the cellar:
      evening   Salver serves it up to the lobby.
                Ashby dusts it with pipe ash.
                That sets off Suds, who washes it and leaves it wet.
                That sets off Crumpet, who hugs it until it's warm.
                That sets off Salver, who serves it up to the first floor.
                Ashby dusts it with pipe ash.

    Out of actions: Hoist, Buffle, Drizzle, Clang, Rummage, Sump, Suds, Crumpet,
                    Hush, Salver, Magpie and Ashby.

    BREAKFAST
    Miss Vole sighs and pays 2.
      no  my carpetbag on my floor (it's in the attic)
      +2  no chores on my floor in the midnight shift
    Colonel Bluster sighs and pays 7.
      no  my helmet shiny (it's wet)
      +7  at least 2 chores on my floor
    Dr Frond eats, glares and pays nothing.
      no  my orchid wet (it's shiny)
      no  the fern on my floor (it's in the cellar)
    Aunt Pekoe sighs and pays 4.
      +4  the kettle on my floor
      no  something warm on my floor
      no  my teapot wet (it's ringing)

    Takings 13, breakfasts 16, wages 13: a loss of 16 crowns.

    Miss Vole leaves without the carpetbag, which is in the attic.
    Colonel Bluster leaves without the helmet, which is in the cellar.
    Aunt Pekoe leaves without the teapot, which is in the cellar.
    The boiler warms the fern.
    The roof leaks on the cat.
    The roof leaks on the carpetbag.
    The boiler warms the helmet.
    The boiler warms the teapot.

    DAY 2
    This week's profit: -16 of the 200 for five stars, with 6 nights to go.
    Till: 14 crowns. Porters: 13. Orders left: 3.
      attic   wet cat, wet carpetbag (a bag)
      third   shiny suit of armour
      second  dusty piano, wet stuffed moose
      first   dusty kettle
      lobby   dusty desk bell
      cellar  warm fern, warm helmet, warm teapot

    WAITING AT THE DESK
      Madame Trill, a soprano, with a shiny hatbox (a bag)
        4 for my hatbox on my floor
        4 for the piano on my floor
        5 for something ringing on my floor
      Count Pall, homesick for his crypt, with a shiny coffin
        9 for my coffin dusty
        4 for my coffin on my floor
        2 for nothing shiny on my floor
      Professor Slow, travelling with a friend, with a dusty tortoise
        9 for my tortoise warm
        4 for my tortoise on my floor
      Mr Tally, a student of inefficiency, with a bagged parcel
        9 for my parcel handled by 4 different porters
        7 for at least 5 chores on my floor

    > trace orchid
    TRACE OF THE ORCHID
      day 1              Its owner leaves it in the lobby, shiny.
      night 1, evening   Clang strikes it and leaves it ringing.
      night 1, evening   Hush shushes it into a bag.
      night 1, evening   Rummage unwraps it, shiny as new.
      night 1, evening   Magpie spirits it up to the first floor.
      night 1, evening   Clang strikes it and leaves it ringing.
      night 1, evening   Hush shushes it into a bag.
      night 1, evening   Hoist carries it up to the second floor.
      night 1, evening   Rummage unwraps it, shiny as new.
      night 1, evening   Magpie spirits it up to the third floor.
      day 2              It goes home from the third floor.
    It's now out of the hotel, and shiny.

    > trace teapot
    TRACE OF THE TEAPOT
      day 1              Its owner leaves it in the lobby, ringing.
      night 1, evening   Wince rushes it down to the cellar.
      day 2              The boiler warms it.
    It's now in the cellar, and warm.
    """)
}

test "a porter who strikes the desk bell brings another" {
  check_game("""
    > ring
    Ding.
    Hoist unfolds himself from the dumbwaiter.
      Hoist carries any unattended bag upstairs. Always.
      Hoist has the evening shift: all floors.

    > ring
    Ding.
    Buffle backs in through the door, wiping out her own footprints.
      Buffle polishes whatever is wet. Always.
      Buffle has the evening shift: all floors.

    > ring
    Ding.
    Drizzle has apparently been behind the curtain all along, with a can.
      Drizzle waters anything that shines. Always.
      Drizzle has the evening shift: all floors.

    > ring
    Ding.
    Clang marches in with a very small hammer.
      Clang strikes anything that shines, to hear it ring. Always.
      Clang has the evening shift: all floors.

    > assign drizzle attic dawn
    Drizzle has the dawn shift: attic.

    > assign buffle lobby evening
    Buffle has the evening shift: lobby.

    > assign clang lobby midnight
    Clang has the midnight shift: lobby.

    > splash bell
    Mrs Plumb empties a jug over the desk bell.
    Orders left: 2.

    > foretell bell
    Mrs Plumb peers into her teacup.
    The desk bell, wet in the lobby:
      evening   Buffle polishes it until it shines.
      midnight  That sets off Clang, who strikes it and leaves it ringing.
    It would end up ringing, in the lobby.

    > night
    NIGHT LOG, NIGHT 1
    The desk bell, wet in the lobby:
      evening   Buffle polishes it until it shines.
      midnight  That sets off Clang, who strikes it and leaves it ringing.

    The fern, wet in the lobby:
      evening   Buffle polishes it until it shines.
      midnight  That sets off Clang, who strikes it and leaves it ringing.

    Did nothing: Hoist and Drizzle.

    BREAKFAST
    Takings 0, breakfasts 0, wages 4: a loss of 4 crowns.

    Dust settles on the desk bell, no longer ringing.
    Dust settles on the fern, no longer ringing.

    The desk bell rang in the night. It doesn't care who rings it.
    Rummage lets herself out of a parcel that came on Tuesday.
      Rummage unwraps anything bagged, and it comes out shiny. Always.
      Rummage has the evening shift: all floors.

    DAY 2
    This week's profit: -4 of the 200 for five stars, with 6 nights to go.
    Till: 26 crowns. Porters: 5. Orders left: 3.
      attic   wet stuffed moose
      third   shiny suit of armour
      second  dusty piano
      first   shiny cat
      lobby   dusty desk bell, dusty fern
      cellar  warm kettle

    WAITING AT THE DESK
      Madame Trill, a soprano, with a shiny hatbox (a bag)
        4 for my hatbox on my floor
        4 for the piano on my floor
        5 for something ringing on my floor
      Count Pall, homesick for his crypt, with a shiny coffin
        9 for my coffin dusty
        4 for my coffin on my floor
        2 for nothing shiny on my floor
      Professor Slow, travelling with a friend, with a dusty tortoise
        9 for my tortoise warm
        4 for my tortoise on my floor
      Mr Tally, a student of inefficiency, with a bagged parcel
        9 for my parcel handled by 4 different porters
        7 for at least 5 chores on my floor

    > trace bell
    TRACE OF THE DESK BELL
    It came with the hotel, dusty in the lobby.
      day 1              Mrs Plumb empties a jug over it.
      night 1, evening   Buffle polishes it until it shines.
      night 1, midnight  Clang strikes it and leaves it ringing.
      day 2              Dust settles on it, no longer ringing.
    It's now in the lobby, and dusty.

    > staff
    EVENING SHIFT
      Hoist     all floors    carries any unattended bag upstairs
      Buffle    lobby         polishes whatever is wet
      Rummage   all floors    unwraps anything bagged, and it comes out shiny

    MIDNIGHT SHIFT
      Clang     lobby         strikes anything that shines, to hear it ring

    DAWN SHIFT
      Drizzle   attic         waters anything that shines
    """)
}
