// Whole games about foretelling.
import ./transcript { check_game }

test "foretelling is free, and its takings are breakfast's" {
  check_game("""
    > foretell
    Mrs Plumb peers into her teacup.
    "I see no guests," she says, "because you haven't accepted any."
    Takings 0, breakfasts 0, wages 0: a profit of 0 crowns.

    > ring
    Ding.
    Hoist unfolds himself from the dumbwaiter.
      Hoist carries any unattended bag upstairs. Always.
      Hoist has the evening shift: all floors.

    > foretell
    Mrs Plumb peers into her teacup.
    "I see no guests," she says, "because you haven't accepted any."
    Takings 0, breakfasts 0, wages 1: a loss of 1 crown.

    > accept pekoe 1
    Aunt Pekoe takes a room on the first floor. The teapot is in the lobby.

    > foretell
    Mrs Plumb peers into her teacup.
    Aunt Pekoe would pay 0.
      no  the kettle on my floor (it's in the cellar)
      no  something warm on my floor
      no  my teapot wet (it's ringing)
    Takings 0, breakfasts 4, wages 1: a loss of 5 crowns.

    > carry kettle 1
    Mrs Plumb carries the kettle to the first floor.
    Orders left: 2.

    > splash teapot
    Mrs Plumb empties a jug over the teapot.
    Orders left: 1.

    > lock cat
    Mrs Plumb locks the cat in the glass cabinet on the first floor.
    Orders left: 0.

    > foretell
    Mrs Plumb peers into her teacup.
    Aunt Pekoe would pay 18.
      +4  the kettle on my floor
      +5  something warm on my floor (the kettle is)
      +5  my teapot wet
    Takings 18, breakfasts 4, wages 1: a profit of 13 crowns.

    > foretell cat
    Mrs Plumb peers into her teacup.
    It would end up shiny, locked up on the first floor.

    > splash piano
    Mrs Plumb has had her orders for today, and has put her feet up.

    > night
    NIGHT LOG, NIGHT 1
    Nothing stirs.
    Did nothing: Hoist.

    BREAKFAST
    Aunt Pekoe is enchanted, and pays 18, including a tip of 4.
      +4  the kettle on my floor
      +5  something warm on my floor (the kettle is)
      +5  my teapot wet

    Takings 18, breakfasts 4, wages 1: a profit of 13 crowns.

    Dust settles on the kettle, no longer warm.

    DAY 2
    This week's profit: 13 of the 200 for five stars, with 6 nights to go.
    Till: 43 crowns. Porters: 1. Orders left: 3.
      attic   wet stuffed moose
      third   shiny suit of armour
      second  dusty piano
      first   dusty kettle, shiny cat
      lobby   dusty desk bell, wet fern
      cellar  -

    WAITING AT THE DESK
      Madame Trill, a soprano, with a shiny hatbox (a bag)
        4 for my hatbox on my floor
        4 for the piano on my floor
        5 for something ringing on my floor
      Count Pall, homesick for his crypt, with a shiny coffin
        9 for my coffin dusty
        4 for my coffin on my floor
        2 for nothing shiny on my floor
      Professor Slow, travelling with a friend, with a dusty tortoise
        9 for my tortoise warm
        4 for my tortoise on my floor
      Mr Tally, a student of inefficiency, with a bagged parcel
        9 for my parcel handled by 4 different porters
        7 for at least 5 chores on my floor
    """)
}

test "a foretelling's reasons follow each assignment and undo" {
  check_game("""
    > ring
    Ding.
    Hoist unfolds himself from the dumbwaiter.
      Hoist carries any unattended bag upstairs. Always.
      Hoist has the evening shift: all floors.

    > ring
    Ding.
    Buffle backs in through the door, wiping out her own footprints.
      Buffle polishes whatever is wet. Always.
      Buffle has the evening shift: all floors.

    > ring
    Ding.
    Drizzle has apparently been behind the curtain all along, with a can.
      Drizzle waters anything that shines. Always.
      Drizzle has the evening shift: all floors.

    > foretell helmet
    The helmet isn't in the hotel.

    > accept bluster 2
    Colonel Bluster takes a room on the second floor. The helmet is in the lobby.

    > foretell helmet
    Mrs Plumb peers into her teacup.
    The helmet, wet in the lobby:
      evening   Buffle polishes it until it shines.
                That sets off Drizzle, who waters it.
                Round it goes again: the last 2 steps, 3 times more.
    It would end up wet, in the lobby.
      Buffle runs out of actions, spent on the helmet.

    > assign drizzle lobby dawn
    Drizzle has the dawn shift: lobby.

    > assign buffle lobby
    Buffle has the evening shift: lobby.

    > foretell helmet
    Mrs Plumb peers into her teacup.
    The helmet, wet in the lobby:
      evening   Buffle polishes it until it shines.
      dawn      That sets off Drizzle, who waters it.
    It would end up wet, in the lobby.
      Buffle's shift is over by then.

    > assign buffle 3
    Buffle has the evening shift: third.

    > foretell the helmet
    Mrs Plumb peers into her teacup.
    It would end up wet, in the lobby.
      Buffle doesn't cover that floor.

    > undo
    Taken back: Buffle's assignment.
    Orders left: 3.

    > undo
    Taken back: Buffle's assignment.
    Orders left: 3.

    > undo
    Taken back: Drizzle's assignment.
    Orders left: 3.

    > assign buffle dawn
    Buffle has the dawn shift: all floors.

    > foretell helmet
    Mrs Plumb peers into her teacup.
    The helmet, wet in the lobby:
      dawn      Buffle polishes it until it shines.
    It would end up shiny, in the lobby.
      Drizzle's shift is over by then.

    > foretell the stuffed moose
    Mrs Plumb peers into her teacup.
    It would end up wet, in the attic.
      Buffle runs out of actions, spent on the suit of armour, the cat, the helmet
      and the fern.
    """)
}

test "reasons come in hiring order, and an undo can lock a thing up again" {
  check_game("""
    > ring
    Ding.
    Hoist unfolds himself from the dumbwaiter.
      Hoist carries any unattended bag upstairs. Always.
      Hoist has the evening shift: all floors.

    > ring
    Ding.
    Buffle backs in through the door, wiping out her own footprints.
      Buffle polishes whatever is wet. Always.
      Buffle has the evening shift: all floors.

    > ring
    Ding.
    Drizzle has apparently been behind the curtain all along, with a can.
      Drizzle waters anything that shines. Always.
      Drizzle has the evening shift: all floors.

    > ring
    Ding.
    Clang marches in with a very small hammer.
      Clang strikes anything that shines, to hear it ring. Always.
      Clang has the evening shift: all floors.

    > ring
    Ding.
    Rummage lets herself out of a parcel that came on Tuesday.
      Rummage unwraps anything bagged, and it comes out shiny. Always.
      Rummage has the evening shift: all floors.

    > ring
    Ding.
    Sump climbs out of a drain and bows.
      Sump carries whatever is wet downstairs. Always.
      Sump has the evening shift: all floors.

    > ring
    Ding.
    Suds rises from the laundry chute, pink to the elbows.
      Suds washes anything dusty. Always.
      Suds has the evening shift: all floors.

    > ring
    Ding.
    Crumpet steps out of the fireplace, gently steaming.
      Crumpet warms whatever is wet. Always.
      Crumpet has the evening shift: all floors.

    > accept frond 1
    Dr Frond takes a room on the first floor. The orchid is in the lobby.

    > assign buffle 3 midnight
    Buffle has the midnight shift: third.

    > assign drizzle lobby dawn
    Drizzle has the dawn shift: lobby.

    > assign clang attic
    Clang has the evening shift: attic.

    > assign sump lobby
    Sump has the evening shift: lobby.

    > assign crumpet cellar
    Crumpet has the evening shift: cellar.

    > foretell orchid
    Mrs Plumb peers into her teacup.
    The orchid, shiny in the lobby:
      dawn      Drizzle waters it.
    It would end up wet, in the lobby.
      Buffle doesn't cover that floor.
      Sump's shift is over by then.
      Crumpet doesn't cover that floor.

    > lock orchid
    Mrs Plumb locks the orchid in the glass cabinet in the lobby.
    Orders left: 2.

    > carry orchid 1
    Mrs Plumb lets the orchid out of the cabinet, and carries it to the first
    floor.
    Orders left: 1.

    > undo
    Taken back: the order for the orchid.
    Orders left: 2.

    > foretell orchid
    Mrs Plumb peers into her teacup.
    It would end up shiny, locked up in the lobby.

    > trace orchid
    TRACE OF THE ORCHID
      day 1              Its owner leaves it in the lobby, shiny.
      day 1              Mrs Plumb locks it in the glass cabinet in the lobby.
    It's now locked up in the lobby, and shiny.
    """)
}
