// Whole games in which the player foretells, moves, cancels and undoes. A typed line follows "> ".
import ./transcript { check_game }

test "foretelling is free, and its takings are breakfast's" {
  check_game("""
    > foretell
    Mrs Plumb peers into her teacup.
    "I see no guests," she says, "because you haven't accepted any."
    Takings 0, breakfasts 0, wages 0: a profit of 0 crowns.

    > ring
    Ding.
    Hoist unfolds himself from the dumbwaiter.
      Hoist carries any unattended bag upstairs. Always.
      Hoist has the evening shift: all floors.

    > foretell
    Mrs Plumb peers into her teacup.
    "I see no guests," she says, "because you haven't accepted any."
    Takings 0, breakfasts 0, wages 1: a loss of 1 crown.

    > accept pekoe 1
    Aunt Pekoe takes a room on the first floor. The teapot is in the lobby.

    > foretell
    Mrs Plumb peers into her teacup.
    Aunt Pekoe would pay 0.
      no  the kettle on my floor (it's in the cellar)
      no  something warm on my floor
      no  my teapot wet (it's ringing)
    Takings 0, breakfasts 4, wages 1: a loss of 5 crowns.

    > carry kettle 1
    Mrs Plumb carries the kettle to the first floor.
    Orders left: 2.

    > splash teapot
    Mrs Plumb empties a jug over the teapot.
    Orders left: 1.

    > lock cat
    Mrs Plumb locks the cat in the glass cabinet on the first floor.
    Orders left: 0.

    > foretell
    Mrs Plumb peers into her teacup.
    Aunt Pekoe would pay 18.
      +4  the kettle on my floor
      +5  something warm on my floor (the kettle is)
      +5  my teapot wet
    Takings 18, breakfasts 4, wages 1: a profit of 13 crowns.

    > foretell cat
    Mrs Plumb peers into her teacup.
    It would end up shiny, locked up on the first floor.

    > splash piano
    Mrs Plumb has had her orders for today, and has put her feet up.

    > night
    NIGHT LOG, NIGHT 1
    Nothing stirs.
    Did nothing: Hoist.

    BREAKFAST
    Aunt Pekoe is enchanted, and pays 18, including a tip of 4.
      +4  the kettle on my floor
      +5  something warm on my floor (the kettle is)
      +5  my teapot wet

    Takings 18, breakfasts 4, wages 1: a profit of 13 crowns.

    Dust settles on the kettle, no longer warm.

    DAY 2
    This week's profit: 13 of the 200 for five stars, with 6 nights to go.
    Till: 43 crowns. Porters: 1. Orders left: 3.
      attic   wet stuffed moose
      third   shiny suit of armour
      second  dusty piano
      first   dusty kettle, shiny cat
      lobby   dusty desk bell, wet fern
      cellar  -

    WAITING AT THE DESK
      Madame Trill, a soprano, with a shiny hatbox (a bag)
        4 for my hatbox on my floor
        4 for the piano on my floor
        5 for something ringing on my floor
      Count Pall, homesick for his crypt, with a shiny coffin
        9 for my coffin dusty
        4 for my coffin on my floor
        2 for nothing shiny on my floor
      Professor Slow, travelling with a friend, with a dusty tortoise
        9 for my tortoise warm
        4 for my tortoise on my floor
      Mr Tally, a student of inefficiency, with a bagged parcel
        9 for my parcel handled by 4 different porters
        7 for at least 5 chores on my floor
    """)
}

test "a foretelling's reasons follow each assignment and undo" {
  check_game("""
    > ring
    Ding.
    Hoist unfolds himself from the dumbwaiter.
      Hoist carries any unattended bag upstairs. Always.
      Hoist has the evening shift: all floors.

    > ring
    Ding.
    Buffle backs in through the door, wiping out her own footprints.
      Buffle polishes whatever is wet. Always.
      Buffle has the evening shift: all floors.

    > ring
    Ding.
    Drizzle has apparently been behind the curtain all along, with a can.
      Drizzle waters anything that shines. Always.
      Drizzle has the evening shift: all floors.

    > foretell helmet
    The helmet isn't in the hotel.

    > accept bluster 2
    Colonel Bluster takes a room on the second floor. The helmet is in the lobby.

    > foretell helmet
    Mrs Plumb peers into her teacup.
    The helmet, wet in the lobby:
      evening   Buffle polishes it until it shines.
                That sets off Drizzle, who waters it.
                Round it goes again: the last 2 steps, 3 times more.
    It would end up wet, in the lobby.
      Buffle runs out of actions, spent on the helmet.

    > assign drizzle lobby dawn
    Drizzle has the dawn shift: lobby.

    > assign buffle lobby
    Buffle has the evening shift: lobby.

    > foretell helmet
    Mrs Plumb peers into her teacup.
    The helmet, wet in the lobby:
      evening   Buffle polishes it until it shines.
      dawn      That sets off Drizzle, who waters it.
    It would end up wet, in the lobby.
      Buffle's shift is over by then.

    > assign buffle 3
    Buffle has the evening shift: third.

    > foretell the helmet
    Mrs Plumb peers into her teacup.
    It would end up wet, in the lobby.
      Buffle doesn't cover that floor.

    > undo
    Taken back: Buffle's assignment.
    Orders left: 3.

    > undo
    Taken back: Buffle's assignment.
    Orders left: 3.

    > undo
    Taken back: Drizzle's assignment.
    Orders left: 3.

    > assign buffle dawn
    Buffle has the dawn shift: all floors.

    > foretell helmet
    Mrs Plumb peers into her teacup.
    The helmet, wet in the lobby:
      dawn      Buffle polishes it until it shines.
    It would end up shiny, in the lobby.
      Drizzle's shift is over by then.

    > foretell the stuffed moose
    Mrs Plumb peers into her teacup.
    It would end up wet, in the attic.
      Buffle runs out of actions, spent on the suit of armour, the cat, the helmet
      and the fern.
    """)
}

test "a bag and the bills follow a guest who moves" {
  check_game("""
    > ring
    Ding.
    Hoist unfolds himself from the dumbwaiter.
      Hoist carries any unattended bag upstairs. Always.
      Hoist has the evening shift: all floors.

    > accept vole 1
    Miss Vole takes a room on the first floor. The carpetbag is in the lobby.

    > accept bluster 2
    Colonel Bluster takes a room on the second floor. The helmet is in the lobby.

    > accept frond 2
    Dr Frond takes a room on the second floor. The orchid is in the lobby.

    > move pekoe 3
    Aunt Pekoe has no room tonight. Try: guests

    > move vole 1
    Miss Vole is already on the first floor.

    > move vole 2
    There's no free room on the second floor. Floors 1, 2 and 3 have two rooms
    each.

    > move vole attic
    There's no free room in the attic. Floors 1, 2 and 3 have two rooms each.

    > foretell carpetbag
    Mrs Plumb peers into her teacup.
    The carpetbag, dusty in the lobby:
      evening   Hoist carries it up to the first floor.
    It would end up dusty, on the first floor.

    > move bluster 1
    Colonel Bluster moves to the first floor.

    > move vole 2
    Miss Vole moves to the second floor.

    > guests
    STAYING TONIGHT
      Miss Vole, on the second floor
        4 for my carpetbag on my floor
        2 for no chores on my floor in the midnight shift
      Colonel Bluster, on the first floor
        9 for my helmet shiny
        7 for at least 2 chores on my floor
      Dr Frond, on the second floor
        5 for my orchid wet
        4 for the fern on my floor

    WAITING AT THE DESK
      Aunt Pekoe, who would kill for a cup, with a ringing teapot
        4 for the kettle on my floor
        5 for something warm on my floor
        5 for my teapot wet

    > foretell carpetbag
    Mrs Plumb peers into her teacup.
    The carpetbag, dusty in the lobby:
      evening   Hoist carries it up to the first floor.
                Hoist carries it up to the second floor.
    It would end up dusty, on the second floor.

    > assign hoist lobby
    Hoist has the evening shift: lobby.

    > foretell carpetbag
    Mrs Plumb peers into her teacup.
    The carpetbag, dusty in the lobby:
      evening   Hoist carries it up to the first floor.
    It would end up dusty, on the first floor.
      Hoist doesn't cover that floor.

    > undo
    Taken back: Hoist's assignment.
    Orders left: 3.

    > night
    NIGHT LOG, NIGHT 1
    The carpetbag, dusty in the lobby:
      evening   Hoist carries it up to the first floor.
                Hoist carries it up to the second floor.

    BREAKFAST
    Miss Vole is enchanted, and pays 10, including a tip of 4.
      +4  my carpetbag on my floor
      +2  no chores on my floor in the midnight shift
    Colonel Bluster sighs and pays 7.
      no  my helmet shiny (it's wet)
      +7  at least 2 chores on my floor
    Dr Frond eats, glares and pays nothing.
      no  my orchid wet (it's shiny)
      no  the fern on my floor (it's in the lobby)

    Takings 17, breakfasts 12, wages 1: a profit of 4 crowns.

    DAY 2
    This week's profit: 4 of the 200 for five stars, with 6 nights to go.
    Till: 34 crowns. Porters: 1. Orders left: 3.
      attic   wet stuffed moose
      third   shiny suit of armour
      second  dusty piano
      first   shiny cat
      lobby   dusty desk bell, wet fern
      cellar  warm kettle

    WAITING AT THE DESK
      Madame Trill, a soprano, with a shiny hatbox (a bag)
        4 for my hatbox on my floor
        4 for the piano on my floor
        5 for something ringing on my floor
      Count Pall, homesick for his crypt, with a shiny coffin
        9 for my coffin dusty
        4 for my coffin on my floor
        2 for nothing shiny on my floor
      Professor Slow, travelling with a friend, with a dusty tortoise
        9 for my tortoise warm
        4 for my tortoise on my floor
      Mr Tally, a student of inefficiency, with a bagged parcel
        9 for my parcel handled by 4 different porters
        7 for at least 5 chores on my floor
    """)
}

test "undo goes back to the morning, and passes over rings" {
  check_game("""
    > undo
    There's nothing to take back today.

    > accept vole 1
    Miss Vole takes a room on the first floor. The carpetbag is in the lobby.

    > ring
    Ding.
    Hoist unfolds himself from the dumbwaiter.
      Hoist carries any unattended bag upstairs. Always.
      Hoist has the evening shift: all floors.

    > assign hoist evening
    Hoist has the evening shift: all floors.

    > move vole 3
    Miss Vole moves to the third floor.

    > carry bell attic
    Mrs Plumb carries the desk bell to the attic.
    Orders left: 2.

    > splash carpetbag
    Mrs Plumb empties a jug over the carpetbag.
    Orders left: 1.

    > lock cat
    Mrs Plumb locks the cat in the glass cabinet on the first floor.
    Orders left: 0.

    > splash piano
    Mrs Plumb has had her orders for today, and has put her feet up.

    > ring
    Ding.
    Buffle backs in through the door, wiping out her own footprints.
      Buffle polishes whatever is wet. Always.
      Buffle has the evening shift: all floors.

    > undo
    Taken back: the order for the cat.
    Orders left: 1.

    > splash piano
    Mrs Plumb empties a jug over the piano.
    Orders left: 0.

    > undo
    Taken back: the order for the piano.
    Orders left: 1.

    > undo
    Taken back: the order for the carpetbag.
    Orders left: 2.

    > undo
    Taken back: the order for the desk bell.
    Orders left: 3.

    > undo
    Taken back: Miss Vole's move.
    Orders left: 3.

    > undo
    Taken back: Hoist's assignment.
    Orders left: 3.

    > undo
    Taken back: Miss Vole's booking.
    Orders left: 3.

    > undo
    There's nothing to take back today.

    > look
    DAY 1
    This week's profit: 0 of the 200 for five stars, with 7 nights to go.
    Till: 30 crowns. Porters: 2. Orders left: 3.
      attic   wet stuffed moose
      third   shiny suit of armour
      second  dusty piano
      first   shiny cat
      lobby   dusty desk bell, wet fern
      cellar  warm kettle

    WAITING AT THE DESK
      Miss Vole, a governess on the run, with a dusty carpetbag (a bag)
        4 for my carpetbag on my floor
        2 for no chores on my floor in the midnight shift
      Colonel Bluster, on parade tomorrow, with a wet helmet
        9 for my helmet shiny
        7 for at least 2 chores on my floor
      Dr Frond, a botanist, with a shiny orchid
        5 for my orchid wet
        4 for the fern on my floor
      Aunt Pekoe, who would kill for a cup, with a ringing teapot
        4 for the kettle on my floor
        5 for something warm on my floor
        5 for my teapot wet

    > trace carpetbag
    The carpetbag has never been in the hotel.

    > trace bell
    TRACE OF THE DESK BELL
    It came with the hotel, dusty in the lobby.
    It's now in the lobby, and dusty.
    """)
}

test "after an undo, things draw the porters as they did before" {
  check_game("""
    > ring
    Ding.
    Hoist unfolds himself from the dumbwaiter.
      Hoist carries any unattended bag upstairs. Always.
      Hoist has the evening shift: all floors.

    > ring
    Ding.
    Buffle backs in through the door, wiping out her own footprints.
      Buffle polishes whatever is wet. Always.
      Buffle has the evening shift: all floors.

    > ring
    Ding.
    Drizzle has apparently been behind the curtain all along, with a can.
      Drizzle waters anything that shines. Always.
      Drizzle has the evening shift: all floors.

    > accept bluster 2
    Colonel Bluster takes a room on the second floor. The helmet is in the lobby.

    > foretell fern
    Mrs Plumb peers into her teacup.
    It would end up wet, in the lobby.
      Buffle runs out of actions, spent on the helmet.

    > carry fern 1
    Mrs Plumb carries the fern to the first floor.
    Orders left: 2.

    > foretell helmet
    Mrs Plumb peers into her teacup.
    It would end up wet, in the lobby.
      Buffle runs out of actions, spent on the fern.

    > undo
    Taken back: the order for the fern.
    Orders left: 3.

    > foretell fern
    Mrs Plumb peers into her teacup.
    It would end up wet, in the lobby.
      Buffle runs out of actions, spent on the helmet.

    > night
    NIGHT LOG, NIGHT 1
    The helmet, wet in the lobby:
      evening   Buffle polishes it until it shines.
                That sets off Drizzle, who waters it.
                Round it goes again: the last 2 steps, 3 times more.

    Out of actions: Buffle and Drizzle.
    Did nothing: Hoist.

    BREAKFAST
    Colonel Bluster eats, glares and pays nothing.
      no  my helmet shiny (it's wet)
      no  at least 2 chores on my floor (I counted 0)

    Takings 0, breakfasts 4, wages 3: a loss of 7 crowns.

    DAY 2
    This week's profit: -7 of the 200 for five stars, with 6 nights to go.
    Till: 23 crowns. Porters: 3. Orders left: 3.
      attic   wet stuffed moose
      third   shiny suit of armour
      second  dusty piano
      first   shiny cat
      lobby   dusty desk bell, wet fern
      cellar  warm kettle

    WAITING AT THE DESK
      Madame Trill, a soprano, with a shiny hatbox (a bag)
        4 for my hatbox on my floor
        4 for the piano on my floor
        5 for something ringing on my floor
      Count Pall, homesick for his crypt, with a shiny coffin
        9 for my coffin dusty
        4 for my coffin on my floor
        2 for nothing shiny on my floor
      Professor Slow, travelling with a friend, with a dusty tortoise
        9 for my tortoise warm
        4 for my tortoise on my floor
      Mr Tally, a student of inefficiency, with a bagged parcel
        9 for my parcel handled by 4 different porters
        7 for at least 5 chores on my floor

    > undo
    There's nothing to take back today.
    """)
}

test "undo leaves lost property, and its past, alone" {
  check_game("""
    > accept vole 1
    Miss Vole takes a room on the first floor. The carpetbag is in the lobby.

    > carry carpetbag attic
    Mrs Plumb carries the carpetbag to the attic.
    Orders left: 2.

    > night
    NIGHT LOG, NIGHT 1
    Nothing stirs.

    BREAKFAST
    Miss Vole sighs and pays 2.
      no  my carpetbag on my floor (it's in the attic)
      +2  no chores on my floor in the midnight shift

    Takings 2, breakfasts 4, wages 0: a loss of 2 crowns.

    Miss Vole leaves without the carpetbag, which is in the attic.
    The roof leaks on the carpetbag.

    DAY 2
    This week's profit: -2 of the 200 for five stars, with 6 nights to go.
    Till: 28 crowns. Porters: 0. Orders left: 3.
      attic   wet stuffed moose, wet carpetbag (a bag)
      third   shiny suit of armour
      second  dusty piano
      first   shiny cat
      lobby   dusty desk bell, wet fern
      cellar  warm kettle

    WAITING AT THE DESK
      Madame Trill, a soprano, with a shiny hatbox (a bag)
        4 for my hatbox on my floor
        4 for the piano on my floor
        5 for something ringing on my floor
      Count Pall, homesick for his crypt, with a shiny coffin
        9 for my coffin dusty
        4 for my coffin on my floor
        2 for nothing shiny on my floor
      Professor Slow, travelling with a friend, with a dusty tortoise
        9 for my tortoise warm
        4 for my tortoise on my floor
      Mr Tally, a student of inefficiency, with a bagged parcel
        9 for my parcel handled by 4 different porters
        7 for at least 5 chores on my floor

    > undo
    There's nothing to take back today.

    > night
    NIGHT LOG, NIGHT 2
    Nothing stirs.

    BREAKFAST
    Takings 0, breakfasts 0, wages 0: a profit of 0 crowns.

    DAY 3
    This week's profit: -2 of the 200 for five stars, with 5 nights to go.
    Till: 28 crowns. Porters: 0. Orders left: 3.
      attic   wet stuffed moose, wet carpetbag (a bag)
      third   shiny suit of armour
      second  dusty piano
      first   shiny cat
      lobby   dusty desk bell, wet fern
      cellar  warm kettle

    WAITING AT THE DESK
      Judge Peruke, due in court at nine, with a wet wig
        9 for my wig dusty
        9 for my wig handled by 3 different porters
      Mr Nobody, who was never here, with a shiny statuette
        9 for my statuette bagged
        4 for my statuette on my floor
        2 for no chores on my floor in the dawn shift
      Widow Moggs, who prefers animals, with a warm basket (a bag)
        4 for my basket on my floor
        4 for the cat on my floor
        2 for nothing ringing on my floor
      Canon Snore, who must not miss his train, with a dusty alarm clock
        9 for my alarm clock ringing
        4 for my alarm clock on my floor
        2 for no chores on my floor in the midnight shift

    > night
    NIGHT LOG, NIGHT 3
    Nothing stirs.

    BREAKFAST
    Takings 0, breakfasts 0, wages 0: a profit of 0 crowns.

    DAY 4
    This week's profit: -2 of the 200 for five stars, with 4 nights to go.
    Till: 28 crowns. Porters: 0. Orders left: 3.
      attic   wet stuffed moose, wet carpetbag (a bag)
      third   shiny suit of armour
      second  dusty piano
      first   shiny cat
      lobby   dusty desk bell, wet fern
      cellar  warm kettle

    WAITING AT THE DESK
      Captain Brine, unable to sleep on dry land, with a dusty kitbag (a bag)
        4 for my kitbag on my floor
        5 for my kitbag wet
        5 for something wet on my floor
      Mr Ague, who feels a chill coming, with a wet satchel (a bag)
        4 for my satchel on my floor
        5 for something warm on my floor
        2 for nothing wet on my floor
      Herr Oompah, a one-man band, with a wet tuba
        9 for my tuba ringing
        7 for at least 4 chores on my floor
      Old Yukon, lonely for the north, with a dusty rucksack (a bag)
        4 for my rucksack on my floor
        4 for the stuffed moose on my floor

    > night
    NIGHT LOG, NIGHT 4
    Nothing stirs.

    BREAKFAST
    Takings 0, breakfasts 0, wages 0: a profit of 0 crowns.

    DAY 5
    This week's profit: -2 of the 200 for five stars, with 3 nights to go.
    Till: 28 crowns. Porters: 0. Orders left: 3.
      attic   wet stuffed moose, wet carpetbag (a bag)
      third   shiny suit of armour
      second  dusty piano
      first   shiny cat
      lobby   dusty desk bell, wet fern
      cellar  warm kettle

    WAITING AT THE DESK
      Miss Quill, a novelist short of a plot, with a shiny valise (a bag)
        9 for my valise handled by 3 different porters
        4 for my valise on my floor
        7 for at least 3 chores on my floor
      Sir Errant, born too late, with a wet saddlebag (a bag)
        4 for my saddlebag on my floor
        4 for the suit of armour on my floor
        5 for something shiny on my floor
      Lady Gilt, who dresses for breakfast, with a wet tiara
        9 for my tiara shiny
        4 for my tiara on my floor
        2 for nothing dusty on my floor
      Mrs Gander, expecting a happy event, with a shiny goose egg
        9 for my goose egg warm
        9 for my goose egg handled by 2 different porters
        2 for no chores on my floor in the evening shift

    > night
    NIGHT LOG, NIGHT 5
    Nothing stirs.

    BREAKFAST
    Takings 0, breakfasts 0, wages 0: a profit of 0 crowns.

    DAY 6
    This week's profit: -2 of the 200 for five stars, with 2 nights to go.
    Till: 28 crowns. Porters: 0. Orders left: 3.
      attic   wet stuffed moose, wet carpetbag (a bag)
      third   shiny suit of armour
      second  dusty piano
      first   shiny cat
      lobby   dusty desk bell, wet fern
      cellar  warm kettle

    WAITING AT THE DESK
      Miss Vole, a governess on the run, back for the wet carpetbag (a bag)
        4 for my carpetbag on my floor
        2 for no chores on my floor in the midnight shift
      Mr Nobody, who was never here, with a shiny statuette
        9 for my statuette bagged
        4 for my statuette on my floor
        2 for no chores on my floor in the dawn shift
      Dr Frond, a botanist, with a shiny orchid
        5 for my orchid wet
        4 for the fern on my floor
      Colonel Bluster, on parade tomorrow, with a wet helmet
        9 for my helmet shiny
        7 for at least 2 chores on my floor

    > ring
    Ding.
    Hoist unfolds himself from the dumbwaiter.
      Hoist carries any unattended bag upstairs. Always.
      Hoist has the evening shift: all floors.

    > accept vole 2
    Miss Vole takes a room on the second floor. The carpetbag is in the attic.

    > foretell carpetbag
    Mrs Plumb peers into her teacup.
    It would end up wet, in the attic.

    > carry carpetbag 2
    Mrs Plumb carries the carpetbag to the second floor.
    Orders left: 2.

    > undo
    Taken back: the order for the carpetbag.
    Orders left: 3.

    > undo
    Taken back: Miss Vole's booking.
    Orders left: 3.

    > trace carpetbag
    TRACE OF THE CARPETBAG
      day 1              Its owner leaves it in the lobby, dusty.
      day 1              Mrs Plumb carries it to the attic.
      day 2              The roof leaks on it.
    It's now in the attic, and wet.

    > look
    DAY 6
    This week's profit: -2 of the 200 for five stars, with 2 nights to go.
    Till: 28 crowns. Porters: 1. Orders left: 3.
      attic   wet stuffed moose, wet carpetbag (a bag)
      third   shiny suit of armour
      second  dusty piano
      first   shiny cat
      lobby   dusty desk bell, wet fern
      cellar  warm kettle

    WAITING AT THE DESK
      Miss Vole, a governess on the run, back for the wet carpetbag (a bag)
        4 for my carpetbag on my floor
        2 for no chores on my floor in the midnight shift
      Mr Nobody, who was never here, with a shiny statuette
        9 for my statuette bagged
        4 for my statuette on my floor
        2 for no chores on my floor in the dawn shift
      Dr Frond, a botanist, with a shiny orchid
        5 for my orchid wet
        4 for the fern on my floor
      Colonel Bluster, on parade tomorrow, with a wet helmet
        9 for my helmet shiny
        7 for at least 2 chores on my floor
    """)
}

test "reasons come in hiring order, and an undo can lock a thing up again" {
  check_game("""
    > ring
    Ding.
    Hoist unfolds himself from the dumbwaiter.
      Hoist carries any unattended bag upstairs. Always.
      Hoist has the evening shift: all floors.

    > ring
    Ding.
    Buffle backs in through the door, wiping out her own footprints.
      Buffle polishes whatever is wet. Always.
      Buffle has the evening shift: all floors.

    > ring
    Ding.
    Drizzle has apparently been behind the curtain all along, with a can.
      Drizzle waters anything that shines. Always.
      Drizzle has the evening shift: all floors.

    > ring
    Ding.
    Clang marches in with a very small hammer.
      Clang strikes anything that shines, to hear it ring. Always.
      Clang has the evening shift: all floors.

    > ring
    Ding.
    Rummage lets herself out of a parcel that came on Tuesday.
      Rummage unwraps anything bagged, and it comes out shiny. Always.
      Rummage has the evening shift: all floors.

    > ring
    Ding.
    Sump climbs out of a drain and bows.
      Sump carries whatever is wet downstairs. Always.
      Sump has the evening shift: all floors.

    > ring
    Ding.
    Suds rises from the laundry chute, pink to the elbows.
      Suds washes anything dusty. Always.
      Suds has the evening shift: all floors.

    > ring
    Ding.
    Crumpet steps out of the fireplace, gently steaming.
      Crumpet warms whatever is wet. Always.
      Crumpet has the evening shift: all floors.

    > accept frond 1
    Dr Frond takes a room on the first floor. The orchid is in the lobby.

    > assign buffle 3 midnight
    Buffle has the midnight shift: third.

    > assign drizzle lobby dawn
    Drizzle has the dawn shift: lobby.

    > assign clang attic
    Clang has the evening shift: attic.

    > assign sump lobby
    Sump has the evening shift: lobby.

    > assign crumpet cellar
    Crumpet has the evening shift: cellar.

    > foretell orchid
    Mrs Plumb peers into her teacup.
    The orchid, shiny in the lobby:
      dawn      Drizzle waters it.
    It would end up wet, in the lobby.
      Buffle doesn't cover that floor.
      Sump's shift is over by then.
      Crumpet doesn't cover that floor.

    > lock orchid
    Mrs Plumb locks the orchid in the glass cabinet in the lobby.
    Orders left: 2.

    > carry orchid 1
    Mrs Plumb lets the orchid out of the cabinet, and carries it to the first
    floor.
    Orders left: 1.

    > undo
    Taken back: the order for the orchid.
    Orders left: 2.

    > foretell orchid
    Mrs Plumb peers into her teacup.
    It would end up shiny, locked up in the lobby.

    > trace orchid
    TRACE OF THE ORCHID
      day 1              Its owner leaves it in the lobby, shiny.
      day 1              Mrs Plumb locks it in the glass cabinet in the lobby.
    It's now locked up in the lobby, and shiny.
    """)
}

test "a cancelled guest waits at the desk again, and has no bill or breakfast" {
  check_game("""
    > ring
    Ding.
    Hoist unfolds himself from the dumbwaiter.
      Hoist carries any unattended bag upstairs. Always.
      Hoist has the evening shift: all floors.

    > ring
    Ding.
    Buffle backs in through the door, wiping out her own footprints.
      Buffle polishes whatever is wet. Always.
      Buffle has the evening shift: all floors.

    > ring
    Ding.
    Drizzle has apparently been behind the curtain all along, with a can.
      Drizzle waters anything that shines. Always.
      Drizzle has the evening shift: all floors.

    > accept bluster 2
    Colonel Bluster takes a room on the second floor. The helmet is in the lobby.

    > accept vole 1
    Miss Vole takes a room on the first floor. The carpetbag is in the lobby.

    > assign hoist lobby-1
    Hoist has the evening shift: lobby-first.

    > foretell
    Mrs Plumb peers into her teacup.
    Colonel Bluster would pay 0.
      no  my helmet shiny (it's wet)
      no  at least 2 chores on my floor (I counted 0)
    Miss Vole would pay 10.
      +4  my carpetbag on my floor
      +2  no chores on my floor in the midnight shift
    Takings 10, breakfasts 8, wages 3: a loss of 1 crown.

    > cancel bluster
    Colonel Bluster's booking is cancelled.

    > foretell
    Mrs Plumb peers into her teacup.
    Miss Vole would pay 10.
      +4  my carpetbag on my floor
      +2  no chores on my floor in the midnight shift
    Takings 10, breakfasts 4, wages 3: a profit of 3 crowns.

    > look
    DAY 1
    This week's profit: 0 of the 200 for five stars, with 7 nights to go.
    Till: 30 crowns. Porters: 3. Orders left: 3.
      attic   wet stuffed moose
      third   shiny suit of armour
      second  dusty piano
      first   [Miss Vole], shiny cat
      lobby   dusty desk bell, wet fern, dusty carpetbag (a bag)
      cellar  warm kettle

    STAYING TONIGHT
      Miss Vole, on the first floor
        4 for my carpetbag on my floor
        2 for no chores on my floor in the midnight shift

    WAITING AT THE DESK
      Colonel Bluster, on parade tomorrow, with a wet helmet
        9 for my helmet shiny
        7 for at least 2 chores on my floor
      Dr Frond, a botanist, with a shiny orchid
        5 for my orchid wet
        4 for the fern on my floor
      Aunt Pekoe, who would kill for a cup, with a ringing teapot
        4 for the kettle on my floor
        5 for something warm on my floor
        5 for my teapot wet

    > staff
    EVENING SHIFT
      Hoist     lobby-first   carries any unattended bag upstairs
      Buffle    all floors    polishes whatever is wet
      Drizzle   all floors    waters anything that shines

    > trace helmet
    The helmet has never been in the hotel.

    > trace carpetbag
    TRACE OF THE CARPETBAG
      day 1              Its owner leaves it in the lobby, dusty.
    It's now in the lobby, and dusty.

    > night
    NIGHT LOG, NIGHT 1
    The carpetbag, dusty in the lobby:
      evening   Hoist carries it up to the first floor.

    The fern, wet in the lobby:
      evening   Buffle polishes it until it shines.
                That sets off Drizzle, who waters it.
                Round it goes again: the last 2 steps, 3 times more.

    Out of actions: Buffle and Drizzle.

    BREAKFAST
    Miss Vole is enchanted, and pays 10, including a tip of 4.
      +4  my carpetbag on my floor
      +2  no chores on my floor in the midnight shift

    Takings 10, breakfasts 4, wages 3: a profit of 3 crowns.

    DAY 2
    This week's profit: 3 of the 200 for five stars, with 6 nights to go.
    Till: 33 crowns. Porters: 3. Orders left: 3.
      attic   wet stuffed moose
      third   shiny suit of armour
      second  dusty piano
      first   shiny cat
      lobby   dusty desk bell, wet fern
      cellar  warm kettle

    WAITING AT THE DESK
      Madame Trill, a soprano, with a shiny hatbox (a bag)
        4 for my hatbox on my floor
        4 for the piano on my floor
        5 for something ringing on my floor
      Count Pall, homesick for his crypt, with a shiny coffin
        9 for my coffin dusty
        4 for my coffin on my floor
        2 for nothing shiny on my floor
      Professor Slow, travelling with a friend, with a dusty tortoise
        9 for my tortoise warm
        4 for my tortoise on my floor
      Mr Tally, a student of inefficiency, with a bagged parcel
        9 for my parcel handled by 4 different porters
        7 for at least 5 chores on my floor
    """)
}

test "cancelling needs a booking and no order, and other orders stand" {
  check_game("""
    > cancel vole
    Miss Vole has no room tonight. Try: guests

    > cancel
    Write it like this: cancel GUEST (send a guest back to the desk)

    > cancel cat
    You don't know anyone called "cat". Try: guests

    > accept vole 1
    Miss Vole takes a room on the first floor. The carpetbag is in the lobby.

    > cancel vole 1
    Write it like this: cancel GUEST (send a guest back to the desk)

    > lock cat
    Mrs Plumb locks the cat in the glass cabinet on the first floor.
    Orders left: 2.

    > splash piano
    Mrs Plumb empties a jug over the piano.
    Orders left: 1.

    > carry kettle 1
    Mrs Plumb carries the kettle to the first floor.
    Orders left: 0.

    > cancel Miss Vole
    Miss Vole's booking is cancelled.

    > cancel vole
    Miss Vole has no room tonight. Try: guests

    > move vole 2
    Miss Vole has no room tonight. Try: guests

    > foretell carpetbag
    The carpetbag isn't in the hotel.

    > look
    DAY 1
    This week's profit: 0 of the 200 for five stars, with 7 nights to go.
    Till: 30 crowns. Porters: 0. Orders left: 0.
      attic   wet stuffed moose
      third   shiny suit of armour
      second  wet piano
      first   warm kettle, shiny cat (locked up)
      lobby   dusty desk bell, wet fern
      cellar  -

    WAITING AT THE DESK
      Miss Vole, a governess on the run, with a dusty carpetbag (a bag)
        4 for my carpetbag on my floor
        2 for no chores on my floor in the midnight shift
      Colonel Bluster, on parade tomorrow, with a wet helmet
        9 for my helmet shiny
        7 for at least 2 chores on my floor
      Dr Frond, a botanist, with a shiny orchid
        5 for my orchid wet
        4 for the fern on my floor
      Aunt Pekoe, who would kill for a cup, with a ringing teapot
        4 for the kettle on my floor
        5 for something warm on my floor
        5 for my teapot wet

    > trace piano
    TRACE OF THE PIANO
    It came with the hotel, dusty on the second floor.
      day 1              Mrs Plumb empties a jug over it.
    It's now on the second floor, and wet.

    > night
    NIGHT LOG, NIGHT 1
    Nothing stirs.

    BREAKFAST
    Takings 0, breakfasts 0, wages 0: a profit of 0 crowns.

    Dust settles on the kettle, no longer warm.

    DAY 2
    This week's profit: 0 of the 200 for five stars, with 6 nights to go.
    Till: 30 crowns. Porters: 0. Orders left: 3.
      attic   wet stuffed moose
      third   shiny suit of armour
      second  wet piano
      first   dusty kettle, shiny cat
      lobby   dusty desk bell, wet fern
      cellar  -

    WAITING AT THE DESK
      Madame Trill, a soprano, with a shiny hatbox (a bag)
        4 for my hatbox on my floor
        4 for the piano on my floor
        5 for something ringing on my floor
      Count Pall, homesick for his crypt, with a shiny coffin
        9 for my coffin dusty
        4 for my coffin on my floor
        2 for nothing shiny on my floor
      Professor Slow, travelling with a friend, with a dusty tortoise
        9 for my tortoise warm
        4 for my tortoise on my floor
      Mr Tally, a student of inefficiency, with a bagged parcel
        9 for my parcel handled by 4 different porters
        7 for at least 5 chores on my floor

    > undo
    There's nothing to take back today.
    """)
}

test "a cancellation frees the room, and booking again comes last" {
  check_game("""
    > ring
    Ding.
    Hoist unfolds himself from the dumbwaiter.
      Hoist carries any unattended bag upstairs. Always.
      Hoist has the evening shift: all floors.

    > accept vole 1
    Miss Vole takes a room on the first floor. The carpetbag is in the lobby.

    > accept bluster 1
    Colonel Bluster takes a room on the first floor. The helmet is in the lobby.

    > accept frond 1
    There's no free room on the first floor. Floors 1, 2 and 3 have two rooms each.

    > cancel vole
    Miss Vole's booking is cancelled.

    > accept frond 1
    Dr Frond takes a room on the first floor. The orchid is in the lobby.

    > accept vole 1
    There's no free room on the first floor. Floors 1, 2 and 3 have two rooms each.

    > accept vole 2
    Miss Vole takes a room on the second floor. The carpetbag is in the lobby.

    > guests
    STAYING TONIGHT
      Colonel Bluster, on the first floor
        9 for my helmet shiny
        7 for at least 2 chores on my floor
      Dr Frond, on the first floor
        5 for my orchid wet
        4 for the fern on my floor
      Miss Vole, on the second floor
        4 for my carpetbag on my floor
        2 for no chores on my floor in the midnight shift

    WAITING AT THE DESK
      Aunt Pekoe, who would kill for a cup, with a ringing teapot
        4 for the kettle on my floor
        5 for something warm on my floor
        5 for my teapot wet

    > night
    NIGHT LOG, NIGHT 1
    The carpetbag, dusty in the lobby:
      evening   Hoist carries it up to the first floor.
                Hoist carries it up to the second floor.

    BREAKFAST
    Colonel Bluster sighs and pays 7.
      no  my helmet shiny (it's wet)
      +7  at least 2 chores on my floor
    Dr Frond eats, glares and pays nothing.
      no  my orchid wet (it's shiny)
      no  the fern on my floor (it's in the lobby)
    Miss Vole is enchanted, and pays 10, including a tip of 4.
      +4  my carpetbag on my floor
      +2  no chores on my floor in the midnight shift

    Takings 17, breakfasts 12, wages 1: a profit of 4 crowns.

    DAY 2
    This week's profit: 4 of the 200 for five stars, with 6 nights to go.
    Till: 34 crowns. Porters: 1. Orders left: 3.
      attic   wet stuffed moose
      third   shiny suit of armour
      second  dusty piano
      first   shiny cat
      lobby   dusty desk bell, wet fern
      cellar  warm kettle

    WAITING AT THE DESK
      Madame Trill, a soprano, with a shiny hatbox (a bag)
        4 for my hatbox on my floor
        4 for the piano on my floor
        5 for something ringing on my floor
      Count Pall, homesick for his crypt, with a shiny coffin
        9 for my coffin dusty
        4 for my coffin on my floor
        2 for nothing shiny on my floor
      Professor Slow, travelling with a friend, with a dusty tortoise
        9 for my tortoise warm
        4 for my tortoise on my floor
      Mr Tally, a student of inefficiency, with a bagged parcel
        9 for my parcel handled by 4 different porters
        7 for at least 5 chores on my floor

    > cancel vole
    Miss Vole has no room tonight. Try: guests

    > trace carpetbag
    TRACE OF THE CARPETBAG
      day 1              Its owner leaves it in the lobby, dusty.
      night 1, evening   Hoist carries it up to the first floor.
      night 1, evening   Hoist carries it up to the second floor.
      day 2              It goes home from the second floor.
    It's now out of the hotel, and dusty.
    """)
}

test "undo counts a cancellation as one more decision" {
  check_game("""
    > ring
    Ding.
    Hoist unfolds himself from the dumbwaiter.
      Hoist carries any unattended bag upstairs. Always.
      Hoist has the evening shift: all floors.

    > ring
    Ding.
    Buffle backs in through the door, wiping out her own footprints.
      Buffle polishes whatever is wet. Always.
      Buffle has the evening shift: all floors.

    > accept bluster 2
    Colonel Bluster takes a room on the second floor. The helmet is in the lobby.

    > accept frond 1
    Dr Frond takes a room on the first floor. The orchid is in the lobby.

    > move bluster 3
    Colonel Bluster moves to the third floor.

    > carry fern 1
    Mrs Plumb carries the fern to the first floor.
    Orders left: 2.

    > cancel bluster
    Colonel Bluster's booking is cancelled.

    > assign buffle dawn
    Buffle has the dawn shift: all floors.

    > ring
    Ding.
    Drizzle has apparently been behind the curtain all along, with a can.
      Drizzle waters anything that shines. Always.
      Drizzle has the evening shift: all floors.

    > undo
    Taken back: Buffle's assignment.
    Orders left: 2.

    > undo
    Taken back: Colonel Bluster's cancellation.
    Orders left: 2.

    > guests
    STAYING TONIGHT
      Colonel Bluster, on the third floor
        9 for my helmet shiny
        7 for at least 2 chores on my floor
      Dr Frond, on the first floor
        5 for my orchid wet
        4 for the fern on my floor

    WAITING AT THE DESK
      Miss Vole, a governess on the run, with a dusty carpetbag (a bag)
        4 for my carpetbag on my floor
        2 for no chores on my floor in the midnight shift
      Aunt Pekoe, who would kill for a cup, with a ringing teapot
        4 for the kettle on my floor
        5 for something warm on my floor
        5 for my teapot wet

    > foretell helmet
    Mrs Plumb peers into her teacup.
    It would end up wet, in the lobby.
      Buffle runs out of actions, spent on the fern.

    > trace helmet
    TRACE OF THE HELMET
      day 1              Its owner leaves it in the lobby, wet.
    It's now in the lobby, and wet.

    > undo
    Taken back: the order for the fern.
    Orders left: 3.

    > undo
    Taken back: Colonel Bluster's move.
    Orders left: 3.

    > undo
    Taken back: Dr Frond's booking.
    Orders left: 3.

    > undo
    Taken back: Colonel Bluster's booking.
    Orders left: 3.

    > undo
    There's nothing to take back today.

    > trace helmet
    The helmet has never been in the hotel.
    """)
}

test "a cancellation leaves lost property where it is" {
  check_game("""
    > accept vole 1
    Miss Vole takes a room on the first floor. The carpetbag is in the lobby.

    > carry carpetbag attic
    Mrs Plumb carries the carpetbag to the attic.
    Orders left: 2.

    > night
    NIGHT LOG, NIGHT 1
    Nothing stirs.

    BREAKFAST
    Miss Vole sighs and pays 2.
      no  my carpetbag on my floor (it's in the attic)
      +2  no chores on my floor in the midnight shift

    Takings 2, breakfasts 4, wages 0: a loss of 2 crowns.

    Miss Vole leaves without the carpetbag, which is in the attic.
    The roof leaks on the carpetbag.

    DAY 2
    This week's profit: -2 of the 200 for five stars, with 6 nights to go.
    Till: 28 crowns. Porters: 0. Orders left: 3.
      attic   wet stuffed moose, wet carpetbag (a bag)
      third   shiny suit of armour
      second  dusty piano
      first   shiny cat
      lobby   dusty desk bell, wet fern
      cellar  warm kettle

    WAITING AT THE DESK
      Madame Trill, a soprano, with a shiny hatbox (a bag)
        4 for my hatbox on my floor
        4 for the piano on my floor
        5 for something ringing on my floor
      Count Pall, homesick for his crypt, with a shiny coffin
        9 for my coffin dusty
        4 for my coffin on my floor
        2 for nothing shiny on my floor
      Professor Slow, travelling with a friend, with a dusty tortoise
        9 for my tortoise warm
        4 for my tortoise on my floor
      Mr Tally, a student of inefficiency, with a bagged parcel
        9 for my parcel handled by 4 different porters
        7 for at least 5 chores on my floor

    > night
    NIGHT LOG, NIGHT 2
    Nothing stirs.

    BREAKFAST
    Takings 0, breakfasts 0, wages 0: a profit of 0 crowns.

    DAY 3
    This week's profit: -2 of the 200 for five stars, with 5 nights to go.
    Till: 28 crowns. Porters: 0. Orders left: 3.
      attic   wet stuffed moose, wet carpetbag (a bag)
      third   shiny suit of armour
      second  dusty piano
      first   shiny cat
      lobby   dusty desk bell, wet fern
      cellar  warm kettle

    WAITING AT THE DESK
      Judge Peruke, due in court at nine, with a wet wig
        9 for my wig dusty
        9 for my wig handled by 3 different porters
      Mr Nobody, who was never here, with a shiny statuette
        9 for my statuette bagged
        4 for my statuette on my floor
        2 for no chores on my floor in the dawn shift
      Widow Moggs, who prefers animals, with a warm basket (a bag)
        4 for my basket on my floor
        4 for the cat on my floor
        2 for nothing ringing on my floor
      Canon Snore, who must not miss his train, with a dusty alarm clock
        9 for my alarm clock ringing
        4 for my alarm clock on my floor
        2 for no chores on my floor in the midnight shift

    > night
    NIGHT LOG, NIGHT 3
    Nothing stirs.

    BREAKFAST
    Takings 0, breakfasts 0, wages 0: a profit of 0 crowns.

    DAY 4
    This week's profit: -2 of the 200 for five stars, with 4 nights to go.
    Till: 28 crowns. Porters: 0. Orders left: 3.
      attic   wet stuffed moose, wet carpetbag (a bag)
      third   shiny suit of armour
      second  dusty piano
      first   shiny cat
      lobby   dusty desk bell, wet fern
      cellar  warm kettle

    WAITING AT THE DESK
      Captain Brine, unable to sleep on dry land, with a dusty kitbag (a bag)
        4 for my kitbag on my floor
        5 for my kitbag wet
        5 for something wet on my floor
      Mr Ague, who feels a chill coming, with a wet satchel (a bag)
        4 for my satchel on my floor
        5 for something warm on my floor
        2 for nothing wet on my floor
      Herr Oompah, a one-man band, with a wet tuba
        9 for my tuba ringing
        7 for at least 4 chores on my floor
      Old Yukon, lonely for the north, with a dusty rucksack (a bag)
        4 for my rucksack on my floor
        4 for the stuffed moose on my floor

    > night
    NIGHT LOG, NIGHT 4
    Nothing stirs.

    BREAKFAST
    Takings 0, breakfasts 0, wages 0: a profit of 0 crowns.

    DAY 5
    This week's profit: -2 of the 200 for five stars, with 3 nights to go.
    Till: 28 crowns. Porters: 0. Orders left: 3.
      attic   wet stuffed moose, wet carpetbag (a bag)
      third   shiny suit of armour
      second  dusty piano
      first   shiny cat
      lobby   dusty desk bell, wet fern
      cellar  warm kettle

    WAITING AT THE DESK
      Miss Quill, a novelist short of a plot, with a shiny valise (a bag)
        9 for my valise handled by 3 different porters
        4 for my valise on my floor
        7 for at least 3 chores on my floor
      Sir Errant, born too late, with a wet saddlebag (a bag)
        4 for my saddlebag on my floor
        4 for the suit of armour on my floor
        5 for something shiny on my floor
      Lady Gilt, who dresses for breakfast, with a wet tiara
        9 for my tiara shiny
        4 for my tiara on my floor
        2 for nothing dusty on my floor
      Mrs Gander, expecting a happy event, with a shiny goose egg
        9 for my goose egg warm
        9 for my goose egg handled by 2 different porters
        2 for no chores on my floor in the evening shift

    > night
    NIGHT LOG, NIGHT 5
    Nothing stirs.

    BREAKFAST
    Takings 0, breakfasts 0, wages 0: a profit of 0 crowns.

    DAY 6
    This week's profit: -2 of the 200 for five stars, with 2 nights to go.
    Till: 28 crowns. Porters: 0. Orders left: 3.
      attic   wet stuffed moose, wet carpetbag (a bag)
      third   shiny suit of armour
      second  dusty piano
      first   shiny cat
      lobby   dusty desk bell, wet fern
      cellar  warm kettle

    WAITING AT THE DESK
      Miss Vole, a governess on the run, back for the wet carpetbag (a bag)
        4 for my carpetbag on my floor
        2 for no chores on my floor in the midnight shift
      Mr Nobody, who was never here, with a shiny statuette
        9 for my statuette bagged
        4 for my statuette on my floor
        2 for no chores on my floor in the dawn shift
      Dr Frond, a botanist, with a shiny orchid
        5 for my orchid wet
        4 for the fern on my floor
      Colonel Bluster, on parade tomorrow, with a wet helmet
        9 for my helmet shiny
        7 for at least 2 chores on my floor

    > accept vole 2
    Miss Vole takes a room on the second floor. The carpetbag is in the attic.

    > cancel vole
    Miss Vole's booking is cancelled.

    > trace carpetbag
    TRACE OF THE CARPETBAG
      day 1              Its owner leaves it in the lobby, dusty.
      day 1              Mrs Plumb carries it to the attic.
      day 2              The roof leaks on it.
    It's now in the attic, and wet.

    > look
    DAY 6
    This week's profit: -2 of the 200 for five stars, with 2 nights to go.
    Till: 28 crowns. Porters: 0. Orders left: 3.
      attic   wet stuffed moose, wet carpetbag (a bag)
      third   shiny suit of armour
      second  dusty piano
      first   shiny cat
      lobby   dusty desk bell, wet fern
      cellar  warm kettle

    WAITING AT THE DESK
      Miss Vole, a governess on the run, back for the wet carpetbag (a bag)
        4 for my carpetbag on my floor
        2 for no chores on my floor in the midnight shift
      Mr Nobody, who was never here, with a shiny statuette
        9 for my statuette bagged
        4 for my statuette on my floor
        2 for no chores on my floor in the dawn shift
      Dr Frond, a botanist, with a shiny orchid
        5 for my orchid wet
        4 for the fern on my floor
      Colonel Bluster, on parade tomorrow, with a wet helmet
        9 for my helmet shiny
        7 for at least 2 chores on my floor
    """)
}

test "a belonging that's brought in again is the freshest, until that's undone" {
  check_game("""
    > ring
    Ding.
    Hoist unfolds himself from the dumbwaiter.
      Hoist carries any unattended bag upstairs. Always.
      Hoist has the evening shift: all floors.

    > ring
    Ding.
    Buffle backs in through the door, wiping out her own footprints.
      Buffle polishes whatever is wet. Always.
      Buffle has the evening shift: all floors.

    > ring
    Ding.
    Drizzle has apparently been behind the curtain all along, with a can.
      Drizzle waters anything that shines. Always.
      Drizzle has the evening shift: all floors.

    > accept bluster 2
    Colonel Bluster takes a room on the second floor. The helmet is in the lobby.

    > splash piano
    Mrs Plumb empties a jug over the piano.
    Orders left: 2.

    > foretell helmet
    Mrs Plumb peers into her teacup.
    It would end up wet, in the lobby.
      Buffle runs out of actions, spent on the piano.

    > cancel bluster
    Colonel Bluster's booking is cancelled.

    > accept bluster 3
    Colonel Bluster takes a room on the third floor. The helmet is in the lobby.

    > foretell helmet
    Mrs Plumb peers into her teacup.
    The helmet, wet in the lobby:
      evening   Buffle polishes it until it shines.
                That sets off Drizzle, who waters it.
                Round it goes again: the last 2 steps, 3 times more.
    It would end up wet, in the lobby.
      Buffle runs out of actions, spent on the helmet.

    > undo
    Taken back: Colonel Bluster's booking.
    Orders left: 2.

    > foretell helmet
    The helmet isn't in the hotel.

    > undo
    Taken back: Colonel Bluster's cancellation.
    Orders left: 2.

    > foretell helmet
    Mrs Plumb peers into her teacup.
    It would end up wet, in the lobby.
      Buffle runs out of actions, spent on the piano.

    > night
    NIGHT LOG, NIGHT 1
    The piano, wet on the second floor:
      evening   Buffle polishes it until it shines.
                That sets off Drizzle, who waters it.
                Round it goes again: the last 2 steps, 3 times more.

    Out of actions: Buffle and Drizzle.
    Did nothing: Hoist.

    BREAKFAST
    Colonel Bluster sighs and pays 7.
      no  my helmet shiny (it's wet)
      +7  at least 2 chores on my floor

    Takings 7, breakfasts 4, wages 3: a profit of 0 crowns.

    DAY 2
    This week's profit: 0 of the 200 for five stars, with 6 nights to go.
    Till: 30 crowns. Porters: 3. Orders left: 3.
      attic   wet stuffed moose
      third   shiny suit of armour
      second  wet piano
      first   shiny cat
      lobby   dusty desk bell, wet fern
      cellar  warm kettle

    WAITING AT THE DESK
      Madame Trill, a soprano, with a shiny hatbox (a bag)
        4 for my hatbox on my floor
        4 for the piano on my floor
        5 for something ringing on my floor
      Count Pall, homesick for his crypt, with a shiny coffin
        9 for my coffin dusty
        4 for my coffin on my floor
        2 for nothing shiny on my floor
      Professor Slow, travelling with a friend, with a dusty tortoise
        9 for my tortoise warm
        4 for my tortoise on my floor
      Mr Tally, a student of inefficiency, with a bagged parcel
        9 for my parcel handled by 4 different porters
        7 for at least 5 chores on my floor
    """)
}
