// Whole games about a week's profit, and its review in the Hotel Guide.
import ./transcript { check_game }

test "a week in debt earns no stars, and play goes on" {
  check_game("""
    > ring
    Ding.
    Hoist unfolds himself from the dumbwaiter.
      Hoist carries any unattended bag upstairs. Always.
      Hoist has the evening shift: all floors.

    > ring
    Ding.
    Buffle backs in through the door, wiping out her own footprints.
      Buffle polishes whatever is wet. Always.
      Buffle has the evening shift: all floors.

    > ring
    Ding.
    Drizzle has apparently been behind the curtain all along, with a can.
      Drizzle waters anything that shines. Always.
      Drizzle has the evening shift: all floors.

    > ring
    Ding.
    Clang marches in with a very small hammer.
      Clang strikes anything that shines, to hear it ring. Always.
      Clang has the evening shift: all floors.

    > ring
    Ding.
    Rummage lets herself out of a parcel that came on Tuesday.
      Rummage unwraps anything bagged, and it comes out shiny. Always.
      Rummage has the evening shift: all floors.

    > night
    NIGHT LOG, NIGHT 1
    The fern, wet in the lobby:
      evening   Buffle polishes it until it shines.
                That sets off Drizzle, who waters it.
                Round it goes again: the last 2 steps, 3 times more.

    The cat, shiny on the first floor:
      evening   Clang strikes it and leaves it ringing.

    The suit of armour, shiny on the third floor:
      evening   Clang strikes it and leaves it ringing.

    Out of actions: Buffle and Drizzle.
    Did nothing: Hoist and Rummage.

    BREAKFAST
    Takings 0, breakfasts 0, wages 5: a loss of 5 crowns.

    Dust settles on the cat, no longer ringing.
    Dust settles on the suit of armour, no longer ringing.

    DAY 2
    This week's profit: -5 of the 200 for five stars, with 6 nights to go.
    Till: 25 crowns. Porters: 5. Orders left: 3.
      attic   wet stuffed moose
      third   dusty suit of armour
      second  dusty piano
      first   dusty cat
      lobby   dusty desk bell, wet fern
      cellar  warm kettle

    WAITING AT THE DESK
      Madame Trill, a soprano, with a shiny hatbox (a bag)
        4 for my hatbox on my floor
        4 for the piano on my floor
        5 for something ringing on my floor
      Count Pall, homesick for his crypt, with a shiny coffin
        9 for my coffin dusty
        4 for my coffin on my floor
        2 for nothing shiny on my floor
      Professor Slow, travelling with a friend, with a dusty tortoise
        9 for my tortoise warm
        4 for my tortoise on my floor
      Mr Tally, a student of inefficiency, with a bagged parcel
        9 for my parcel handled by 4 different porters
        7 for at least 5 chores on my floor

    > night
    NIGHT LOG, NIGHT 2
    The fern, wet in the lobby:
      evening   Buffle polishes it until it shines.
                That sets off Drizzle, who waters it.
                Round it goes again: the last 2 steps, 3 times more.

    Out of actions: Buffle and Drizzle.
    Did nothing: Hoist, Clang and Rummage.

    BREAKFAST
    Takings 0, breakfasts 0, wages 5: a loss of 5 crowns.

    DAY 3
    This week's profit: -10 of the 200 for five stars, with 5 nights to go.
    Till: 20 crowns. Porters: 5. Orders left: 3.
      attic   wet stuffed moose
      third   dusty suit of armour
      second  dusty piano
      first   dusty cat
      lobby   dusty desk bell, wet fern
      cellar  warm kettle

    WAITING AT THE DESK
      Judge Peruke, due in court at nine, with a wet wig
        9 for my wig dusty
        9 for my wig handled by 3 different porters
      Mr Nobody, who was never here, with a shiny statuette
        9 for my statuette bagged
        4 for my statuette on my floor
        2 for no chores on my floor in the dawn shift
      Widow Moggs, who prefers animals, with a warm basket (a bag)
        4 for my basket on my floor
        4 for the cat on my floor
        2 for nothing ringing on my floor
      Canon Snore, who must not miss his train, with a dusty alarm clock
        9 for my alarm clock ringing
        4 for my alarm clock on my floor
        2 for no chores on my floor in the midnight shift

    > night
    NIGHT LOG, NIGHT 3
    The fern, wet in the lobby:
      evening   Buffle polishes it until it shines.
                That sets off Drizzle, who waters it.
                Round it goes again: the last 2 steps, 3 times more.

    Out of actions: Buffle and Drizzle.
    Did nothing: Hoist, Clang and Rummage.

    BREAKFAST
    Takings 0, breakfasts 0, wages 5: a loss of 5 crowns.

    DAY 4
    This week's profit: -15 of the 200 for five stars, with 4 nights to go.
    Till: 15 crowns. Porters: 5. Orders left: 3.
      attic   wet stuffed moose
      third   dusty suit of armour
      second  dusty piano
      first   dusty cat
      lobby   dusty desk bell, wet fern
      cellar  warm kettle

    WAITING AT THE DESK
      Captain Brine, unable to sleep on dry land, with a dusty kitbag (a bag)
        4 for my kitbag on my floor
        5 for my kitbag wet
        5 for something wet on my floor
      Mr Ague, who feels a chill coming, with a wet satchel (a bag)
        4 for my satchel on my floor
        5 for something warm on my floor
        2 for nothing wet on my floor
      Herr Oompah, a one-man band, with a wet tuba
        9 for my tuba ringing
        7 for at least 4 chores on my floor
      Old Yukon, lonely for the north, with a dusty rucksack (a bag)
        4 for my rucksack on my floor
        4 for the stuffed moose on my floor

    > night
    NIGHT LOG, NIGHT 4
    The fern, wet in the lobby:
      evening   Buffle polishes it until it shines.
                That sets off Drizzle, who waters it.
                Round it goes again: the last 2 steps, 3 times more.

    Out of actions: Buffle and Drizzle.
    Did nothing: Hoist, Clang and Rummage.

    BREAKFAST
    Takings 0, breakfasts 0, wages 5: a loss of 5 crowns.

    DAY 5
    This week's profit: -20 of the 200 for five stars, with 3 nights to go.
    Till: 10 crowns. Porters: 5. Orders left: 3.
      attic   wet stuffed moose
      third   dusty suit of armour
      second  dusty piano
      first   dusty cat
      lobby   dusty desk bell, wet fern
      cellar  warm kettle

    WAITING AT THE DESK
      Miss Quill, a novelist short of a plot, with a shiny valise (a bag)
        9 for my valise handled by 3 different porters
        4 for my valise on my floor
        7 for at least 3 chores on my floor
      Sir Errant, born too late, with a wet saddlebag (a bag)
        4 for my saddlebag on my floor
        4 for the suit of armour on my floor
        5 for something shiny on my floor
      Lady Gilt, who dresses for breakfast, with a wet tiara
        9 for my tiara shiny
        4 for my tiara on my floor
        2 for nothing dusty on my floor
      Mrs Gander, expecting a happy event, with a shiny goose egg
        9 for my goose egg warm
        9 for my goose egg handled by 2 different porters
        2 for no chores on my floor in the evening shift

    > night
    NIGHT LOG, NIGHT 5
    The fern, wet in the lobby:
      evening   Buffle polishes it until it shines.
                That sets off Drizzle, who waters it.
                Round it goes again: the last 2 steps, 3 times more.

    Out of actions: Buffle and Drizzle.
    Did nothing: Hoist, Clang and Rummage.

    BREAKFAST
    Takings 0, breakfasts 0, wages 5: a loss of 5 crowns.

    DAY 6
    This week's profit: -25 of the 200 for five stars, with 2 nights to go.
    Till: 5 crowns. Porters: 5. Orders left: 3.
      attic   wet stuffed moose
      third   dusty suit of armour
      second  dusty piano
      first   dusty cat
      lobby   dusty desk bell, wet fern
      cellar  warm kettle

    WAITING AT THE DESK
      Miss Vole, a governess on the run, with a dusty carpetbag (a bag)
        4 for my carpetbag on my floor
        2 for no chores on my floor in the midnight shift
      Mr Nobody, who was never here, with a shiny statuette
        9 for my statuette bagged
        4 for my statuette on my floor
        2 for no chores on my floor in the dawn shift
      Dr Frond, a botanist, with a shiny orchid
        5 for my orchid wet
        4 for the fern on my floor
      Colonel Bluster, on parade tomorrow, with a wet helmet
        9 for my helmet shiny
        7 for at least 2 chores on my floor

    > night
    NIGHT LOG, NIGHT 6
    The fern, wet in the lobby:
      evening   Buffle polishes it until it shines.
                That sets off Drizzle, who waters it.
                Round it goes again: the last 2 steps, 3 times more.

    Out of actions: Buffle and Drizzle.
    Did nothing: Hoist, Clang and Rummage.

    BREAKFAST
    Takings 0, breakfasts 0, wages 5: a loss of 5 crowns.

    DAY 7
    This week's profit: -30 of the 200 for five stars, with 1 night to go.
    Till: 0 crowns. Porters: 5. Orders left: 3.
      attic   wet stuffed moose
      third   dusty suit of armour
      second  dusty piano
      first   dusty cat
      lobby   dusty desk bell, wet fern
      cellar  warm kettle

    WAITING AT THE DESK
      Lady Gilt, who dresses for breakfast, with a wet tiara
        9 for my tiara shiny
        4 for my tiara on my floor
        2 for nothing dusty on my floor
      Sir Errant, born too late, with a wet saddlebag (a bag)
        4 for my saddlebag on my floor
        4 for the suit of armour on my floor
        5 for something shiny on my floor
      Canon Snore, who must not miss his train, with a dusty alarm clock
        9 for my alarm clock ringing
        4 for my alarm clock on my floor
        2 for no chores on my floor in the midnight shift
      Miss Quill, a novelist short of a plot, with a shiny valise (a bag)
        9 for my valise handled by 3 different porters
        4 for my valise on my floor
        7 for at least 3 chores on my floor

    > night
    NIGHT LOG, NIGHT 7
    The fern, wet in the lobby:
      evening   Buffle polishes it until it shines.
                That sets off Drizzle, who waters it.
                Round it goes again: the last 2 steps, 3 times more.

    Out of actions: Buffle and Drizzle.
    Did nothing: Hoist, Clang and Rummage.

    BREAKFAST
    Takings 0, breakfasts 0, wages 5: a loss of 5 crowns.

    THE HOTEL GUIDE
    The week ends with a loss of 35 crowns: 0 stars out of 5.
      .....  "Our inspector is still looking for his luggage."
    The inspector will be back next week. So will the porters, who never left.

    DAY 8
    This week's profit: 0 of the 200 for five stars, with 7 nights to go.
    Till: -5 crowns. Porters: 5. Orders left: 3.
      attic   wet stuffed moose
      third   dusty suit of armour
      second  dusty piano
      first   dusty cat
      lobby   dusty desk bell, wet fern
      cellar  warm kettle

    WAITING AT THE DESK
      Judge Peruke, due in court at nine, with a wet wig
        9 for my wig dusty
        9 for my wig handled by 3 different porters
      Captain Brine, unable to sleep on dry land, with a dusty kitbag (a bag)
        4 for my kitbag on my floor
        5 for my kitbag wet
        5 for something wet on my floor
      Widow Moggs, who prefers animals, with a warm basket (a bag)
        4 for my basket on my floor
        4 for the cat on my floor
        2 for nothing ringing on my floor
      Madame Trill, a soprano, with a shiny hatbox (a bag)
        4 for my hatbox on my floor
        4 for the piano on my floor
        5 for something ringing on my floor

    > night
    NIGHT LOG, NIGHT 8
    The fern, wet in the lobby:
      evening   Buffle polishes it until it shines.
                That sets off Drizzle, who waters it.
                Round it goes again: the last 2 steps, 3 times more.

    Out of actions: Buffle and Drizzle.
    Did nothing: Hoist, Clang and Rummage.

    BREAKFAST
    Takings 0, breakfasts 0, wages 5: a loss of 5 crowns.

    DAY 9
    This week's profit: -5 of the 200 for five stars, with 6 nights to go.
    Till: -10 crowns. Porters: 5. Orders left: 3.
      attic   wet stuffed moose
      third   dusty suit of armour
      second  dusty piano
      first   dusty cat
      lobby   dusty desk bell, wet fern
      cellar  warm kettle

    WAITING AT THE DESK
      Herr Oompah, a one-man band, with a wet tuba
        9 for my tuba ringing
        7 for at least 4 chores on my floor
      Mr Tally, a student of inefficiency, with a bagged parcel
        9 for my parcel handled by 4 different porters
        7 for at least 5 chores on my floor
      Aunt Pekoe, who would kill for a cup, with a ringing teapot
        4 for the kettle on my floor
        5 for something warm on my floor
        5 for my teapot wet
      Old Yukon, lonely for the north, with a dusty rucksack (a bag)
        4 for my rucksack on my floor
        4 for the stuffed moose on my floor
    """)
}

test "a good week earns five stars" {
  check_game("""
    > ring
    Ding.
    Hoist unfolds himself from the dumbwaiter.
      Hoist carries any unattended bag upstairs. Always.
      Hoist has the evening shift: all floors.

    > ring
    Ding.
    Buffle backs in through the door, wiping out her own footprints.
      Buffle polishes whatever is wet. Always.
      Buffle has the evening shift: all floors.

    > ring
    Ding.
    Drizzle has apparently been behind the curtain all along, with a can.
      Drizzle waters anything that shines. Always.
      Drizzle has the evening shift: all floors.

    > ring
    Ding.
    Clang marches in with a very small hammer.
      Clang strikes anything that shines, to hear it ring. Always.
      Clang has the evening shift: all floors.

    > ring
    Ding.
    Rummage lets herself out of a parcel that came on Tuesday.
      Rummage unwraps anything bagged, and it comes out shiny. Always.
      Rummage has the evening shift: all floors.

    > ring
    Ding.
    Sump climbs out of a drain and bows.
      Sump carries whatever is wet downstairs. Always.
      Sump has the evening shift: all floors.

    > assign hoist lobby-second evening
    Hoist has the evening shift: lobby-second.

    > assign buffle cellar-first midnight
    Buffle has the midnight shift: cellar-first.

    > assign drizzle lobby-first dawn
    Drizzle has the dawn shift: lobby-first.

    > assign clang second-attic dawn
    Clang has the dawn shift: second-attic.

    > assign rummage first-third evening
    Rummage has the evening shift: first-third.

    > assign sump lobby-first midnight
    Sump has the midnight shift: lobby-first.

    > accept vole 3
    Miss Vole takes a room on the third floor. The carpetbag is in the lobby.

    > accept bluster 2
    Colonel Bluster takes a room on the second floor. The helmet is in the lobby.

    > accept frond 2
    Dr Frond takes a room on the second floor. The orchid is in the lobby.

    > accept pekoe 1
    Aunt Pekoe takes a room on the first floor. The teapot is in the lobby.

    > carry kettle first
    Mrs Plumb carries the kettle to the first floor.
    Orders left: 2.

    > splash teapot
    Mrs Plumb empties a jug over the teapot.
    Orders left: 1.

    > carry fern second
    Mrs Plumb carries the fern to the second floor.
    Orders left: 0.

    > night
    NIGHT LOG, NIGHT 1
    The carpetbag, dusty in the lobby:
      evening   Hoist carries it up to the first floor.
                Hoist carries it up to the second floor.
                Hoist carries it up to the third floor.

    The teapot, wet in the lobby:
      midnight  Buffle polishes it until it shines.
      dawn      That sets off Drizzle, who waters it.

    The helmet, wet in the lobby:
      midnight  Sump hauls it, dripping, down to the cellar.
                Buffle polishes it until it shines.

    The suit of armour, shiny on the third floor:
      dawn      Clang strikes it and leaves it ringing.

    The orchid, shiny in the lobby:
      dawn      Drizzle waters it.

    The cat, shiny on the first floor:
      dawn      Drizzle waters it.

    Did nothing: Rummage.

    BREAKFAST
    Miss Vole is enchanted, and pays 10, including a tip of 4.
      +4  my carpetbag on my floor
      +2  no chores on my floor in the midnight shift
    Colonel Bluster is enchanted, and pays 20, including a tip of 4.
      +9  my helmet shiny
      +7  at least 2 chores on my floor
    Dr Frond is enchanted, and pays 13, including a tip of 4.
      +5  my orchid wet
      +4  the fern on my floor
    Aunt Pekoe is enchanted, and pays 18, including a tip of 4.
      +4  the kettle on my floor
      +5  something warm on my floor (the kettle is)
      +5  my teapot wet

    Takings 61, breakfasts 16, wages 6: a profit of 39 crowns.

    Colonel Bluster leaves without the helmet, which is in the cellar.
    Dust settles on the kettle, no longer warm.
    Dust settles on the suit of armour, no longer ringing.
    The boiler warms the helmet.

    DAY 2
    This week's profit: 39 of the 200 for five stars, with 6 nights to go.
    Till: 69 crowns. Porters: 6. Orders left: 3.
      attic   wet stuffed moose
      third   dusty suit of armour
      second  wet fern, dusty piano
      first   dusty kettle, wet cat
      lobby   dusty desk bell
      cellar  warm helmet

    WAITING AT THE DESK
      Madame Trill, a soprano, with a shiny hatbox (a bag)
        4 for my hatbox on my floor
        4 for the piano on my floor
        5 for something ringing on my floor
      Count Pall, homesick for his crypt, with a shiny coffin
        9 for my coffin dusty
        4 for my coffin on my floor
        2 for nothing shiny on my floor
      Professor Slow, travelling with a friend, with a dusty tortoise
        9 for my tortoise warm
        4 for my tortoise on my floor
      Mr Tally, a student of inefficiency, with a bagged parcel
        9 for my parcel handled by 4 different porters
        7 for at least 5 chores on my floor

    > assign hoist lobby-attic evening
    Hoist has the evening shift: lobby-attic.

    > assign buffle lobby-attic dawn
    Buffle has the dawn shift: lobby-attic.

    > assign drizzle first-attic midnight
    Drizzle has the midnight shift: first-attic.

    > assign clang lobby-attic evening
    Clang has the evening shift: lobby-attic.

    > assign rummage cellar-attic midnight
    Rummage has the midnight shift: all floors.

    > assign sump lobby-attic evening
    Sump has the evening shift: lobby-attic.

    > accept trill 2
    Madame Trill takes a room on the second floor. The hatbox is in the lobby.

    > accept pall 2
    Count Pall takes a room on the second floor. The coffin is in the lobby.

    > accept tally 1
    Mr Tally takes a room on the first floor. The parcel is in the lobby.

    > carry cat lobby
    Mrs Plumb carries the cat to the lobby.
    Orders left: 2.

    > carry coffin second
    Mrs Plumb carries the coffin to the second floor.
    Orders left: 1.

    > night
    NIGHT LOG, NIGHT 2
    The parcel, bagged in the lobby:
      evening   Hoist carries it up to the first floor.
      midnight  Rummage unwraps it, shiny as new.
                That sets off Drizzle, who waters it.
      dawn      That sets off Buffle, who polishes it until it shines.

    The coffin, shiny on the second floor:
      evening   Clang strikes it and leaves it ringing.

    The cat, wet in the lobby:
      evening   Sump hauls it, dripping, down to the cellar.

    The hatbox, shiny in the lobby:
      evening   Hoist carries it up to the first floor.
                Clang strikes it and leaves it ringing.
                Hoist carries it up to the second floor.

    The fern, wet on the second floor:
      evening   Sump hauls it, dripping, down to the first floor.
                Sump hauls it, dripping, down to the lobby.
                Sump hauls it, dripping, down to the cellar.

    The stuffed moose, wet in the attic:
      dawn      Buffle polishes it until it shines.

    Out of actions: Sump.

    BREAKFAST
    Madame Trill is enchanted, and pays 17, including a tip of 4.
      +4  my hatbox on my floor
      +4  the piano on my floor
      +5  something ringing on my floor (the hatbox is)
    Count Pall sighs and pays 6.
      no  my coffin dusty (it's ringing)
      +4  my coffin on my floor
      +2  nothing shiny on my floor
    Mr Tally is enchanted, and pays 20, including a tip of 4.
      +9  my parcel handled by 4 different porters
      +7  at least 5 chores on my floor

    Takings 43, breakfasts 12, wages 6: a profit of 25 crowns.

    The boiler warms the fern.
    The boiler warms the cat.
    The roof leaks on the stuffed moose.

    DAY 3
    This week's profit: 64 of the 200 for five stars, with 5 nights to go.
    Till: 94 crowns. Porters: 6. Orders left: 3.
      attic   wet stuffed moose
      third   dusty suit of armour
      second  dusty piano
      first   dusty kettle
      lobby   dusty desk bell
      cellar  warm fern, warm cat, warm helmet

    WAITING AT THE DESK
      Judge Peruke, due in court at nine, with a wet wig
        9 for my wig dusty
        9 for my wig handled by 3 different porters
      Mr Nobody, who was never here, with a shiny statuette
        9 for my statuette bagged
        4 for my statuette on my floor
        2 for no chores on my floor in the dawn shift
      Widow Moggs, who prefers animals, with a warm basket (a bag)
        4 for my basket on my floor
        4 for the cat on my floor
        2 for nothing ringing on my floor
      Canon Snore, who must not miss his train, with a dusty alarm clock
        9 for my alarm clock ringing
        4 for my alarm clock on my floor
        2 for no chores on my floor in the midnight shift

    > assign hoist lobby-second midnight
    Hoist has the midnight shift: lobby-second.

    > assign buffle lobby-third evening
    Buffle has the evening shift: lobby-third.

    > assign drizzle lobby midnight
    Drizzle has the midnight shift: lobby.

    > assign clang first-third dawn
    Clang has the dawn shift: first-third.

    > assign rummage cellar-first midnight
    Rummage has the midnight shift: cellar-first.

    > assign sump cellar-third midnight
    Sump has the midnight shift: cellar-third.

    > accept peruke 1
    Judge Peruke takes a room on the first floor. The wig is in the lobby.

    > accept moggs 1
    Widow Moggs takes a room on the first floor. The basket is in the lobby.

    > accept snore 2
    Canon Snore takes a room on the second floor. The alarm clock is in the lobby.

    > splash clock
    Mrs Plumb empties a jug over the alarm clock.
    Orders left: 2.

    > carry clock second
    Mrs Plumb carries the alarm clock to the second floor.
    Orders left: 1.

    > carry cat first
    Mrs Plumb carries the cat to the first floor.
    Orders left: 0.

    > night
    NIGHT LOG, NIGHT 3
    The alarm clock, wet on the second floor:
      evening   Buffle polishes it until it shines.
      dawn      That sets off Clang, who strikes it and leaves it ringing.

    The wig, wet in the lobby:
      evening   Buffle polishes it until it shines.
      midnight  That sets off Drizzle, who waters it.
                That sets off Sump, who hauls it, dripping, down to the cellar.

    The basket, warm in the lobby:
      midnight  Hoist carries it up to the first floor.

    Did nothing: Rummage.

    BREAKFAST
    Judge Peruke sighs and pays 9.
      no  my wig dusty (it's wet)
      +9  my wig handled by 3 different porters
    Widow Moggs is enchanted, and pays 14, including a tip of 4.
      +4  my basket on my floor
      +4  the cat on my floor
      +2  nothing ringing on my floor
    Canon Snore is enchanted, and pays 19, including a tip of 4.
      +9  my alarm clock ringing
      +4  my alarm clock on my floor
      +2  no chores on my floor in the midnight shift

    Takings 42, breakfasts 12, wages 6: a profit of 24 crowns.

    Judge Peruke leaves without the wig, which is in the cellar.
    Dust settles on the cat, no longer warm.
    The boiler warms the wig.

    DAY 4
    This week's profit: 88 of the 200 for five stars, with 4 nights to go.
    Till: 118 crowns. Porters: 6. Orders left: 3.
      attic   wet stuffed moose
      third   dusty suit of armour
      second  dusty piano
      first   dusty kettle, dusty cat
      lobby   dusty desk bell
      cellar  warm fern, warm helmet, warm wig

    WAITING AT THE DESK
      Captain Brine, unable to sleep on dry land, with a dusty kitbag (a bag)
        4 for my kitbag on my floor
        5 for my kitbag wet
        5 for something wet on my floor
      Mr Ague, who feels a chill coming, with a wet satchel (a bag)
        4 for my satchel on my floor
        5 for something warm on my floor
        2 for nothing wet on my floor
      Herr Oompah, a one-man band, with a wet tuba
        9 for my tuba ringing
        7 for at least 4 chores on my floor
      Old Yukon, lonely for the north, with a dusty rucksack (a bag)
        4 for my rucksack on my floor
        4 for the stuffed moose on my floor

    > assign hoist cellar-attic dawn
    Hoist has the dawn shift: all floors.

    > assign buffle lobby dawn
    Buffle has the dawn shift: lobby.

    > assign drizzle cellar-third evening
    Drizzle has the evening shift: cellar-third.

    > assign clang cellar-third dawn
    Clang has the dawn shift: cellar-third.

    > assign rummage second evening
    Rummage has the evening shift: second.

    > assign sump first-attic evening
    Sump has the evening shift: first-attic.

    > accept brine 3
    Captain Brine takes a room on the third floor. The kitbag is in the lobby.

    > accept ague 1
    Mr Ague takes a room on the first floor. The satchel is in the lobby.

    > accept oompah 2
    Herr Oompah takes a room on the second floor. The tuba is in the lobby.

    > lock piano
    Mrs Plumb locks the piano in the glass cabinet on the second floor.
    Orders left: 2.

    > carry fern first
    Mrs Plumb carries the fern to the first floor.
    Orders left: 1.

    > splash kitbag
    Mrs Plumb empties a jug over the kitbag.
    Orders left: 0.

    > night
    NIGHT LOG, NIGHT 4
    The stuffed moose, wet in the attic:
      evening   Sump hauls it, dripping, down to the third floor.
                Sump hauls it, dripping, down to the second floor.
                Sump hauls it, dripping, down to the first floor.
                Sump hauls it, dripping, down to the lobby.
      dawn      That sets off Buffle, who polishes it until it shines.
                That sets off Clang, who strikes it and leaves it ringing.

    The kitbag, wet in the lobby:
      dawn      Hoist carries it up to the first floor.
                Hoist carries it up to the second floor.
                Hoist carries it up to the third floor.

    The tuba, wet in the lobby:
      dawn      Buffle polishes it until it shines.
                That sets off Clang, who strikes it and leaves it ringing.

    The satchel, wet in the lobby:
      dawn      Buffle polishes it until it shines.
                That sets off Clang, who strikes it and leaves it ringing.
                Hoist carries it up to the first floor.

    Out of actions: Hoist and Sump.
    Did nothing: Drizzle and Rummage.

    BREAKFAST
    Captain Brine is enchanted, and pays 18, including a tip of 4.
      +4  my kitbag on my floor
      +5  my kitbag wet
      +5  something wet on my floor (the kitbag is)
    Mr Ague is enchanted, and pays 15, including a tip of 4.
      +4  my satchel on my floor
      +5  something warm on my floor (the fern is)
      +2  nothing wet on my floor
    Herr Oompah is enchanted, and pays 20, including a tip of 4.
      +9  my tuba ringing
      +7  at least 4 chores on my floor

    Takings 53, breakfasts 12, wages 6: a profit of 35 crowns.

    Dust settles on the fern, no longer warm.
    Dust settles on the stuffed moose, no longer ringing.

    DAY 5
    This week's profit: 123 of the 200 for five stars, with 3 nights to go.
    Till: 153 crowns. Porters: 6. Orders left: 3.
      attic   -
      third   dusty suit of armour
      second  dusty piano
      first   dusty kettle, dusty fern, dusty cat
      lobby   dusty desk bell, dusty stuffed moose
      cellar  warm helmet, warm wig

    WAITING AT THE DESK
      Miss Quill, a novelist short of a plot, with a shiny valise (a bag)
        9 for my valise handled by 3 different porters
        4 for my valise on my floor
        7 for at least 3 chores on my floor
      Sir Errant, born too late, with a wet saddlebag (a bag)
        4 for my saddlebag on my floor
        4 for the suit of armour on my floor
        5 for something shiny on my floor
      Lady Gilt, who dresses for breakfast, with a wet tiara
        9 for my tiara shiny
        4 for my tiara on my floor
        2 for nothing dusty on my floor
      Mrs Gander, expecting a happy event, with a shiny goose egg
        9 for my goose egg warm
        9 for my goose egg handled by 2 different porters
        2 for no chores on my floor in the evening shift

    > assign hoist lobby-attic midnight
    Hoist has the midnight shift: lobby-attic.

    > assign buffle lobby-third dawn
    Buffle has the dawn shift: lobby-third.

    > assign drizzle lobby-first evening
    Drizzle has the evening shift: lobby-first.

    > assign clang second-third evening
    Clang has the evening shift: second-third.

    > assign rummage attic evening
    Rummage has the evening shift: attic.

    > assign sump third-attic dawn
    Sump has the dawn shift: third-attic.

    > accept quill 1
    Miss Quill takes a room on the first floor. The valise is in the lobby.

    > accept errant 3
    Sir Errant takes a room on the third floor. The saddlebag is in the lobby.

    > accept gilt 2
    Lady Gilt takes a room on the second floor. The tiara is in the lobby.

    > accept gander 1
    Mrs Gander takes a room on the first floor. The goose egg is in the lobby.

    > carry tiara third
    Mrs Plumb carries the tiara to the third floor.
    Orders left: 2.

    > lock cat
    Mrs Plumb locks the cat in the glass cabinet on the first floor.
    Orders left: 1.

    > splash piano
    Mrs Plumb empties a jug over the piano.
    Orders left: 0.

    > night
    NIGHT LOG, NIGHT 5
    The goose egg, shiny in the lobby:
      evening   Drizzle waters it.
      dawn      That sets off Buffle, who polishes it until it shines.

    The valise, shiny in the lobby:
      evening   Drizzle waters it.
      midnight  Hoist carries it up to the first floor.
      dawn      Buffle polishes it until it shines.

    The saddlebag, wet in the lobby:
      midnight  Hoist carries it up to the first floor.
                Hoist carries it up to the second floor.
                Hoist carries it up to the third floor.
      dawn      Buffle polishes it until it shines.

    The tiara, wet on the third floor:
      dawn      Sump hauls it, dripping, down to the second floor.
                Buffle polishes it until it shines.

    Out of actions: Hoist and Buffle.
    Did nothing: Clang and Rummage.

    BREAKFAST
    Miss Quill is enchanted, and pays 24, including a tip of 4.
      +9  my valise handled by 3 different porters
      +4  my valise on my floor
      +7  at least 3 chores on my floor
    Sir Errant is enchanted, and pays 17, including a tip of 4.
      +4  my saddlebag on my floor
      +4  the suit of armour on my floor
      +5  something shiny on my floor (the saddlebag is)
    Lady Gilt is enchanted, and pays 19, including a tip of 4.
      +9  my tiara shiny
      +4  my tiara on my floor
      +2  nothing dusty on my floor
    Mrs Gander sighs and pays 11.
      no  my goose egg warm (it's shiny)
      +9  my goose egg handled by 2 different porters
      +2  no chores on my floor in the evening shift

    Takings 71, breakfasts 16, wages 6: a profit of 49 crowns.

    DAY 6
    This week's profit: 172 of the 200 for five stars, with 2 nights to go.
    Till: 202 crowns. Porters: 6. Orders left: 3.
      attic   -
      third   dusty suit of armour
      second  wet piano
      first   dusty kettle, dusty fern, dusty cat
      lobby   dusty desk bell, dusty stuffed moose
      cellar  warm helmet, warm wig

    WAITING AT THE DESK
      Miss Vole, a governess on the run, with a dusty carpetbag (a bag)
        4 for my carpetbag on my floor
        2 for no chores on my floor in the midnight shift
      Mr Nobody, who was never here, with a shiny statuette
        9 for my statuette bagged
        4 for my statuette on my floor
        2 for no chores on my floor in the dawn shift
      Dr Frond, a botanist, with a shiny orchid
        5 for my orchid wet
        4 for the fern on my floor
      Colonel Bluster, on parade tomorrow, back for the warm helmet
        9 for my helmet shiny
        7 for at least 2 chores on my floor

    > assign hoist lobby-second evening
    Hoist has the evening shift: lobby-second.

    > assign buffle cellar-first evening
    Buffle has the evening shift: cellar-first.

    > assign drizzle lobby-first midnight
    Drizzle has the midnight shift: lobby-first.

    > assign clang third-attic evening
    Clang has the evening shift: third-attic.

    > assign rummage cellar midnight
    Rummage has the midnight shift: cellar.

    > assign sump lobby-first midnight
    Sump has the midnight shift: lobby-first.

    > accept vole 3
    Miss Vole takes a room on the third floor. The carpetbag is in the lobby.

    > accept nobody 3
    Mr Nobody takes a room on the third floor. The statuette is in the lobby.

    > accept frond 1
    Dr Frond takes a room on the first floor. The orchid is in the lobby.

    > accept bluster 1
    Colonel Bluster takes a room on the first floor. The helmet is in the cellar.

    > splash helmet
    Mrs Plumb empties a jug over the helmet.
    Orders left: 2.

    > carry statuette third
    Mrs Plumb carries the statuette to the third floor.
    Orders left: 1.

    > night
    NIGHT LOG, NIGHT 6
    The carpetbag, dusty in the lobby:
      evening   Hoist carries it up to the first floor.
                Hoist carries it up to the second floor.
                Hoist carries it up to the third floor.

    The helmet, wet in the cellar:
      evening   Buffle polishes it until it shines.

    The statuette, shiny on the third floor:
      evening   Clang strikes it and leaves it ringing.

    The orchid, shiny in the lobby:
      midnight  Drizzle waters it.
                That sets off Sump, who hauls it, dripping, down to the cellar.

    Did nothing: Rummage.

    BREAKFAST
    Miss Vole is enchanted, and pays 10, including a tip of 4.
      +4  my carpetbag on my floor
      +2  no chores on my floor in the midnight shift
    Mr Nobody sighs and pays 6.
      no  my statuette bagged (it's ringing)
      +4  my statuette on my floor
      +2  no chores on my floor in the dawn shift
    Dr Frond is enchanted, and pays 13, including a tip of 4.
      +5  my orchid wet
      +4  the fern on my floor
    Colonel Bluster is enchanted, and pays 20, including a tip of 4.
      +9  my helmet shiny
      +7  at least 2 chores on my floor

    Takings 49, breakfasts 16, wages 6: a profit of 27 crowns.

    Dr Frond leaves without the orchid, which is in the cellar.
    Colonel Bluster leaves without the helmet, which is in the cellar.
    The boiler warms the helmet.
    The boiler warms the orchid.

    DAY 7
    This week's profit: 199 of the 200 for five stars, with 1 night to go.
    Till: 229 crowns. Porters: 6. Orders left: 3.
      attic   -
      third   dusty suit of armour
      second  wet piano
      first   dusty kettle, dusty fern, dusty cat
      lobby   dusty desk bell, dusty stuffed moose
      cellar  warm helmet, warm orchid, warm wig

    WAITING AT THE DESK
      Lady Gilt, who dresses for breakfast, with a wet tiara
        9 for my tiara shiny
        4 for my tiara on my floor
        2 for nothing dusty on my floor
      Sir Errant, born too late, with a wet saddlebag (a bag)
        4 for my saddlebag on my floor
        4 for the suit of armour on my floor
        5 for something shiny on my floor
      Canon Snore, who must not miss his train, with a dusty alarm clock
        9 for my alarm clock ringing
        4 for my alarm clock on my floor
        2 for no chores on my floor in the midnight shift
      Miss Quill, a novelist short of a plot, with a shiny valise (a bag)
        9 for my valise handled by 3 different porters
        4 for my valise on my floor
        7 for at least 3 chores on my floor

    > assign buffle cellar-attic dawn
    Buffle has the dawn shift: all floors.

    > assign drizzle cellar-attic evening
    Drizzle has the evening shift: all floors.

    > assign clang lobby-first dawn
    Clang has the dawn shift: lobby-first.

    > assign rummage second-third midnight
    Rummage has the midnight shift: second-third.

    > assign sump cellar evening
    Sump has the evening shift: cellar.

    > accept gilt 2
    Lady Gilt takes a room on the second floor. The tiara is in the lobby.

    > accept errant 3
    Sir Errant takes a room on the third floor. The saddlebag is in the lobby.

    > accept snore 1
    Canon Snore takes a room on the first floor. The alarm clock is in the lobby.

    > accept quill 1
    Miss Quill takes a room on the first floor. The valise is in the lobby.

    > splash clock
    Mrs Plumb empties a jug over the alarm clock.
    Orders left: 2.

    > carry fern lobby
    Mrs Plumb carries the fern to the lobby.
    Orders left: 1.

    > carry tiara second
    Mrs Plumb carries the tiara to the second floor.
    Orders left: 0.

    > night
    NIGHT LOG, NIGHT 7
    The valise, shiny in the lobby:
      evening   Hoist carries it up to the first floor.
                Drizzle waters it.
      dawn      That sets off Buffle, who polishes it until it shines.
                That sets off Clang, who strikes it and leaves it ringing.

    The saddlebag, wet in the lobby:
      evening   Hoist carries it up to the first floor.
                Hoist carries it up to the second floor.
                Hoist carries it up to the third floor.
      dawn      Buffle polishes it until it shines.

    The tiara, wet on the second floor:
      dawn      Buffle polishes it until it shines.

    The alarm clock, wet in the lobby:
      dawn      Buffle polishes it until it shines.
                That sets off Clang, who strikes it and leaves it ringing.

    Out of actions: Hoist and Buffle.
    Did nothing: Rummage and Sump.

    BREAKFAST
    Lady Gilt is enchanted, and pays 19, including a tip of 4.
      +9  my tiara shiny
      +4  my tiara on my floor
      +2  nothing dusty on my floor
    Sir Errant is enchanted, and pays 17, including a tip of 4.
      +4  my saddlebag on my floor
      +4  the suit of armour on my floor
      +5  something shiny on my floor (the saddlebag is)
    Canon Snore sighs and pays 11.
      +9  my alarm clock ringing
      no  my alarm clock on my floor (it's in the lobby)
      +2  no chores on my floor in the midnight shift
    Miss Quill is enchanted, and pays 24, including a tip of 4.
      +9  my valise handled by 3 different porters
      +4  my valise on my floor
      +7  at least 3 chores on my floor

    Takings 71, breakfasts 16, wages 6: a profit of 49 crowns.

    THE HOTEL GUIDE
    The week ends with a profit of 248 crowns: 5 stars out of 5.
      *****  "A perfect machine made entirely of misunderstandings. The finest
             hotel in the country."
    You have won. Nobody can get the porters to understand this, so play on as long
    as you like.

    DAY 8
    This week's profit: 0 of the 200 for five stars, with 7 nights to go.
    Till: 278 crowns. Porters: 6. Orders left: 3.
      attic   -
      third   dusty suit of armour
      second  wet piano
      first   dusty kettle, dusty cat
      lobby   dusty desk bell, dusty fern, dusty stuffed moose
      cellar  warm helmet, warm orchid, warm wig

    WAITING AT THE DESK
      Judge Peruke, due in court at nine, back for the warm wig
        9 for my wig dusty
        9 for my wig handled by 3 different porters
      Captain Brine, unable to sleep on dry land, with a dusty kitbag (a bag)
        4 for my kitbag on my floor
        5 for my kitbag wet
        5 for something wet on my floor
      Widow Moggs, who prefers animals, with a warm basket (a bag)
        4 for my basket on my floor
        4 for the cat on my floor
        2 for nothing ringing on my floor
      Madame Trill, a soprano, with a shiny hatbox (a bag)
        4 for my hatbox on my floor
        4 for the piano on my floor
        5 for something ringing on my floor
    """)
}
