// Whole games about how the desk reads a line, and what it tells. A typed line follows "> ".
import ./transcript { check_game }

test "an assignment has to name the shift that it speaks of" {
  check_game("""
    > ring
    Ding.
    Hoist unfolds himself from the dumbwaiter.
      Hoist carries any unattended bag upstairs. Always.
      Hoist has the evening shift: all floors.

    > ring
    Ding.
    Buffle backs in through the door, wiping out her own footprints.
      Buffle polishes whatever is wet. Always.
      Buffle has the evening shift: all floors.

    > ring
    Ding.
    Drizzle has apparently been behind the curtain all along, with a can.
      Drizzle waters anything that shines. Always.
      Drizzle has the evening shift: all floors.

    > accept bluster 2
    Colonel Bluster takes a room on the second floor. The helmet is in the lobby.

    > assign buffle to the third shift
    Which shift? The shifts are evening, midnight and dawn.

    > assign hoist first shift
    Which shift? The shifts are evening, midnight and dawn.

    > assign hoist floor 1 shift 2
    Which shift? The shifts are evening, midnight and dawn.

    > assign hoist lobby second SHIFT
    Which shift? The shifts are evening, midnight and dawn.

    > assign buffle to the last shift
    Which shift? The shifts are evening, midnight and dawn.

    > assign nobody all shift
    Which shift? The shifts are evening, midnight and dawn.

    > staff
    EVENING SHIFT
      Hoist     all floors    carries any unattended bag upstairs
      Buffle    all floors    polishes whatever is wet
      Drizzle   all floors    waters anything that shines

    > assign buffle to the dawn shift
    Buffle has the dawn shift: all floors.

    > assign hoist floor 2 shift midnight
    Hoist has the midnight shift: second.

    > assign drizzle to the third floor
    Drizzle has the evening shift: third.

    > staff
    EVENING SHIFT
      Drizzle   third         waters anything that shines

    MIDNIGHT SHIFT
      Hoist     second        carries any unattended bag upstairs

    DAWN SHIFT
      Buffle    all floors    polishes whatever is wet

    > foretell
    Mrs Plumb peers into her teacup.
    Colonel Bluster would pay 9.
      +9  my helmet shiny
      no  at least 2 chores on my floor (I counted 0)
    Takings 9, breakfasts 4, wages 3: a profit of 2 crowns.
    """)
}

test "no other command takes a shift for a floor" {
  check_game("""
    > carry cat to the third shift
    Write it like this: carry THING FLOOR (order: take a thing to any floor)

    > accept frond first shift
    Write it like this: accept GUEST FLOOR (give a guest a room for tonight)
    """)
}

test "the news tells of lost property that's sent on, and only that morning" {
  check_game("""
    > accept vole 1
    Miss Vole takes a room on the first floor. The carpetbag is in the lobby.

    > carry carpetbag 3
    Mrs Plumb carries the carpetbag to the third floor.
    Orders left: 2.

    > night
    NIGHT LOG, NIGHT 1
    Nothing stirs.

    BREAKFAST
    Miss Vole sighs and pays 2.
      no  my carpetbag on my floor (it's on the third floor)
      +2  no chores on my floor in the midnight shift

    Takings 2, breakfasts 4, wages 0: a loss of 2 crowns.

    Miss Vole leaves without the carpetbag, which is on the third floor.

    DAY 2
    This week's profit: -2 of the 200 for five stars, with 6 nights to go.
    Till: 28 crowns. Porters: 0. Orders left: 3.
      attic   wet stuffed moose
      third   shiny suit of armour, dusty carpetbag (a bag)
      second  dusty piano
      first   shiny cat
      lobby   dusty desk bell, wet fern
      cellar  warm kettle

    WAITING AT THE DESK
      Madame Trill, a soprano, with a shiny hatbox (a bag)
        4 for my hatbox on my floor
        4 for the piano on my floor
        5 for something ringing on my floor
      Count Pall, homesick for his crypt, with a shiny coffin
        9 for my coffin dusty
        4 for my coffin on my floor
        2 for nothing shiny on my floor
      Professor Slow, travelling with a friend, with a dusty tortoise
        9 for my tortoise warm
        4 for my tortoise on my floor
      Mr Tally, a student of inefficiency, with a bagged parcel
        9 for my parcel handled by 4 different porters
        7 for at least 5 chores on my floor

    > carry carpetbag lobby
    Mrs Plumb carries the carpetbag to the lobby.
    Orders left: 2.

    > night
    NIGHT LOG, NIGHT 2
    Nothing stirs.

    BREAKFAST
    Takings 0, breakfasts 0, wages 0: a profit of 0 crowns.

    The carpetbag is sent on to Miss Vole from the lobby.

    DAY 3
    This week's profit: -2 of the 200 for five stars, with 5 nights to go.
    Till: 28 crowns. Porters: 0. Orders left: 3.
      attic   wet stuffed moose
      third   shiny suit of armour
      second  dusty piano
      first   shiny cat
      lobby   dusty desk bell, wet fern
      cellar  warm kettle

    WAITING AT THE DESK
      Judge Peruke, due in court at nine, with a wet wig
        9 for my wig dusty
        9 for my wig handled by 3 different porters
      Mr Nobody, who was never here, with a shiny statuette
        9 for my statuette bagged
        4 for my statuette on my floor
        2 for no chores on my floor in the dawn shift
      Widow Moggs, who prefers animals, with a warm basket (a bag)
        4 for my basket on my floor
        4 for the cat on my floor
        2 for nothing ringing on my floor
      Canon Snore, who must not miss his train, with a dusty alarm clock
        9 for my alarm clock ringing
        4 for my alarm clock on my floor
        2 for no chores on my floor in the midnight shift

    > trace carpetbag
    TRACE OF THE CARPETBAG
      day 1              Its owner leaves it in the lobby, dusty.
      day 1              Mrs Plumb carries it to the third floor.
      day 2              Mrs Plumb carries it to the lobby.
      day 3              It goes home from the lobby.
    It's now out of the hotel, and dusty.

    > night
    NIGHT LOG, NIGHT 3
    Nothing stirs.

    BREAKFAST
    Takings 0, breakfasts 0, wages 0: a profit of 0 crowns.

    DAY 4
    This week's profit: -2 of the 200 for five stars, with 4 nights to go.
    Till: 28 crowns. Porters: 0. Orders left: 3.
      attic   wet stuffed moose
      third   shiny suit of armour
      second  dusty piano
      first   shiny cat
      lobby   dusty desk bell, wet fern
      cellar  warm kettle

    WAITING AT THE DESK
      Captain Brine, unable to sleep on dry land, with a dusty kitbag (a bag)
        4 for my kitbag on my floor
        5 for my kitbag wet
        5 for something wet on my floor
      Mr Ague, who feels a chill coming, with a wet satchel (a bag)
        4 for my satchel on my floor
        5 for something warm on my floor
        2 for nothing wet on my floor
      Herr Oompah, a one-man band, with a wet tuba
        9 for my tuba ringing
        7 for at least 4 chores on my floor
      Old Yukon, lonely for the north, with a dusty rucksack (a bag)
        4 for my rucksack on my floor
        4 for the stuffed moose on my floor
    """)
}
