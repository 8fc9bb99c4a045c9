// Whole games about belongings that are left behind, and how they get home.
import ./transcript { check_game }

test "the news tells of lost property that's sent on, and only that morning" {
  check_game("""
    > accept vole 1
    Miss Vole takes a room on the first floor. The carpetbag is in the lobby.

    > carry carpetbag 3
    Mrs Plumb carries the carpetbag to the third floor.
    Orders left: 2.

    > night
    NIGHT LOG, NIGHT 1
    Nothing stirs.

    BREAKFAST
    Miss Vole sighs and pays 2.
      no  my carpetbag on my floor (it's on the third floor)
      +2  no chores on my floor in the midnight shift

    Takings 2, breakfasts 4, wages 0: a loss of 2 crowns.

    Miss Vole leaves without the carpetbag, which is on the third floor.

    DAY 2
    This week's profit: -2 of the 200 for five stars, with 6 nights to go.
    Till: 28 crowns. Porters: 0. Orders left: 3.
      attic   wet stuffed moose
      third   shiny suit of armour, dusty carpetbag (a bag)
      second  dusty piano
      first   shiny cat
      lobby   dusty desk bell, wet fern
      cellar  warm kettle

    WAITING AT THE DESK
      Madame Trill, a soprano, with a shiny hatbox (a bag)
        4 for my hatbox on my floor
        4 for the piano on my floor
        5 for something ringing on my floor
      Count Pall, homesick for his crypt, with a shiny coffin
        9 for my coffin dusty
        4 for my coffin on my floor
        2 for nothing shiny on my floor
      Professor Slow, travelling with a friend, with a dusty tortoise
        9 for my tortoise warm
        4 for my tortoise on my floor
      Mr Tally, a student of inefficiency, with a bagged parcel
        9 for my parcel handled by 4 different porters
        7 for at least 5 chores on my floor

    > carry carpetbag lobby
    Mrs Plumb carries the carpetbag to the lobby.
    Orders left: 2.

    > night
    NIGHT LOG, NIGHT 2
    Nothing stirs.

    BREAKFAST
    Takings 0, breakfasts 0, wages 0: a profit of 0 crowns.

    The carpetbag is sent on to Miss Vole from the lobby.

    DAY 3
    This week's profit: -2 of the 200 for five stars, with 5 nights to go.
    Till: 28 crowns. Porters: 0. Orders left: 3.
      attic   wet stuffed moose
      third   shiny suit of armour
      second  dusty piano
      first   shiny cat
      lobby   dusty desk bell, wet fern
      cellar  warm kettle

    WAITING AT THE DESK
      Judge Peruke, due in court at nine, with a wet wig
        9 for my wig dusty
        9 for my wig handled by 3 different porters
      Mr Nobody, who was never here, with a shiny statuette
        9 for my statuette bagged
        4 for my statuette on my floor
        2 for no chores on my floor in the dawn shift
      Widow Moggs, who prefers animals, with a warm basket (a bag)
        4 for my basket on my floor
        4 for the cat on my floor
        2 for nothing ringing on my floor
      Canon Snore, who must not miss his train, with a dusty alarm clock
        9 for my alarm clock ringing
        4 for my alarm clock on my floor
        2 for no chores on my floor in the midnight shift

    > trace carpetbag
    TRACE OF THE CARPETBAG
      day 1              Its owner leaves it in the lobby, dusty.
      day 1              Mrs Plumb carries it to the third floor.
      day 2              Mrs Plumb carries it to the lobby.
      day 3              It goes home from the lobby.
    It's now out of the hotel, and dusty.

    > night
    NIGHT LOG, NIGHT 3
    Nothing stirs.

    BREAKFAST
    Takings 0, breakfasts 0, wages 0: a profit of 0 crowns.

    DAY 4
    This week's profit: -2 of the 200 for five stars, with 4 nights to go.
    Till: 28 crowns. Porters: 0. Orders left: 3.
      attic   wet stuffed moose
      third   shiny suit of armour
      second  dusty piano
      first   shiny cat
      lobby   dusty desk bell, wet fern
      cellar  warm kettle

    WAITING AT THE DESK
      Captain Brine, unable to sleep on dry land, with a dusty kitbag (a bag)
        4 for my kitbag on my floor
        5 for my kitbag wet
        5 for something wet on my floor
      Mr Ague, who feels a chill coming, with a wet satchel (a bag)
        4 for my satchel on my floor
        5 for something warm on my floor
        2 for nothing wet on my floor
      Herr Oompah, a one-man band, with a wet tuba
        9 for my tuba ringing
        7 for at least 4 chores on my floor
      Old Yukon, lonely for the north, with a dusty rucksack (a bag)
        4 for my rucksack on my floor
        4 for the stuffed moose on my floor
    """)
}

test "things are sent on in the map's order, between what's left behind and the weather" {
  check_game("""
    > accept pekoe 1
    Aunt Pekoe takes a room on the first floor. The teapot is in the lobby.

    > accept bluster 1
    Colonel Bluster takes a room on the first floor. The helmet is in the lobby.

    > carry teapot cellar
    Mrs Plumb carries the teapot to the cellar.
    Orders left: 2.

    > carry helmet 3
    Mrs Plumb carries the helmet to the third floor.
    Orders left: 1.

    > night
    NIGHT LOG, NIGHT 1
    Nothing stirs.

    BREAKFAST
    Aunt Pekoe eats, glares and pays nothing.
      no  the kettle on my floor (it's in the cellar)
      no  something warm on my floor
      no  my teapot wet (it's ringing)
    Colonel Bluster eats, glares and pays nothing.
      no  my helmet shiny (it's wet)
      no  at least 2 chores on my floor (I counted 0)

    Takings 0, breakfasts 8, wages 0: a loss of 8 crowns.

    Aunt Pekoe leaves without the teapot, which is in the cellar.
    Colonel Bluster leaves without the helmet, which is on the third floor.
    The boiler warms the teapot.

    DAY 2
    This week's profit: -8 of the 200 for five stars, with 6 nights to go.
    Till: 22 crowns. Porters: 0. Orders left: 3.
      attic   wet stuffed moose
      third   shiny suit of armour, wet helmet
      second  dusty piano
      first   shiny cat
      lobby   dusty desk bell, wet fern
      cellar  warm kettle, warm teapot

    WAITING AT THE DESK
      Madame Trill, a soprano, with a shiny hatbox (a bag)
        4 for my hatbox on my floor
        4 for the piano on my floor
        5 for something ringing on my floor
      Count Pall, homesick for his crypt, with a shiny coffin
        9 for my coffin dusty
        4 for my coffin on my floor
        2 for nothing shiny on my floor
      Professor Slow, travelling with a friend, with a dusty tortoise
        9 for my tortoise warm
        4 for my tortoise on my floor
      Mr Tally, a student of inefficiency, with a bagged parcel
        9 for my parcel handled by 4 different porters
        7 for at least 5 chores on my floor

    > accept trill 1
    Madame Trill takes a room on the first floor. The hatbox is in the lobby.

    > accept pall 2
    Count Pall takes a room on the second floor. The coffin is in the lobby.

    > carry teapot lobby
    Mrs Plumb carries the teapot to the lobby.
    Orders left: 2.

    > carry helmet lobby
    Mrs Plumb carries the helmet to the lobby.
    Orders left: 1.

    > carry hatbox attic
    Mrs Plumb carries the hatbox to the attic.
    Orders left: 0.

    > night
    NIGHT LOG, NIGHT 2
    Nothing stirs.

    BREAKFAST
    Madame Trill eats, glares and pays nothing.
      no  my hatbox on my floor (it's in the attic)
      no  the piano on my floor (it's on the second floor)
      no  something ringing on my floor
    Count Pall sighs and pays 2.
      no  my coffin dusty (it's shiny)
      no  my coffin on my floor (it's in the lobby)
      +2  nothing shiny on my floor

    Takings 2, breakfasts 8, wages 0: a loss of 6 crowns.

    Madame Trill leaves without the hatbox, which is in the attic.
    The helmet is sent on to Colonel Bluster from the lobby.
    The teapot is sent on to Aunt Pekoe from the lobby.
    The roof leaks on the hatbox.

    DAY 3
    This week's profit: -14 of the 200 for five stars, with 5 nights to go.
    Till: 16 crowns. Porters: 0. Orders left: 3.
      attic   wet stuffed moose, wet hatbox (a bag)
      third   shiny suit of armour
      second  dusty piano
      first   shiny cat
      lobby   dusty desk bell, wet fern
      cellar  warm kettle

    WAITING AT THE DESK
      Judge Peruke, due in court at nine, with a wet wig
        9 for my wig dusty
        9 for my wig handled by 3 different porters
      Mr Nobody, who was never here, with a shiny statuette
        9 for my statuette bagged
        4 for my statuette on my floor
        2 for no chores on my floor in the dawn shift
      Widow Moggs, who prefers animals, with a warm basket (a bag)
        4 for my basket on my floor
        4 for the cat on my floor
        2 for nothing ringing on my floor
      Canon Snore, who must not miss his train, with a dusty alarm clock
        9 for my alarm clock ringing
        4 for my alarm clock on my floor
        2 for no chores on my floor in the midnight shift
    """)
}

test "a porter can send lost property on" {
  check_game("""
    > ring
    Ding.
    Hoist unfolds himself from the dumbwaiter.
      Hoist carries any unattended bag upstairs. Always.
      Hoist has the evening shift: all floors.

    > accept vole 1
    Miss Vole takes a room on the first floor. The carpetbag is in the lobby.

    > assign hoist attic
    Hoist has the evening shift: attic.

    > carry carpetbag cellar
    Mrs Plumb carries the carpetbag to the cellar.
    Orders left: 2.

    > night
    NIGHT LOG, NIGHT 1
    Nothing stirs.
    Did nothing: Hoist.

    BREAKFAST
    Miss Vole sighs and pays 2.
      no  my carpetbag on my floor (it's in the cellar)
      +2  no chores on my floor in the midnight shift

    Takings 2, breakfasts 4, wages 1: a loss of 3 crowns.

    Miss Vole leaves without the carpetbag, which is in the cellar.
    The boiler warms the carpetbag.

    DAY 2
    This week's profit: -3 of the 200 for five stars, with 6 nights to go.
    Till: 27 crowns. Porters: 1. Orders left: 3.
      attic   wet stuffed moose
      third   shiny suit of armour
      second  dusty piano
      first   shiny cat
      lobby   dusty desk bell, wet fern
      cellar  warm kettle, warm carpetbag (a bag)

    WAITING AT THE DESK
      Madame Trill, a soprano, with a shiny hatbox (a bag)
        4 for my hatbox on my floor
        4 for the piano on my floor
        5 for something ringing on my floor
      Count Pall, homesick for his crypt, with a shiny coffin
        9 for my coffin dusty
        4 for my coffin on my floor
        2 for nothing shiny on my floor
      Professor Slow, travelling with a friend, with a dusty tortoise
        9 for my tortoise warm
        4 for my tortoise on my floor
      Mr Tally, a student of inefficiency, with a bagged parcel
        9 for my parcel handled by 4 different porters
        7 for at least 5 chores on my floor

    > assign hoist cellar
    Hoist has the evening shift: cellar.

    > foretell carpetbag
    Mrs Plumb peers into her teacup.
    The carpetbag, warm in the cellar:
      evening   Hoist carries it up to the lobby.
    It would end up warm, in the lobby.
      Hoist doesn't cover that floor.

    > night
    NIGHT LOG, NIGHT 2
    The carpetbag, warm in the cellar:
      evening   Hoist carries it up to the lobby.

    BREAKFAST
    Takings 0, breakfasts 0, wages 1: a loss of 1 crown.

    The carpetbag is sent on to Miss Vole from the lobby.

    DAY 3
    This week's profit: -4 of the 200 for five stars, with 5 nights to go.
    Till: 26 crowns. Porters: 1. Orders left: 3.
      attic   wet stuffed moose
      third   shiny suit of armour
      second  dusty piano
      first   shiny cat
      lobby   dusty desk bell, wet fern
      cellar  warm kettle

    WAITING AT THE DESK
      Judge Peruke, due in court at nine, with a wet wig
        9 for my wig dusty
        9 for my wig handled by 3 different porters
      Mr Nobody, who was never here, with a shiny statuette
        9 for my statuette bagged
        4 for my statuette on my floor
        2 for no chores on my floor in the dawn shift
      Widow Moggs, who prefers animals, with a warm basket (a bag)
        4 for my basket on my floor
        4 for the cat on my floor
        2 for nothing ringing on my floor
      Canon Snore, who must not miss his train, with a dusty alarm clock
        9 for my alarm clock ringing
        4 for my alarm clock on my floor
        2 for no chores on my floor in the midnight shift

    > trace carpetbag
    TRACE OF THE CARPETBAG
      day 1              Its owner leaves it in the lobby, dusty.
      day 1              Mrs Plumb carries it to the cellar.
      day 2              The boiler warms it.
      night 2, evening   Hoist carries it up to the lobby.
      day 3              It goes home from the lobby.
    It's now out of the hotel, and warm.
    """)
}

test "lost property is sent on though it's locked up and the booking was cancelled" {
  check_game("""
    > accept vole 1
    Miss Vole takes a room on the first floor. The carpetbag is in the lobby.

    > carry carpetbag attic
    Mrs Plumb carries the carpetbag to the attic.
    Orders left: 2.

    > night
    NIGHT LOG, NIGHT 1
    Nothing stirs.

    BREAKFAST
    Miss Vole sighs and pays 2.
      no  my carpetbag on my floor (it's in the attic)
      +2  no chores on my floor in the midnight shift

    Takings 2, breakfasts 4, wages 0: a loss of 2 crowns.

    Miss Vole leaves without the carpetbag, which is in the attic.
    The roof leaks on the carpetbag.

    DAY 2
    This week's profit: -2 of the 200 for five stars, with 6 nights to go.
    Till: 28 crowns. Porters: 0. Orders left: 3.
      attic   wet stuffed moose, wet carpetbag (a bag)
      third   shiny suit of armour
      second  dusty piano
      first   shiny cat
      lobby   dusty desk bell, wet fern
      cellar  warm kettle

    WAITING AT THE DESK
      Madame Trill, a soprano, with a shiny hatbox (a bag)
        4 for my hatbox on my floor
        4 for the piano on my floor
        5 for something ringing on my floor
      Count Pall, homesick for his crypt, with a shiny coffin
        9 for my coffin dusty
        4 for my coffin on my floor
        2 for nothing shiny on my floor
      Professor Slow, travelling with a friend, with a dusty tortoise
        9 for my tortoise warm
        4 for my tortoise on my floor
      Mr Tally, a student of inefficiency, with a bagged parcel
        9 for my parcel handled by 4 different porters
        7 for at least 5 chores on my floor

    > night
    NIGHT LOG, NIGHT 2
    Nothing stirs.

    BREAKFAST
    Takings 0, breakfasts 0, wages 0: a profit of 0 crowns.

    DAY 3
    This week's profit: -2 of the 200 for five stars, with 5 nights to go.
    Till: 28 crowns. Porters: 0. Orders left: 3.
      attic   wet stuffed moose, wet carpetbag (a bag)
      third   shiny suit of armour
      second  dusty piano
      first   shiny cat
      lobby   dusty desk bell, wet fern
      cellar  warm kettle

    WAITING AT THE DESK
      Judge Peruke, due in court at nine, with a wet wig
        9 for my wig dusty
        9 for my wig handled by 3 different porters
      Mr Nobody, who was never here, with a shiny statuette
        9 for my statuette bagged
        4 for my statuette on my floor
        2 for no chores on my floor in the dawn shift
      Widow Moggs, who prefers animals, with a warm basket (a bag)
        4 for my basket on my floor
        4 for the cat on my floor
        2 for nothing ringing on my floor
      Canon Snore, who must not miss his train, with a dusty alarm clock
        9 for my alarm clock ringing
        4 for my alarm clock on my floor
        2 for no chores on my floor in the midnight shift

    > night
    NIGHT LOG, NIGHT 3
    Nothing stirs.

    BREAKFAST
    Takings 0, breakfasts 0, wages 0: a profit of 0 crowns.

    DAY 4
    This week's profit: -2 of the 200 for five stars, with 4 nights to go.
    Till: 28 crowns. Porters: 0. Orders left: 3.
      attic   wet stuffed moose, wet carpetbag (a bag)
      third   shiny suit of armour
      second  dusty piano
      first   shiny cat
      lobby   dusty desk bell, wet fern
      cellar  warm kettle

    WAITING AT THE DESK
      Captain Brine, unable to sleep on dry land, with a dusty kitbag (a bag)
        4 for my kitbag on my floor
        5 for my kitbag wet
        5 for something wet on my floor
      Mr Ague, who feels a chill coming, with a wet satchel (a bag)
        4 for my satchel on my floor
        5 for something warm on my floor
        2 for nothing wet on my floor
      Herr Oompah, a one-man band, with a wet tuba
        9 for my tuba ringing
        7 for at least 4 chores on my floor
      Old Yukon, lonely for the north, with a dusty rucksack (a bag)
        4 for my rucksack on my floor
        4 for the stuffed moose on my floor

    > night
    NIGHT LOG, NIGHT 4
    Nothing stirs.

    BREAKFAST
    Takings 0, breakfasts 0, wages 0: a profit of 0 crowns.

    DAY 5
    This week's profit: -2 of the 200 for five stars, with 3 nights to go.
    Till: 28 crowns. Porters: 0. Orders left: 3.
      attic   wet stuffed moose, wet carpetbag (a bag)
      third   shiny suit of armour
      second  dusty piano
      first   shiny cat
      lobby   dusty desk bell, wet fern
      cellar  warm kettle

    WAITING AT THE DESK
      Miss Quill, a novelist short of a plot, with a shiny valise (a bag)
        9 for my valise handled by 3 different porters
        4 for my valise on my floor
        7 for at least 3 chores on my floor
      Sir Errant, born too late, with a wet saddlebag (a bag)
        4 for my saddlebag on my floor
        4 for the suit of armour on my floor
        5 for something shiny on my floor
      Lady Gilt, who dresses for breakfast, with a wet tiara
        9 for my tiara shiny
        4 for my tiara on my floor
        2 for nothing dusty on my floor
      Mrs Gander, expecting a happy event, with a shiny goose egg
        9 for my goose egg warm
        9 for my goose egg handled by 2 different porters
        2 for no chores on my floor in the evening shift

    > night
    NIGHT LOG, NIGHT 5
    Nothing stirs.

    BREAKFAST
    Takings 0, breakfasts 0, wages 0: a profit of 0 crowns.

    DAY 6
    This week's profit: -2 of the 200 for five stars, with 2 nights to go.
    Till: 28 crowns. Porters: 0. Orders left: 3.
      attic   wet stuffed moose, wet carpetbag (a bag)
      third   shiny suit of armour
      second  dusty piano
      first   shiny cat
      lobby   dusty desk bell, wet fern
      cellar  warm kettle

    WAITING AT THE DESK
      Miss Vole, a governess on the run, back for the wet carpetbag (a bag)
        4 for my carpetbag on my floor
        2 for no chores on my floor in the midnight shift
      Mr Nobody, who was never here, with a shiny statuette
        9 for my statuette bagged
        4 for my statuette on my floor
        2 for no chores on my floor in the dawn shift
      Dr Frond, a botanist, with a shiny orchid
        5 for my orchid wet
        4 for the fern on my floor
      Colonel Bluster, on parade tomorrow, with a wet helmet
        9 for my helmet shiny
        7 for at least 2 chores on my floor

    > accept vole 2
    Miss Vole takes a room on the second floor. The carpetbag is in the attic.

    > carry carpetbag lobby
    Mrs Plumb carries the carpetbag to the lobby.
    Orders left: 2.

    > lock carpetbag
    Mrs Plumb locks the carpetbag in the glass cabinet in the lobby.
    Orders left: 1.

    > cancel vole
    Miss Vole's booking is cancelled.

    > night
    NIGHT LOG, NIGHT 6
    Nothing stirs.

    BREAKFAST
    Takings 0, breakfasts 0, wages 0: a profit of 0 crowns.

    The carpetbag is sent on to Miss Vole from the lobby.

    DAY 7
    This week's profit: -2 of the 200 for five stars, with 1 night to go.
    Till: 28 crowns. Porters: 0. Orders left: 3.
      attic   wet stuffed moose
      third   shiny suit of armour
      second  dusty piano
      first   shiny cat
      lobby   dusty desk bell, wet fern
      cellar  warm kettle

    WAITING AT THE DESK
      Lady Gilt, who dresses for breakfast, with a wet tiara
        9 for my tiara shiny
        4 for my tiara on my floor
        2 for nothing dusty on my floor
      Sir Errant, born too late, with a wet saddlebag (a bag)
        4 for my saddlebag on my floor
        4 for the suit of armour on my floor
        5 for something shiny on my floor
      Canon Snore, who must not miss his train, with a dusty alarm clock
        9 for my alarm clock ringing
        4 for my alarm clock on my floor
        2 for no chores on my floor in the midnight shift
      Miss Quill, a novelist short of a plot, with a shiny valise (a bag)
        9 for my valise handled by 3 different porters
        4 for my valise on my floor
        7 for at least 3 chores on my floor
    """)
}

test "undo leaves lost property, and its past, alone" {
  check_game("""
    > accept vole 1
    Miss Vole takes a room on the first floor. The carpetbag is in the lobby.

    > carry carpetbag attic
    Mrs Plumb carries the carpetbag to the attic.
    Orders left: 2.

    > night
    NIGHT LOG, NIGHT 1
    Nothing stirs.

    BREAKFAST
    Miss Vole sighs and pays 2.
      no  my carpetbag on my floor (it's in the attic)
      +2  no chores on my floor in the midnight shift

    Takings 2, breakfasts 4, wages 0: a loss of 2 crowns.

    Miss Vole leaves without the carpetbag, which is in the attic.
    The roof leaks on the carpetbag.

    DAY 2
    This week's profit: -2 of the 200 for five stars, with 6 nights to go.
    Till: 28 crowns. Porters: 0. Orders left: 3.
      attic   wet stuffed moose, wet carpetbag (a bag)
      third   shiny suit of armour
      second  dusty piano
      first   shiny cat
      lobby   dusty desk bell, wet fern
      cellar  warm kettle

    WAITING AT THE DESK
      Madame Trill, a soprano, with a shiny hatbox (a bag)
        4 for my hatbox on my floor
        4 for the piano on my floor
        5 for something ringing on my floor
      Count Pall, homesick for his crypt, with a shiny coffin
        9 for my coffin dusty
        4 for my coffin on my floor
        2 for nothing shiny on my floor
      Professor Slow, travelling with a friend, with a dusty tortoise
        9 for my tortoise warm
        4 for my tortoise on my floor
      Mr Tally, a student of inefficiency, with a bagged parcel
        9 for my parcel handled by 4 different porters
        7 for at least 5 chores on my floor

    > undo
    There's nothing to take back today.

    > night
    NIGHT LOG, NIGHT 2
    Nothing stirs.

    BREAKFAST
    Takings 0, breakfasts 0, wages 0: a profit of 0 crowns.

    DAY 3
    This week's profit: -2 of the 200 for five stars, with 5 nights to go.
    Till: 28 crowns. Porters: 0. Orders left: 3.
      attic   wet stuffed moose, wet carpetbag (a bag)
      third   shiny suit of armour
      second  dusty piano
      first   shiny cat
      lobby   dusty desk bell, wet fern
      cellar  warm kettle

    WAITING AT THE DESK
      Judge Peruke, due in court at nine, with a wet wig
        9 for my wig dusty
        9 for my wig handled by 3 different porters
      Mr Nobody, who was never here, with a shiny statuette
        9 for my statuette bagged
        4 for my statuette on my floor
        2 for no chores on my floor in the dawn shift
      Widow Moggs, who prefers animals, with a warm basket (a bag)
        4 for my basket on my floor
        4 for the cat on my floor
        2 for nothing ringing on my floor
      Canon Snore, who must not miss his train, with a dusty alarm clock
        9 for my alarm clock ringing
        4 for my alarm clock on my floor
        2 for no chores on my floor in the midnight shift

    > night
    NIGHT LOG, NIGHT 3
    Nothing stirs.

    BREAKFAST
    Takings 0, breakfasts 0, wages 0: a profit of 0 crowns.

    DAY 4
    This week's profit: -2 of the 200 for five stars, with 4 nights to go.
    Till: 28 crowns. Porters: 0. Orders left: 3.
      attic   wet stuffed moose, wet carpetbag (a bag)
      third   shiny suit of armour
      second  dusty piano
      first   shiny cat
      lobby   dusty desk bell, wet fern
      cellar  warm kettle

    WAITING AT THE DESK
      Captain Brine, unable to sleep on dry land, with a dusty kitbag (a bag)
        4 for my kitbag on my floor
        5 for my kitbag wet
        5 for something wet on my floor
      Mr Ague, who feels a chill coming, with a wet satchel (a bag)
        4 for my satchel on my floor
        5 for something warm on my floor
        2 for nothing wet on my floor
      Herr Oompah, a one-man band, with a wet tuba
        9 for my tuba ringing
        7 for at least 4 chores on my floor
      Old Yukon, lonely for the north, with a dusty rucksack (a bag)
        4 for my rucksack on my floor
        4 for the stuffed moose on my floor

    > night
    NIGHT LOG, NIGHT 4
    Nothing stirs.

    BREAKFAST
    Takings 0, breakfasts 0, wages 0: a profit of 0 crowns.

    DAY 5
    This week's profit: -2 of the 200 for five stars, with 3 nights to go.
    Till: 28 crowns. Porters: 0. Orders left: 3.
      attic   wet stuffed moose, wet carpetbag (a bag)
      third   shiny suit of armour
      second  dusty piano
      first   shiny cat
      lobby   dusty desk bell, wet fern
      cellar  warm kettle

    WAITING AT THE DESK
      Miss Quill, a novelist short of a plot, with a shiny valise (a bag)
        9 for my valise handled by 3 different porters
        4 for my valise on my floor
        7 for at least 3 chores on my floor
      Sir Errant, born too late, with a wet saddlebag (a bag)
        4 for my saddlebag on my floor
        4 for the suit of armour on my floor
        5 for something shiny on my floor
      Lady Gilt, who dresses for breakfast, with a wet tiara
        9 for my tiara shiny
        4 for my tiara on my floor
        2 for nothing dusty on my floor
      Mrs Gander, expecting a happy event, with a shiny goose egg
        9 for my goose egg warm
        9 for my goose egg handled by 2 different porters
        2 for no chores on my floor in the evening shift

    > night
    NIGHT LOG, NIGHT 5
    Nothing stirs.

    BREAKFAST
    Takings 0, breakfasts 0, wages 0: a profit of 0 crowns.

    DAY 6
    This week's profit: -2 of the 200 for five stars, with 2 nights to go.
    Till: 28 crowns. Porters: 0. Orders left: 3.
      attic   wet stuffed moose, wet carpetbag (a bag)
      third   shiny suit of armour
      second  dusty piano
      first   shiny cat
      lobby   dusty desk bell, wet fern
      cellar  warm kettle

    WAITING AT THE DESK
      Miss Vole, a governess on the run, back for the wet carpetbag (a bag)
        4 for my carpetbag on my floor
        2 for no chores on my floor in the midnight shift
      Mr Nobody, who was never here, with a shiny statuette
        9 for my statuette bagged
        4 for my statuette on my floor
        2 for no chores on my floor in the dawn shift
      Dr Frond, a botanist, with a shiny orchid
        5 for my orchid wet
        4 for the fern on my floor
      Colonel Bluster, on parade tomorrow, with a wet helmet
        9 for my helmet shiny
        7 for at least 2 chores on my floor

    > ring
    Ding.
    Hoist unfolds himself from the dumbwaiter.
      Hoist carries any unattended bag upstairs. Always.
      Hoist has the evening shift: all floors.

    > accept vole 2
    Miss Vole takes a room on the second floor. The carpetbag is in the attic.

    > foretell carpetbag
    Mrs Plumb peers into her teacup.
    It would end up wet, in the attic.

    > carry carpetbag 2
    Mrs Plumb carries the carpetbag to the second floor.
    Orders left: 2.

    > undo
    Taken back: the order for the carpetbag.
    Orders left: 3.

    > undo
    Taken back: Miss Vole's booking.
    Orders left: 3.

    > trace carpetbag
    TRACE OF THE CARPETBAG
      day 1              Its owner leaves it in the lobby, dusty.
      day 1              Mrs Plumb carries it to the attic.
      day 2              The roof leaks on it.
    It's now in the attic, and wet.

    > look
    DAY 6
    This week's profit: -2 of the 200 for five stars, with 2 nights to go.
    Till: 28 crowns. Porters: 1. Orders left: 3.
      attic   wet stuffed moose, wet carpetbag (a bag)
      third   shiny suit of armour
      second  dusty piano
      first   shiny cat
      lobby   dusty desk bell, wet fern
      cellar  warm kettle

    WAITING AT THE DESK
      Miss Vole, a governess on the run, back for the wet carpetbag (a bag)
        4 for my carpetbag on my floor
        2 for no chores on my floor in the midnight shift
      Mr Nobody, who was never here, with a shiny statuette
        9 for my statuette bagged
        4 for my statuette on my floor
        2 for no chores on my floor in the dawn shift
      Dr Frond, a botanist, with a shiny orchid
        5 for my orchid wet
        4 for the fern on my floor
      Colonel Bluster, on parade tomorrow, with a wet helmet
        9 for my helmet shiny
        7 for at least 2 chores on my floor
    """)
}

test "a cancellation leaves lost property where it is" {
  check_game("""
    > accept vole 1
    Miss Vole takes a room on the first floor. The carpetbag is in the lobby.

    > carry carpetbag attic
    Mrs Plumb carries the carpetbag to the attic.
    Orders left: 2.

    > night
    NIGHT LOG, NIGHT 1
    Nothing stirs.

    BREAKFAST
    Miss Vole sighs and pays 2.
      no  my carpetbag on my floor (it's in the attic)
      +2  no chores on my floor in the midnight shift

    Takings 2, breakfasts 4, wages 0: a loss of 2 crowns.

    Miss Vole leaves without the carpetbag, which is in the attic.
    The roof leaks on the carpetbag.

    DAY 2
    This week's profit: -2 of the 200 for five stars, with 6 nights to go.
    Till: 28 crowns. Porters: 0. Orders left: 3.
      attic   wet stuffed moose, wet carpetbag (a bag)
      third   shiny suit of armour
      second  dusty piano
      first   shiny cat
      lobby   dusty desk bell, wet fern
      cellar  warm kettle

    WAITING AT THE DESK
      Madame Trill, a soprano, with a shiny hatbox (a bag)
        4 for my hatbox on my floor
        4 for the piano on my floor
        5 for something ringing on my floor
      Count Pall, homesick for his crypt, with a shiny coffin
        9 for my coffin dusty
        4 for my coffin on my floor
        2 for nothing shiny on my floor
      Professor Slow, travelling with a friend, with a dusty tortoise
        9 for my tortoise warm
        4 for my tortoise on my floor
      Mr Tally, a student of inefficiency, with a bagged parcel
        9 for my parcel handled by 4 different porters
        7 for at least 5 chores on my floor

    > night
    NIGHT LOG, NIGHT 2
    Nothing stirs.

    BREAKFAST
    Takings 0, breakfasts 0, wages 0: a profit of 0 crowns.

    DAY 3
    This week's profit: -2 of the 200 for five stars, with 5 nights to go.
    Till: 28 crowns. Porters: 0. Orders left: 3.
      attic   wet stuffed moose, wet carpetbag (a bag)
      third   shiny suit of armour
      second  dusty piano
      first   shiny cat
      lobby   dusty desk bell, wet fern
      cellar  warm kettle

    WAITING AT THE DESK
      Judge Peruke, due in court at nine, with a wet wig
        9 for my wig dusty
        9 for my wig handled by 3 different porters
      Mr Nobody, who was never here, with a shiny statuette
        9 for my statuette bagged
        4 for my statuette on my floor
        2 for no chores on my floor in the dawn shift
      Widow Moggs, who prefers animals, with a warm basket (a bag)
        4 for my basket on my floor
        4 for the cat on my floor
        2 for nothing ringing on my floor
      Canon Snore, who must not miss his train, with a dusty alarm clock
        9 for my alarm clock ringing
        4 for my alarm clock on my floor
        2 for no chores on my floor in the midnight shift

    > night
    NIGHT LOG, NIGHT 3
    Nothing stirs.

    BREAKFAST
    Takings 0, breakfasts 0, wages 0: a profit of 0 crowns.

    DAY 4
    This week's profit: -2 of the 200 for five stars, with 4 nights to go.
    Till: 28 crowns. Porters: 0. Orders left: 3.
      attic   wet stuffed moose, wet carpetbag (a bag)
      third   shiny suit of armour
      second  dusty piano
      first   shiny cat
      lobby   dusty desk bell, wet fern
      cellar  warm kettle

    WAITING AT THE DESK
      Captain Brine, unable to sleep on dry land, with a dusty kitbag (a bag)
        4 for my kitbag on my floor
        5 for my kitbag wet
        5 for something wet on my floor
      Mr Ague, who feels a chill coming, with a wet satchel (a bag)
        4 for my satchel on my floor
        5 for something warm on my floor
        2 for nothing wet on my floor
      Herr Oompah, a one-man band, with a wet tuba
        9 for my tuba ringing
        7 for at least 4 chores on my floor
      Old Yukon, lonely for the north, with a dusty rucksack (a bag)
        4 for my rucksack on my floor
        4 for the stuffed moose on my floor

    > night
    NIGHT LOG, NIGHT 4
    Nothing stirs.

    BREAKFAST
    Takings 0, breakfasts 0, wages 0: a profit of 0 crowns.

    DAY 5
    This week's profit: -2 of the 200 for five stars, with 3 nights to go.
    Till: 28 crowns. Porters: 0. Orders left: 3.
      attic   wet stuffed moose, wet carpetbag (a bag)
      third   shiny suit of armour
      second  dusty piano
      first   shiny cat
      lobby   dusty desk bell, wet fern
      cellar  warm kettle

    WAITING AT THE DESK
      Miss Quill, a novelist short of a plot, with a shiny valise (a bag)
        9 for my valise handled by 3 different porters
        4 for my valise on my floor
        7 for at least 3 chores on my floor
      Sir Errant, born too late, with a wet saddlebag (a bag)
        4 for my saddlebag on my floor
        4 for the suit of armour on my floor
        5 for something shiny on my floor
      Lady Gilt, who dresses for breakfast, with a wet tiara
        9 for my tiara shiny
        4 for my tiara on my floor
        2 for nothing dusty on my floor
      Mrs Gander, expecting a happy event, with a shiny goose egg
        9 for my goose egg warm
        9 for my goose egg handled by 2 different porters
        2 for no chores on my floor in the evening shift

    > night
    NIGHT LOG, NIGHT 5
    Nothing stirs.

    BREAKFAST
    Takings 0, breakfasts 0, wages 0: a profit of 0 crowns.

    DAY 6
    This week's profit: -2 of the 200 for five stars, with 2 nights to go.
    Till: 28 crowns. Porters: 0. Orders left: 3.
      attic   wet stuffed moose, wet carpetbag (a bag)
      third   shiny suit of armour
      second  dusty piano
      first   shiny cat
      lobby   dusty desk bell, wet fern
      cellar  warm kettle

    WAITING AT THE DESK
      Miss Vole, a governess on the run, back for the wet carpetbag (a bag)
        4 for my carpetbag on my floor
        2 for no chores on my floor in the midnight shift
      Mr Nobody, who was never here, with a shiny statuette
        9 for my statuette bagged
        4 for my statuette on my floor
        2 for no chores on my floor in the dawn shift
      Dr Frond, a botanist, with a shiny orchid
        5 for my orchid wet
        4 for the fern on my floor
      Colonel Bluster, on parade tomorrow, with a wet helmet
        9 for my helmet shiny
        7 for at least 2 chores on my floor

    > accept vole 2
    Miss Vole takes a room on the second floor. The carpetbag is in the attic.

    > cancel vole
    Miss Vole's booking is cancelled.

    > trace carpetbag
    TRACE OF THE CARPETBAG
      day 1              Its owner leaves it in the lobby, dusty.
      day 1              Mrs Plumb carries it to the attic.
      day 2              The roof leaks on it.
    It's now in the attic, and wet.

    > look
    DAY 6
    This week's profit: -2 of the 200 for five stars, with 2 nights to go.
    Till: 28 crowns. Porters: 0. Orders left: 3.
      attic   wet stuffed moose, wet carpetbag (a bag)
      third   shiny suit of armour
      second  dusty piano
      first   shiny cat
      lobby   dusty desk bell, wet fern
      cellar  warm kettle

    WAITING AT THE DESK
      Miss Vole, a governess on the run, back for the wet carpetbag (a bag)
        4 for my carpetbag on my floor
        2 for no chores on my floor in the midnight shift
      Mr Nobody, who was never here, with a shiny statuette
        9 for my statuette bagged
        4 for my statuette on my floor
        2 for no chores on my floor in the dawn shift
      Dr Frond, a botanist, with a shiny orchid
        5 for my orchid wet
        4 for the fern on my floor
      Colonel Bluster, on parade tomorrow, with a wet helmet
        9 for my helmet shiny
        7 for at least 2 chores on my floor
    """)
}
