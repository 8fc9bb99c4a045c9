// Whole games about the housekeeper's orders.
import ./transcript { check_game }

test "the cabinet holds a thing until it's carried, or until the morning" {
  check_game("""
    > lock cat
    Mrs Plumb locks the cat in the glass cabinet on the first floor.
    Orders left: 2.

    > carry cat 1
    Mrs Plumb lets the cat out of the cabinet.
    Orders left: 1.

    > lock cat
    Mrs Plumb locks the cat in the glass cabinet on the first floor.
    Orders left: 0.

    > night
    NIGHT LOG, NIGHT 1
    Nothing stirs.

    BREAKFAST
    Takings 0, breakfasts 0, wages 0: a profit of 0 crowns.

    DAY 2
    This week's profit: 0 of the 200 for five stars, with 6 nights to go.
    Till: 30 crowns. Porters: 0. Orders left: 3.
      attic   wet stuffed moose
      third   shiny suit of armour
      second  dusty piano
      first   shiny cat
      lobby   dusty desk bell, wet fern
      cellar  warm kettle

    WAITING AT THE DESK
      Madame Trill, a soprano, with a shiny hatbox (a bag)
        4 for my hatbox on my floor
        4 for the piano on my floor
        5 for something ringing on my floor
      Count Pall, homesick for his crypt, with a shiny coffin
        9 for my coffin dusty
        4 for my coffin on my floor
        2 for nothing shiny on my floor
      Professor Slow, travelling with a friend, with a dusty tortoise
        9 for my tortoise warm
        4 for my tortoise on my floor
      Mr Tally, a student of inefficiency, with a bagged parcel
        9 for my parcel handled by 4 different porters
        7 for at least 5 chores on my floor

    > lock cat
    Mrs Plumb locks the cat in the glass cabinet on the first floor.
    Orders left: 2.

    > carry cat cellar
    Mrs Plumb lets the cat out of the cabinet, and carries it to the cellar.
    Orders left: 1.

    > lock cat
    Mrs Plumb locks the cat in the glass cabinet in the cellar.
    Orders left: 0.

    > night
    NIGHT LOG, NIGHT 2
    Nothing stirs.

    BREAKFAST
    Takings 0, breakfasts 0, wages 0: a profit of 0 crowns.

    The boiler warms the cat.

    DAY 3
    This week's profit: 0 of the 200 for five stars, with 5 nights to go.
    Till: 30 crowns. Porters: 0. Orders left: 3.
      attic   wet stuffed moose
      third   shiny suit of armour
      second  dusty piano
      first   -
      lobby   dusty desk bell, wet fern
      cellar  warm kettle, warm cat

    WAITING AT THE DESK
      Judge Peruke, due in court at nine, with a wet wig
        9 for my wig dusty
        9 for my wig handled by 3 different porters
      Mr Nobody, who was never here, with a shiny statuette
        9 for my statuette bagged
        4 for my statuette on my floor
        2 for no chores on my floor in the dawn shift
      Widow Moggs, who prefers animals, with a warm basket (a bag)
        4 for my basket on my floor
        4 for the cat on my floor
        2 for nothing ringing on my floor
      Canon Snore, who must not miss his train, with a dusty alarm clock
        9 for my alarm clock ringing
        4 for my alarm clock on my floor
        2 for no chores on my floor in the midnight shift

    > trace cat
    TRACE OF THE CAT
    It came with the hotel, shiny on the first floor.
      day 1              Mrs Plumb locks it in the glass cabinet on the first
                         floor.
      day 1              Mrs Plumb lets it out of the cabinet.
      day 1              Mrs Plumb locks it in the glass cabinet on the first
                         floor.
      day 2              Mrs Plumb lets it out of the cabinet.
      day 2              Mrs Plumb locks it in the glass cabinet on the first
                         floor.
      day 2              Mrs Plumb lets it out of the cabinet, and carries it to
                         the cellar.
      day 2              Mrs Plumb locks it in the glass cabinet in the cellar.
      day 3              Mrs Plumb lets it out of the cabinet.
      day 3              The boiler warms it.
    It's now in the cellar, and warm.
    """)
}
