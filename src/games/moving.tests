// Whole games about moving a guest to another room.
import ./transcript { check_game }

test "a bag and the bills follow a guest who moves" {
  check_game("""
    > ring
    Ding.
    Hoist unfolds himself from the dumbwaiter.
      Hoist carries any unattended bag upstairs. Always.
      Hoist has the evening shift: all floors.

    > accept vole 1
    Miss Vole takes a room on the first floor. The carpetbag is in the lobby.

    > accept bluster 2
    Colonel Bluster takes a room on the second floor. The helmet is in the lobby.

    > accept frond 2
    Dr Frond takes a room on the second floor. The orchid is in the lobby.

    > move pekoe 3
    Aunt Pekoe has no room tonight. Try: guests

    > move vole 1
    Miss Vole is already on the first floor.

    > move vole 2
    There's no free room on the second floor. Floors 1, 2 and 3 have two rooms
    each.

    > move vole attic
    There's no free room in the attic. Floors 1, 2 and 3 have two rooms each.

    > foretell carpetbag
    Mrs Plumb peers into her teacup.
    The carpetbag, dusty in the lobby:
      evening   Hoist carries it up to the first floor.
    It would end up dusty, on the first floor.

    > move bluster 1
    Colonel Bluster moves to the first floor.

    > move vole 2
    Miss Vole moves to the second floor.

    > guests
    STAYING TONIGHT
      Miss Vole, on the second floor
        4 for my carpetbag on my floor
        2 for no chores on my floor in the midnight shift
      Colonel Bluster, on the first floor
        9 for my helmet shiny
        7 for at least 2 chores on my floor
      Dr Frond, on the second floor
        5 for my orchid wet
        4 for the fern on my floor

    WAITING AT THE DESK
      Aunt Pekoe, who would kill for a cup, with a ringing teapot
        4 for the kettle on my floor
        5 for something warm on my floor
        5 for my teapot wet

    > foretell carpetbag
    Mrs Plumb peers into her teacup.
    The carpetbag, dusty in the lobby:
      evening   Hoist carries it up to the first floor.
                Hoist carries it up to the second floor.
    It would end up dusty, on the second floor.

    > assign hoist lobby
    Hoist has the evening shift: lobby.

    > foretell carpetbag
    Mrs Plumb peers into her teacup.
    The carpetbag, dusty in the lobby:
      evening   Hoist carries it up to the first floor.
    It would end up dusty, on the first floor.
      Hoist doesn't cover that floor.

    > undo
    Taken back: Hoist's assignment.
    Orders left: 3.

    > night
    NIGHT LOG, NIGHT 1
    The carpetbag, dusty in the lobby:
      evening   Hoist carries it up to the first floor.
                Hoist carries it up to the second floor.

    BREAKFAST
    Miss Vole is enchanted, and pays 10, including a tip of 4.
      +4  my carpetbag on my floor
      +2  no chores on my floor in the midnight shift
    Colonel Bluster sighs and pays 7.
      no  my helmet shiny (it's wet)
      +7  at least 2 chores on my floor
    Dr Frond eats, glares and pays nothing.
      no  my orchid wet (it's shiny)
      no  the fern on my floor (it's in the lobby)

    Takings 17, breakfasts 12, wages 1: a profit of 4 crowns.

    DAY 2
    This week's profit: 4 of the 200 for five stars, with 6 nights to go.
    Till: 34 crowns. Porters: 1. Orders left: 3.
      attic   wet stuffed moose
      third   shiny suit of armour
      second  dusty piano
      first   shiny cat
      lobby   dusty desk bell, wet fern
      cellar  warm kettle

    WAITING AT THE DESK
      Madame Trill, a soprano, with a shiny hatbox (a bag)
        4 for my hatbox on my floor
        4 for the piano on my floor
        5 for something ringing on my floor
      Count Pall, homesick for his crypt, with a shiny coffin
        9 for my coffin dusty
        4 for my coffin on my floor
        2 for nothing shiny on my floor
      Professor Slow, travelling with a friend, with a dusty tortoise
        9 for my tortoise warm
        4 for my tortoise on my floor
      Mr Tally, a student of inefficiency, with a bagged parcel
        9 for my parcel handled by 4 different porters
        7 for at least 5 chores on my floor
    """)
}
