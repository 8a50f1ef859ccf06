import ./puzzle { puzzles }

test "a grid is written with a row for each place and line, in the game's order" {
  expect format(Puzzle { ..puzzles[0], briefing: "Give Bray a second way in." }) == """
    title A Friendly
    briefing Give Bray a second way in.
    minutes 2
    station Ash at 1 1
    town Bray at 2 1 uses 25 40
    town Cole at 1 2 uses 5 10
    line AB resistance 1 limit 35 closed
    line AC resistance 1 limit 25
    line BC resistance 2 limit 15 open

    """
  expect format(puzzles[4]).contains("\njunction Elvan at 3 2\n")
}
