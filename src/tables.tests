import ./samples { triangle }

test "shows each line's exact load, and marks overloads and open lines" {
  grid = triangle()
  all_closed = [true, true, true]
  peak = Flows(grid, all_closed, :surge)
  after = Flows(grid, [true, true, false], :surge)
  expect loads(grid, all_closed, [("Peak", peak), ("After", after)]) == """
    Line  Joins      Switch  Resist.  Limit  Peak     After
    AB    Ash-Bray   closed        1     35   32 1/2   40 !
    AC    Ash-Cole                 1     25   17 1/2   10
    BC    Bray-Cole  closed        2     20    7 1/2    -
    """
}

test "shows what each town uses" {
  expect demands(triangle()) == """
    Town         Bray  Cole
    Uses now       20     5
    At halftime    40    10
    """
}
