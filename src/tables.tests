import ./samples { triangle }

test "shows each line's exact load, and marks overloads and open lines" {
  grid = triangle()
  all_closed = [true, true, true]
  peak = Flows(grid, all_closed, :surge)
  after = Flows(grid, [true, true, false], :surge)
  expect loads(grid, all_closed, [("Peak", peak), ("After", after)], :fractions) == """
    Line  Joins      Switch  Resist.  Limit  Peak     After
    AB    Ash-Bray   closed        1     35   32 1/2   40 !
    AC    Ash-Cole                 1     25   17 1/2   10
    BC    Bray-Cole  closed        2     20    7 1/2    -
    """
}

test "in decimals the whole parts line up" {
  var grid = triangle()
  grid.places[1].role = :town(1, 140)
  grid.places[2].role = :town(2, 10)
  all_closed = [true, true, true]
  now = Flows(grid, all_closed, :first_half)
  peak = Flows(grid, all_closed, :surge)
  expect loads(grid, all_closed, [("Now", now), ("Peak", peak)], :decimals) == """
    Line  Joins      Switch  Resist.  Limit  Now    Peak
    AB    Ash-Bray   closed        1     35    1.3  107.5 !
    AC    Ash-Cole                 1     25    1.8   42.5 !
    BC    Bray-Cole  closed        2     20    0.3   32.5 !
    """
}

test "shows what each town uses" {
  expect demands(triangle()) == """
    Town         Bray  Cole
    Uses now       20     5
    At halftime    40    10
    """
}
