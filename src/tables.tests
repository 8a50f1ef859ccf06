import ./grid_file
import ./sample_files { great_and_small }
import ./samples { triangle }

test "shows each line's exact load, and marks overloads and open lines" {
  grid = triangle()
  all_closed = [true, true, true]
  peak = Flows(grid, all_closed, :surge)
  after = Flows(grid, [true, true, false], :surge)
  expect loads(grid, all_closed, [("Peak", peak), ("After", after)], :fractions) == """
    Line  Joins      Switch  Resist.  Limit  Peak     After
    AB    Ash-Bray   closed        1     35   32 1/2   40 !
    AC    Ash-Cole                 1     25   17 1/2   10
    BC    Bray-Cole  closed        2     20    7 1/2    -
    """
}

test "in decimals the whole parts line up" {
  var grid = triangle()
  grid.places[1].role = :town(1, 140)
  grid.places[2].role = :town(2, 10)
  all_closed = [true, true, true]
  now = Flows(grid, all_closed, :first_half)
  peak = Flows(grid, all_closed, :surge)
  expect loads(grid, all_closed, [("Now", now), ("Peak", peak)], :decimals) == """
    Line  Joins      Switch  Resist.  Limit  Now    Peak
    AB    Ash-Bray   closed        1     35    1.3  107.5 !
    AC    Ash-Cole                 1     25    1.8   42.5 !
    BC    Bray-Cole  closed        2     20    0.3   32.5 !
    """
}

test "a load under 1 MW keeps to its column, and a fourth digit pushes its load right" {
  grid = grid_file.parse(great_and_small).grid
  closed = grid.closed_after([])
  columns: List<(Text, Flows)> = [
    ("MW now", Flows(grid, closed, :first_half)),
    ("At halftime", Flows(grid, closed, :surge)),
  ]
  expect loads(grid, closed, columns, :fractions) == """
    Line  Joins      Switch  Resist.  Limit  MW now   At halftime
    AB    Ash-Bray                 1    999  800      1400 !
    BC    Bray-Cole                1    999  400      700
    CD    Cole-Deal  open          1    999    -        -
    AE    Ash-Ely                  1      5      2/3    1 1/3
    EF    Ely-Fleet                2      5      1/3      2/3
    """
  expect loads(grid, closed, columns, :decimals) == """
    Line  Joins      Switch  Resist.  Limit  MW now  At halftime
    AB    Ash-Bray                 1    999  800.0   1400.0 !
    BC    Bray-Cole                1    999  400.0   700.0
    CD    Cole-Deal  open          1    999    -       -
    AE    Ash-Ely                  1      5    0.7     1.3
    EF    Ely-Fleet                2      5    0.3     0.7
    """
}

test "shows what each town uses" {
  expect demands(triangle()) == """
    Town         Bray  Cole
    Uses now       20     5
    At halftime    40    10
    """
}
