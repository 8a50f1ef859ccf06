// How loads are written: by themselves, and then in the game's tables, sentences and refusals.
import system { FakeDisk }
import ./attempt { Attempt }
import ./cascade { Cascade }
import ./grid { Line }
import ./playing { play, write_file }
import ./puzzle { puzzles }
import ./reading { are_loads, loads_below }
import ./sample_files {
  alike, close_call, derby, fine_margins, five_a_side, great_and_small, hair_over, near_miss,
  small_jump,
}
import ./samples { triangle }
import ./story { chain_of_failures, explanation }

with Fs, Disk, FileInfo, FileControl = FakeDisk.new()

test "a fraction is shown as a mixed number in lowest terms" {
  loads = [Fraction(174, 14), Fraction(2, 6), Fraction(8, 2), Fraction(0, 5)]
  expect loads.map(load => mixed_number(load).text()) == ["12 3/7", "1/3", "4", "0"]
}

test "a load that's within its limit is rounded to the nearest tenth, and a half goes up" {
  (numerator, denominator, shown) = each(
    (87, 7, "12.4"),
    (25, 4, "6.3"),
    (1, 3, "0.3"),
    (25, 1, "25.0"),
    (0, 1, "0.0"),
    (1, 21, "0.0"),
    (1, 20, "0.1"),
    (19_999, 20, "1000.0"),
    (2.pow(60) - 1, 2.pow(62), "0.2"),  // A float couldn't tell this from a quarter.
  )
  expect Notation.decimals.write(Fraction(numerator, denominator), limit: 1000).text() == shown
}

type Limit = Int where 1 <= it <= 999
type Denominator = Int where 1 <= it <= 1 << 52
type Nudge = Int where -1 <= it <= 2

test "loads that are close to each other, or to the limit, get the fewest places that they need" (
  limit: Limit,
  denominators: (Denominator, Denominator),
  nudges: (Nudge, Nudge),
  part: Denominator,
) {
  (bottom, other_bottom) = denominators
  top = each(limit * bottom + nudges.0, (limit - each(0, 1)) * bottom + part % bottom)
  first = Fraction(top, bottom)
  second = Fraction((Int(i128(top) * other_bottom / bottom) + nudges.1).abs(), other_bottom)
  expect are_loads([Notation.decimals.write(first, limit).text()], [first], limit, :decimals)
  (one, other) = Notation.decimals.write_pair(first, second, limit)
  expect are_loads([one, other], [first, second], limit, :decimals)
}

test "two loads that differ in tenths may look alike in the places that the limit needs" {
  // They're 1.0 and 1.1 in tenths, and both 1.05 in hundredths.
  expect Notation.decimals.write_pair(Fraction(1049, 1000), Fraction(1051, 1000), 1)
    == ("1.049", "1.051")
  expect Notation.decimals.write_pair(Fraction(1049, 1000), Fraction(1051, 1000), 2)
    == ("1.0", "1.1")
}

test "a half goes up in any place, and zeros at the end are kept" {
  expect Notation.decimals.write(Fraction(201, 200), 1).text() == "1.01"
  expect Notation.decimals.write_pair(Fraction(0, 1), Fraction(1, 201), 1) == ("0.000", "0.005")
  expect Notation.decimals.write_pair(Fraction(9995, 1000), Fraction(10, 1), 10)
    == ("9.995", "10.000")
}

test "the closest loads that there can be are told apart" {
  most = Int.max_value()
  expect Notation.decimals.write_pair(Fraction(most, most - 1), Fraction(most - 1, most - 2), 1)
    == ("1.00000000000000000010842021724855044342", "1.00000000000000000010842021724855044344")
}

test "decimals and fractions show the round as it stands, at no cost, even when it's over" {
  played = each("look", "bc", "bc, bc", "ab", "go", "bc, go")
  chosen = each("decimals", "fractions")
  looked = play(1, "{chosen}, {played}, look")
  view = looked.cut_text("\n\n").1 else panic("a briefing has no round")
  expect play(1, "{each("decimals", "fractions")}, {played}, {chosen}")
    == "Loads are now shown as {chosen}.\n\n{view}"
  expect (looked == play(1, "{played}, look")) == (chosen == "fractions")
}

test "decimals last through moves, undos, restarts and other grids" {
  shown = play(4, "decimals, {each("next", "BC, undo, grid 5", "go, restart, next, restart")}")
  expect loads_below(shown, "MW now") == "45.0, 35.0, -, -, 55.0, 3.8, 1.3, 3.8, 21.3"
  expect loads_below(shown, "At halftime") == "67.3, 47.3, -, -, 77.7, 3.7, 1.4, 3.7, 31.3"
}

test "decimals last through a load, and don't change an export" {
  write_file("small.grid", five_a_side)
  won = "decimals, load small.grid, BC, halftime"
  expect play(1, won).contains("""
    Line  Joins      Switch  Resist.  Limit  MW before  At halftime
    AB    Ash-Bray   closed        1     12    1.8       11.4
    AC    Ash-Cole                 4      9    0.3        1.6
    BC    Bray-Cole  closed        3      9    0.3        1.6
    BD    Bray-Dale                1      5    1.0        1.0
    CE    Cole-Elm                 1      5    0.0        0.0
    """)

  _ = play(1, "{won}, export copy, fractions, export plain")
  expect Fs.files["copy"] == Fs.files["plain"]
  expect play(1, "decimals, load copy") == play(1, "decimals, load small.grid")
}

test "a round that's over is told again in the notation that's chosen" {
  expect play(8, "halftime, decimals").contains("""
    The grid fails.
    - DE carries 57.7 MW, over its limit of 40, and trips.
    - IJ carries 65.0 MW, over its limit of 50, and trips.
    - The lights go out in Jarrow.
    """)
  expect play(5, "decimals, BE").contains("- DE carries 17.6 MW, over")
  expect play(5, "decimals, BE, fractions").contains("- DE carries 17 451/732 MW, over")
  expect play(6, "decimals, AB, halftime").contains("""
    - BF carries 19.0 MW, over its limit of 15, and trips.
    - AE jumps from 32.8 to 43.1 MW, over its limit of 30, and trips.
    - EF jumps from 3.1 to 40.0 MW, over its limit of 15, and trips.
    """)
  expect play(1, "decimals, close BC, halftime").ends_with("""
    The switch that mattered most was BC. Had you left BC open, the kettles would
    have put 40.0 MW on AB instead of 32.5, against its limit of 35. The surge
    would have tripped AB and blacked out Bray.

    Solved! Type next for another grid.
    """)
}

test "in decimals, an explanation's loads are rounded, and its limits and losses stay whole" {
  expect explanation(triangle(), Attempt(triangle(), [2]), 3, :decimals)
    .contains("put 40.0 MW on AB instead of 32.5, against its limit of 35. The surge")
  expect explanation(puzzles[3].grid, Attempt(puzzles[3].grid, [2, 3]), 3, :decimals)
    .contains("AD would have been fine at 22.5 MW, but opening BE raised that to 30.0. Just")
  expect explanation(puzzles[5].grid, Attempt(puzzles[5].grid, [0]), 5, :decimals)
    .contains("the towns would have lost 90 MW instead of 130, though")
}

test "a sentence gives a load of four digits in full" {
  write_file("wide.grid", great_and_small)
  lost = "load wide.grid, decimals, halftime"
  expect play(1, lost).contains("- AB carries 1400.0 MW, over its limit of 999, and trips.")
  expect play(1, lost).contains("put 700.0 MW on AB instead of 1400.0, against")
  expect play(1, "{lost}, fractions").contains("put 700 MW on AB instead of 1400, against")
}

test "a grid that starts over a limit is refused in decimals or fractions" {
  write_file("over.grid", derby.replace("25 40", "50 60").replace("15 open", "5 closed"))
  expect play(1, "decimals, load over.grid")
    == "Can't load over.grid: AB starts at 37.5 MW, over its limit of 35."
  expect play(1, "decimals, load over.grid, fractions, load over.grid")
    == "Can't load over.grid: AB starts at 37 1/2 MW, over its limit of 35."
}

test "a load whose nearest tenth is its limit is still over it" {
  write_file("late", close_call)
  write_file("early", close_call.replace("20 47", "47 47"))
  expect play(1, "decimals, load late").contains("38   16.2    38.05 !\n")
  expect play(1, "decimals, load late, hint") == "You're 1 switch from a win. Try: open AB"
  expect play(1, "decimals, load late, go")
    .contains("The grid fails.\n- AB carries 38.05 MW, over its limit of 38, and trips.\n")
  expect play(1, "decimals, load early")
    == "Can't load early: AB starts at 38.05 MW, over its limit of 38."
}

test "a load gets more places if it's just over its limit, but not at or under it" {
  write_file("near.grid", near_miss)
  write_file("over.grid", near_miss.replace("20 32", "32 40"))
  write_file("under.grid", near_miss.replace("20 32", "14 15").replace("limit 25", "limit 11"))
  write_file("level.grid", near_miss.replace("20 32", "23 32").replace("limit 25", "limit 18"))
  expect play(1, "decimals, load near.grid").contains("25   15.7    25.04 !\n")
  lost = play(1, "decimals, load near.grid, halftime")
  expect lost.contains("""
    AB    Ash-Bray                 5     25   15.7       25.04 !
    AC    Ash-Cole                 9     30    4.3        7.0
    CB    Cole-Bray                9     30    4.3        7.0
    BD    Bray-Deal  open          9     30    -          -

    The grid fails.
    - AB carries 25.04 MW, over its limit of 25, and trips.
    - AC jumps from 7.0 to 32.0 MW, over its limit of 30, and trips.
    """)
  expect lost.contains("put 17.45 MW on AB instead of 25.04, against its limit\nof 25.")
  expect play(1, "decimals, load near.grid, halftime, fractions")
    .contains("put 17 5/11 MW on AB instead of 25 1/23, against")
  expect play(1, "decimals, load over.grid")
    == "Can't load over.grid: AB starts at 25.04 MW, over its limit of 25."
  expect play(1, "decimals, load under.grid").contains("11   11.0    11.7 !\n")
  expect play(1, "decimals, load level.grid").contains("18   18.0    25.0 !\n")
}

test "a load that's a hair over its limit gets as many places as it takes" {
  write_file("hair.grid", hair_over)
  expect play(1, "decimals, load hair.grid").contains("""
    BW    Bideford-Wick                 6      2    1.8     2.005 !
    AB    Ayr-Bideford    closed        5      1    0.8     1.005 !
    """)
  expect play(1, "decimals, load hair.grid, open JA, halftime")
    .contains("put 1.005 MW on AB instead of 1.000, against its limit of 1.")
}

test "a load that's put on a line instead of another never looks the same" {
  write_file("alike.grid", alike)
  expect play(1, "decimals, load alike.grid, close TC, halftime")
    .contains("put 8.80 MW on HK instead of 8.84, against its limit of 7.")
}

test "loads that only round alike aren't called just the same" {
  // A second line leaves AB a shade over its limit, and BC takes just enough off it.
  var grid = triangle()
  grid.lines[0].resistance = 100
  grid.lines[2].resistance = 100_000
  grid.lines.push(Line { from: 0, to: 1, resistance: 701, limit: 35 })
  expect explanation(grid, Attempt(grid, []), 1, :decimals).ends_with(
    "put 34.98 MW on AB instead of 35.01, against its limit of 35. The grid would have held."
  )
}

test "a load that jumps never looks the same as before" {
  write_file("jump.grid", small_jump)
  expect play(1, "decimals, load jump.grid, halftime")
    .contains("- OH jumps from 2.05 to 2.11 MW, over its limit of 2, and trips.")
}

test "a load jumps even if it rises by too little to show in tenths" {
  var grid = triangle()
  grid.lines[2].resistance = 1000
  grid.lines.push(Line { from: 0, to: 2, resistance: 1, limit: 1 })
  expect chain_of_failures(grid, Cascade(grid, [true, true, true, true], :surge), :decimals)[..2]
    == [
      "AC carries 5.0 MW, over its limit of 1, and trips.",
      "AB jumps from 39.965 to 39.970 MW, over its limit of 35, and trips.",
    ]
}

test "a load that was fine gets as many places as the one that it was raised to" {
  write_file("fine.grid", fine_margins)
  lost = play(1, "decimals, load fine.grid, close HL, halftime")
  expect lost.contains("14   11.2       14.02 !\n")
  expect lost.contains("- DL carries 14.02 MW, over its limit of 14, and trips.")
  expect lost.contains("fine at 11.83 MW, but\nclosing HL raised that to 14.02. Just")
}
