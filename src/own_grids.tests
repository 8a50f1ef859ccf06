// The commands `load` and `export`, and playing a grid that was loaded.
import system { FakeDisk }
import ./game { Game }
import ./grid_file
import ./playing { enter, play, wins_from, write_file }
import ./puzzle { puzzles }
import ./sample_files { away_day, derby, extra_time }

with Fs, Disk, FileInfo, FileControl = FakeDisk.new()

test "my grid is numbered 9, and counts wherever the eight do, until I quit" {
  write_file("derby.grid", derby)
  loaded = play(1, "load derby.grid")
  expect loaded.starts_with("=== Grid 9 of 9: Local Derby ===\nBray needs a second way in.\n")
  expect play(1, "load derby.grid, {each("BC, grid 9", "BC, restart", "grid 8, next")}") == loaded
  expect play(1, "load derby.grid, grid 8").starts_with("=== Grid 8 of 9: ")
  expect play(1, "load derby.grid, grid 8, BF, go").ends_with("restart or next.")
  expect play(1, "load derby.grid, go, go").ends_with("restart or grids.")

  won = "load derby.grid, close BC, halftime"
  expect play(1, won).ends_with("Solved! Type grids to see what's left.")
  expect play(1, "{won}, grids").ends_with("8. The Cup Final\n9. Local Derby (solved)")
  expect play(1, "{won}, next") == "The grids run from 1 to 9."
  expect play(1, "grids").ends_with("8. The Cup Final")
}

test "it isn't full time until my grids are solved too" {
  write_file("derby.grid", derby)
  eight = "load derby.grid, grid 1, {wins_from(1)}"
  expect play(1, eight).ends_with("Solved! Type next for another grid.")
  expect play(1, "{eight}, next, bc, go").contains("Full time!")
}

test "loading exactly the same title replaces my grid, unsolved, but never one of the eight" {
  write_file("a", derby)
  write_file("b", derby.replace("Local Derby", "A Friendly"))
  write_file("bad", derby.replace("25 40", "25 30"))
  write_file("again", derby.replace("25 40", "35 44"))
  write_file("other", derby.replace("Derby", "derby"))
  played = "load a, BC, go, load b, BC, go, load bad"
  listed = play(1, "{played}, grids")
  expect listed.starts_with("1. A Friendly\n")
  expect listed.ends_with("9. Local Derby (solved)\n10. A Friendly (solved)")

  replaced = play(1, "{played}, load again")
  expect replaced.starts_with("=== Grid 9 of 10: ") and replaced.contains("At halftime    44")
  expect play(1, "{played}, load again, load other, grids")
    .ends_with("9. Local Derby\n10. A Friendly (solved)\n11. Local derby")
}

test "a load that's refused says why on one line, and changes nothing" {
  (contents, reason) = each(
    (derby.pad_end(100_001), "it can't be read."),
    (derby + "minutes 2", "row 10: give the minutes only once."),
    ("", "it has no title."),
    (derby.replace("closed", "open"), "Bray starts out dark."),
    (derby.replace("25 40", "50 60"), "AB starts at 50 MW, over its limit of 35."),
    (derby.replace("25 40", "25 35"), "it needs no change."),
    (derby.replace("25 40", "25 99"), "it can't be won."),
    (grid_file.format(puzzles[6]).replace("minutes 5", "minutes 3"), "it needs 4 minutes."),
  )
  name = "A Long Name ".repeat(8) + ".grid"
  write_file(name, contents)
  write_file("largest", derby.pad_end(100_000))
  played = "load largest, BC, go, grid 4, EF"
  expect play(1, "{played}, load {name}") == "Can't load {name}: {reason}"
  expect play(1, "{played}, load {name}, look") == play(1, "{played}, look")
  expect play(1, "{played}, load {name}, grids").ends_with("9. Local Derby (solved)")
}

test "a missing file or a folder can't be read" {
  name = each("missing.grid", ".")
  expect play(1, "load {name}") == "Can't load {name}: it can't be read."
}

test "one byte-order mark at the start is ignored, but counts toward the size" {
  write_file("plain.grid", derby)
  write_file("marked.grid", "\u{feff}{derby}")
  write_file("comment.grid", "\u{feff}# Saved on Windows.\n{derby}".replace("\n", "\r\n"))
  write_file("largest.grid", "\u{feff}" + derby.pad_end(99_997))
  for name in ["marked.grid", "comment.grid", "largest.grid"] {
    expect play(1, "load {name}") == play(1, "load plain.grid")
  }

  expect play(1, "load marked.grid, close BC, halftime").contains("The grid holds.")
  _ = play(1, "load comment.grid, export copy.grid")
  expect Fs.files["copy.grid"] == derby.bytes

  write_file("twice.grid", "\u{feff}\u{feff}{derby}")
  write_file("later.grid", "\u{feff}" + derby.replace("minutes", "\u{feff}minutes"))
  write_file("large.grid", "\u{feff}" + derby.pad_end(99_998))
  advice = "use only printable ASCII, with no accents or hidden characters."
  expect play(1, "load twice.grid") == "Can't load twice.grid: row 1: {advice}"
  expect play(1, "load later.grid") == "Can't load later.grid: row 3: {advice}"
  expect play(1, "load large.grid") == "Can't load large.grid: it can't be read."
}

test "lines keep their names and their order, and go is still halftime" {
  write_file("Away Day.grid", away_day.replace("\n", "\r\n"))
  load = "LOAD  Away Day.grid "
  expect play(1, load).starts_with("""
    === Grid 9 of 9: Away Day ===
    Two spare lines, and only one of them helps.

       [Wick]--------------- WO 40% >--------------(Oban)
          |                                           :
          |                                          GO*
          |                                           :
          +----------------- WG 84% >--------------(Goole)
                                                      :
                                                      :
                                                      :
                                                      + . . . . RG* . . .[Ripon]

    Line  Joins        Switch  Resist.  Limit  MW now  At halftime
    WO    Wick-Oban                  1     50   20      30
    GO    Goole-Oban   open          1     20    -       -
    WG    Wick-Goole                 4     30   25      35 !
    RG    Ripon-Goole  open          1     25    -       -
    """)
  expect play(1, "{load}, hint") == "You're 1 switch from a win. Try: close GO"
  expect play(1, "{load}, close GR, go").contains("- RG carries 28 MW, over its limit of 25")
  expect play(1, "{load}, close GO, go").contains("The grid holds.")
}

test "a briefing is shown as it was written, and wrapped at its spaces" {
  shown = each(
    "On/off: Bray needs ~40 MW, or 37 1/2 ~ 50%.",
    "On/off: Bray needs ~40 MW, and 1/2 of it could come from Deal.",
    "{"a/b ".repeat(19)}a/b\na/b",
    "See\n{"x".repeat(290)}\nnow",
  )
  write_file("a", derby.replace("Bray needs a second way in.", shown.replace("\n", " ")))
  expect play(1, "load a").contains("===\n{shown}\n\n")
}

test "a grid with every square taken and ten switches plays with exact loads" {
  set_time_limit(120s)
  write_file("big.grid", extra_time)
  expect play(1, "load big.grid, decimals, JS, GF, WY, HI").contains("""
    GS    Goole-Stirling     closed        9    187   89.9      147.1
    HY    Hexham-York        closed        6    579  286.4      477.9
    JS    Jedburgh-Stirling  open          7     82    -          -
    OA    Oban-Ayr           closed        4     32    2.3        7.7
    """)

  expect play(1, "load big.grid, hint").contains("You're 4 switches from a win. Try: open JS")
  lost = play(1, "load big.grid, hint, halftime")
  expect lost.contains("""
    The grid fails.
    - GF carries 18 104982309/120702688 MW, over its limit of 14, and trips.
    - SB jumps from 117 17108051/30175672 to 122 8315187/8734277 MW, over its
      limit of 90, and trips.
    - LI jumps from 133 7715901/8734277 to 136 121776/171455 MW, over its limit
      of 136, and trips.
    - LB jumps from 3 17566/514365 to 97 235/826 MW, over its limit of 23, and
      trips.
    - OA jumps from 38 591/826 to 136 MW, over its limit of 32, and trips.
    - The lights go out in Oban and Looe.
    - BF carries 322 668/857 MW, over its limit of 317, and trips.
    - JS jumps from 25 189/857 to 348 MW, over its limit of 82, and trips.
    - The lights go out in Jedburgh, Ayr and Bideford.
    """)
  expect lost.contains("was JS. You called halftime too soon. You were 4\nmoves")
  expect play(1, "load big.grid, hint, halftime, undo, JS, GF, WY, HI, halftime").ends_with("""
    The grid holds. Tea for everyone!

     (Jedburgh) . . JS* . .(Stirling)-< GS* 100% --(Goole)--< GW 100% ---[Wick]
          ^                     |                     :                     :
       JA 100%               SB 52%                  GF*                   WY*
          |                     v                     :                     :
        (Ayr)---< AB 100% -(Bideford)-< BF* 100% (Falmouth)-< FY 100% ---<York>
          ^                     |                     |                     ^
       OA* 23%               LB 97%               FI* 100%              HY* 100%
          |                     v                     v                     |
       (Oban)---< OL* 100% --(Looe)----< LI 89% --(Ilkley). . . HI* . . [Hexham]

    The switch that mattered most was GF. Had you left GF closed, opening WY would
    have tripped GF.

    Solved! Type grids to see what's left.
    """)
}

test "exports the grid as it starts, just once, and leaves the round alone" {
  var game = Game(8)
  _ = enter(edit game, "close GJ")
  expect enter(edit game, "export Final.grid") == "Exported to Final.grid."
  expect enter(edit game, "export Final.grid") == "Can't export to Final.grid: it exists already."
  expect enter(edit game, "export nowhere/final.grid")
    == "Can't export to nowhere/final.grid: it can't be written."
  expect enter(edit game, "hint") == "You're 5 switches from a win. Try: close FJ"
  expect Fs.files["Final.grid"] == grid_file.format(puzzles[7]).bytes
}

test "an export leaves a file that's in its way as it was, even an empty one" {
  contents = each("", "Buy more tea.")
  write_file("notes", contents)
  expect play(1, "export notes").ends_with(": it exists already.")
  expect Fs.files["notes"] == contents.bytes
}

test "an exported grid, built in or mine, loads and looks like the original" {
  number = each(1..=puzzles.size)
  _ = play(number, "export first, load first, go, export second")
  expect play(1, "load second").lines()[1..] == play(1, "grid {number}").lines()[1..]
  expect Fs.files["second"] == Fs.files["first"]
}
