import system { FakeDisk }
import server/scenarios { becomes_true, read_file, run_command, start_command, write_file }
import ./grid_file
import ./playing { wins_from }
import ./puzzle { puzzles }
import ./sample_files {
  alike, away_day, close_call, derby, every_file, extra_time, fine_margins, five_a_side, hair_over,
  near_miss, small_jump,
}

test "answers each line as it arrives, until quit" with scenarios {
  scenarios.run(main, autostart: false, () => {
    process = start_command("")
    expect becomes_true(1s, () => process.stdout().ends_with("or type halftime.\n"))
    process.type_text("\nclose bc\r\n")
    expect becomes_true(1s, () => process.stdout().contains("You close BC."))
    process.type_text("quit\n")
    expect process.wait_for_exit(1s) == 0
  })
}

test "begins at the grid that's named, and ends with its input" with scenarios {
  scenarios.run(main, autostart: false, () => {
    played = run_command("3", input: "open cd\nhalftime")
    expect played.exit_code == 0
      and played.stdout.ends_with("Solved! Type next for another grid.\n")
    expect run_command("9").exit_code == 2
  })
}

// A thorough run also damages these files and commands, and fails if the program panics.
test "prints the welcome and then each reply, as it loads, plays and exports a file"
    with scenarios {
  set_time_limit(120s)
  scenarios.run(main, autostart: false, () => {
    file = every_file[each(0..every_file.size)]
    contents: Text = each(file, "\u{feff}{file}".replace("\n", "\r\n"))
    puzzle = grid_file.parse(file)
    move = puzzle.grid.line_name(puzzle.grid.switches()[0])
    input = "load My Grid\nhint\ngo\ndecimals\nundo\n{move}\ngo\ngrids\nexport copy\nexport copy"

    write_file("My Grid", contents)
    played = run_command("", input: input)
    expect played.exit_code == 0 and read_file("copy") == grid_file.format(puzzle)

    with Fs, Disk, FileInfo, FileControl = FakeDisk.new() {
      playing.write_file("My Grid", contents)
      var game = Game(1), expected = game.welcome()
      for typed in input.lines() { expected += "\n\n{playing.enter(edit game, typed)}" }
      expect played.stdout == "{expected}\n"
    }
  })
}

test "exports the grid as it starts, just once, and leaves the round alone" with scenarios {
  scenarios.run(main, autostart: false, () => {
    input = "close GJ\nexport Final.grid\nexport Final.grid\nexport nowhere/final.grid\nhint\n"
    expect run_command("8", input: input).stdout.ends_with("""
      Exported to Final.grid.

      Can't export to Final.grid: it exists already.

      Can't export to nowhere/final.grid: it can't be written.

      You're 5 switches from a win. Try: close FJ

      """)
    expect read_file("Final.grid") == grid_file.format(puzzles[7])
  })
}

test "an export leaves a file that's in its way as it was, even an empty one" with scenarios {
  scenarios.run(main, autostart: false, () => {
    contents = each("", "Buy more tea.")
    write_file("notes", contents)
    expect run_command("", input: "export notes").stdout.ends_with(": it exists already.\n")
    expect read_file("notes") == contents
  })
}

test "a file's name is repeated as it was typed, except for control characters" with scenarios {
  scenarios.run(main, autostart: false, () => {
    expect run_command("", input: "export Café\t1\u{1b}[2J").stdout
      .ends_with("Exported to Café\t1\u{fffd}[2J.\n")
  })
}

// The reply to the last of the commands, which have commas between them.
fn reply_to(commands: Str) -> Text {
  typed = commands.split(',').list()
  before = run_command("", input: typed[..typed.size - 1].join("\n"))
  after = run_command("", input: typed.join("\n"))
  expect after.exit_code == 0 and after.stdout.starts_with(before.stdout)
  after.stdout[before.stdout.size..].trim()
}

test "the help lists load and export" with scenarios {
  scenarios.run(main, autostart: false, () => {
    expect reply_to("help").contains("""
      play another grid
        load FILE          play a grid of your own
        export FILE        write this grid to a new file, to change or to share
        help, quit
      """)
  })
}

test "the help lists decimals and fractions after look" with scenarios {
  scenarios.run(main, autostart: false, () => {
    expect reply_to("decimals, help").contains("""
      show the grid again
        decimals           show loads as decimals, such as 12.4
        fractions          show loads as fractions, such as 12 3/7
        grids              list the grids
      """)
  })
}

test "my grid is numbered 9, and counts wherever the eight do, until I quit" with scenarios {
  scenarios.run(main, autostart: false, () => {
    write_file("derby.grid", derby)
    loaded = reply_to("load derby.grid")
    expect loaded.starts_with("=== Grid 9 of 9: Local Derby ===\nBray needs a second way in.\n")
    expect reply_to("load derby.grid, {each("BC, grid 9", "BC, restart", "grid 8, next")}")
      == loaded
    expect reply_to("load derby.grid, grid 8").starts_with("=== Grid 8 of 9: ")
    expect reply_to("load derby.grid, grid 8, BF, go").ends_with("restart or next.")
    expect reply_to("load derby.grid, go, go").ends_with("restart or grids.")

    won = "load derby.grid, close BC, halftime"
    expect reply_to(won).ends_with("Solved! Type grids to see what's left.")
    expect reply_to("{won}, grids").ends_with("8. The Cup Final\n9. Local Derby (solved)")
    expect reply_to("{won}, next") == "The grids run from 1 to 9."
    expect reply_to("grids").ends_with("8. The Cup Final")
  })
}

test "it isn't full time until my grids are solved too" with scenarios {
  scenarios.run(main, autostart: false, () => {
    write_file("derby.grid", derby)
    eight = "load derby.grid, grid 1, {wins_from(1)}"
    expect reply_to(eight).ends_with("Solved! Type next for another grid.")
    expect reply_to("{eight}, next, bc, go").contains("Full time!")
  })
}

test "loading exactly the same title replaces my grid, unsolved, but never one of the eight"
    with scenarios {
  scenarios.run(main, autostart: false, () => {
    write_file("a", derby)
    write_file("b", derby.replace("Local Derby", "A Friendly"))
    write_file("bad", derby.replace("25 40", "25 30"))
    write_file("again", derby.replace("25 40", "35 44"))
    write_file("other", derby.replace("Derby", "derby"))
    played = "load a, BC, go, load b, BC, go, load bad"
    listed = reply_to("{played}, grids")
    expect listed.starts_with("1. A Friendly\n")
    expect listed.ends_with("9. Local Derby (solved)\n10. A Friendly (solved)")

    replaced = reply_to("{played}, load again")
    expect replaced.starts_with("=== Grid 9 of 10: ") and replaced.contains("At halftime    44")
    expect reply_to("{played}, load again, load other, grids")
      .ends_with("9. Local Derby\n10. A Friendly (solved)\n11. Local derby")
  })
}

test "a load that's refused says why on one line, and changes nothing" with scenarios {
  scenarios.run(main, autostart: false, () => {
    (contents, reason) = each(
      (derby.pad_end(100_001), "it can't be read."),
      (derby + "minutes 2", "row 10: give the minutes only once."),
      ("", "it has no title."),
      (derby.replace("closed", "open"), "Bray starts out dark."),
      (derby.replace("25 40", "50 60"), "AB starts at 50 MW, over its limit of 35."),
      (derby.replace("25 40", "25 35"), "it needs no change."),
      (derby.replace("25 40", "25 99"), "it can't be won."),
      (grid_file.format(puzzles[6]).replace("minutes 5", "minutes 3"), "it needs 4 minutes."),
    )
    name = "A Long Name ".repeat(8) + ".grid"
    write_file(name, contents)
    write_file("largest", derby.pad_end(100_000))
    played = "load largest, BC, go, grid 4, EF"
    expect reply_to("{played}, load {name}") == "Can't load {name}: {reason}"
    expect reply_to("{played}, load {name}, look") == reply_to("{played}, look")
    expect reply_to("{played}, load {name}, grids").ends_with("9. Local Derby (solved)")
  })
}

test "one byte-order mark at the start is ignored, but counts toward the size" with scenarios {
  scenarios.run(main, autostart: false, () => {
    write_file("plain.grid", derby)
    write_file("marked.grid", "\u{feff}{derby}")
    write_file("comment.grid", "\u{feff}# Saved on Windows.\n{derby}".replace("\n", "\r\n"))
    write_file("largest.grid", "\u{feff}" + derby.pad_end(99_997))
    for name in ["marked.grid", "comment.grid", "largest.grid"] {
      expect reply_to("load {name}") == reply_to("load plain.grid")
    }

    expect reply_to("load marked.grid, close BC, halftime").contains("The grid holds.")
    _ = run_command("", input: "load comment.grid\nexport copy.grid")
    expect read_file("copy.grid") == derby

    write_file("twice.grid", "\u{feff}\u{feff}{derby}")
    write_file("later.grid", "\u{feff}" + derby.replace("minutes", "\u{feff}minutes"))
    write_file("large.grid", "\u{feff}" + derby.pad_end(99_998))
    advice = "use only printable ASCII, with no accents or hidden characters."
    expect reply_to("load twice.grid") == "Can't load twice.grid: row 1: {advice}"
    expect reply_to("load later.grid") == "Can't load later.grid: row 3: {advice}"
    expect reply_to("load large.grid") == "Can't load large.grid: it can't be read."
  })
}

test "a missing file or a folder can't be read" with scenarios {
  scenarios.run(main, autostart: false, () => {
    name = each("missing.grid", ".")
    expect reply_to("load {name}") == "Can't load {name}: it can't be read."
  })
}

test "lines keep their names and their order, and go is still halftime" with scenarios {
  scenarios.run(main, autostart: false, () => {
    write_file("Away Day.grid", away_day.replace("\n", "\r\n"))
    load = "LOAD  Away Day.grid "
    expect reply_to(load).starts_with("""
      === Grid 9 of 9: Away Day ===
      Two spare lines, and only one of them helps.

         [Wick]--------------- WO 40% >--------------(Oban)
            |                                           :
            |                                          GO*
            |                                           :
            +----------------- WG 84% >--------------(Goole)
                                                        :
                                                        :
                                                        :
                                                        + . . . . RG* . . .[Ripon]

      Line  Joins        Switch  Resist.  Limit  MW now  At halftime
      WO    Wick-Oban                  1     50   20      30
      GO    Goole-Oban   open          1     20    -       -
      WG    Wick-Goole                 4     30   25      35 !
      RG    Ripon-Goole  open          1     25    -       -
      """)
    expect reply_to("{load}, hint") == "You're 1 switch from a win. Try: close GO"
    expect reply_to("{load}, close GR, go").contains("- RG carries 28 MW, over its limit of 25")
    expect reply_to("{load}, close GO, go").contains("The grid holds.")
  })
}

test "an exported grid, built in or mine, loads and looks like the original" with scenarios {
  scenarios.run(main, autostart: false, () => {
    number = each(1..=puzzles.size)
    _ = run_command("{number}", input: "export first\nload first\ngo\nexport second")
    expect reply_to("load second").lines()[1..] == reply_to("grid {number}").lines()[1..]
    expect read_file("second") == read_file("first")
  })
}

test "a briefing is shown as it was written, and wrapped at its spaces" with scenarios {
  scenarios.run(main, autostart: false, () => {
    shown = each(
      "On/off: Bray needs ~40 MW, or 37 1/2 ~ 50%.",
      "{"a/b ".repeat(19)}a/b\na/b",
      "See\n{"x".repeat(290)}\nnow",
    )
    write_file("a", derby.replace("Bray needs a second way in.", shown.replace("\n", " ")))
    expect reply_to("load a").contains("===\n{shown}\n\n")
  })
}

test "a grid with every square taken and ten switches plays with exact loads" with scenarios {
  set_time_limit(120s)
  scenarios.run(main, autostart: false, () => {
    write_file("big.grid", extra_time)
    expect reply_to("load big.grid, decimals, JS, GF, WY, HI").contains("""
      GS    Goole-Stirling     closed        9    187   89.9      147.1
      HY    Hexham-York        closed        6    579  286.4      477.9
      JS    Jedburgh-Stirling  open          7     82    -          -
      OA    Oban-Ayr           closed        4     32    2.3        7.7
      """)

    played =
      run_command("", input: "load big.grid\nhint\nhalftime\nundo\nJS\nGF\nWY\nHI\nhalftime\n")
    expect played.stdout.contains("You're 4 switches from a win. Try: open JS")
    expect played.stdout.contains("""
      The grid fails.
      - GF carries 18 104982309/120702688 MW, over its limit of 14, and trips.
      - SB jumps from 117 17108051/30175672 to 122 8315187/8734277 MW, over its
        limit of 90, and trips.
      - LI jumps from 133 7715901/8734277 to 136 121776/171455 MW, over its limit
        of 136, and trips.
      - LB jumps from 3 17566/514365 to 97 235/826 MW, over its limit of 23, and
        trips.
      - OA jumps from 38 591/826 to 136 MW, over its limit of 32, and trips.
      - The lights go out in Oban and Looe.
      - BF carries 322 668/857 MW, over its limit of 317, and trips.
      - JS jumps from 25 189/857 to 348 MW, over its limit of 82, and trips.
      - The lights go out in Jedburgh, Ayr and Bideford.
      """)
    expect played.stdout.contains("was JS. You called halftime too soon. You were 4\nmoves")
    expect played.stdout.ends_with("""
      The grid holds. Tea for everyone!

       (Jedburgh) . . JS* . .(Stirling)-< GS* 100% --(Goole)--< GW 100% ---[Wick]
            ^                     |                     :                     :
         JA 100%               SB 52%                  GF*                   WY*
            |                     v                     :                     :
          (Ayr)---< AB 100% -(Bideford)-< BF* 100% (Falmouth)-< FY 100% ---<York>
            ^                     |                     |                     ^
         OA* 23%               LB 97%               FI* 100%              HY* 100%
            |                     v                     v                     |
         (Oban)---< OL* 100% --(Looe)----< LI 89% --(Ilkley). . . HI* . . [Hexham]

      The switch that mattered most was GF. Had you left GF closed, opening WY would
      have tripped GF.

      Solved! Type grids to see what's left.

      """)
  })
}
