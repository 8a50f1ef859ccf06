import server/scenarios { becomes_true, read_file, run_command, start_command, write_file }
import ./grid_file
import ./puzzle { puzzles }

test "answers each line as it arrives, until quit" with scenarios {
  scenarios.run(main, autostart: false, () => {
    process = start_command("")
    expect becomes_true(1s, () => process.stdout().ends_with("or type halftime.\n"))
    process.type_text("\nclose bc\r\n")
    expect becomes_true(1s, () => process.stdout().contains("You close BC."))
    process.type_text("quit\n")
    expect process.wait_for_exit(1s) == 0
  })
}

test "begins at the grid that's named, and ends with its input" with scenarios {
  scenarios.run(main, autostart: false, () => {
    played = run_command("3", input: "open cd\nhalftime")
    expect played.exit_code == 0
      and played.stdout.ends_with("Solved! Type next for another grid.\n")
    expect run_command("9").exit_code == 2
  })
}

test "exports the grid as it starts, just once, and leaves the round alone" with scenarios {
  scenarios.run(main, autostart: false, () => {
    input = "close GJ\nexport Final.grid\nexport Final.grid\nexport nowhere/final.grid\nhint\n"
    expect run_command("8", input: input).stdout.ends_with("""
      Exported to Final.grid.

      Can't export to Final.grid: it exists already.

      Can't export to nowhere/final.grid: it can't be written.

      You're 5 switches from a win. Try: close FJ

      """)
    expect read_file("Final.grid") == grid_file.format(puzzles[7])
  })
}

test "an export leaves a file that's in its way as it was, even an empty one" with scenarios {
  scenarios.run(main, autostart: false, () => {
    contents = each("", "Buy more tea.")
    write_file("notes", contents)
    expect run_command("", input: "export notes").stdout.ends_with(": it exists already.\n")
    expect read_file("notes") == contents
  })
}

test "a file's name is repeated as it was typed, except for control characters" with scenarios {
  scenarios.run(main, autostart: false, () => {
    expect run_command("", input: "export Café\t1\u{1b}[2J").stdout
      .ends_with("Exported to Café\t1\u{fffd}[2J.\n")
  })
}
