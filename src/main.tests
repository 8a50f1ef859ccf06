import system { FakeDisk }
import server/scenarios { becomes_true, read_file, run_command, start_command, write_file }
import ./grid_file
import ./playing
import ./sample_files { every_file }

test "answers each line as it arrives, until quit" with scenarios {
  scenarios.run(main, autostart: false, () => {
    process = start_command("")
    expect becomes_true(1s, () => process.stdout().ends_with("or type halftime.\n"))
    process.type_text("\nclose bc\r\n")
    expect becomes_true(1s, () => process.stdout().contains("You close BC."))
    process.type_text("quit\n")
    expect process.wait_for_exit(1s) == 0
  })
}

test "begins at the grid that's named, and ends with its input" with scenarios {
  scenarios.run(main, autostart: false, () => {
    played = run_command("3", input: "open cd\nhalftime")
    expect played.exit_code == 0
      and played.stdout.ends_with("Solved! Type next for another grid.\n")
    expect run_command("9").exit_code == 2
  })
}

// A thorough run also damages these files and commands, and fails if the program panics.
test "prints the welcome and then each reply, as it loads, plays and exports a file"
    with scenarios {
  set_time_limit(120s)
  scenarios.run(main, autostart: false, () => {
    file = every_file[each(0..every_file.size)]
    contents: Text = each(file, "\u{feff}{file}".replace("\n", "\r\n"))
    puzzle = grid_file.parse(file)
    move = puzzle.grid.line_name(puzzle.grid.switches()[0])
    input = "load My Grid\nhint\ngo\ndecimals\nundo\n{move}\ngo\ngrids\nexport copy\nexport copy"

    write_file("My Grid", contents)
    played = run_command("", input: input)
    expect played.exit_code == 0 and read_file("copy") == grid_file.format(puzzle)

    with Fs, Disk, FileInfo, FileControl = FakeDisk.new() {
      playing.write_file("My Grid", contents)
      var game = Game(1), expected = game.welcome()
      for typed in input.lines() { expected += "\n\n{playing.enter(edit game, typed)}" }
      expect played.stdout == "{expected}\n"
    }
  })
}

test "a file's name is repeated as it was typed, except for control characters" with scenarios {
  scenarios.run(main, autostart: false, () => {
    expect run_command("", input: "export Café\t1\u{1b}[2J").stdout
      .ends_with("Exported to Café\t1\u{fffd}[2J.\n")
  })
}
