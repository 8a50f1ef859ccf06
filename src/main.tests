import server/scenarios { becomes_true, run_command, start_command }

test "answers each line as it arrives, until quit" with scenarios {
  scenarios.run(main, autostart: false, () => {
    process = start_command("")
    expect becomes_true(1s, () => process.stdout().ends_with("or type halftime.\n"))
    process.type_text("\nclose bc\r\n")
    expect becomes_true(1s, () => process.stdout().contains("You close BC."))
    process.type_text("quit\n")
    expect process.wait_for_exit(1s) == 0
  })
}

test "begins at the grid that's named, and ends with its input" with scenarios {
  scenarios.run(main, autostart: false, () => {
    played = run_command("3", input: "open cd\nhalftime")
    expect played.exit_code == 0
      and played.stdout.ends_with("Solved! Type next for another grid.\n")
    expect run_command("9").exit_code == 2
  })
}
