// The words for a chain of failures, and then for each kind of explanation.
import system { FakeDisk }
import ./game { GridNumber }
import ./grid_file
import ./playing { play, write_file }
import ./puzzle { Puzzle }
import ./sample_files { derby, one_to_spare, twins }
import ./samples { triangle }

with Fs, Disk, FileInfo, FileControl = FakeDisk.new()

test "tells each trip in turn, and who it leaves in the dark" {
  var grid = triangle()
  grid.lines[2].limit = 7
  expect chain_of_failures(grid, Cascade(grid, [true, true, true], :surge), :fractions) == [
    "BC carries 7 1/2 MW, over its limit of 7, and trips.",
    "AB jumps from 32 1/2 to 40 MW, over its limit of 35, and trips.",
    "The lights go out in Bray.",
  ]
}

test "a town goes dark only once, and can do so before anything trips" {
  var grid = triangle()
  grid.lines[1].limit = 9
  expect chain_of_failures(grid, Cascade(grid, [false, true, false], :surge), :fractions) == [
    "The lights go out in Bray.",
    "AC carries 10 MW, over its limit of 9, and trips.",
    "The lights go out in Cole.",
  ]
}

test "lines that tie are each told, with the loads that they had together" {
  var grid = triangle()
  grid.lines[0].limit = 13
  grid.lines[2].limit = 3
  expect chain_of_failures(grid, Cascade(grid, [true, true, true], :surge), :fractions) == [
    "AB carries 32 1/2 MW, over its limit of 13, and trips.",
    "BC carries 7 1/2 MW, over its limit of 3, and trips.",
    "The lights go out in Bray.",
  ]
}

expect listed(["a", "b", "c"]) == "a, b and c"

// The explanation that ends a game, on one line.
fn explained(number: GridNumber, commands: Str) -> Text {
  reply = play(number, commands)
  paragraphs = reply.split_text("\n\n").list()
  paragraphs[paragraphs.size - 2].replace("\n", " ")
}

fn write_triangle(minutes: Size) {
  puzzle = Puzzle { title: "Triangle", briefing: "Close BC.", minutes, grid: triangle() }
  write_file("triangle", grid_file.format(puzzle))
}

test "explains a win by what would have happened without the switch" {
  write_triangle(minutes: 3)
  expect explained(1, "load triangle, close BC, halftime")
    == "The switch that mattered most was BC. Had you left BC open, the kettles would "
      + "have put 40 MW on AB instead of 32 1/2, against its limit of 35. "
      + "The surge would have tripped AB and blacked out Bray."
  expect explained(1, "load triangle, close BC, open AB, close AB, halftime")
    .ends_with("BC open, opening AB would have blacked out Bray.")
}

test "explains a loss by what would have helped, and admits if there wasn't time" {
  write_triangle(minutes: 3)
  expect explained(1, "load triangle, halftime")
    == "The switch that mattered most was BC. Had you closed BC just before halftime, "
      + "the kettles would have put 32 1/2 MW on AB instead of 40, against its limit of 35. "
      + "The grid would have held."
  write_triangle(minutes: 2)
  expect explained(1, "load triangle, close BC, open BC, halftime")
    .contains("Had you closed BC with one more minute")
}

test "a switch that would only have shrunk the blackout is explained by that" {
  // Throwing DF twice leaves the grid as it began, with too little time to win.
  expect explained(5, "open DF, close DF, halftime").contains(
    "Had you opened DE just before halftime, the towns would have lost 100 MW instead of 145, though"
  )
}

test "a win with a switch to spare admits that the grid would have held without it" {
  write_file("spare", derby + "station Deal at 3 1\nline BD resistance 1 limit 35 open")
  expect explained(1, "load spare, close BC, close BD, halftime")
    == "The switch that mattered most was BD. Had you left BD open, the kettles would have put "
      + "30 MW on AB instead of 17 1/7, against its limit of 35. The grid would have held."
}

test "a load that the switch made no difference to is just the same, in either notation" {
  write_file("spare", one_to_spare)
  (notation, load) = each(("fractions", "20"), ("decimals", "20.0"))
  expect explained(1, "load spare, BC, BD, halftime, {notation}")
    == "The switch that mattered most was BC. Had you left BC open, the kettles would have put "
      + "{load} MW on DE just the same, against its limit of 20. The grid would have held."
}

test "explains how connecting a line overloaded one that was fine" {
  expect explained(2, "close DE, halftime")
    == "The switch that mattered most was DE. "
      + "BE would have been fine at 50 MW, but closing DE raised that to 66 7/33. "
      + "Just leaving DE alone wouldn't have saved the grid, though."
}

test "a line that would have tripped later in the chain isn't called fine" {
  expect play(3, "halftime")
    .contains("BC jumps from 26 1/4 to 45 MW, over its limit of 35, and trips.")
  expect explained(3, "open BD, halftime")
    == "The switch that mattered most was BD. Had you left BD closed, the kettles would "
      + "have put 26 1/4 MW on BC instead of 45, against its limit of 35. The surge "
      + "would still have tripped BD and BC, and blacked out Corby and Diss."
}

// Each round wastes two minutes first, or it would be explained as an early whistle.
test "a hinted move isn't blamed for a line that was doomed anyway" {
  expect explained(6, "close GH, open GH, close GH, open DH, halftime")
    == "The switch that mattered most was FG. Had you opened FG just before halftime, "
      + "the kettles would have put 8 MW on BF instead of 21 13/47, against its limit of "
      + "15. The surge would still have tripped AE, BF and EF, and blacked out Eton."
  expect explained(7, "close BE, open BE, close BE, close AD, halftime")
    == "The switch that mattered most was DG. Had you opened DG just before halftime, "
      + "the towns would have lost 60 MW instead of 115, though the surge would still "
      + "have tripped AB, BE and EF, and blacked out Bury, Chard and Filey."
}

test "a line that would have outlasted the chain is called fine" {
  expect explained(3, "close AD, halftime")
    == "The switch that mattered most was AD. AB would have been fine at 25 MW, but closing AD "
      + "raised that to 35. Just leaving AD alone wouldn't have saved the grid, though."
  expect explained(4, "open BC, open BE, halftime")
    == "The switch that mattered most was BE. AD would have been fine at 22 1/2 MW, but opening BE "
      + "raised that to 30. Just leaving BE alone wouldn't have saved the grid, though."
}

test "a line that would have been overloaded isn't called fine, even if another trip saved it" {
  left_alone = play(5, "halftime")
  expect left_alone.contains("31 9/28 !") and not left_alone.contains("\n- FG")
  expect explained(5, "open DE, halftime").starts_with("The switch that mattered most was BE. Had")
}

test "when no replay ranks higher, the explanation says which changes were tried" {
  expect play(7, "close BE, close AD, open DG, open BE, halftime").contains("The grid holds.")
  expect explained(7, "close BE, close AD, open DG, close FH, halftime")
    == "The switch that mattered most was BE. Neither leaving one switch alone nor throwing one "
      + "more at the end would have saved the grid, but closing BE begins a win in 4 moves from "
      + "the start."
  expect explained(4, "open BC, halftime")
    == "The switch that mattered most was EF. Neither leaving one switch alone nor throwing one "
      + "more at the end would have saved the grid, but closing EF begins a win in 2 moves from "
      + "the start."
}

test "a change that would have spared a line is only said not to have saved the grid" {
  expect play(8, "close CG, close GJ, halftime").contains("\n- CG carries 16 2/3 MW")
  expect not play(8, "close GJ, halftime").contains("\n- CG")
  expect explained(8, "close CG, close GJ, halftime")
    == "The switch that mattered most was GJ. Neither leaving one switch alone nor throwing one "
      + "more at the end would have saved the grid, but closing GJ begins a win in 6 moves from "
      + "the start."
}

test "sparing one of two lines that tie is only said not to have saved the grid" {
  write_file("twins", twins)
  expect explained(1, "load twins, open AB, close AB, halftime")
    == "The switch that mattered most was AB. Neither leaving one switch alone nor throwing one "
      + "more at the end would have saved the grid, but opening AB begins a win in 2 moves from "
      + "the start."
  expect explained(1, "load twins, open AB, open AC, halftime").ends_with(
    "15 MW on AB instead of 0, against its limit of 10. The surge would have tripped AB."
  )
}

test "an early whistle is explained by the move that a hint would have given" {
  expect play(8, "close GJ, close FJ, halftime, undo, hint")
    == "You're 4 switches from a win. Try: open FG"
  expect explained(8, "close GJ, close FJ, halftime")
    == "The switch that mattered most was FG. You called halftime too soon. "
      + "You were 4 moves from a win, beginning with opening FG."
  expect explained(7, "halftime")
    == "The switch that mattered most was BE. You called halftime too soon. "
      + "You were 4 moves from a win, beginning with closing BE."
  expect explained(6, "close GH, open DH, halftime")
    == "The switch that mattered most was FG. You called halftime too soon. "
      + "You were 2 moves from a win, beginning with opening FG."
  expect explained(7, "close BE, close AD, halftime")
    == "The switch that mattered most was DG. You called halftime too soon. "
      + "You were 2 moves from a win, beginning with opening DG."
}

test "a switch whose replay wins comes before an early whistle" {
  expect explained(4, "close EF, halftime")
    == "The switch that mattered most was AB. Had you opened AB just before halftime, "
      + "the kettles would have put 10 10/23 MW on BC instead of 15 45/53, against its limit of "
      + "15. The grid would have held."
}

test "a whistle isn't early if the minutes left were too few to win" {
  expect explained(4, "close EF, open EF, halftime")
    == "The switch that mattered most was EF. Had you closed EF just before halftime, "
      + "the towns would have lost 60 MW instead of 90, though the surge would still "
      + "have tripped BC and CF, and blacked out Crewe."
  expect explained(7, "close BE, close AD, close FH, halftime")
    == "The switch that mattered most was DG. Had you opened DG just before halftime, "
      + "the towns would have lost 60 MW instead of 115, though the surge would still "
      + "have tripped AB, FH, BE and EF, and blacked out Bury, Chard and Filey."
}

test "explains a switch that was thrown too soon" {
  write_triangle(minutes: 3)
  expect explained(1, "load triangle, open AB")
    == "The switch that mattered most was AB. All was well until opening AB blacked "
      + "out Bray. It would have been safe after closing BC."
}

test "a remedy says so if there was no minute for it" {
  expect play(3, "open CD, close AD, open BD").starts_with("There's no time for another switch.")
  expect explained(3, "open CD, open BD")
    == "The switch that mattered most was BD. All was well until opening BD blacked out Diss. "
      + "With one more minute, it would have been safe after closing AD."
}

test "a remedy that leaves time to win is offered before one that doesn't" {
  expect explained(4, "open AB")
    == "The switch that mattered most was AB. All was well until opening AB tripped DE and BC, "
      + "and blacked out Bude and Epsom. It would have been safe after closing EF."
  expect explained(7, "close BE, close AD, open BE")
    == "The switch that mattered most was BE. All was well until opening BE tripped DE. "
      + "It would have been safe after opening DG."
}
