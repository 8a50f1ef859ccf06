# Kettles at Halftime

At halftime every kettle in the country will switch on. You have a few minutes to open and close
switches on a small power grid, and every town must stay lit, within line limits, after each switch
and through the surge. Power divides among all paths by their resistance, so connecting a line can
overload one that was fine. The game prints each line's exact load, plays out any chain of failures
and explains which switch mattered most. There are eight grids.

    stet build
    tmp/main        # or tmp/main 4, to begin with the fourth grid

Type a command on each line: `open AB`, `close BC`, `halftime`, `undo`, `hint`, `next` or `quit`.
`help` lists the rest. This wins the first grid:

    printf 'close BC\nhalftime\n' | tmp/main

## What's proved
These hold for any grid, whenever the calculation finishes.
- What enters a town or a junction is exactly what leaves it or is used there (src/flows.stet, on
  the exact solver in src/equations.stet).
- Power divides among the closed lines by resistance, and an open line carries none.
- Only a line that's over its limit is reported to trip, and none is over when a chain of failures
  ends. A chain opens just the lines that it reports (src/cascade.stet).
- When a switch is blamed for a line that would have been fine, that line is closed and never trips
  in the replay that leaves the switch alone (src/blame.stet). Putting that in words is only tested.
- A plan is judged a win exactly when every town is supplied within line limits after each switch
  and during the surge (src/attempt.stet).
- A round's ending is always that verdict on its moves, even after an undo. The moves fit in the
  time, and each changes just one line, which has a switch (src/round.stet, src/grid.stet).

## What's only tested
- Each of the eight grids starts safe, fails if it's left alone, and can be won in time. The
  calculation finishes, with no overflow, for every setting of their switches.
- Which line trips first.
- On the eight grids, playing out what an explanation supposes gives the loads, trips and blackouts
  that it names, if there's time for the moves (src/explanations.tests).
- Hints lead to a win, and the search agrees with trying every plan on small grids.
- The choice of the switch that mattered most, the reading of commands, and all that's printed.
