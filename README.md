# Kettles at Halftime

At halftime every kettle in the country will switch on. You have a few minutes to open and close
switches on a small power grid, and every town must stay lit, within line limits, after each switch
and through the surge. Power divides among all paths by their resistance, so connecting a line can
overload one that was fine. The game prints each line's exact load, plays out any chain of failures
and explains which switch mattered most. There are eight grids, and you can add your own.

    stet build
    tmp/main        # or tmp/main 4, to begin with the fourth grid

Type a command on each line: `open AB`, `close BC`, `halftime`, `undo`, `hint`, `next` or `quit`.
`help` lists the rest. This wins the first grid:

    printf 'close BC\nhalftime\n' | tmp/main

## Decimals or fractions
Loads begin as exact fractions, such as `12 3/7`. `decimals` shows them to the nearest tenth, such
as `12.4`, with a half going up, and `fractions` changes back. Both are free, work at any time, and
last until you change your mind or quit.

The game still works with exact loads, and gives more places only where a tenth would mislead:
- A load that's over its line's limit gets the fewest places that show it as over. With a limit of
  25, `25 1/23` is `25.04`.
- Two different loads that a sentence compares get the same number of places. It's the fewest at
  which they look different and any that's over the limit shows as over, as in "8.80 MW on HK
  instead of 8.84".
- Every other load keeps one place. With a limit of 11, `10 22/23` is `11.0`, and the line holds.

## Grids of your own
`load FILE` plays a grid from a file. `export FILE` writes the current grid, as it starts, to a new
file that you can change or share. FILE is the rest of what you type, so it may have spaces.

    title Local Derby
    briefing Bray needs a second way in.
    minutes 2
    station Ash at 1 1
    town Bray at 2 1 uses 25 40
    junction Cole at 1 2
    line AB resistance 1 limit 35 closed
    line AC resistance 1 limit 25
    line BC resistance 2 limit 15 open

| Row | What it gives |
|-|-|
| `title`, `briefing` | One of each, in printable ASCII: 1–40 characters, and 1–300. |
| `minutes` | Just once: how many moves there's time for, 1–20. |
| `station`, `junction`, `town` | A place. Its name is 2–8 ASCII letters, and begins with a capital that begins no other. `at` gives it a square of its own: 1–4 across, then 1–3 down. A town `uses` 1–999 MW now, and from that much to 999 at halftime. |
| `line` | Joins two different places by their initials, with a `resistance` of 1–9 and a `limit` of 1–999 MW. Each pair has one line at most. `open` or `closed` gives it a switch, and ten switches is the most. |

- Numbers are whole. Rows come in any order, and places and lines keep the file's order in the game.
- Blank rows, rows beginning with `#`, extra spaces and tabs, and Windows line endings are ignored.
  So is one UTF-8 byte-order mark at the very start, which an export never has. A file can have
  100,000 bytes at most, counting that mark.
- A line runs straight across or down if it can. Otherwise it turns once: at the corner level with
  its first place if no place is there, and else at the other. It may not pass through a place, or
  share a square on its way with another line. So if AB is blocked, BA may not be.
- A bare `go` always means halftime. For a line GO, type `open GO`, `close GO` or `OG`.

A grid loads if it starts safe, fails at halftime when it's left alone, and can be won in its
minutes. Otherwise you're told why not, or which row to correct, and nothing changes. Your grids are
numbered from 9, until you quit. Loading the title of one of yours again replaces it, unsolved.

## What's proved
These hold for any grid, whenever the calculation finishes. They stop at the numbers and verdicts
that the game works out. They rely on three jobs that are only tested:
- Reading your commands and grid files, and passing them on.
- Turning the answers into the words, numbers and maps that you see.
- Finding a win whenever there is one, and finding the shortest. Hints, explanations and `load` all
  use this *search*. It's proved that what it finds does win.

Below, *safe* means that every town is supplied within line limits, and a *plan* is a list of moves.

**Flows** (src/flows.stet, src/fraction.stet, and the exact solver in src/equations.stet)
- What enters a town or a junction is exactly what leaves it or is used there.
- Power divides among the closed lines by resistance, and an open line carries none.
- A line's load is exact, and its percentage is its share of its limit, rounded up.

**Chains of failures** (src/cascade.stet)
- A chain begins with the switches as they were left. At each step, power divides again among the
  lines that are still closed.
- The lines that trip are exactly those that are furthest over their limits, in proportion. A chain
  opens just the lines that it reports.
- A chain can't go on forever, and no line is over its limit when it ends. The megawatts lost are
  what the dark towns wanted.

**Winning and losing** (src/attempt.stet)
- A plan wins exactly when the grid is safe after each switch and during the surge. It's lost before
  halftime exactly when a switch leaves the grid unsafe, and then it stops at the first that does.
- Its chain of failures is the one that its own moves set off, with the kettles on unless it was
  lost before halftime. A win has no trip and no blackout, and a loss has at least one of the two.

**Rounds** (src/round.stet, src/grid.stet)
- A move is accepted exactly when the round is in play, the line has a switch and a minute is left.
  It changes just that line, and ends the round exactly when it leaves the grid unsafe.
- A round that's in play has been safe after every move. The whistle can always blow then, and the
  surge alone decides the round.
- An undo takes back just the whistle if it has blown, and otherwise just the last move, and the
  round is in play again. It's refused only if there's nothing to take back.
- A refusal changes nothing, and a round's ending is always the verdict on its moves.

**Hints** (src/search.stet)
- The plan behind a hint wins, fits in the time, and adds moves only on lines that have a switch.

**Explanations** (src/blame.stet). A *replay* is your round played again with one switch treated
differently. That it keeps your other moves in order, and which replay is chosen, are only tested.
- When a switch is blamed for a line that would have been fine, it's one that you threw, and the
  replay that leaves it alone gets as far as the surge, and loses there. In that replay the line is
  closed, is within its limit as the kettles go on, and never trips.
- Any other replay either leaves the blamed switch alone, or throws it once more at the end.
- If you're told that you called halftime "too soon", there was still time to win in the number of
  moves that you're told, beginning with the switch that's named.
- If you lose in the surge, and the search finds a win in the minutes left, then either you're told
  that it was too soon, or you're shown a replay that wins in time.
- If you're told that neither leaving one switch alone nor throwing one more at the end "would have
  saved the grid", no replay of either kind wins, for any switch.
- A failure before halftime is blamed on the last move. If that "would have been safe after" another
  switch, the grid is safe after each of the two. That the game says when there was no time for both
  is only tested.
- That other switch is a *remedy*. If the search finds a win in time after any remedy, it finds one
  after the remedy that's offered.
- The line that's blamed, or offered as a remedy, is one that you threw or one that has a switch.

**Loading and exporting** (src/vetting.stet, src/game.stet, src/main.stet)
- A grid is judged fit to play exactly when it starts safe, is unsafe in the surge if it's left
  alone, and the search finds a win within its minutes. Only fit grids are loaded. That every fit
  grid does load is only tested.
- A town that "starts out dark", or a line that starts over its limit, is the first that does. A
  grid "needs no change" exactly when it's safe both now and in the surge.
- A `load` that's refused changes nothing. One that succeeds replaces none of your grids, except one
  with the same title.
- All that the program does to files is read them, and save new ones by a call that never overwrites.

**Decimals** (src/fraction.stet, src/game.stet)
- A load is rounded to the nearest in its last place, and a half goes up.
- At the number of places that's chosen, a load is over its limit exactly when the exact one is, and
  of two that are compared, one is larger exactly when the exact one is. It's the fewest places that
  do so, one at least, and the search for it always ends. That each table and sentence passes the
  right loads and limit, and where the point is written, are only tested.
- The game begins with fractions. `decimals` and `fractions` set your choice and change nothing
  else, and no other command changes it. That your choice has no effect on later moves, hints or the
  switch that mattered most is only tested.

## What's checked at run time
The program stops, and gives no wrong answer, if a number overflows or the solver meets an equation
that doesn't determine its unknown. It stops too if it needs a win for a hint or an explanation, and
finds none. The tests show that none of these happens on the eight grids, and try generated grids
too, including 500 full maps with large numbers.

## What's only tested
"Every position" means every round that can be reached on the eight grids, following just one order
of any safe moves that could come in several. Other orders are tried at random, for hints and
explanations. The same checks run on generated grids with up to four switches and four minutes.
- Each of the eight grids starts safe, fails if it's left alone, and can be won in time. The
  calculation finishes, with no overflow, for every setting of their switches.
- Each grid's printed loads, at the start and after a win, match numbers that were worked out apart
  from this program (src/game.tests).
- In every position, the table of loads, the map's lines, arrows and percentages, and the list of
  trips and blackouts are read back, and agree with the proved flows (src/screen.tests).
- In every position, the switch that mattered most is chosen as NOTES.md says. Playing out what its
  explanation supposes gives the loads, trips and blackouts that it names. A round accepts those
  moves, and needs one more minute exactly when the explanation says so. It's restarted only if the
  explanation says "from the start" (src/explanations.tests).
- In every position, trying every move shows whether there was still time to win. If there was, a
  loss in the surge is explained by a plan that wins in time, and "too soon" gives the hint's move
  and count. A remedy is the first that leaves time to win, or else the first that's safe.
- From every position, the hints win in as many steps as they say. The search agrees with trying
  every plan on small grids.
- The tables, chains of failures and explanations above are read back in both decimals and
  fractions. Their decimals agree with long division, and an explanation names the same switch and
  supposes the same plan either way. So that more places are needed, they're also read back on
  generated grids where a line is only just over its limit, as is the refusal of one that starts so.
- Random games that change between the two have the same moves, endings and hints as games that
  never do, and the same replies whenever they're back in fractions (src/game.tests).
- A file's rules, and the row that's blamed for a mistake, by examples. Each of the eight grids, and
  generated ones, is read back from its export just as it was. Generated files, good and bad, read
  the same with a byte-order mark or Windows line endings (src/grid_file.tests).
- On 600 generated grids, whether one is fit, can't be won or needs more minutes agrees with trying
  every move (src/vetting.tests).
- Replies come within two seconds on a full map where the search has to try all 1,024 settings, and
  for the largest files, a pipe and a device (test/files.sh).
- The reading of commands, the list of solved grids and the rest of what's printed, by examples.
