# Kettles at Halftime

Kettles at Halftime is a puzzle that you play in a terminal. At halftime in the big match, every
kettle in the country will switch on, and you have a few minutes to ready a small power grid for the
surge by opening and closing its switches.

You can't just send power where there's room for it. It divides among all the paths that it has, and
more of it takes those of low resistance, so connecting a line can overload one that was fine. The
game shows each line's load, plays out any chain of failures, and explains which switch mattered
most. It has eight grids, and you can add your own.

## How to play
Build the game with `stet build`, and start it with `tmp/main`. To begin with the fourth grid, run
`tmp/main 4`. Then type one command on each line.

| Command | What it does |
|-|-|
| `close AB`, `open AB` | Closing a line lets it carry power, and opening it stops that. Each move takes one of the grid's minutes. `AB` alone throws the switch either way. |
| `halftime` or `go` | This blows the whistle, and the kettles go on. Halftime waits for you, even when no minutes are left. |
| `undo`, `restart` | These take back your last step, or all of them. The whistle counts as a step. |
| `hint`, `look` | These tell you what to do next, or show the grid again. Like an undo, they're free. |
| `grids`, `grid 3`, `next` | These list the grids, or start another. You can play any grid at any time. |
| `help`, `quit` | These list the commands, or end the game. Nothing is saved between runs. |

You win if every town has power and every line is within its limit, both after each of your moves
and when the kettles go on. A line that's exactly at its limit holds. If any are over, the one
that's furthest over, in proportion, *trips* and stops carrying power, along with any that tie with
it. The power then divides again, which may trip others. Any trip loses the round, even if no town
goes dark.

### An example
These commands win the first grid:

    stet build
    printf 'close BC\nhalftime\n' | tmp/main

The game prints its help, and then the grid:

    === Grid 1 of 8: A Friendly ===
    Bray hangs on a single line, and at halftime that won't be enough. Give its
    power a second way in.

        [Ash]--- AB* 72% >---(Bray)
          |                     :
       AC 20%                   :
          v                     :
       (Cole) . . . BC* . . . . +

    Line  Joins      Switch  Resist.  Limit  MW now  At halftime
    AB    Ash-Bray   closed        1     35   25      40 !
    AC    Ash-Cole                 1     25    5      10
    BC    Bray-Cole  open          2     15    -       -

    Town         Bray  Cole
    Uses now       25     5
    At halftime    40    10

    2 minutes to go. Throw a switch, or type halftime.

**The map** shows a [station], which supplies power, and two (towns), which use it. Later grids also
have a `<junction>`, which only passes power on. A line is named by the initials of its ends, and a
`*` means that it has a switch. A closed line is solid, with an arrow for the way that its power
runs, and the percentage of its limit that it uses, rounded up. An open line, such as BC, is dotted,
and one that has tripped is drawn as `x x x`.

**The first table** gives each line's resistance, and its limit and load in megawatts (MW). A `-`
means that the line is open, and a `!` that the load is over the limit. Here AB carries 25 MW now,
but would carry 40 at halftime, and its limit is 35. That forecast is only shown until you make a
move. The second table says what each town uses.

Closing BC gives Bray a second path, through Cole. The game shows the new loads, and then answers
`halftime` like this:

    The whistle blows, and every kettle in the country clicks on.

    Line  Joins      Switch  Resist.  Limit  MW before  At halftime
    AB    Ash-Bray   closed        1     35   20         32 1/2
    AC    Ash-Cole                 1     25   10         17 1/2
    BC    Bray-Cole  closed        2     15    5          7 1/2

    The grid holds. Tea for everyone!

        [Ash]--- AB* 93% >---(Bray)
          |                     |
       AC 70%                   |
          v                     |
       (Cole)--- BC* 50% >------+

    The switch that mattered most was BC. Had you left BC open, the kettles would
    have put 40 MW on AB instead of 32 1/2, against its limit of 35. The surge
    would have tripped AB and blacked out Bray.

    Solved! Type next for another grid.

## Decimals or fractions
Loads begin as exact fractions, such as `12 3/7`. `decimals` shows them to the nearest tenth, such
as `12.4`, with a half going up, and `fractions` changes back. Both are free, work at any time, and
last until you change your mind or quit. They apply to a line's load in every table and sentence.
Limits, what towns use or lose, the map and exported files are the same either way.

The game still works with exact loads, and gives more places only where a tenth would mislead:
- A load that's over its line's limit gets the fewest places that show it as over. With a limit of
  25, `25 1/23` is `25.04`.
- Two different loads that a sentence compares get the same number of places. It's the fewest at
  which they look different and any that's over the limit shows as over, as in "8.80 MW on HK
  instead of 8.84".
- Every other load keeps one place. With a limit of 11, `10 22/23` is `11.0`, and the line holds.

## Grids of your own
`load FILE` plays a grid from a file. `export FILE` writes the current grid, as it starts, to a new
file that you can change or share. FILE is the rest of what you type, so it may have spaces. A
grid's file looks like this:

    title Local Derby
    briefing Bray needs a second way in.
    minutes 2
    station Ash at 1 1
    town Bray at 2 1 uses 25 40
    junction Cole at 1 2
    line AB resistance 1 limit 35 closed
    line AC resistance 1 limit 25
    line BC resistance 2 limit 15 open

| Row | What it gives |
|-|-|
| `title`, `briefing` | Give one of each, in printable ASCII. A title has 1–40 characters, and a briefing has 1–300. |
| `minutes` | Give this once. It says how many moves there's time for, from 1 to 20. |
| `station`, `junction`, `town` | Each is a place. Its name is 2–8 ASCII letters, and begins with a capital that begins no other. `at` gives it a square of its own: 1–4 across, then 1–3 down. A town `uses` 1–999 MW now, and from that much to 999 at halftime. |
| `line` | It joins two different places by their initials, with a `resistance` of 1–9 and a `limit` of 1–999 MW. Each pair has one line at most. `open` or `closed` gives it a switch, and ten switches is the most. |

- Numbers are whole. Rows come in any order, and places and lines keep the file's order in the game.
- Blank rows, rows beginning with `#`, extra spaces and tabs, and Windows line endings are ignored.
  So is one UTF-8 byte-order mark at the very start, which an export never has. A file can have
  100,000 bytes at most, counting that mark.
- A line runs straight across or down if it can. Otherwise it turns once: at the corner level with
  its first place if no place is there, and else at the other. It may not pass through a place, or
  share a square on its way with another line. So if AB is blocked, BA may not be.
- A bare `go` always means halftime. For a line GO, type `open GO`, `close GO` or `OG`.

A grid loads if it starts safe, fails at halftime when it's left alone, and can be won in its
minutes. Otherwise you're told why not, or which row to correct, and nothing changes. Your grids are
numbered from 9, until you quit. Loading the title of one of yours again replaces it, unsolved.

## What's proved
`stet prove` shows that these hold on any grid, whenever the calculation finishes. They're about the
numbers and verdicts that the game works out, before it puts them into words. *Safe* means that
every town is supplied within line limits.

- **Flows.** What enters a town or a junction is exactly what leaves it or is used there. Power
  divides among the closed lines by resistance, and an open line carries none.
- **Failures.** The lines that trip are exactly those that are furthest over their limits. Every
  chain of failures ends, and no line is over its limit then.
- **Rounds.** You win exactly when the grid is safe after each move and in the surge. A move needs a
  switch and a minute, an undo takes back one step, and a refusal leaves the game as it was.
- **Hints.** Any plan that the search for a win finds does win, within the grid's minutes.
- **Explanations.** A line that "would have been fine" stays closed, and is within its limit as the
  kettles go on. A move that "would have been safe after" another is safe after it. A whistle is
  "too soon" only if there was still time to win. If you're told that neither leaving one switch
  alone nor throwing one more "would have saved the grid", none of those changes wins.
- **Files.** A grid loads only if it starts safe, fails if it's left alone, and can be won in its
  minutes. It replaces only a grid of yours with the same title. Files are only read, or saved by a
  call that never overwrites.
- **Decimals.** A load is rounded correctly. It gets the fewest places, one at least, at which it
  looks over its limit exactly when it is. Two loads that are compared get the fewest at which
  that's true of both, and one looks larger exactly when it is.

## What's only tested
`stet test --scripts` tries the rest. Many tests visit every position of the eight grids and of
small generated ones, following just one order of any safe moves that could come in several.

| What's tested | Where, in src/ |
|-|-|
| The search finds a win whenever there is one, and finds the shortest. So hints win in as many steps as they say, and every grid that's fit to play loads. | search.tests, game.tests, vetting.tests |
| The eight grids start safe, need a change and can be won. Their loads match numbers that were worked out apart from this program. | puzzle.tests, game.tests |
| The switch that mattered most, and any remedy, are chosen as NOTES.md says. What an explanation supposes plays out as it says. | explanations.tests |
| Explanations and chains of failures are worded correctly. | story.tests |
| The printed maps, tables and failures agree with the proved flows. | screen.tests |
| Each table and sentence writes the right loads with the right digits, and choosing decimals has no effect on play. | notation.tests, game.tests |
| Commands and grid files are read correctly, the right row is blamed for a mistake, and an export loads again. | game.tests, grid_file.tests, own_grids.tests |

The script test/files.sh checks that replies come within two seconds, on the largest files and on a
grid where the search has to try all 1,024 settings.

Three things are checked as the program runs, and it stops rather than give a wrong answer: that no
number overflows, that the flows can be solved, and that there's a win when a hint or an explanation
needs one. That it never has to stop is only tested.
