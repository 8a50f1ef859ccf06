# Notes

## Open questions about the spec
None.

## Rules that must always hold
1. No power appears or vanishes: what enters each place is exactly what leaves it or is used there.
2. Power divides among all closed lines by their resistance, and an open line carries none.
3. I win exactly when every town is supplied within line limits, after each of my switches and
   during the surge.
4. A line trips only if it's over its limit, and a chain of failures goes on until no line is.
5. Every grid starts out safe, fails at halftime if I do nothing, and can be won in the time given.
6. What I'm told is true: hints lead to a win, and if I play out what an explanation supposes, what
   happens is what it told me would happen.
7. A line that I'm told would have been fine is closed in that replay and never trips, right to the
   end of the chain of failures.
8. If I call halftime and lose while I still had time to win, the explanation points to a win.
9. If any remedy for my failed move leaves time to win, the one that I'm offered does.
10. A well-formed grid loads exactly when it starts safe, fails at halftime if left alone, and can
    be won in its minutes. A refusal changes nothing, and the eight grids are never replaced.
11. Every rule here holds on every grid that loads. No file crashes the game, and every reply comes
    within two seconds.
12. An exported grid loads, and looks and plays just like the original. Exporting never overwrites
    anything, and leaves the round alone.
13. The game works with exact loads. My choice of decimals or fractions never changes a win, a trip,
    a hint or the switch that mattered most.
14. If I'm told that neither leaving one switch alone nor throwing one more at the end would have
    saved the grid, none of those changes would have.
15. In decimals, a load looks over its limit exactly when it is, and two different loads that a
    sentence compares never look alike.

## Other rules
- Stations have no limits. All push equally hard, and resistance decides how much each one supplies.
- Only some lines have a switch, and each grid allows a few moves, of one minute each.
- A line that is exactly at its limit holds.
- The line that's furthest over its limit, in proportion, trips first, and lines that tie trip
  together. Power then divides again, which may save or doom the others.
- Any trip loses the round, even if every town stays lit.
- Halftime comes only when the player asks for it, even if no minutes are left.
- To find the switch that "mattered most", the game replays the round with one switch left alone, or
  thrown once more at the end.
  - After a win, it's the player's switch that would have been missed most.
  - After a failure before halftime, it's the switch that caused it.
  - After a failure in the surge, it's the first of these that exists: a switch whose replay wins;
    the move that `hint` would have given before the whistle, if there was still time to win; the
    player's latest switch without which the first line to trip would have been fine; the switch
    whose replay ranks highest, if that's above what happened; the first switch of a shortest win
    "from the start", in those words.
  - Replays are ranked by how they end, then by the megawatts that go dark, then by peak strain.
    How many lines trip doesn't count, so the game never says that no replay would have helped.
- A win with switches to spare still names one that "mattered most", and says that the grid would
  have held without it.
- A line that's over its limit, and only saved by another's trip, isn't "fine". It must be within
  its limit as the kettles go on, which is the load that's quoted.
- There's "time to win" if the minutes left are enough, with no move taken back.
- A remedy is a switch that would have made a failed move safe. The one that's offered is the first,
  in the table of lines, that leaves time to win after the earlier moves, the remedy and that move.
  If none does, it's the first that's safe.
- An explanation says "with one more minute" exactly when there was no time for what it supposes.
- Only a grid with no moves made shows a forecast of its halftime loads.
- A refused command costs no time. Undo and hints are free. After halftime, the first undo takes
  back just the whistle.
- Percentages on the map are rounded up, so a line shows more than 100% exactly when it's overloaded.
- `decimals` and `fractions` are free, and work even when the round is over. Each says "Loads are
  now shown as decimals." or "...as fractions.", even if they were already, and shows the round as
  it stands, without the heading and briefing.
- The game begins with fractions, and my choice lasts until I change it or quit.
- Decimals, with the places that README.md gives, are used in tables, chains of failures,
  explanations and the refusal of a grid that starts over a limit. Limits, what towns use or lose,
  the map and exported files are the same either way.
- Each cell of a table is judged alone for its places, and so is a load that's "just the same".
  "Jumps from", "instead of" and "raised that to" each judge their two loads together.
- Exact loads decide a table's `!`, and words such as "jumps" and "just the same", even in decimals.
- In a table, whole parts of up to three digits line up, and a fourth digit pushes its load right.
- A table may be wider than 79 columns, and is never narrowed or wrapped.
- Any grid can be played at any time. Nothing is saved between runs.
- FILE is any path, taken from the folder where the game was started. `~` and quotes mean nothing
  special. A reply shows U+FFFD in place of any control character in it, other than a tab.
- Only an ordinary file, or a link to one, can be read. A pipe or a device could hold up the game.
- A name "exists already" if anything has it, even a folder or a broken link.
- Of several mistakes, the one that's blamed on the earliest row is reported, and a missing title,
  briefing or minutes comes last, in that order. Lines aren't checked against the places while a row
  that may be a place's is wrong.
- A line clashes with a place that's in its way, so the later of their two rows is blamed.
- A comment may be indented, and may hold any bytes. In any other row, a character that isn't
  printable ASCII or a tab is a mistake. That includes any byte-order mark but one that begins the
  file.
- A title or a briefing is measured and compared once its extra spaces are gone.
- A briefing is wrapped at its spaces, and a word that's wider than the screen is left whole.
