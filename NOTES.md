# Notes

## Open questions about the spec
None.

## Rules that must always hold
They hold on the eight grids, and on every grid that loads.

1. No power appears or vanishes: what enters each place is exactly what leaves it or is used there.
2. Power divides among all closed lines by their resistance, and an open line carries none.
3. I win exactly when every town is supplied within line limits, after each of my switches and
   during the surge.
4. A line trips only if it's over its limit, and a chain of failures goes on until no line is.
5. Every grid starts out safe, fails at halftime if I do nothing, and can be won in its minutes. A
   well-formed grid of mine loads exactly when that's true of it, and never replaces one of the
   eight.
6. What I'm told is true. Hints lead to a win, and if I play out what an explanation supposes, what
   happens is what it told me would happen. So a line that would have been "fine" is closed in that
   replay, is within its limit at the quoted load as the kettles go on, and never trips. And if I'm
   told that neither leaving one switch alone nor throwing one more at the end would have saved the
   grid, none of those changes would have.
7. If I call halftime and lose while I still had time to win, the explanation points to a win.
   There's time to win if the minutes left are enough, with no move taken back.
8. A remedy is a switch that would have made my failed move safe. I'm offered the first, in the
   table of lines, that leaves time to win after my earlier moves, the remedy and that move. If no
   remedy leaves time, I'm offered the first that there is.
9. A refused command changes nothing, and so costs no time.
10. No file crashes the game, and every reply comes within two seconds.
11. An exported grid loads, and looks and plays just like the original. Exporting never overwrites
    anything, and leaves the round alone.
12. The game works with exact loads. Decimals change how a load is written, and never a win, a trip,
    a hint, the switch that mattered most, a table's `!` or a word such as "jumps". In decimals, a
    load looks over its limit exactly when it is, and two different loads that a sentence compares
    never look alike.

## Other rules
**Power**
- Stations have no limits. All push equally hard, and resistance decides how much each one supplies.

**The switch that mattered most**
- To find it, the game replays the round with one switch left alone, or thrown once more at the end.
- Replays are ranked by how they end, then by the megawatts that go dark, then by peak strain. How
  many lines trip doesn't count, so the game never says that no replay would have helped.
- After a win, it's my switch that would have been missed most. A win with switches to spare still
  names one, and says that the grid would have held without it.
- After a failure before halftime, it's the switch that caused it.
- After a failure in the surge, it's the first of these that exists:
  1. A switch whose replay wins.
  2. The move that `hint` would have given before the whistle, if there was still time to win.
  3. My latest switch without which the first line to trip would have been fine.
  4. The switch whose replay ranks highest, if that's above what happened.
  5. The first switch of a shortest win "from the start", in those words.
- An explanation says "with one more minute" exactly when there was no time for what it supposes.

**What's shown**
- `decimals` and `fractions` say "Loads are now shown as decimals." or "...as fractions.", even if
  they were already, and show the round as it stands, without the heading and briefing.
- The sentences that compare two loads are those with "jumps from", "instead of" and "raised that
  to". A cell of a table stands alone, and so does a load that's "just the same".
- In a table, whole parts of up to three digits line up, and a fourth digit pushes its load right.
- A table may be wider than 79 columns, and is never narrowed or wrapped.
- A briefing is wrapped at its spaces, and a word that's wider than the screen is left whole.

**Grid files**
- FILE is any path, taken from the folder where the game was started. `~` and quotes mean nothing
  special. A reply shows U+FFFD in place of any control character in it, other than a tab.
- Only an ordinary file, or a link to one, can be read. A pipe or a device could hold up the game.
- A name "exists already" if anything has it, even a folder or a broken link.
- Of several mistakes, the one that's blamed on the earliest row is reported, and a missing title,
  briefing or minutes comes last, in that order. Lines aren't checked against the places while a row
  that may be a place's is wrong.
- A line clashes with a place that's in its way, so the later of their two rows is blamed.
- A comment may be indented, and may hold any bytes. In any other row, a character that isn't
  printable ASCII or a tab is a mistake. That includes any byte-order mark but one that begins the
  file.
- A title or a briefing is measured and compared once its extra spaces are gone.
