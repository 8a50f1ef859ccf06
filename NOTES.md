# Notes

## Open questions about the spec
- **Do stations have limits too?** A solution is defined by line limits alone, so they don't. All
  stations push equally hard, and resistance decides how much each one supplies.
- **Does "a few switches" count the switches or the moves?** Both. Only some lines have a switch,
  and each grid allows a few moves, of one minute each, before halftime.
- **Which line fails first?** The one that is furthest over its limit, in proportion. Lines that tie
  trip together. Power then divides again, which may save or doom the others.
- **What does "mattered most" mean?** The switch that would have changed the ending most, had the
  player alone treated it differently.

## Rules that must always hold
1. No power appears or vanishes: what enters each place is exactly what leaves it or is used there.
2. Power divides among all closed lines by their resistance, and an open line carries none.
3. I win exactly when every town is supplied within line limits, after each of my switches and
   during the surge.
4. A line trips only if it's over its limit, and a chain of failures goes on until no line is.
5. Every grid starts out safe, fails at halftime if I do nothing, and can be won in the time given.
6. What I'm told is true: hints lead to a win, and an explanation says what would really have
   happened.

## Other rules
- A line that is exactly at its limit holds.
