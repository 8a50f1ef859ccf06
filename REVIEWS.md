# Reviews

## 2027-01-08, at e49c669
No bug was found.

### What was tried, on the built program
- **A separate model,** with exact fractions and its own solver, on about 15,000 random grids of 3
  to 12 places, including ones with ties and with lines exactly at their limits. About 5,000 loaded,
  and each of those was played six times, with a hint, a whistle and an undo at each move, in
  decimals and fractions. Refusals, tables, the map's labels, chains of failures, hints, every kind
  of explanation and exported files all agreed.
- **Large numbers.** About 2,600 full maps whose resistances were chosen for large denominators, up
  to 1.7 trillion. About 1,000 loaded and were played, and none overflowed or took 0.3 s. Loading
  the hardest grid, wasting 20 moves, losing and asking for a hint took 0.2 s in all.
- **Grid files** that were empty, cut short, doubled or in reverse order, had 100,000 or 100,001
  bytes, or had odd numbers, line endings or titles. A solved grid was also replaced, and refused.
- **Exports** to existing, very long and non-UTF-8 names, to devices, and by eight programs to one
  name at once, of which just one succeeded. All eight grids loaded again from their exports.
- **Commands** with odd spacing, bytes and numbers, and the game piped into itself.

### For the owner to decide
In decimals, a line can trip although it seems to be exactly at its limit, where the rules say that
it holds. That follows the ticket, and is the open question in NOTES.md, but a player could take it
for a mistake. Should the sentence say "just over"?

    title Near
    briefing A near miss.
    minutes 1
    station Ash at 1 1
    town Bray at 2 1 uses 25 32
    junction Cole at 1 2
    station Deal at 3 1
    line AB resistance 5 limit 25
    line AC resistance 9 limit 40
    line CB resistance 9 limit 40
    line BD resistance 9 limit 40 open

Load this, and type `decimals` and `halftime`. The game says "AB carries 25.0 MW, over its limit of
25, and trips." The exact load is 25 1/23. With `uses 32 32`, the grid is refused because "AB starts
at 25.0 MW, over its limit of 25."
