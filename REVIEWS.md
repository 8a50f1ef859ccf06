# Reviews

## 2027-01-08, at e49c669
No bug was found.

### What was tried, on the built program
- **A separate model,** with exact fractions and its own solver, on about 15,000 random grids of 3
  to 12 places, including ones with ties and with lines exactly at their limits. About 5,000 loaded,
  and each of those was played six times, with a hint, a whistle and an undo at each move, in
  decimals and fractions. Refusals, tables, the map's labels, chains of failures, hints, every kind
  of explanation and exported files all agreed.
- **Large numbers.** About 2,600 full maps whose resistances were chosen for large denominators, up
  to 1.7 trillion. About 1,000 loaded and were played, and none overflowed or took 0.3 s. Loading
  the hardest grid, wasting 20 moves, losing and asking for a hint took 0.2 s in all.
- **Grid files** that were empty, cut short, doubled or in reverse order, had 100,000 or 100,001
  bytes, or had odd numbers, line endings or titles. A solved grid was also replaced, and refused.
- **Exports** to existing, very long and non-UTF-8 names, to devices, and by eight programs to one
  name at once, of which just one succeeded. All eight grids loaded again from their exports.
- **Commands** with odd spacing, bytes and numbers, and the game piped into itself.

### For the owner to decide
In decimals, a line can trip although it seems to be exactly at its limit, where the rules say that
it holds. That follows the ticket, and is the open question in NOTES.md, but a player could take it
for a mistake. Should the sentence say "just over"?

    title Near
    briefing A near miss.
    minutes 1
    station Ash at 1 1
    town Bray at 2 1 uses 25 32
    junction Cole at 1 2
    station Deal at 3 1
    line AB resistance 5 limit 25
    line AC resistance 9 limit 40
    line CB resistance 9 limit 40
    line BD resistance 9 limit 40 open

Load this, and type `decimals` and `halftime`. The game says "AB carries 25.0 MW, over its limit of
25, and trips." The exact load is 25 1/23. With `uses 32 32`, the grid is refused because "AB starts
at 25.0 MW, over its limit of 25."

## 2027-01-08, second review, at 98187a8
No bug was found. This review looked where the first one didn't.

### What was tried, on the built program
- **The row that's blamed.** 40,000 shuffled files, half with mistakes: rows dropped, doubled or
  misspelled, crossing lines, and places in a line's way. A separate reader agreed on which files
  are well formed, and on the row to blame.
- **Maps** of the 1,944 of those that loaded, with 4,203 bent lines, gaps, eight-letter names and any
  initials. Every line ran where the rules say, with its name, and no map was over 79 columns.
- **Long sittings.** 150, with 155,000 commands in all, that mixed loading, replacing, winning and
  refusals. Headings, `next`, `grids` and "Full time!" agreed with a model, even for titles that
  match a built-in grid's or differ only in case. One sitting loaded 2,000 grids in under 2 s.
- **Slow replies.** 605 full maps with ten switches and 20 minutes, including 845 failed moves that
  had a remedy. The slowest of 95,000 replies took 0.15 s.
- **Files** that were spoiled or deleted in mid-round, an export cut short by a size limit (refused,
  and no part was left), and 1,000 loads and exports with only 20 file handles. Paths with a final
  slash, a NUL, a loop of links, or `..` after a link.
- **A real terminal,** with an arrow key and Ctrl-D, and odd command-line arguments.

### For the owner to decide
Both follow NOTES.md, but could mislead a player.

**1. A switch that saves a line may be said not to help.** Replays are ranked by their ending, the
megawatts lost and the peak strain, and not by how many lines trip.

    title Twins
    briefing Two thin lines.
    minutes 2
    station Ash at 2 1
    town Bray at 1 1 uses 10 30
    town Cole at 3 1 uses 10 30
    station Deal at 2 2
    line AB resistance 1 limit 10 closed
    line AC resistance 1 limit 10 closed
    line DB resistance 1 limit 40
    line DC resistance 1 limit 40

Load this, and type `open AB`, `close AB` and `halftime`. AB and AC trip, and the game says "Neither
leaving one switch alone nor throwing one more at the end would have helped, but opening AB begins a
win in 2 moves from the start." Yet with AB open, only AC trips. Should fewer trips count as help?

**2. A byte-order mark stops a good file from loading.** Some Windows editors add one. With one in
front of grid 1's export, the reply is "row 1: use only printable ASCII, with no accents or hidden
characters." The player can't see it in their editor. Should it be ignored, as Windows line endings
are?
