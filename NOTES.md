# Notes

## Open questions about the spec

- **May a lot ever lie at the same position in two adjacent rows?** The spec says "No lot fills more
  than the stated number of consecutive tiles in a row, or the same position in adjacent rows". We
  read that as never, since such a plan also meets the looser reading (no more than the stated
  number down a column). The price is that no lot can cover much over half the floor, so a job such
  as 7 boxes of one lot and 3 of another is refused.
- **What of boxes that the floor doesn't need?** "Every box is pulled exactly once", so they are in
  the sequence too. They come last, marked as spares.
- **Should boxes of a single tile get two tiles of slack?** We hold them to "within one box", which
  is one tile. About one such job in five then gets no plan, even with no lot over half. The search
  gives up on those without saying that they're impossible. Nearly all are, but about one in 150 has
  a plan that it misses, such as `--rows 13 --tiles-per-row 5 --max-run 1 A:30x1 B:3x1 C:31x1 D:10x1`.
  With boxes of two, all of 10,000 similar jobs were planned. If the rule stays, finding the missed
  plans takes a second search, over each row's counts.

## Rules that must always hold

1. Every place on my floor gets one tile, and I'm never told to lay more of a lot than I have.
2. Every box is pulled exactly once.
3. I'm never told to lay a tile from a box that isn't open yet, or to open one before I need it.
4. No lot fills more consecutive tiles in a row than I allowed, or the same position in two adjacent
   rows.
5. In any run of rows, each lot's count is within one box of its share.
6. What I paste to my helper lists the same boxes, in the same order, as my printed plan.
7. I'm told that my job is impossible only if it is.

## Other rules

- A lot's share of some rows is its fraction of all the tiles bought, spares included, times the
  places in those rows. "One box" is a box of that lot, and exactly one box off is allowed.
- Each lot is also evened out from one side of the room to the other, as far as swapping tiles within
  rows can do it. The spec sets no limit there, so no job is refused for that.
- A run of one lot ends with its row. It doesn't carry on into the next.
- The same command line always gives the same plan, so a lost plan can be printed again.
- A lot's name is one word of visible characters. Two lots can't have names that differ only in case.
- A name can't hold something like `:4x10`, so that `A:4x10,B:3x10` isn't taken for one lot.
- No number, and no total of tiles in the boxes, may be over a billion, so that shares can be compared
  exactly. Memory runs out sooner: a floor takes about 30 bytes a tile, and a narrow one several
  times that. Each box takes about 150 more, even a spare.
- When there's no plan, the clipboard is left alone.
