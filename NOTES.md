# Notes

## Open questions about the spec

None.

## Rules that must always hold

1. Every place on my floor gets one tile, and I'm never told to lay more of a lot than I can spare.
   I'm left with at least as many of its tiles as I asked to keep, or the whole lot if it's smaller.
2. Every box is pulled exactly once. I'm never told to lay a tile from a box that isn't open yet, or
   to open one before I need it.
3. No lot fills more consecutive tiles in a row than I allowed. My main lot never fills the same
   position in more consecutive rows than I allowed, and no other lot fills it in two.
4. In any run of rows, each lot's count is within one box of its share.
5. What I paste to my helper lists the same boxes, in the same order, as my printed plan.
6. I'm warned of every uneven lot in my plan, and of no other.
7. I'm told that my job is impossible only if no layout keeps the limits that I gave, and leaves
   the tiles that I asked to keep.
8. Limits that I'm told to try give me a plan, with the same tiles kept. It's an even one, if the
   loosest limits give me an even one.
9. If I get a plan with both limits at my ratio, I get one with any looser limits.

## Other rules

- The same command line always gives the same plan, so a lost plan can be printed again.
- "One box" off a share is a box of that lot, even if it holds one tile, and exactly one box off is
  allowed.
- A run of one lot ends with its row. It doesn't carry on into the next.
- Where the main lot may stack and swaps within rows leave a lot uneven, tiles also move between rows,
  and spares that aren't kept may be laid in place of other tiles.
- Where the main lot may stack, a lot with at most a quarter of the tiles is kept from drawing
  diagonal lines, as far as the limits allow.
- A job with no main lot, or with only one lot, has no ratio.
- Warnings come in the order that the lots were given, before the sequence is copied.
- Each lot's boxes are numbered from 1, in the order that they're pulled.
- Where several pairs of limits could be suggested, both limits are raised together, and then each is
  lowered again.
- If the boxes don't cover the room, the message says so, whatever is kept.
- Saying that a job gets a plan without `--keep` comes before saying that looser limits would get one
  without it.
- Boxes that the floor doesn't need come last in the sequence, marked as spares.
- A lot's name is one word of visible characters. Two lots can't have names that differ only in case.
- A name can't hold something like `:4x10`, so that `A:4x10,B:3x10` isn't taken for one lot.
- No number, and no total of tiles in the boxes, may be over a billion, so that shares can be compared
  exactly. Memory runs out sooner: a floor takes about 30 bytes a tile, and a narrow one several
  times that. Each box takes about 150 more, even a spare.
