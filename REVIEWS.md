# Reviews

## 2027-01-07, at b643486

**Tried,** on the built program: about 130,000 jobs (everyday ones, corridors, many lots, tiny and
huge boxes, with and without `--keep`), checking each map and sequence by a separate model of the
rules, and following suggested limits. Also 450 floors of up to a million tiles (5.5 s at worst), odd
names and numbers, a full or closed output, and clipboard stand-ins that fail or hang. No plan broke
a rule that must always hold, and nothing panicked.

### Bugs

Both lay a whole lot in one region, which is the band that SPEC.md is there to prevent. The ticket on
main lots (24e9537) also says "Loose limits mustn't let a top-up gather." The rule on shares lets
them through, since a lot of one box is always within a box of its share. Neither is the known fault
in NOTES.md: these limits weren't suggested, and they don't force the band.

1. **A top-up is laid as one solid stripe from wall to wall.**

       --rows 25 --tiles-per-row 13 --max-run 22 --max-stack 22 --keep 2 A:22x15 B:1x15

   This is an everyday job, with both limits at the ratio that README.md recommends.
   - Right: B is scattered. One B in each column, in rows 3, 11, 19, 6, 14, 22, 9, 17, 4, 12, 20, 7
     and 15, keeps every rule.
   - Got: row 23 is all B, and the other 24 rows are all A, with no warning.
   - Likewise `--rows 19 --tiles-per-row 8 --max-run 16 --max-stack 16 --keep 2 A:16x10 B:1x10`, whose
     row 17 is all B.

2. **Beside two large lots, a small one is used up in the first few rows.**

       --rows 22 --tiles-per-row 23 --max-run 4 --max-stack 4 A:26x11 B:23x11 C:1x11

   This is an everyday job, with both limits at twice the ratio.
   - Right: C has about one tile in every two rows, down the whole room. Swapping tiles of the printed
     plan gave such a floor, which keeps every rule.
   - Got: rows 1 to 5 have 1, 3, 4, 2 and 1 tiles of C, and the other 17 rows have none.
   - Likewise `--rows 27 --tiles-per-row 23 --max-run 2 --max-stack 2 A:45x6 B:12x4 C:29x13 D:1x8`,
     which has 7 of D's 8 tiles in row 1, and the last in row 2.

With both limits at the ratio, or at twice it, about 1 in 55 of 15,000 everyday plans with a main lot
had a lot of 8 or more laid tiles within one half of the rows. That wasn't seen with both limits at a
billion, or with no main lot.

### For the owner to decide

These are gaps that README.md or NOTES.md names, or that lie next to one.

- **Suggested limits can force a stripe across the room,** and the known fault names only bands down
  it. `--rows 23 --tiles-per-row 13 --max-run 2 A:24x13 B:1x13` is told to try `--max-run 13
  --max-stack 11`, which puts all of B in row 12. Should the separate work cover this too?
- **With no main lot, a narrow room can get a band down it,** since tiles are only swapped within
  rows. `--rows 87 --tiles-per-row 2 --max-run 4 A:6x8 B:6x8 C:12x8` puts 36 of B's 43 tiles on the
  left, and 37 of A's 44 on the right. An even floor keeps every rule. A few everyday jobs, about 1 in
  5,000, also go a little over README.md's bound, such as `--rows 9 --tiles-per-row 10 --max-run 1
  A:3x10 B:3x10 C:3x12`. Mending either would change plans that the tickets keep as they are.
- **Kept tiles count toward a share** (the open question), and the refusal can then hide that.
  `--rows 12 --tiles-per-row 14 --max-run 2 --keep 8 A:13x10 B:7x10 C:2x4` blames A alone, and says to
  swap some of its boxes. A setter who swaps three for B is refused again, and only then hears of
  `--keep`.
- **Keeping can force stripes, with no warning.** `--rows 29 --tiles-per-row 5 --max-run 1000000000
  --max-stack 1000000000 --keep 5 A:6x10 B:8x10 C:2x10` makes every other row all B, as it has to.
