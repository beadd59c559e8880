# Reviews

## 2027-01-07, at b643486

**Tried,** on the built program: about 130,000 jobs (everyday ones, corridors, many lots, tiny and
huge boxes, with and without `--keep`), checking each map and sequence by a separate model of the
rules, and following suggested limits. Also 450 floors of up to a million tiles (5.5 s at worst), odd
names and numbers, a full or closed output, and clipboard stand-ins that fail or hang. No plan broke
a rule that must always hold, and nothing panicked.

### Bugs

Both lay a whole lot in one region, which is the band that SPEC.md is there to prevent. The ticket on
main lots (24e9537) also says "Loose limits mustn't let a top-up gather." The rule on shares lets
them through, since a lot of one box is always within a box of its share. Neither is the known fault
in NOTES.md: these limits weren't suggested, and they don't force the band.

1. **A top-up is laid as one solid stripe from wall to wall.**

       --rows 25 --tiles-per-row 13 --max-run 22 --max-stack 22 --keep 2 A:22x15 B:1x15

   This is an everyday job, with both limits at the ratio that README.md recommends.
   - Right: B is scattered. One B in each column, in rows 3, 11, 19, 6, 14, 22, 9, 17, 4, 12, 20, 7
     and 15, keeps every rule.
   - Got: row 23 is all B, and the other 24 rows are all A, with no warning.
   - Likewise `--rows 19 --tiles-per-row 8 --max-run 16 --max-stack 16 --keep 2 A:16x10 B:1x10`, whose
     row 17 is all B.

2. **Beside two large lots, a small one is used up in the first few rows.**

       --rows 22 --tiles-per-row 23 --max-run 4 --max-stack 4 A:26x11 B:23x11 C:1x11

   This is an everyday job, with both limits at twice the ratio.
   - Right: C has about one tile in every two rows, down the whole room. Swapping tiles of the printed
     plan gave such a floor, which keeps every rule.
   - Got: rows 1 to 5 have 1, 3, 4, 2 and 1 tiles of C, and the other 17 rows have none.
   - Likewise `--rows 27 --tiles-per-row 23 --max-run 2 --max-stack 2 A:45x6 B:12x4 C:29x13 D:1x8`,
     which has 7 of D's 8 tiles in row 1, and the last in row 2.

With both limits at the ratio, or at twice it, about 1 in 55 of 15,000 everyday plans with a main lot
had a lot of 8 or more laid tiles within one half of the rows. That wasn't seen with both limits at a
billion, or with no main lot.

### For the owner to decide

These are gaps that README.md or NOTES.md names, or that lie next to one.

- **Suggested limits can force a stripe across the room,** and the known fault names only bands down
  it. `--rows 23 --tiles-per-row 13 --max-run 2 A:24x13 B:1x13` is told to try `--max-run 13
  --max-stack 11`, which puts all of B in row 12. Should the separate work cover this too?
- **With no main lot, a narrow room can get a band down it,** since tiles are only swapped within
  rows. `--rows 87 --tiles-per-row 2 --max-run 4 A:6x8 B:6x8 C:12x8` puts 36 of B's 43 tiles on the
  left, and 37 of A's 44 on the right. An even floor keeps every rule. A few everyday jobs, about 1 in
  5,000, also go a little over README.md's bound, such as `--rows 9 --tiles-per-row 10 --max-run 1
  A:3x10 B:3x10 C:3x12`. Mending either would change plans that the tickets keep as they are.
- **Kept tiles count toward a share** (the open question), and the refusal can then hide that.
  `--rows 12 --tiles-per-row 14 --max-run 2 --keep 8 A:13x10 B:7x10 C:2x4` blames A alone, and says to
  swap some of its boxes. A setter who swaps three for B is refused again, and only then hears of
  `--keep`.
- **Keeping can force stripes, with no warning.** `--rows 29 --tiles-per-row 5 --max-run 1000000000
  --max-stack 1000000000 --keep 5 A:6x10 B:8x10 C:2x10` makes every other row all B, as it has to.

## 2027-01-07, a second look, at 145f7c9

**Tried,** on the built program, where the review above says little: mid-sized rooms (up to 150 rows
of 120 tiles), two large lots that are nearly equal, and whether a job that the search gives up on has
a plan. That was about 320,000 jobs, and the maps from 60,000 of them were checked by a separate model
of the rules. Also the time that advice takes on 600 large floors, look-alike names, repeated options,
and clipboard stand-ins that stay running or take 5 MB. No checked plan broke a rule that must always
hold, and nothing panicked. No top-up drew a diagonal line where README.md says that it won't.

### Bugs

Both show where the main lot is just over half, the next lot is nearly as large, and the room is
larger than an everyday one. Of 175,000 everyday jobs of that kind with no `--keep`, none showed
either. The rates below are for such jobs with up to four lots, in 30 to 150 rows of 20 to 120 tiles.

1. **A small lot forms a band down one wall, with no warning.**

       --rows 52 --tiles-per-row 43 --max-run 2 --max-stack 2 A:354x4 B:270x4 C:3x13

   - Right: C is spread from side to side. The ticket on main lots (24e9537) says "Each lot is still
     evened out from side to side, within the bound that README.md gives today." That allows C at most
     11 tiles in five columns. These limits are the ratio, and are also the ones suggested. But this
     isn't the known fault, since they don't force the band: a floor built separately keeps every rule
     with the same limits, and is off by only a third of the bound.
   - Got: 22 of C's 39 tiles are in the first 5 of the 43 columns.
   - It grows with the room. `--rows 128 --tiles-per-row 101 --max-run 2 --max-stack 2 A:640x11
     B:13x11 C:536x11` has 107 of B's 143 tiles in the first 13 columns. It has an even floor too.
   - With both limits at the ratio, 96 of 338 plans missed the bound. None did at twice the ratio.
     README.md says that other jobs can miss it "mostly in a narrow room", but these rooms are wide.

2. **A job is refused with loose limits, though the program plans it with tight ones.**

       --rows 55 --tiles-per-row 25 --max-run 1000000000 --max-stack 1000000000 A:1x4 B:194x4 C:1x4 D:189x4

   - Right: a plan. The same job gets one with `--max-run 2 --max-stack 2`, and that floor keeps any
     looser limits. README.md says that giving up takes boxes of a single tile, or "limits that barely
     allow for" the main lot, and this job has neither.
   - Got: exit 1, "the search gave up", and advice to swap some of B's boxes. With just `--max-run 2`,
     it's told that B is "too many to spread out", and no limits are suggested, since the loosest get
     no plan. So the setter is sent to exchange tile, and never hears that `--max-stack 2` would do.
   - That's rare at a billion, but common at the limits that README.md recommends, where it says that
     "nearly every job gets a plan". The search gave up on 135 of 473 jobs at the ratio, and on 68 of
     448 at twice it. Nearly all of those are told of looser limits. For example, `--rows 39
     --tiles-per-row 28 A:1x10 B:162x4 C:129x4 D:1x8` gets a plan with both limits at 2 or 3. At 4
     it's told to try 11, and at 10 to try 16.
   - With `--keep`, it reaches an everyday job. `--rows 25 --tiles-per-row 25 --max-run 4 --max-stack 4
     --keep 3 A:4x4 B:75x4 C:3x4 D:90x4` is refused and told to "try keeping fewer tiles", yet it gets
     a plan with `--keep 4`, or with both limits at 2.

### For the owner to decide

- **Should limits be suggested when the loosest get no plan, but tighter ones do?** The ticket on main
  lots says to leave the message as it is, which is why the first job of bug 2 gets none.
- **The first review's bug 2 also happens with both limits at a billion,** where it wasn't seen then.
  `--rows 29 --tiles-per-row 23 --max-run 1000000000 --max-stack 1000000000 --keep 5 A:1x11 B:1x11
  C:35x11 D:30x11` lays A and B only in rows 1 to 13. It's also starker in a long room: `--rows 122
  --tiles-per-row 33 --max-run 4 --max-stack 4 A:141x15 B:164x15 C:1x15` lays C only in rows 1 to 5.
- **Advice for a huge floor can take longer than README.md's "about ten seconds".** `--rows 989
  --tiles-per-row 908 --max-run 2 A:103016x5 B:79567x6 C:599x17` took 21 s. No floor of up to 90,000
  tiles took over 5 s, so a setter is unlikely to notice.
