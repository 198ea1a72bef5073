# Reviews

## 2027-01-08, after the rim was added

Ovals are written (x, y, a, b), as in TICKET.md. The settings are the defaults and the scale is 0.25,
unless others are given. All of it was run from C, against `stet build --lib c`.

**Tried:** 150,000 small random masks with bands, rims, holes and odd settings, checking labels, areas
and lengths. 220 made-up trays with bands and rims, against their true shells. Lone shells on the band,
pairs at the rim's border, rounded corners, damaged records, and the small caller's arguments. Twelve
12-megapixel meshes, gradients and heaps, with and without a rim, of which the slowest took 9 s.
No mask made a call stop, or lost a pixel. I found two bugs, both small, and neither is in the rim.

### Bugs

1. **Some damaged records abort the process, and aren't refused.** Record a 320 by 120 tray with the
   ovals (60, 60, 36, 20), (200, 60, 40, 15) and (200, 60, 15, 40). Set its oyster's `region.area` or
   `grade.size` to -1, as a record read back from a bad file might have, and call `oysters_summarize_lot`.
   - Right: `damaged_record` for tray 0, as with an area of 0 or a size of 99. README.md says that a
     damaged record is refused, and that you can ask again after a refusal. The header gives that
     refusal for an oyster "whose area, length or size grade can't be right", though it also notes each
     field's range.
   - Seen: "the host's value isn't a valid Size", and SIGABRT, which loses every record that the process
     held. A `grade.shape` of 7 aborts too, and so does a clump's area of -1.
2. **A length that's exactly on a limit, or on a printed tenth, can fall below it.**
   - A 140 by 80 tray with (69.5, 40, 49.5, 20), at a scale of 0.29, with grades that start at 10, 20 and
     29 mm. Right: grade 3. It's 100 pixels long, so 29 mm, and NOTES.md gives a length on a limit the
     larger grade. Seen: 28.999999999999996 mm, and grade 2. No scale from 0.01 to 1 with up to four
     decimals does this to a whole number of pixels at the default limits.
   - A 100 by 60 tray with (50, 30, 28, 15), and `grade_tray tray.pgm 0.3`. Right: 17.1, since it's 57
     pixels long, and rounding 17.1 down to a tenth leaves 17.1. Seen: 17.0, and 17.099 with `--lot`.

### Gaps for the owner to decide

README.md or NOTES.md names each of these, apart from 3 and 4, which follow from the ticket's rule.

1. **A whole shell that leans on the band loses its grade, and can drop out of the head count,** though
   the ticket has it graded as if the rim were bare. Take 320 by 120, with (60, 60, 45, 25),
   (160, 60, 45, 25) and (250, 20, 20, 12.9), and a rim of 8. It has 3 graded and counts 3. With a band
   of 8 drawn in, the small one is cut, and the count is 2. Larger shells fare worse than README.md's
   94% and 60%. These are the shares graded, of 200 lone ovals that just touch the band:

   | Mean length in pixels | Band of 2 | 8 | 20 | 40 |
   |-|-|-|-|-|
   | 50 | 0% | 40% | 98% | 98% |
   | 125 | 0% | 12% | 76% | 100% |
   | 250 | 0% | 10% | 51% | 97% |

2. **A shell that's partly in the rim is graded too short, with no warning.** On 200 by 120,
   (50, 60, 45, 20) is 22.75 mm and grade 3. With a rim of 20 it's 19.32 mm and grade 2. This can't be
   avoided where the band is on only two sides, as on tray G. On made-up trays with a rim of 20 and no
   band, 301 of 391 such shells were graded, and 101 of those were over a tenth short.
3. **A tray's rounded corners count as shells.** Take 320 by 120, with (100, 60, 36, 20) and
   (200, 60, 36, 20), and a band of 8 whose inner corners have a radius of 30. With a rim of 8, each
   corner is a clump of 193 pixels and counts 1, so two oysters count 6. A rim that's wide enough to
   cover the corners brings on gap 2 along the sides.
4. **The rim can change the grade of an oyster that's wholly inside it,** since what's left of a neighbor
   joins it. On 140 by 140 with (40, 70, 19, 12) and (9, 45, 32, 24), the first is 9.75 mm and grade 0.
   With a rim of 20 it's 10.31 mm and grade 1. Of 1,093 touching pairs near a bare rim of 20, the inner
   oyster got longer in 25, and lost its grade in 345.
5. **A thin shell that runs under the band to the picture's edge is graded** (rule 3). On 320 by 240,
   (60, 120, 60, 10) is cut with a rim of 20. With a band of 20 drawn in, it's graded at 25.31 mm of its
   30.25. That happened to none of 3,777 shells at the edges of made-up trays with a band.
6. **A hole of 10 pixels or more can get a cut shell graded, or one oyster graded as two** (rules 3 and
   5). On 90 by 90 at a scale of 0.5, (21, 45, 21, 10) and (13, 25, 16, 11) less (16, 44, 3, 3) grade part
   of the first, which is cut. (30, 45, 21, 12) and (25, 25, 10, 17) less (30, 42, 3, 3) give three
   oysters. Each happened in 5 of 34,469 pairs with a hole.
7. **Two shells that overlap can be graded as one** (rule 4). On 90 by 90 at 0.5, (17, 45, 8, 15) and
   (25, 55, 8, 15) are one oyster of 20.89 mm. That happened in 2 of 87,148 pairs.
8. **A record's clumps and cut regions aren't checked.** In the tray of bug 1, a clump's area of 10^12
   pixels, which no picture has, gives a head count of 444,642,064.

## 2027-01-08, a second look at the same code

This one used the release, built as README.md says, and looked where the first didn't. **I found no
new bug.** The code hasn't changed, so the two above are still open. I didn't try them again.

**Tried:**

- **Lots.** 6,000 random ones against exact fractions, with mixed rims, 46 exact halves and scales from
  about 10^-320 to 10^170. Every head count, typical area and length figure agreed, and the 42 that
  were refused did have areas too large for a double. 10,000 trays are summed up in 1.3 s.
- **A rim of 0 against the release from before rims** (rule 16). Labels and reports were the same to the
  bit on 30,000 random masks and a 12-megapixel tray, and that tray took the same time to within 1%.
- **Known shapes.** Of 129,000 lone ovals, at neck ratios from 0.5 to 0.99, none was divided. Nor was one
  graded as two, of 4,000 bent shells, 18,000 ragged ones and 20,000 with a streak of glint. The band
  changed no length, of 19,555 shells at its border that were graded both with it and without.
- **Moving and turning.** Moving 200 trays within a picture changed no length or area. Turning 16 trays
  upside down cost 48 of 7,444 oysters their grade, and put 81 in another size grade.
- **Size.** Sixteen 12-megapixel packs, spirals, dithers and noises, each at three neck ratios. The
  slowest took 5.4 s.
- **From C.** Eight threads on small stacks, valgrind, running out of memory with a rim, null slices, no
  size grades, README.md's two examples, and the header from C++.
- **The small caller's files:** piped, doubled, cut short, linked, with odd headers, and a full disk.

### More gaps for the owner to decide

9. **The small caller can overwrite a mask, with no warning.** `grade_tray a.pgm 0.25 b.pgm`, as when a
   lot is mistyped, replaces b.pgm with the drawing and exits with 0. So does naming the mask itself, or
   a link to it. `grade_tray a.pgm 0.25 --rim=8` grades with no rim, and draws in a file called `--rim=8`.
10. **A slightly rough outline makes a small lone oyster a clump.** On 40 by 40 at a scale of 0.5,
    (20, 20, 12, 7.5) is graded. With the pixels (20, 11) and (20, 12) set too, it's a clump. That's
    NOTES.md's rule on notches, but README.md's figures are for outlines with no such noise, and a
    camera's threshold may give it. These are the shares graded, of 2,000 lone ovals whose edge is moved
    at random at each pixel:

    | Mean length in pixels | By up to half a pixel | 1 | 1.5 |
    |-|-|-|-|
    | 25 | 74% | 11% | 0% |
    | 50 | 100% | 82% | 39% |
    | 125 | 100% | 100% | 100% |

11. **A failed picture is counted as shells.** The sample tray counts 119. Add a picture of the same size
    that's all shell, as from a failed lamp, and the lot counts 371, since that's one cut region worth
    252. Add the sample with black and white swapped, and it counts 270. Nothing is refused, and README.md
    doesn't say that the caller's PGM needs white shells on black.
12. **A tiny oyster that only touches a large one can be graded as part of it,** as grit is. On 220 by
    220, (110, 110, 47, 42) and (158, 125, 3, 8) share no pixel, and alone they're graded at 23.7 and
    4.2 mm. Together they're one oyster of 25.2 mm. That happened in 7 of 6,000 pairs where one was about
    a fifth of the other's length, and in none of 12,000 that were nearer in size.
13. **A PGM whose header ends in CR LF is read one pixel out of place.** The format allows only one byte
    there, but the file isn't refused, and a cut shell can get a grade. On 100 by 60, (20, 30, 20, 12) is
    cut, and with such a header it's graded at 10.2 mm. The sample tray has 97 graded, and not 94.

## Since those reviews

Both bugs are fixed, and so are gaps 2, 3, 5, 8, 9 and 13. The owner has accepted gap 1, so whatever leans
on the band is now cut. The other gaps are left as they are, and README.md warns of 10 and 11.
