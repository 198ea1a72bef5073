# Notes

## Open questions for the owner
The figures are from made-up trays.
1. Should a clump absorb the shells that lean on it? Today a shell that touches one in two places has one wide neck, so it joins, and that can spread. Of 300 jammed 50-pixel shells that overlap by a pixel, between 7 and 248 ended in one clump. Judging each contact alone would grade more, but a hole of 10 pixels or more could then cut a lone oyster in two.

## Rules that must always hold
1. Every pixel of shell has exactly one label, and no pixel of bare tray has one.
2. Every label is reported exactly once with its true area, so the areas add up to the mask's area.
3. A shell that's cut by the picture's edge never gets a size grade.
4. A clump that can't be split never gets a size grade.
5. A dividing line stays only at a convincing neck, so one oyster isn't counted as two.
6. An oyster's size grade is the one that its length falls in.
7. A call that's refused leaves my label image as it was.
8. A pinhole never changes how shells are divided or graded.

Rules 3 to 5 hold only as far as the silhouette shows the shells. It may not give a clump away, and a hole that's larger than a pinhole passes for a gap between shells.

## Other rules
- Pixels of shell that meet at a corner are touching.
- Labels run from 1 with no gaps, in the order that a scan of the rows meets them.
- A shell with a pixel in the first or last row or column is cut, even if it only just reaches it. Only a region's own pixels make it cut, and there's no margin.
- Grit that touches an oyster with no convincing neck is part of the oyster, and isn't trimmed off.
- Whatever the settings, a neck has to be 2 pixels narrower than its thinner side, and notches that add up to less than 2 pixels don't count.
- Shells that touch in several places have one neck, which is measured across all of those.
- Notches under the same straight side of a region's convex hull count as one, the deepest.
- A region that fills less than three quarters of its convex hull, with its pinholes filled, is a clump.
- A length or an elongation that's exactly on a grade's limit gets the larger grade.
- The shape is chosen in pixels, so the scale never changes it. On a limit, the reported length over the reported width can round to the other side of it.
- A picture has at least one pixel and fewer than 2^32, since labels have 32 bits.
