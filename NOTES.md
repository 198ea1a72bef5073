# Notes

## Rules that must always hold
1. Every pixel of shell has exactly one label, and no pixel of bare tray has one. Every label is reported exactly once with its true area, so the areas add up to the mask's area.
2. These never get a size grade, and never move a lot's size figures: a shell that's cut by the picture's edge, any region that touches that edge or a pixel of the rim that isn't bare, a clump that can't be split, and the rim's own region.
3. A dividing line stays only at a convincing neck, so one oyster isn't counted as two.
4. A clump doesn't spread across the tray through shells that only touch.
5. A pinhole never changes how shells are divided or graded.
6. An oyster's size grade is the one that its length falls in. One that's exactly on a grade's limit gets the larger grade.
7. A refusal spoils nothing. It leaves the label image, the masks, the records and anything else that we've gathered as they were.
8. Every shell in the head count comes from exactly one region, so the regions add up to their tray, and the trays to the lot. The rim's region adds nothing.
9. The order of the trays changes no figure of the lot, even in its last digit.
10. Trays that were graded with different settings are never mixed in a lot.

Rules 2 to 4 hold only as far as the silhouette shows the shells. It may not give a clump away, a hole that's larger than a pinhole passes for a gap between shells, and a gap that's a pinhole passes for shell.

## Other rules
These are the ones that neither SPEC.md nor README.md gives.

### Grading a tray
- A picture has at least one pixel and fewer than 2^32, since labels have 32 bits.
- Pixels of shell that meet at a corner are touching.
- Lines between two regions are one contact if the upright boxes around them come within a pixel of each other.
- Notches under the same straight side of a region's convex hull count as one, the deepest.
- Whatever the settings, notches that add up to less than 2 pixels don't count.
- A region that fills less than three quarters of its convex hull, with its pinholes filled, is a clump.
- A length or width that isn't a whole number of pixels also means its shortest decimal, so 7.2 pixels at 0.75 mm are 5.4 mm.
- An elongation that's exactly on a limit gets the longer shape. The reported length over the reported width can then round to the other side of that limit.

### Counting a lot
- The median of an even number of lengths is the mean of the middle two, and the deviation divides by their number.
- The median and the mean are worked out exactly from the lengths' shortest decimals, and then rounded once.
- A region's area is its reported pixels times the square of its own tray's scale. A given typical area means its shortest decimal, as a scale does. So 250 pixels at 0.3 mm are exactly two and a half shells of 9 mm², and count 3.
- Settings are the same only if every number in them is equal, even one that would have changed no grade.
- A count is too large to give from 2^63 up. The lot's own typical area is too large if no double holds it, and is given as 0 if it's too small for one.
- If several trays are at fault, a refusal names the first.

### The small caller
- It numbers a lot's trays from 1, and names them by their files.
- It won't draw over an ordinary file that it can't read, since that may be a mask.
