# Notes

## Open questions for the owner
1. Should a mask be refused if it has bytes left over after its last pixel? It isn't, since you named only CR LF. So a header that ends in other spare bytes, such as a space and then LF, still has them read as pixels, and its rows are out of place.

## Rules that must always hold
1. Every pixel of shell has exactly one label, and no pixel of bare tray has one.
2. Every label is reported exactly once with its true area, so the areas add up to the mask's area.
3. A shell that's cut by the picture's edge never gets a size grade. Nor does any region that touches that edge, or a pixel of the rim that isn't bare.
4. A clump that can't be split never gets a size grade.
5. A dividing line stays only at a convincing neck, so one oyster isn't counted as two.
6. An oyster's size grade is the one that its length falls in. One that's exactly on a grade's limit gets the larger grade.
7. A call that's refused leaves my label image as it was.
8. A pinhole never changes how shells are divided or graded.
9. A clump doesn't spread across the tray through shells that only touch.
10. The order of the trays changes no figure of the lot, even in its last digit.
11. Every shell in the head count comes from exactly one region, so the regions add up to their tray, and the trays to the lot.
12. Cut shells and clumps never get a size grade, and never move the lot's size figures.
13. Trays that were graded with different settings are never mixed in a lot.
14. A refusal never spoils a mask, a record or anything else that we've gathered so far.
15. The rim's region never gets a size grade, and adds nothing to a head count.
16. With no rim, or a rim of 0, every answer is as it would be if the library had no rims, and as fast.

Rules 3 to 5 and 9 hold only as far as the silhouette shows the shells. It may not give a clump away, a hole that's larger than a pinhole passes for a gap between shells, and a gap that's a pinhole passes for shell.

## Other rules
- Pixels of shell that meet at a corner are touching.
- Labels run from 1 with no gaps, in the order that a scan of the rows meets them.
- With no rim, a shell with a pixel in the first or last row or column is cut, even if it only just reaches it. Only a region's own pixels make it cut, and there's no margin.
- A rim of n is the first n and the last n rows and columns. Its pixels that aren't bare are one region, which is debris. A rim is refused if it's negative or leaves no pixel inside it.
- A rim belongs to its tray and isn't a setting, so trays with different rims can be in one lot.
- Shells inside a rim are divided as if it were bare tray. A region there is cut exactly when one of its pixels touches, by a side or a corner, a pixel of the rim that isn't bare. Filled pinholes count as shell on both sides. Cut comes before debris and clump, and every other region is judged as if the rim were bare.
- Pinholes are found in the whole mask, before the rim is left out, so one that the rim's border runs through or beside is still filled (rule 8).
- Grit that touches an oyster with no convincing neck is part of the oyster, and isn't trimmed off.
- Whatever the settings, a neck has to be 2 pixels narrower than its thinner side, and notches that add up to less than 2 pixels don't count.
- Contacts count as one neck when they're between the same two *parts*, and that neck is measured across all of them. The parts are the regions that there would be if each contact were judged alone. Joining two parts doesn't make a new part.
- Lines between two regions are one contact if the upright boxes around them come within a pixel of each other.
- Notches under the same straight side of a region's convex hull count as one, the deepest.
- A region that fills less than three quarters of its convex hull, with its pinholes filled, is a clump.
- An elongation that's exactly on a limit gets the longer shape.
- A length or width that isn't a whole number of pixels also means its shortest decimal, so 7.2 pixels at 0.75 mm are 5.4 mm.
- The shape is chosen in pixels, so the scale never changes it. On a limit, the reported length over the reported width can round to the other side of it.
- A picture has at least one pixel and fewer than 2^32, since labels have 32 bits.
- A lot's sizes come from its graded oysters alone. The median of an even number is the mean of the middle two, and the deviation divides by their number. With no graded oyster the lengths are absent.
- A lot's median and mean are worked out exactly from the lengths' shortest decimals, and then rounded once.
- A region's area is its reported pixels times the square of its own tray's scale. The typical shell's is the one given, or else the mean of the whole lot's graded oysters. With neither, there's no head count.
- A graded oyster counts as one, and debris as none. A clump or a cut region counts as its area over the typical shell's, to the nearest whole number with halves up, and a clump as at least one.
- Areas are worked out exactly, from the shortest decimals that give the scales and the typical area. So 250 pixels at 0.3 mm are exactly two and a half shells of 9 mm², and count 3.
- Settings are the same only if every number in them is equal, even one that would have changed no grade.
- A count is too large to give from 2^63 up. The lot's own typical area is too large if no double holds it, and is given as 0 if it's too small for one.
- Trays are numbered from 0 in the library, and named by their files in the small caller. If several are at fault, a refusal names the first.
- The small caller won't draw over an ordinary file that it can't read, since that may be a mask.
