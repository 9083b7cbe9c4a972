# Notes

## Rules that must always hold
1. Every part's outline is one closed path, which never crosses itself, with exactly the number of teeth that I asked for.
2. I'm never given a pair in which one tooth lets go before the next takes over.
3. Spoke cutouts always leave the thickness that I chose at the hub and at the rim, even after the blade has taken its share.
4. If I drill the axles as far apart as the drawing says, the gears turn without jamming, and have the play that I asked for. If I chose a distance, they do so at just that distance, unless it prints the same as the pair's usual one, which means the usual one.
5. No gear's roots are ever undercut, even to fit a distance.
6. Templates are full size, and sawing as the drawing says leaves the right shape. Pages joined on their crosses give exactly the template of the single sheet, with no line lost or moved.
7. When I've sawn a ring out, all four marks are on the wood that I keep, and lines through opposite marks cross at its true center.
8. I'm never given a drawing for a blade over 0.6 mm without the warning.
9. An axle that misses the roots of both gears is never the reason for a rejection, whichever gear comes first. If no distance would do, those are the gears at the usual distance.
10. A template that can fit on one page is never split.
11. Nothing is printed in a margin, and every page has its ruler.
12. Two gears of a pair that differ never have the same name.
13. Any distance up to 1,000 mm that I'm told to drill two gears at, or advised to use, is accepted with the same sizes, the limit on pages aside.

## Other rules that a user would notice

### Sizes
- The first of a pair is always a plain gear.
- Tooth counts go from 3 to 10,000, modules from 0.1 to 100 mm, spokes up to 100, and other lengths up to 1,000 mm. The axle, hub, rim and spoke width are at least 0.1 mm.
- Play is measured along a gear's rolling circle, and each part of a pair is thinned by half of it.
- A template's line runs half of the blade's width out in the waste. Axle holes are drilled, so they're drawn at their true size.

### Teeth
- The pressure angle is always 20°.
- A gear under 18 teeth is shifted by the least that would clear a rack, whatever its real mate is, unless it's the one that's shifted to fit a distance.
- Gears that are shifted out sit farther apart than standard ones. A ring or a rack gives way by its gear's shift instead.
- A shift that would print as "0.00 mm" is given as "less than 0.01 mm". If it's to fit a distance, the summary and the heading have no line for it.
- A tip is shortened if it would be under a quarter of a module wide, or would dig into its mate below the involute.
- The bottom of each gap is one round curve, which starts where the mate's tips stop. So each part is cut for its own mate, and the same tooth count may differ a little between pairs.
- A contact ratio under 1.1 is accepted with a warning.

### Distances and rejections
- A distance is too far if it's beyond the usual distance plus or minus the module, with each of those two rounded to 0.01 mm as the rejection prints it. My distance isn't rounded for this.
- A pair gets one reason for its rejection. A distance that's over a module away comes first, and undercut comes after the reasons about teeth, blade and axle.
- The distance that a rejection advises is in whole hundredths of a millimeter, and is the wider of two that are as near. The limit on pages is left out of that. A distance that means the usual one gets this advice too.
- If no distance would do because the pair only works beyond 1,000 mm, as with `10:12,module=87,distance=1000`, it keeps its reason, and is told "Use a smaller module, or no distance".
- If both templates would take over 50 pages, the rejection names the one that takes more.

### The drawing
- Twins, which are two gears that are just the same, each get a template, but share their lines in the summary and their close-up. A "first" and a "second" gear each have their own, and are called that wherever one is named, with a capital at the start of a line.
- A gear with no room for cutouts is drawn solid, and the drawing says so. It warns if even the solid gear has less than the hub's thickness around its axle.
- Cutouts have round corners, with a radius of 3 mm or the blade's width, whichever is more.
- A ring's template has crosshairs in line with its four marks, which run from the circle of the roots to the finished outside edge, and never paint over a saw line. Nothing else has such marks.
- A close-up isn't a part's outline, so its red slivers may cross themselves, and it may be coarse at module 0.1.
- A rack starts and ends in the middle of a gap, so two can be butted together. Its axle distance is measured from its back edge.
- The endings that a drawing can't be saved under are refused in either letter case. Any other name is taken as it is.

### Pages
- Inside its margin, a page has a 15 mm footer with the ruler, the page's number, and the pair's place and counts. The rest is the window.
- A template is measured over the middle of its saw lines, to 0.001 mm. If it fills its pages, what would spill into a margin is left off: the outer half of a line's ink, or the tips of crosshairs that stick out past the teeth.
- A template is turned a quarter turn only if that saves pages. Its captions go under it, or if there's no room there, where they're clear of its lines, which may be on the wood.
- A pair's heading comes first. Each figure goes on the first of the pair's pages that has room for it, and split templates come after those pages.
- A split template gets every page of its grid, even one that none of its lines cross. Its captions are on the first.
- A split template is set so that the seams miss its center, if its pages have room to spare. Trim lines and crosses are painted under the template's lines.
- A seam is warned of if its trim line passes nearer to a gear's center than its axle's radius, to 0.001 mm. The warning comes right after that gear's line about its pages. A ring or a rack gets none.
- A heading's line of sizes is broken in two if it's too wide.
- A meshed view that's shrunk is never turned, and its words keep their size.
