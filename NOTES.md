# Notes

## Open questions
- What should I be told if no distance would do, but the pair is accepted without one? That only happens when its usual distance is over 1,000 mm, which can't be chosen, as for `10:12,module=87,distance=1000`. It keeps its reason, and says "Use a smaller module, or no distance".
- Should a distance to drill at ever have more than two decimals? `8:10,distance=41.166` is accepted, but 41.17 isn't, so rounding it would break rule 15. In just such cases, it's printed with all of its digits. The other choice is to reject it.

## Rules that must always hold
1. Every part's outline is one closed path, which never crosses itself, with exactly the number of teeth that I asked for.
2. I'm never given a pair in which one tooth lets go before the next takes over.
3. Spoke cutouts always leave the thickness that I chose at the hub and at the rim, even after the blade has taken its share.
4. If I drill the axles as far apart as the drawing says, the gears turn without jamming, and have the play that I asked for.
5. No gear's roots are ever undercut, even to fit a distance.
6. Templates are full size, and sawing as the drawing says leaves the right shape.
7. When I've sawn a ring out, all four marks are on the wood that I keep, and lines through opposite marks cross at its true center.
8. I'm never given a drawing for a blade over 0.6 mm without the warning.
9. An axle that misses the roots of both gears is never the reason for a rejection.
10. Pages joined on their crosses give exactly the template of the single sheet: full size, with no line lost or moved.
11. A template that can fit on one page is never split.
12. Nothing is printed in a margin, and every page has its ruler.
13. A pair that's drawn for my distance turns at just that distance, with the play that I asked for. The one exception is a distance that prints the same as the pair's usual one, which means the usual one.
14. Two gears of a pair that differ never have the same name.
15. Any distance up to 1,000 mm that I'm told to drill two gears at, or advised to use, is accepted with the same sizes, the limit on pages aside.

## Other rules that a user would notice
- Tooth size is the module in millimeters: the pitch diameter divided by the tooth count.
- Play is how far one gear moves along its rolling circle while the other is held.
- Blade width is the width of the cut, and not the blade's depth from teeth to back. There's no `--kerf`. A template's line runs half of that width out in the waste.
- When a pair's blade is over 0.6 mm, its summary and its heading end with a warning. It's still drawn, with exit code 0.
- The pressure angle is always 20°.
- A gear under 18 teeth is shifted by the least that would clear a rack, whatever its real mate is, unless it's the one that's shifted to fit a distance.
- A shift that would print as "0.00 mm" is given as "less than 0.01 mm". If it's to fit a distance, the summary and the heading have no line for it.
- Gears that are shifted out sit farther apart than standard ones. A ring or a rack gives way by its gear's shift instead.
- A distance is too far if it's beyond the usual distance plus or minus the module, with each of those two rounded to 0.01 mm as the rejection prints it. My distance isn't rounded for this.
- A pair gets one reason for its rejection. A distance that's over a module away comes first, and undercut comes after the reasons about teeth, blade and axle.
- A chosen distance that's rejected for undercut or for letting go is told the nearest that's accepted, in whole hundredths of a millimeter, and the wider of two that are as near. The limit on pages is left out of that. It goes for a distance that means the usual one, too.
- If no distance would do, the rejection is the one that the pair gets without a distance. Its figures, and the roots in rule 9, are then those of the usual gears.
- Two gears with the same count aren't twins once one is shifted to fit a distance, so each has its own lines and close-up. They're the "first" and the "second" wherever one is named, with a capital at the start of a line.
- Each part of a pair is thinned by half of the play.
- A tip is shortened if it would be under a quarter of a module wide, or would dig into its mate below the involute.
- The bottom of each gap is one round curve, which starts where the mate's tips stop. So each part is cut for its own mate, and the same tooth count may differ a little between pairs.
- A contact ratio under 1.1 is accepted with a warning.
- A gear with no room for cutouts is drawn solid, and the drawing says so. It warns if even the solid gear has less than the hub's thickness around its axle.
- Cutouts have round corners, with a radius of 3 mm or the blade's width, whichever is more.
- Axle holes are drilled, so they're drawn at their true size, with no allowance for the blade.
- An axle is rejected only if its hole would cut through a gear's roots, and the limit is the same whichever gear comes first.
- A ring's template has crosshairs, and four straight marks in line with them, from the circle of the roots to the finished outside edge. The marks don't look like lines to saw, and never paint over one. Gears, racks and the meshed view have none.
- A close-up isn't a part's outline, so its red slivers may cross themselves, and it may be coarse at module 0.1.
- A rack starts and ends in the middle of a gap, so two can be butted together. Its axle distance is measured from its back edge.
- The first of a pair is always a plain gear.
- Tooth counts go from 3 to 10,000, modules from 0.1 to 100 mm, spokes up to 100, and other lengths up to 1,000 mm. The axle, hub, rim and spoke width are at least 0.1 mm.
- With `--paper`, a page has a 10 mm margin, and inside that a 15 mm footer with the ruler, the page's number, and the pair's place and counts. The rest is the window.
- A template is measured over the middle of its saw lines, to 0.001 mm. If it fills its pages, what would spill into a margin is left off: the outer half of a line's ink, or the tips of crosshairs that stick out past the teeth.
- A template is turned a quarter turn only if that saves pages. Its captions go under it, or if there's no room there, where they're clear of its lines, which may be on the wood.
- Each pair starts a new page with its heading. Each figure goes on the first of the pair's pages that has room for it, and split templates come after those pages.
- A split template gets every page of its grid, even one that none of its lines cross. Its captions are on the first. Twins are both printed, and share one line in the summary.
- A split template is set so that the seams miss its center, if its pages have room to spare. Trim lines and crosses are green, and are painted under the template's lines.
- If a trim line passes nearer to a gear's center than its axle's radius, to 0.001 mm, the summary and the heading warn of it right after that gear's line about its pages. Twins share the warning, and a ring or a rack gets none.
- On a page, a heading's line of sizes is broken in two if it's too wide.
- A meshed view that's too large for the window is shrunk, and never turned. Its words keep their size.
- A pair is rejected if a template would take over 50 pages. If both would, the rejection names the one that takes more.
- Pages can't be saved under a name that ends in `.svg`, and nothing can under one that ends in `.pdf`, in either letter case. Any other name is taken as it is.
