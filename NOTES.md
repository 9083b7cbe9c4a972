# Notes

## Open questions about the spec
- **What is "blade width"?** It's taken as the width of the cut that the blade leaves, its kerf, and not the blade's depth from teeth to back. A template's line runs half of that width out in the waste, so sawing down the middle of the line leaves the right shape. A width of 0 draws the finished edge, for someone who saws in the waste, up to the middle of the line. The risk is that blade packets call the depth "width": someone who types 1 for a blade that cuts 0.3 mm loses 1.5 mm of play, and the gears jam. The alternative is to have `--blade` only limit how tight a turn may be, and add a `--kerf`.
- **What is "tooth size"?** It's taken as the module in millimeters: the pitch diameter divided by the tooth count.
- **What is "play"?** It's taken as how far one gear can move along its rolling circle while the other is held still.
- **Should a ring keep a mark of its center?** Its gear's axle is measured from the ring's center, whose crosshairs fall out with the waste. The alternative is four marks on the rim, which would let the center be found again.

## Rules that must always hold
1. Every outline is one closed path, which never crosses itself, with exactly the number of teeth that I asked for.
2. I'm never given a pair in which one tooth lets go before the next takes over.
3. Spoke cutouts always leave the thickness that I chose at the hub and at the rim, even after the blade has taken its share.
4. If I drill the axles as far apart as the drawing says, the gears turn without jamming, and have the play that I asked for.
5. A small gear's roots are never undercut.
6. Templates are full size, and sawing as the drawing says leaves the right shape.

## Other rules that a user would notice
- The pressure angle is always 20°.
- A gear under 18 teeth is shifted by the least that would clear a rack, whatever its real mate is.
- Shifted gears sit farther apart than standard ones. A ring or a rack gives way by its gear's shift instead.
- Each part of a pair is thinned by half of the play.
- A tip is shortened if it would be under a quarter of a module wide, or would dig into its mate below the involute.
- The bottom of each gap is one round curve, which starts where the mate's tips stop. So each part is cut for its own mate, and the same tooth count may differ a little between pairs.
- A contact ratio under 1.1 is accepted with a warning.
- A gear with no room for cutouts is drawn solid, and the drawing says so. It warns if even the solid gear has less than the hub's thickness around its axle.
- Cutouts have round corners, with a radius of 3 mm or the blade's width, whichever is more.
- Axle holes are drilled, so they're drawn at their true size, with no allowance for the blade.
- A rack starts and ends in the middle of a gap, so two can be butted together. Its axle distance is measured from its back edge.
- The first of a pair is always a plain gear.
- Tooth counts go from 3 to 10,000, modules from 0.1 to 100 mm, spokes up to 100, and other lengths up to 1,000 mm. The axle, hub, rim and spoke width are at least 0.1 mm.
