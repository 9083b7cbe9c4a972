# Notes

## Open questions about the spec
- **What is "blade width"?** It's taken as the width of the cut that the blade leaves, its kerf, and not the blade's depth from teeth to back. A template's line runs half of that width out in the waste, so sawing down the middle of the line leaves the right shape. A width of 0 draws the finished edge, for someone who saws beside the line.
- **What is "tooth size"?** It's taken as the module in millimeters: the pitch diameter divided by the tooth count.
- **What is "play"?** It's taken as how far one gear can move along its rolling circle while the other is held still.

## Rules that must always hold
1. Every outline is one closed path, which never crosses itself, with exactly the number of teeth that I asked for.
2. I'm never given a pair in which one tooth lets go before the next takes over.
3. Spoke cutouts always leave the thickness that I chose at the hub and at the rim, even after the blade has taken its share.
4. If I drill the axles as far apart as the drawing says, the gears turn without jamming, and have the play that I asked for.
5. A small gear's roots are never undercut.
6. Templates are full size, and sawing down the middle of the line leaves the right shape.
