# Reviews

## 2027-01-07, at 0d78bcc
One small bug. No drawing was found that jams, lets go or is the wrong size.

### Bug: a pair can be refused the very distance that it was told to drill at
    gears 10:12 -o plan.svg
      Drill the axles 46.42 mm apart.
    gears 10:12 --distance 46.42 -o plan.svg
      gears: 10:12 is rejected: the 12-tooth gear would be undercut at that distance. Use at least 46.43 mm, or a smaller module

The second command exits with 1, and draws nothing. It should draw the pair, and say "Drill the axles 46.42 mm apart." That's the pair's usual distance as the program gives it, and the first command drew gears for it. README.md offers `--distance` for a frame that's already drilled, and this frame was drilled as the program said.

At the default sizes, 80 pairs of two gears under 18 teeth are accepted, and 27 of them are refused their own printed distance. `8:8`, `9:12`, `10:16` and `12:15` are among them. The harm is small, since the refusal is plain, and 0.01 mm more is accepted.

### For the owner to decide
NOTES.md allows each of these.
1. **A distance that's much too close gets advice that can't help.** `20:20,distance=76` is told "one tooth would let go … Use more teeth or less play". `play=0` gets the same answer, and `20:21` is too far from its usual distance. What would help is 79.30 mm, which `distance=77` is told. README.md promises that closest distance, but NOTES.md puts the reasons about teeth first. Should the closest distance come first?
2. **Much of the ticket's "one module either side" is refused for undercut.** `20:20,distance=79` is only 1 mm closer than usual, and is rejected. This is the open question in NOTES.md.
3. **A rejection's own figures can say that the distance is allowed.** `12:36,distance=93.14` is told "the axles are usually 97.14 mm apart, and can only be moved 4.00 mm". Should the limit be measured from the printed figure?
4. **A seam can run through the axle hole.** With `8:90 --paper a4`, the pages have little room to spare, so a trim line passes within a millimeter of the crosshairs' center. Any slip in trimming or taping is then right where the punch goes, and the summary doesn't say so. Should it warn?

### What was tried
- 8,000 random gear, ring and rack pairs, with and without a distance. The 4,186 that were accepted were read back from the SVG by a separate checker, and turned with the play taken up each way. They touched and didn't overlap, to 0.012 mm. Saw lines were half a blade from the finished edge (not measured for racks), and none crossed itself.
- The same for the two smallest accepted rings around gears of 3 to 60 teeth, at three plays. Ten gears were also turned with a mate that they weren't cut for, and none jammed.
- 60,000 random commands, on a sheet or on pages, with modules from 0.1 to 30. None panicked or took over 3 s. The largest pairs took under 2 s, and 500 pairs on 2,000 pages took 2.4 s.
- 3,000 random pairs on the four papers. Every point of the sheet's outlines was in a page's window, no other figure was cut off, and no caption lay on an outline. Chromium printed one plan on A4 at true scale. Sheets and pages were also looked at.
- Odd numbers and pairs, and repeated options. Saving through a link, to a folder, from four runs at once, and with a write that fails partway, which kept the old file. A full or closed standard output.

No real printer or saw was used, and no browser but Chromium.
