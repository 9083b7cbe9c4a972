# Reviews

## 2027-01-07, at 0d78bcc
One small bug. No drawing was found that jams, lets go or is the wrong size.

### Bug: a pair can be refused the very distance that it was told to drill at
    gears 10:12 -o plan.svg
      Drill the axles 46.42 mm apart.
    gears 10:12 --distance 46.42 -o plan.svg
      gears: 10:12 is rejected: the 12-tooth gear would be undercut at that distance. Use at least 46.43 mm, or a smaller module

The second command exits with 1, and draws nothing. It should draw the pair, and say "Drill the axles 46.42 mm apart." That's the pair's usual distance as the program gives it, and the first command drew gears for it. README.md offers `--distance` for a frame that's already drilled, and this frame was drilled as the program said.

At the default sizes, 80 pairs of two gears under 18 teeth are accepted, and 27 of them are refused their own printed distance. `8:8`, `9:12`, `10:16` and `12:15` are among them. The harm is small, since the refusal is plain, and 0.01 mm more is accepted.

### For the owner to decide
NOTES.md allows each of these.
1. **A distance that's much too close gets advice that can't help.** `20:20,distance=76` is told "one tooth would let go … Use more teeth or less play". `play=0` gets the same answer, and `20:21` is too far from its usual distance. What would help is 79.30 mm, which `distance=77` is told. README.md promises that closest distance, but NOTES.md puts the reasons about teeth first. Should the closest distance come first?
2. **Much of the ticket's "one module either side" is refused for undercut.** `20:20,distance=79` is only 1 mm closer than usual, and is rejected. This is the open question in NOTES.md.
3. **A rejection's own figures can say that the distance is allowed.** `12:36,distance=93.14` is told "the axles are usually 97.14 mm apart, and can only be moved 4.00 mm". Should the limit be measured from the printed figure?
4. **A seam can run through the axle hole.** With `8:90 --paper a4`, the pages have little room to spare, so a trim line passes within a millimeter of the crosshairs' center. Any slip in trimming or taping is then right where the punch goes, and the summary doesn't say so. Should it warn?

### What was tried
- 8,000 random gear, ring and rack pairs, with and without a distance. The 4,186 that were accepted were read back from the SVG by a separate checker, and turned with the play taken up each way. They touched and didn't overlap, to 0.012 mm. Saw lines were half a blade from the finished edge (not measured for racks), and none crossed itself.
- The same for the two smallest accepted rings around gears of 3 to 60 teeth, at three plays. Ten gears were also turned with a mate that they weren't cut for, and none jammed.
- 60,000 random commands, on a sheet or on pages, with modules from 0.1 to 30. None panicked or took over 3 s. The largest pairs took under 2 s, and 500 pairs on 2,000 pages took 2.4 s.
- 3,000 random pairs on the four papers. Every point of the sheet's outlines was in a page's window, no other figure was cut off, and no caption lay on an outline. Chromium printed one plan on A4 at true scale. Sheets and pages were also looked at.
- Odd numbers and pairs, and repeated options. Saving through a link, to a folder, from four runs at once, and with a write that fails partway, which kept the old file. A full or closed standard output.

No real printer or saw was used, and no browser but Chromium.

## 2027-01-07, second review, at 7eef315
One more small bug, also in a rejection. No drawing was found to be wrong. The program hasn't changed since the review above, so its bug and its questions are still open.

### Bug: the distance that a rejection says to use is itself rejected
    gears 5:20 --distance 50 -o plan.svg
      gears: 5:20 is rejected: the 20-tooth gear would be undercut at that distance. Use at least 51.91 mm, or a smaller module
    gears 5:20 --distance 51.91 -o plan.svg
      gears: 5:20 is rejected: one tooth would let go before the next takes over (contact ratio 0.99, needs 1). Use more teeth or less play

The first command should say 52.14 mm. NOTES.md promises "the least distance that would do", and every distance from 51.91 to 52.13 is rejected, while those from 52.14 to 56.44 are drawn. The second message doesn't say that a little more distance would work.

At the default sizes, among pairs of up to 40 teeth, it hits `5:18` to `5:24`. For `5:24`, the advice is 0.45 mm short. `6:7`, `6:8`, `7:7` and `5:17` are also told a distance that's then refused, though they're rejected at their usual distance too. The harm is small, unless the frame is drilled on that advice before the command is run again.

### For the owner to decide
1. **Two different gears can have the same name.** In `60:60,distance=241 --paper a4`, only the second gear is shifted, but the heading and both templates just say "60-tooth gear". Pages 3 and 5 have the same name, row and column in their footers, and crosses in the same places, so either joins page 2. The wrong one gives a gear whose halves differ by 1 mm in radius. Sawing both gears from the second template, as one could with twins, gives a pair that jams. Only the page numbers and the "mm across" captions tell them apart. Should they be called first and second?
2. **A distance that's too wide gets advice that leaves the distance out.** `8:10` is drawn at its usual 39.03 mm. `8:10,distance=42` is within a module of that, but is told "Use more teeth or less play", and so is `play=0`. This is the far side of question 1 in the review above. Should it give the widest distance that works?
3. **`--paper a4 -o plan.pdf` saves HTML under that name,** with exit code 0 and no warning. Only `.svg` is refused. Should `.pdf` be too?

### What was tried
- 30,000 random pairs. Where a rejection gave a limit for the distance, blade or axle, the command was run again within it. No message or drawing had a negative length or a NaN.
- The ticket's "as before": about 9,000 pairs without a distance, on a sheet and on pages, against a build of 2d8abf1. The drawings, summaries and exit codes were identical.
- About 6,000 accepted pairs with odd hubs, rims, spokes, axles and blades, measured from the SVG. Hubs, rims and spokes were never too thin, the captions' sizes were true, and racks' saw lines were half a blade from the finished edge.
- 574 pairs of up to 600 teeth, with no play and a distance up to a module either way, turned by a separate checker. None overlapped by over 0.001 mm, and all did when moved 0.03 mm closer.
- About 700 combinations of a gear cut for one mate and turned with another, as an idler would be, without a distance. The worst overlap was 0.006 mm, in just one of them.
- 800 pairs on 4,265 pages, with the text measured by Chromium in Liberation Sans. No words were cut off, in a margin or over other words. Chromium's PDFs were at true scale on all four papers.
- Decimal commas, bytes that aren't UTF-8, `-o` with `-`, an empty name, a device or a missing folder, and a full or closed standard error.

No real printer or saw was used, and no browser but Chromium.
