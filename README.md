# Gear Cutting Templates

`gears` draws full-size templates for wooden involute gears, ring gears and racks, to glue on a board and cut with a scroll saw. For each pair, the SVG has:

- a template for each part, with spokes and an axle hole where they belong
- for a gear under 18 teeth, a close-up of where it would be undercut, beside the shifted tooth that you get instead
- the pair in mesh, with the distance to drill the axles at

## Running it

Build it with `stet build -o gears`. Then:

    ./gears 12:36 -o plan.svg
    ./gears 10:ring40 14:rack12 --module 5 --play 0.5 --blade 0.4 -o plan.svg
    ./gears 8:64,module=3,spokes=6 9:27,play=0.2,blade=0 > clock.svg

A pair is two tooth counts: `12:36` for two gears, `10:ring40` for a gear inside a ring, or `14:rack12` for a gear on a rack. An option applies to every pair, and a pair can have its own value after a comma. Lengths are in millimeters.

| Option | Default | Meaning |
|-|-|-|
| `--module` | 4 | Tooth size: the pitch diameter for each tooth. Teeth are 3.14 modules apart. |
| `--play` | 0.4 | How far one gear can move while the other is held. |
| `--blade` | 0.3 | The width of the blade's cut. Saw down the middle of the line. With 0, the line is the finished edge. |
| `--axle` | 6 | The diameter of the axle holes. |
| `--hub` | 8 | The wood that cutouts leave around the axle hole. |
| `--rim` | 8 | The wood behind the roots of the teeth, on rings and racks too. |
| `--spokes` | 5 | How many spokes, or 0 for solid gears. |
| `--spoke-width` | 8 | The width of each spoke. |

The drawing goes to standard output, or to the file after `-o`. A summary goes to standard error:

    12:36 (module 4 mm, play 0.4 mm, blade 0.3 mm)
      Drill the axles 97.14 mm apart.
      The ratio is 3 to 1, with 1.44 teeth in contact on average.
      The 12-tooth gear is shifted out 1.19 mm to avoid undercut.
      The 12-tooth gear is solid, as it has no room for 5 spokes.

Print at 100%, and measure the ruler at the top. The drawing is one sheet, as large as it has to be, so use your printer's poster or tile setting.

A pair is rejected if one tooth would let go before the next takes over, the blade can't turn between the teeth, a gear's tips would hit its ring's, or the axle hole would cut through the roots. Then nothing is drawn, and the exit code is 1. It's 2 for a wrong command line, and 3 if the drawing can't be written.

## What's proved, and what's only tested

**Checked on every run.** A pair is only accepted if its contact ratio is at least 1, so that the next tooth takes over in time. It's proved that no code can make a pair without that. Working the ratio out is only tested.

**Proved.**
- An accepted pair has the kinds and tooth counts that were requested, and the step that repeats a tooth gives the right number of points for that count. That an outline is one closed, uncrossed path with those teeth is only tested.
- The band that cutouts come from leaves the chosen thickness around the axle hole and under the roots. Finding the roots, and keeping the cutouts inside the band, are only tested.

**Only tested.**
- Finished outlines are put on axles at the given distance, and turned. With the requested play taken up, they always touch and never overlap, to within 0.005 mm.
- Flanks follow an unwinding string, and shifts and distances match gear handbooks.
- A rack's tip cuts into an unshifted small gear, and misses the shifted one.
- The saw line stays half a blade from the finished edge.
- The SVG is read back and measured, for its scale, tooth counts, hubs, rims, spokes and dimensions.
