# Gear Cutting Templates

`gears` draws full-size templates for wooden gears, ring gears and racks, which you glue on a board and cut out with a scroll saw. You give it the tooth counts of each pair. It draws involute teeth that turn smoothly together, and tells you how far apart to drill the axles.

## Your first pair

Build the program, and ask for a 12-tooth gear that drives a 36-tooth one:

    stet build -o gears
    ./gears 12:36 -o plan.svg

That saves the drawing as plan.svg, and prints this summary:

    12:36 (module 4 mm, play 0.4 mm, blade 0.3 mm)
      Drill the axles 97.14 mm apart.
      The ratio is 3 to 1, with 1.44 teeth in contact on average.
      The 12-tooth gear is shifted out 1.19 mm to avoid undercut.
      The 12-tooth gear is solid, as it has no room for 5 spokes.

Print the drawing at 100%, and check that the ruler at the top is 100 mm long. Then glue the templates on, and saw down the middle of the line. For a home printer, `./gears 12:36 --paper a4 -o plan.html` makes pages instead of one long sheet.

The drawing has a template for each part, with spokes and an axle hole where they belong. It also shows each pair in mesh, with the distance to drill at. A gear under 18 teeth would have its roots cut thin, which is called undercut, so its teeth are shifted outward, and a close-up shows the difference. A ring's template has four dashed blue marks across the rim. Don't saw them. Once the middle has fallen out, join opposite marks to find the center.

## Choosing pairs and sizes

One drawing can have several pairs:

    ./gears 10:ring40 14:rack12 --module 5 --play 0.5 --blade 0.4 -o plan.svg
    ./gears 8:64,module=3,spokes=6 9:27,play=0.2,blade=0 > clock.svg
    ./gears 10:30 8:32 --distance 80 -o hands.svg

A pair is two tooth counts: `12:36` for two gears, `10:ring40` for a gear inside a ring, or `14:rack12` for a gear on a rack. An option applies to every pair, and a pair can have its own value after a comma. Lengths are in millimeters.

| Option | Default | Meaning |
|-|-|-|
| `--module` | 4 | Tooth size: the pitch diameter for each tooth. Teeth are 3.14 modules apart. |
| `--play` | 0.4 | How far one gear can move while the other is held. |
| `--blade` | 0.3 | The width of the slot that the blade leaves, and not the blade's depth. Saw down the middle of the line. With 0, the middle of the line is the finished edge, so saw in the waste up to there. |
| `--axle` | 6 | The diameter of the axle holes. |
| `--hub` | 8 | The wood that cutouts leave around the axle hole. |
| `--rim` | 8 | The wood behind the roots of the teeth, on rings and racks too. |
| `--spokes` | 5 | How many spokes, or 0 for solid gears. |
| `--spoke-width` | 8 | The width of each spoke. |
| `--distance` | the usual one | How far apart the axles are, from 0.1 to 1,000. It's only for two gears. |

Blade packets use "width" for the depth from teeth to back, and that number gives gears that jam. So measure a test cut. If a pair's blade is over 0.6 mm, it's still drawn, but its summary and its heading end with a warning.

The drawing goes to standard output, or to the file after `-o`, and the summary goes to standard error. The drawing is never a PDF, so a name ending in `.pdf` is a wrong command line. Without `--paper`, it's one sheet, as large as it has to be.

A pair is rejected if one tooth would let go before the next takes over, the blade can't turn between the teeth, a gear's tips would hit its ring's, the axle hole would cut through the roots, a chosen distance is too far from the usual one or would undercut a gear, or with `--paper`, a template would take over 50 pages. Then nothing is drawn, and the exit code is 1. It's 2 for a wrong command line, and 3 if the drawing can't be written. If standard output is a pipe whose reader stops early, as with `| head`, the program ends quietly with 141, like other commands.

## Choosing the axle distance

If two pairs have to share their axles, or your frame is already drilled, give `--distance 80`, or `10:30,distance=80` for one pair. The gear with more teeth, or the second if they're equal, is shifted in or out to run there, and the summary and the heading say by how much. The other gear keeps its usual shift, and the module, the tooth counts and the play stay as you gave them. Two gears with equal counts then differ, so they're called "first 60-tooth gear" and "second 60-tooth gear".

- The distance can be up to one module either side of the pair's usual one, going by the printed figures. Beyond that, use a different module.
- A distance that prints the same as the usual one means the usual one, so you get the same gears as without it.
- The distance to drill at is printed to 0.01 mm. If yours is accepted and its rounded figure wouldn't be, it's printed in full.
- Closer axles shift the gear in, and a gear under 40 teeth may be undercut before it has gone a whole module. That pair is rejected. Two gears under 18 teeth can only be moved apart.
- If a gear would be undercut or a tooth would let go, you're told the nearest distance that's accepted with your other sizes. If there's none, you get the rejection that the pair gets without a distance.
- A distance that would apply to a ring or a rack is a wrong command line. If the run has one of those, give the other pairs their own distances.

## Printing on pages

`--paper` takes `a4`, `letter`, `a3` or `tabloid`, in either letter case, for the whole run. The drawing is then one HTML document, so it can't be saved under a name ending in `.svg`. The summary says which templates are split, and how many pages there are.

1. Open the file in a browser, and print it on that paper, on one side, at 100%. Don't choose "fit to page", and leave the margins at their default or at none. Each page has its own 10 mm margin.
2. Check that the ruler in each page's footer is 100 mm long.
3. Lay out a split template's pages by the row and column in their footers. Neighbors overlap by 10 mm.
4. At each seam, trim one page on the green dashes. Lay it over its neighbor so that the halves of both green crosses meet, and tape it. Don't saw the green lines. If a seam crosses a gear's axle hole, the summary and the heading warn you, so tape that one exactly before you punch.

Each pair starts a new page. A template is always full size, and is only split if it won't fit on one page, either upright or turned a quarter turn. A meshed view that's too large is shrunk and labeled "not to scale", but its dimensions are true.

## What you can rely on

**It's only tested, and not proved, that the gears turn without jamming and have the play that you asked for.** The proofs cover the program's decisions about sizes and pages. They don't cover its trigonometry, how it reads your sizes, or the lines and words that it prints. No test uses a real printer or saw.

### Proved
These hold for every input.
- An accepted pair is designed with the kinds of part, the tooth counts and the module that you asked for, and a ring or a rack with your rim. Two parts that differ are given different names.
- A gear that isn't fitted to a distance is shifted by the least that keeps a 20° rack from undercutting it, and not at all from 18 teeth up.
- If you choose a distance, the pair is designed for that distance, or for one that's the same to two decimals.
- A template of a given size gets the fewest pages that hold it, upright or turned a quarter turn, and never over 50.
- If a pair's blade is over 0.6 mm, its heading ends with the warning.
- No drawing is printed or saved if any pair is rejected or can't be read, or if the file's name has an ending that's refused. Once the command line is read, the exit code is only 0 if the drawing was written.

### Checked on every run
It's proved that nothing skips these checks.
- A pair is only accepted if the next tooth takes over before the last lets go, the blade fits between the teeth, the axle holes miss the roots, a gear's tips miss its ring's, and no gear is undercut.
- The teeth on every outline are counted. Every cutout is measured, and has to leave your hub and rim after the blade's share. If either check ever failed, that would be a bug, and the program would stop with exit code 101 before it wrote anything.

### Only tested
Tests read the drawing back, saw the templates out by taking half a blade from each side of the line, and turn them on their axles. Most use gears of up to about 60 teeth, and a few go up to 1,000. Larger ones are only drawn, under the checks above.
- At the distance that the drawing gives, whether the usual one or yours, the parts touch and don't overlap with the play taken up either way, to within 0.008 mm.
- The formulas behind the checks above agree with the sawn parts and with gear handbooks. So a good pair is accepted, and the limit or the distance that a rejection advises is right.
- Each outline is one closed path that doesn't cross itself. The sawn wood has its spokes and a centered axle hole, a ring keeps its marks, and two racks butt together.
- Templates are full size, no figure covers another, and the ruler, labels, dimensions and warnings agree with what's drawn. The width of text is estimated, since your viewer chooses the font.
- Pages joined on their crosses show just the lines of the single sheet, to within about 0.001 mm, and nothing is printed in a margin. Chromium prints the right number of sheets, and no other browser is tried.

To see every claim, run `stet prove --list-claims`. To run the tests, use `stet test --scripts`, which skips the one that prints if there's no Chromium.
