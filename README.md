# Gear Cutting Templates

`gears` draws full-size templates for wooden involute gears, ring gears and racks, to glue on a board and cut with a scroll saw. The drawing is one SVG sheet, or pages for a home printer. For each pair, it has:

- a template for each part, with spokes and an axle hole where they belong
- on a ring's template, four dashed blue marks across the rim. Don't saw them. Once the middle has fallen out, join opposite marks to find the center.
- for a gear under 18 teeth, a close-up of where it would be undercut, beside the shifted tooth that you get instead
- the pair in mesh, with the distance to drill the axles at

## Running it

Build it with `stet build -o gears`. Then:

    ./gears 12:36 -o plan.svg
    ./gears 10:ring40 14:rack12 --module 5 --play 0.5 --blade 0.4 -o plan.svg
    ./gears 8:64,module=3,spokes=6 9:27,play=0.2,blade=0 > clock.svg
    ./gears 10:30 8:32 --distance 80 -o hands.svg
    ./gears 8:48 8:60 10:40 --paper a4 -o plan.html

A pair is two tooth counts: `12:36` for two gears, `10:ring40` for a gear inside a ring, or `14:rack12` for a gear on a rack. An option applies to every pair, and a pair can have its own value after a comma. Lengths are in millimeters.

| Option | Default | Meaning |
|-|-|-|
| `--module` | 4 | Tooth size: the pitch diameter for each tooth. Teeth are 3.14 modules apart. |
| `--play` | 0.4 | How far one gear can move while the other is held. |
| `--blade` | 0.3 | The width of the slot that the blade leaves, and not the blade's depth. Saw down the middle of the line. With 0, the middle of the line is the finished edge, so saw in the waste up to there. |
| `--axle` | 6 | The diameter of the axle holes. |
| `--hub` | 8 | The wood that cutouts leave around the axle hole. |
| `--rim` | 8 | The wood behind the roots of the teeth, on rings and racks too. |
| `--spokes` | 5 | How many spokes, or 0 for solid gears. |
| `--spoke-width` | 8 | The width of each spoke. |
| `--distance` | the usual one | How far apart the axles are, from 0.1 to 1,000. It's only for two gears. |

Blade packets use "width" for the depth from teeth to back, and that number gives gears that jam. So measure a test cut. If a pair's blade is over 0.6 mm, it's still drawn, but its summary and its heading end with a warning.

The drawing goes to standard output, or to the file after `-o`. It's never a PDF, so a name ending in `.pdf` is a wrong command line. A summary goes to standard error:

    12:36 (module 4 mm, play 0.4 mm, blade 0.3 mm)
      Drill the axles 97.14 mm apart.
      The ratio is 3 to 1, with 1.44 teeth in contact on average.
      The 12-tooth gear is shifted out 1.19 mm to avoid undercut.
      The 12-tooth gear is solid, as it has no room for 5 spokes.

Print at 100%, and measure the ruler at the top. Without `--paper`, the drawing is one sheet, as large as it has to be.

A pair is rejected if one tooth would let go before the next takes over, the blade can't turn between the teeth, a gear's tips would hit its ring's, the axle hole would cut through the roots, a chosen distance is too far from the usual one or would undercut a gear, or with `--paper`, a template would take over 50 pages. Then nothing is drawn, and the exit code is 1. It's 2 for a wrong command line, and 3 if the drawing can't be written. If standard output is a pipe whose reader stops early, as with `| head`, the program ends quietly with 141, like other commands.

## Choosing the axle distance

If two pairs have to share their axles, or your frame is already drilled, give `--distance 80`, or `10:30,distance=80` for one pair. The gear with more teeth, or the second if they're equal, is shifted in or out to run there, and the summary and the heading say by how much. The other gear keeps its usual shift, and the module, the tooth counts and the play stay as you gave them. Two gears with equal counts then differ, so they're called "first 60-tooth gear" and "second 60-tooth gear".

- The distance can be up to one module either side of the pair's usual one, going by the printed figures. Beyond that, use a different module.
- A distance that prints the same as the usual one means the usual one, so you get the same gears as without it.
- The distance to drill at is printed to 0.01 mm. If yours is accepted and its rounded figure wouldn't be, it's printed in full.
- Closer axles shift the gear in, and a gear under 40 teeth may be undercut before it has gone a whole module. That pair is rejected. Two gears under 18 teeth can only be moved apart.
- If a gear would be undercut or a tooth would let go, you're told the nearest distance that's accepted with your other sizes. If there's none, you get the rejection that the pair gets without a distance.
- A distance that would apply to a ring or a rack is a wrong command line. If the run has one of those, give the other pairs their own distances.

## Printing on pages

`--paper` takes `a4`, `letter`, `a3` or `tabloid`, in either letter case, for the whole run. The drawing is then one HTML document, so it can't be saved under a name ending in `.svg`. The summary says which templates are split, and how many pages there are.

1. Open the file in a browser, and print it on that paper, on one side, at 100%. Don't choose "fit to page", and leave the margins at their default or at none. Each page has its own 10 mm margin.
2. Check that the ruler in each page's footer is 100 mm long.
3. Lay out a split template's pages by the row and column in their footers. Neighbors overlap by 10 mm.
4. At each seam, trim one page on the green dashes. Lay it over its neighbor so that the halves of both green crosses meet, and tape it. Don't saw the green lines. If a seam crosses a gear's axle hole, the summary and the heading warn you, so tape that one exactly before you punch.

Each pair starts a new page. A template is always full size, and is only split if it won't fit on one page, either upright or turned a quarter turn. A meshed view that's too large is shrunk and labeled "not to scale", but its dimensions are true.

## What's proved, and what's only tested

The program's trigonometry isn't proved. So **it's only tested that the gears turn without jamming, and have the play that you asked for.** Some other rules are checked as the program runs, and some are proved outright.

Three gaps apply to all the rules below, and only tests cover them:
- Reading your sizes from the command line.
- Turning a part's measurements into its outline, and putting lines and words on the page and in the summary.
- That a good pair is accepted, and that any limit in a rejection is right.

**Checked on every run.** It's proved that nothing skips these checks. The formulas that they use, such as those for the contact ratio and for where the roots are, are only tested.
- A pair is only accepted if the next tooth takes over before the last lets go: its contact ratio is at least 1.
- A pair is only accepted if the blade fits between the teeth, the axle holes miss the roots, and a gear's tips miss its ring's.
- A pair with a chosen distance is only accepted if neither gear is shifted in so far that a 20° rack would undercut it.
- The teeth on every outline are counted, and have to be as many as its part has.
- Every cutout is measured. It has to leave at least the chosen thickness around the axle hole and under the roots, after the blade's share, and it mustn't cut the hub loose. The spokes' width, and that a gear with room gets cutouts at all, are only tested.

If one of the last two ever failed, that would be a bug, and the program would stop with exit code 101 before it wrote anything.

**Proved.**
- An accepted pair has the kinds of part, the tooth counts and the module that you asked for. A ring or a rack is given your rim.
- Two parts of a pair that differ are given different names. That each template, footer and line has its own part's name is only tested.
- Each part's flanks are set to go down as far as its mate's tips come.
- The room that's set aside for cutouts leaves your hub and rim, and at most 0.02 mm more. A cutout may not fill that room, so the wood can be thicker.
- A gear is shifted by the least that keeps a 20° rack from undercutting it, and not at all from 18 teeth up. The exception is the gear that's shifted to fit a distance, which is checked as above.
- If you choose a distance, that's the distance to drill at, before it's rounded for printing. The exception is one that's the same, to two decimals, as the distance that the pair gets without it. That the gears run there, and the limit of one module, are only tested. So is the distance to drill at when you don't choose one.
- A rejection never blames the axle if its hole is inside the roots of each of the pair's gears. If no distance would do, those are the gears at the usual distance.
- If a pair's blade is over 0.6 mm, its heading ends with the warning, on one sheet or on pages. The number in the warning, and that other pairs get none, are only tested.
- A template is given the fewest pages that hold it, upright or turned a quarter turn, with 10 mm overlaps. So it's never split if it fits on one page in one of those two ways, and it's only turned if that saves pages. Measuring the template and the room on a page is only tested.
- No template is given over 50 pages.
- If any pair is rejected, no drawing is printed or saved, and the exit code is 1. The same goes for a pair that can't be read, with 2.
- Nothing is saved under a name that ends in `.pdf`, nor pages under one that ends in `.svg`, and the exit code is 2.
- Once the command line is read, the exit code is only 0 if the drawing was written, and it's 3 if the write returns an error. A closed pipe on standard output ends the program before that, which is only tested.

**Only tested.** Tests read the SVG back, and saw the templates out by taking half a blade from each side of the line.
- The sawn parts are put on axles at their crosshairs, as far apart as the drawing says, and turned. With the requested play taken up either way, they touch and don't overlap at each position that's tried, to within 0.008 mm. So do the outlines before they're printed, to within 0.005 mm.
- Pairs with a chosen distance are sawn and turned in the same way, from a module closer to a module farther. A close-up shows the tooth that's on the template.
- A distance up to 1,000 mm that you're told to drill two gears at is accepted, and the usual one gives the usual drawing. A distance is too far just when the rejection's figures say so.
- The distance that a rejection advises is the nearest that's accepted, as found by trying every hundredth of a millimeter.
- The sawn teeth have the contact ratio that was worked out, and a pair is accepted right up to where it falls to 1.
- A ring is rejected as too small just when the corners of its gear's tips would scrape it.
- An axle is accepted right up to the sawn roots, and rejected beyond them.
- Each part's outline is one closed path that doesn't cross itself, and no sawn tooth is cut in under its flanks.
- The sawn wood has its hub, rim and spokes, its axle hole is on its center, and two racks butt together.
- A sawn ring keeps all four marks, lines through opposite ones cross at its center, and none is painted over a saw line.
- The ruler, the templates' labels and the dimensions agree with what's drawn, and a shift is never given as 0.00 mm.
- Every pair is on the page at full size, no figure covers another, and no template's line is painted over. The width of text is estimated, since the viewer chooses the font.
- A split template's pages are joined on their crosses, and show just the lines of the single sheet, to within about 0.001 mm. Trim lines and crosses are painted under those lines.
- A gear gets the warning about a seam just when a printed trim line crosses its axle hole.
- Every page has its ruler and its footer, and nothing is printed in a margin. Other figures are whole and don't cover each other, captions are clear of lines, and a shrunk view keeps its dimensions.
- Chromium prints as many sheets as the summary says, of the right paper. That test is skipped without Chromium, and no other browser is tried.
- Flanks follow an unwinding string, and shifts and distances match gear handbooks.
- A rack's tip cuts into an unshifted small gear, and misses the shifted one.

Most tests that saw and turn use gears of up to about 60 teeth, and one uses five pairs of up to 1,000. The largest pairs are only drawn, under the checks above. No test uses a real printer or saw.
