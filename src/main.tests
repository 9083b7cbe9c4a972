// These tests run the real main on a simulated machine.
import server/scenarios { CommandResult, read_file, run_command }
import ./html_reader
import ./plane
import ./samples { drawn }
import ./svg_reader { Drawn }

pub fn with_tool(scene: fn()) { scenarios.run(main, autostart: false, scene) }

test "the summary says where to drill" with scenarios {
  with_tool(() => {
    result = run_command("20:40 12:ring48,module=3 7:8,play=0.2 18:rack10 --blade 0.5")
    expect result.exit_code == 0
    expect result.stderr == """
      20:40 (module 4 mm, play 0.4 mm, blade 0.5 mm)
        Drill the axles 120.00 mm apart.
        The ratio is 2 to 1, with 1.63 teeth in contact on average.
      12:ring48 (module 3 mm, play 0.4 mm, blade 0.5 mm)
        Drill the axle 54.00 mm from the ring's center.
        The ratio is 4 to 1, with 1.56 teeth in contact on average.
        The 12-tooth gear is shifted out 0.89 mm to avoid undercut.
        The 12-tooth gear is solid, as it has no room for 5 spokes.
        The 48-tooth ring gear has its tips shortened by 0.24 mm.
      7:8 (module 4 mm, play 0.2 mm, blade 0.5 mm)
        Drill the axles 33.40 mm apart.
        The ratio is 1.1429 to 1, with 1.03 teeth in contact on average.
        The 7-tooth gear is shifted out 2.36 mm to avoid undercut.
        The 7-tooth gear has its tips shortened by 0.72 mm.
        Careful: the 7-tooth gear is solid, with only 7.08 mm around its axle.
        The 8-tooth gear is shifted out 2.13 mm to avoid undercut.
        The 8-tooth gear has its tips shortened by 0.46 mm.
        The 8-tooth gear is solid, as it has no room for 5 spokes.
        Careful: the teeth only just hand over, so saw and drill exactly.
      18:rack10 (module 4 mm, play 0.4 mm, blade 0.5 mm)
        Drill the axle 49.25 mm from the rack's back.
        Each turn moves the rack 226.19 mm, with 1.75 teeth in contact on average.

      """
  })
}

test "a rack under a shifted gear isn't said to be shortened" with scenarios {
  with_tool(() => {
    expect not run_command("{each(11..18)}:rack8").stderr.contains("shortened")
  })
}

test "a shift that rounds to nothing is given as less than 0.01 mm" with scenarios {
  with_tool(() => {
    (module, shift) = each(("0.5", "less than 0.01 mm"), ("1", "0.01 mm"))
    result = run_command("17:40,module={module},axle=1,play=0.05,blade=0.1 -o plan.svg")
    remark = "The 17-tooth gear is shifted out {shift} to avoid undercut."
    expect result.exit_code == 0 and result.stdout == ""
    expect result.stderr.contains(remark)

    page = read_file("plan.svg") else panic("expected a drawing")
    expect svg_reader.with_role(page, "heading")[0].texts.has(remark)
    expect svg_reader.with_role(page, "undercut")[0].texts.has("Shifted out {shift}")
  })
}

test "a ring whose center is measured from has marks to find it by" with scenarios {
  with_tool(() => {
    (text, distance) = each(("10:ring40", "60.00"), ("10:ring41,rim=3", "62.00"))
    result = run_command("{text} -o plan.svg")
    expect result.exit_code == 0 and result.stdout == ""
    expect result.stderr.contains("{distance} mm from the ring's center.")

    page = read_file("plan.svg") else panic("expected a drawing")
    expect svg_reader.with_role(page, "template ring")[0].strokes("mark").size == 4
  })
}

fn wide_cut(blade: Str) -> Text {
  "Careful: {blade} mm is a wide cut. Give the width of a test cut, not the blade's depth."
}

test "a blade over 0.6 mm is drawn, and its summary and heading end with a warning" with scenarios {
  with_tool(() => {
    // The 7:8 pair has other warnings too.
    counts = each("14:rack12", "10:ring40", "20:40", "7:8,play=0.2")
    (typed, written) = each(("1", "1"), ("0.6000001", "0.6000001"), ("1.250", "1.25"))
    result = run_command("{counts} --blade {typed} -o plan.svg")
    expect result.exit_code == 0 and result.stdout == ""
    expect result.stderr.contains("blade {written} mm)")
    expect result.stderr.ends_with("\n  {wide_cut(written)}\n")

    page = read_file("plan.svg") else panic("expected a drawing")
    expect svg_reader.with_role(page, "heading")[0].texts.last() == wide_cut(written)
  })
}

test "a pair with a blade of 0.6 mm or less isn't warned, whatever the others have" with scenarios {
  with_tool(() => {
    result = run_command("12:36,blade={each("0", "0.3", "0.6")} 20:40 --blade 0.61 -o plan.svg")
    expect result.exit_code == 0 and result.stdout == ""
    expect result.stderr.count("wide cut") == 1 and result.stderr.ends_with("{wide_cut("0.61")}\n")

    page = read_file("plan.svg") else panic("expected a drawing")
    expect page.count("wide cut") == 1
    expect svg_reader.with_role(page, "heading")[1].texts.last() == wide_cut("0.61")
  })
}

test "the help says what a blade's width is, and its example gets no warning" with scenarios {
  with_tool(() => {
    help = run_command("--help").stdout
    expect help.contains("the width of the slot that the blade leaves, and not the blade's depth")

    example = help.words().first_where(word => word.contains("blade=")) else panic("no example")
    result = run_command(example.trim_suffix("."))
    expect result.exit_code == 0 and not result.stderr.contains("wide cut")
  })
}

test "every pair that won't run is rejected, with its reason" with scenarios {
  with_tool(() => {
    result = run_command("6:6 20:40 30:ring33 20:40,blade=5 20:40,play=9 8:20,axle=30")
    expect result.exit_code == 1 and result.stdout == ""
    expect result.stderr == """
      gears: 6:6 is rejected: one tooth would let go before the next takes over (contact ratio 0.91, needs 1). Use more teeth or less play
      gears: 30:ring33 is rejected: the gear's tips would hit the ring's. Give the ring more teeth
      gears: 20:40,blade=5 is rejected: the blade can't turn between the teeth. Use one under 4.11 mm, or a larger module
      gears: 20:40,play=9 is rejected: one tooth would let go before the next takes over (contact ratio 0.47, needs 1). Use more teeth or less play
      gears: 8:20,axle=30 is rejected: the axle hole would cut through the roots. Use an axle well under 24.19 mm, or a larger module

      """
  })
}

test "the limit on an axle is the same either way round" with scenarios {
  with_tool(() => {
    counts = each("36:12", "12:36")
    fits = run_command("{counts},axle=35 -o plan.svg")
    expect fits.exit_code == 0 and fits.stderr.contains("only 1.59 mm around its axle.")

    too_wide = run_command("{counts},axle=42 -o plan.svg")
    expect too_wide.exit_code == 1 and too_wide.stdout == ""
    expect too_wide.stderr.contains("well under 38.17 mm")
  })
}

test "the drawing is printed, or saved by --out" with scenarios {
  with_tool(() => {
    printed = run_command("9:14").stdout
    expect printed.starts_with("<svg ") and printed.ends_with("</svg>\n")
    expect run_command("9:14 -o plan.svg").stdout == ""
    expect read_file("plan.svg") == printed

    // A rejected pair leaves the last drawing alone.
    expect run_command("12:20 6:6 -o plan.svg").exit_code == 1
    expect read_file("plan.svg") == printed

    expect run_command("9:14 -o missing/plan.svg").exit_code == 3
  })
}

// A drawing's figures after its ruler, wherever on the page they are.
fn sections(page: Str) -> List<Drawn> {
  svg_reader.figures(page)[1..].map(figure => Drawn { ..figure, origin: plane.point(0.0, 0.0) })
}

test "each pair is drawn just as it would be alone, with its own sizes" with scenarios {
  with_tool(() => {
    pairs = ["9:14,blade=1", "12:ring30,module=3,play=0.1", "20:rack5,rim=5", "9:14"]
    together = run_command("{pairs.join(" ")} --axle 5").stdout
    expect sections(together) == pairs.flat_map(text => sections(drawn("{text},axle=5")))
  })
}

test "the drawing says all that the summary does" with scenarios {
  with_tool(() => {
    result = run_command(each("7:8,play=0.2", "12:ring48", "14:rack9"))
    said = result.stderr.lines()[1..].map(line => "{line.trim()}")
    expect said.size > 2 and svg_reader.with_role(result.stdout, "heading")[0].texts[2..] == said
  })
}

test "an option means the same as a pair's own size" with scenarios {
  with_tool(() => {
    options = "-m 5 -p 0.2 -b 1 --axle 7 --hub 12 --rim 9 --spokes 4 --spoke-width 11"
    own = "module=5,play=0.2,blade=1,axle=7,hub=12,rim=9,spokes=4,spoke-width=11"
    result = run_command("12:30 {options}")
    expect result.exit_code == 0 and result == run_command("12:30,{own}")
  })
}

test "a wrong command line exits with 2" with scenarios {
  with_tool(() => {
    expect run_command("12:36 12:2") == CommandResult {
      exit_code: 2,
      stderr: "gears: 12:2: a tooth count has to be from 3 to 10,000\n",
    }

    for line in ["", "12:36 --module 0", "12:36 --play nan", "12:36 --blade -1", "12:36,x=1"] {
      expect run_command(line).exit_code == 2
    }
  })
}

test "a size that's out of range is told its range, as an option or as a pair's own"
    with scenarios {
  with_tool(() => {
    (name, value, as_option, as_own) = each(
      ("module", "101", "from 0.1 to 100", "a number from 0.1 to 100"),
      (each("play", "blade"), "-1", "from 0 to 1,000", "a number from 0 to 1,000"),
      (
        each("axle", "hub", "rim", "spoke-width", "distance"),
        "0",
        "from 0.1 to 1,000",
        "a number from 0.1 to 1,000",
      ),
      ("spokes", "1", "0, or from 2 to 100", "0, or a count from 2 to 100"),
    )
    expect run_command("12:36 --{name} {value} -o plan.svg") == CommandResult {
      exit_code: 2,
      stderr: "gears: --{name}: has to be {as_option} (see --help)\n",
    }

    expect run_command("12:36,{name}={value} -o plan.svg") == CommandResult {
      exit_code: 2,
      stderr: "gears: 12:36,{name}={value}: expected {name}= and then {as_own}\n",
    }

    expect read_file("plan.svg") is none
  })
}

test "the summary and the headings say what's split, and how many pages to print" with scenarios {
  with_tool(() => {
    (pairs, name, title, remark) = each(
      ("12:36", "a4", "A4", "Each template fits on one page."),
      ("8:48 8:60 10:40", "a4", "A4", "The 60-tooth gear takes 2 pages, 2 across by 1 down."),
      ("8:60", "Letter", "Letter", "The 60-tooth gear takes 4 pages, 2 across by 2 down."),
      ("14:rack20", "a4", "A4", "Each template fits on one page."),
      ("14:rack40", "a4", "A4", "The 40-tooth rack takes 2 pages, 1 across by 2 down."),
      (
        "10:ring40,rim=8.5",
        "a4",
        "A4",
        "The 40-tooth ring gear takes 2 pages, 2 across by 1 down.",
      ),
      ("8:60", "A3", "A3", "Each template fits on one page."),
      ("8:64", "TABLOID", "Tabloid", "The 64-tooth gear takes 2 pages, 2 across by 1 down."),
    )
    result = run_command("{pairs} --paper {name} -o plan.html")
    expect result.exit_code == 0 and result.stdout == ""

    leaves = html_reader.leaves(read_file("plan.html") else panic("expected pages"))
    expect result.stderr.contains("\n  {remark}\n")
    expect result.stderr.ends_with(".\nPrint {leaves.size} pages on {title} paper, at 100%.\n")

    said = result.stderr.lines().filter(line => line.starts_with("  ")).map(line => "{line.trim()}")
    headings = leaves.flat_map(leaf => leaf.with_role("heading"))
    expect headings.flat_map(heading => heading.texts[2..]) == said
  })
}

test "pages are printed if they aren't saved, and the blade's warning is still last"
    with scenarios {
  with_tool(() => {
    result = run_command("9:9,blade=0.7 --paper a3")
    [leaf] = html_reader.leaves(result.stdout) else panic("expected one page")
    expect leaf.with_role("heading")[0].texts.last() == wide_cut("0.7")
    expect result.exit_code == 0
      and result.stderr.ends_with(
        "  Each template fits on one page.\n  {wide_cut("0.7")}\nPrint 1 page on A3 paper, at 100%.\n"
      )
  })
}

test "a pair that takes too many pages is rejected along with the others" with scenarios {
  with_tool(() => {
    alone = run_command("12:36 20:300,module=5 --paper a4 -o plan.html")
    too_many = "gears: 20:300,module=5 is rejected: the 300-tooth gear would take 54 pages, "
      + "and the limit is 50. Use larger paper or a smaller module\n"
    expect alone == CommandResult { exit_code: 1, stderr: too_many }
    expect read_file("plan.html") is none

    expect run_command("6:6 20:300,module=5 30:ring33 --paper a4") == CommandResult {
      exit_code: 1,
      stderr: run_command("6:6").stderr + too_many + run_command("30:ring33").stderr,
    }
  })
}

test "an unknown paper, or pages saved as .svg, is a wrong command line" with scenarios {
  with_tool(() => {
    name = each("plan.svg", "PLAN.SVG")
    as_svg = run_command("12:36 --paper a4 -o {name}")
    expect as_svg.exit_code == 2 and as_svg.stdout == "" and as_svg.stderr.contains(".svg")
    expect read_file(name) is none
    expect run_command("12:36 --paper a4 -o plan.svg.html").exit_code == 0

    unknown = run_command("12:36 --paper {each("a5", "legal", "4")}")
    expect unknown.exit_code == 2 and unknown.stdout == ""
    expect unknown.stderr.contains("a4, letter, a3 or tabloid")
  })
}

test "a name that ends in .pdf is a wrong command line, and is told the right ending"
    with scenarios {
  with_tool(() => {
    name = each("plan.pdf", "plan.PDF", "plan.svg.Pdf", ".pdf")
    (paper, ending, other) = each((" --paper a4", ".html", ".svg"), ("", ".svg", ".html"))
    result = run_command("12:36{paper} -o {name}")
    expect result.exit_code == 2 and result.stdout == "" and read_file(name) is none
    expect result.stderr.contains("ending in {ending}") and not result.stderr.contains(other)

    expect run_command("12:36{paper} -o {name}{ending}").exit_code == 0
  })
}

test "the help tells how to print and join pages" with scenarios {
  with_tool(() => {
    help = run_command("--help").stdout
    for words in ["--paper NAME", "a4, letter, a3 or tabloid", "at 100%", "match the crosses"] {
      expect help.contains(words)
    }
  })
}

test "the help tells of the distance, and its example is accepted" with scenarios {
  with_tool(() => {
    help = run_command("--help").stdout
    expect help.contains("--distance MM") and help.contains("10:30,distance=80")
    expect run_command("10:30,distance=80").exit_code == 0
  })
}

test "gears with equal counts that aren't twins are called first and second" with scenarios {
  with_tool(() => {
    result = run_command("60:60,distance=241 --paper a4 -o plan.html")
    expect result.exit_code == 0 and result.stdout == ""
    expect result.stderr.lines()[3..6] == [
      "  The second 60-tooth gear is shifted out 1.02 mm to fit the distance.",
      "  The first 60-tooth gear takes 2 pages, 2 across by 1 down.",
      "  The second 60-tooth gear takes 2 pages, 2 across by 1 down.",
    ]

    leaves = html_reader.leaves(read_file("plan.html") else panic("expected pages"))
    expect leaves[0].with_role("heading")[0].texts[0]
      == "First 60-tooth gear and second 60-tooth gear"
    expect leaves.flat_map(leaf => leaf.with_role("captions")).map(each => each.texts[..2]) == [
      ["First 60-tooth gear", "248.00 mm across, 6 mm axle"],
      ["Second 60-tooth gear", "250.03 mm across, 6 mm axle"],
    ]
    expect leaves[1..].map(leaf => leaf.footer.texts[0]) == [
      "First 60-tooth gear, row 1 of 1, column 1 of 2",
      "First 60-tooth gear, row 1 of 1, column 2 of 2",
      "Second 60-tooth gear, row 1 of 1, column 1 of 2",
      "Second 60-tooth gear, row 1 of 1, column 2 of 2",
    ]

    expect run_command("20:20,distance=77").stderr
      .contains("is rejected: the second 20-tooth gear would be undercut")
  })
}

test "a seam through an axle hole is told of, right after that gear's pages" with scenarios {
  with_tool(() => {
    (text, names): (Str, List<Text>) = each(
      ("8:90", ["90"]),
      ("90:60", ["90"]),
      ("90:90", ["90"]),
      ("90:90,distance=360.2", ["first 90", "second 90"]),
    )
    result = run_command("{text} --paper a4 -o plan.html")
    expect result.exit_code == 0 and result.stdout == ""
    expect result.stderr.count("a seam") == names.size

    leaves = html_reader.leaves(read_file("plan.html") else panic("expected pages"))
    heading = leaves[0].with_role("heading")[0].texts
    for name in names {
      lines: List<Text> = [
        "The {name}-tooth gear takes 4 pages, 2 across by 2 down.",
        "Careful: a seam crosses the {name}-tooth gear's axle hole, "
          + "so tape it exactly before you punch.",
      ]
      expect result.stderr.contains(lines.join("\n  "))
      expect heading.join("\n").contains(lines.join("\n"))
    }
  })
}
