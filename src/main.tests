// These tests run the real main on a simulated machine. So do summary.tests and paging.tests, and
// some of distance.tests and advice.tests.
import server/scenarios { CommandResult, read_file, run_command }
import ./plane
import ./samples { drawn }
import ./svg_reader { Drawn }

pub fn with_tool(scene: fn()) { scenarios.run(main, autostart: false, scene) }

// Reading the command line.

test "an option means the same as a pair's own size" with scenarios {
  with_tool(() => {
    options = "-m 5 -p 0.2 -b 1 --axle 7 --hub 12 --rim 9 --spokes 4 --spoke-width 11"
    own = "module=5,play=0.2,blade=1,axle=7,hub=12,rim=9,spokes=4,spoke-width=11"
    result = run_command("12:30 {options}")
    expect result.exit_code == 0 and result == run_command("12:30,{own}")
  })
}

test "a wrong command line exits with 2" with scenarios {
  with_tool(() => {
    expect run_command("12:36 12:2") == CommandResult {
      exit_code: 2,
      stderr: "gears: 12:2: a tooth count has to be from 3 to 10,000\n",
    }

    for line in ["", "12:36 --module 0", "12:36 --play nan", "12:36 --blade -1", "12:36,x=1"] {
      expect run_command(line).exit_code == 2
    }
  })
}

test "a size that's out of range is told its range, as an option or as a pair's own"
    with scenarios {
  with_tool(() => {
    (name, value, as_option, as_own) = each(
      ("module", "101", "from 0.1 to 100", "a number from 0.1 to 100"),
      (each("play", "blade"), "-1", "from 0 to 1,000", "a number from 0 to 1,000"),
      (
        each("axle", "hub", "rim", "spoke-width", "distance"),
        "0",
        "from 0.1 to 1,000",
        "a number from 0.1 to 1,000",
      ),
      ("spokes", "1", "0, or from 2 to 100", "0, or a count from 2 to 100"),
    )
    expect run_command("12:36 --{name} {value} -o plan.svg") == CommandResult {
      exit_code: 2,
      stderr: "gears: --{name}: has to be {as_option} (see --help)\n",
    }

    expect run_command("12:36,{name}={value} -o plan.svg") == CommandResult {
      exit_code: 2,
      stderr: "gears: 12:36,{name}={value}: expected {name}= and then {as_own}\n",
    }

    expect read_file("plan.svg") is none
  })
}

test "an unknown paper, or pages saved as .svg, is a wrong command line" with scenarios {
  with_tool(() => {
    name = each("plan.svg", "PLAN.SVG")
    as_svg = run_command("12:36 --paper a4 -o {name}")
    expect as_svg.exit_code == 2 and as_svg.stdout == "" and as_svg.stderr.contains(".svg")
    expect read_file(name) is none
    expect run_command("12:36 --paper a4 -o plan.svg.html").exit_code == 0

    unknown = run_command("12:36 --paper {each("a5", "legal", "4")}")
    expect unknown.exit_code == 2 and unknown.stdout == ""
    expect unknown.stderr.contains("a4, letter, a3 or tabloid")
  })
}

test "a name that ends in .pdf is a wrong command line, and is told the right ending"
    with scenarios {
  with_tool(() => {
    name = each("plan.pdf", "plan.PDF", "plan.svg.Pdf", ".pdf")
    (paper, ending, other) = each((" --paper a4", ".html", ".svg"), ("", ".svg", ".html"))
    result = run_command("12:36{paper} -o {name}")
    expect result.exit_code == 2 and result.stdout == "" and read_file(name) is none
    expect result.stderr.contains("ending in {ending}") and not result.stderr.contains(other)

    expect run_command("12:36{paper} -o {name}{ending}").exit_code == 0
  })
}

// The help.

test "the help says what a blade's width is, and its example gets no warning" with scenarios {
  with_tool(() => {
    help = run_command("--help").stdout
    expect help.contains("the width of the slot that the blade leaves, and not the blade's depth")

    example = help.words().first_where(word => word.contains("blade=")) else panic("no example")
    result = run_command(example.trim_suffix("."))
    expect result.exit_code == 0 and not result.stderr.contains("wide cut")
  })
}

test "the help tells how to print and join pages" with scenarios {
  with_tool(() => {
    help = run_command("--help").stdout
    for words in ["--paper NAME", "a4, letter, a3 or tabloid", "at 100%", "match the crosses"] {
      expect help.contains(words)
    }
  })
}

test "the help tells of the distance, and its example is accepted" with scenarios {
  with_tool(() => {
    help = run_command("--help").stdout
    expect help.contains("--distance MM") and help.contains("10:30,distance=80")
    expect run_command("10:30,distance=80").exit_code == 0
  })
}

// Rejections.

test "every pair that won't run is rejected, with its reason" with scenarios {
  with_tool(() => {
    result = run_command("6:6 20:40 30:ring33 20:40,blade=5 20:40,play=9 8:20,axle=30")
    expect result.exit_code == 1 and result.stdout == ""
    expect result.stderr == """
      gears: 6:6 is rejected: one tooth would let go before the next takes over (contact ratio 0.91, needs 1). Use more teeth or less play
      gears: 30:ring33 is rejected: the gear's tips would hit the ring's. Give the ring more teeth
      gears: 20:40,blade=5 is rejected: the blade can't turn between the teeth. Use one under 4.11 mm, or a larger module
      gears: 20:40,play=9 is rejected: one tooth would let go before the next takes over (contact ratio 0.47, needs 1). Use more teeth or less play
      gears: 8:20,axle=30 is rejected: the axle hole would cut through the roots. Use an axle well under 24.19 mm, or a larger module

      """
  })
}

test "the limit on an axle is the same either way round" with scenarios {
  with_tool(() => {
    counts = each("36:12", "12:36")
    fits = run_command("{counts},axle=35 -o plan.svg")
    expect fits.exit_code == 0 and fits.stderr.contains("only 1.59 mm around its axle.")

    too_wide = run_command("{counts},axle=42 -o plan.svg")
    expect too_wide.exit_code == 1 and too_wide.stdout == ""
    expect too_wide.stderr.contains("well under 38.17 mm")
  })
}

// The drawing.

test "the drawing is printed, or saved by --out" with scenarios {
  with_tool(() => {
    printed = run_command("9:14").stdout
    expect printed.starts_with("<svg ") and printed.ends_with("</svg>\n")
    expect run_command("9:14 -o plan.svg").stdout == ""
    expect read_file("plan.svg") == printed

    // A rejected pair leaves the last drawing alone.
    expect run_command("12:20 6:6 -o plan.svg").exit_code == 1
    expect read_file("plan.svg") == printed

    expect run_command("9:14 -o missing/plan.svg").exit_code == 3
  })
}

// A drawing's figures after its ruler, wherever on the page they are.
fn sections(page: Str) -> List<Drawn> {
  svg_reader.figures(page)[1..].map(figure => Drawn { ..figure, origin: plane.point(0.0, 0.0) })
}

test "each pair is drawn just as it would be alone, with its own sizes" with scenarios {
  with_tool(() => {
    pairs = ["9:14,blade=1", "12:ring30,module=3,play=0.1", "20:rack5,rim=5", "9:14"]
    together = run_command("{pairs.join(" ")} --axle 5").stdout
    expect sections(together) == pairs.flat_map(text => sections(drawn("{text},axle=5")))
  })
}
