// What the command prints and says with --paper.
import server/scenarios { CommandResult, read_file, run_command }
import ./html_reader
import ./main { with_tool }
import ./summary { wide_cut }

test "the summary and the headings say what's split, and how many pages to print" with scenarios {
  with_tool(() => {
    (pairs, name, title, remark) = each(
      ("12:36", "a4", "A4", "Each template fits on one page."),
      ("8:48 8:60 10:40", "a4", "A4", "The 60-tooth gear takes 2 pages, 2 across by 1 down."),
      ("8:60", "Letter", "Letter", "The 60-tooth gear takes 4 pages, 2 across by 2 down."),
      ("14:rack20", "a4", "A4", "Each template fits on one page."),
      ("14:rack40", "a4", "A4", "The 40-tooth rack takes 2 pages, 1 across by 2 down."),
      (
        "10:ring40,rim=8.5",
        "a4",
        "A4",
        "The 40-tooth ring gear takes 2 pages, 2 across by 1 down.",
      ),
      ("8:60", "A3", "A3", "Each template fits on one page."),
      ("8:64", "TABLOID", "Tabloid", "The 64-tooth gear takes 2 pages, 2 across by 1 down."),
    )
    result = run_command("{pairs} --paper {name} -o plan.html")
    expect result.exit_code == 0 and result.stdout == ""

    leaves = html_reader.leaves(read_file("plan.html") else panic("expected pages"))
    expect result.stderr.contains("\n  {remark}\n")
    expect result.stderr.ends_with(".\nPrint {leaves.size} pages on {title} paper, at 100%.\n")

    said = result.stderr.lines().filter(line => line.starts_with("  ")).map(line => "{line.trim()}")
    headings = leaves.flat_map(leaf => leaf.with_role("heading"))
    expect headings.flat_map(heading => heading.texts[2..]) == said
  })
}

test "pages are printed if they aren't saved, and the blade's warning is still last"
    with scenarios {
  with_tool(() => {
    result = run_command("9:9,blade=0.7 --paper a3")
    [leaf] = html_reader.leaves(result.stdout) else panic("expected one page")
    expect leaf.with_role("heading")[0].texts.last() == wide_cut("0.7")
    expect result.exit_code == 0
      and result.stderr.ends_with(
        "  Each template fits on one page.\n  {wide_cut("0.7")}\nPrint 1 page on A3 paper, at 100%.\n"
      )
  })
}

test "gears with equal counts that aren't twins are called first and second" with scenarios {
  with_tool(() => {
    result = run_command("60:60,distance=241 --paper a4 -o plan.html")
    expect result.exit_code == 0 and result.stdout == ""
    expect result.stderr.lines()[3..6] == [
      "  The second 60-tooth gear is shifted out 1.02 mm to fit the distance.",
      "  The first 60-tooth gear takes 2 pages, 2 across by 1 down.",
      "  The second 60-tooth gear takes 2 pages, 2 across by 1 down.",
    ]

    leaves = html_reader.leaves(read_file("plan.html") else panic("expected pages"))
    expect leaves[0].with_role("heading")[0].texts[0]
      == "First 60-tooth gear and second 60-tooth gear"
    expect leaves.flat_map(leaf => leaf.with_role("captions")).map(each => each.texts[..2]) == [
      ["First 60-tooth gear", "248.00 mm across, 6 mm axle"],
      ["Second 60-tooth gear", "250.03 mm across, 6 mm axle"],
    ]
    expect leaves[1..].map(leaf => leaf.footer.texts[0]) == [
      "First 60-tooth gear, row 1 of 1, column 1 of 2",
      "First 60-tooth gear, row 1 of 1, column 2 of 2",
      "Second 60-tooth gear, row 1 of 1, column 1 of 2",
      "Second 60-tooth gear, row 1 of 1, column 2 of 2",
    ]

    expect run_command("20:20,distance=77").stderr
      .contains("is rejected: the second 20-tooth gear would be undercut")
  })
}

test "a seam through an axle hole is told of, right after that gear's pages" with scenarios {
  with_tool(() => {
    (text, names): (Str, List<Text>) = each(
      ("8:90", ["90"]),
      ("90:60", ["90"]),
      ("90:90", ["90"]),
      ("90:90,distance=360.2", ["first 90", "second 90"]),
    )
    result = run_command("{text} --paper a4 -o plan.html")
    expect result.exit_code == 0 and result.stdout == ""
    expect result.stderr.count("a seam") == names.size

    leaves = html_reader.leaves(read_file("plan.html") else panic("expected pages"))
    heading = leaves[0].with_role("heading")[0].texts
    for name in names {
      lines: List<Text> = [
        "The {name}-tooth gear takes 4 pages, 2 across by 2 down.",
        "Careful: a seam crosses the {name}-tooth gear's axle hole, "
          + "so tape it exactly before you punch.",
      ]
      expect result.stderr.contains(lines.join("\n  "))
      expect heading.join("\n").contains(lines.join("\n"))
    }
  })
}

test "a pair that takes too many pages is rejected along with the others" with scenarios {
  with_tool(() => {
    alone = run_command("12:36 20:300,module=5 --paper a4 -o plan.html")
    too_many = "gears: 20:300,module=5 is rejected: the 300-tooth gear would take 54 pages, "
      + "and the limit is 50. Use larger paper or a smaller module\n"
    expect alone == CommandResult { exit_code: 1, stderr: too_many }
    expect read_file("plan.html") is none

    expect run_command("6:6 20:300,module=5 30:ring33 --paper a4") == CommandResult {
      exit_code: 1,
      stderr: run_command("6:6").stderr + too_many + run_command("30:ring33").stderr,
    }
  })
}
