// What the command says about each pair, in the summary and in its heading.
import server/scenarios { read_file, run_command }
import ./main { with_tool }
import ./svg_reader

test "the summary says where to drill" with scenarios {
  with_tool(() => {
    result = run_command("20:40 12:ring48,module=3 7:8,play=0.2 18:rack10 --blade 0.5")
    expect result.exit_code == 0
    expect result.stderr == """
      20:40 (module 4 mm, play 0.4 mm, blade 0.5 mm)
        Drill the axles 120.00 mm apart.
        The ratio is 2 to 1, with 1.63 teeth in contact on average.
      12:ring48 (module 3 mm, play 0.4 mm, blade 0.5 mm)
        Drill the axle 54.00 mm from the ring's center.
        The ratio is 4 to 1, with 1.56 teeth in contact on average.
        The 12-tooth gear is shifted out 0.89 mm to avoid undercut.
        The 12-tooth gear is solid, as it has no room for 5 spokes.
        The 48-tooth ring gear has its tips shortened by 0.24 mm.
      7:8 (module 4 mm, play 0.2 mm, blade 0.5 mm)
        Drill the axles 33.40 mm apart.
        The ratio is 1.1429 to 1, with 1.03 teeth in contact on average.
        The 7-tooth gear is shifted out 2.36 mm to avoid undercut.
        The 7-tooth gear has its tips shortened by 0.72 mm.
        Careful: the 7-tooth gear is solid, with only 7.08 mm around its axle.
        The 8-tooth gear is shifted out 2.13 mm to avoid undercut.
        The 8-tooth gear has its tips shortened by 0.46 mm.
        The 8-tooth gear is solid, as it has no room for 5 spokes.
        Careful: the teeth only just hand over, so saw and drill exactly.
      18:rack10 (module 4 mm, play 0.4 mm, blade 0.5 mm)
        Drill the axle 49.25 mm from the rack's back.
        Each turn moves the rack 226.19 mm, with 1.75 teeth in contact on average.

      """
  })
}

test "the drawing says all that the summary does" with scenarios {
  with_tool(() => {
    result = run_command(each("7:8,play=0.2", "12:ring48", "14:rack9"))
    said = result.stderr.lines()[1..].map(line => "{line.trim()}")
    expect said.size > 2 and svg_reader.with_role(result.stdout, "heading")[0].texts[2..] == said
  })
}

test "a rack under a shifted gear isn't said to be shortened" with scenarios {
  with_tool(() => {
    expect not run_command("{each(11..18)}:rack8").stderr.contains("shortened")
  })
}

test "a shift that rounds to nothing is given as less than 0.01 mm" with scenarios {
  with_tool(() => {
    (module, shift) = each(("0.5", "less than 0.01 mm"), ("1", "0.01 mm"))
    result = run_command("17:40,module={module},axle=1,play=0.05,blade=0.1 -o plan.svg")
    remark = "The 17-tooth gear is shifted out {shift} to avoid undercut."
    expect result.exit_code == 0 and result.stdout == ""
    expect result.stderr.contains(remark)

    page = read_file("plan.svg") else panic("expected a drawing")
    expect svg_reader.with_role(page, "heading")[0].texts.has(remark)
    expect svg_reader.with_role(page, "undercut")[0].texts.has("Shifted out {shift}")
  })
}

test "a ring whose center is measured from has marks to find it by" with scenarios {
  with_tool(() => {
    (text, distance) = each(("10:ring40", "60.00"), ("10:ring41,rim=3", "62.00"))
    result = run_command("{text} -o plan.svg")
    expect result.exit_code == 0 and result.stdout == ""
    expect result.stderr.contains("{distance} mm from the ring's center.")

    page = read_file("plan.svg") else panic("expected a drawing")
    expect svg_reader.with_role(page, "template ring")[0].strokes("mark").size == 4
  })
}

pub fn wide_cut(blade: Str) -> Text {
  "Careful: {blade} mm is a wide cut. Give the width of a test cut, not the blade's depth."
}

test "a blade over 0.6 mm is drawn, and its summary and heading end with a warning" with scenarios {
  with_tool(() => {
    // The 7:8 pair has other warnings too.
    counts = each("14:rack12", "10:ring40", "20:40", "7:8,play=0.2")
    (typed, written) = each(("1", "1"), ("0.6000001", "0.6000001"), ("1.250", "1.25"))
    result = run_command("{counts} --blade {typed} -o plan.svg")
    expect result.exit_code == 0 and result.stdout == ""
    expect result.stderr.contains("blade {written} mm)")
    expect result.stderr.ends_with("\n  {wide_cut(written)}\n")

    page = read_file("plan.svg") else panic("expected a drawing")
    expect svg_reader.with_role(page, "heading")[0].texts.last() == wide_cut(written)
  })
}

test "a pair with a blade of 0.6 mm or less isn't warned, whatever the others have" with scenarios {
  with_tool(() => {
    result = run_command("12:36,blade={each("0", "0.3", "0.6")} 20:40 --blade 0.61 -o plan.svg")
    expect result.exit_code == 0 and result.stdout == ""
    expect result.stderr.count("wide cut") == 1 and result.stderr.ends_with("{wide_cut("0.61")}\n")

    page = read_file("plan.svg") else panic("expected a drawing")
    expect page.count("wide cut") == 1
    expect svg_reader.with_role(page, "heading")[1].texts.last() == wide_cut("0.61")
  })
}
