// Which distances are accepted, and how they're printed. What a rejected one is told to use instead
// is in advice.tests, and turning the gears at one is in rolling.tests.
import server/scenarios { CommandResult, read_file, run_command }
import ./form { Teeth }
import ./html_reader
import ./main { with_tool }
import ./request { Sizes }
import ./samples { ask, designed, is_accepted, refusal, requested }
import ./svg_reader
import ./words

type SomeTeeth = Int where 5 <= it <= 45
type Thousandths = Int where 100 <= it <= 6000
type Percent = Int where 0 <= it <= 30

// Two gears, whose module may have more digits than a distance is printed with.
data Gears { teeth: SomeTeeth, mate_teeth: SomeTeeth, module: Thousandths, play: Percent }

fn Gears.text(self) -> Text {
  module = F64(@module) / 1000.0
  "{@teeth}:{@mate_teeth},module={module},play={module * F64(@play) / 100.0},blade=0,axle=0.1"
}

fn told_to_drill_at(text: Str) -> F64 { svg_reader.numbers_in(words.drilling(designed(text)))[0] }

// Fitting a pair to a distance.

test "a distance gives the shift that the handbooks space it by" {
  // The same pair, whose shifts add up to 0.96 modules.
  pair = ask(12, :gear, 24, Sizes { module: 3.0, distance: 56.4999 })
  expect (pair.gear.form.shift + pair.mate.form.shift).is_near(0.96 * 3.0, 0.0002)
}

test "the gear with more teeth, or else the second, is shifted to fit a distance" {
  (teeth, mate_teeth, is_first): (Teeth, Teeth, Bool) =
    each((12, 36, false), (36, 12, true), (15, 14, true), (12, 12, false), (24, 24, false))
  usual = ask(teeth, :gear, mate_teeth)
  distance = usual.distance() + 1.0
  pair = ask(teeth, :gear, mate_teeth, Sizes { distance })
  expect pair.distance().is_near(distance, 1e-9)
  expect (pair.gear.form.shift != usual.gear.form.shift) == is_first
  expect (pair.mate.form.shift != usual.mate.form.shift) != is_first
}

test "the summary, the heading and the meshed view give a chosen distance" with scenarios {
  with_tool(() => {
    (pairs, distance, shifted) = each(
      ("10:30 8:32 --distance 80", 80.0, "32-tooth gear is shifted in 2.13 mm"),
      ("12:36,distance=100", 100.0, "36-tooth gear is shifted out 3.36 mm"),
      ("36:12,distance=96 --distance 100", 96.0, "36-tooth gear is shifted in 1.19 mm"),
      ("24:24,distance=97", 97.0, "second 24-tooth gear is shifted out 1.04 mm"),
      ("20:40,distance=124", 124.0, "40-tooth gear is shifted out 4.45 mm"),
    )
    result = run_command("{pairs} -o plan.svg")
    drilling = "Drill the axles {distance.to_fixed(2)} mm apart."
    remark = "The {shifted} to fit the distance."
    expect result.exit_code == 0 and result.stdout == ""
    expect result.stderr.count(drilling) == pairs.count(":") and result.stderr.contains(remark)

    page = read_file("plan.svg") else panic("expected a drawing")
    headings = svg_reader.with_role(page, "heading")
    expect headings.all(heading => heading.texts.has(drilling))
    expect headings[headings.size - 1].texts.has(remark)
    for view in svg_reader.with_role(page, "meshed") {
      [one, other] = view.circles.filter(each => each.role == "drill") else panic("expected axles")
      expect (one.center() - other.center()).length() == distance
      expect view.texts[0] == "{distance.to_fixed(2)} mm" and view.texts.has(drilling)
    }
  })
}

test "a distance works the same on pages" with scenarios {
  with_tool(() => {
    result = run_command("8:60,distance=136 --paper a4 -o plan.html")
    expect result.exit_code == 0 and result.stdout == ""

    leaves = html_reader.leaves(read_file("plan.html") else panic("expected pages"))
    said = leaves[0].with_role("heading")[0].texts
    for line in [
      "Drill the axles 136.00 mm apart.",
      "The 60-tooth gear is shifted in 2.13 mm to fit the distance.",
    ] {
      expect result.stderr.contains(line) and said.has(line)
    }

    expect leaves.flat_map(leaf => leaf.with_role("undercut")).size == 1
    expect leaves.flat_map(leaf => leaf.with_role("meshed"))[0].texts[0] == "136.00 mm"
  })
}

// A distance that means the usual one.

test "the usual distance gives the usual parts, so twins stay twins" {
  (teeth, mate_teeth): (Teeth, Teeth) = each((24, 24), (12, 12), (36, 12))
  sizes = Sizes { module: each(0.7, 4.0), play: 0.1 }
  usual = ask(teeth, :gear, mate_teeth, sizes)
  pair = ask(teeth, :gear, mate_teeth, Sizes { ..sizes, distance: usual.distance().round_to(10) })
  expect pair.distinct_parts() == usual.distinct_parts()
}

test "twins stay twins at a usual distance that ends in half a hundredth" {
  thousandths = 105 + 10 * each(0..100)
  sizes = Sizes { module: F64(thousandths) / 1000.0, play: 0.0, blade: 0.0, axle: 0.1 }
  at_usual = Sizes { ..sizes, distance: F64(21 * thousandths) / 1000.0 }
  expect ask(21, :gear, 21, at_usual) == ask(21, :gear, 21, sizes)
}

test "a distance that prints as the usual one gives the usual drawing and summary" with scenarios {
  with_tool(() => {
    (counts, distance, said) = each(
      ("10:12", "46.42", "The 12-tooth gear is shifted out 1.19 mm to avoid undercut."),
      ("12:36", "97.144", "Drill the axles 97.14 mm apart."),
      ("24:24", "95.996", "Drill the axles 96.00 mm apart."),
    )
    paper = each("", " --paper a4")
    result = run_command("{counts} --distance {distance}{paper}")
    expect result.exit_code == 0 and result.stderr.contains(said)
    expect result == run_command("{counts}{paper}")
  })
}

// The limit of one module.

test "a distance may be just one module from the usual one, however the numbers round" {
  tenths = each(1..=99)
  side = each(-1, 1)
  sizes = Sizes { module: F64(tenths) / 10.0, play: 0.0, blade: 0.0, axle: 0.1 }
  limit = F64((50 + side) * tenths) / 10.0
  expect ask(40, :gear, 60, Sizes { ..sizes, distance: limit }) succeeds
  expect ask(40, :gear, 60, Sizes { ..sizes, distance: limit + F64(side) * 1e-6 }) fails :too_far(
    _, _,
  )
}

// The limit is measured from where the shifted gears usually sit, which is 145.16 mm.
expect ask(12, :gear, 60, Sizes { distance: each(141.2, 149.1) }) succeeds
expect ask(12, :gear, 60, Sizes { distance: each(0.1, 141.1, 149.2, 1000.0) }) fails :too_far(_, _)

test "a gear of 40 teeth can be moved in a whole module, whatever its mate" {
  counts = "{each(6..=40)}:40"
  expect designed("{counts},distance={(designed(counts).distance() - 4.0).round_to(2)}") succeeds
}

test "a distance that's over a module away is rejected along with the others" with scenarios {
  with_tool(() => {
    too_far = "gears: 12:36,distance=102 is rejected: the axles are usually 97.14 mm apart, "
      + "and can only be moved 4.00 mm. Use a different module\n"
    alone = run_command("12:36,distance=102 -o plan.svg")
    expect alone == CommandResult { exit_code: 1, stderr: too_far }
    expect read_file("plan.svg") is none

    expect run_command("6:6 12:36,distance=102 20:40 30:ring33") == CommandResult {
      exit_code: 1,
      stderr: run_command("6:6").stderr + too_far + run_command("30:ring33").stderr,
    }
  })
}

test "a distance is too far just when the rejection's own figures say so" with scenarios {
  with_tool(() => {
    (limit, beyond) = each(("93.14", "93.139"), ("101.14", "101.141"))
    result = run_command("12:36,distance={limit} -o plan.svg")
    drilling = "Drill the axles {limit} mm apart."
    expect result.exit_code == 0 and result.stdout == "" and result.stderr.contains(drilling)
    expect read_file("plan.svg") is some(page) and page.contains(drilling)

    expect run_command("12:36,distance={beyond}").stderr
      .contains("are usually 97.14 mm apart, and can only be moved 4.00 mm")
  })
}

fn expect_limits_as_printed(text: Str) {
  too_far = refusal("{text},distance=1000") else panic("expected a rejection")
  [usual, most] = svg_reader.numbers_in(too_far) else panic("expected two figures")
  if is_accepted(requested(text)) { expect told_to_drill_at(text) == usual }
  for side in [-1.0, 1.0] {
    limit = (usual + side * most).round_to(2)
    at_limit = refusal("{text},distance={limit}")
    expect at_limit != too_far and at_limit?.contains("NaN") != true
    expect refusal("{text},distance={limit + side * 1e-6}") == too_far
  }
}

test "any distance is too far just when the rejection's figures say so" (gears: Gears) {
  expect_limits_as_printed(gears.text())
}

test "the limits are as printed where a figure is a tie, or its rounding is much of a module" {
  counts = each("17:17", "17:18", "20:21", "20:41", "33:30")
  module = each(0.1, 0.1055, 0.115, 0.125, 0.35, 0.505, 1.01, 2.675)
  expect_limits_as_printed("{counts},module={module},play=0,blade=0,axle=0.1")
}

// The other reasons to refuse a distance.

expect ask(8, :gear, 9, Sizes { distance: 41.0 }) fails :lets_go(_)
expect ask(20, :gear, 40, Sizes { distance: 122.0, blade: 5.0 }) fails :blade_too_wide(_)
expect ask(20, :gear, 40, Sizes { distance: 122.0, axle: 75.0 }) fails :axle_too_wide(_)

test "a distance for a ring or a rack, or out of range, is a wrong command line" with scenarios {
  with_tool(() => {
    expect run_command("12:36 10:ring40 --distance 96 -o plan.svg") == CommandResult {
      exit_code: 2,
      stderr: "gears: 10:ring40: a distance is only for two gears, and not for a ring gear\n",
    }

    expect read_file("plan.svg") is none

    for line in ["14:rack12,distance=40", "12:36 --distance 0.09", "12:36 --distance 1000.1"] {
      result = run_command(line)
      expect result.exit_code == 2 and result.stdout == "" and result.stderr.contains("distance")
    }

    expect run_command("12:36,distance=96 10:ring40").exit_code == 0
  })
}

// The distance to drill at.

test "a distance to drill at isn't rounded to one that would be rejected" with scenarios {
  with_tool(() => {
    expect run_command("8:10,distance=41.17").exit_code == 1
    (distance, said) = each(("41.166", "41.166"), ("41.164", "41.16"))
    result = run_command("8:10,distance={distance}")
    drilling = "Drill the axles {said} mm apart."
    expect result.exit_code == 0 and result.stderr.contains(drilling)
    expect svg_reader.with_role(result.stdout, "heading")[0].texts.has(drilling)

    view = svg_reader.with_role(result.stdout, "meshed")[0]
    expect view.texts[0] == "{said} mm" and view.texts.has(drilling)
  })
}

test "any distance that two gears are told to be drilled at is accepted" (gears: Gears) {
  text = gears.text()
  if not is_accepted(requested(text)) { return }
  usual = told_to_drill_at(text)
  expect designed("{text},distance={usual}") == designed(text)

  // Rounding matters most at the very ends of the distances that are accepted.
  for beyond in [0.1, 1000.0] {
    end = form.last_where(usual, beyond, trial => is_accepted(requested("{text},distance={trial}")))
    told = told_to_drill_at("{text},distance={end}")
    expect told.is_near(end, 0.0051) and is_accepted(requested("{text},distance={told}"))
  }
}

// Which way these go depends on the order in which the lengths are added up.
test "a distance that ends in half a hundredth is printed as it always has been" {
  (text, distance) = each(
    ("24:27,module=2.67", "68.09"),
    ("42:19,module=0.27,play=0,blade=0,axle=1", "8.23"),
    ("35:8,module=2.8,distance=62.065", "62.07"),
    ("26:35,module=4.9,distance=149.435", "149.43"),
  )
  expect words.drilling(designed(text)) == "Drill the axles {distance} mm apart."
}
