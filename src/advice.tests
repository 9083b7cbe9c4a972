import server/scenarios { read_file, run_command }
import ./main { with_tool }
import ./samples { designed, is_accepted, refusal, requested }

expect refusal("20:40,play=1000")
  == "that much play leaves no tooth. Use less play or a larger module"

test "the blade and the axle that a rejection suggests are accepted" {
  counts = each("7:9", "30:8", "7:ring13", "6:rack3")
  size = each("blade", "axle")
  said = refusal("{counts},{size}=1000") else panic("a size of 1,000 mm was accepted")
  (_, some(rest)) = said.cut_text("under ") else panic("expected a limit")
  limit = rest.cut(' ').0.to_float() else panic("expected a number")
  expect designed("{counts},{size}={limit}") succeeds
  expect designed("{counts},{size}={limit + 0.01}") fails _
}

test "the distance that a rejection for undercut suggests is the least that's accepted" {
  (counts, distance, name, least) =
    each(("20:20", 78, "second 20", 79.3), ("16:12", 57, "16", 57.34), ("14:12", 53, "14", 53.72))
  expect refusal("{counts},distance={distance}")
    == "the {name}-tooth gear would be undercut at that distance. "
      + "Use a distance of at least {least.to_fixed(2)} mm, or a smaller module"
  expect designed("{counts},distance={least}") succeeds
  expect designed("{counts},distance={least - 0.01}") fails :undercut(_)
}

test "a rejected distance keeps its reason, and is told the nearest that's accepted"
    with scenarios {
  with_tool(() => {
    undercut = "gear would be undercut at that distance"
    (text, reason, advice) = each(
      ("5:20 --distance 50", "the 20-tooth {undercut}", "least 52.14 mm, or a smaller"),
      ("14:12,distance=53", "the 14-tooth {undercut}", "least 53.72 mm, or a smaller"),
      ("20:20,distance=76", ", needs 1)", "least 79.30 mm, or a smaller"),
      (
        "5:40,play=1.2,blade=1.5,distance=91.275",
        "(contact ratio 0.98, needs 1)",
        "least 92.54 mm, or a smaller",
      ),
      ("8:10,distance=42", "(contact ratio 0.95, needs 1)", "most 41.16 mm, or a larger"),
    )
    result = run_command("{text} -o plan.svg")
    expect result.exit_code == 1 and result.stdout == "" and read_file("plan.svg") is none
    expect result.stderr.ends_with("{reason}. Use a distance of at {advice} module\n")
  })
}

test "if no distance would do, the rejection is the one without a distance" with scenarios {
  with_tool(() => {
    (text, distance, reason) = each(
      ("7:7", 31, "(contact ratio 0.99, needs 1). Use more teeth or less play"),
      ("8:10,blade=5", 42, "the blade can't turn between the teeth"),
    )
    result = run_command("{text} --distance {distance} -o plan.svg")
    expect result.exit_code == 1 and result.stderr.contains(reason)
    expect result == run_command("{text} -o plan.svg") and read_file("plan.svg") is none
  })
}

test "a distance over 1,000 mm is never advised, as it can't be given" with scenarios {
  with_tool(() => {
    expect run_command("10:12,module=87").stderr.contains("Drill the axles 1009.72 mm apart.")
    result = run_command("10:12,module=87,distance=1000")
    expect result.exit_code == 1
    expect result.stderr.ends_with(
      "the 12-tooth gear would be undercut at that distance. Use a smaller module, or no distance\n"
    )
  })
}

// Tries each hundredth of a millimeter up to two modules from a distance, which is in thousandths.
fn nearest_by_trial(text: Str, distance: Int) -> F64? {
  module = requested(text).sizes.module
  span = (module * 200.0 + 3.0).ceil().to_int() else panic("a module is finite")
  var accepted = List<Int>()
  for trial in distance / 10 - span..=distance / 10 + span {
    if is_accepted(requested("{text},distance={(F64(trial) / 100.0).to_fixed(2)}")) {
      accepted.push(trial)
    }
  }

  F64(try accepted.min_by(trial => ((trial * 10 - distance).abs(), -trial))) / 100.0
}

// The words for a rejection that another distance might mend.
fn reason_for_advice(text: Str) -> Text? {
  _ = designed(text) catch Rejection(rejection) {
    if rejection is :lets_go(_) { return "one tooth would let go" }
    if rejection is :undercut(_) { return "gear would be undercut" }
    return none
  }

  none
}

// Returns whether the distance, which is in thousandths, is one that should get advice.
fn expect_best_advice(text: Str, distance: Int) -> Bool {
  chosen = F64(distance) / 1000.0
  reason = reason_for_advice("{text},distance={chosen}") else return false
  said = refusal("{text},distance={chosen}") else panic("expected a rejection")
  if nearest_by_trial(text, distance) is some(best) {
    (bound, size) = if best > chosen { ("least", "smaller") } else { ("most", "larger") }
    expect said.contains(reason)
    expect said.ends_with(
      ". Use a distance of at {bound} {best.to_fixed(2)} mm, or a {size} module"
    )
  } else {
    expect said == refusal(text)
  }

  true
}

type Percent = Int where 0 <= it <= 30
type FewTeeth = Int where 4 <= it <= 24
type Moved = Int where -100 <= it <= 100

test "any rejected distance is told the nearest that's accepted, if there is one" (
  counts: (FewTeeth, FewTeeth),
  play: Percent,
  blade: Percent,
  axle: Percent,
  moved: Moved,
) {
  set_time_limit(120s)
  sizes = "play={F64(play) / 50.0},blade={F64(blade) / 25.0},axle={F64(axle + 1) / 5.0}"
  text = "{counts.0}:{counts.1},module=1,{sizes}"
  _ = expect_best_advice(text, (counts.0 + counts.1 + 1) * 500 + moved * 13)
}

test "the advice allows for every other reason to reject a distance" {
  (text, distance) = each(
    ("5:24", 58_000),
    ("5:17", 46_000),
    ("6:8", 30_000),
    ("10:12", 46_414),
    ("8:10", 41_169),
    ("8:10,blade=3", 42_000),
    ("20:20,axle=67", 76_000),
    ("17:17,module=0.1055,play=0,blade=0,axle=0.1", 1_680),
  )
  expect expect_best_advice(text, distance)
}
