import ./pair
import ./request

fn designed(text: Str) -> Pair { pair.design(request.parse(text, Sizes {})) }

test "a contact ratio under 1.1 gets a warning" {
  var warned = 0
  for tenths in 0..=100 {
    accepted = designed("9:10,module=10,play={F64(tenths) / 10.0}") catch _ { continue }
    has_warning = remarks(accepted).any(line => line.contains("only just hand over"))
    expect has_warning == (accepted.contact() < 1.1)
    if has_warning { warned += 1 }
  }

  expect warned > 10 and designed("9:10,module=10,play=0").contact() > 1.1
}

test "the blade and the axle that a rejection suggests are accepted" {
  counts = each("7:9", "30:8", "7:ring13", "6:rack3")
  size = each("blade", "axle")
  _ = designed("{counts},{size}=1000") catch pair.Rejection(rejection) {
    (_, some(advice)) = why_rejected(rejection).cut_text("under ") else panic("expected a limit")
    limit = advice.cut(' ').0.to_float() else panic("expected a number")
    expect designed("{counts},{size}={limit}") succeeds
    expect designed("{counts},{size}={limit + 0.01}") fails _
    return
  }

  panic("a size of 1,000 mm was accepted")
}
