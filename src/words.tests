import ./form { Kind }
import ./html_reader
import ./samples { bound, designed }
import ./sheet
import ./svg_reader

test "a contact ratio under 1.1 gets a warning" {
  var warned = 0
  for tenths in 0..=100 {
    accepted = designed("9:10,module=10,play={F64(tenths) / 10.0}") catch _ { continue }
    has_warning = remarks(accepted).any(line => line.contains("only just hand over"))
    expect has_warning == (accepted.contact() < 1.1)
    if has_warning { warned += 1 }
  }

  expect warned > 10 and designed("9:10,module=10,play=0").contact() > 1.1
}

// Whether some words start with a length that's true of `length`. Only nothing may be called 0.
fn is_true_of(words: Str, length: F64) -> Bool {
  if words.starts_with("less than 0.01 mm") { return 0.0 < length < 0.005 }
  said = words.cut_text(" mm").0.to_float() else return false
  said.is_near(length, 0.005) and (said > 0.0) == (length > 0.0)
}

test "every shift that's given is true, at any scale and wherever it's given" {
  teeth = each(7, 16, 17)
  module = each(0.1, 0.5, 0.87, 0.88, 1.7, 4.0)
  counts = each("{teeth}:20", "20:{teeth}", "{teeth}:ring30", "{teeth}:rack3")
  accepted = designed("{counts},module={module},axle=0.1,play=0,blade=0")
  shift = max(accepted.gear.form.shift, accepted.mate.form.shift)

  on_page = svg_reader.figures(sheet.svg([accepted])).flat_map(figure => figure.texts)
  given = ([summary(accepted)] + on_page).filter_map(
    text => text.lower_ascii().cut_text("shifted out ").1.map(rest => "{rest}")
  )
  expect given.size == 3
  for words in given { expect is_true_of(words, shift) }
}

fn shift_lines(text: Str) -> List<Text> {
  remarks(designed(text)).filter(line => line.contains("shifted"))
}

test "the gear that's shifted to fit a distance has one line, for its whole shift" {
  expect shift_lines("32:8,distance=80") == [
    "The 32-tooth gear is shifted in 2.13 mm to fit the distance.",
    "The 8-tooth gear is shifted out 2.13 mm to avoid undercut.",
  ]
  expect shift_lines("12:12,distance=51") == [
    "The first 12-tooth gear is shifted out 1.19 mm to avoid undercut.",
    "The second 12-tooth gear is shifted out 2.40 mm to fit the distance.",
  ]
}

test "a shift to fit a distance has no line if it's under 0.005 mm" {
  expect shift_lines("20:40,distance={each(119.9951, 120.0, 120.0049)}").is_empty()
  expect shift_lines("20:40,module=4.0001,distance=120.006").is_empty()
  expect shift_lines("17:17,module=0.44,axle=1,play=0,blade=0,distance=7.4851")
    == ["The first 17-tooth gear is shifted out less than 0.01 mm to avoid undercut."]

  (distance, way) = each((119.9949, "in"), (120.0051, "out"))
  expect shift_lines("20:40,distance={distance}")
    == ["The 40-tooth gear is shifted {way} 0.01 mm to fit the distance."]
}

test "a gear that's shifted in is told how much its tips are shortened" {
  expect remarks(designed("18:40,distance=112.1"))
    .has("The 40-tooth gear has its tips shortened by 1.07 mm.")
}

test "parts share a name just when they're twins, and are called by it everywhere" {
  kind = each(Kind.all)
  moved = if kind is :gear { each(0.0, -0.5, 0.02, 1.5) } else { 0.0 }
  counts = "{each(12, 60)}:{kind.name}{each(12, 60)}"
  usual = designed(counts) catch _ { return }
  text = if moved == 0.0 { counts } else { "{counts},distance={usual.distance() + moved}" }
  accepted = designed(text) catch _ { return }

  on_sheet = svg_reader.figures(sheet.svg([accepted]))
  [first, second] = on_sheet.filter(figure => figure.role.starts_with("template"))
    else panic("expected two templates")
  expect (first.texts[0] == second.texts[0]) == (first.outlines == second.outlines)

  // A close-up follows its template.
  for at, figure in on_sheet {
    if figure.role != "undercut" { continue }
    expect figure.texts.any(line => line.contains("the {on_sheet[at - 1].texts[0].lower_ascii()},"))
  }

  names = Set.of([first, second].map(figure => figure.texts[0].lower_ascii())).keys()
  on_pages = html_reader.leaves(bound(text, :a4)).flat_map(leaf => leaf.clipped + [leaf.footer])
  for line in (on_sheet + on_pages).flat_map(figure => figure.texts) + [summary(accepted)] {
    expect line.count("-tooth") == names.sum(name => line.lower_ascii().count(name))
    expect line[0] is not 'a'..='z'
  }
}
