import ./samples { designed }
import ./svg_reader

fn planned(text: Str, chosen: Paper) -> Plan { Plan(designed(text), chosen) }

// A page's place if it has one, and otherwise what's on it.
fn contents(page: Page) -> Text {
  page.place else page.figures.map(placed => placed.figure.role).join(", ")
}

test "figures share pages where they fit, and split templates follow, row by row" {
  expect planned("9:9", :a3).pages().map(contents)
    == ["heading, template gear, undercut, template gear, meshed"]
  expect planned("14:rack20", :a4).pages().map(contents)
    == ["heading, template gear, undercut, meshed", "template rack"]
  expect planned("8:60", :letter).pages().map(contents) == [
    "heading, template gear, undercut",
    "meshed",
    "60-tooth gear, row 1 of 2, column 1 of 2",
    "60-tooth gear, row 1 of 2, column 2 of 2",
    "60-tooth gear, row 2 of 2, column 1 of 2",
    "60-tooth gear, row 2 of 2, column 2 of 2",
  ]
}

test "each split template gets a line, and twins share one but are both printed" {
  sixty = "The 60-tooth gear takes 2 pages, 2 across by 1 down."
  expect planned("12:36", :a4).remarks() == ["Each template fits on one page."]
  expect planned("60:12", :a4).remarks() == [sixty]
  expect planned("60:ring100", :a4).remarks()
    == [sixty, "The 100-tooth ring gear takes 6 pages, 3 across by 2 down."]

  twins = planned("60:60", :a4)
  expect twins.remarks() == [sixty]
  expect twins.pages().count(page => page.place is not none) == 4
}

test "a template may take 50 pages, and no more" {
  expect planned("20:rack1003", :a4).remarks()
    == ["The 1003-tooth rack takes 50 pages, 1 across by 50 down."]
  expect planned("20:rack1004", :a4) fails TooManyPages { pages: 51, .. }
}

test "a rejection names the template that takes more pages" {
  _ = planned("{each("300:400", "400:300", "400:20")},module=5", :a4) catch TooManyPages(over) {
    expect over.part.form.teeth == 400 and over.pages == 96
    return
  }

  panic("a template of 96 pages was accepted")
}

test "a heading fits the window, however many digits its sizes have" {
  tiny = "0.0000012345678901234567"
  text = "20:40,module=3.0000000000000004,play={tiny},blade={tiny}"
  heading = planned(text, :a4).pages()[0].figures[0].figure
  expect heading.bounds().size().x <= 190.0
  expect svg_reader.printed(heading).texts[1..3] == [
    "Sizes: module 3.0000000000000004 mm, play {tiny} mm, blade {tiny} mm.",
    "Saw down the middle of the line.",
  ]
}
