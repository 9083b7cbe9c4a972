// gears [OPTIONS] PAIR...
import cli
import io
import system
import ./advice
import ./job { Job }
import ./pair
import ./paper { Paper }
import ./plan { Plan }
import ./request { Allowance, Distance, Module, Request, Sizes, Spokes, Thickness }
import ./words

const usual = Sizes {}

type PairTexts = List<Text> where it.size > 0

// Draws full-size templates for wooden gears, as SVG. All lengths are in millimeters.
//
// A PAIR is two tooth counts: 12:36 for two gears, 12:ring48 for a gear inside a ring, or 12:rack20
// for a gear on a rack. It can have its own sizes, as in 12:36,module=5,play=0.2,blade=0.4.
//
// With --distance 80, or as in 10:30,distance=80, the gear with more teeth is shifted in or out to
// run at that distance. It may be up to one module from the usual one, if no gear is then undercut.
//
// With --paper, the drawing is HTML pages, as in --paper a4 -o plan.html. Print them from a browser
// at 100%, and check each page's ruler. To join a split template, trim a page on the dashes, lay it
// over its neighbor, and match the crosses.
data Options {
  pairs: PairTexts,
  out: cli.File?,                 // save the drawing here, instead of printing it
  paper: Paper?,                  // make pages for a printer: a4, letter, a3 or tabloid
  module: Module = usual.module,  // tooth size: the pitch diameter for each tooth
  play: Allowance = usual.play,   // how far one gear can move while the other is held
  // the width of the slot that the blade leaves, and not the blade's depth,
  // or 0 to draw the finished edge
  blade: Allowance = usual.blade,
  axle: Thickness = usual.axle,                // the diameter of the axle holes
  hub: Thickness = usual.hub,                  // the wood to leave around the axle hole
  rim: Thickness = usual.rim,                  // the wood to leave behind the teeth
  spokes: Spokes = usual.spokes,               // how many spokes, or 0 for solid gears
  spoke_width: Thickness = usual.spoke_width,  // the width of each spoke
  distance: Distance?,                         // how far apart the axles are, for two gears only
}

Options is cli.Cli {
  pairs as "PAIR",
  out as "-o --out FILE",
  paper as "--paper NAME",
  module as "-m --module MM",
  play as "-p --play MM",
  blade as "-b --blade MM",
  axle as "--axle MM",
  hub as "--hub MM",
  rim as "--rim MM",
  spokes as "--spokes N",
  spoke_width as "--spoke-width MM",
  distance as "--distance MM"
}

const rejected: u8 = 1
const misused: u8 = 2
const output_lost: u8 = 3

fn Options.sizes(self) -> Sizes {
  Sizes {
    module: @module,
    play: @play,
    blade: @blade,
    axle: @axle,
    hub: @hub,
    rim: @rim,
    spokes: @spokes,
    spoke_width: @spoke_width,
    distance: @distance,
  }
}

fn complain(exit_code: u8, message: Str) -> u8 {
  io.report(exit_code, "gears: {system.unquoted_line(message)}")
}

fn report_rejection(pair_text: Str, reason: Str) {
  _ = complain(rejected, "{pair_text} is rejected: {reason}")
}

// What's wrong with the name to save the drawing under, if anything.
fn Options.naming_mistake(self) -> Text? {
  name = (try @out).text().lower_ascii()
  if @paper is none {
    if not name.ends_with(".pdf") { return none }
    return "the drawing is SVG, so save it under a name ending in .svg, not .pdf"
  }

  ending = try [".svg", ".pdf"].first_where(wrong => name.ends_with(wrong))
  "pages are HTML, so save them under a name ending in .html, not {ending}"
}

spec fn has_misleading_name(options: Options) -> Bool {
  options.out is some(file)
    and (file.text().lower_ascii().ends_with(".pdf")
      or (options.paper is not none and file.text().lower_ascii().ends_with(".svg")))
}

fn main() -> u8 {
  // Nothing is drawn if any pair was rejected, and the exit code tells of each failure.
  claim before io.save_or_print(_, _) { pair.design never failed }
  claim never uses files except [io.save_or_print]
  claim never uses Stdout except [io.save_or_print, cli.read, cli.report]
  claim if io.save_or_print failed _ { result == output_lost }
  claim if pair.design failed _ { result == rejected }

  // The same goes for a pair that would take too many pages.
  claim before io.save_or_print(_, _) { Plan.new never failed }
  claim if Plan.new failed _ { result == rejected }

  // A pair that can't be read is never just left out.
  claim before io.save_or_print(_, _) { request.parse never failed }
  claim if request.parse failed _ { result == misused }

  // Once the command line is read, exit code 0 means that the drawing was written.
  claim if cli.read returned _ { (result == 0) == (io.save_or_print returned _) }

  // Nothing is saved under a name that promises a PDF, nor pages under one that promises an SVG.
  claim if last cli.read<Options> returned given and has_misleading_name(given) {
    result == misused and io.save_or_print never called
  }

  options = cli.read<Options>("gears") catch e { return cli.report(e) }

  if options.naming_mistake() is some(mistake) { return complain(misused, mistake) }

  var requests = List<Request>()
  for text in options.pairs {
    wanted = request.parse(text, options.sizes()) catch mistake {
      return complain(misused, "{text}: {mistake.message()}")
    }

    requests.push(wanted)
  }

  // Every rejection is reported, so that they can all be mended at once.
  var job = Job(options.paper), accepted = 0
  for at, wanted in requests {
    invariant if Plan.new failed _ { accepted < at }

    designed = pair.design(wanted) catch rejection {
      report_rejection(options.pairs[at], words.why_rejected(advice.verdict(wanted, rejection)))
      continue
    }

    job.add(designed) catch over {
      report_rejection(options.pairs[at], over.message())
      continue
    }

    accepted += 1
  }

  if accepted < requests.size { return rejected }

  output = job.output()
  io.save_or_print(options.out?.path(), add => add(output.drawing)) catch e {
    return complain(output_lost, "can't write the drawing: {e}")
  }

  // This goes to standard error, so that it can't end up in the drawing.
  for part in output.summary { io.print_error(part) }
  0
}
