// Makes pairs and drawings for tests. A `text` is a pair as it's written on the command line.
import ./advice
import ./booklet
import ./form { Kind, Teeth }
import ./pair { Pair }
import ./paper { Paper }
import ./plan { Plan }
import ./request { Request, Sizes }
import ./sheet
import ./words

pub fn requested(text: Str) -> Request { request.parse(text, Sizes {}) }

pub fn designed(text: Str) -> Pair { pair.design(requested(text)) }

pub fn ask(teeth: Teeth, mate: Kind, mate_teeth: Teeth, sizes: Sizes = Sizes {}) -> Pair {
  pair.design(Request { teeth, mate, mate_teeth, sizes })
}

pub fn is_accepted(wanted: Request) -> Bool {
  _ = pair.design(wanted) catch _ { return false }
  true
}

// What a pair is told, or none if it's accepted.
pub fn refusal(text: Str) -> Text? {
  wanted = requested(text)
  _ = pair.design(wanted) catch reason { return words.why_rejected(advice.verdict(wanted, reason)) }
  none
}

// The sheet for one pair.
pub fn drawn(text: Str) -> Text { sheet.svg([designed(text)]) }

// The pages for some pairs, which have spaces between them.
pub fn bound(texts: Str, chosen: Paper) -> Text {
  booklet.bind(texts.words().map(text => Plan(designed(text), chosen)), chosen).html
}
