// The pairs that have been accepted so far, and what's made of them: one sheet, or pages.
import ./booklet
import ./pair { Pair }
import ./paper { Paper }
import ./plan { Plan }
import ./sheet
import ./words

pub type Job = one_sheet(List<Pair>) | pages(Paper, List<Plan>)

pub data Output { drawing: Text, summary: List<Text> }

pub fn Job.new(paper: Paper?) -> Job {
  if paper is some(chosen) { :pages(chosen, []) } else { :one_sheet([]) }
}

// Fails if the pair would take too many pages.
pub fn Job.add(edit self, take pair: Pair) {
  match edit self {
    :one_sheet(pairs) => pairs.push(pair)
    :pages(chosen, plans) => plans.push(Plan(pair, chosen))
  }
}

fn on_one_sheet(pairs: [Pair]) -> Output {
  Output { drawing: sheet.svg(pairs), summary: pairs.map(pair => words.summary(pair)) }
}

fn on_pages(plans: [Plan], chosen: Paper) -> Output {
  bound = booklet.bind(plans, chosen)
  var summary = plans.map(plan => words.summary(plan.pair, plan.remarks()))
  noun = if bound.pages == 1 { "page" } else { "pages" }
  summary.push("Print {bound.pages} {noun} on {chosen.title} paper, at 100%.")
  Output { drawing: bound.html, summary }
}

pub fn Job.output(self) -> Output {
  match self {
    :one_sheet(pairs) => on_one_sheet(pairs)
    :pages(chosen, plans) => on_pages(plans, chosen)
  }
}
