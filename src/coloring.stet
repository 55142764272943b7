// Colors for ranges of residues, which are a protein's building blocks, and their standard form.
import server/store

const max_residue = 999_999_999

// Structures number some residues, such as those of a tag, from below zero.
pub type Residue = Int where -max_residue <= it <= max_residue
pub type Color = Int where 0 <= it <= 0xff_ff_ff

// Both ends are included.
pub data Span { first: Residue, last: Residue, color: Color } where first <= last

// What a list of spans means: a residue has the color of the last span that covers it. If none
// does, the renderer chooses, and that isn't the same as any color.
pub spec fn color_at(spans: [Span], residue: Int) -> Color? {
  span = spans.last() else return none
  if span.first <= residue <= span.last { return span.color }
  color_at(spans[..spans.size - 1], residue)
}

// Spans in standard form are in order and don't overlap, and two that touch have different colors.
pub type Coloring { pub readonly spans: List<Span> }
  claim every i in 1..@spans.size { follows(@spans[i - 1], @spans[i]) }

pub Coloring is store.Row

fn follows(left: Span, right: Span) -> Bool {
  left.last < right.first and (left.last + 1 < right.first or left.color != right.color)
}

// Puts a request's spans in standard form. They may be in any order, and may overlap.
pub fn Coloring.new(requested: [Span]) -> Coloring {
  // Every residue keeps the color that was asked for.
  claim every residue: Int {
    color_at(result.spans, residue) == color_at(requested, residue)
  }

  var spans = List<Span>(), first = -max_residue
  while first <= max_residue {
    invariant -max_residue <= first
    invariant every i in 1..spans.size { follows(spans[i - 1], spans[i]) }
    invariant if spans.last() is some(span) { span.last < first }
    invariant every residue: Int {
      color_at(spans, residue) == if residue < first { color_at(requested, residue) } else { none }
    }

    run = run_from(requested, first)
    if run.color is some(color) { append(edit spans, Span { first, last: run.last, color }) }
    first = run.last + 1
  }

  Coloring { spans }
}

data Run { last: Residue, color: Color? }

// Returns the color of `first`, and how far that goes on before another span could change it.
fn run_from(requested: [Span], first: Residue) -> Run {
  claim first <= result.last
  claim every residue in first..=result.last { color_at(requested, residue) == result.color }

  var last: Residue = max_residue
  for at, span in reverse requested {
    invariant first <= last
    invariant every residue in first..=last {
      color_at(requested, residue) == color_at(requested[..at], residue)
    }

    if span.first > first {
      last = min(last, span.first - 1)
    } else if span.last >= first {
      return Run { last: min(last, span.last), color: span.color }
    }
  }

  Run { last, color: none }
}

// Adds a span after the others, or extends the last one if it touches and has the same color.
fn append(edit spans: List<Span>, span: Span) {
  if spans.last() is some(previous)
      and previous.last + 1 == span.first
      and previous.color == span.color {
    spans[spans.size - 1].last = span.last
  } else {
    spans.push(span)
  }
}
