// Colors for ranges of residues, which are a protein's building blocks, and their standard form.
import server/store

const max_residue = 999_999_999

// Structures number some residues, such as those of a tag, from below zero.
pub type Residue = Int where -max_residue <= it <= max_residue
pub type Color = Int where 0 <= it <= 0xff_ff_ff

// Both ends are included.
pub data Span { first: Residue, last: Residue, color: Color } where first <= last

// What a list of spans means: a residue has the color of the last span that covers it. If none
// does, the renderer chooses, and that isn't the same as any color.
pub spec fn color_at(spans: [Span], residue: Int) -> Color? {
  span = spans.last() else return none
  if span.first <= residue <= span.last { return span.color }
  color_at(spans[..spans.size - 1], residue)
}

// Spans in standard form are in order and don't overlap, and two that touch have different colors.
pub type Coloring { pub readonly spans: List<Span> }
  claim every i in 1..@spans.size { follows(@spans[i - 1], @spans[i]) }

pub Coloring is store.Row

fn follows(left: Span, right: Span) -> Bool {
  left.last < right.first and (left.last + 1 < right.first or left.color != right.color)
}

// Puts a request's spans in standard form. They may be in any order, and may overlap.
pub fn Coloring.new(requested: [Span]) -> Coloring {
  // Every residue keeps the color that was asked for.
  claim every residue: Int {
    color_at(result.spans, residue) == color_at(requested, residue)
  }

  var spans = List<Span>(), first = -max_residue
  while first <= max_residue {
    invariant if spans.last() is some(span) { span.last < first }
    invariant every residue: Int {
      color_at(spans, residue) == if residue < first { color_at(requested, residue) } else { none }
    }

    run = run_from(requested, first)
    if run.color is some(color) { append(edit spans, Span { first, last: run.last, color }) }
    first = run.last + 1
  }

  Coloring { spans }
}

data Run { last: Residue, color: Color? }

// Returns the color of `first`, and how far that goes on before another span could change it.
fn run_from(requested: [Span], first: Residue) -> Run {
  claim first <= result.last
  claim every residue in first..=result.last { color_at(requested, residue) == result.color }

  var last: Residue = max_residue
  for at, span in reverse requested {
    invariant every residue in first..=last {
      color_at(requested, residue) == color_at(requested[..at], residue)
    }

    if span.first > first {
      last = min(last, span.first - 1)
    } else if span.last >= first {
      return Run { last: min(last, span.last), color: span.color }
    }
  }

  Run { last, color: none }
}

// Adds a span after the others, or extends the last one if it touches and has the same color.
fn append(edit spans: List<Span>, span: Span) {
  if spans.last() is some(previous)
      and previous.last + 1 == span.first
      and previous.color == span.color {
    spans[spans.size - 1].last = span.last
  } else {
    spans.push(span)
  }
}

// ## The standard form is unique

// Two requests have the same standard form exactly when they give every residue the same color.
pub proof fn equal_exactly_when_colors_agree(a: [Span], b: [Span]) {
  claim (Coloring(a) == Coloring(b)) == colors_agree(a, b)

  if colors_agree(a, b) { is_unique(Coloring(a).spans, Coloring(b).spans) }
}

// There's only one standard form for each way to color the residues.
pub proof fn colors_decide_the_form(a: Coloring, b: Coloring) {
  claim if colors_agree(a.spans, b.spans) { a == b }

  if colors_agree(a.spans, b.spans) { is_unique(a.spans, b.spans) }
}

pub spec fn colors_agree(a: [Span], b: [Span]) -> Bool {
  every residue: Int { color_at(a, residue) == color_at(b, residue) }
}

spec fn is_standard(spans: [Span]) -> Bool {
  every i in 1..spans.size { follows(spans[i - 1], spans[i]) }
}

// The colors decide the last span's end, color and start. The rest follows by induction.
proof fn is_unique(a: [Span], b: [Span]) {
  require is_standard(a), is_standard(b), colors_agree(a, b)
  claim a == b

  if a.last() is some(span) { prove color_at(a, span.last) == span.color }
  if b.last() is some(span) { prove color_at(b, span.last) == span.color }
  x = a.last() else return
  y = b.last() else return
  last_span_stands_out(a)
  last_span_stands_out(b)
  prove x.last == y.last and x.color == y.color
  prove color_at(a, x.first - 1) == color_at(b, x.first - 1)
  prove color_at(a, y.first - 1) == color_at(b, y.first - 1)
  prove x == y

  rest_a = a[..a.size - 1]
  rest_b = b[..b.size - 1]
  prove every residue: Int { color_at(rest_a, residue) == color_at(rest_b, residue) } by {
    prove color_at(a, residue) == color_at(b, residue)
  }

  is_unique(rest_a, rest_b)
}

// Nothing is colored after the last span, nothing lies under it, and its color begins where it
// does.
proof fn last_span_stands_out(spans: [Span]) {
  require is_standard(spans), spans.size > 0

  spec top = spans[spans.size - 1]
  spec rest = spans[..spans.size - 1]
  claim every residue: Int {
    if residue > top.last { color_at(spans, residue) is none }
  }

  claim every residue: Int {
    if residue >= top.first { color_at(rest, residue) is none }
  }

  claim color_at(spans, top.first - 1) != top.color

  if rest.size > 0 { last_span_stands_out(rest) }
}
