// Colors for ranges of residues, which are a protein's building blocks, and their standard form.
import server/store

pub const max_residue = 999_999_999

// Structures number some residues, such as those of a tag, from below zero.
pub type Residue = Int where -max_residue <= it <= max_residue
pub type Color = Int where 0 <= it <= 0xff_ff_ff

// Both ends are included.
pub data Span { first: Residue, last: Residue, color: Color } where first <= last

// What a list of spans means: a residue has the color of the last span that covers it. If none
// does, the renderer chooses, and that isn't the same as any color.
pub spec fn color_at(spans: [Span], residue: Int) -> Color? {
  span = spans.last() else return none
  if span.first <= residue <= span.last { return span.color }
  color_at(spans[..spans.size - 1], residue)
}

// Spans in standard form are in order and don't overlap, and two that touch have different colors.
pub type Coloring { pub readonly spans: List<Span> }
  claim every i in 1..@spans.size { follows(@spans[i - 1], @spans[i]) }

pub Coloring is store.Row

fn follows(left: Span, right: Span) -> Bool {
  left.last < right.first and (left.last + 1 < right.first or left.color != right.color)
}

pub fn Coloring.new() -> Coloring { Coloring { spans: [] } }

// Adds a span after the others, or extends the last one if it touches and has the same color.
pub fn Coloring.append(edit self, span: Span) {
  require if @spans.last() is some(previous) { previous.last < span.first }

  claim @spans.last() is some(top) and top.last == span.last
  claim every residue: Int {
    color_at(@spans, residue)
      == if span.first <= residue <= span.last { span.color } else { color_at(old @spans, residue) }
  }

  if @spans.last() is some(previous)
      and previous.last + 1 == span.first
      and previous.color == span.color {
    @spans[@spans.size - 1].last = span.last
  } else {
    @spans.push(span)
  }
}

// ## The standard form is unique

// There's only one standard form for each way to color the residues.
pub proof fn colors_decide_the_form(a: Coloring, b: Coloring) {
  claim if colors_agree(a.spans, b.spans) { a == b }

  if colors_agree(a.spans, b.spans) { is_unique(a.spans, b.spans) }
}

spec fn colors_agree(a: [Span], b: [Span]) -> Bool {
  every residue: Int { color_at(a, residue) == color_at(b, residue) }
}

spec fn is_standard(spans: [Span]) -> Bool {
  every i in 1..spans.size { follows(spans[i - 1], spans[i]) }
}

// The colors decide the last span's end, color and start. The rest follows by induction.
proof fn is_unique(a: [Span], b: [Span]) {
  require is_standard(a), is_standard(b), colors_agree(a, b)
  claim a == b

  if a.last() is some(span) { prove color_at(a, span.last) == span.color }
  if b.last() is some(span) { prove color_at(b, span.last) == span.color }
  x = a.last() else return
  y = b.last() else return
  last_span_stands_out(a)
  last_span_stands_out(b)
  prove x.last == y.last and x.color == y.color
  prove color_at(a, x.first - 1) == color_at(b, x.first - 1)
  prove color_at(a, y.first - 1) == color_at(b, y.first - 1)
  prove x == y

  rest_a = a[..a.size - 1]
  rest_b = b[..b.size - 1]
  prove every residue: Int { color_at(rest_a, residue) == color_at(rest_b, residue) } by {
    prove color_at(a, residue) == color_at(b, residue)
  }

  is_unique(rest_a, rest_b)
}

// Nothing is colored after the last span, nothing lies under it, and its color begins where it
// does.
proof fn last_span_stands_out(spans: [Span]) {
  require is_standard(spans), spans.size > 0

  spec top = spans[spans.size - 1]
  spec rest = spans[..spans.size - 1]
  claim every residue: Int {
    if residue > top.last { color_at(spans, residue) is none }
  }

  claim every residue: Int {
    if residue >= top.first { color_at(rest, residue) is none }
  }

  claim color_at(spans, top.first - 1) != top.color

  if rest.size > 0 { last_span_stands_out(rest) }
}
