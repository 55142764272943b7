// With so few residues and colors, random spans often overlap, touch and hide one another.
type Small = Int where -3 <= it <= 4
data Stroke { from: Small, to: Small, is_red: Bool }

fn spans_of(strokes: [Stroke]) -> List<Span> {
  strokes.map(stroke => Span {
    first: min(stroke.from, stroke.to),
    last: max(stroke.from, stroke.to),
    color: if stroke.is_red { 0xff0000 } else { 0 },
  })
}

// The slow way: paint one residue at a time.
fn painted(spans: [Span]) -> Map<Int, Color> {
  var colors = Map<Int, Color>()
  for span in spans {
    for residue in span.first..=span.last { colors[residue] = span.color }
  }

  colors
}

test "the standard form paints each residue as the request does" (strokes: List<Stroke>) {
  requested = spans_of(strokes)
  expect painted(Coloring(requested).spans) == painted(requested)
}

test "spelling out each residue gives the same standard form" (strokes: List<Stroke>) {
  requested = spans_of(strokes)
  spelled_out =
    painted(requested).map((residue, color) => Span { first: residue, last: residue, color })
  expect Coloring(spelled_out) == Coloring(requested)
}

test "a span can cover every residue" {
  whole = Span { first: -max_residue, last: max_residue, color: 1 }
  expect Coloring([Span { first: 0, last: 0, color: 2 }, whole]).spans == [whole]
}
