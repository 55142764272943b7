// With so few chains, residues and colors, random strokes often overlap, touch and hide one
// another.
type Small = Int where -3 <= it <= 4
type Named = none_named | a | b | a_and_b | twice_a
data Draw { named: Named, from: Small, to: Small, is_red: Bool }

table chains_of(named: Named) -> List<Chain> {
  :none_named => []
  :a          => ["A"]
  :b          => ["B"]
  :a_and_b    => ["B", "A"]
  :twice_a    => ["A", "A"]
}

fn strokes_of(draws: [Draw]) -> List<Stroke> {
  draws.map(draw => Stroke {
    chains: chains_of(draw.named),
    span: Span {
      first: min(draw.from, draw.to),
      last: max(draw.from, draw.to),
      color: if draw.is_red { 0xff0000 } else { 0 },
    },
  })
}

fn form_of(strokes: [Stroke]) -> Scheme { standard_form(strokes) else panic("it's small") }

// The slow way: paint one residue at a time. No stroke names the chain Z.
fn painted(strokes: [Stroke], chain: Chain) -> Map<Int, Color> {
  var colors = Map<Int, Color>()
  for stroke in strokes {
    if stroke.chains.is_empty() or stroke.chains.has(chain) {
      for residue in stroke.span.first..=stroke.span.last { colors[residue] = stroke.span.color }
    }
  }

  colors
}

fn Scheme.strokes(self) -> List<Stroke> {
  @common.spans.map(span => Stroke { chains: [], span })
    + @chains.flat_map(own => own.coloring.spans.map(span => Stroke { chains: [own.chain], span }))
}

test "the standard form paints each residue of each chain as the request does" (draws: List<Draw>) {
  requested = strokes_of(draws)
  standard = form_of(requested).strokes()
  for chain in ["A", "B", "Z"] { expect painted(standard, chain) == painted(requested, chain) }
}

test "spelling out each residue gives the same standard form" (draws: List<Draw>) {
  requested = strokes_of(draws)
  var spelled_out = List<Stroke>()
  for chain in ["Z", "B", "A"] {
    chains: List<Chain> = if chain == "Z" { [] } else { [chain] }
    for residue, color in painted(requested, chain) {
      spelled_out.push(Stroke { chains, span: Span { first: residue, last: residue, color } })
    }
  }

  expect form_of(spelled_out) == form_of(requested)
}

test "a chain has ranges only where it differs from the others" (draws: List<Draw>) {
  requested = strokes_of(draws)
  common = painted(requested, "Z")
  for own in form_of(requested).chains {
    expect not own.coloring.spans.is_empty()
    for span in own.coloring.spans {
      for residue in span.first..=span.last { expect common.get(residue) != span.color }
    }
  }
}

test "a span can cover every residue" {
  chains: List<Chain> = each([], ["A"])
  whole = Stroke { chains, span: Span { first: -max_residue, last: max_residue, color: 1 } }
  spot = Stroke { chains, span: Span { first: 0, last: 0, color: 2 } }
  expect form_of([spot, whole]).strokes() == [whole]
}
