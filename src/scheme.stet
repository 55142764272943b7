// Colors for the residues of every chain, and their standard form.
import ./coloring { Color, color_at, Coloring, max_residue, Residue, Span }

const max_chain_size = 4
const max_standard_ranges = 10_000

pub type Chain = Text where is_chain(it)

// One range of a request. If it lists no chains, it colors them all.
pub data Stroke { chains: List<Chain>, span: Span }

// The residues of one chain whose color differs from the common one.
pub data ChainColoring { chain: Chain, coloring: Coloring }

// `common` gives the colors of a chain that the request never names.
pub data Scheme { common: Coloring, chains: List<ChainColoring> }

fn is_chain(text: Str) -> Bool {
  1 <= text.size <= max_chain_size and text.bytes.all(byte => byte.is_letter() or byte.is_digit())
}

// ## What a request means

// A residue has the color of the last stroke that covers it in its chain.
pub spec fn color_in(strokes: [Stroke], chain: Text, residue: Int) -> Color? {
  stroke = strokes.last() else return none
  if (stroke.chains.size == 0 or any listed in stroke.chains { listed == chain })
      and stroke.span.first <= residue <= stroke.span.last {
    return stroke.span.color
  }

  color_in(strokes[..strokes.size - 1], chain, residue)
}

// No request can name the chain "", so it stands for the chains that a request doesn't name.
spec fn common_color(strokes: [Stroke], residue: Int) -> Color? { color_in(strokes, "", residue) }

spec fn differing_color(strokes: [Stroke], chain: Text, residue: Int) -> Color? {
  color = color_in(strokes, chain, residue)
  if color == common_color(strokes, residue) { none } else { color }
}

// The standard form has the common colors, and then, in order, each chain that differs from them.
pub spec fn Scheme.is_form_of(self, strokes: [Stroke]) -> Bool {
  (every residue: Int {
    color_at(@common.spans, residue) == common_color(strokes, residue)
  })
    and are_differences(@chains, strokes)
    and every chain: Text, residue: Int {
      if differing_color(strokes, chain, residue) is not none { lists(@chains, chain) }
    }
}

spec fn are_differences(chains: [ChainColoring], strokes: [Stroke]) -> Bool {
  are_in_order(chains) and every own in chains {
    own.coloring.spans.size > 0 and every residue: Int {
      color_at(own.coloring.spans, residue) == differing_color(strokes, own.chain, residue)
    }
  }
}

spec fn are_in_order(chains: [ChainColoring]) -> Bool {
  every j in 0..chains.size, i in 0..j { chains[i].chain < chains[j].chain }
}

spec fn lists(chains: [ChainColoring], chain: Text) -> Bool {
  any own in chains { own.chain == chain }
}

pub spec fn Scheme.range_count(self) -> Int { @common.spans.size + range_count_of(@chains) }

spec fn range_count_of(chains: [ChainColoring]) -> Int {
  chains.sum(own => own.coloring.spans.size)
}

// ## Working it out

// Returns none if the standard form has too many ranges. It could have millions, so this stops at
// the first chain that's over the limit.
pub fn standard_form(strokes: [Stroke]) -> Scheme? {
  claim if result is some(scheme) {
    scheme.is_form_of(strokes) and scheme.range_count() <= 10_000
  }

  claim every scheme: Scheme {
    if scheme.is_form_of(strokes) and scheme.range_count() <= 10_000 { result == scheme }
  }

  layers = layers_of(strokes)
  backdrop = Backdrop(layers.common)
  common = backdrop.coloring()
  var chains = List<ChainColoring>(), range_count = common.spans.size
  for chain in layers.own.keys().sorted() {
    coloring = backdrop.differences(layers.own[chain])
    range_count += coloring.spans.size
    if not coloring.spans.is_empty() { chains.push(ChainColoring { chain, coloring }) }
    if range_count > max_standard_ranges { break }
  }

  if range_count > max_standard_ranges { none } else { Scheme { common, chains } }
}

// A span, and its stroke's place in the request. A later one lies over an earlier one.
data Layer { place: Size, span: Span }
data Layers { common: List<Layer> = [], own: Map<Chain, List<Layer>> = Map() }

spec fn top_at(layers: [Layer], residue: Int) -> Layer? {
  layer = layers.last() else return none
  if layer.span.first <= residue <= layer.span.last { return layer }
  top_at(layers[..layers.size - 1], residue)
}

fn layers_of(strokes: [Stroke]) -> Layers {
  var layers = Layers {}
  for place, stroke in strokes {
    layer = Layer { place, span: stroke.span }
    if stroke.chains.is_empty() { layers.common.push(layer) }
    for chain in stroke.chains { layers.own.get_or_insert(chain, []).push(layer) }
  }

  layers
}

// Residues that all have the same layer on top.
data Run { first: Residue, last: Residue, top: Layer? } where first <= last

// Returns the layer on top at `first`, and how far that goes on before another could change it.
fn run_from(layers: [Layer], first: Residue) -> Run {
  claim result.first == first
  claim every residue in first..=result.last { top_at(layers, residue) == result.top }

  var last: Residue = max_residue
  for at, layer in reverse layers {
    invariant first <= last
    invariant every residue in first..=last {
      top_at(layers, residue) == top_at(layers[..at], residue)
    }

    if layer.span.first > first {
      last = min(last, layer.span.first - 1)
    } else if layer.span.last >= first {
      return Run { first, last: min(last, layer.span.last), top: layer }
    }
  }

  Run { first, last, top: none }
}

// The common layers, cut into runs once. Searching them again for each chain would take minutes.
type Backdrop { runs: List<Run> }

fn Backdrop.new(layers: [Layer]) -> Backdrop {
  var runs = List<Run>(), first = -max_residue
  while first <= max_residue {
    run = run_from(layers, first)
    runs.push(run)
    first = run.last + 1
  }

  Backdrop { runs }
}

fn Backdrop.coloring(self) -> Coloring {
  var coloring = Coloring()
  for run in @runs {
    if run.top is some(top) {
      coloring.append(Span { first: run.first, last: run.last, color: top.span.color })
    }
  }

  coloring
}

// Returns the residues where a chain's own layers show, in another color than the common one.
fn Backdrop.differences(self, own: [Layer]) -> Coloring {
  var coloring = Coloring(), first = -max_residue
  for common in @runs {
    while first <= common.last {
      run = run_from(own, first)
      last = min(run.last, common.last)
      if difference(run.top, common.top) is some(color) {
        coloring.append(Span { first, last, color })
      }

      first = last + 1
    }
  }

  coloring
}

fn difference(own: Layer?, common: Layer?) -> Color? {
  top = try own
  other = common else return top.span.color
  if other.place > top.place or other.span.color == top.span.color { none } else { top.span.color }
}
