// Colors for the residues of every chain, and their standard form.
import ./coloring { Color, color_at, Coloring, max_residue, Residue, Span }

const max_chain_size = 4
const max_standard_ranges = 10_000

pub type Chain = Text where is_chain(it)

// One range of a request. If it lists no chains, it colors them all.
pub data Stroke { chains: List<Chain>, span: Span }

// The residues of one chain whose color differs from the common one.
pub data ChainColoring { chain: Chain, coloring: Coloring }

// `common` gives the colors of a chain that the request never names.
pub data Scheme { common: Coloring, chains: List<ChainColoring> }

fn is_chain(text: Str) -> Bool {
  1 <= text.size <= max_chain_size and text.bytes.all(byte => byte.is_letter() or byte.is_digit())
}

// ## What a request means

// A residue has the color of the last stroke that covers it in its chain.
pub spec fn color_in(strokes: [Stroke], chain: Text, residue: Int) -> Color? {
  stroke = strokes.last() else return none
  if (stroke.chains.size == 0 or any listed in stroke.chains { listed == chain })
      and stroke.span.first <= residue <= stroke.span.last {
    return stroke.span.color
  }

  color_in(strokes[..strokes.size - 1], chain, residue)
}

// No request can name the chain "", so it stands for the chains that a request doesn't name.
spec fn common_color(strokes: [Stroke], residue: Int) -> Color? { color_in(strokes, "", residue) }

spec fn differing_color(strokes: [Stroke], chain: Text, residue: Int) -> Color? {
  color = color_in(strokes, chain, residue)
  if color == common_color(strokes, residue) { none } else { color }
}

// The standard form has the common colors, and then, in order, each chain that differs from them.
pub spec fn Scheme.is_form_of(self, strokes: [Stroke]) -> Bool {
  @is_part_of_form(strokes) and every chain: Text, residue: Int {
    if differing_color(strokes, chain, residue) is not none { lists(@chains, chain) }
  }
}

// The same, but some chains may be missing.
spec fn Scheme.is_part_of_form(self, strokes: [Stroke]) -> Bool {
  are_differences(@chains, strokes) and every residue: Int {
    color_at(@common.spans, residue) == common_color(strokes, residue)
  }
}

spec fn are_differences(chains: [ChainColoring], strokes: [Stroke]) -> Bool {
  are_in_order(chains) and every own in chains {
    own.coloring.spans.size > 0 and every residue: Int {
      color_at(own.coloring.spans, residue) == differing_color(strokes, own.chain, residue)
    }
  }
}

spec fn are_in_order(chains: [ChainColoring]) -> Bool {
  every j in 0..chains.size, i in 0..j { chains[i].chain < chains[j].chain }
}

spec fn lists(chains: [ChainColoring], chain: Text) -> Bool {
  any own in chains { own.chain == chain }
}

pub spec fn Scheme.range_count(self) -> Int { @common.spans.size + range_count_of(@chains) }

spec fn range_count_of(chains: [ChainColoring]) -> Int {
  chains.sum(own => own.coloring.spans.size)
}

// ## Working it out

// Returns none if the standard form has too many ranges.
pub fn standard_form(strokes: [Stroke]) -> Scheme? {
  claim if result is some(scheme) {
    scheme.is_form_of(strokes) and scheme.range_count() <= 10_000
  }

  claim every scheme: Scheme {
    if scheme.is_form_of(strokes) and scheme.range_count() <= 10_000 { result == scheme }
  }

  (found, range_count) = form_up_to(strokes, max_standard_ranges)
  prove every scheme: Scheme { found.is_bounded_by(scheme, strokes) } by {
    compare_with_form(found, scheme, strokes)
  }

  if range_count <= max_standard_ranges { found } else { none }
}

// A standard form could have millions of ranges, so this stops once it has more than `limit`. It
// also returns how many it has.
fn form_up_to(strokes: [Stroke], limit: Size) -> (Scheme, Int) {
  claim result.0.is_part_of_form(strokes) and result.1 == result.0.range_count()
  claim result.0.is_form_of(strokes) or result.1 > limit

  layers = layers_of(strokes)
  backdrop = Backdrop(layers.common)
  names = layers.own.keys().sorted()
  common = backdrop.coloring()
  var chains = List<ChainColoring>(), range_count = common.spans.size
  for at, chain in names {
    invariant range_count == common.spans.size + range_count_of(chains)
    invariant are_differences(chains, strokes)
    invariant every own in chains, i in at..names.size { own.chain < names[i] }
    invariant every i in 0..at, residue: Int {
      if differing_color(strokes, names[i], residue) is not none { lists(chains, names[i]) }
    }

    if range_count > limit { break }
    coloring = backdrop.differences(layers.own[chain])
    range_count += coloring.spans.size
    if not coloring.spans.is_empty() { chains.push(ChainColoring { chain, coloring }) }
  }

  (Scheme { common, chains }, range_count)
}

// A span, and its stroke's place in the request. A later one lies over an earlier one.
data Layer { place: Size, span: Span }
data Layers { common: List<Layer> = [], own: Map<Chain, List<Layer>> = Map() }

spec fn top_at(layers: [Layer], residue: Int) -> Layer? {
  claim if result is some(top) { top.span.first <= residue <= top.span.last }

  layer = layers.last() else return none
  if layer.span.first <= residue <= layer.span.last { return layer }
  top_at(layers[..layers.size - 1], residue)
}

spec fn Layers.own_top(self, chain: Text, residue: Int) -> Layer? {
  top_at(try @own.get(chain), residue)
}

// The upper of a chain's own top layer and the common one gives the color that the strokes do.
spec fn Layers.stand_for(self, strokes: [Stroke]) -> Bool {
  every chain: Text, residue: Int {
    own = @own_top(chain, residue)
    common = top_at(@common, residue)
    (own?.place else -1) < strokes.size
      and (common?.place else -1) < strokes.size
      and color_in(strokes, chain, residue)
        == if (common?.place else -1) > (own?.place else -1) {
          common?.span.color
        } else {
          own?.span.color
        }
  }
}

fn layers_of(strokes: [Stroke]) -> Layers {
  claim result.stand_for(strokes)

  var layers = Layers {}
  for place, stroke in strokes {
    invariant layers.stand_for(strokes[..place])

    layer = Layer { place, span: stroke.span }
    if stroke.chains.is_empty() { layers.common.push(layer) }
    layers.add_own(stroke.chains, layer)
  }

  layers
}

fn Layers.add_own(edit self, chains: [Chain], layer: Layer) {
  claim @common == old @common
  claim every chain: Text, residue: Int {
    is_covered =
      (any listed in chains { listed == chain }) and layer.span.first <= residue <= layer.span.last
    @own_top(chain, residue) == if is_covered { layer } else { (old self).own_top(chain, residue) }
  }

  for at, added in chains {
    invariant every chain: Text, residue: Int {
      is_covered = (any listed in chains[..at] { listed == chain })
        and layer.span.first <= residue <= layer.span.last
      @own_top(chain, residue)
        == if is_covered { layer } else { (old self).own_top(chain, residue) }
    }

    @own.get_or_insert(added, []).push(layer)
  }
}

// Residues that all have the same layer on top.
data Run { first: Residue, last: Residue, top: Layer? } where first <= last

// Returns the layer on top at `first`, and how far that goes on before another could change it.
fn run_from(layers: [Layer], first: Residue) -> Run {
  claim result.first == first
  claim every residue in first..=result.last { top_at(layers, residue) == result.top }

  var last: Residue = max_residue
  for at, layer in reverse layers {
    invariant every residue in first..=last {
      top_at(layers, residue) == top_at(layers[..at], residue)
    }

    if layer.span.first > first {
      last = min(last, layer.span.first - 1)
    } else if layer.span.last >= first {
      return Run { first, last: min(last, layer.span.last), top: layer }
    }
  }

  Run { first, last, top: none }
}

// The common layers, cut into runs once. Searching them again for each chain would be too slow.
type Backdrop { runs: List<Run>, layers: ProofOnly<List<Layer>> }
  claim are_cut_from(@runs, @layers) and start_of(@runs, @runs.size) > max_residue

spec fn start_of(runs: [Run], at: Int) -> Int {
  if 0 < at <= runs.size { runs[at - 1].last + 1 } else { -max_residue }
}

spec fn are_cut_from(runs: [Run], layers: [Layer]) -> Bool {
  every at, run in runs {
    run.first == start_of(runs, at)
      and every residue in run.first..=run.last { top_at(layers, residue) == run.top }
  }
}

fn Backdrop.new(layers: [Layer]) -> Backdrop {
  claim result.layers == layers

  var runs = List<Run>(), first = -max_residue
  while first <= max_residue {
    invariant are_cut_from(runs, layers) and first == start_of(runs, runs.size)

    run = run_from(layers, first)
    runs.push(run)
    first = run.last + 1
  }

  Backdrop { runs, layers: proof_only(layers) }
}

fn Backdrop.coloring(self) -> Coloring {
  claim every residue: Int {
    color_at(result.spans, residue) == top_at(@layers, residue)?.span.color
  }

  var coloring = Coloring()
  for at, run in @runs {
    invariant every residue: Int {
      color_at(coloring.spans, residue)
        == if residue < start_of(@runs, at) { top_at(@layers, residue)?.span.color } else { none }
    }

    if run.top is some(top) {
      coloring.append(Span { first: run.first, last: run.last, color: top.span.color })
    }
  }

  coloring
}

// Returns the residues where a chain's own layers show, in another color than the common one.
fn Backdrop.differences(self, own: [Layer]) -> Coloring {
  claim every residue: Int {
    color_at(result.spans, residue) == difference(top_at(own, residue), top_at(@layers, residue))
  }

  var coloring = Coloring(), first = -max_residue, at = 0
  while at < @runs.size {
    invariant 0 <= at <= @runs.size and start_of(@runs, at) <= first
    invariant if at < @runs.size { first <= @runs[at].last }
    invariant every residue: Int {
      color_at(coloring.spans, residue)
        == if residue < first {
          difference(top_at(own, residue), top_at(@layers, residue))
        } else {
          none
        }
    }

    (run, common) = (run_from(own, first), @runs[at])
    last = min(run.last, common.last)
    if difference(run.top, common.top) is some(color) {
      coloring.append(Span { first, last, color })
    }

    if last == common.last { at += 1 }
    first = last + 1
  }

  coloring
}

fn difference(own: Layer?, common: Layer?) -> Color? {
  top = try own
  other = common else return top.span.color
  if other.place > top.place or other.span.color == top.span.color { none } else { top.span.color }
}

// ## The standard form is unique

// Two requests have the same standard form exactly when they give every residue of every chain the
// same color. Then if one has too much detail, so has the other.
pub proof fn equal_exactly_when_colors_agree(a: [Stroke], b: [Stroke]) {
  claim if colors_agree(a, b) { standard_form(a) == standard_form(b) }
  claim if standard_form(a) is some(form) and standard_form(b) == form { colors_agree(a, b) }

  if standard_form(a) is some(form) {
    if colors_agree(a, b) { prove form.is_form_of(b) }
    if standard_form(b) == form {
      prove every chain: Text, residue: Int {
        color_in(a, chain, residue) == color_in(b, chain, residue)
      } by {
        // The form has the colors of both.
        form_keeps_colors(form, a, chain, residue)
        form_keeps_colors(form, b, chain, residue)
      }
    }
  }
}

spec fn colors_agree(a: [Stroke], b: [Stroke]) -> Bool {
  every chain: Text, residue: Int { color_in(a, chain, residue) == color_in(b, chain, residue) }
}

// A renderer that paints each chain's ranges over the common ones gets the colors that were asked
// for.
pub proof fn form_keeps_colors(form: Scheme, strokes: [Stroke], chain: Text, residue: Int) {
  require form.is_form_of(strokes)

  spec common = color_at(form.common.spans, residue)
  claim if not lists(form.chains, chain) { color_in(strokes, chain, residue) == common }
  claim every own in form.chains {
    if own.chain == chain {
      color_in(strokes, chain, residue) == (color_at(own.coloring.spans, residue) else common)
    }
  }

  common_color_reaches(strokes, chain, residue)
  prove differing_color(strokes, chain, residue) is none or lists(form.chains, chain)
}

// A chain can't have the renderer's default where the others have a color.
proof fn common_color_reaches(strokes: [Stroke], chain: Text, residue: Int) {
  claim if common_color(strokes, residue) is not none {
    color_in(strokes, chain, residue) is not none
  }

  if strokes.size > 0 {
    common_color_reaches(strokes[..strokes.size - 1], chain, residue)
  }
}

// If `form` is the standard form, then this has no more ranges, and is the same if it's complete.
spec fn Scheme.is_bounded_by(self, form: Scheme, strokes: [Stroke]) -> Bool {
  not form.is_form_of(strokes)
    or (@range_count() <= form.range_count() and (self == form or not @is_form_of(strokes)))
}

proof fn compare_with_form(part: Scheme, form: Scheme, strokes: [Stroke]) {
  require part.is_part_of_form(strokes)
  claim part.is_bounded_by(form, strokes)

  if not form.is_form_of(strokes) { return }
  coloring.colors_decide_the_form(part.common, form.common)
  form_has_each(part.chains, form, strokes)
  compare_chains(part.chains, form.chains)

  // If both are complete, the same holds the other way around.
  if part.is_form_of(strokes) {
    form_has_each(form.chains, part, strokes)
    compare_chains(form.chains, part.chains)
  }
}

proof fn form_has_each(chains: [ChainColoring], form: Scheme, strokes: [Stroke]) {
  require are_differences(chains, strokes), form.is_form_of(strokes)
  claim are_among(chains, form.chains)

  prove every own in chains {
    any other in form.chains { other == own }
  } by {
    spec residue = own.coloring.spans[own.coloring.spans.size - 1].last
    prove color_at(own.coloring.spans, residue) is not none
    prove every other in form.chains {
      if other.chain == own.chain { other == own }
    } by {
      coloring.colors_decide_the_form(own.coloring, other.coloring)
    }
  }
}

spec fn are_among(some_chains: [ChainColoring], all: [ChainColoring]) -> Bool {
  every own in some_chains {
    any other in all { other == own }
  }
}

// The last of `all` is either the last of `part`, or not in it at all. The rest follows by
// induction.
proof fn compare_chains(part: [ChainColoring], all: [ChainColoring]) {
  require are_in_order(part), are_in_order(all), are_among(part, all)
  claim range_count_of(part) <= range_count_of(all)
  claim part.size < all.size or part == all

  top = part.last() else return
  rest = all[..all.size - 1]
  if top == all[all.size - 1] {
    compare_chains(part[..part.size - 1], rest)
  } else {
    compare_chains(part, rest)
  }
}
