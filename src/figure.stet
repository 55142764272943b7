// A figure in standard form, and how one is read and written. Two requests mean the same picture
// when their Figures are equal.
import sha256
import ./coloring { Color, Coloring, max_residue, Residue, Span }
import ./notation
import ./rejection { Rejection }
import ./scheme { Chain, ChainColoring, Scheme, Stroke }

const max_name_size = 128
const max_pixels = 32_768
const max_ranges = 5_000

// A name is safe for a renderer to use as a file's name or as a program's argument.
pub type Name = Text where is_name(it)
pub type Pixels = Int where 1 <= it <= max_pixels

// What a renderer has said that it can draw.
pub type Ability = plain | chains

pub data Figure {
  structure: Name,
  view: Name,
  width: Pixels,
  height: Pixels,
  coloring: Coloring,  // the colors of every chain, apart from the differences below
  chains: List<ChainColoring> = [],
}

fn is_name(text: Str) -> Bool {
  1 <= text.size <= max_name_size
    and (text[0].is_letter() or text[0].is_digit())
    and text.bytes.all(byte => byte.is_letter() or byte.is_digit() or byte is '_' | '-' | '.' | ',')
}

// Reads words such as `1ubq front 800x600 1..76=#ccc A,C:48=#ff0000`.
pub fn parse(words: [Str]) -> Figure fails Rejection {
  // It returns a figure that the words mean. If they mean one, it returns that one and no other.
  claim if succeeds { notation.spells_figure(words, result) }
  claim every figure: Figure {
    if notation.spells_figure(words, figure) { succeeds and result == figure }
  }

  [structure_word, view_word, size, ..] = words else fail Rejection.arguments
  ranges = words[3..]
  if ranges.size > max_ranges { fail Rejection.arguments }
  (width, height) = parse_size(size) else fail Rejection.size
  structure = parse_structure(structure_word) else fail Rejection.structure
  view = Name.of(view_word) else fail Rejection.view
  strokes = ranges.map(word => parse_stroke(word))
  if strokes.sum(stroke => max(stroke.chains.size, 1)) > max_ranges { fail Rejection.arguments }
  Scheme { common, chains } = scheme.standard_form(strokes) else fail Rejection.detail
  Figure { structure, view, width, height, coloring: common, chains }
}

// The Protein Data Bank's ids ignore case. Any other name may be a file's, so its case is kept.
fn parse_structure(word: Str) -> Name? {
  claim if result is some(name) { notation.spells_structure(word, name) }
  claim every name: Name {
    if notation.spells_structure(word, name) { result == name }
  }

  is_pdb_id = word.size == 4
    and word[0] is '1'..='9'
    and word.bytes.all(byte => byte.is_letter() or byte.is_digit())

  if is_pdb_id { Name.of(word.upper_ascii()) } else { Name.of(word) }
}

pub fn parse_size(word: Str) -> (Pixels, Pixels)? {
  claim if result is some((width, height)) { notation.spells_size(word, width, height) }
  claim every width: Pixels, height: Pixels {
    if notation.spells_size(word, width, height) { result == (width, height) }
  }

  (width, height) = word.cut('x')
  (try parse_pixels(width), try parse_pixels(try height))
}

fn parse_pixels(digits: Str) -> Pixels? { Pixels.of(try digits.parse_digits(10)) }

fn parse_stroke(word: Str) -> Stroke fails Rejection {
  claim if succeeds { notation.spells_stroke(word, result) }
  claim every stroke: Stroke {
    if notation.spells_stroke(word, stroke) { succeeds and result == stroke }
  } by {
    notation.first_colon_ends_chains(word, stroke)
  }

  // A colon after the `=` is part of a bad color.
  if word.cut(':') is (list, some(rest)) and not list.has('=') {
    return Stroke { chains: parse_chains(list), span: parse_span(rest) }
  }

  Stroke { chains: [], span: parse_span(word) }
}

fn parse_chains(list: Str) -> List<Chain> fails Rejection {
  claim if succeeds { notation.spells_chains(list, result) }
  claim every chains: List<Chain> {
    if notation.spells_chains(list, chains) { succeeds and result == chains }
  }

  list.split(',').list().map(name => Chain.of(name) else fail Rejection.range)
}

fn parse_span(word: Str) -> Span fails Rejection {
  claim if succeeds { notation.spells_span(word, result) }
  claim every span: Span {
    if notation.spells_span(word, span) { succeeds and result == span }
  }

  (range, color) = word.cut('=')
  (first, last) = parse_range(range) else fail Rejection.range
  Span {
    first,
    last,
    color: parse_color(color else fail Rejection.color) else fail Rejection.color,
  }
}

fn parse_range(text: Str) -> (Residue, Residue)? {
  claim if result is some((first, last)) {
    first <= last and notation.spells_range(text, first, last)
  }

  claim every first: Residue, last: Residue {
    if first <= last and notation.spells_range(text, first, last) { result == (first, last) }
  }

  if text == "*" { return (-max_residue, max_residue) }
  (from, to) = text.cut_text("..")
  first = try Residue.of(try from.to_int())
  last = try Residue.of(try (to else from).to_int())
  if first <= last { (first, last) } else { none }
}

// There are no names for colors, because programs disagree about them: green is #00ff00 in PyMOL
// and #008000 on the web.
fn parse_color(text: Str) -> Color? {
  claim if result is some(color) { notation.spells_color(text, color) }
  claim every color: Color {
    if notation.spells_color(text, color) { result == color }
  }

  digits = try text.strip_prefix("#")
  value = try digits.parse_digits(16)
  match digits.size {
    6 => Color.of(value)
    3 => Color.of(value / 0x100 * 0x110000 + value / 0x10 % 0x10 * 0x1100 + value % 0x10 * 0x11)
    else => none
  }
}

pub fn Figure.has_chains(self) -> Bool { not @chains.is_empty() }

// Returns everything but the colors.
pub fn Figure.settings_text(self) -> Text { "{@structure} {@view} {@width}x{@height}" }

// Returns the figure in a request's own notation.
pub fn Figure.text(self) -> Text {
  var text = @settings_text()
  for span in @coloring.spans { add_range(edit text, "", span) }
  for own in @chains {
    prefix = "{own.chain}:"
    for span in own.coloring.spans { add_range(edit text, prefix, span) }
  }

  text
}

fn add_range(edit text: Text, prefix: Str, span: Span) {
  text.add(" {prefix}{span.first}..{span.last}=#{span.color.hex(6)}")
}

pub fn Figure.digest(self) -> [u8; 32] { sha256.sha256(@text()) }
