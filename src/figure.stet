// A figure in standard form, and how one is read and written. Two requests mean the same picture
// when their Figures are equal.
import sha256
import ./rejection { Rejection }

const max_name_size = 128
const max_pixels = 32_768

// A name is safe for a renderer to use as a file's name or as a program's argument.
pub type Name = Text where is_name(it)
pub type Pixels = Int where 1 <= it <= max_pixels

pub data Figure { structure: Name, view: Name, width: Pixels, height: Pixels }

fn is_name(text: Str) -> Bool {
  1 <= text.size <= max_name_size
    and (text[0].is_letter() or text[0].is_digit())
    and text.bytes.all(byte => byte.is_letter() or byte.is_digit() or byte is '_' | '-' | '.' | ',')
}

// Reads words such as `1ubq front 800x600`.
pub fn parse(words: [Str]) -> Figure fails Rejection {
  [structure, view, size] = words else fail Rejection.arguments
  (width, height) = parse_size(size) else fail Rejection.size
  Figure {
    structure: parse_structure(structure) else fail Rejection.structure,
    view: Name.of(view) else fail Rejection.view,
    width,
    height,
  }
}

// The Protein Data Bank's ids ignore case. Any other name may be a file's, so its case is kept.
fn parse_structure(word: Str) -> Name? {
  is_pdb_id = word.size == 4
    and word[0] is '1'..='9'
    and word.bytes.all(byte => byte.is_letter() or byte.is_digit())

  if is_pdb_id { Name.of(word.upper_ascii()) } else { Name.of(word) }
}

fn parse_size(word: Str) -> (Pixels, Pixels)? {
  (width, height) = word.cut('x')
  (try parse_pixels(width), try parse_pixels(try height))
}

fn parse_pixels(digits: Str) -> Pixels? { Pixels.of(try digits.parse_digits(10)) }

// Returns the figure as a request would give it.
pub fn Figure.text(self) -> Text { "{@structure} {@view} {@width}x{@height}" }

pub fn Figure.digest(self) -> [u8; 32] { sha256.sha256(@text()) }
