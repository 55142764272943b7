// What a request's words mean, as README.md gives it. This is only for claims. It says how a thing
// is written and not how to read it, and must share no code with the parser that it checks.
import ./coloring { Span }
import ./figure { Figure }
import ./scheme { Chain, Scheme, Stroke }

// `REQUEST PRIORITY FIGURE`.
pub spec fn spells_request(words: [Str], priority: Int, figure: Figure) -> Bool {
  words.size >= 2
    and words[0] == "REQUEST"
    and spells_number(words[1], 10, priority)
    and spells_figure(words[2..], figure)
}

// `STRUCTURE VIEW WIDTHxHEIGHT`, and then ranges whose standard form is the figure's colors.
pub spec fn spells_figure(words: [Str], figure: Figure) -> Bool {
  words.size >= 3
    and spells_structure(words[0], figure.structure)
    and words[1] == figure.view
    and spells_size(words[2], figure.width, figure.height)
    and any strokes: List<Stroke> {
      spells_strokes(words[3..], strokes) and is_colored_by(figure, strokes)
    }
}

// A range counts once for each chain that it lists.
spec fn is_colored_by(figure: Figure, strokes: [Stroke]) -> Bool {
  colors = Scheme { common: figure.coloring, chains: figure.chains }
  colors.is_form_of(strokes)
    and strokes.sum(stroke => max(stroke.chains.size, 1)) <= 5_000
    and colors.range_count() <= 10_000
}

// A Protein Data Bank id stands for the same id in capitals. Any other name stands for itself.
pub spec fn spells_structure(word: [u8], name: [u8]) -> Bool {
  if word.size == 4 and '1' <= word[0] <= '9' and (every byte in word { digit_of(byte) < 36 }) {
    name.size == 4 and every i in 0..4 {
      Int(name[i]) == if word[i] >= 'a' { word[i] - 32 } else { Int(word[i]) }
    }
  } else {
    name == word
  }
}

// `WIDTHxHEIGHT`.
pub spec fn spells_size(word: [u8], width: Int, height: Int) -> Bool {
  any at in 0..word.size {
    word[at] == 'x'
      and spells_number(word[..at], 10, width)
      and spells_number(word[at + 1..], 10, height)
  }
}

spec fn spells_strokes(words: [Str], strokes: [Stroke]) -> Bool {
  words.size == strokes.size and every i in 0..words.size { spells_stroke(words[i], strokes[i]) }
}

// `RANGE=COLOR`, or `CHAINS:RANGE=COLOR`.
pub spec fn spells_stroke(word: [u8], stroke: Stroke) -> Bool {
  if stroke.chains.size == 0 { return spells_span(word, stroke.span) }
  any at in 0..word.size {
    word[at] == ':'
      and spells_chains(word[..at], stroke.chains)
      and spells_span(word[at + 1..], stroke.span)
  }
}

// Chains with commas between them. `parts` is std's.
pub spec fn spells_chains(text: [u8], chains: [Chain]) -> Bool {
  names = text.parts(',')
  names.size == chains.size and every i in 0..names.size { names[i] == chains[i].bytes }
}

// `#rrggbb` in either case, or `#rgb`, which is short for each digit written twice.
pub spec fn spells_color(text: [u8], color: Int) -> Bool {
  match text {
    ['#', r, g, b] => spells_number([r, r, g, g, b, b], 16, color)
    ['#', _, _, _, _, _, _] => spells_number(text[1..], 16, color)
    else => false
  }
}

spec fn spells_number(digits: [u8], radix: Int, number: Int) -> Bool {
  digits.size > 0
    and (every digit in digits { digit_of(digit) < radix })
    and value_of_digits(digits, radix) == number
}

// `FIRST..LAST`, a lone number for a range of one, or `*` for every number. `parsed_int` is std's,
// and allows a sign.
pub spec fn spells_range(text: [u8], first: Int, last: Int) -> Bool {
  if text == "*" { return first == -999_999_999 and last == 999_999_999 }
  (parsed_int(text) == first and last == first) or any at in 0..text.size - 1 {
    text[at] == '.'
      and text[at + 1] == '.'
      and parsed_int(text[..at]) == first
      and parsed_int(text[at + 2..]) == last
  }
}

// `RANGE=COLOR`.
pub spec fn spells_span(word: [u8], span: Span) -> Bool {
  any at in 0..word.size {
    word[at] == '='
      and spells_range(word[..at], span.first, span.last)
      and spells_color(word[at + 1..], span.color)
  }
}

// ## A word has only one reading

pub proof fn first_colon_ends_chains(word: [u8], stroke: Stroke) {
  claim every at in 0..word.size {
    if spells_chains(word[..at], stroke.chains) {
      not word[..at].has(':') and not word[..at].has('=')
    }
  }

  prove every at in 0..word.size {
    if spells_chains(word[..at], stroke.chains) {
      not word[..at].has(':') and not word[..at].has('=')
    }
  } by {
    // Either mark would have to be in a chain's name.
    some_part_has(word[..at], ':')
    some_part_has(word[..at], '=')
  }
}

proof fn some_part_has(text: [u8], byte: u8) {
  claim if byte != ',' and text.has(byte) {
    any name in text.parts(',') { name.has(byte) }
  }

  at = text.find(',') else return parts_one(text, ',')
  some_part_has(text[at + 1..], byte)
}
