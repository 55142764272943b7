fn standard(text: Str) -> Text { parse(text.words().list()).text() }

test "only a Protein Data Bank id ignores case" {
  expect standard("1ubq front 0800x600") == "1UBQ front 800x600"
  expect standard("Model_2.cif Front 1x32768") == "Model_2.cif Front 1x32768"
  expect standard("actb 30,-45,0 1x1") == "actb 30,-45,0 1x1"
  expect standard("9xYz 1ubq 1x1") == "9XYZ 1ubq 1x1"
  for name in ["0abc", "1ab", "1abcd", "1a_c", "1a.c"] {
    expect standard("{name} front 1x1") == "{name} front 1x1"
  }
}

test "a name may have 128 letters, digits and marks" {
  name = "0aZ_-.,9".repeat(16)
  expect standard("{name} {name} 32768x1") == "{name} {name} 32768x1"
}

test "a name can't pass for a path or an option" {
  name = each("../secret", "a/b", "-rf", ".hidden", "a;b", "é", "a".repeat(129))
  expect standard("{name} front 1x1") fails :structure
  expect standard("1ubq {name} 1x1") fails :view
}

test "a size is two numbers of pixels" {
  size = each("800", "800x", "x600", "0x1", "1x32769", "-1x1", "1x1x1", "99999999999999999999x1")
  expect standard("1ubq front {size}") fails :size
}

fn colors(ranges: Str) -> Text { standard("m v 1x1 {ranges}").trim_prefix("m v 1x1").trim() }

test "ranges are sorted, joined and painted over" {
  expect colors("6..9=#1aF 1..5=#11AAff") == "1..9=#11aaff"
  expect colors("1..9=#000 5=#fff") == "1..4=#000000 5..5=#ffffff 6..9=#000000"
  expect colors("5=#fff 1..9=#000") == "1..9=#000000"
  expect colors("-5..-1=#000 1..2=#000") == "-5..-1=#000000 1..2=#000000"
  expect colors("") == ""
}

test "a residue's number may have a sign, leading zeros and nine digits" {
  expect colors("-999999999..999999999=#fff") == "-999999999..999999999=#ffffff"
  expect colors("-7=#fff +7=#fff") == "-7..-7=#ffffff 7..7=#ffffff"
  expect colors("-01..-0=#fff 0000000001=#fff") == "-1..1=#ffffff"
  expect colors("-1000000000=#fff") fails :range
}

test "each short color reaches the renderer with its digits doubled" {
  digits = "0123456789abcdef".char_list()
  for r in digits {
    for g in digits {
      for b in digits { expect colors("1=#{r}{g}{b}") == "1..1=#{r}{r}{g}{g}{b}{b}" }
    }
  }
}

test "a bad range or color is refused" {
  for range in ["9..1", "1..", "..1", "", "1-9", "1...9", "52A", "1..1000000000"] {
    expect colors("{range}=#000") fails :range
  }

  for color in [
    "", "=", "=red", "=fff", "=#ffff", "=#ggg", "=#+ff", "=#0000000", "=#000:1", "=A:1=#000",
  ] {
    expect colors("1{color}") fails :color
  }
}

test "a request may have 5,000 ranges" {
  expect colors("1=#000 ".repeat(5_000)) == "1..1=#000000"
  expect colors("1=#000 ".repeat(5_001)) fails :arguments
}

// ## Chains

const all = "-999999999..999999999"

test "a star stands for every number" {
  expect colors("*=#ccc") == "{all}=#cccccc"
  expect colors("B:*=#00f") == "B:{all}=#0000ff"
  expect colors("*=#ccc A:*=#ccc") == "{all}=#cccccc"
}

test "a chain has ranges only where it differs from the ranges without a chain" {
  expect colors("A:1..10=#f00 4..6=#00f") == "4..6=#0000ff A:1..3=#ff0000 A:7..10=#ff0000"
  expect colors("4..6=#00f A:1..10=#f00") == "4..6=#0000ff A:1..10=#ff0000"
  expect colors("1..10=#ccc B:5..15=#ccc") == "1..10=#cccccc B:11..15=#cccccc"
  expect colors("1..9=#ccc A:*=#f00 A:*=#ccc")
    == "1..9=#cccccc A:-999999999..0=#cccccc A:10..999999999=#cccccc"
}

test "chains are compared exactly, and come in ASCII order" {
  expect colors("a,B,AA,9,A,A:1=#000")
    == "9:1..1=#000000 A:1..1=#000000 AA:1..1=#000000 B:1..1=#000000 a:1..1=#000000"
  expect colors("9,zZ09,10,09:-1=#000")
    == "09:-1..-1=#000000 10:-1..-1=#000000 9:-1..-1=#000000 zZ09:-1..-1=#000000"
}

test "a malformed chain or list is refused" {
  lists = ["", "A,", ",A", "A,,B", "ABCDE", "A-B", "A_", "é", "*", "A,*", "A:B"]
  for list in lists { expect colors("{list}:1=#f00") fails :range }
  for range in ["", "1..*", "*..1", "**", "52A", "9..1", "1,2"] {
    expect colors("A:{range}=#f00") fails :range
  }

  for color in ["", "=red"] { expect colors("A:1{color}") fails :color }
}

test "a range counts toward the 5,000 once for each chain that it lists" {
  expect colors("A,B:1=#f00 ".repeat(2_500)) == "A:1..1=#ff0000 B:1..1=#ff0000"
  expect colors("A,B:1=#f00 ".repeat(2_500) + "1=#000") fails :arguments
  expect colors("A,".repeat(4_999) + "A:1=#f00") == "A:1..1=#ff0000"
  expect colors("A,".repeat(5_000) + "A:1=#f00") fails :arguments
}

// Returns ranges for whole chains, which the ranges after them cut into pieces.
fn striped(chain_count: Size, stripe_count: Size) -> Text {
  chains = List.filled_by(chain_count, i => "{i + 1}:*=#f00")
  stripes = List.filled_by(stripe_count, i => "{2 * i + 2}=#00f")
  (chains + stripes).join(" ")
}

test "a standard form may have 10,000 ranges" {
  expect colors("{striped(100, 98)} X,Y:1=#0f0").words().count() == 10_000
  expect colors("{striped(100, 98)} X,Y,Z:1=#0f0") fails :detail
}

test "detail that's painted over doesn't count" {
  expect colors(striped(2_500, 2_499)) fails :detail
  expect colors("{striped(2_500, 2_499)} *=#ccc") == "{all}=#cccccc"
}

test "the text that a renderer gets reads back as the same figure" (
  width: Pixels,
  height: Pixels,
  ranges: List<(u8, Span)>,
) {
  lists: List<List<Chain>> = [[], ["A"], ["a", "1234"]]
  strokes = ranges.map(((pick, span)) => Stroke { chains: lists[pick % 3], span })
  Scheme { common, chains } = scheme.standard_form(strokes) else panic("it's small")
  figure = Figure { structure: "1UBQ", view: "front", width, height, coloring: common, chains }
  expect parse(figure.text().words().list()) == figure
}
