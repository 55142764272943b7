const some_id = "0123456789abcdef0123456789abcdef"

test "a member's malformed command is refused with the word for what's wrong" {
  cases: List<(Text, Rejection)> = [
    ("", :unknown),
    ("list", :unknown),
    ("REQUEST", :arguments),
    ("REQUEST 5 1ubq front", :arguments),
    ("REQUEST -1 1ubq front 8x6", :priority),
    ("RESIZE nonsense 0x0 more", :arguments),
    ("RESIZE nonsense 0x0", :size),
    ("RESIZE nonsense 8x6", :missing),
    ("LIST all", :arguments),
    ("CONFIRM {some_id} {some_id}", :arguments),
    ("FETCH {some_id}0", :missing),
    ("INBOX soon", :seconds),
    ("INBOX -1", :seconds),
  ]
  (line, expected) = each(cases)
  expect parse_member_command(line) fails reason and reason == expected
}

test "a renderer's malformed command is refused with the word for what's wrong" {
  cases: List<(Text, Rejection)> = [
    ("", :unknown),
    ("TAKE 1 2", :arguments),
    ("TAKE 3601", :seconds),
    ("TAKE chains", :seconds),
    ("TAKE 1 CHAINS", :arguments),
    ("TAKE CHAINS 1 2", :arguments),
    ("TAKE CHAINS 3601", :seconds),
    ("RENEW {some_id}", :arguments),
    ("RENEW {some_id} first", :arguments),
    ("DELIVER {some_id}", :arguments),
    ("DELIVER {some_id} -1", :size),
    ("FAIL {some_id}", :arguments),
    ("FAIL {some_id} out of memory", :arguments),
  ]
  (line, expected) = each(cases)
  expect parse_renderer_command(line) fails reason and reason == expected
}

test "a renderer says in each TAKE whether it draws chains" {
  expect parse_renderer_command("TAKE") == :take_job(:plain, 0s)
  expect parse_renderer_command("TAKE 30") == :take_job(:plain, 30s)
  expect parse_renderer_command("TAKE CHAINS") == :take_job(:chains, 0s)
  expect parse_renderer_command("TAKE CHAINS 30") == :take_job(:chains, 30s)
}

test "a request may be large if it has a chain or a long line, and no other command may" {
  expect not may_be_large_request("REQUEST 5 m v 8x6 1=#f00".pad_end(1_024))
  expect may_be_large_request("REQUEST 5 m v 8x6 1=#f00".pad_end(1_025))
  expect may_be_large_request(" REQUEST\t5 m v 8x6 A:1=#f00")
  expect not may_be_large_request("SHOW a:b".pad_end(1_025))
}

test "a line that isn't UTF-8 is refused" {
  expect parse_sign_in(concat(["MEMBER ", [0xff]])) fails :denied
  expect parse_member_command(concat(["LIST ", [0xff]])) fails :unknown
  expect parse_renderer_command(concat(["TAKE ", [0xff]])) fails :unknown
}

test "a renderer's line that isn't UTF-8 is refused as such, whatever else is wrong with it" {
  start = each("FAIL ", "FAIL abc ", "RENEW abc ", "TAKE 1 2 3 ", "DELIVER {some_id} 1 ")
  expect parse_renderer_command(concat([start, [0xff]])) fails :unknown
}

test "a reason of 1,000 bytes is kept whole" {
  reason = "x".repeat(1_000)
  expect parse_renderer_command("FAIL {some_id} 2 {reason}") == :give_up(some_id, 2, reason)
}

// The parts of a reason, each with what a member should see of it.
table Part    | bytes: List<u8>          | shown: Str {
  letter      | [0x78]                   | "x"
  accented    | [0xc3, 0xa9]             | "é"
  emoji       | [0xf0, 0x9f, 0xa7, 0xac] | "🧬"
  replacement | [0xef, 0xbf, 0xbd]       | "�"
  escape      | [0x1b]                   | "?"
  nul         | [0]                      | "?"
  c1_control  | [0xc2, 0x9b]             | "?"
  reversal    | [0xe2, 0x80, 0xae]       | "?"
  latin1      | [0xe9]                   | "?"
  cut_off     | [0xf0, 0x9f, 0xa7]       | "???"
  surrogate   | [0xed, 0xa0, 0x80]       | "???"
  space       | [0x20]                   | " "
  tab         | [0x09]                   | " "
  line_start  | [0x0d]                   | " "
}

type Padding = Int where 980 <= it <= 1_001

test "a reason is cleaned, and then cut to whole characters" (
  padding: Padding?,
  parts: List<Part>,
) {
  start = "x".repeat(padding else 0)
  var expected = (start + parts.map(part => part.shown).join("")).words().list().join(" ")
  while expected.size > 1_000 { _ = expected.pop() }
  if expected.is_empty() { expected = "no reason given" }

  line = concat(["FAIL {some_id} 2 {start}", parts.flat_map(part => copy part.bytes)])
  expect parse_renderer_command(line) == :give_up(some_id, 2, expected)
}

test "no bytes in a reason get a FAIL refused, or reach a terminal unsafely" (bytes: List<u8>) {
  expect parse_renderer_command(concat(["FAIL {some_id} 2 ", bytes])) is :give_up(id, 2, reason)
    and id == some_id
    and reason.char_list().all(char => not char.is_unsafe_to_print())
}
