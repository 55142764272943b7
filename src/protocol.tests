const some_id = "0123456789abcdef0123456789abcdef"

test "a member's malformed command is refused with the word for what's wrong" {
  cases: List<(Text, Rejection)> = [
    ("", :unknown),
    ("list", :unknown),
    ("REQUEST", :arguments),
    ("REQUEST 5 1ubq front", :arguments),
    ("REQUEST -1 1ubq front 8x6", :priority),
    ("RESIZE nonsense 0x0 more", :arguments),
    ("RESIZE nonsense 0x0", :size),
    ("RESIZE nonsense 8x6", :missing),
    ("LIST all", :arguments),
    ("CONFIRM {some_id} {some_id}", :arguments),
    ("FETCH {some_id}0", :missing),
    ("INBOX soon", :seconds),
    ("INBOX -1", :seconds),
  ]
  (line, expected) = each(cases)
  expect parse_member_command(line) fails reason and reason == expected
}

test "a renderer's malformed command is refused with the word for what's wrong" {
  cases: List<(Text, Rejection)> = [
    ("", :unknown),
    ("TAKE 1 2", :arguments),
    ("TAKE 3601", :seconds),
    ("TAKE chains", :seconds),
    ("TAKE 1 CHAINS", :arguments),
    ("TAKE CHAINS 1 2", :arguments),
    ("TAKE CHAINS 3601", :seconds),
    ("RENEW {some_id}", :arguments),
    ("RENEW {some_id} first", :arguments),
    ("DELIVER {some_id}", :arguments),
    ("DELIVER {some_id} -1", :size),
    ("FAIL {some_id}", :arguments),
    ("FAIL {some_id} out of memory", :arguments),
  ]
  (line, expected) = each(cases)
  expect parse_renderer_command(line) fails reason and reason == expected
}

test "a renderer says in each TAKE whether it draws chains" {
  expect parse_renderer_command("TAKE") == :take_job(:plain, 0s)
  expect parse_renderer_command("TAKE 30") == :take_job(:plain, 30s)
  expect parse_renderer_command("TAKE CHAINS") == :take_job(:chains, 0s)
  expect parse_renderer_command("TAKE CHAINS 30") == :take_job(:chains, 30s)
}

test "a line that isn't UTF-8 is refused" {
  expect parse_sign_in(concat(["MEMBER ", [0xff]])) fails :denied
  expect parse_member_command(concat(["LIST ", [0xff]])) fails :unknown
  expect parse_renderer_command(concat(["TAKE ", [0xff]])) fails :unknown
}

test "a reason may have 1,000 bytes" {
  reason = "x".repeat(1_000)
  expect parse_renderer_command("FAIL {some_id} 2 {reason}") == :give_up(some_id, 2, reason)
}
