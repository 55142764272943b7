fn standard(text: Str) -> Text { parse(text.words().list()).text() }

test "only a Protein Data Bank id ignores case" {
  expect standard("1ubq front 0800x600") == "1UBQ front 800x600"
  expect standard("Model_2.cif Front 1x32768") == "Model_2.cif Front 1x32768"
  expect standard("actb 30,-45,0 1x1") == "actb 30,-45,0 1x1"
}

test "a name can't pass for a path or an option" {
  name = each("../secret", "a/b", "-rf", ".hidden", "a;b", "é", "a".repeat(129))
  expect standard("{name} front 1x1") fails :structure
  expect standard("1ubq {name} 1x1") fails :view
}

test "a size is two numbers of pixels" {
  size = each("800", "800x", "x600", "0x1", "1x32769", "-1x1", "1x1x1", "99999999999999999999x1")
  expect standard("1ubq front {size}") fails :size
}
