// Removes "b" from "abc", and puts it back once another tab has made this of the list.
fn put_back(list: Str) -> Text {
  var gaps = Gaps<u8>()
  gap = gaps.open("abc", 'b') else panic("it's in the list")
  var items: List<u8> = list.bytes
  items.insert(gaps.fill(list, gap, 'b'), 'b')
  items.utf8_lossy()
}

test put_back {
  "ac"   => "abc"
  "yxac" => "yxabc"
  "a"    => "ab"
  "c"    => "bc"
  "xc"   => "xbc"
  "x"    => "xb"
  "ca"   => "cab"
  "axc"  => "axbc"
  ""     => "b"
}

test "an item that's added again is new, though another tab had removed it" {
  var gaps = Gaps<u8>()
  gap = gaps.open("ab", 'a') else panic("it's in the list")
  gaps.follow("")
  expect gaps.fill("b", gap, 'a') == 1
}
