// Each letter stands for an item.
fn merged(base: Str, mine: Str, theirs: Str) -> Text {
  merge(base.bytes, mine.bytes, theirs.bytes).utf8_lossy()
}

test merged {
  "", "ba", "dc"      => "dcba"
  "ba", "cba", "dba"  => "dcba"
  "ba", "cba", "cdba" => "cdba"
  "cba", "ca", "dcb"  => "dc"
  "ca", "cba", "dca"  => "dcba"
  "ca", "cba", "da"   => "dba"
  "ca", "cba", "dc"   => "dcb"
  "ca", "cba", "ac"   => "acb"
  "cba", "cba", "abc" => "abc"
}
