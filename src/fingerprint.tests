test "line endings make no difference" {
  expect of(each("1 2\r\n3\r\n", "1 2\r3\r", "1 2\r\n3\n", "1 2\n3")) == of("1 2\n3\n")
}

test "any difference but line endings changes the fingerprint" {
  other = each("1 2 \n3\n", "1 2\n3\n\n", "1 23\n", "1 2\n\r3\n", "\u{feff}1 2\n3\n")
  expect of(other) != of("1 2\n3\n")
  expect of("") != of("\n")
}

table Symbol | byte: u8 {
  cr         | '\r'
  lf         | '\n'
  letter     | 'a'
  not_utf8   | 0xb0
}

test "a fingerprint is the hash of the plain lines, wherever the chunks end" (
  chunks: List<List<Symbol>>,
) {
  var fingerprinter = Fingerprinter.new(), whole = List<u8>()
  for symbols in chunks {
    chunk = symbols.map(symbol => symbol.byte)
    fingerprinter.add(chunk)
    whole.extend(chunk)
  }

  var plain = whole.replace("\r\n", "\n").replace("\r", "\n")
  if not plain.is_empty() and not plain.ends_with("\n") { plain.push('\n') }
  expect fingerprinter.finish() == sha256.sha256(plain)
}
