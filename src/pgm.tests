// Returns the header that the bytes begin with, and the number of bytes after it.
fn parse(bytes: [u8]) -> (Header, Int)? {
  var parser = HeaderParser.new()
  for at, byte in bytes {
    if parser.push(byte) is some(header) { return (header, bytes.size - at - 1) }
  }

  none
}

test "a header's parts are separated by whitespace or comments" {
  text = each(
    "P5 96 8 255 ",
    "\n \tP5\r\n96\u{b}8\u{c}255\r",
    "P5\n# roof camera 1 2 3\n96 8\n255\n",
    "P5#a\n96#b\r8#\n#c#\n255\n",
    "P5 000000000000000000000000096 08 0255\n",
  )
  expect parse(text) == (Header { width: 96, height: 8, maximum: 255 }, 0)
}

test "just one byte of whitespace ends a header" {
  expect parse("P5 8192 8192 65535\r\n#")
    == (Header { width: 8192, height: 8192, maximum: 65_535 }, 2)
  expect parse("P5 8 8 1") is none
}

test "anything else is a bad header" {
  text = each(
    "P2 8 8 255\n",
    "p5 8 8 255\n",
    "P 5 8 8 255\n",
    "P58 8 255\n",
    "#a\nP5 8 8 255\n",
    "P5 8x8 255\n",
    "P5 +8 8 255\n",
    "P5 8 -8 255\n",
    "P5 8 8 255#a\n",
    "P5 8 8 255x",
    "P5 8 8 0\n",
    "P5 8 8 65536\n",
    "P5 8 8 18446744073709551871\n",
    "\u{0}",
  )
  expect parse(text) fails :bad_header
}

test "a side has to be within the limits" {
  side = each("0", "12", "8200", "65544", "18446744073709551624")
  expect parse("P5 {side} 8 255\n") fails :bad_size
  expect parse("P5 8 {side} 255\n") fails :bad_size
}

test "a sample is one byte up to a maximum of 255, and then two with the high one first" {
  body = List.filled_by(128, at => u8(at))
  var samples = [u16(9); 2]
  Header { width: 8, height: 8, maximum: 255 }.unpack(body, 1, edit samples)
  expect samples == [1, 2]
  Header { width: 8, height: 8, maximum: 256 }.unpack(body, 1, edit samples)
  expect samples == [0x0203, 0x0405]
}

test "a sample may reach the maximum, but not pass it" {
  header = Header { width: 8, height: 8, maximum: each(1, 254, 256, 4095, 65_534) }
  (index, excess) = (each(0, 33, 63), each(0, 1))
  var body = List.filled(header.body_size(), u8(0))
  size = header.sample_size()
  body[index * size..][..size].copy_from(u16(header.maximum + excess).be_bytes()[2 - size..])
  expect header.allows(body) == (excess == 0)
}
