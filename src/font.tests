const style = Style { size: 10.0, color: Pixel { red: 255, green: 255, blue: 255 } }

fn written(text: Str) -> List<u8> {
  var sheet = Canvas(60, 20)
  style.write(edit sheet, vec2(2.0, 14.0), text)
  sheet.ppm()
}

test "every printable ASCII character has a shape of its own" {
  shapes = List.filled_by(95, index => written("{Char(u8(32 + index))}"))
  expect Set.of(shapes + [written("°"), written("月")]).size == 97
}

expect written("Éos") == written("Eos")
expect written("月") == written("Ω")
expect style.width("") == 0.0 and style.width("mm") == 2.0 * style.width("m")
expect style.wrap("mm m mmmmm", 40.0) == ["mm m", "mmm", "mm"]

test "wrapping keeps every letter, in order, and every line fits" (word_sizes: List<u8>, room: u8) {
  var words = List<Text>()
  for index, size in word_sizes { words.push("{index}{"é".repeat(Int(size % 20))}") }

  max_width = 15.0 + F64(room)
  lines = style.wrap(words.join(" "), max_width)
  expect lines.join("").replace(" ", "") == words.join("")
  expect lines.all(line => style.width(line) <= max_width)
}
