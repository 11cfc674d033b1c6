import codec
import ./helpers { hdlc, step_of }
import ./values { spaced_hex }

const doubling = `escapes { [10] as [10 10] }`

// Returns each field's bytes, with its escapes undone.
fn split(fields: Str, given: Str, hex: Str, escapes: Str = hdlc) -> Text {
  step = step_of(fields, given, escapes)
  context = Context { step, echoed: Map() }
  wire = codec.from_hex(hex.replace(" ", "")) else panic("{hex} isn't hex")
  reading = Decoder { context, wire }.decode()
  reading.pieces.map(piece => piece.map(it => spaced_hex(it.plain)) else "?").join("|")
}

test "a fixed size counts bytes before escaping" {
  expect split("a u16be, b u8 raw, c u8", "a = 0, b = 0, c = 0", "7D 5E 01 7D 5E") == "7E 01|7D|5E"
}

test "an earlier field may give a size, before or after escaping" {
  given = "n = 0, x = [], y = []"
  expect split("n u8, x bytes(n), y bytes", given, "02 7D 5E 01 02") == "02|7E 01|02"
  expect split("n u8, x bytes(n after escaping), y bytes", given, "02 7D 5E 01 02") == "02|7E|01 02"
  expect split("n i8, x bytes(n), y bytes", given, each("FF 01", "02 01")).ends_with("|?|?")
}

test "a field with no size leaves room for a trailer, escaped or not" {
  fields = "x bytes, sum u8 = 0, end u8 raw = 0"
  expect split(fields, "x = []", "01 02 03 7E") == "01 02|03|7E"
  expect split(fields, "x = []", "01 7D 5E 7E") == "01|7E|7E"
  expect split(fields, "x = []", "03 7E") == "|03|7E"
  expect split(fields, "x = []", "7E") == "?|?|?"
  expect split("x bytes, end bytes(2) raw = []", "x = []", "10 10 10 03", doubling) == "10|10 03"
}

test "a bad digit spoils only its own field" {
  expect split("a dec2, b u8", "a = 0, b = 0", "31 41 05") == "?|05"
}

test "a field ends at the first delimiter that isn't escaped" {
  fields = "x bytes until end, end bytes(2) raw = [10 03], y bytes"
  expect split(fields, "x = [], y = []", "10 10 03 10 03 07", doubling) == "10 03|10 03|07"
  expect split(fields, "x = [], y = []", "10 10 03", doubling) == "?|?|?"
}
