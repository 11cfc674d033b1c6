import ./helpers { step_of }

fn attempt(fields: Str, given: Str) -> Attempt {
  step = step_of(fields, given)
  context = Context { step, echoed: Map() }
  context.encode(context.stated_shape())
}

fn encoded(fields: Str, given: Str) -> Text {
  attempt(fields, given).pieces
    .map(piece => piece.map(it => values.spaced_hex(it.wire)) else "?")
    .join("|")
}

test "a length and a checksum cover the bytes before or after escaping" {
  expect encoded("n u8 = length(x), x bytes, sum u8 = sum8(x)", "x = [7E 01]") == "02|7D 5E 01|7F"
  expect encoded(
    "n u8 = length(x after escaping), x bytes, sum u8 = sum8(x after escaping)",
    "x = [7E 01]",
  ) == "03|7D 5E 01|DC"
}

test "a computed field is escaped too, unless it's raw" {
  expect encoded("x u8 raw, sum u8 = sum8(x)", "x = 0x7E") == "7E|7D 5E"
}

test "a field may be computed from those after it" {
  expect encoded("sum u8 = xor8(n..x), n u8 = length(sum..x), x text", `x = "A"`) == "42|03|41"
}

test "a length or a checksum that doesn't fit is a fault, and isn't cut" {
  long = "x = [{"00".repeat(256)}]"
  expect attempt("n u8 = length(x), x bytes", long).faults[0] == "256 isn't from 0 to 255"
  expect encoded("x u8, crc u8 = crc32(x), sum u8 = sum8(crc)", "x = 1") == "01|?|?"
}

test "a field has to have the size that earlier fields give it" {
  expect attempt("n u8, x bytes(n * 2)", "n = 1, x = [01 02]").faults.is_empty()
  expect attempt("n u8, x bytes(n * 2)", "n = 2, x = [01 02]").faults[1]
    == "it has 2 bytes, but its size is n * 2, which is 4"
}
