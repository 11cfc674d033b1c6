import ./helpers { file_of, manual_of, refusal }
import ./values { quoted }

fn fields_refusal(fields: Str) -> Text? { refusal(file_of(fields, declarations: "")) }

test "a badly declared field is refused" {
  expect fields_refusal("") == "M has no fields"
  expect fields_refusal("x u8, x u8") == "two fields are named x"
  expect fields_refusal("x u8 y u8") == "expected the end of the line or '}', but found 'y'"
  expect fields_refusal("x u16")
    == "expected a type such as u8, u16be, i32le, hex2, dec3, bcd4, bytes or text, but found 'u16'"
}

test "a receiver has to be able to find where each field ends" {
  expect fields_refusal("n u8, x text(n), y bytes, z bytes(4)") is none
  expect fields_refusal("x text, y bytes = [0D 0A]") is none
  expect fields_refusal(each("x text, y bytes", "x text, y bytes default [0D 0A]"))
    == "x and y both have no size, so a receiver couldn't tell them apart"
  expect fields_refusal("x text(n), n u8")
    == "the size of x depends on n, which isn't sent before it"
}

test "a delimiter is a constant that comes next" {
  expect fields_refusal("x text until y, y u8 = 0, z text") is none
  expect fields_refusal(each("x text until y", "x text until y, z u8 = 0, y u8 = 0"))
    == "x ends at y, which has to be the next field"
  expect fields_refusal("x text until y, y u8 = 256") == "y: 256 isn't from 0 to 255"

  y = each("u8", "u8 default 0", "u8 = length(x)", "bytes(0) = []")
  expect fields_refusal("x text until y, y {y}")
    == "y ends another field, so it has to be a constant of one byte or more"
}

test "a constant may be calculated" {
  expect fields_refusal(`start bytes = [02] + "ID", x text`) is none
  expect fields_refusal("n u8, x bytes(n - length(pad)), pad bytes(2 * 2)") is none
}

fn extents(constant: Str, size: Str) -> List<Text> {
  fields = "x bytes, y text until z, z text = {constant}, pad bytes({size})"
  manual = manual_of(file_of(fields, declarations: ""))
  manual.protocol.messages["M"].layout.fields.map(field => match field.extent {
    :fixed(count) => "{count}"
    :until(delimiter) => quoted(delimiter)
    :counted(_, _) | :rest => "varies"
  })
}

test "where a field ends doesn't depend on how a constant is written" (
  head: List<u8>,
  last: u8,
  words: u16,
) {
  expect extents("{quoted(head)} + ({quoted([last])})", "{words} * 2")
    == extents(quoted(head + [last]), "{Int(words) * 2}")
}
