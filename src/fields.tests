import ./helpers { refusal }

fn fields_refusal(fields: Str) -> Text? { refusal("message M from a \{ {fields} }") }

test "a badly declared field is refused" {
  expect fields_refusal("") == "M has no fields"
  expect fields_refusal("x u8, x u8") == "two fields are named x"
  expect fields_refusal("x u8 y u8") == "expected the end of the line or '}', but found 'y'"
  expect fields_refusal("x u16")
    == "expected a type such as u8, u16be, i32le, hex2, dec3, bcd4, bytes or text, but found 'u16'"
}

test "a receiver has to be able to find where each field ends" {
  expect fields_refusal("n u8, x text(n), y bytes, z bytes(4)") is none
  expect fields_refusal("x text, y bytes")
    == "x and y both have no size, so a receiver couldn't tell them apart"
  expect fields_refusal("x text(n), n u8")
    == "the size of x depends on n, which isn't sent before it"
}
