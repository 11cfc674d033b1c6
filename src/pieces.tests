import ./helpers { hdlc, manual_of }

fn sample_fields() -> List<Frozen<Field>> {
  manual = manual_of(hdlc + `message M from a { flag u8 raw, id u16be, tag bytes(2) }`)
  manual.protocol.messages["M"].layout.fields
}

test "a value that doesn't suit its field is refused" {
  [flag, _, tag] = sample_fields() else panic("there are three fields")
  expect Piece(flag, :number(256)) fails BadValue { reason: "256 isn't from 0 to 255" }
  expect Piece(tag, :bytes([1])) fails BadValue { reason: "it has 1 byte, but its size is 2" }
  expect Piece(flag, :bytes([1])) fails BadValue { .. }
  expect Piece(tag, :number(1)) fails BadValue { .. }
}

test "coverage is known as soon as the pieces that it needs are" {
  fields = sample_fields()
  partial: Partial = [Piece(fields[0], :number(0x7E)), Piece(fields[1], :number(0x7E)), none]
  expect covered_bytes([0, 1], :before, partial) == [0x7E, 0, 0x7E]
  expect covered_bytes([0, 1], :after, partial) == [0x7E, 0, 0x7D, 0x5E]
  expect covered_bytes([1, 2], :before, partial) is none
  expect covered_size([1, 2], :before, Shape(fields), partial) == 4
  expect covered_size([0, 1], :after, Shape(fields), partial) == 4
  expect covered_size([1, 2], :after, Shape(fields), partial) is none
}
