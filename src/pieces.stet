// A field with its value and its bytes, and the bytes that a length or a checksum covers.
import ./escaping
import ./expressions { BadValue }
import ./formulas { Stage }
import ./layouts { Field, Kind }
import ./shapes { Shape }
import ./values { Value, spaced_hex }

pub type Piece {
  pub readonly field: Frozen<Field>,
  pub readonly value: Value,
  pub readonly plain: List<u8>,
  pub readonly wire: List<u8>,
}
  claim spells(@plain, @value, @field)
  claim @wire == escaping.escaped(@field.escapes, @plain)
  claim if @field.constant_size(:before) is some(size) { @plain.size == size }
  claim if @field.constant_size(:after) is some(size) { @wire.size == size }

pub fn Piece.new(field: Frozen<Field>, value: Value) -> Piece {
  claim if succeeds { identical(result.field, field) and result.value == value }

  // A receiver that reads these bytes gets the value back. A list's bytes are in its items.
  claim if succeeds and field.kind is not :list { read_value(field, result.wire) == value }

  // A value has one piece at most, and is only refused if it has none.
  claim every other: Piece {
    if identical(other.field, field) and other.value == value {
      succeeds and identical(result, other)
    }
  }

  // A padded field takes any bytes that fit and don't end with its pad byte, and keeps its size.
  claim if field.pad is some(pad)
      and field.extent is :fixed(size)
      and field.kind is :bytes | :text
      and value is :bytes(bytes) {
    succeeds == (bytes.size <= size and bytes.last() != pad)
      and if succeeds { result.plain.size == size }
  }

  plain = plain_bytes(field, value)
  proof escaping.escaping_is_undone(field.escapes, plain)
  Piece { field, value, plain, wire: field.escapes.escape(plain) }
}

pub fn Piece.of_list(field: Frozen<Field>, count: Size) -> Piece {
  Piece(field, :number(count)) catch BadValue(_) { panic("a list can have any number of items") }
}

// Returns the bytes that are sent for a field, if it's a constant. Fails if it can't be sent.
pub fn constant_wire(field: Frozen<Field>) -> List<u8>? { Piece(field, try field.constant()).wire }

fn plain_bytes(field: Field, value: Value) -> List<u8> {
  bytes = match (field.kind, value) {
    (:number(format), :number(number)) => format.encode(number)
      else fail BadValue { reason: "{number} isn't from {format.lowest()} to {format.highest()}" }
    (:bytes | :text, :bytes(given)) => with_padding(field, given)
    (:list, :number(_)) => List<u8>()
    (:number(_) | :list, :bytes(_)) => fail BadValue {
      reason: "it takes a number, and not bytes or text",
    }
    (:bytes | :text, :number(_)) => {
      fail BadValue { reason: "it takes bytes in brackets or text in quotes, and not a number" }
    }
  }

  if field.extent is :fixed(size) and bytes.size != size {
    fail BadValue {
      reason: "it has {bytes.size.with_noun("byte", "bytes")}, but its size is {size}",
    }
  }

  bytes
}

fn with_padding(field: Field, take bytes: List<u8>) -> List<u8> {
  pad = field.pad else return bytes
  :fixed(size) = field.extent else panic("only a field of fixed size is padded")
  if bytes.size > size { return bytes }  // It's refused for its size.
  if bytes.last() == pad {
    fail BadValue {
      reason: "it ends with its pad byte, {spaced_hex([pad])}, so it wouldn't decode to its value",
    }
  }

  bytes.grow_to(size, pad)
  bytes
}

fn without_padding(field: Field, take plain: List<u8>) -> List<u8> {
  claim if field.pad is some(pad) { is_padded(old plain, result, pad) } else { result == old plain }

  pad = field.pad else return plain
  while plain.last() == pad { _ = plain.pop() }
  plain
}

spec fn spells(plain: [u8], value: Value, field: Field) -> Bool {
  kind = field.kind
  match value {
    :number(_) if kind is :list => plain.size == 0
    :number(number) =>
      kind is :number(format) and format.holds(number) and plain == format.spelling(number)
    :bytes(bytes) => kind is :bytes | :text
      and if field.pad is some(pad) {
        field.extent is :fixed(_) and is_padded(plain, bytes, pad)
      } else {
        plain == bytes
      }
  }
}

// It's the value and then nothing but the pad byte, and a receiver can tell where they meet.
spec fn is_padded(plain: [u8], value: [u8], pad: u8) -> Bool {
  value.size <= plain.size
    and plain[..value.size] == value
    and (every at in value.size..plain.size { plain[at] == pad })
    and value.last() != pad
}

// Returns none if the bytes aren't a number in the field's notation.
pub fn read_value(field: Field, wire: [u8]) -> Value? {
  plain = field.escapes.unescape(wire)
  if field.kind is :number(format) { return :number(try format.decode(plain)) }
  :bytes(without_padding(field, plain))
}

pub fn Piece.bytes(self, stage: Stage) -> [u8] {
  match stage {
    :before => @plain
    :after => @wire
  }
}

// Returns the bytes that spell the value, before padding and escaping.
pub fn Piece.unpadded(self) -> [u8] {
  if @value is :bytes(bytes) { bytes } else { @plain }
}

// A message that's being worked out, in which some fields have no piece yet.
pub type Partial = List<Piece?>

pub spec fn sent(finished: [Piece]) -> [u8] { finished.flat_map(piece => piece.wire) }

pub spec fn joined(partial: [Piece?]) -> [u8] {
  some(last) = partial.last() else return []
  before = joined(partial[..partial.size - 1])
  if last is some(piece) { before + piece.wire } else { before }
}

// Returns none if a covered position has no piece.
pub fn covered_bytes(positions: [Size], stage: Stage, partial: Partial) -> List<u8>? {
  claim (result is not none) == every at in positions { partial.get(at) is some(some(_)) }

  // However the message is finished, these are exactly its declared bytes.
  claim every finished: List<Piece> {
    if result is some(bytes) and finishes(finished, partial) {
      bytes == declared(positions, stage, finished)
    }
  }

  var covered = List<u8>()
  for at in positions { covered.extend((try partial[at]).bytes(stage)) }

  covered
}

// Returns none if the size of a covered piece isn't known yet.
pub fn covered_size(positions: [Size], stage: Stage, shape: Shape, partial: Partial) -> i128? {
  claim if result is none {
    any at in positions {
      partial.get(at) is some(none)
        and at < shape.slots.size
        and shape.field_at(at).constant_size(stage) is none
    }
  }

  // However the message is finished, this is exactly the number of its declared bytes.
  claim every finished: List<Piece> {
    if result is some(size) and can_finish(partial, shape, finished) {
      size == declared(positions, stage, finished).size
    }
  }

  var total: i128 = 0
  for at in positions {
    total += shape.field_at(at).constant_size(stage) else (try partial[at]).bytes(stage).size
  }

  total
}

pub spec fn is_complete(partial: [Piece?]) -> Bool {
  every slot in partial { slot is not none }
}

// Each piece is of the field at its position.
pub spec fn suits(partial: [Piece?], shape: Shape) -> Bool {
  every at, slot in partial {
    if slot is some(piece) {
      at < shape.slots.size and identical(piece.field, shape.field_at(at))
    }
  }
}

pub spec fn finishes(finished: [Piece], partial: [Piece?]) -> Bool {
  finished.size == partial.size and every at, piece in finished {
    if partial[at] is some(early) { identical(early, piece) }
  }
}

pub spec fn fills(finished: [Piece], shape: Shape) -> Bool {
  finished.size == shape.slots.size
    and every at, piece in finished { identical(piece.field, shape.field_at(at)) }
}

// Whether `finished` is one way to fill in the rest of a message.
pub spec fn can_finish(partial: [Piece?], shape: Shape, finished: [Piece]) -> Bool {
  finishes(finished, partial) and fills(finished, shape)
}

pub spec fn declared(positions: [Int], stage: Stage, finished: [Piece]) -> [u8] {
  last = positions.last() else return []
  piece = finished.get(last) else return []
  declared(positions[..positions.size - 1], stage, finished)
    + if stage == :after { escaping.escaped(piece.field.escapes, piece.plain) } else { piece.plain }
}
