// Splits a message's bytes into fields as a receiver would, by its sizes, constants and lengths.
part fitting

import ./encoding { Attempt, Context }
import ./escaping { Escapes }
import ./expressions { BadValue }
import ./formulas { Formula }
import ./layouts { Field, fields_in, owner_of }
import ./pieces { Partial, Piece }
import ./shapes { Shape, Slot }

pub data Decoder {
  context: read Context,
  wire: [u8],
  knows_stated_counts: Bool = false,  // A receiver doesn't, but a check of damaged hex needs to.
}

pub type Reading {
  pub readonly shape: Shape,
  pub readonly ends: List<Size>,  // of the pieces, up to the first whose end wasn't found
  pub readonly pieces: Partial,
}

fn Reading.empty(shape: Shape) -> Reading {
  Reading { shape, ends: [], pieces: List.filled(shape.slots.size, none) }
}

// Returns the offset at which a field begins.
pub fn Reading.start(self, at: Size) -> Size {
  if at == 0 { 0 } else { @ends[at - 1] }
}

// Returns the offset of the first byte that hasn't been read.
pub fn Reading.offset(self) -> Size { @start(@ends.size) }

// Whether the reading found just these pieces, each where it was sent.
pub spec fn Reading.gives(self, finished: [Piece], shape: Shape) -> Bool {
  identical(@shape, shape) and every at, piece in finished {
    @ends.get(at) == pieces.sent(finished[..at + 1]).size
      and @pieces.get(at) is some(some(found))
      and identical(found, piece)
  }
}

// A list whose count isn't known has no items, and no piece of its own.
fn Reading.set_count(edit self, list: Size, count: Size?) {
  claim identical(@shape.fields, old @shape.fields)
  claim if pieces.suits(old @pieces, old @shape) { pieces.suits(@pieces, @shape) }

  splice = @shape.resize(list, count else 0)
  later = @pieces.split_off(splice.end)
  @pieces.truncate(splice.start)
  @pieces.grow_by(splice.added, none)
  @pieces.append(later)
  @pieces[@shape.position(list, 0)] = count.map(known => Piece.of_list(@shape.fields[list], known))
}

// The reading's pieces are of this message's fields.
pub spec fn Decoder.made(self, reading: Reading) -> Bool {
  @context.can_have(reading.shape, reading.pieces)
}

pub fn Decoder.decode(self) -> Reading {
  claim @made(result)

  // A reading is compared with the step's own message, so its shape has the stated values.
  var reading = Reading.empty(Shape(@context.step.layout.fields))
  for at, field in @fields() {
    if field.kind is :list { reading.set_count(at, @known_count(at)) }
  }

  @read_on(edit reading)
  reading
}

// Reads the message again, as if one of its fields ended somewhere else.
pub fn Decoder.with_end(self, take reading: Reading, at: Size, end: Size) -> Reading {
  claim if @made(reading) { @made(result) }

  @forget_from(edit reading, at)
  @read_field(edit reading, end)
  slot = reading.shape.slots[at]
  if slot.is_in_list()
      and @fields()[slot.owner].extent is :rest
      and @known_count(slot.owner) is none {
    @read_bare_list(edit reading, slot.owner, fewest: slot.item + 1)
  }

  @read_on(edit reading)
  reading
}

// Reads the message again, as if the list at a position had another number of items.
pub fn Decoder.with_count(self, take reading: Reading, at: Size, count: Size) -> Reading {
  claim if @made(reading) { @made(result) }

  @forget_from(edit reading, at)
  reading.set_count(reading.shape.slots[at].field, count)
  reading.ends.push(reading.offset())
  @read_on(edit reading)
  reading
}

// Splits the message where these pieces would end, as far as they and the message go.
pub fn Decoder.split_like(self, expected: Attempt) -> Reading {
  claim if @context.can_trust(expected) { @made(result) }

  var reading = Reading.empty(expected.shape)
  for slot in expected.pieces {
    piece = slot else break
    end = reading.offset() + piece.wire.size
    if end > @wire.size { break }
    @read_field(edit reading, end)
  }

  reading
}

// Whether the reading found every field, and left no bytes over.
pub fn Decoder.is_exact(self, reading: Reading) -> Bool {
  reading.ends.size == reading.pieces.size and reading.offset() == @wire.size
}

// A receiver knows the fields as the message declares them, without a conversation's values.
pub fn Decoder.fields(self) -> [Frozen<Field>] { @context.step.message.layout.fields }

// With `heeds_constants`, it stops before a constant whose bytes aren't there.
fn Decoder.read_on(self, edit reading: Reading, heeds_constants: Bool = false) {
  claim if @made(old reading) { @made(reading) }

  while reading.ends.size < reading.pieces.size {
    slot = reading.shape.slots[reading.ends.size]
    if @fields()[slot.field].kind is :list {
      if @begin_list(edit reading, slot.field) { continue } else { return }
    }

    end = @find_end(edit reading) else return
    if heeds_constants and @is_wrong_constant(slot, @wire[reading.offset()..end]) { return }
    @read_field(edit reading, end)
  }
}

fn Decoder.forget_from(self, edit reading: Reading, first: Size) {
  claim if @made(old reading) { @made(reading) }

  for at in reverse first..reading.ends.size {
    field = reading.shape.slots[at].field
    if @fields()[field].kind is :list {
      reading.set_count(field, @known_count(field))
    } else {
      reading.pieces[at] = none
    }
  }

  reading.ends.truncate(first)
}

// Returns a list's number of items, if that's known before any bytes are read.
pub fn Decoder.known_count(self, list: Size) -> Size? {
  if @knows_stated_counts and @context.stated_count(list) is some(count) { return count }
  @believe(list, try @fields()[list].constant_count())
}

// Returns false if its count makes no sense.
fn Decoder.begin_list(self, edit reading: Reading, list: Size) -> Bool {
  claim if @made(old reading) { @made(reading) }

  if @fields()[list].extent is :rest and @known_count(list) is none {
    reading.ends.push(reading.offset())
    @read_bare_list(edit reading, list, fewest: 0)
    return true
  }

  count = @find_count(reading, list) else return false
  reading.set_count(list, count)
  reading.ends.push(reading.offset())
  true
}

fn Decoder.find_count(self, reading: Reading, list: Size) -> Size? {
  if @known_count(list) is some(known) { return known }

  :counted(formula, _) = @fields()[list].extent else return none
  count = @context.evaluate_size(formula, 0, reading.shape, reading.pieces) catch BadValue(_) {
    return none
  }

  @believe(list, try count)
}

// Room is made for a list's items before they're read, so a count of billions has to be doubted.
fn Decoder.believe(self, list: Size, count: i128) -> Size? {
  if 0 <= count <= @most_items(list) { Size(count) } else { none }
}

// A count may go past the end of the hex, so that a check can name the first item that's missing.
const most_missing_items = 255
const most_empty_items = 65_535

fn Decoder.most_items(self, list: Size) -> Size {
  takes_bytes = fields_in(list, @fields()).any(field => field.extent is :fixed(size) and size > 0)

  spare = if takes_bytes { most_missing_items } else { most_empty_items }
  max(@wire.size + spare, @context.stated_count(list) else 0)
}

fn Decoder.is_wrong_constant(self, slot: Slot, found: [u8]) -> Bool {
  field = @fields()[slot.field]
  constant = field.constant(slot.item) catch BadValue(_) { return false }
  constant is some(value) and pieces.read_value(field, found) != value
}

fn Decoder.read_field(self, edit reading: Reading, end: Size) {
  at = reading.ends.size
  field = reading.shape.field_at(at)
  reading.pieces[at] = if field.kind is :list {
    Piece.of_list(field, reading.shape.count_at(at))
  } else {
    read_piece(field, @wire[reading.offset()..end])
  }

  reading.ends.push(end)
}

// Returns none if the field can't hold these bytes.
fn read_piece(field: Frozen<Field>, wire: [u8]) -> Piece? {
  Piece(field, try pieces.read_value(field, wire)) catch BadValue(_) { return none }
}

// Returns where the next field ends. It may try out readings, but leaves this one as it was.
fn Decoder.find_end(self, edit reading: Reading) -> Size? {
  claim if @made(old reading) { @made(reading) }

  slot = reading.shape.slots[reading.ends.size]
  field = @fields()[slot.field]
  start = reading.offset()
  match field.extent {
    :fixed(size) => @skip(start, size, field.escapes)
    :counted(formula, stage) => {
      // A size that makes no sense gives no end. Encoding the same values says what's wrong.
      size = @context.evaluate_size(
        formula, slot.item, reading.shape, reading.pieces,
      ) catch BadValue(_) {
        return none
      }

      @skip(
        start,
        try Size.of(try size),
        if stage == :before { field.escapes } else { Escapes.empty() },
      )
    }
    :until(delimiter) => @find_delimiter(start, delimiter, field.escapes)
    :rest => @find_end_of_rest(edit reading)
  }
}

// Returns the offset after `count` unescaped bytes.
fn Decoder.skip(self, start: Size, count: Size, escapes: Escapes) -> Size? {
  var end = start
  for _ in 0..count {
    if end == @wire.size { return none }
    end += escapes.first_width(@wire[end..])
  }

  end
}

// Half of an escape sequence is never a delimiter, and its second byte never begins one.
fn Decoder.find_delimiter(self, start: Size, delimiter: [u8], escapes: Escapes) -> Size? {
  var end = start
  while not @wire[end..].starts_with(delimiter)
      or escapes.first_width(@wire[end..]) > delimiter.size {
    end = try @skip(end, 1, escapes)
  }

  end
}
