// A finished message, which is the only kind that's printed.
import ./decoding { Decoder, Reading }
import ./encoding { Attempt, Context }
import ./meanings
import ./pieces { Partial, Piece }
import ./shapes { Shape }
import ./values { Value }

pub type Example {
  pub readonly shape: Shape,
  pub readonly pieces: List<Piece>,
  pub readonly wire: List<u8>,
}
  claim @wire == pieces.sent(@pieces)

// A receiver would take the piece at this position to end somewhere else.
pub data Misread { field: Size }

pub spec fn Example.comes_from(self, attempt: Attempt) -> Bool {
  identical(@shape, attempt.shape) and attempt.gives(@pieces)
}

// Returns a field's one value, or its value in each item if it's in a list.
pub fn Example.values_of(self, field: Size) -> List<Value> {
  claim @has_values(field, result)

  var values = List<Value>()
  for item in 0..@shape.count(field) { values.push(@pieces[@shape.position(field, item)].value) }
  values
}

pub spec fn Example.has_values(self, field: Size, values: [Value]) -> Bool {
  field < @shape.fields.size
    and values.size == @shape.count(field)
    and every item, value in values { meanings.of_field(field, item, @pieces, @shape) == value }
}

pub spec fn Example.has_stated_items(self, context: Context) -> Bool {
  (every at, field in @shape.fields {
    if field.kind is :list { context.stated_count(at) == @shape.counts[at] }
  })
    and every at, slot in @shape.slots {
      if slot.is_in_list() { @shape.formula_at(at) is not none }
    }
}

// Builds a message whose values are all stated.
pub fn Example.build(context: Context) -> Example {
  claim if succeeds { meanings.is_right(result.pieces, result.shape, context) }
  claim if succeeds {
    Decoder { context, wire: result.wire }.decode().gives(result.pieces, result.shape)
  }

  // A right message that decodes isn't refused, if it has the stated items and each has its values.
  claim every example: Example {
    if meanings.is_right(example.pieces, example.shape, context)
        and context.step.hex is none
        and example.has_stated_items(context)
        and Decoder { context, wire: example.wire }.decode() returns reading
        and reading.gives(example.pieces, example.shape) {
      succeeds and identical(result, example)
    }
  }

  shape = context.stated_shape()
  prove every example: Example {
    if identical(example.shape.fields, shape.fields) and example.has_stated_items(context) {
      identical(example.shape, shape)
    }
  } by {
    shapes.counts_decide(example.shape, shape)
  }

  prove every slot in shape.slots {
    slot.field < shape.fields.size
      and slot.is_in_list() == (shape.fields[slot.field].list is not none)
  }

  Example(context, context.encode(shape)) catch Misread(misread) {
    name = context.step.piece_name(shape, misread.field)
    fail context.step.place.problem(
      "{name} wouldn't decode to its value, since a receiver would mistake its end"
    )
  }
}

pub fn Example.new(context: Context, attempt: Attempt) -> Example {
  proved require context.can_trust(attempt)
  claim if succeeds {
    result.comes_from(attempt) and meanings.is_right(result.pieces, result.shape, context)
  }

  claim if succeeds {
    Decoder { context, wire: result.wire }.decode().gives(result.pieces, result.shape)
  }

  claim every other: Example {
    if other.comes_from(attempt)
        and Decoder { context, wire: other.wire }.decode() returns reading
        and reading.gives(other.pieces, other.shape) {
      succeeds and identical(result, other)
    }
  }

  claim if succeeds { result.wire == pieces.joined(attempt.pieces) }

  step = context.step
  for at, reason in attempt.faults {
    fail step.place.problem("{step.piece_name(attempt.shape, at)}: {reason}")
  }

  example = assemble(attempt.shape, attempt.pieces)
  received = Decoder { context, wire: example.wire }.decode()
  if first_misread(received, example) is some(field) { fail Misread { field } }

  example
}

fn assemble(shape: Shape, partial: Partial) -> Example {
  claim identical(result.shape, shape) and result.wire == pieces.joined(partial)
  claim pieces.is_complete(partial) and pieces.finishes(result.pieces, partial)

  var all = List<Piece>(), wire = List<u8>()
  for slot in partial {
    piece = slot else panic("only a fault leaves a field unknown")
    all.push(piece)
    wire.extend(piece.wire)
  }

  Example { shape, pieces: all, wire }
}

// Returns the first field that the reading doesn't give back.
fn first_misread(reading: Reading, example: Example) -> Size? {
  proved require identical(reading.shape.fields, example.shape.fields)
  proved require pieces.suits(reading.pieces, reading.shape)
    and pieces.fills(example.pieces, example.shape)
  claim (result is none) == reading.gives(example.pieces, example.shape)

  var end = 0
  for at, piece in example.pieces {
    invariant end == pieces.sent(example.pieces[..at]).size
    invariant every done in 0..at {
      reading.ends.get(done) == pieces.sent(example.pieces[..done + 1]).size
        and reading.pieces.get(done) is some(some(found))
        and found.value == example.pieces[done].value
        and reading.shape.counts[example.shape.slots[done].field] == example.shape.count_at(done)
    }

    end += piece.wire.size
    if reading.ends.get(at) != end or reading.pieces[at]?.value != piece.value { return at }
    if reading.shape.counts[example.shape.slots[at].field] != example.shape.count_at(at) {
      return at
    }
  }

  prove every at, field in example.shape.fields {
    if field.kind is :list {
      example.shape.slots.has(shapes.Slot { owner: at, item: 0, field: at })
    }
  }

  proof shapes.counts_decide(example.shape, reading.shape)
  none
}
