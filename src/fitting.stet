// Finds where a message's one field with no size ends, by trying the later fields after each end.
//
// That field is bytes or text, or else a bare list. Either one takes the first end with the best
// Fit, but for damaged hex they settle differently:
//
//                    the worst Fit that it takes  if no end is that good
//     bytes or text  wrong_mixed_length           the first end with an exact reading
//     a bare list    wrong_length                 just enough items to leave no bytes over
//
// So if every end spoils a constant or a length, a list keeps its lengths right if it can, while
// bytes or text are as short as they can be.
part of decoding

// How the later fields take the rest of the bytes, from the best way to the worst. The first four
// are exact: they find every field, and leave no bytes over. A mixed length also uses another
// value, as in `length(data) / width`. That value may be what's wrong, so it counts for less than a
// constant.
type Fit = right | wrong_mixed_length | wrong_constant | wrong_length | bytes_left | cut_short

// The first of the best ends, or numbers of items, that have been offered.
data Choice { worst: Fit, best: (Size, Fit)? = none }

fn Choice.for_bytes() -> Choice { Choice { worst: :wrong_mixed_length } }

fn Choice.for_list() -> Choice { Choice { worst: :wrong_length } }

fn Choice.would_take(self, fit: Fit) -> Bool {
  if @best is some((_, best_fit)) { Int(fit) < Int(best_fit) } else { Int(fit) <= Int(@worst) }
}

fn Choice.offer(edit self, option: Size, fit: Fit) {
  if @would_take(fit) { @best = (option, fit) }
}

fn Choice.chosen(self) -> Size? { (try @best).0 }

// Returns where bytes or text with no size end. It leaves the reading as it was.
fn Decoder.find_end_of_rest(self, edit reading: Reading) -> Size? {
  claim if @made(old reading) { @made(reading) }

  at = reading.ends.size
  rest = @rest_at(reading)
  var choice = Choice.for_bytes()
  for end in copy rest.ends {
    @end_rest(edit reading, rest, end)
    fit = @read_later_fields(edit reading, choice)
    @forget_from(edit reading, at)
    if fit == :right { return end }
    choice.offer(end, fit)
  }

  choice.chosen() else @first_exact_end(edit reading, rest)
}

// A check needs the fields even if a constant or a length is wrong. This is a search of its own, so
// that right hex never pays for reading on past a wrong constant, which can take quadratic time.
fn Decoder.first_exact_end(self, edit reading: Reading, rest: Rest) -> Size? {
  claim if @made(old reading) { @made(reading) }

  at = reading.ends.size
  for end in copy rest.ends {
    @end_rest(edit reading, rest, end)
    @read_on(edit reading)
    is_exact = @is_exact(reading)
    @forget_from(edit reading, at)
    if is_exact { return end }
  }

  none
}

// Bytes or text with no size, which a reading has just come to.
data Rest { ends: Ends, gives_later_size: Bool }

fn Decoder.rest_at(self, reading: Reading) -> Rest {
  from self

  at = reading.shape.slots[reading.ends.size].field
  room = @room_after(at, reading, @most_escapes())
  escapes = @fields()[at].escapes
  var first = reading.offset()
  while @wire.size - first > room.most { first += escapes.first_width(@wire[first..]) }

  Rest {
    ends: Ends { wire: @wire, escapes, offset: first, last: @wire.size - room.least },
    gives_later_size: @fields()[at + 1..].any(
      field => field.extent is :counted(size, _) and layouts.fields_read_by(size, @fields()).has(at)
    ),
  }
}

// Reading the field at every try is slow, so that's only done if a later size needs its value.
inline fn Decoder.end_rest(self, edit reading: Reading, rest: Rest, end: Size) {
  claim if @made(old reading) { @made(reading) }

  if rest.gives_later_size { @read_field(edit reading, end) } else { reading.ends.push(end) }
}

// The offsets that leave the right room for the later fields, and don't split an escape sequence.
data Ends { wire: [u8], escapes: read Escapes, offset: Size, last: i128 }

Ends is Iterator {
  fn next(edit self) -> Size? {
    end = @offset
    if end > @last { return none }
    @offset += @escapes.first_width(@wire[end..])
    end
  }
}

// Items with no bytes bring a bare list no nearer to its end.
const longest_empty_run = 255

// Gives a bare list its items, of which there are at least `fewest`.
fn Decoder.read_bare_list(self, edit reading: Reading, list: Size, fewest: Size) {
  claim if @made(old reading) { @made(reading) }

  most_escapes = @most_escapes()
  var choice = Choice.for_list(), enough = fewest
  var last_end: Size? = none, empty_run = 0
  for count in fewest..=@most_items(list) {
    reading.set_count(list, count)
    if not @read_items(edit reading, list) { break }

    after_items = reading.ends.size
    end = reading.offset()
    empty_run = if last_end == end { empty_run + 1 } else { 0 }
    last_end = end
    if empty_run > longest_empty_run and count > (@context.stated_count(list) else 0) { break }

    room = @room_after(list, reading, most_escapes)
    fit: Fit = if @wire.size - end > room.most {
      :bytes_left
    } else if @wire.size - end < room.least {
      :cut_short
    } else {
      @read_later_fields(edit reading, choice)
    }

    @forget_from(edit reading, after_items)
    if fit == :right { return }
    choice.offer(count, fit)
    if fit == :bytes_left and empty_run == 0 { enough = count + 1 }
  }

  count = choice.chosen() else enough
  @forget_from(edit reading, reading.shape.start_of_item(list, count))
  reading.set_count(list, count)
}

// Reads to the end of the list that the reading is in. Returns false if an item is cut short.
fn Decoder.read_items(self, edit reading: Reading, list: Size) -> Bool {
  claim if @made(old reading) { @made(reading) }

  for _ in reading.ends.size..reading.shape.end_of(list) {
    end = @find_end(edit reading) else return false
    @read_field(edit reading, end)
  }

  true
}

// Reads on after the field with no size, and judges the result. If the choice has no use for a
// wrong constant, this stops there, though the fit may be even worse.
inline fn Decoder.read_later_fields(self, edit reading: Reading, choice: Choice) -> Fit {
  claim if @made(old reading) { @made(reading) }

  last = reading.ends.size - 1
  @read_on(edit reading, heeds_constants: true)
  has_its_constants = @is_exact(reading)
  if not has_its_constants and not choice.would_take(:wrong_constant) { return :wrong_constant }

  @read_on(edit reading)
  if reading.ends.size < reading.pieces.size { return :cut_short }
  if reading.offset() < @wire.size { return :bytes_left }

  // A length needs the bytes or text that end_rest may have left unread.
  if reading.pieces[last] is none {
    found = @wire[reading.start(last)..reading.ends[last]]
    reading.pieces[last] = read_piece(reading.shape.field_at(last), found)
  }

  lengths = @fit_of_lengths(reading)
  if has_its_constants {
    lengths
  } else if lengths == :right {
    :wrong_constant
  } else {
    :wrong_length
  }
}

// Judges the computed lengths and counts.
fn Decoder.fit_of_lengths(self, reading: Reading) -> Fit {
  var fit = Fit.right
  for at, field in fields_in(none, @fields()) {
    formula = field.formula else continue
    inputs = formula.operands()
    lengths = inputs.count(input => input is :length(_) | :count(_))
    if field.is_open or lengths == 0 or inputs.any(input => input is :checksum(_, _, _)) {
      continue
    }

    if @has_value_of(formula, at, reading) { continue }
    if lengths == inputs.size { return :wrong_length }
    fit = :wrong_mixed_length
  }

  fit
}

fn Decoder.has_value_of(self, formula: Formula, field: Size, reading: Reading) -> Bool {
  value = @context.evaluate(formula, 0, reading.shape, reading.pieces) catch BadValue(_) {
    return false
  }

  value == reading.pieces[reading.shape.position(field, 0)]?.value
}

// The fewest and the most bytes that some fields can take.
data Room { least: i128, most: i128 }

// Returns the room for what follows one of the message's own fields, as far as that's known.
fn Decoder.room_after(self, owner: Size, reading: Reading, most_escapes: Size) -> Room {
  var least: i128 = 0, is_known = true
  for at, field in @fields() {
    if owner_of(at, @fields()) <= owner or field.kind is :list { continue }

    count: Size? = if field.list is some(list) { @find_count(reading, list) } else { 1 }
    if count is some(times) and field.constant_size(:before) is some(size) {
      least += i128(times) * size
    } else {
      is_known = false
    }
  }

  Room { least, most: if is_known { least + min(least, most_escapes) } else { @wire.size } }
}

fn Decoder.most_escapes(self) -> Size {
  field = @fields().first_where(it => not it.escapes.is_empty()) else return 0
  @wire.count(byte => field.escapes.rules.any(rule => rule.lead == byte))
}
