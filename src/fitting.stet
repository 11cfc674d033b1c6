// Finds where a message's one field with no size ends, by trying the later fields after each end.
part of decoding

// How the fields after one with no size take the rest of the bytes, from the best way to the worst.
type Fit = right | wrong_mixed_length | wrong_constant | wrong_length | bytes_left | cut_short

// Returns the first end from which the later fields take exactly the bytes that are left.
// If it's strict, the constants after it and the message's lengths have to be right too, though
// it settles for a wrong mixed length if no end does better.
fn Decoder.find_end_of_rest(self, edit reading: Reading, is_strict: Bool) -> Size? {
  claim if @made(old reading) { @made(reading) }

  at = reading.ends.size
  rest = reading.shape.slots[at].field
  room = @room_after(rest, reading, @most_escapes())

  // Reading the field at every try is slow, so that's only done if a later size needs its value.
  is_needed = @fields()[rest + 1..].any(
    field => field.extent is :counted(size, _) and layouts.fields_read_by(size, @fields()).has(rest)
  )

  var end = reading.offset(), second_best: Size? = none
  loop {
    if room.least <= @wire.size - end <= room.most {
      if is_needed { @read_field(edit reading, end) } else { reading.ends.push(end) }
      @read_on(edit reading, heeds_constants: is_strict)
      var fits = @is_exact(reading)
      if fits and is_strict {
        reading.pieces[at] = read_piece(reading.shape.field_at(at), @wire[reading.start(at)..end])
        fit = @fit_of_lengths(reading)
        if fit == :wrong_mixed_length and second_best is none { second_best = end }
        fits = fit == :right
      }

      @forget_from(edit reading, at)
      if fits { return end }
    }

    end = @skip(end, 1, @fields()[rest].escapes) else return second_best
  }
}

// Items with no bytes bring a bare list no nearer to its end.
const longest_empty_run = 255

// Gives a bare list the first number of items that suits the later fields, as for any field with no
// size. If none fits, it has just enough items to leave no bytes over.
fn Decoder.read_bare_list(self, edit reading: Reading, list: Size, fewest: Size) {
  claim if @made(old reading) { @made(reading) }

  most_escapes = @most_escapes()
  var best: Size? = none, best_fit = Fit.bytes_left, enough = fewest
  var last_end: Size? = none, empty_run = 0
  for count in fewest..=@most_items(list) {
    reading.set_count(list, count)
    if not @read_items(edit reading, list) { break }

    end = reading.offset()
    empty_run = if last_end == end { empty_run + 1 } else { 0 }
    last_end = end
    if empty_run > longest_empty_run and count > (@context.stated_count(list) else 0) { break }

    room = @room_after(list, reading, most_escapes)
    fit: Fit = if @wire.size - end > room.most {
      :bytes_left
    } else if @wire.size - end < room.least {
      :cut_short
    } else {
      @try_later_fields(edit reading)
    }

    if fit == :right { return }
    if Int(fit) < Int(best_fit) {
      best = count
      best_fit = fit
    }

    if fit == :bytes_left and empty_run == 0 { enough = count + 1 }
  }

  count = best else enough
  @forget_from(edit reading, reading.shape.start_of_item(list, count))
  reading.set_count(list, count)
}

// Reads to the end of the list that the reading is in. Returns false if an item is cut short.
fn Decoder.read_items(self, edit reading: Reading, list: Size) -> Bool {
  claim if @made(old reading) { @made(reading) }

  for _ in reading.ends.size..reading.shape.end_of(list) {
    end = @find_end(edit reading) else return false
    @read_field(edit reading, end)
  }

  true
}

// Leaves the reading as it was.
fn Decoder.try_later_fields(self, edit reading: Reading) -> Fit {
  claim if @made(old reading) { @made(reading) }

  first = reading.ends.size
  @read_on(edit reading, heeds_constants: true)
  has_its_constants = @is_exact(reading)
  @read_on(edit reading)
  fit: Fit = if @is_exact(reading) {
    lengths = @fit_of_lengths(reading)
    if has_its_constants {
      lengths
    } else if lengths == :right {
      :wrong_constant
    } else {
      :wrong_length
    }
  } else if reading.ends.size == reading.pieces.size {
    :bytes_left
  } else {
    :cut_short
  }

  @forget_from(edit reading, first)
  fit
}

// Judges the computed lengths and counts. A mixed one also uses another value, as in
// `length(data) / width`. That value may be what's wrong, so it counts for less than a constant.
fn Decoder.fit_of_lengths(self, reading: Reading) -> Fit {
  var fit = Fit.right
  for at, field in @context.step.message.layout.fields {
    if field.list is not none { continue }
    formula = field.formula else continue
    inputs = formula.operands()
    lengths = inputs.count(input => input is :length(_) | :count(_))
    if field.is_open or lengths == 0 or inputs.any(input => input is :checksum(_, _, _)) {
      continue
    }

    if @has_value_of(formula, at, reading) { continue }
    if lengths == inputs.size { return :wrong_length }
    fit = :wrong_mixed_length
  }

  fit
}

fn Decoder.has_value_of(self, formula: Formula, field: Size, reading: Reading) -> Bool {
  value = @context.evaluate(formula, 0, reading.shape, reading.pieces) catch BadValue(_) {
    return false
  }

  value == reading.pieces[reading.shape.position(field, 0)]?.value
}

// The fewest and the most bytes that some fields can take.
data Room { least: i128, most: i128 }

// Returns the room for what follows one of the message's own fields, as far as that's known.
fn Decoder.room_after(self, owner: Size, reading: Reading, most_escapes: Size) -> Room {
  var least: i128 = 0, is_known = true
  for at, field in @fields() {
    if (field.list else at) <= owner or field.kind is :list { continue }

    count: Size? = if field.list is some(list) { @find_count(reading, list) } else { 1 }
    if count is some(times) and field.constant_size(:before) is some(size) {
      least += i128(times) * size
    } else {
      is_known = false
    }
  }

  Room { least, most: if is_known { least + min(least, most_escapes) } else { @wire.size } }
}

fn Decoder.most_escapes(self) -> Size {
  field = @fields().first_where(it => not it.escapes.is_empty()) else return 0
  @wire.count(byte => field.escapes.rules.any(rule => rule.lead == byte))
}
