// The three rules that settle the blame where the hex alone can't: with_whole_ending,
// is_found_delimiter and with_fewest_bytes_over. pinpointing.stet says when each applies.
import ./comparisons { Comparison, compare_as_received }
import ./decoding { Decoder, Reading }
import ./encoding { Attempt, Context }
import ./expressions { BadValue }
import ./layouts { Field, fields_in }
import ./pieces
import ./shapes { Shape }

// If more of the constant that ends the message would make the hex right, compares it with the
// shortest such message. A search would take the last of the text for a mistyped constant.
pub fn with_whole_ending(decoder: Decoder) -> Comparison? {
  ending = try ending_after_text(decoder.fields())
  for written in reverse 0..ending.size {
    if not decoder.wire.ends_with(ending[..written]) { continue }
    right =
      as_right_message(decoder.context, concat([decoder.wire, ending[written..]])) else continue
    completed = compare_with(decoder, right)
    if not lacks_last_item(completed) { return completed }
  }

  none
}

// Returns the bytes of the constant that's sent last, if it follows text or bytes that have
// `until` or no size.
fn ending_after_text(fields: [Frozen<Field>]) -> List<u8>? {
  own = fields_in(none, fields)
  last = own.size - 1
  neighbors = if own[last].kind is :list { fields_in(last, fields) } else { own }
  [text, ending] = neighbors.last_items(2) else return none
  if text.kind is :list or text.extent is not :until(_) | :rest { return none }
  pieces.constant_wire(ending) catch BadValue(_) { none }
}

// If no byte of a list's last item was written, it may well be the count that's wrong.
fn lacks_last_item(comparison: Comparison) -> Bool {
  reading = comparison.reading
  reading.shape.slots.last() is some(slot)
    and slot.is_in_list()
    and reading.start(reading.shape.start_of_item(slot.owner, slot.item)) == comparison.wire.size
}

// Whether a position has an `until` delimiter that the receiver found, which a guess only blames
// for fewer mistakes. One after a stated value doesn't count, since that says where it belongs.
pub fn is_found_delimiter(shape: Shape, at: Size, received: Reading) -> Bool {
  at > 0
    and shape.field_at(at - 1).extent is :until(_)
    and shape.formula_at(at - 1) is none
    and received.shape.slots[..received.ends.size].has(shape.slots[at - 1])
}

// If `best` only leaves bytes over, ends the message at the last of these later offsets where it's
// right. That has to be checked, since a guess can always get further by letting a field hold its
// own delimiter.
pub fn with_fewest_bytes_over(decoder: Decoder, best: Comparison, ends: Set<Size>) -> Comparison? {
  from decoder

  best_end = try best.early_end()
  for end in reverse ends.keys().filter(it => it > best_end).sorted() {
    right = as_right_message(decoder.context, decoder.wire[..end]) else continue
    return compare_with(decoder, right)
  }

  none
}

// Returns none if these bytes wouldn't pass a check.
fn as_right_message(context: Context, wire: [u8]) -> Attempt? {
  comparison = compare_as_received(Decoder { context, wire })
  if comparison.is_flawless() { comparison.attempt } else { none }
}

fn compare_with(decoder: Decoder, take right: Attempt) -> Comparison {
  Comparison { wire: decoder.wire, reading: decoder.split_like(right), attempt: right }
}
