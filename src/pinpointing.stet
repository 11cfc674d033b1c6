// Chooses how to split a wrong message into fields. The choice only affects which field is blamed.
import ./comparisons { Comparison, compare }
import ./decoding { Decoder, Reading }
import ./encoding { Attempt, Context, Outcome }
import ./expressions { BadValue }
import ./layouts { Field }
import ./meanings
import ./pieces { Piece }
import ./shapes { Shape }

// A wrong length or a missing trailer makes a receiver split a message in the wrong places, and
// then an innocent field would be blamed. So if the receiver's reading isn't right, this tries
// other ends for each field of variable size, and other counts for each list, and keeps the reading
// with the fewest mistakes.
pub fn likeliest_comparison(decoder: Decoder) -> Comparison {
  claim result.wire == decoder.wire and decoder.context.can_trust(result.attempt)

  // There's no guessing if the receiver reads a right message.
  claim every finished: List<Piece>, shape: Shape {
    if meanings.is_right(finished, shape, decoder.context)
        and decoder.wire == pieces.sent(finished)
        and decoder.decode().gives(finished, shape) {
      result.agrees_on(finished, shape)
    }
  }

  received = compare(decoder, decoder.decode())
  if received.first_wrong() is none { return received }
  if with_whole_ending(decoder) is some(completed) { return completed }

  informed = Decoder { ..decoder, knows_stated_counts: true }
  if has_known_counts(informed, received.reading) { return likeliest_from(informed, received) }
  likeliest_from(informed, compare(informed, informed.decode()))
}

// If more of the constant that ends the message would make the hex right, compares it with the
// shortest such message. A search would take the last of the text for a mistyped constant.
fn with_whole_ending(decoder: Decoder) -> Comparison? {
  ending = try ending_after_text(decoder.context.step.message.layout.fields)
  for written in reverse 0..ending.size {
    if not decoder.wire.ends_with(ending[..written]) { continue }
    right =
      as_right_message(decoder.context, concat([decoder.wire, ending[written..]])) else continue
    completed = compare_with(decoder, right)
    if not lacks_last_item(completed) { return completed }
  }

  none
}

// Returns the bytes of the constant that's sent last, if it follows text or bytes that have
// `until` or no size.
fn ending_after_text(fields: [Frozen<Field>]) -> List<u8>? {
  owner = try fields.find_last_where(field => field.list is none)
  last = fields.find_last_where(field => field.list == owner) else owner
  text = try fields.get(last - 1)
  ending = fields[last]
  if text.kind is :list or text.extent is not :until(_) | :rest { return none }
  if ending.is_open or ending.list != text.list { return none }

  piece = Piece(ending, try ending.formula?.constant()) catch BadValue(_) { return none }
  piece.wire
}

// If no byte of a list's last item was written, it may well be the count that's wrong.
fn lacks_last_item(comparison: Comparison) -> Bool {
  reading = comparison.reading
  reading.shape.slots.last() is some(slot)
    and slot.is_in_list()
    and reading.start(reading.shape.start_of_item(slot.owner, slot.item)) == comparison.wire.size
}

// Returns none if these bytes wouldn't pass a check.
fn as_right_message(context: Context, wire: [u8]) -> Attempt? {
  receiver = Decoder { context, wire }
  received = compare(receiver, receiver.decode())
  if received.first_wrong() is none { received.attempt } else { none }
}

fn compare_with(decoder: Decoder, take right: Attempt) -> Comparison {
  Comparison { wire: decoder.wire, reading: decoder.split_like(right), attempt: right }
}

fn has_known_counts(decoder: Decoder, reading: Reading) -> Bool {
  for at, field in decoder.fields() {
    if field.kind is :list
        and decoder.known_count(at) is some(count)
        and count != reading.shape.counts[at] {
      return false
    }
  }

  true
}

fn likeliest_from(decoder: Decoder, take first: Comparison) -> Comparison {
  proved require first.wire == decoder.wire and decoder.context.can_trust(first.attempt)
  proved require decoder.made(first.reading)
  claim result.wire == decoder.wire and decoder.context.can_trust(result.attempt)

  received = copy first.reading
  suspects = suspects_in(first, decoder)
  var best = realigned(decoder, first, received)
  var best_rank = rank_of(best, decoder, received)

  // The search is slow, and would find nothing likelier than a single mistake.
  if best_rank.is_one_plain_mistake() { return best }

  var early_ends = Set<Size>()
  for (at, guess) in guesses(decoder, received, suspects) {
    reading = match guess {
      :end(end) => decoder.with_end(received, at, end)
      :count(count) => decoder.with_count(received, at, count)
    }

    // Fewer items can always hide some mistakes, so another number of them has to earn its place.
    is_recounted = reading.shape.counts != received.shape.counts
    ends_well = decoder.is_exact(reading) or guess.takes_last_item_for_trailer(received.shape, at)
    if is_recounted and (decoder.is_exact(received) or not ends_well) { continue }

    other = realigned(decoder, compare(decoder, reading), received)
    if only_leaves_bytes_over(other) { early_ends.add(other.reading.offset()) }

    rank = rank_of(other, decoder, received)
    if rank < best_rank and (not is_recounted or rank.mistakes <= 1) {
      best = other
      best_rank = rank
    }
  }

  if not only_leaves_bytes_over(best) { return best }

  later_ends = early_ends.keys().filter(end => end > best.reading.offset())
  with_fewest_bytes_over(decoder, later_ends) else best
}

fn only_leaves_bytes_over(comparison: Comparison) -> Bool {
  comparison.first_wrong() == comparison.attempt.pieces.size
}

// Ends the message at the last of these offsets where it's right. That has to be checked, since a
// guess can always get further by letting a field hold its own delimiter.
fn with_fewest_bytes_over(decoder: Decoder, ends: [Size]) -> Comparison? {
  from decoder

  for end in reverse ends.sorted() {
    right = as_right_message(decoder.context, decoder.wire[..end]) else continue
    return compare_with(decoder, right)
  }

  none
}

// A mistyped escape changes how many bytes even a fixed field seems to have, and so displaces the
// later ones. Returns the split at the correct message's offsets, if that's likelier.
fn realigned(decoder: Decoder, take comparison: Comparison, received: Reading) -> Comparison {
  from decoder, comparison
  proved require decoder.context.can_trust(comparison.attempt)

  reading = decoder.split_like(comparison.attempt)
  if reading.ends == comparison.reading.ends { return comparison }

  other = compare(decoder, reading)
  if rank_of(other, decoder, received) < rank_of(comparison, decoder, received) {
    other
  } else {
    comparison
  }
}

// About how many bytes may be read again in search of a likelier reading.
const search_bytes = 1_000_000
const min_reach = 4

// Working out a piece takes about as long as reading this many bytes, and in a list any byte may be
// one.
const bytes_per_piece = 16

fn cost_of_a_try(decoder: Decoder, received: Reading) -> Int {
  size = decoder.wire.size + received.pieces.size
  if decoder.fields().any(field => field.kind is :list) { size * bytes_per_piece } else { size }
}

// Returns the positions whose ends may have been mistaken. Of a long list's, these are only the
// last few up to its first wrong item.
fn suspects_in(first: Comparison, decoder: Decoder) -> List<Size> {
  shape = first.reading.shape
  is_exact = decoder.is_exact(first.reading)
  var own = List<Size>(), in_lists = List<Size>(), items_end = shape.slots.size
  for at, slot in shape.slots.first_items(first.reading.ends.size + 1) {
    if slot.is_in_list() and at < items_end and not first.is_right(at) {
      items_end = shape.start_of_item(slot.owner, slot.item + 1)
    }

    field = shape.field_at(at)
    if field.extent is :fixed(_) { continue }
    if field.kind is :list and (is_exact or decoder.known_count(slot.field) is not none) {
      continue
    }

    if not slot.is_in_list() { own.push(at) } else if at < items_end { in_lists.push(at) }
  }

  affordable = search_bytes / min_reach / cost_of_a_try(decoder, first.reading)
  own.extend(in_lists.last_items(if is_exact { affordable } else { max(affordable, 1) }))
  own
}

type Guess = end(Size) | count(Size)

// A stray byte at the end makes a trailer look like one more item.
fn Guess.takes_last_item_for_trailer(self, shape: Shape, at: Size) -> Bool {
  has_trailer = shape.end_of(shape.slots[at].owner) < shape.slots.size
  has_trailer and self is :count(count) and count + 1 == shape.count_at(at)
}

// Returns what to try at each position. Each try reads the whole message, so in a long one these
// are only the ends near the field's start, the receiver's end for it, or the end of the message.
fn guesses(decoder: Decoder, received: Reading, suspects: [Size]) -> List<(Size, Guess)> {
  size = decoder.wire.size
  cost = cost_of_a_try(decoder, received)
  var all = List<(Size, Guess)>()
  for at in suspects {
    reach = max(min_reach, search_bytes / suspects.size / cost)
    start = received.start(at)
    if received.shape.field_at(at).kind is :list {
      most = items_that_fit(decoder, received, at)
      counted = received.shape.count_at(at)
      for count in near(0, counted, most, reach) { all.push((at, :count(count))) }
    } else {
      for end in near(start, received.ends.get(at) else size, size, reach) {
        all.push((at, :end(end)))
      }
    }
  }

  all
}

// Returns the numbers from `low` to `high` that are within reach of either, or of `likely`.
fn near(low: Size, likely: Size, high: Size, reach: Int) -> List<Size> {
  var numbers = List<Size>()
  for number in low..=high {
    if [low, likely, high].any(landmark => (number - landmark).abs() <= reach) {
      numbers.push(number)
    }
  }

  numbers
}

fn items_that_fit(decoder: Decoder, received: Reading, at: Size) -> Size {
  bytes_left = decoder.wire.size - received.start(at)
  reading = decoder.with_count(received, at, bytes_left)
  slots = reading.shape.slots
  if slots.get(reading.ends.size) is some(unread) and unread.owner == slots[at].owner {
    unread.item
  } else {
    bytes_left
  }
}

// A lower rank is likelier, and an earlier field of it counts for more than all the later ones.
data Rank {
  blames_only_right_bytes: Bool = false,
  mistakes: Int,
  blames_found_delimiter: Bool = false,
  is_inexact: Bool = false,
  blames_intact_field: Bool = false,
  minus_piece_count: Int = 0,  // An item that swallows the later ones is the less likely mistake.
}

Rank is Ordered

fn Rank.is_one_plain_mistake(self) -> Bool { self <= Rank { mistakes: 1 } }

fn rank_of(comparison: Comparison, decoder: Decoder, received: Reading) -> Rank {
  reading = comparison.reading
  count = reading.pieces.size

  // The receiver's reading was wrong, so a flawless one has a field whose end it would mistake.
  if comparison.first_wrong() is none {
    return Rank {
      mistakes: 1,
      is_inexact: true,
      blames_intact_field: true,
      minus_piece_count: -count,
    }
  }

  has_extra_bytes = reading.ends.size == count and reading.offset() < decoder.wire.size
  mistakes = count_mistakes(comparison, decoder.context) + if has_extra_bytes { 1 } else { 0 }
  Rank {
    blames_only_right_bytes: blames_only_right_bytes(comparison),
    mistakes,
    blames_found_delimiter: blames_found_delimiter(comparison, received),
    is_inexact: not decoder.is_exact(reading),
    blames_intact_field: blames_intact_field(comparison),
    minus_piece_count: -count,
  }
}

// Whether it blames an `until` delimiter that the receiver found. After a stated value that's no
// guess, since the value says where its delimiter belongs.
fn blames_found_delimiter(comparison: Comparison, received: Reading) -> Bool {
  at = comparison.first_wrong() else return false
  shape = comparison.reading.shape
  at > 0
    and shape.field_at(at - 1).extent is :until(_)
    and shape.formula_at(at - 1) is none
    and received.shape.slots[..received.ends.size].has(shape.slots[at - 1])
}

// An intact field is only wrong if it runs on into bytes that shouldn't come next.
fn blames_only_right_bytes(comparison: Comparison) -> Bool {
  at = comparison.first_wrong() else return false
  if comparison.attempt.faults.has(at) or not blames_intact_field(comparison) { return false }

  found = comparison.found_bytes(at) else return true
  var expected = List<u8>()
  for slot in comparison.attempt.pieces[at..] {
    piece = slot else break
    expected.extend(piece.wire)
  }

  expected.starts_with(found)
}

// Whether all of the blamed field's correct bytes are in their place.
fn blames_intact_field(comparison: Comparison) -> Bool {
  at = comparison.first_wrong() else return false
  comparison.attempt.pieces.get(at) is some(some(expected))
    and comparison.wire[comparison.reading.start(at)..].starts_with(expected.wire)
}

// A checksum that was rightly worked out from a wrong length isn't a second mistake.
fn count_mistakes(comparison: Comparison, context: Context) -> Int {
  reading = comparison.reading
  var mistakes = 0, from_found = Map<Size, List<Outcome>>()
  for at, slot in reading.shape.slots {
    if comparison.is_right(at) { continue }
    if reading.pieces[at] is some(found) and comparison.found_bytes(at) == found.wire {
      outcomes = from_found.get_or_insert_by(
        slot.field,
        () => context.work_out_field(slot.field, reading.shape, reading.pieces),
      )
      if outcomes[slot.item] is :known(piece) and piece.value == found.value { continue }
    }

    mistakes += 1
  }

  mistakes
}
