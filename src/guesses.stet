// Proposes other ways to split damaged hex, as many as a check has time to try.
part of pinpointing

// About how many bytes may be read again in search of a likelier reading.
const search_bytes = 1_000_000
const min_reach = 4

// Working out a piece takes about as long as reading this many bytes, and in a list any byte may be
// one.
const bytes_per_piece = 16

fn Search.cost_of_a_try(self) -> Int {
  size = @decoder.wire.size + @received.pieces.size
  if @decoder.fields().any(field => field.kind is :list) { size * bytes_per_piece } else { size }
}

// Returns the positions whose ends may have been mistaken. Of a long list's, these are only the
// last few up to its first wrong item.
fn Search.suspects_in(self, start: Comparison) -> List<Size> {
  shape = @received.shape
  is_exact = @decoder.is_exact(@received)
  var own = List<Size>(), in_lists = List<Size>(), items_end = shape.slots.size
  for at, slot in shape.slots.first_items(@received.ends.size + 1) {
    if slot.is_in_list() and at < items_end and not start.is_right(at) {
      items_end = shape.start_of_item(slot.owner, slot.item + 1)
    }

    field = shape.field_at(at)
    if field.extent is :fixed(_) { continue }
    if field.kind is :list and (is_exact or @decoder.known_count(slot.field) is not none) {
      continue
    }

    if not slot.is_in_list() { own.push(at) } else if at < items_end { in_lists.push(at) }
  }

  affordable = search_bytes / min_reach / @cost_of_a_try()
  own.extend(in_lists.last_items(if is_exact { affordable } else { max(affordable, 1) }))
  own
}

// Another end for the field at a position, or another number of items for the list there.
type Guess = end(at: Size, end: Size) | count(at: Size, count: Size)

fn Search.read_with(self, guess: Guess) -> Reading {
  claim if @decoder.made(@received) { @decoder.made(result) }

  match guess {
    :end(at, end) => @decoder.with_end(@received, at, end)
    :count(at, count) => @decoder.with_count(@received, at, count)
  }
}

// A stray byte at the end makes a trailer look like one more item.
fn Guess.takes_last_item_for_trailer(self, shape: Shape) -> Bool {
  :count(at, count) = self else return false
  has_trailer = shape.end_of(shape.slots[at].owner) < shape.slots.size
  has_trailer and count + 1 == shape.count_at(at)
}

// Returns what to try at each position. Each try reads the whole message, so in a long one these
// are only the ends near the field's start, the receiver's end for it, or the end of the message.
fn Search.guesses(self, suspects: [Size]) -> List<Guess> {
  size = @decoder.wire.size
  cost = @cost_of_a_try()
  var all = List<Guess>()
  for at in suspects {
    reach = max(min_reach, search_bytes / suspects.size / cost)
    start = @received.start(at)
    if @received.shape.field_at(at).kind is :list {
      counted = @received.shape.count_at(at)
      for count in near(0, counted, @items_that_fit(at), reach) { all.push(:count(at, count)) }
    } else {
      for end in near(start, @received.ends.get(at) else size, size, reach) {
        all.push(:end(at, end))
      }
    }
  }

  all
}

// Returns the numbers from `low` to `high` that are within reach of either, or of `likely`.
fn near(low: Size, likely: Size, high: Size, reach: Int) -> List<Size> {
  var numbers = List<Size>()
  for number in low..=high {
    if [low, likely, high].any(landmark => (number - landmark).abs() <= reach) {
      numbers.push(number)
    }
  }

  numbers
}

fn Search.items_that_fit(self, at: Size) -> Size {
  bytes_left = @decoder.wire.size - @received.start(at)
  reading = @decoder.with_count(@received, at, bytes_left)
  slots = reading.shape.slots
  if slots.get(reading.ends.size) is some(unread) and unread.owner == slots[at].owner {
    unread.item
  } else {
    bytes_left
  }
}
