// Works out the fields of one message.
import ./conversations { Step }
import ./expressions { BadValue, Pick }
import ./formulas { Echo, Formula, Input }
import ./layouts
import ./meanings
import ./names
import ./pieces { Partial, Piece, can_finish }
import ./shapes { Shape }
import ./values { Value }
import ./worths { worth }

// A step, with the values that it takes from earlier messages. A field in a list has one for each
// item.
pub data Context { step: read Step, echoed: Map<Echo, List<Value>> }

// As much of a message as could be worked out. A check needs that much even if a field has a fault,
// since an earlier field may be wrong too.
pub data Attempt {
  shape: Shape,
  pieces: Partial,
  faults: Map<Size, Text>,  // what's wrong with the value at a position
}

// Whether the attempt found no fault, and made just these pieces.
pub spec fn Attempt.gives(self, finished: [Piece]) -> Bool {
  @faults.is_empty() and pieces.is_complete(@pieces) and pieces.finishes(finished, @pieces)
}

// Returns how many items the layout or the conversation gives a list.
pub fn Context.stated_count(self, list: Size) -> Size? {
  var original = list
  while @step.layout.fields[original].formula?.terms is some([:operand(:count(other))]) {
    original = other
  }

  count = match (try @step.layout.fields[original].formula).terms {
    [:literal(value)] => value
    [:operand(:echoed_count(echo))] => @echoed[echo][0]
    else => panic("a list is given items, or another list")
  }

  :number(number) = count else panic("a list's value is its count")
  Size(number)
}

// A list that isn't stated is left empty.
pub fn Context.stated_shape(self) -> Shape {
  claim identical(result.fields, @step.layout.fields)
  claim every at in 0..result.fields.size { @has_stated_count(result, at) }

  var shape = Shape(@step.layout.fields)
  for at, field in @step.layout.fields {
    invariant every done in 0..at { @has_stated_count(shape, done) }

    if field.kind is :list and @stated_count(at) is some(count) { _ = shape.resize(at, count) }
  }

  shape
}

pub spec fn Context.has_stated_count(self, shape: Shape, at: Size) -> Bool {
  if shape.fields.get(at) is some(field)
      and field.kind is :list
      and @stated_count(at) returns some(count) {
    shape.counts[at] == count
  }
}

// A field that can't be worked out takes its piece from `found`, if it has one there.
pub fn Context.encode(self, shape: Shape, found: [Piece?] = []) -> Attempt {
  claim identical(result.shape, shape)
  claim if @can_have(shape, found) { @can_trust(result) }

  // If there's a right message of this shape, this is it.
  claim every finished: List<Piece> {
    if meanings.is_right(finished, shape, self) and supplies(found, finished, shape) {
      result.gives(finished)
    }
  }

  var attempt = @work_out_values(shape, found)

  // Sizes come last, since a size often names a length that's worked out from the field itself.
  @check_sizes(shape, attempt.pieces, edit attempt.faults)
  attempt
}

// The shape is of this message's layout, and the pieces are of the shape's fields.
pub spec fn Context.can_have(self, shape: Shape, partial: [Piece?]) -> Bool {
  identical(shape.fields, @step.layout.fields) and pieces.suits(partial, shape)
}

// The attempt is at this message, and can only give a right one.
pub spec fn Context.can_trust(self, attempt: Attempt) -> Bool {
  attempt.pieces.size == attempt.shape.slots.size
    and (every at, _ in attempt.faults { at < attempt.pieces.size })
    and @can_have(attempt.shape, attempt.pieces)
    and every finished: List<Piece> {
      if attempt.gives(finished) { meanings.is_right(finished, attempt.shape, self) }
    }
}

// `found` has each of these pieces that no formula gives.
pub spec fn supplies(found: [Piece?], finished: [Piece], shape: Shape) -> Bool {
  every at, piece in finished {
    if at < shape.slots.size and shape.formula_at(at) is none {
      found.get(at) is some(some(given)) and identical(given, piece)
    }
  }
}

fn Context.work_out_values(self, shape: Shape, found: [Piece?]) -> Attempt {
  claim identical(result.shape, shape) and result.pieces.size == shape.slots.size
  claim every at, _ in result.faults { at < shape.slots.size }
  claim if pieces.suits(found, shape) { pieces.suits(result.pieces, shape) }
  claim every finished: List<Piece> {
    if @can_have(shape, found) and pieces.fills(finished, shape) and result.gives(finished) {
      every at in 0..finished.size { meanings.has_its_value(at, finished, shape, self) }
    }
  }

  claim every finished: List<Piece> {
    if meanings.is_right(finished, shape, self) and supplies(found, finished, shape) {
      result.gives(finished)
    }
  }

  order = @step.layout.order
  var attempt = Attempt { shape, pieces: List.filled(shape.slots.size, none), faults: Map() }
  for turn, field in order {
    spec done = order[..turn]
    spec has_no_gap = attempt.faults.is_empty() and every at, slot in shape.slots {
      if done.has(slot.field) { attempt.pieces.get(at) is some(some(_)) }
    }

    invariant identical(attempt.shape, shape) and attempt.pieces.size == shape.slots.size
    invariant every at, _ in attempt.faults { at < shape.slots.size }
    invariant if pieces.suits(found, shape) { pieces.suits(attempt.pieces, shape) }
    invariant every at, slot in shape.slots { done.has(slot.field) or attempt.pieces[at] is none }
    invariant every finished: List<Piece> {
      if identical(shape.fields, @step.layout.fields)
          and has_no_gap
          and can_finish(attempt.pieces, shape, finished) {
        every at, slot in shape.slots {
          if done.has(slot.field) { meanings.has_its_value(at, finished, shape, self) }
        }
      }
    }

    invariant every finished: List<Piece> {
      if meanings.is_right(finished, shape, self) and supplies(found, finished, shape) {
        has_no_gap and pieces.finishes(finished, attempt.pieces)
      }
    }

    outcomes = @work_out_field(field, shape, attempt.pieces)
    prove every item in 0..outcomes.size {
      any slot in shape.slots { slot.field == field and slot.item == item }
    } by {
      shapes.has_every_item(shape, field, item)
    }

    attempt.record(field, outcomes, found)
  }

  attempt
}

// A piece is unknown if it has no formula, or needs another that isn't there.
pub type Outcome = known(Piece) | unknown | fault(reason: Text)

fn Attempt.record(edit self, field: Size, outcomes: [Outcome], found: [Piece?]) {
  require field < @shape.fields.size
    and outcomes.size == @shape.count(field)
    and @pieces.size == @shape.slots.size
  claim @records(old self, field, outcomes, found)

  for item, outcome in outcomes {
    invariant @records(old self, field, outcomes[..item], found)

    at = @shape.position(field, item)
    if outcome is :fault(reason) { @faults[at] = reason }
    @pieces[at] = if outcome is :known(piece) { piece } else { found.get(at) else none }
  }
}

// It's `before`, with these outcomes for the first of a field's pieces.
spec fn Attempt.records(
  self,
  before: Attempt,
  field: Size,
  outcomes: [Outcome],
  found: [Piece?],
) -> Bool {
  identical(@shape, before.shape)
    and @pieces.size == before.pieces.size
    and @pieces.size == @shape.slots.size
    and (every at, _ in @faults { at < @pieces.size or before.faults.has(at) })
    and @faults.is_empty()
      == (before.faults.is_empty() and every outcome in outcomes { outcome is not :fault(_) })
    and every at, slot in @shape.slots {
      if slot.field != field or slot.item >= outcomes.size {
        identical(@pieces[at], before.pieces[at])
      } else if outcomes[slot.item] is :known(piece) {
        @pieces[at] is some(kept) and identical(kept, piece)
      } else {
        identical(@pieces[at], found.get(at) else none)
      }
    }
}

// An outcome is the one piece that can have its formula's value there, or else there's no such
// piece, or else it can't be known yet.
pub spec fn Context.is_outcome(
  self,
  outcome: Outcome,
  at: Size,
  shape: Shape,
  partial: [Piece?],
) -> Bool {
  at < shape.slots.size and match outcome {
    :known(piece) => identical(piece.field, shape.field_at(at)) and every finished: List<Piece> {
      if can_finish(partial, shape, finished) {
        meanings.has_its_value(at, finished, shape, self) == identical(piece, finished[at])
      }
    }
    :fault(_) => every finished: List<Piece> {
      if can_finish(partial, shape, finished) {
        not meanings.has_its_value(at, finished, shape, self)
      }
    }
    :unknown => shape.formula_at(at) is none or any other, slot in shape.slots {
      partial.get(other) is some(none)
        and layouts.depends_on(shape.field_at(at), slot.field, shape.fields)
    }
  }
}

// Returns an outcome for each of a field's pieces.
pub fn Context.work_out_field(self, field: Size, shape: Shape, partial: Partial) -> List<Outcome> {
  claim result.size == shape.count(field) and every at, slot in shape.slots {
    if slot.field == field {
      slot.item < result.size and @is_outcome(result[slot.item], at, shape, partial)
    }
  }

  shared = @shared_values(field, shape, partial)
  var outcomes = List<Outcome>()
  for item in 0..shape.count(field) {
    invariant outcomes.size == item and every at, slot in shape.slots {
      if slot.field == field and slot.item < item {
        @is_outcome(outcomes[slot.item], at, shape, partial)
      }
    }

    outcomes.push(@work_out(shape.position(field, item), shape, partial, shared))
  }

  outcomes
}

fn Context.work_out(self, at: Size, shape: Shape, partial: Partial, shared: Shared) -> Outcome {
  proved require @can_share(shared, shape, partial)
  claim @is_outcome(result, at, shape, partial)

  formula = shape.formula_at(at) else return :unknown
  {
    value = @evaluate(formula, shape.slots[at].item, shape, partial, shared) else return :unknown
    Outcome.known(Piece(shape.field_at(at), value))
  } catch bad {
    :fault(bad.reason)
  }
}

// The lengths and checksums that are the same for every item. One may cover a whole list, so
// working it out for each item would take quadratic time.
pub type Shared = Map<Input, Value?>

pub spec fn Context.can_share(self, shared: Shared, shape: Shape, partial: [Piece?]) -> Bool {
  every input, value in shared {
    every item: Size { @is_value(value, input, item, shape, partial) }
  }
}

// It's the input's value however the message is finished, or else the input needs a missing piece.
pub spec fn Context.is_value(
  self,
  value: Value?,
  input: Input,
  item: Size,
  shape: Shape,
  partial: [Piece?],
) -> Bool {
  known = value else return any at, slot in shape.slots {
    partial.get(at) is some(none) and layouts.input_reads(input, slot.field, shape.fields)
  }

  every finished: List<Piece> {
    if can_finish(partial, shape, finished) {
      meanings.of_input(input, item, finished, shape, self) == worth(known)
    }
  }
}

fn Context.shared_values(self, field: Size, shape: Shape, partial: Partial) -> Shared {
  claim @can_share(result, shape, partial)

  var shared: Shared = Map()
  if shape.count(field) < 2 { return shared }

  for input in shape.fields[field].inputs() {
    :length(coverage) | :checksum(_, _, coverage) = input else continue
    if not shared.has(input) and coverage.fields.all(at => shape.fields[at].list is none) {
      prove every item: Size {
        shape.declared(coverage.fields, item) == shape.declared(coverage.fields, 0)
      } by {
        shapes.same_for_every_item(shape, coverage.fields, item)
      }

      shared[input] = @value_of(input, 0, shape, partial)
    }
  }

  shared
}

fn Context.check_sizes(self, shape: Shape, partial: Partial, edit faults: Map<Size, Text>) {
  claim every at, _ in faults { at < partial.size or (old faults).has(at) }
  claim every finished: List<Piece> {
    if can_finish(partial, shape, finished) and pieces.is_complete(partial) {
      faults.is_empty()
        == ((old faults).is_empty()
          and every at in 0..finished.size { meanings.has_its_size(at, finished, shape, self) })
    }
  }

  for at in 0..partial.size {
    invariant every finished: List<Piece> {
      if can_finish(partial, shape, finished) and pieces.is_complete(partial) {
        faults.is_empty()
          == ((old faults).is_empty()
            and every done in 0..at { meanings.has_its_size(done, finished, shape, self) })
      }
    }

    @check_size(at, shape, partial) catch bad { faults[at] = bad.reason }
  }
}

fn Context.check_size(self, at: Size, shape: Shape, partial: Partial) {
  claim every finished: List<Piece> {
    if can_finish(partial, shape, finished) and pieces.is_complete(partial) {
      succeeds == meanings.has_its_size(at, finished, shape, self)
    }
  }

  piece = partial[at] else return
  is_list = piece.field.kind is :list
  count = shape.count_at(at)
  if is_list and piece.value is :number(stated) and stated != count {
    fail BadValue { reason: "it has {count.with_noun("item", "items")}, but should have {stated}" }
  }

  :counted(formula, stage) = piece.field.extent else return
  wanted = @evaluate_size(formula, shape.slots[at].item, shape, partial) else return
  size = if is_list { count } else { piece.bytes(stage).size }
  if size == wanted { return }

  (unit, measure) = if is_list { ("item", "count") } else { ("byte", "size") }
  fail BadValue {
    reason: "it has {size.with_noun(unit, "{unit}s")}, but its {measure} is {formula.source}, which is {wanted}",
  }
}

// Returns none if the formula needs a piece that isn't there.
pub fn Context.evaluate(
  self,
  formula: Formula,
  item: Size,
  shape: Shape,
  partial: Partial,
  shared: Shared = Map(),
) -> Value? {
  proved require @can_share(shared, shape, partial)
  claim every finished: List<Piece> {
    if can_finish(partial, shape, finished) and succeeds and result is some(value) {
      meanings.of_formula(formula, item, finished, shape, self) == worth(value)
    }
  }

  claim every finished: List<Piece> {
    if can_finish(partial, shape, finished) and fails {
      meanings.of_formula(formula, item, finished, shape, self) is none
    }
  }

  claim if succeeds and result is none {
    any at, slot in shape.slots {
      partial.get(at) is some(none) and layouts.formula_reads(formula, slot.field, shape.fields)
    }
  }

  formula.evaluate(
    input => @look_up(input, item, shape, partial, shared),
    (input, index) => @pick(input, index, shape, partial),
  )
}

pub fn Context.evaluate_size(
  self,
  formula: Formula,
  item: Size,
  shape: Shape,
  partial: Partial,
) -> i128? {
  :number(size) = try @evaluate(formula, item, shape, partial)
    else fail BadValue { reason: "its size, {formula.source}, isn't a number" }

  size
}

fn Context.look_up(
  self,
  input: Input,
  item: Size,
  shape: Shape,
  partial: Partial,
  shared: Shared,
) -> Value? {
  claim if @can_share(shared, shape, partial) { @is_value(result, input, item, shape, partial) }

  if shared.get(input) is some(value) { value } else { @value_of(input, item, shape, partial) }
}

fn Context.value_of(self, input: Input, item: Size, shape: Shape, partial: Partial) -> Value? {
  claim @is_value(result, input, item, shape, partial)

  match input {
    :field(field) | :count(field) => (try partial[shape.position(field, item)]).value
    :index => :number(item)
    :echo(echo) | :echoed_count(echo) => @echoed[echo][0]
    :next(counter) => :number(@step.counts[counter])
    :length(coverage) => {
      :number(
        try pieces.covered_size(shape.covered(coverage, item), coverage.stage, shape, partial)
      )
    }
    :checksum(_, checksum, coverage) => {
      bytes = try pieces.covered_bytes(shape.covered(coverage, item), coverage.stage, partial)
      :number(checksum.compute(bytes))
    }
  }
}

fn Context.pick(self, input: Input, index: i128, shape: Shape, partial: Partial) -> Pick {
  claim every finished: List<Piece> {
    if can_finish(partial, shape, finished) {
      result.agrees(worths.item(meanings.of_items(input, finished, shape, self), index))
    }
  }

  claim if result is :unknown {
    any at, slot in shape.slots {
      partial.get(at) is some(none) and layouts.input_reads(input, slot.field, shape.fields)
    }
  }

  if input is :echo(echo) {
    items = @echoed[echo]
    if 0 <= index < items.size { return :known(items[Size(index)]) }
    return no_such_item("{echo.message}.{names.list_of(echo.field)}", index, items.size)
  }

  :field(field) = input else panic("only a list's items are picked")
  list = shape.fields[field].list else panic("only a list's items are picked")
  if partial[shape.position(list, 0)] is none { return :unknown }
  if not 0 <= index < shape.counts[list] {
    return no_such_item(shape.fields[list].name, index, shape.counts[list])
  }

  piece = partial[shape.position(field, Size(index))] else return :unknown
  :known(piece.value)
}

fn no_such_item(list: Str, index: i128, count: Size) -> Pick {
  :missing("there's no {list}[{index}], since {list} has {count.with_noun("item", "items")}")
}
