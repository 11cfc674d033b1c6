// The pieces that one message has, in the order that they're sent. A layout's positions are those
// of its fields, and a shape's are those of the pieces, since a field may be sent many times.
part shape_lemmas

import ./formulas { Coverage, Formula }
import ./layouts { Field }
import ./names

// A list has a slot of its own before its items.
pub data Slot {
  owner: Size,  // the list that the field is in, or else the field itself
  item: Size,
  field: Size,
}

fn Slot.is_before(self, other: Slot) -> Bool {
  (@owner, @item, @field) < (other.owner, other.item, other.field)
}

pub fn Slot.is_in_list(self) -> Bool { @owner != @field }

pub type Shape {
  pub readonly fields: List<Frozen<Field>>,
  pub readonly counts: List<Size>,  // for each field that's a list, how many items it has
  pub readonly slots: List<Slot>,
}
  claim @counts.size == @fields.size and are_nested(@fields)
  claim every at, field in @fields { field.kind is :list or @counts[at] == 0 }
  // It has each of the message's own fields, and each field of each item, once and in order.
  claim is_rising(@slots)
  claim every slot: Slot { @slots.has(slot) == belongs(slot, @fields, @counts) }

// Each field that's in a list comes after that list, and isn't a list itself.
spec fn are_nested(fields: [Frozen<Field>]) -> Bool {
  every at, field in fields {
    if field.list is some(list) {
      list < at and fields[list].kind is :list and field.kind is not :list
    }
  }
}

spec fn is_rising(slots: [Slot]) -> Bool {
  every later in 0..slots.size {
    every earlier in 0..later { slots[earlier].is_before(slots[later]) }
  }
}

spec fn belongs(slot: Slot, fields: [Frozen<Field>], counts: [Size]) -> Bool {
  field = fields.get(slot.field) else return false
  list = field.list else return slot.owner == slot.field and slot.item == 0
  slot.owner == list and counts.get(list) is some(count) and slot.item < count
}

// Its lists are empty.
pub fn Shape.new(fields: [Frozen<Field>]) -> Shape {
  require every at, field in fields {
    if field.list is some(list) {
      list < at and fields[list].kind is :list and field.kind is not :list
    }
  }

  claim identical(result.fields, fields)

  var slots = List<Slot>()
  for at, field in fields {
    if field.list is none { slots.push(Slot { owner: at, item: 0, field: at }) }
  }

  Shape { fields, counts: List.filled(fields.size, 0), slots }
}

// The positions from `start` up to `end` have made way for `added` new ones.
pub data Splice { start: Size, end: Size, added: Size }

// Adds or drops items at the end of a list.
pub fn Shape.resize(edit self, list: Size, count: Size) -> Splice {
  require list < @fields.size and @fields[list].kind is :list
  claim identical(@fields, old @fields) and @counts == (old @counts).with_item_at(list, count)
  claim result.start <= result.end <= old @slots.size
  claim @slots.size == result.start + result.added + old @slots.size - result.end
  claim @slots[..result.start] == (old @slots)[..result.start]
  claim @slots[result.start + result.added..] == (old @slots)[result.end..]

  start = @start_of_item(list, count)
  end = @end_of(list)
  added = slots_of_items(list, @counts[list], count, @fields)
  proof splice_keeps_order(self, list, count, start, end, added)
  proof splice_keeps_slots(self, list, count, start, end, added)
  later = @slots.split_off(end)
  @slots.truncate(start)
  @slots.extend(added)
  @slots.append(later)
  @counts[list] = count
  Splice { start, end, added: added.size }
}

fn slots_of_items(list: Size, first: Size, end: Size, fields: [Frozen<Field>]) -> List<Slot> {
  claim are_items(result, list, first, end, fields)

  var slots = List<Slot>()
  for item in first..end {
    for at, field in fields {
      invariant is_rising(slots)
      invariant every slot: Slot {
        slots.has(slot)
          == (is_in(slot, list, fields)
            and first <= slot.item
            and (slot.item < item or (slot.item == item and slot.field < at)))
      }

      if field.list == list { slots.push(Slot { owner: list, item, field: at }) }
    }
  }

  slots
}

spec fn are_items(
  slots: [Slot],
  list: Size,
  first: Int,
  end: Int,
  fields: [Frozen<Field>],
) -> Bool {
  is_rising(slots) and every slot: Slot {
    slots.has(slot) == (is_in(slot, list, fields) and first <= slot.item < end)
  }
}

spec fn is_in(slot: Slot, list: Size, fields: [Frozen<Field>]) -> Bool {
  slot.owner == list and fields.get(slot.field) is some(field) and field.list == list
}

pub fn Shape.field_at(self, at: Size) -> read Frozen<Field> { @fields[@slots[at].field] }

pub fn Shape.formula_at(self, at: Size) -> read Formula? {
  @field_at(at).formula_for(@slots[at].item)
}

pub fn Shape.name_at(self, at: Size) -> Text { names.in_item(@field_at(at).name, @slots[at].item) }

// Returns how many items the list at a position has.
pub fn Shape.count_at(self, at: Size) -> Size { @counts[@slots[at].field] }

// Returns how many pieces a field has.
pub fn Shape.count(self, field: Size) -> Size {
  if @fields[field].list is some(list) { @counts[list] } else { 1 }
}

// A field that isn't in a list is the same for every item.
fn Shape.slot(self, field: Size, item: Size) -> Slot {
  owner = @fields[field].list else return Slot { owner: field, item: 0, field }
  Slot { owner, item, field }
}

pub fn Shape.position(self, field: Size, item: Size) -> Size {
  require field < @fields.size and @slot(field, item).item < @count(field)
  claim result < @slots.size and @slots[result] == @slot(field, item)
  claim @find(field, item) == result

  @count_before(@slot(field, item))
}

// Returns the position after one of the message's own fields, and its items if it's a list.
pub fn Shape.end_of(self, owner: Size) -> Size {
  claim result <= @slots.size
    and every at, slot in @slots { (at < result) == (slot.owner <= owner) }

  @slots.partition_point(slot => slot.owner <= owner)
}

// Returns the list's end if it has no such item.
pub fn Shape.start_of_item(self, list: Size, item: Size) -> Size {
  @count_before(Slot { owner: list, item, field: list + 1 })
}

fn Shape.count_before(self, wanted: Slot) -> Size {
  claim result <= @slots.size
    and every at, slot in @slots { (at < result) == slot.is_before(wanted) }

  @slots.partition_point(slot => slot.is_before(wanted))
}

pub spec fn Shape.find(self, field: Size, item: Int) -> Int? {
  @slots.find_where(slot => is_named(slot, field, item))
}

// Whether this is the slot that one item's formulas mean by a field.
spec fn is_named(slot: Slot, field: Size, item: Int) -> Bool {
  slot.field == field and (slot.owner == field or slot.item == item)
}

// Returns the positions that a length or a checksum covers, when it's worked out for an item.
pub fn Shape.covered(self, coverage: Coverage, item: Size) -> List<Size> {
  claim result == @declared(coverage.fields, item)
  claim every at in result {
    at < @slots.size and layouts.is_covered(@slots[at].field, coverage.fields, @fields)
  }

  coverage.fields.flat_map(field => @positions_of(field, item))
}

fn Shape.positions_of(self, field: Size, item: Size) -> List<Size> {
  claim result == @meant_by(field, item)
  claim every at in result {
    at < @slots.size and (@slots[at].field == field or @slots[at].owner == field)
  }

  start = @position(field, item)
  end = if @fields[field].kind is :list { @end_of(field) } else { start + 1 }
  proof is_a_run(self, field, item, start, end, @slots.size)
  List.filled_by(end - start, at => start + at)
}

pub spec fn Shape.declared(self, fields: [Size], item: Size) -> [Int] {
  fields.flat_map(field => @meant_by(field, item))
}

spec fn Shape.meant_by(self, field: Size, item: Size) -> [Int] {
  range_list(0, @slots.size).filter(at => @is_meant(at, field, item))
}

// A list stands for all of its items.
spec fn Shape.is_meant(self, at: Int, field: Size, item: Size) -> Bool {
  @slots.get(at) is some(slot) and (slot.owner == field or is_named(slot, field, item))
}
