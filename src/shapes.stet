// The pieces that one message has, in the order that they're sent. A layout's positions are those
// of its fields, and a shape's are those of the pieces, since a field may be sent many times.
import ./formulas { Coverage, Formula }
import ./layouts { Field, Layout }
import ./names

// Slots compare in the order that they're sent. A list has a slot of its own before its items.
pub data Slot {
  owner: Size,  // the list that the field is in, or else the field itself
  item: Size,
  field: Size,
}

pub Slot is Ordered

pub fn Slot.is_in_list(self) -> Bool { @owner != @field }

pub type Shape {
  pub readonly fields: List<Frozen<Field>>,
  pub readonly counts: List<Size>,  // for each field that's a list, how many items it has
  pub readonly slots: List<Slot>,
}

// Its lists are empty.
pub fn Shape.new(fields: [Frozen<Field>]) -> Shape {
  claim identical(result.fields, fields)

  var slots = List<Slot>()
  for at, field in fields {
    if field.list is none { slots.push(Slot { owner: at, item: 0, field: at }) }
  }

  Shape { fields, counts: List.filled(fields.size, 0), slots }
}

// Adds or drops items at the end of a list.
pub fn Shape.resize(edit self, list: Size, count: Size) {
  later = @slots.split_off(@end_of(list))
  @slots.truncate(@start_of_item(list, count))
  for item in @counts[list]..count {
    for field in list + 1..@fields.size {
      if @fields[field].list == list { @slots.push(Slot { owner: list, item, field }) }
    }
  }

  @slots.append(later)
  @counts[list] = count
}

pub fn Shape.field_at(self, at: Size) -> read Frozen<Field> { @fields[@slots[at].field] }

pub fn Shape.formula_at(self, at: Size) -> read Formula? {
  @field_at(at).formula_for(@slots[at].item)
}

pub fn Shape.name_at(self, at: Size) -> Text { names.in_item(@field_at(at).name, @slots[at].item) }

// Returns how many items the list at a position has.
pub fn Shape.count_at(self, at: Size) -> Size { @counts[@slots[at].field] }

// Returns how many pieces a field has.
pub fn Shape.count(self, field: Size) -> Size {
  if @fields[field].list is some(list) { @counts[list] } else { 1 }
}

// A field that isn't in a list is the same for every item.
fn Shape.slot(self, field: Size, item: Size) -> Slot {
  owner = @fields[field].list else return Slot { owner: field, item: 0, field }
  Slot { owner, item, field }
}

pub fn Shape.position(self, field: Size, item: Size) -> Size {
  require @slot(field, item).item < @count(field)

  @count_before(@slot(field, item))
}

// Returns the position after one of the message's own fields, and its items if it's a list.
pub fn Shape.end_of(self, owner: Size) -> Size {
  @slots.partition_point(slot => slot.owner <= owner)
}

// Returns the list's end if it has no such item.
pub fn Shape.start_of_item(self, list: Size, item: Size) -> Size {
  @count_before(Slot { owner: list, item, field: list + 1 })
}

fn Shape.count_before(self, wanted: Slot) -> Size { @slots.partition_point(slot => slot < wanted) }

pub spec fn Shape.find(self, field: Size, item: Int) -> Int? {
  @slots.find_where(slot => is_named(slot, field, item))
}

// Whether this is the slot that one item's formulas mean by a field.
spec fn is_named(slot: Slot, field: Size, item: Int) -> Bool {
  slot.field == field and (slot.owner == field or slot.item == item)
}

// Returns the positions that a length or a checksum covers, when it's worked out for an item.
pub fn Shape.covered(self, coverage: Coverage, item: Size) -> List<Size> {
  claim result == @declared(coverage.fields, item)

  var positions = List<Size>()
  for field in coverage.fields {
    start = @position(field, item)
    end = if @fields[field].kind is :list { @end_of(field) } else { start + 1 }
    for at in start..end { positions.push(at) }
  }

  positions
}

// A list stands for all of its items.
pub spec fn Shape.declared(self, fields: [Size], item: Size) -> [Int] {
  fields.flat_map(
    field => range_list(0, @slots.size).filter(
      at => @slots.get(at) is some(slot) and (slot.owner == field or is_named(slot, field, item))
    )
  )
}
